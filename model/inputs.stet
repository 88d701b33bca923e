// What the user supplies.

// Amounts stop at 2^32 - 1 so that their totals are exact, and can't overflow.
pub type Amount = Int where 0 <= it <= 0xffff_ffff
pub type PositiveAmount = Int where 1 <= it <= 0xffff_ffff

pub data Service {
  name: Text,

  // The trade that a shop needs in each round.
  threshold: Size,

  // The most that a customer will pay to travel to it. With none, they go wherever roads lead.
  range: Size? = none,

  // The rounds in a row that a shop has to fall short before it may close.
  patience: PositiveAmount = 3,
}
