// One service's openings and closings in a round, and the rules that they have to meet.

import ./competition { Conditions }
import ./inputs { Service }

pub data Opening { center: Size, expected_trade: Size }

// What changed in one round.
pub data Turnover { closed: List<Size>, opened: List<Opening> }

// Whether it lists just the shops that opened and those that closed.
pub spec fn Turnover.lists_changes(self, was_open: [Bool], is_open: [Bool]) -> Bool {
  was_open.size == is_open.size
    and (every opening in @opened { opening.center < is_open.size })
    and every center in 0..is_open.size {
      opens(@opened, center) == (is_open[center] and not was_open[center])
        and @closed.has(center) == (was_open[center] and not is_open[center])
    }
}

// The shops that are open once these have closed.
pub spec fn after_closings(is_open: [Bool], closed: [Size]) -> [Bool] {
  claim result.size == is_open.size
  claim every center in 0..is_open.size {
    result[center] == (is_open[center] and not closed.has(center))
  }

  range_list(0, is_open.size).map(center => is_open[center] and not closed.has(center))
}

// The shops that are open once these have opened.
pub spec fn after_openings(is_open: [Bool], opened: [Opening]) -> [Bool] {
  claim result.size == is_open.size
  claim every center in 0..is_open.size {
    result[center] == (is_open[center] or opens(opened, center))
  }

  range_list(0, is_open.size).map(center => is_open[center] or opens(opened, center))
}

pub spec fn opens(opened: [Opening], center: Int) -> Bool {
  any opening in opened { opening.center == center }
}

// Each of these shops was open, and closes once. It had fallen short for the stated number of
// rounds, and would again beside the shops that were still open when it decided.
pub spec fn meet_closing_rule(
  closed: [Size],
  was_open: [Bool],
  short_rounds: [Size],
  service: Service,
  conditions: Conditions,
) -> Bool {
  every at, center in closed {
    center < was_open.size
      and center < short_rounds.size
      and was_open[center]
      and not closed[..at].has(center)
      and short_rounds[center] >= service.patience
      and conditions.trade(center, after_closings(was_open, closed[..at])) < service.threshold
  }
}

// Each of these shops opens once. Its figure is the trade that it would get beside the survivors
// and the shops that opened before it, and that meets the threshold.
pub spec fn meet_opening_rule(
  opened: [Opening],
  survivors: [Bool],
  service: Service,
  conditions: Conditions,
) -> Bool {
  every at, opening in opened {
    not opens(opened[..at], opening.center)
      and opening.expected_trade
        == conditions.trade(opening.center, after_openings(survivors, opened[..at + 1]))
      and opening.expected_trade >= service.threshold
  }
}
