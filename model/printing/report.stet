// Prints a report as a table, with a row for each settlement.

part of report

Report is Shown {
  fn text(self) -> Text {
    columns = Column.all.filter(column => @has_movers or column != :moved)
    var rows: List<List<Text>> = [columns.map(column => "{column.heading}")]
    for town in @towns { rows.push(columns.map(column => column.cell(town))) }

    lines = unicode.format_table(rows, columns.map(column => column.alignment))
    "After {@progress()}\n{lines.trim_end()}"
  }
}

// Such as "14 rounds (settled)".
pub fn Report.progress(self) -> Text {
  "{@round.with_noun("round", "rounds")} ({if @is_settled { "settled" } else { "still changing" }})"
}

table Column | heading: Str | alignment: unicode.Align {
  rank       | "Rank"       | :right
  settlement | "Name"       | :left
  tier       | "Tier"       | :left
  size       | "Size"       | :right
  moved      | "Moved"      | :right
  unserved   | "Unserved"   | :right
  services   | "Services"   | :left
  catchment  | "Catchment"  | :left
}

fn Column.cell(self, town: Town) -> Text {
  match self {
    :rank => "{town.rank}"
    :settlement => town.name
    :tier => town.tier.name
    :size => "{town.size}"
    :moved => signed_or_blank(town.moved)
    :unserved => "{town.unserved_units()}"
    :services => town.services().join(", ")
    :catchment => town.catchment.join(", ")
  }
}

fn signed_or_blank(number: Int) -> Text {
  if number > 0 { "+{number}" } else if number < 0 { "{number}" } else { "" }
}
