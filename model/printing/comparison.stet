// Prints a comparison as a table, with a row for each shift.

part of comparison

Comparison is Shown {
  fn text(self) -> Text {
    var heading = """
      Without the road, after {@without_road.progress()}: {@without_road.unserved()} unserved a round
      With the road, after {@with_road.progress()}: {@with_road.unserved()} unserved a round
      """
    if @with_road.has_movers { heading.add("\nPeople moved by the road: {@people_moved()}") }
    if @shifts.is_empty() { return "{heading}\nNo settlement shifts." }

    // A catchment can list thousands of names. It comes last, so that no row is padded to its
    // width.
    var rows: List<List<Text>> = [
      ["Name", "Size", "Rank", "Tier", "Unserved", "Services", "Market town", "Catchment"],
    ]
    for shift in @shifts {
      before = shift.without_road
      after = shift.with_road
      rows.push([
        shift.name,
        from_to("{before.size}", "{after.size}"),
        from_to("{before.rank}", "{after.rank}"),
        from_to(before.tier.name, after.tier.name),
        unserved_change(before, after),
        names_change(shift.services_gained(), shift.services_lost()),
        market_town_change(before.market_town, after.market_town),
        names_change(shift.catchment_gained(), shift.catchment_lost()),
      ])
    }

    // The table pads no line's end, but a name may end in a space.
    columns = unicode.format_table(rows, [])
    "{heading}\n{columns.lines().map(line => line.trim_end()).join("\n")}"
  }
}

fn from_to(before: Str, after: Str) -> Text {
  if before == after { before } else { "{before} -> {after}" }
}

// The totals, unless they would hide that one service took the place of another.
fn unserved_change(before: Town, after: Town) -> Text {
  if before.unserved != after.unserved and before.unserved_units() == after.unserved_units() {
    return "{shortages_of(before)} -> {shortages_of(after)}"
  }

  from_to("{before.unserved_units()}", "{after.unserved_units()}")
}

fn shortages_of(town: Town) -> Text {
  town.unserved.map(shortage => "{shortage.service} {shortage.units}").join(", ")
}

fn market_town_change(before: Text?, after: Text?) -> Text {
  if before == after { "" } else { names_change(as_list(after), as_list(before)) }
}

fn as_list(town: Text?) -> List<Text> {
  if town is some(name) { [name] } else { [] }
}

// Such as "+Oak, -Ash".
fn names_change(gained: [Text], lost: [Text]) -> Text {
  (gained.map(name => "+{name}") + lost.map(name => "-{name}")).join(", ")
}
