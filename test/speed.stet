// Times maps of 10,000 settlements that have movers and largest sizes.

import markettowns { Region, Report, Road, Rules, Service, Settlement }

const count = 10_000

fn full(name: Str, people: Int) -> Settlement {
  Settlement { name, size: people, demand: people, largest_size: people }
}

fn full_villages() -> List<Settlement> {
  List.filled_by(count, at => full("{at}", 120 + 37 * at % 161))
}

fn road(from: Str, to: Str) -> Road { Road { from, to, cost: 3 } }

fn roads_along(row: [Settlement]) -> List<Road> {
  List.filled_by(row.size - 1, at => road(row[at].name, row[at + 1].name))
}

fn baker(threshold: Size) -> Service { Service { name: "baker", threshold, range: 0 } }

fn time_of(work: fn()) -> Duration {
  start = Clock.monotonic()
  work()
  Clock.monotonic() - start
}

fn check_time(what: Str, time: Duration, limit: Duration) {
  if time > limit { panic("{what} took {time}, and should take at most {limit}") }
}

// The names and sizes of the settlements that have gained or lost people.
fn changes(report: Report) -> List<Text> {
  report.towns.filter(town => town.moved != 0).map(town => "{town.name} {town.size}")
}

// Nobody moves in the grid, but Ash and Elm keep the run going.
fn play_full_grid() {
  settlements = full_villages() + [
    Settlement { name: "Town", size: 1_000, demand: 1_000 },
    Settlement { name: "Ash", size: 8_000, demand: 8_000 },
    Settlement { name: "Elm", size: 4_000, demand: 50 },
  ]

  var roads: List<Road> = [road("Town", "0"), road("Ash", "Elm")]
  for at in 0..count {
    if at % 100 > 0 { roads.push(road("{at}", "{at - 1}")) }
    if at >= 100 { roads.push(road("{at}", "{at - 100}")) }
  }

  var region = Region.new(settlements, roads, [baker(100)], Rules { mover_percent: 50 })
  check_time("the full grid", time_of(() => { region.run(100) }), 2s)
  if not region.is_settled or region.round != 25 { panic("the grid didn't settle in round 25") }
  if changes(region.report()) != ["Ash 10000", "Elm 2000"] { panic("the wrong people moved") }
}

fn play_full_row() {
  row = full_villages() + [full("End", 100)]
  var region = Region.new(row, roads_along(row), [baker(110)], Rules { mover_percent: 1 })
  var time = 0s
  for _ in 0..21 {
    time += time_of(() => { region.play_round() })
    if not changes(region.report()).is_empty() { panic("somebody moved in the full row") }
  }

  check_time("the full row", time, 2s)
}

fn main() {
  play_full_grid()
  play_full_row()
}
