// Plays a region and reads its reports, for the tests in this folder.

import markettowns { Amount, Region, Report }

// The sizes, in order of name.
pub fn sizes(report: Report) -> List<Size> {
  report.towns.sorted_by(town => town.name).map(town => town.size)
}

// The demands for a service, in order of name.
pub fn demands(report: Report, service: Str) -> List<Amount?> {
  report.towns.sorted_by(town => town.name).map(town => town.demand_for(service))
}

pub fn play(edit region: Region) -> List<Text> { region.play_round().map(event => "{event}") }

pub fn play_for_sizes(edit region: Region) -> List<Size> {
  region.play_round()
  sizes(region.report())
}

// Plays until the region is settled, which it has to be within 100 rounds.
pub fn settle(edit region: Region) -> Report {
  region.run(100)
  expect region.is_settled
  region.report()
}
