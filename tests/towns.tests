// Towns and reports that are written by hand, for testing comparisons without playing a map.

import markettowns { Report, Shop, Shortage, Town }

pub const bakery = Shop { service: "baker", trade: 10, short_rounds: 0, catchment: [] }

pub fn village(name: Str, size: Size = 100) -> Town {
  Town {
    name,
    size,
    rank: 2,
    tier: :village,
    shops: [bakery],
    unserved: [Shortage { service: "smith", units: 5 }],
    market_town: "Oak",
    catchment: ["Elm"],
  }
}

pub fn report_of(towns: [Town]) -> Report { Report { round: 9, is_settled: true, towns } }
