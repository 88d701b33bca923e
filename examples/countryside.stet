// Scatters villages of much the same size over a plain, lets them grow, and prints the result as an
// SVG map. Its arguments are the number of villages along each side, and a seed.

import markettowns { Region, Report, Road, Rules, Service, Settlement, Tier, Town }
import markup
import random

// Neighbors are about this far apart, both in travel cost and on the map.
const spacing = 40

const services: List<Service> = [
  Service { name: "baker", threshold: 150, range: 60 },
  Service { name: "smith", threshold: 500, range: 90 },
  Service { name: "draper", threshold: 1_500, range: 140 },
  Service { name: "apothecary", threshold: 3_000, range: 200 },
  Service { name: "goldsmith", threshold: 8_000, range: 300 },
  Service { name: "bookbinder", threshold: 16_000, range: 400 },
]

data Point { x: Int, y: Int }
data Plain { settlements: List<Settlement>, roads: List<Road>, points: Map<Text, Point> }

fn name_at(row: Int, column: Int) -> Text { "{row}-{column}" }

// Every other row is shifted by half a step, so that each village has six neighbors.
fn scatter(side: Int, seed: Int) -> Plain {
  var rng = random.new(seed), plain = Plain { settlements: [], roads: [], points: Map() }
  for row in 0..side {
    for column in 0..side {
      name = name_at(row, column)
      x = (column + 1) * spacing + row % 2 * spacing / 2 + rng.between(-12, 12)
      y = (row + 1) * spacing * 7 / 8 + rng.between(-12, 12)
      people = rng.between(120, 280)
      plain.settlements.push(Settlement { name, size: people, demand: people })
      plain.points[name] = Point { x, y }

      for (up, across) in [(0, -1), (1, row % 2 - 1), (1, row % 2)] {
        neighbor = name_at(row - up, column + across)
        point = plain.points.get(neighbor) else continue
        cost = ((point.x - x).pow(2) + (point.y - y).pow(2)).isqrt()
        plain.roads.push(Road { from: name, to: neighbor, cost })
      }
    }
  }

  plain
}

fn Plain.point(self, name: Str) -> Point { @points.get(name) else panic("it's a village's name") }

fn color(town: Town) -> Str {
  match town.tier {
    :village => "#7d8f69"
    :town => "#d9922e"
    :city => "#a83232"
  }
}

// A circle's area is its settlement's size, and a line joins each one to its market town.
fn draw(plain: Plain, report: Report, side: Int) -> Html {
  var lines = List<Html>(), circles = List<Html>()
  for town in report.towns {
    at = plain.point(town.name)
    radius = (F64(town.size).sqrt() / 4.5).to_fixed(1)
    label = "{town.name}, size {town.size}: {town.services().join(", ")}"
    circles.push(
      "<circle cx='{at.x}' cy='{at.y}' r='{radius}' fill='{color(town)}'><title>{label}</title></circle>"
    )

    to = plain.point(town.market_town else continue)
    lines.push("<line x1='{at.x}' y1='{at.y}' x2='{to.x}' y2='{to.y}' stroke='{color(town)}'/>")
  }

  width = (side + 1) * spacing + spacing / 2
  height = (side + 1) * spacing * 7 / 8
  """
    <svg xmlns='http://www.w3.org/2000/svg' viewBox='0 0 {width} {height}'>
    <title>After {report.progress()}: {census(report)}</title>
    <rect width='100%' height='100%' fill='#f6f1e3'/>
    <g stroke-opacity='0.5'>{lines}</g>
    {circles}
    </svg>
    """
}

// Such as "544 village, 26 town, 6 city; 368 baker, …".
fn census(report: Report) -> Text {
  tiers = Tier.all.map(tier => "{report.towns.count(town => town.tier == tier)} {tier.name}")
  shops = services.map(service => {
    "{report.towns.count(town => town.shop(service.name) is not none)} {service.name}"
  })

  "{tiers.join(", ")}; {shops.join(", ")}"
}

fn main() -> u8 {
  numbers = Env.args().map(arg => arg.to_int())
  if numbers is [some(side), some(seed)] and side > 0 {
    plain = scatter(side, seed)
    var region = Region.new(plain.settlements, plain.roads, services, Rules { local_trip_cost: 20 })
    region.run(300)
    Console.print(draw(plain, region.report(), side).text())
    return 0
  }

  Log.line("usage: countryside SIDE SEED")
  2
}
