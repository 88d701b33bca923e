// Twelve villages on the two banks of a river, whose only crossing is a slow ferry at one end. The
// demo lets them grow, and then asks what a bridge would do.
//
//     Alder - Barton - Cawood - Dunley - Eyam - Foxton
//       :                :
//     ferry           bridge?
//       :                :
//     Garth - Holme - Ickham - Kelby - Linton - Marsh

import markettowns { Region, Road, Rules, Service, Settlement }

fn village(name: Str, people: Int) -> Settlement {
  Settlement { name, size: people, demand: people }
}

fn roads_along(bank: [Settlement]) -> List<Road> {
  List.filled_by(bank.size - 1, at => Road { from: bank[at].name, to: bank[at + 1].name, cost: 4 })
}

fn main() {
  north: List<Settlement> = [
    village("Alder", 260),
    village("Barton", 340),
    village("Cawood", 220),
    village("Dunley", 420),
    village("Eyam", 180),
    village("Foxton", 300),
  ]
  south: List<Settlement> = [
    village("Garth", 240),
    village("Holme", 380),
    village("Ickham", 200),
    village("Kelby", 280),
    village("Linton", 360),
    village("Marsh", 160),
  ]
  ferry = Road { from: "Alder", to: "Garth", cost: 25 }
  roads = roads_along(north) + roads_along(south) + [ferry]

  services = [
    Service { name: "baker", threshold: 170, range: 4 },
    Service { name: "smith", threshold: 450, range: 8 },
    Service { name: "draper", threshold: 750, range: 12 },
    Service { name: "apothecary", threshold: 1_300, range: 20 },
    Service { name: "bookbinder", threshold: 2_800, range: 30 },
  ]

  var region =
    Region.new(north + south, roads, services, Rules { town_size: 750, city_size: 2_000 })
  region.run(200)
  Console.print("{region.report()}")

  bridge = Road { from: "Dunley", to: "Kelby", cost: 2 }
  Console.print("\nA bridge from {bridge.from} to {bridge.to}")
  Console.print("{region.try_road(bridge, 200)}")
}
