test "villages of much the same size become a hierarchy, with many bakers and few bookbinders" {
  set_time_limit(120s)
  plain = scatter(12, each(1, 2))
  var region = Region.new(plain.settlements, plain.roads, services, Rules { local_trip_cost: 20 })
  region.run(300)
  expect region.is_settled

  towns = region.report().towns
  tiers = Tier.all.map(tier => towns.count(town => town.tier == tier))
  expect tiers[0] > tiers[1] > tiers[2] > 0

  shops = services.map(service => towns.count(town => town.shop(service.name) is not none))
  expect shops.reversed().is_sorted() and shops[0] > towns.size / 2 and shops.last() == 1
}
