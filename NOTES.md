# Notes

## Open questions about the spec
None.

## Rules that always hold
1. Every whole unit of a round's demand goes to one reachable center or is recorded as unserved. None is lost, made up or counted twice.
2. Customers only visit an open shop that they can reach, and go unserved only if there is none.
3. A service opens only when its expected trade meets its threshold.
4. A service closes only after falling short for its stated number of rounds in a row.
5. Of two centers, one that is at least as large and as near gets at least as many visits, apart from the odd unit in a tie.
6. Without movers, a center grows only on its trade, and never shrinks below the size that it started with.
7. With movers, a settlement gains people only after a round in which it had trade, and never has fewer than those who stay for good.
8. With movers, nobody is made or lost: each district always has exactly the people that its settlements started with.
9. Trying a road changes nothing, and the differences that it shows come from the road alone.
10. No settlement is ever larger than its largest size.
11. Largest sizes add at most a tenth of a second to a round for 10,000 settlements, whatever their sizes and trade.

## Other rules that a user would notice
### Maps
- Names are compared exactly, including their case.
- Roads run both ways. A road may cost 0, repeat another or lead back to its start, and only the cheapest route counts.
- A map with several faults is refused for the first of these: a city size below the town size, a repeated settlement, a repeated service, demand for an unknown service, a start above a largest size, `too_much_demand`, `too_much_demand_with_movers`, and a road to an unknown settlement. A refusal names the first settlement at fault, and that one's first such service, in the order that they were given.
- Demand has two limits, and both ignore largest sizes. It's `too_much_demand` if the total that was given, or the size that all of it would give one center, is over 2^56. It's `too_much_demand_with_movers` if a settlement's rounded demand for a service would pass 2^32 - 1 with every mover on the map living there, whether or not roads lead there.

### Shops and visits
- Expected trade is exact to the unit, however long that takes. A rival that opens later in the round may still take some of it.
- A shop that needs most of the trade around it keeps out even a larger rival. So a village can keep the only bookbinder when a road joins it to a city.
- A threshold of 0 opens the service everywhere.
- A shop that closes can't reopen until the next round. One that's spared keeps its count of short rounds until it has a good one.
- Visits are rounded by largest remainder, and no remainder is carried to another round or settlement. Remainders count as equal if they're within one part in 2^48 of the settlement's largest share.

### Growth and moving
- Without movers, a center's target is the size that its trade supports, or its largest size if that's smaller. Its step is rounded up.
- A settlement's movers are `mover_percent` of its starting size, rounded down, and the rest stay for good. Its *room* is its largest size less those who stay.
- A district's movers are shared in proportion to the last round's trade, all services together, which gives each settlement its *due*. If the district had no trade, nobody moves.
- A settlement whose exact share is over its room is due just its room, and the other movers are shared afresh among the rest, until none is over. So a place with one unit of trade can draw all that a full town can't hold. If none of the rest had trade, they share by the movers that each has now.
- A settlement with more movers than its due loses `growth_percent` of the excess, rounded up. Those who leave are shared among the settlements with fewer than their due, by how many each lacks. A region isn't settled while anyone would move.
- Movers are shared by largest remainder, exactly at any size. Of the sharings that find the dues, only the last is rounded.
- After the moving, a settlement's demand is the amount that was given, times its size, over its starting size. It's rounded to the nearest unit, and a half goes up.

### Ties
- A tie goes to the settlement that was given earlier. It decides to open first and to close last, gets the odd unit or mover, and comes first in a report, though settlements of one size share a rank. A tie for market town goes to the larger center before the earlier one, and shifts with the same gain in size are in the order of the report with the road.

### Reports and comparisons
- Before the first round, a report shows demand as it was given, and all of it as unserved. After `add_road`, it describes the old roads until a round is played.
- A shop's catchment lists the units that each settlement brought it, whatever their sizes.
- A town's `moved` is its gain or loss since the start, a report's `people_moved` is for the latest round, and a comparison's is the sum of its shifts' gains in size. All three are 0 without movers.
- A settled region's report gives the people who moved in its last round, which may be more than 0.
- A change in a shop's trade alone isn't a shift.
- The column "Moved" and the line "People moved by the road" are printed just when `mover_percent` is set, even at 0 or with no shifts. "Moved" is blank for no gain or loss.
- A printed comparison shows a change in each of its rows. It gives unserved demand as a total, but by service where the total is the same and the services differ. A change of services, market town or catchment lists gains before losses, as in "+Oak, -Ash", and is blank if there's none.
- No line of a printed comparison ends in a space, so a name that ends in one is printed without it at the end of a row.
