# Notes

## Open questions about the spec
None.

## Rules that always hold
1. Every whole unit of a round's demand goes to one reachable center or is recorded as unserved. None is lost, made up or counted twice.
2. Customers only visit an open shop that they can reach, and go unserved only if there is none.
3. A service opens only when its expected trade meets its threshold.
4. A service closes only after falling short for its stated number of rounds in a row.
5. Of two centers, one that is at least as large and as near gets at least as many visits, apart from the odd unit in a tie.
6. Without movers, a center grows only on its trade, and never shrinks below the size that it started with.
7. With movers, a settlement gains people only after a round in which it had trade, and never has fewer than those who stay for good.
8. With movers, nobody is made or lost: each district always has exactly the people that its settlements started with.
9. Trying a road changes nothing, and the differences that it shows come from the road alone.
10. No settlement is ever larger than its largest size.
11. Largest sizes add at most a tenth of a second to a round for 10,000 settlements, whatever their sizes and trade.

## Other rules that a user would notice
- A shop is reachable if roads lead to it, at a total cost within the service's range if it has one.
- Expected trade is the whole units that the shop would get in this round, beside the rivals that are open when it decides. One that opens later in the round may still take some. It's exact to the unit, however long that takes on a map without ranges.
- A shop whose rounds are up closes unless it now expects to meet its threshold, as when a rival has just closed.
- Without movers, a center's growth doesn't add to its demand. Size only draws customers.
- No remainder of a share is carried to another round or settlement.
- A market town is always larger than its customers' homes. A village with the only shop for two larger neighbors has them in its shop's catchment, but not in its own.
- Ties follow the order in which settlements were given. Of two centers of one size, the earlier decides to open first and to close last. Of two that are owed the same fraction of a unit, the earlier gets the odd one.
- Shares are rounded by largest remainder, so a settlement with one unit of demand always takes it to the strongest pull. Remainders count as equal if they're within one part in 2^48 of the settlement's largest share.
- A shop that closes can't reopen until the next round. One that's spared keeps its count of short rounds until it has a good one.
- A shop that needs most of the trade around it keeps out even a larger rival, since neither could expect the threshold beside the other. So a village keeps the only bookbinder when a road joins it to a town twice its size.
- A threshold of 0 opens the service everywhere.
- Roads run both ways. A road may cost 0, repeat another or lead back to its start, and only the cheapest route counts.
- Names are compared exactly, including their case.
- Settlements of one size share a rank. A tie for market town goes to the larger center.
- Shifts with the same gain in size are in the order of the report with the road. A change in a shop's trade alone isn't a shift.
- A printed comparison shows a change in each of its rows. It gives unserved demand as a total, but by service where the total is the same and the services differ.
- No line of a printed comparison ends in a space, so a name that ends in one is printed without it at the end of a row.
- Before the first round, a report shows demand as it was given, and all of it as unserved. After `add_road`, it describes the old roads until a round is played.
- A map is refused if its total demand, or the size that all of it would give one center, is over 2^56. That's `too_much_demand`, and it applies with movers too.
- The movers' limit on demand counts every mover on the map, whether or not roads lead there, and applies to the rounded demand.
- A map with several faults is refused first for starting above a largest size, then for 2^56, and then for the movers' limit.
- The column "Moved" and the line "People moved by the road" are printed whenever the rule is set, even at 0 percent or with no shifts, and never without it. "Moved" is blank for no gain or loss.
- A settled region's report gives the people who moved in its last round, which may be more than 0.
