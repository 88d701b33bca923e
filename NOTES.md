# Notes

## Open questions about the spec
SPEC.md is a short brief. These are the readings that were chosen.
- **What is "reachable"?** Joined by roads, at a total cost within the service's range if it has one.
- **What is "expected trade"?** The whole units that the shop would get in this round, beside the rivals that are open when it decides. One that opens later in the round may still take some.
- **Must a shop close once its rounds are up?** The spec says "only after". It closes unless it now expects to meet its threshold, as when a rival has just closed.
- **Does a center's growth add to its demand?** No. Demand is what the user supplied, and size only draws customers.
- **Should odd units be spread over settlements?** Each settlement rounds its own shares, so the rounding adds up where demands are small. 100 hamlets that each want one unit, between towns of 510 and 490, send all 100 to the larger. The alternative is to carry remainders from one round or settlement to the next.
- **Can a larger center take a service from a smaller one?** Only if it expects the threshold beside it. So a village keeps the only bookbinder when a road joins it to a town twice its size. The alternative is to let the town count on its rival closing.
- **Can a market town be smaller than its customers' homes?** No. A village with the only shop for two larger neighbors has them in its shop's catchment, but not in its own. The alternative is the most visited place of any size, which is no longer a hierarchy.
- **How large a map has to be quick without ranges?** Expected trade is exact to the unit, which takes minutes for 1,600 settlements that can all reach each other. The alternatives are to estimate it, or to require a range.

## Rules that always hold
1. Every whole unit of demand goes to one center or is recorded as unserved. None is lost, made up or counted twice.
2. Customers only visit an open shop that they can reach, and go unserved only if there is none.
3. A service opens only when its expected trade meets its threshold.
4. A service closes only after falling short for its stated number of rounds in a row.
5. Of two centers, one that is at least as large and as near gets at least as many visits, apart from the odd unit in a tie.
6. A center grows only on its trade, and never shrinks below the size that it started with.
7. Trying a road changes nothing, and the differences that it shows come from the road alone.

## Other rules that a user would notice
- Ties follow the order in which settlements were given. Of two centers of one size, the earlier decides to open first and to close last. Of two that are owed the same fraction of a unit, the earlier gets the odd one.
- Shares are rounded by largest remainder, so a settlement with one unit of demand always takes it to the strongest pull. Remainders count as equal if they're within one part in 2^48 of the settlement's largest share.
- A shop that closes can't reopen until the next round. One that's spared keeps its count of short rounds until it has a good one.
- A shop that needs most of the trade around it keeps out even a larger rival, since neither could expect the threshold beside the other.
- A threshold of 0 opens the service everywhere.
- Roads run both ways. A road may cost 0, repeat another or lead back to its start, and only the cheapest route counts.
- Names are compared exactly, including their case.
- Settlements of one size share a rank. A tie for market town goes to the larger center.
- Shifts with the same gain in size are in the order of the report with the road. A change in a shop's trade alone isn't a shift.
- A printed comparison shows a change in each of its rows. It gives unserved demand as a total, but by service where the total is the same and the services differ.
- Before the first round, a report shows all demand as unserved. After `add_road`, it describes the old roads until a round is played.
- A map is refused if its total demand, or the size that all of it would give one center, is over 2^56.
