# Notes

## Open questions about the spec
SPEC.md is a short brief. These are the readings that were chosen.
- **What is "reachable"?** Joined by roads, at a total cost within the service's range if it has one.
- **What is "expected trade"?** The whole units that the shop would get in this round, beside the rivals that are open when it decides. One that opens later in the round may still take some.
- **Must a shop close once its rounds are up?** The spec says "only after". It closes unless it now expects to meet its threshold, as when a rival has just closed.
- **Does a center's growth add to its demand?** No. Demand is what the user supplied, and size only draws customers.

## Rules that always hold
1. Every whole unit of demand goes to one center or is recorded as unserved. None is lost, made up or counted twice.
2. Customers only visit an open shop that they can reach, and go unserved only if there is none.
3. A service opens only when its expected trade meets its threshold.
4. A service closes only after falling short for its stated number of rounds in a row.
5. Of two centers, one that is at least as large and as near gets at least as many visits, apart from the odd unit in a tie.
6. A center grows only on its trade, and never shrinks below the size that it started with.
7. Trying a road changes nothing, and the differences that it shows come from the road alone.
