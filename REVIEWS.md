# Reviews

## 2027-01-09, at 141a74b
**No bug found.** One known slow case is slower than the README said. It's first in the list below.

### What was tried
All of it went through a separate program that added the package with `stet add`.
- 12,000 random maps of up to 14 settlements, against a new model of the rules in exact fractions, written after reading the code. They had many ties, amounts up to 2^32 - 1, movers, largest sizes, and roads that were tried or added midway. Events, reports, shifts and refusals agreed on all but six. Those differ only by the near ties that NOTES.md describes (one part in 2^48), and agree once the model has that rule.
- 3,000 more with fractional exponents. None panicked, lost people or passed a largest size.
- The ticket's maps, an empty map, a road to itself or to nowhere, 0 rounds, and names that are empty, wide or hold control characters.
- 480 grids of up to 400 villages, to see whether they settle. Grids, rows and hubs of 10,000, for time, with and without movers and largest sizes.

### For the owner to decide
The README or the notes name each of these gaps. Each could still hurt a user.
1. **Sharing afresh can take 5 s a round, and the settlements needn't be alike.** Put 10,000 settlements in a row, with roads of cost 3, where number i (from 0) has size, demand and largest size 120 + (37i mod 161). End the row with one whose three figures are 100. Give it a baker of threshold 110 and range 0, and 1 percent movers. 21 calls of `play_round` take 104 s, and 0.1 s without the largest sizes, though nobody moves. The README said up to 2 s a round. `run` stops this map after 2 rounds, but not if another district is still changing. I don't count it as a bug, since it needs every place with trade to be full and only a mover or two left over: the same kind of row with 50 percent movers settles in 0.2 s. Is that acceptable?
2. **One unit of trade can decide where a district's movers live.** Ash (size 1,000, demand 1,000, at most 1,000), Elm (1,000, demand 0) and Hut (10, demand 0) are in a row, with roads of cost 3, a baker of threshold 1 and range 0, and 80 percent movers. Nobody moves. Give Hut a demand of 1, and it ends at 810 and Elm at 200. The second answer is the ticket's rule, and the first is the open question in NOTES.md.
3. **Any road joins two districts, whatever it costs.** Ash (size 800, demand 800) and Isle (800, demand 100) have a baker of threshold 500 and range 1, and 99 percent movers. A road of cost 2^32 - 1, which no customer uses, takes Isle from 800 to 8.
4. **A village can keep a service from a city for good.** Elm (size 500, demand 1,000) has the only shop of threshold 1,000. After a road of cost 3 to Ash (5,000, demand 500), Elm still has it, and the city has no shop and no catchment.
5. **Small demands round the same way everywhere.** 100 hamlets that each want one unit, as near to a town of 510 as to one of 490, send all 100 to the first.
6. **A map with no ranges is slow.** 100 rounds of four services took 3 s for 400 settlements, and 196 s for 1,600.
7. **A map may never settle.** One of the 480 grids (400 villages, 80 percent movers) still had bakers and smiths opening and closing after 2,000 rounds. Its report says "still changing", and its answer depends on `max_rounds`.
8. **A number outside its range is a panic, and not a `Problem`.** A size of 0 from a data file ends a caller that doesn't check it first.

Also noticed: a printed comparison pads every row to the longest change of catchment. A road that gave one town 2,500 villages printed 47 MB.
