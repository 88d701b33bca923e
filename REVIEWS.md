# Reviews

Since these reviews, the slow run with largest sizes has been mended, and so have the refusal that named no place, the 47 MB comparison and "none -> none". Their other gaps are still open.

## 2027-01-09, second review, at 1780bdc
**One bug, of speed. No wrong answer was found.**

### Bug: a run takes minutes when the villages can't grow and one town can
**Input.** The rules have 50 percent movers, and the one service is a baker of threshold 100 and range 0. Every road costs 3.
- 10,000 villages are in a grid of 100 by 100, with roads between neighbors. Number i (from 0, row by row) has size, demand and largest size 120 + (37i mod 161).
- Then comes Town (size 1,000, demand 1,000, no largest size), with a road to village 0.
- Then come Ash (8,000, demand 8,000) and Elm (4,000, demand 50), with a road only to each other.

Call `run(max_rounds: 100)`.

**The right answer** is the one that it gives, but in seconds: settled after round 25, with Ash at 10,000 and Elm at 2,000. Nobody moves in the large district, and nothing there changes after round 1. Without the largest sizes, the run takes 0.1 s.

**What it did.** It took 77 s. With `growth_percent: 5` it took 289 s, against 0.5 s. Without Ash and Elm, 100 calls of `play_round` took 285 s, against 0.4 s. With a grid of 50 by 50, the first run took 5 s.

This is gap 1 of the review below, and it's within the README's 2 to 5 s a round. That review didn't count it, because it seemed to need every place with trade to be full, and 50 percent movers were quick. Neither holds here, and the figures needn't be chosen with care. I tried 60 grids with a town of 500 to 5,000 and 10 to 80 percent movers, most with random sizes, and without Ash and Elm. 47 took 1.5 to 4 s to run, and the slowest played only two rounds. With a range of 3, none of the 60 took over 1.2 s.

### What else was tried
All of it went through a separate program that added the package. The model is new, and was written after reading the code. It has the near-tie rule of NOTES.md.
- 1,400 maps of 15 to 600 settlements against that model, with fractional exponents, many ties, movers, largest sizes, and roads that were tried and added. Then 6,000 small ones at the limits of every amount and exponent. Events, reports and shifts all agreed. So did one settlement's shares among 30,000 tied shops.
- 2,000 maps with no largest sizes against the package as it was before that ticket. The answers were the same, and three large maps took about as long.
- 2,000 maps with their roads shuffled, reversed and repeated, their costs in other units, a run made in parts, or a second map mixed in. None of that changed an answer. Nor did a road from a place to itself, on 24,000 more.
- 400 calls of `try_road` on several threads at once, a copy of a region, and carrying on after a refused road.
- For time: a road between every pair of 1,000 settlements, 500 services, 100,000 districts, and free roads. None took over 5 s. The demo and the countryside example run, though the latter took about 5 s and 28 s here, where the README has 2.5 s and 17 s. Older commits took as long on the smaller map.

### For the owner to decide
These add to the list below.
1. **A shop that may never close keeps a map from settling.** Ash (size 800, demand 500) and Elm (300, 300) have a baker of threshold 300, range 3 and patience 2^32 - 1. Let them settle, and add a road of cost 3. Elm's baker falls short, and only its count of short rounds goes on changing. So `run` plays every round that it's allowed, and says "still changing" after a million.
2. **One tiny place with much demand gets a whole map refused, and the text doesn't name it.** City (size 1,000,000, demand 1,000,000) and Inn (size 1, at most 1, demand 8,590), with no road, a baker and 50 percent movers, fail with `too_much_demand`. That's the ticket's rule, but on a large map the user has to search for the place.
3. **Roads can only be added one at a time, and each costs as much as finding all the routes.** 200 took 10 s on a grid of 10,000.

Also noticed: a settlement that's named "none" prints as "none -> none" when it becomes a market town.

## 2027-01-09, at 141a74b
**No bug found.** One known slow case is slower than the README said. It's first in the list below.

### What was tried
All of it went through a separate program that added the package with `stet add`.
- 12,000 random maps of up to 14 settlements, against a new model of the rules in exact fractions, written after reading the code. They had many ties, amounts up to 2^32 - 1, movers, largest sizes, and roads that were tried or added midway. Events, reports, shifts and refusals agreed on all but six. Those differ only by the near ties that NOTES.md describes (one part in 2^48), and agree once the model has that rule.
- 3,000 more with fractional exponents. None panicked, lost people or passed a largest size.
- The ticket's maps, an empty map, a road to itself or to nowhere, 0 rounds, and names that are empty, wide or hold control characters.
- 480 grids of up to 400 villages, to see whether they settle. Grids, rows and hubs of 10,000, for time, with and without movers and largest sizes.

### For the owner to decide
The README or the notes name each of these gaps. Each could still hurt a user.
1. **Sharing afresh can take 5 s a round, and the settlements needn't be alike.** Put 10,000 settlements in a row, with roads of cost 3, where number i (from 0) has size, demand and largest size 120 + (37i mod 161). End the row with one whose three figures are 100. Give it a baker of threshold 110 and range 0, and 1 percent movers. 21 calls of `play_round` take 104 s, and 0.1 s without the largest sizes, though nobody moves. The README said up to 2 s a round. `run` stops this map after 2 rounds, but not if another district is still changing. I don't count it as a bug, since it needs every place with trade to be full and only a mover or two left over: the same kind of row with 50 percent movers settles in 0.2 s. Is that acceptable?
2. **One unit of trade can decide where a district's movers live.** Ash (size 1,000, demand 1,000, at most 1,000), Elm (1,000, demand 0) and Hut (10, demand 0) are in a row, with roads of cost 3, a baker of threshold 1 and range 0, and 80 percent movers. Nobody moves. Give Hut a demand of 1, and it ends at 810 and Elm at 200. The second answer is the ticket's rule, and the first is the open question in NOTES.md.
3. **Any road joins two districts, whatever it costs.** Ash (size 800, demand 800) and Isle (800, demand 100) have a baker of threshold 500 and range 1, and 99 percent movers. A road of cost 2^32 - 1, which no customer uses, takes Isle from 800 to 8.
4. **A village can keep a service from a city for good.** Elm (size 500, demand 1,000) has the only shop of threshold 1,000. After a road of cost 3 to Ash (5,000, demand 500), Elm still has it, and the city has no shop and no catchment.
5. **Small demands round the same way everywhere.** 100 hamlets that each want one unit, as near to a town of 510 as to one of 490, send all 100 to the first.
6. **A map with no ranges is slow.** 100 rounds of four services took 3 s for 400 settlements, and 196 s for 1,600.
7. **A map may never settle.** One of the 480 grids (400 villages, 80 percent movers) still had bakers and smiths opening and closing after 2,000 rounds. Its report says "still changing", and its answer depends on `max_rounds`.
8. **A number outside its range is a panic, and not a `Problem`.** A size of 0 from a data file ends a caller that doesn't check it first.

Also noticed: a printed comparison pads every row to the longest change of catchment. A road that gave one town 2,500 villages printed 47 MB.
