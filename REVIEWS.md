# Reviews

## 2027-01-08, at 408a6e8
I found no wrong puzzle, wrong report or panic. I found two requests that take minutes where seconds would do. Both use the README's Sokoban rules, and the default for any option that isn't given. Times are from `stet build`, mostly with four calls at once on four cores.

### Bugs
**1. A short puzzle takes minutes if the goal's keeper isn't near the crate.**
```stet
var goal = Goal<Tile>.new(50, 50)
goal.want(Point { x: 25, y: 25 }, [:crate_on_target])
goal.place(Point { x: 0, y: 0 }, :keeper)
backward.generate(rules, goal, Options { min_moves: 5, max_moves: 10 }, seed: 0)
```
- **Right answer:** a puzzle within seconds. The keeper is incidental, so a maker may put it anywhere. The README gives 9.6 s for four crates and 60 to 100 moves at this size, and only says to keep incidental pieces near if there are several.
- **What it did:** it gave a correct 10-move puzzle after 111 s, running alone. Seeds 1 and 2 took 171 s and 63 s. The puzzle has 1,003 open cells, though `obstacle_percent` is 100.

| The same call, but | Time |
|-|-|
| the keeper at (24, 24) | 0.02 s, with 16 open cells |
| the keeper at (15, 15) | 25 s |
| `min_away: 1` | 0.2 s |
| every other cell placed as floor | 1.2 s |
| free walks, and 3 to 5 pushes | 105 s |
| a side of 20, 30 or 40, with the crate at (side - 3, side - 3) | 3 s, 34 s and 264 s |

**2. A goal that no move can lead to takes over six minutes to refuse.** On a 20 by 20 goal, want `*` at (0, 0) and walls at (1, 0) and (0, 1), and place the keeper at (5, 5). Leave the rest undecided, and ask for 5 to 10 moves with seed 0.
- **Right answer:** `NoPuzzle` within seconds. A maker can wall a crate in by mistake, and the README only warns of a slow failure for `min_away`, which is 0 here.
- **What it did:** it failed with `stuck: 100` after 396 s. At 10 by 10 it took 6 s.

### For the owner to decide
- **Some pockets survive `fill_pockets`,** as NOTES.md's open question says. With the options of the ticket's case 1, the goal `*@.#..` starts as `o$@#..`, so a maker who draws floor still has to paint over it. With a hop, `@#.` to `.#@`, two moves from the goal `+#?#?#?` start as `o#.#@##`, and the solution needs that pocket.
- **A generous `max_moves` is slow,** and the README only says that it "does best well above" `min_moves`. Take a 20 by 20 goal with the keeper at (10, 10), `*` at (11, 10) and (9, 9), `min_moves` 10 and seed 0. A `max_moves` of 20, 100, 300 and 1,000 took 6 ms, 1.5 s, 8 s and 56 s. With 1,000,000, meant as no limit, I stopped it at 100 s.
- **The advice for `too_easy` leaves out `breadth`.** The goal `.....*/....../.#..#./*...@.`, with `@.#` incidental, 26 to 31 moves and `min_away` 1, fails on seeds 0 to 9. Seed 0 has `too_easy: 100`, but gives a puzzle in 9 ms with `breadth` 1,000.
- **Large open boards need gigabytes.** With three crates, 30 to 50 moves and `obstacle_percent` 0, one attempt took 1 GB at 100 by 100, and 3.8 GB at 200 by 200. The README's memory figures stop at 50 by 50, though it times `fill_pockets` at 1,000 by 1,000.

### What else I tried
- The README's first example, in a new project by `stet add`, and the ticket's cases 1 to 4 with `fill_pockets` on. All print what they should.
- 3,240 random small Sokoban goals, some with a hop, against a separate solver and flood fill, each with `fill_pockets` off and on. They mixed costs from 0 to 1,000, extreme seeds and all the options. Solutions, costs, verdicts and empty homes agreed. Without the hop, the option changed only the undecided cells of pockets.
- 2,480 fully drawn rooms, each asked for the hardest puzzle that an exact search found in it. All but 24 gave one.
- Ice mazes up to 100 by 100, peg solitaire, two keepers, an empty goal, no moves, CR LF, emoji as symbols, and 2^56 for `max_moves`, `breadth`, `max_boards` and `max_attempts`.
