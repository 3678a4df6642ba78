# Reviews

## 2027-01-08, at 408a6e8
I found no wrong puzzle, wrong report or panic. I found two requests that take minutes where seconds would do. Both use the README's Sokoban rules, and the default for any option that isn't given. Times are from `stet build`, mostly with four calls at once on four cores.

### Bugs
**1. A short puzzle takes minutes if the goal's keeper isn't near the crate.**
```stet
var goal = Goal<Tile>.new(50, 50)
goal.want(Point { x: 25, y: 25 }, [:crate_on_target])
goal.place(Point { x: 0, y: 0 }, :keeper)
backward.generate(rules, goal, Options { min_moves: 5, max_moves: 10 }, seed: 0)
```
- **Right answer:** a puzzle within seconds. The keeper is incidental, so a maker may put it anywhere. The README gives 9.6 s for four crates and 60 to 100 moves at this size, and only says to keep incidental pieces near if there are several.
- **What it did:** it gave a correct 10-move puzzle after 111 s, running alone. Seeds 1 and 2 took 171 s and 63 s. The puzzle has 1,003 open cells, though `obstacle_percent` is 100.

| The same call, but | Time |
|-|-|
| the keeper at (24, 24) | 0.02 s, with 16 open cells |
| the keeper at (15, 15) | 25 s |
| `min_away: 1` | 0.2 s |
| every other cell placed as floor | 1.2 s |
| free walks, and 3 to 5 pushes | 105 s |
| a side of 20, 30 or 40, with the crate at (side - 3, side - 3) | 3 s, 34 s and 264 s |

**2. A goal that no move can lead to takes over six minutes to refuse.** On a 20 by 20 goal, want `*` at (0, 0) and walls at (1, 0) and (0, 1), and place the keeper at (5, 5). Leave the rest undecided, and ask for 5 to 10 moves with seed 0.
- **Right answer:** `NoPuzzle` within seconds. A maker can wall a crate in by mistake, and the README only warns of a slow failure for `min_away`, which is 0 here.
- **What it did:** it failed with `stuck: 100` after 396 s. At 10 by 10 it took 6 s.

### For the owner to decide
- **Some pockets survive `fill_pockets`,** as NOTES.md's open question says. With the options of the ticket's case 1, the goal `*@.#..` starts as `o$@#..`, so a maker who draws floor still has to paint over it. With a hop, `@#.` to `.#@`, two moves from the goal `+#?#?#?` start as `o#.#@##`, and the solution needs that pocket.
- **A generous `max_moves` is slow,** and the README only says that it "does best well above" `min_moves`. Take a 20 by 20 goal with the keeper at (10, 10), `*` at (11, 10) and (9, 9), `min_moves` 10 and seed 0. A `max_moves` of 20, 100, 300 and 1,000 took 6 ms, 1.5 s, 8 s and 56 s. With 1,000,000, meant as no limit, I stopped it at 100 s.
- **The advice for `too_easy` leaves out `breadth`.** The goal `.....*/....../.#..#./*...@.`, with `@.#` incidental, 26 to 31 moves and `min_away` 1, fails on seeds 0 to 9. Seed 0 has `too_easy: 100`, but gives a puzzle in 9 ms with `breadth` 1,000.
- **Large open boards need gigabytes.** With three crates, 30 to 50 moves and `obstacle_percent` 0, one attempt took 1 GB at 100 by 100, and 3.8 GB at 200 by 200. The README's memory figures stop at 50 by 50, though it times `fill_pockets` at 1,000 by 1,000.

### What else I tried
- The README's first example, in a new project by `stet add`, and the ticket's cases 1 to 4 with `fill_pockets` on. All print what they should.
- 3,240 random small Sokoban goals, some with a hop, against a separate solver and flood fill, each with `fill_pockets` off and on. They mixed costs from 0 to 1,000, extreme seeds and all the options. Solutions, costs, verdicts and empty homes agreed. Without the hop, the option changed only the undecided cells of pockets.
- 2,480 fully drawn rooms, each asked for the hardest puzzle that an exact search found in it. All but 24 gave one.
- Ice mazes up to 100 by 100, peg solitaire, two keepers, an empty goal, no moves, CR LF, emoji as symbols, and 2^56 for `max_moves`, `breadth`, `max_boards` and `max_attempts`.

## 2027-01-08, at d1eb696
This review looked at games other than plain Sokoban, at costs, and at saved seeds. I found no panic, and no puzzle or report that's wrong for the goal as the package reads it. I found two more requests that take minutes. Rules are the README's Sokoban, options are the defaults unless given, and `/` separates rows. Times are from `stet build`, with up to four calls at once on four cores.

### Bugs
**1. Adding a hole that fills, as the README suggests, turns a demo's puzzle into minutes of work that mostly fail.** In demo/crates.stet, add a tile `hole` whose terrain is `:floor`, add `('H', [:hole])` to the legend, and add this move. Keep the demo's 7 by 6 goal, and its 30 to 50 moves.
```stet
rules.add("fill", legend.patch("@$H", ".@."))
```
- **Right answer:** a puzzle within seconds. They exist: the demo's own puzzles have no hole, so each is just as hard under these rules. The README says to make "a hole that fills" a piece. It warns of games in which most pieces are incidental, but this goal has three crates that count and one incidental keeper, and the warning doesn't mention minutes.
- **What it did:** seed 0 failed with `too_easy: 100` after 165 s, running alone. Seed 1 gave a puzzle after 91 s, and seed 2 failed after 147 s. Without the move, each takes under 0.2 s. With `breadth` 1,000, seed 0 gave a puzzle after 502 s.

Other moves that use up a piece do the same. These have a 6 by 6 goal with just `+` at (3, 3), so nothing in it is incidental, and they have no push. `c`, `k` and `D` are a coin, a key and a door on floor, and `K` is a keeper with a key.

| Moves | Limits | Result |
|-|-|-|
| walk | 15 to 20 | seeds 0 to 2 give a puzzle in under 30 ms |
| walk, and `@c` to `.@` | 15 to 20 | seeds 0 to 2 fail with `too_easy: 100`, in 16 to 20 s |
| walk for `@` and `K`, `@k` to `.K`, and `KD` to `.@` | 20 to 30 | seed 0 fails with `too_easy: 100`, in 87 s |

**2. Limits that the costs can't meet take over five minutes to refuse.** On a 20 by 20 goal, want `*` at (10, 10), and place the keeper at (11, 10). Give a push `cost: 100`, and ask for 30 to 50 with seed 0, as a maker would who added costs and forgot to raise the limits.
- **Right answer:** `NoPuzzle` within seconds, since even one push costs more than `max_moves`. The README only warns of a slow failure for `min_away`.
- **What it did:** it failed with `stuck: 100` after 327 s. With walks at 3, pushes at 5 and both limits 7, it took 329 s. This is like the last review's bug 2, but here the goal is a good one.

### For the owner to decide
- **Drawing floor in a goal silently makes it matter where an incidental keeper ends up.** Change the README's first example to the goal `....../..*@../...*../....../......`, and 5 to 8 moves with seed 0. It gives `....../..o.../...*../..$.../..@...` as 8 moves and `shortest`, though two pushes up put both crates home. The other six walk the keeper back, since a win needs each drawn `.` to be bare. With 15 to 20 moves, 15 of seeds 0 to 19 have every crate home in under 15. `incidental: "@."` cures it. The comment on `Legend.goal` gives this rule, but the README doesn't, and its example says that a win doesn't depend on where the keeper ends up.
- **A goal can't say that no piece is left on its undecided cells,** so "take every coin" and "leave one peg" can't be grown there. With `pp.` to `..p`, one peg in the middle of an undecided 5 by 5 goal, and 3 to 6 moves, seed 0 has seven pegs and wins in three jumps, leaving four.
- **The 15-puzzle fails for 20 to 30 moves,** with `unproved: 100` after 57 s on seed 0. The default search only proves about 15 moves. `keep_unproved` gives a puzzle in 0.4 s, as the README advises.
- **A tiny puzzle is slow on a very large board.** One crate with the keeper beside it, and 10 to 15 moves, took 3 s at 300 by 300, and 32 s and 430 MB at 1,000 by 1,000.

### What else I tried
- Saved seeds, against builds from before `fill_pockets`, costs and `keep_unproved`. On 5,000 random small goals in ten games, of which 1,953 gave a puzzle, every start, solution, report and failure was as the README promises.
- Pulls, double pushes, belts, plain mazes, Atomix, Ricochet Robots, ice that costs its distance, and 6 and 12 crates. All gave puzzles within seconds. Klotski gave them in 4 s and 22 s.
- Walk and push costs of 1 and 1,000, 10 and 11, 100 and 141, 5 and 1, and free pushes, up to 20 by 20. All gave puzzles in under 8 s.
- `min_away` with homes in corners, in a solid block, and far apart. Those up to 20 by 20 gave puzzles within 16 s, and four far homes at 40 by 40 took 20 to 60 s.
- The README's 3 failures in 20 seeds at `obstacle_percent` 30, and keeping starts in a `Set`. Both are as it says.
