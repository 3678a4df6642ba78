# backward

This Stet package makes pushing and sliding puzzles that can always be solved, such as Sokoban, ice mazes, traffic jams and sliding tiles. You draw each move as a before-and-after patch, and draw a goal on an otherwise undecided board. The package grows a puzzle by playing backward from the goal. It fixes cells as floor or obstacle when a move needs them, fills the rest, and searches for shortcuts. You get the puzzle, its solution, and a report of that search.

## Making a puzzle
Add the package with `stet add PATH/TO/THIS/FOLDER puzzles/backward`. This whole program then makes a Sokoban puzzle.

```stet
import puzzles/backward { Cell, Legend, Options, Rules }

table Tile | symbol: Char {
  floor            | '.'
  wall             | '#'
  target           | 'o'
  keeper           | '@'
  keeper_on_target | '+'
  crate            | '$'
  crate_on_target  | '*'
}

// Say what's left of each cell when its piece is lifted off.
Tile is Cell {
  fn terrain(self) -> Tile {
    match self {
      :floor | :keeper | :crate => :floor
      :target | :keeper_on_target | :crate_on_target => :target
      :wall => :wall
    }
  }
}

fn main() {
  legend = Legend<Tile>.new([
    ('.', [:floor, :target]),
    ('@', [:keeper, :keeper_on_target]),
    ('$', [:crate, :crate_on_target]),
    ('*', [:crate_on_target]),
  ])

  var rules = Rules<Tile>.new(floor: :floor, obstacle: :wall)
  rules.add("walk", legend.patch("@.", ".@"))
  rules.add("push", legend.patch("@$.", ".@$"))

  // ? is undecided. The keeper is incidental, so a win doesn't depend on where it ends up.
  goal = legend.goal("??????\n??*@??\n???*??\n??????\n??????", incidental: "@")

  options = Options { min_moves: 15, max_moves: 20 }
  puzzle = backward.generate(rules, goal, options, seed: 1)
  Console.print(puzzle.start.draw(tile => tile.symbol))
  Console.print(puzzle.solution.map(step => rules.moves[step.move].direction.name).join(" "))
  Console.print(match puzzle.search.verdict {
    :shortest => "No solution is shorter."
    :at_least(moves) => "Every solution takes at least {moves} moves."
  })
}
```
It prints the start, the solution and the search's verdict.
```text
###.@#
##o.$.
###o..
#...$#
###..#
left down down right right up left left down down down right up up right up left up left down
No solution is shorter.
```
Change the seed to get more. Two seeds may give the same puzzle, so keep the starts in a `Set` if that matters. demo/crates.stet makes harder ones, and demo/ice.stet makes ice mazes. You can build one with `stet build demo/ice.stet -o tmp/ice`.

### Counting pushes
To count pushes and not steps, make walks free. To have both crates take part, ask for two of them to start away from home. In the first example, replace each line marked `-` with the one marked `+`.
```diff
-  rules.add("walk", legend.patch("@.", ".@"))
+  rules.add("walk", legend.patch("@.", ".@"), cost: 0)

-  options = Options { min_moves: 15, max_moves: 20 }
+  options = Options { min_moves: 8, max_moves: 12, min_away: 2 }
```
This start takes 10 pushes, in a solution of 32 steps.
```text
....##
..o...
...o..
..$@$.
..####
```

### Opening up the board
A lower `obstacle_percent` gives a more open board, but may leave pockets of floor that are walled in. `fill_pockets` turns those into obstacles. Replace just this line of the first example.
```diff
-  options = Options { min_moves: 15, max_moves: 20 }
+  options = Options { min_moves: 15, max_moves: 20, obstacle_percent: 60, fill_pockets: true }
```
You get the start on the left. Without `fill_pockets`, you'd get the one on the right.
```text
###.@#    ..#.@#
##o.$.    ##o.$.
#..o..    #..o..
....$#    ....$#
#.#..#    #.#..#
```

## Describing your own game
- **Moves.** Draw a patch facing right, and `rules.add` rotates it four ways, or just those in `directions`. It may have several lines, and it ignores a square marked `?`. A slide takes one patch for each length, as in `"@..#"` to `"..@#"`. Everything beyond the board's edge is an obstacle.
- **Symbols.** A symbol may stand for several cells. A cell that both pictures allow stays as it is. Any other turns into the cell of "after" that has its terrain, and blocks the move if there's none. Moves can't change terrain, so make a door or a hole a piece.
- **Costs.** A move's `cost` is from 0 to 1,000, and is 1 by default, whatever its name. `puzzle.cost` adds up the solution's steps. The limits on moves, the verdict and `moves_saved` all count cost, and not steps.
- **Goals.** Put every piece on the solved board, since undecided cells only become floor, obstacles or the rules' `other_terrain`. A symbol there is the first of its cells, and a win accepts any of them.
- **Incidental pieces.** A win ignores the squares whose symbols are in `incidental`. Where it accepts a bare cell, it also accepts any cell of those symbols that has the same terrain, but no other piece. So list the keeper on each terrain, as `@` does above.
- **Homes.** A home is a point that a win depends on, and that has a piece on the solved board. It's empty if it has none of the cells that the goal accepts there.
- **Games without pictures.** Use `Patch.new`, and `Goal.new` with `want` and `place`. A win accepts just the cells that you `want`, and a piece that you `place` is incidental.
- **Playing.** Use `rules.legal_steps`, `rules.apply`, `rules.play` and `goal.is_met`. A `Step` has an index in `rules.moves`, and the point where the first piece of that move's "before" picture stands.

## Options
`generate` grows one candidate after another, and returns the first that has all that you ask for.

| Option | Default | Meaning |
|-|-|-|
| `min_moves` | | No puzzle can be solved for less, unless you set `keep_unproved`. |
| `max_moves` | | Your solution costs no more. This can't be under `min_moves`, and needs some room above it for shortcuts. |
| `min_away` | 0 | At least this many homes are empty at the start. |
| `obstacle_percent` | 100 | This is the chance that a cell which no move needed becomes an obstacle. |
| `fill_pockets` | false | Floor that's walled in becomes obstacles. |
| `max_boards` | 100,000 | The search for shortcuts may hold this many boards, including those that free moves reach. |
| `only_shortest` | false | A candidate is discarded unless that search finished. This overrides `keep_unproved`. |
| `keep_unproved` | false | A candidate is kept even if the search couldn't prove `min_moves`, so it may be far easier. |
| `max_attempts` | 100 | This many candidates are tried. |
| `breadth` | 100 | Backward play follows this many positions at each distance from the goal. |

A shortcut is any cheaper solution, even one with more steps. If it costs less than `min_moves`, the candidate is discarded. Otherwise it becomes your solution, and `search.moves_saved` says what it saved. The verdict is `shortest` if the search finished, and `at_least(n)` if it ran out of room, where n may be 0 if moves are free.

If every candidate is discarded, `generate` fails with `NoPuzzle`, which counts the reasons.

| Count | What happened | What to try |
|-|-|-|
| `stuck` | Backward play never reached a cost within the limits. | Leave more cells undecided, lower `min_moves`, or raise `breadth`. |
| `at_home` | It did, but never with enough empty homes. | Lower `min_away`, raise `max_moves`, or leave room round the homes. |
| `too_easy` | A shortcut cost less than `min_moves`. | Raise `obstacle_percent` or `max_attempts`, or lower `min_moves`. Raising `breadth` may cure it too. |
| `unproved` | The search ran out of room too soon. | Raise `max_boards`, turn off `only_shortest`, or set `keep_unproved`. |

## What's proved
These hold for any cell type, rules, goal, options and seed, so long as your cell's own methods return and memory doesn't run out. The main claims are in backward.stet, proved.stet and src/generator.stet.

**The call**
- `generate` ends without a panic, and the same arguments give the same result.
- If it fails, `NoPuzzle`'s four counts add up to `max_attempts`.
- The two checks that make it fail at once as `stuck` overlook no winning step within `max_moves`, and no sum of costs within the limits.

**The solution**
- Playing it reaches the goal, which isn't met at the start or before the last step.
- `puzzle.cost` is the sum of its steps' costs, and is from `min_moves` to `max_moves`.
- No solution costs less than `min_moves`, unless `keep_unproved` is on and `only_shortest` is off.

**The report**
- If the verdict is `shortest`, no solution costs less than `puzzle.cost`. If it's `at_least(n)`, none costs less than n.
- With `only_shortest`, the verdict is always `shortest`. Without `keep_unproved`, n is never under `min_moves`.
- You only get `at_least(n)` if play can reach more than `max_boards` boards for a cost of n or less. `boards_seen` is then `max_boards`.
- The report comes from a search of the very board that you get, and any shortcut that it found is your solution.

**The board**
- It has the goal's size and the goal's terrain, however you play, and starts with at least `min_away` empty homes.
- An undecided cell is only fixed if a move could change it, or be blocked by some terrain there. It gets terrain that suits that move. The move is one that backward play could have undone, and needn't be in your solution.
- Every other undecided cell is spare, and becomes floor or an obstacle. It's always floor if `obstacle_percent` is 0, and always an obstacle if that's 100.
- `fill_pockets` then turns each spare cell of a pocket into an obstacle, and changes no other cell.

**The parts, each taken alone**
- Undoing a move, fixing more cells, filling the rest and playing forward all keep the terrain that's already fixed.
- A step is allowed just when each square of its patch lists the cell that's under it. It changes those cells as the patch says, and no others.
- A goal is met just when each point that was given to `want` has one of the cells that were given with it.
- A drawn goal is met just when each square that's neither `?` nor incidental has one of its symbol's cells, or has an incidental piece on terrain that's one of them.

## What's only tested
- Pictures become the right patches, rotations and solved boards, and moves get their costs. The proofs take those as the definition of your game. The tests compare them with separate models of Sokoban, sliding and invented games.
- `generate` finds puzzles where there are some. The proofs would let it discard every candidate.
- A solution never comes back to a board.
- Saved seeds keep their puzzles, and `fill_pockets` changes only the pockets of a seed's Sokoban puzzle.
- The hopeless requests that are listed below fail at once.
- `boards_seen` is how many boards the search really held, `moves_saved` is measured from the solution that was grown, and `NoPuzzle` gives the right reasons and advice.
- The fill has the right chances between 0 and 100 percent.
- Growth empties homes, leads a far keeper to one, and gives a move that uses up a piece a part in a fair share of puzzles.
- Growth heeds `breadth`, gives each name of a move the same chance, keeps its best solution, and stops fixing cells once that's long enough.
- Growth ends promptly when free moves reach millions of boards, and makes at most 101 backward searches for each move that it fixes cells for.

An option or a cost outside its range panics, as the `Options` is built or the move is added. Nothing proves a limit on time or memory, and the figures below were measured by hand.

## Fine print
### Limits
- A goal can't ask that no piece be left on its undecided cells. So "take every coin" and "leave one peg" need a board that's fully drawn.
- A generous `max_moves` is slow, since growth tries to reach it. On a 20 by 20 board, 20 took milliseconds, and 1,000 took half a minute.
- Large open boards can take gigabytes. With `obstacle_percent` 0, one attempt took 1 GB at 100 by 100, and 4 GB at 200 by 200.
- Games in which most pieces are incidental grow poorly, and most of their candidates are too easy. If they're stuck instead, raise `breadth`, or put those pieces near the homes.
- Homes that are far apart may not all be emptied, if the goal's walls force a long detour or the walks cost too much.
- A call fails at once, with every attempt `at_home`, if `min_away` is more than the number of homes. Otherwise it fails at once, as `stuck`, if no move within `max_moves` could be the winning one, or no sum of the costs is within the limits. Other hopeless requests may be slow to fail, so try a new goal with a low `max_attempts`.

### Pockets, far keepers and pieces that are used up
A pocket is a group of bare floor cells, of any size and joined by their sides, with only bare obstacles or the board's edge beside it. Floor that your goal drew, or that a move needed, stays even there. Pockets are filled before the search, and take no random numbers. So a Sokoban seed keeps its solution and report, but a game with a move that reaches past an obstacle or round a corner may give another result.

A keeper is far if no incidental piece is within five cells of a home, counting across plus down. Growth first leads it to one, and that corridor stays in the puzzle.

A move uses up a piece if it leaves fewer than it found, as `"@$H"` to `".@."` does when it fills a hole. It brings its own pieces, so the goal needn't have any. Such moves are worked in along a solution that was grown without them. So some puzzles have none, and a player may be able to go round them. A game that needs them, such as peg solitaire, is grown with them from the start, which can be far slower.

### Saved seeds
A seed gives the same puzzle and report, or the same failure, as in earlier versions, except where one of these four changes applies.
- A puzzle that isn't proved to take `min_moves` used to be kept. To get it back, set `keep_unproved`, and leave the other options as they were.
- Incidental pieces may now stand on the bare cells of a drawn goal, which gives some goals more wins.
- Games with a move that uses up a piece are grown differently.
- A far keeper is now led to a home.

### Times
A demo's puzzle takes about a tenth of a second. Large ones vary a lot with the seed and the machine. These times are for Sokoban with four crates, on seeds 0 to 19.

| Request | Board | Mean | Slowest seed | Peak memory |
|-|-|-|-|-|
| 60 to 100 steps | 20 by 20 | 3.0 s | 11 s | 60 MB |
| | 50 by 50 | 9.6 s | 26 s | 170 MB |
| 12 to 20 pushes, with `min_away` 4 | 20 by 20 | 0.7 s | 1.8 s | 60 MB |
| | 50 by 50 | 3.3 s | 8.9 s | 270 MB |
| 60 to 100 steps, with `min_away` 4 | 20 by 20 | 22 s | 73 s | 60 MB |

With the keeper in a corner and one crate in the middle, a short puzzle takes 0.15 s at 50 by 50, and 24 s at 200 by 200. Filling pockets adds about 10 ms to each candidate at 1,000 by 1,000. The programs in bench/ time all of these, and each prints its usage if you run it with no arguments.
