# backward

A Stet package that makes pushing and sliding puzzles, such as Sokoban, ice mazes, traffic jams and sliding tiles. You draw each move as a before-and-after patch of your own cell type, and give a goal on an otherwise undecided board. The package plays backward from the goal, fixes cells as floor or obstacle when a move needs them, and fills the rest. You get a puzzle, its solution, and the result of a bounded search for shortcuts.

## Start here
Add it to your program with `stet add PATH/TO/THIS/FOLDER puzzles/backward`.

```stet
import puzzles/backward { Cell, Legend, Options, Rules }

table Tile | symbol: Char {
  floor            | '.'
  wall             | '#'
  target           | 'o'
  keeper           | '@'
  keeper_on_target | '+'
  crate            | '$'
  crate_on_target  | '*'
}

// Say what's left of each cell when its piece is lifted off.
Tile is Cell {
  fn terrain(self) -> Tile {
    match self {
      :floor | :keeper | :crate => :floor
      :target | :keeper_on_target | :crate_on_target => :target
      :wall => :wall
    }
  }
}

fn main() {
  legend = Legend<Tile>.new([
    ('.', [:floor, :target]),
    ('@', [:keeper, :keeper_on_target]),
    ('$', [:crate, :crate_on_target]),
    ('*', [:crate_on_target]),
  ])

  var rules = Rules<Tile>.new(floor: :floor, obstacle: :wall)
  rules.add("walk", legend.patch("@.", ".@"))
  rules.add("push", legend.patch("@$.", ".@$"))

  // ? is undecided. The keeper is incidental, so a win doesn't depend on where it ends up.
  goal = legend.goal("??????\n??*@??\n???*??\n??????\n??????", incidental: "@")

  puzzle = backward.generate(rules, goal, Options { min_moves: 15, max_moves: 20 }, seed: 1)
  Console.print(puzzle.start.draw(tile => tile.symbol))
  Console.print(puzzle.solution.map(step => rules.moves[step.move].direction.name).join(" "))
  Console.print(match puzzle.search.verdict {
    :shortest => "No solution is shorter."
    :at_least(moves) => "Every solution takes at least {moves} moves."
  })
}
```
```text
###.@#
##o.$.
###o..
#...$#
###..#
left down down right right up left left down down down right up up right up left up left down
No solution is shorter.
```
Change the seed to get more. Two seeds may give the same puzzle, so keep the starts in a `Set` if that matters. demo/crates.stet makes harder ones, and demo/ice.stet makes ice mazes. Build either with `stet build demo/ice.stet -o tmp/ice`.

### Asking for pushes
To count pushes and not steps, make walks free. To have both crates take part, ask for two empty homes. Change these lines of the example:
```stet
  rules.add("walk", legend.patch("@.", ".@"), cost: 0)

  options = Options { min_moves: 8, max_moves: 12, min_away: 2 }
  puzzle = backward.generate(rules, goal, options, seed: 1)
  Console.print(puzzle.start.draw(tile => tile.symbol))
  Console.print("{puzzle.cost} pushes in {puzzle.solution.size} steps, {puzzle.search.verdict}")
```
```text
....##
..o...
...o..
..$@$.
..####
10 pushes in 32 steps, shortest
```

### Filling pockets
A lower `obstacle_percent` gives a more open board, but may leave pockets of floor that are walled in on all sides. `fill_pockets` turns them into obstacles. Here's the first example with these options, and then with `fill_pockets: true` as well:
```stet
  options = Options { min_moves: 15, max_moves: 20, obstacle_percent: 60 }
```
```text
off       on
..#.@#    ###.@#
##o.$.    ##o.$.
#..o..    #..o..
....$#    ....$#
#.#..#    #.#..#
```
A pocket is a group of bare floor cells of any size, joined by their sides, with only bare obstacles or the board's edge all round it. Corners don't count. Floor that's joined to a piece, or to other terrain such as a target, isn't a pocket.

Fixed terrain never changes, so floor that your goal drew, or that a move needed, stays even in a pocket. The rest of that pocket is filled. If you want a walled-in cell of your goal to be filled, draw it as `?`.

## Describing a game
- **Moves.** Draw a patch facing right. `rules.add` rotates it four ways, or just those in `directions`. It may have several lines, and `?` marks a square that it ignores. A slide takes one patch for each length, with the obstacle that stops it, as in `"@..#"` to `"..@#"`. Beyond the board's edge is all obstacle.
- **Costs.** `rules.add` takes a `cost` from 0 to 1,000, which is 1 by default, and `rules.moves` has each move's. Moves that share a name may differ in cost. `puzzle.cost` is the sum over the solution's steps. `min_moves`, `max_moves`, `at_least(n)` and `moves_saved` all count cost, and `shortest` means that no solution costs less. One of equal cost may have fewer steps. A move of cost 0 is free, and a start that free moves alone can win is too easy.
- **Symbols** may stand for several cells. A cell that both pictures allow on a square stays as it is. Any other cell of "before" turns into the cell of "after" that has the same terrain, and blocks the move if there's none. Moves can't change terrain, so make a door that opens, or a hole that fills, a piece.
- **Moves that use up a piece,** such as `"@$H"` to `".@."` for a hole or `"@c"` to `".@"` for a coin, bring their own pieces, so the goal needn't have any. A puzzle is grown without those moves, and they're then worked in along its solution. So some puzzles have none, and a player may be able to go round them. If the limits can't be met that way, as in peg solitaire, the puzzle is grown with them from the start, which can be far slower.
- **Goals.** Put every piece on the solved board, since undecided cells only become terrain. A symbol there is the first of its cells, and a win accepts any of them.
- **Incidental pieces** may end up anywhere. A win ignores the squares whose symbols you list in `incidental`. And wherever it accepts a bare cell, it accepts that terrain with an incidental piece on it, which is any cell that one of those symbols stands for. So list the keeper on each terrain, as `@` does above. Other pieces spoil a win on a bare cell that you drew, unless its symbol is incidental too.
- **Homes.** A home is a point that a win depends on, and that has a piece on the solved board. Incidental pieces and bare terrain make none. A home is empty if the start has none of the cells that the goal accepts there, so a crate on another crate's target fills it.
- **More terrain.** A move can fix a cell as something like sand if you list that in `Rules.new`'s `other_terrain`.
- **Without text,** use `Patch.new`, and `Goal.new` with `want` and `place`. A win then accepts just the cells that you give to `want`, and a piece that you `place` is incidental.
- **To play a puzzle,** use `rules.legal_steps`, `rules.apply`, `rules.play` and `goal.is_met`. A `Step` has a move's index in `rules.moves`, and the point where the first piece of its "before" picture stands.

## Options
| Option | Default | Meaning |
|-|-|-|
| `min_moves` | | No puzzle can be solved for less, unless you set `keep_unproved`. |
| `max_moves` | | The most that a solution may cost. It can't be under `min_moves`, and does best well above it. |
| `obstacle_percent` | 100 | The chance that a cell which no move needed becomes an obstacle, and not floor. |
| `max_boards` | 100,000 | How many whole boards the search for shortcuts may hold, including those that free moves reach. |
| `only_shortest` | false | Whether to discard a puzzle if that search didn't finish. |
| `keep_unproved` | false | Whether to keep a puzzle if that search ran out of room before it proved `min_moves`. `only_shortest` overrides it. |
| `max_attempts` | 100 | How many candidates to try. After that, `generate` fails with `NoPuzzle`, which counts why they were discarded. |
| `breadth` | 100 | How many positions backward play follows at each distance from the goal, which it measures in cost. |
| `min_away` | 0 | The least number of homes that are empty at the start. `keep_unproved` doesn't waive it. |
| `fill_pockets` | false | Whether floor that's walled in on all sides becomes obstacles, at any `obstacle_percent`. |

At each distance, free moves may add up to 10 times `breadth` more positions, or one for each cell if that's more.

Backward play also keeps up to `max_moves` times `breadth` winning positions, or one for each cell if that's more. That's enough for one incidental piece. If you have several, and `NoPuzzle` says that the candidates were stuck, raise `breadth`, or put those pieces near the ones that a win depends on.

If no incidental piece is within five cells of a home, growth first leads one there, round any obstacles that the goal drew. The corridor that it takes stays in the puzzle, so put the keeper near a crate if you don't want one.

Games in which most pieces are incidental, such as a keeper that has to reach an exit past loose crates, grow poorly. Their lines pass close to wins that backward play never saw, so most candidates turn out to be too easy.

If the search finds a shortcut, that becomes the solution, and `search.moves_saved` says what it saved. If it runs out of room, the verdict is `at_least(n)`, and with free moves n may be 0. If n is under `min_moves`, the candidate may be too easy, so it's discarded and counted in `NoPuzzle`'s `unproved`.

### If a call is slow, or fails
Each discarded candidate costs another attempt. `NoPuzzle`'s counts say what to change:
- **Mostly `unproved`.** Raise `max_boards`, which takes more memory, or turn off `only_shortest`. If the board is too large to prove, set `keep_unproved`. You then get the first candidate that wasn't found too easy, and it may cost far less than `min_moves`.
- **Mostly `too_easy`.** Raise `obstacle_percent`, since open floor makes shortcuts, or lower `min_moves`. Both tend to make a slow call faster too. Or raise `max_attempts`, and wait longer.
- **Mostly `stuck`.** Give the goal more undecided cells, lower `min_moves`, or raise `breadth`. If the call fails at once, see below.
- **Mostly `at_home`.** Lower `min_away`. Or raise `max_moves`, since emptying each home costs something, and so does getting there unless walks are free. Or leave undecided cells around the homes, so that their pieces can be pulled off. If the call fails at once, `min_away` is more than the goal's number of homes.

A call fails at once, with every attempt `stuck`, if:
- no move that costs `max_moves` or less could be the winning one, given the goal's terrain and the board's edge, as when the only crate is walled in
- or no sum of the moves' costs lies within the limits.

A `min_away` above the number of homes comes first, as `at_home`. Other hopeless requests may be slow to fail, since each attempt can use up the whole board, and may do so many times over if a move uses up a piece.

Growth heads straight for each filled home, so homes that are far apart usually work if walks are free. They may fail if the goal's own walls force a long detour, or if the walks between them cost more than `max_moves` allows. A `min_away` that no start can meet is slow to fail, at over a second for each attempt on a 20 by 20 board, so try a new goal with a low `max_attempts`.

For example, the crates demo's goal with 30 to 50 moves and `obstacle_percent` 30 fails for 3 of seeds 0 to 19, mostly as `too_easy`. All 20 give a puzzle with `obstacle_percent` 60, or with `max_attempts` 400.

### Saved seeds
A seed that you saved from an earlier version may give another result if:
- your goal is a picture, and its wins changed when incidental pieces were allowed on its bare cells
- your game has a move that leaves fewer pieces than it found
- or your goal has incidental pieces, but none within five cells of a home, counting across plus down.

Otherwise it gives the same puzzle and report, or the same failure, apart from what follows.

Before `keep_unproved` was added, a puzzle with a bound under `min_moves` was kept. Such a seed now gives another puzzle, or fails. To get its puzzle back, set `keep_unproved: true`, and leave the other options as they were, including `max_boards`. Costs and `min_away` change no puzzle, report or failure, so long as every cost is 1 and `min_away` is 0.

`fill_pockets` draws no chances, so a saved Sokoban seed comes back with the same solution, cost and report, and only its pockets changed. If your game has a move that reaches past an obstacle or round a corner, such as a hop, a pocket can matter to play. The search looks at the filled board, so that seed may give another report, another puzzle, or none.

### Times
A demo's puzzle takes about a tenth of a second. Large ones take seconds, and vary a lot with the seed and the machine. These are for Sokoban with four crates, on seeds 0 to 19, all of which gave a puzzle:

| Request | Board | Mean | Fastest seed | Slowest seed | Peak memory |
|-|-|-|-|-|-|
| `moves`: 60 to 100 steps | 20 by 20 | 3.0 s | 0.2 s | 11 s | 60 MB |
| | 50 by 50 | 9.6 s | 2.1 s | 26 s | 170 MB |
| `pushes`: 12 to 20 pushes, free walks, `min_away` 4 | 20 by 20 | 0.7 s | 0.2 s | 1.8 s | 60 MB |
| | 50 by 50 | 3.3 s | 1.0 s | 8.9 s | 270 MB |
| `away`: 60 to 100 steps, `min_away` 4 | 20 by 20 | 22 s | 2.2 s | 73 s | 60 MB |

The last is slow because four loose crates make many shortcuts and many boards, so most candidates are too easy or unproved. To time yours, run `stet build demo/timing.stet -o tmp/timing`, and then `tmp/timing SIDE SEEDS REQUEST`.

With the keeper in a corner and one crate in the middle, 5 to 10 moves take 0.15 s at 50 by 50, 2 s at 100 by 100 and 24 s at 200 by 200. A call that fails at once takes a few milliseconds at 1,000 by 1,000. demo/awkward.stet times these.

For each candidate, `fill_pockets` adds under a millisecond at 200 by 200, and about 10 ms at 1,000 by 1,000. demo/pockets.stet times it.

## What's proved
These hold for any cell type, rules, goal, options and seed. They assume that your cell's own methods, such as `terrain`, return, and that memory doesn't run out. The claims on `generate` are in backward.stet, proved.stet and src/generator.stet.

**The call**
- `generate` ends without a panic, and the same arguments give the same result. Nothing proves that it ends soon, or that it finds a puzzle.
- If it fails, `NoPuzzle`'s four counts add up to `max_attempts`.
- The two checks that make it fail at once as `stuck` overlook nothing. One finds every step within `max_moves` that wins on some board with the goal's terrain. The other only says no if no steps at all have a cost within the limits.

**The solution**
- Playing it reaches the goal. The goal isn't met at the start, or before the last step.
- `puzzle.cost` is the sum of its steps' costs, and is from `min_moves` to `max_moves`.
- No solution costs less than `min_moves`, unless `keep_unproved` is on and `only_shortest` is off.

**The report**
- If the verdict is `shortest`, no solution costs less than `puzzle.cost`. If it's `at_least(n)`, none costs less than n.
- With `only_shortest`, the verdict is always `shortest`. Without `keep_unproved`, n is never under `min_moves`.
- You only get `at_least(n)` if play can reach more than `max_boards` different boards for a cost of n or less. `boards_seen` is then `max_boards`.
- The report comes from a search of the very board that you get. If that search finds a shortcut, the shortcut is your solution. So you never get a puzzle that it found too easy.

**The board**
- It has the size of `goal.arrangement`, and the terrain that's decided there, however you play.
- The start has at least `min_away` empty homes.
- Each cell that the goal left undecided was either fixed for a move, or left spare.
- A cell is only fixed if a move needs it, and gets terrain that suits that move. The move is one that backward play could have undone, but for undecided cells. It needn't be in your solution.
- A spare cell becomes floor or an obstacle: always floor if `obstacle_percent` is 0, and always an obstacle if it's 100.
- `fill_pockets` then turns each spare cell of a pocket into an obstacle, and changes no other cell. So a pocket keeps any floor that the goal drew or a move fixed.

**The parts, each taken alone**
- Terrain that's already fixed is kept by undoing a move, fixing more cells, filling the rest and playing forward.
- A move only fixes the cells that it needs: those that it could change, and those where some terrain would block it.
- A step is allowed just when each square of its patch lists the cell that's under it. Beyond the edge, that's an obstacle that can't change. The step changes those cells as the patch says, and no others.
- A goal is met just when each point that was given to `want` has one of the cells that were given with it.
- A goal that's read from a picture is met just when each square that's neither `?` nor incidental has one of its symbol's cells, or has an incidental piece on terrain that's one of them. So an incidental piece on a bare cell never spoils a win.

## What's only tested
- That pictures become the right patches, rotations and solved boards. The proofs take those as the definition of your game. They're compared with separate models of Sokoban, sliding and randomly invented games.
- That `generate` finds puzzles where there are some. The proofs would let it discard every candidate, even one that's proved hard enough or that `keep_unproved` should keep.
- That a request with no winning move, or no sum of costs within its limits, fails at once.
- That saved seeds give the same puzzles as before. A few are written out in the tests.
- That turning `fill_pockets` on leaves a seed's other cells as they were with it off, and a Sokoban seed's solution, cost and report. The proofs are about one call, and don't compare two.
- That a move has the cost that it was added with, and that a solution never comes back to a board.
- That growth finds starts with enough empty homes, and that a `min_away` above the number of homes fails at once.
- That a move that uses up a piece has a part in a fair share of puzzles.
- That a keeper that's far from the homes is led to one without opening much else.
- That growth stops fixing cells once its line is long enough. The proofs would let it go on, and fix cells for every move that backward play can reach.
- That `boards_seen` is how many boards the search really held. The proofs would let it stop as soon as it knew that those within a cost of n wouldn't fit.
- That `moves_saved` is measured from the line that was grown, and that `NoPuzzle` gives the right reasons and advice.
- The fill's chances between 0 and 100 percent.
- That growth heeds `breadth`, ends promptly when free moves reach millions of boards, gives each name of a move the same chance, keeps its best line, and makes at most 101 backward searches for each move that it fixes cells for.

The ranges of the options are checked at run time, and a value outside them panics as the `Options` is built. So does a cost outside its range, as its move is added. Nothing proves a limit on time or memory, and the figures above were measured by hand.
