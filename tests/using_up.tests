// Games with a move that leaves fewer pieces than it found.

import backward { Cell, Goal, Legend, Options, Point, Rules }

type Tile =
  | floor
  | wall
  | target
  | keeper
  | keeper_on_target
  | key_holder
  | key_holder_on_target
  | crate
  | crate_on_target
  | hole
  | filled_hole
  | coin
  | key
  | door
  | peg

Tile is Cell {
  fn terrain(self) -> Tile {
    match self {
      :target | :keeper_on_target | :key_holder_on_target | :crate_on_target => :target
      :wall => :wall
      else => :floor
    }
  }
}

fn tiles() -> Legend<Tile> {
  Legend<Tile>.new([
    ('.', [:floor, :target]),
    ('x', [:floor, :target, :coin]),
    ('@', [:keeper, :keeper_on_target]),
    ('+', [:keeper_on_target]),
    ('K', [:key_holder, :key_holder_on_target]),
    ('$', [:crate, :crate_on_target]),
    ('*', [:crate_on_target]),
    ('H', [:hole]),
    ('F', [:filled_hole]),
    ('c', [:coin]),
    ('k', [:key]),
    ('D', [:door]),
    ('p', [:peg]),
  ])
}

// Each move is its name, its picture before and its picture after, with spaces between.
fn game(moves: [Str]) -> Rules<Tile> {
  var rules = Rules<Tile>.new(:floor, :wall)
  for move in moves {
    [name, before, after] = move.split(' ').list() else panic("a move has three parts")
    rules.add(name, tiles().patch(before, after))
  }

  rules
}

const walk = "walk @. .@"
const push = "push @$. .@$"

// An undecided square board, with one piece in the middle.
fn lone(piece: Tile, side: Size) -> Goal<Tile> {
  var goal = Goal<Tile>.new(side, side)
  goal.want(Point { x: side / 2, y: side / 2 }, [piece])
  goal
}

// Each of the first `seeds` seeds has to give a puzzle. Counts the solutions that have the move.
fn count_with(
  name: Str,
  rules: Rules<Tile>,
  goal: Goal<Tile>,
  options: Options,
  seeds: Size,
) -> Int {
  puzzles = List.filled_by(seeds, seed => backward.generate(rules, goal, options, seed))
  puzzles.count(puzzle => puzzle.solution.any(step => rules.moves[step.move].name == name))
}

test "the crates demo gives puzzles with a hole that fills, and a fair share fill one" {
  set_time_limit(120s)
  rules = game([walk, push, "fill @$H .@."])
  goal = tiles().goal("???????\n????*??\n??*@???\n???????\n???*???\n???????", incidental: "@")
  expect count_with("fill", rules, goal, Options { min_moves: 30, max_moves: 50 }, 20) >= 5
}

test "coins, and keys with doors, have a part in a fair share of puzzles" {
  (rules, name) = each(
    (game([walk, "take @c .@"]), "take"),
    (game([walk, "walk K. .K", "take @k .K", "open KD .@"]), "open"),
  )

  options = Options { min_moves: 15, max_moves: 20 }
  expect count_with(name, rules, lone(:keeper_on_target, 6), options, 20) >= 5
}

test "peg solitaire, in which every move uses up a piece, gives puzzles" {
  options = Options { min_moves: 3, max_moves: 6 }
  expect count_with("jump", game(["jump pp. ..p"]), lone(:peg, 5), options, 20) == 20
}

// Invents a move in which the keeper takes a coin from any square near it, and steps forward or
// stays put.
test "any move that takes a piece has a part in a fair share of puzzles" {
  (steps_forward, prey) = (each(true, false), each(1..6))
  var before = "@?????".char_list(), after = "@?????".char_list()
  if steps_forward {
    before[1] = '.'
    after[0] = '.'
  }

  before[prey] = 'c'
  after[prey] = '.'
  if steps_forward { after[1] = '@' }

  var rules = game([walk])
  rules.add("take", tiles().patch(two_rows(before), two_rows(after)))
  options = Options { min_moves: 12, max_moves: 18 }
  expect count_with("take", rules, lone(:keeper_on_target, 7), options, 20) >= 5
}

fn two_rows(symbols: [Char]) -> Text {
  symbols.chunks(3).map(row => row.map(symbol => "{symbol}").join("")).join("\n")
}

test "a walk that takes any coin in its way gives puzzles that have coins" {
  (rules, goal) = (game(["walk @x .@"]), lone(:keeper_on_target, 6))
  options = Options { min_moves: 15, max_moves: 20 }
  starts = List.filled_by(20, seed => backward.generate(rules, goal, options, seed).start)
  expect starts.count(start => start.cells.has(:coin)) >= 5
}

test "a move that merges two pieces, or packs one to carry it, has a part in most puzzles" {
  (rules, picture) = each(
    (game([walk, push, "merge @$H .@F"]), "??????\n??F@??\n???*??\n??????\n??????"),
    (game([walk, "walk K. .K", "merge @$ .K", "drop K. @$"]), "??????\n??*@??\n???*??\n??????"),
  )

  options = Options { min_moves: 12, max_moves: 20 }
  expect count_with("merge", rules, tiles().goal(picture, incidental: "@"), options, 10) >= 8
}

// No cell of this room is over four walks from the target, but a win needs its floor to be bare.
test "a puzzle may be hard only because its coins have to be taken" {
  (rules, goal) = (game([walk, "take @c .@"]), tiles().goal("....\n.+..\n....\n...."))
  expect count_with("take", rules, goal, Options { min_moves: 8, max_moves: 12 }, 10) == 10
}
