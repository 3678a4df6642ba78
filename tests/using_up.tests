// Games with a move that leaves fewer pieces than it found.

import backward { Cell, Goal, Legend, Options, Point, Rules }

type Tile =
  | floor
  | wall
  | target
  | keeper
  | keeper_on_target
  | key_holder
  | key_holder_on_target
  | crate
  | crate_on_target
  | hole
  | coin
  | key
  | door
  | peg

Tile is Cell {
  fn terrain(self) -> Tile {
    match self {
      :target | :keeper_on_target | :key_holder_on_target | :crate_on_target => :target
      :wall => :wall
      else => :floor
    }
  }
}

fn tiles() -> Legend<Tile> {
  Legend<Tile>.new([
    ('.', [:floor, :target]),
    ('@', [:keeper, :keeper_on_target]),
    ('+', [:keeper_on_target]),
    ('K', [:key_holder, :key_holder_on_target]),
    ('$', [:crate, :crate_on_target]),
    ('*', [:crate_on_target]),
    ('H', [:hole]),
    ('c', [:coin]),
    ('k', [:key]),
    ('D', [:door]),
    ('p', [:peg]),
  ])
}

// Each move is its name, its picture before and its picture after, with spaces between.
fn game(moves: [Str]) -> Rules<Tile> {
  var rules = Rules<Tile>.new(:floor, :wall)
  for move in moves {
    [name, before, after] = move.split(' ').list() else panic("a move has three parts")
    rules.add(name, tiles().patch(before, after))
  }

  rules
}

const walk = "walk @. .@"
const push = "push @$. .@$"

// An undecided square board, with one piece in the middle.
fn lone(piece: Tile, side: Size) -> Goal<Tile> {
  var goal = Goal<Tile>.new(side, side)
  goal.want(Point { x: side / 2, y: side / 2 }, [piece])
  goal
}

// Each of the first `seeds` seeds has to give a puzzle. Counts the solutions that have the move.
fn count_with(
  name: Str,
  rules: Rules<Tile>,
  goal: Goal<Tile>,
  options: Options,
  seeds: Size,
) -> Int {
  puzzles = List.filled_by(seeds, seed => backward.generate(rules, goal, options, seed))
  puzzles.count(puzzle => puzzle.solution.any(step => rules.moves[step.move].name == name))
}

test "the crates demo gives puzzles with a hole that fills, and a fair share fill one" {
  set_time_limit(120s)
  rules = game([walk, push, "fill @$H .@."])
  goal = tiles().goal("???????\n????*??\n??*@???\n???????\n???*???\n???????", incidental: "@")
  expect count_with("fill", rules, goal, Options { min_moves: 30, max_moves: 50 }, 20) >= 5
}

test "coins, and keys with doors, have a part in a fair share of puzzles" {
  (rules, name) = each(
    (game([walk, "take @c .@"]), "take"),
    (game([walk, "walk K. .K", "take @k .K", "open KD .@"]), "open"),
  )

  options = Options { min_moves: 15, max_moves: 20 }
  expect count_with(name, rules, lone(:keeper_on_target, 6), options, 20) >= 5
}

test "peg solitaire, in which every move uses up a piece, gives puzzles" {
  options = Options { min_moves: 3, max_moves: 6 }
  expect count_with("jump", game(["jump pp. ..p"]), lone(:peg, 5), options, 20) == 20
}
