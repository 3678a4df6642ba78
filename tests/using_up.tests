// Games with a move that leaves fewer pieces than it found.

import backward { Cell, Cost, Goal, Legend, Options, Point, Puzzle, Rules, SearchReport }

table Tile             | symbol: Char {
  floor                | '.'
  wall                 | '#'
  target               | 'o'
  keeper               | '@'
  keeper_on_target     | '+'
  key_holder           | 'K'
  key_holder_on_target | 'L'
  crate                | '$'
  crate_on_target      | '*'
  hole                 | 'H'
  filled_hole          | 'F'
  coin                 | 'c'
  key                  | 'k'
  door                 | 'D'
  peg                  | 'p'
}

Tile is Cell {
  fn terrain(self) -> Tile {
    match self {
      :target | :keeper_on_target | :key_holder_on_target | :crate_on_target => :target
      :wall => :wall
      else => :floor
    }
  }
}

fn tiles() -> Legend<Tile> {
  Legend<Tile>.new([
    ('.', [:floor, :target]),
    ('x', [:floor, :target, :coin]),
    ('@', [:keeper, :keeper_on_target]),
    ('+', [:keeper_on_target]),
    ('K', [:key_holder, :key_holder_on_target]),
    ('$', [:crate, :crate_on_target]),
    ('*', [:crate_on_target]),
    ('H', [:hole]),
    ('F', [:filled_hole]),
    ('c', [:coin]),
    ('k', [:key]),
    ('D', [:door]),
    ('p', [:peg]),
  ])
}

// Each move is its name, its picture before and its picture after, with spaces between. It
// costs 1, unless `costs` has a number for each.
fn game(moves: [Str], costs: [Cost] = []) -> Rules<Tile> {
  var rules = Rules<Tile>.new(:floor, :wall)
  for index, move in moves {
    [name, before, after] = move.split(' ').list() else panic("a move has three parts")
    rules.add(name, tiles().patch(before, after), cost: costs.get(index) else 1)
  }

  rules
}

const walk = "walk @. .@"
const push = "push @$. .@$"
const fill = "fill @$H .@."
const keys_and_doors = [walk, "walk K. .K", "take @k .K", "open KD .@"]

// An undecided square board, with one piece in the middle.
fn lone(piece: Tile, side: Size) -> Goal<Tile> {
  var goal = Goal<Tile>.new(side, side)
  goal.want(Point { x: side / 2, y: side / 2 }, [piece])
  goal
}

fn count_steps(name: Str, rules: Rules<Tile>, puzzle: Puzzle<Tile>) -> Int {
  puzzle.solution.count(step => rules.moves[step.move].name == name)
}

// Each of the first `seeds` seeds has to give a puzzle. Counts the solutions that have the move.
fn count_with(
  name: Str,
  rules: Rules<Tile>,
  goal: Goal<Tile>,
  options: Options,
  seeds: Size,
) -> Int {
  puzzles = List.filled_by(seeds, seed => backward.generate(rules, goal, options, seed))
  puzzles.count(puzzle => count_steps(name, rules, puzzle) > 0)
}

test "the crates demo gives puzzles with a hole that fills, and a fair share fill one" {
  set_time_limit(120s)
  rules = game([walk, push, fill])
  goal = tiles().goal("???????\n????*??\n??*@???\n???????\n???*???\n???????", incidental: "@")
  expect count_with("fill", rules, goal, Options { min_moves: 30, max_moves: 50 }, 20) >= 5
}

test "coins, and keys with doors, have a part in a fair share of puzzles" {
  (rules, name) = each((game([walk, "take @c .@"]), "take"), (game(keys_and_doors), "open"))

  options = Options { min_moves: 15, max_moves: 20 }
  expect count_with(name, rules, lone(:keeper_on_target, 6), options, 20) >= 5
}

test "peg solitaire, in which every move uses up a piece, gives puzzles" {
  options = Options { min_moves: 3, max_moves: 6 }
  expect count_with("jump", game(["jump pp. ..p"]), lone(:peg, 5), options, 20) == 20
}

// Invents a move in which the keeper takes a coin from any square near it, and steps forward or
// stays put.
test "any move that takes a piece has a part in a fair share of puzzles" {
  (steps_forward, prey) = (each(true, false), each(1..6))
  var before = "@?????".char_list(), after = "@?????".char_list()
  if steps_forward {
    before[1] = '.'
    after[0] = '.'
  }

  before[prey] = 'c'
  after[prey] = '.'
  if steps_forward { after[1] = '@' }

  var rules = game([walk])
  rules.add("take", tiles().patch(two_rows(before), two_rows(after)))
  options = Options { min_moves: 12, max_moves: 18 }
  expect count_with("take", rules, lone(:keeper_on_target, 7), options, 20) >= 5
}

fn two_rows(symbols: [Char]) -> Text {
  symbols.chunks(3).map(row => row.map(symbol => "{symbol}").join("")).join("\n")
}

test "a walk that takes any coin in its way gives puzzles that have coins" {
  (rules, goal) = (game(["walk @x .@"]), lone(:keeper_on_target, 6))
  options = Options { min_moves: 15, max_moves: 20 }
  starts = List.filled_by(20, seed => backward.generate(rules, goal, options, seed).start)
  expect starts.count(start => start.cells.has(:coin)) >= 5
}

test "a move that merges two pieces, or packs one to carry it, has a part in most puzzles" {
  (rules, picture) = each(
    (game([walk, push, "merge @$H .@F"]), "??????\n??F@??\n???*??\n??????\n??????"),
    (game([walk, "walk K. .K", "merge @$ .K", "drop K. @$"]), "??????\n??*@??\n???*??\n??????"),
  )

  options = Options { min_moves: 12, max_moves: 20 }
  expect count_with("merge", rules, tiles().goal(picture, incidental: "@"), options, 10) >= 8
}

// No cell of this room is over four walks from the target, but a win needs its floor to be bare.
test "a puzzle may be hard only because its coins have to be taken" {
  (rules, goal) = (game([walk, "take @c .@"]), tiles().goal("....\n.+..\n....\n...."))
  expect count_with("take", rules, goal, Options { min_moves: 8, max_moves: 12 }, 10) == 10
}

test "a solution never comes back to a board, though a move that uses up a piece is worked in" {
  rules = game(["carry K. .K", "drop K. .@", "take @c @.", "lift @. .K"])
  options = Options {
    min_moves: 3,
    max_moves: 6,
    max_boards: 1,
    max_attempts: 1,
    keep_unproved: true,
  }

  puzzle = backward.generate(rules, tiles().goal("???\n?+?\n???"), options, each(0..20))
  var board = copy puzzle.start, visited = Set.of([puzzle.start])
  for step in puzzle.solution {
    board = rules.apply(board, step) else panic("the step isn't allowed")
    expect visited.add(board)
  }
}

test "a saved seed keeps its puzzle with a hole that fills" {
  rules = game([walk, push, fill])
  goal = tiles().goal("???????\n????*??\n??*@???\n???????\n???*???\n???????", incidental: "@")
  puzzle = backward.generate(rules, goal, Options { min_moves: 30, max_moves: 50 }, 0)
  expect puzzle.start.draw(tile => tile.symbol)
    == "####...\n.@$H*..\n..o..$.\n###.#..\n###o#$#\n###...#"
  expect puzzle.cost == 32 and count_steps("fill", rules, puzzle) == 1
  expect puzzle.search == SearchReport { verdict: :shortest, moves_saved: 18, boards_seen: 33_154 }
}

test "a saved seed keeps its puzzle with a hole, costs, empty homes and filled pockets" {
  rules = game([walk, push, fill], costs: [0, 1, 2])
  goal = tiles().goal("??????\n??*@??\n???*??\n??????\n??????", incidental: "@")
  options = Options {
    min_moves: 8,
    max_moves: 12,
    min_away: 2,
    obstacle_percent: 60,
    fill_pockets: true,
  }

  puzzle = backward.generate(rules, goal, options, 0)
  expect puzzle.start.draw(tile => tile.symbol) == "###..#\n##o...\n...+$H\n...$$$\n#.#..H"
  expect puzzle.cost == 9 and puzzle.solution.size == 15 and puzzle.search.verdict is :shortest
  expect count_steps("push", rules, puzzle) == 5 and count_steps("fill", rules, puzzle) == 2
}

test "a saved seed keeps its puzzle with keys and doors" {
  (rules, goal) = (game(keys_and_doors), lone(:keeper_on_target, 6))
  puzzle = backward.generate(rules, goal, Options { min_moves: 15, max_moves: 20 }, 2)
  expect puzzle.start.draw(tile => tile.symbol) == "####.@\n##...#\n.k.###\n..#o..\n.###..\n.D.kD."
  expect puzzle.cost == 17 and puzzle.search.verdict is :shortest
  expect count_steps("take", rules, puzzle) == 2 and count_steps("open", rules, puzzle) == 2
}
