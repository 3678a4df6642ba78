// The cells, games and goals that the tests share.

import random { Rng }
import ./draft { Draft }
import ./generator { Puzzle }
import ./goal { Goal }
import ./grid { Grid, Point }
import ./legend { Legend }
import ./patch { Cell }
import ./rules { Cost, Rules }

pub table Tile         | symbol: Char {
  floor                | '.'
  wall                 | '#'
  target               | 'o'
  keeper               | '@'
  keeper_on_target     | '+'
  crate                | '$'
  crate_on_target      | '*'
  key_holder           | 'K'
  key_holder_on_target | 'L'
  hole                 | 'H'
  filled_hole          | 'F'
  coin                 | 'c'
  key                  | 'k'
  door                 | 'D'
  peg                  | 'p'
}

pub Tile is Cell {
  fn terrain(self) -> Tile {
    match self {
      :target | :keeper_on_target | :key_holder_on_target | :crate_on_target => :target
      :wall => :wall
      else => :floor
    }
  }
}

pub fn tiles() -> Legend<Tile> {
  Legend<Tile>.new([
    ('.', [:floor, :target]),
    ('#', [:wall]),
    ('o', [:target]),
    ('@', [:keeper, :keeper_on_target]),
    ('+', [:keeper_on_target]),
    ('$', [:crate, :crate_on_target]),
    ('*', [:crate_on_target]),
    ('K', [:key_holder, :key_holder_on_target]),
    ('H', [:hole]),
    ('F', [:filled_hole]),
    ('c', [:coin]),
    ('k', [:key]),
    ('D', [:door]),
    ('p', [:peg]),
    ('x', [:floor, :target, :coin]),
    ('X', [:wall, :crate, :crate_on_target]),
    ('P', [:keeper, :crate]),
    ('_', [:floor, :wall]),
    ('%', [:floor, :wall, :crate]),
  ])
}

pub fn board(picture: Str) -> Grid<Tile> {
  Grid.of_rows(picture.lines().map(line => line.char_list().map(tile_of)))
}

fn tile_of(symbol: Char) -> Tile {
  Tile.all.first_where(tile => tile.symbol == symbol) else panic("'{symbol}' isn't a tile")
}

pub fn drawn(grid: Grid<Tile>) -> Text { grid.draw(tile => tile.symbol) }

pub fn drawn_draft(draft: Draft<Tile>) -> Text { draft.draw(tile => tile?.symbol else '?') }

pub fn open_cells(puzzle: Puzzle<Tile>) -> Int {
  puzzle.start.cells.count(tile => tile is not :wall)
}

// Returns a picture with these symbols in random places, and `rest` in all the others.
pub fn scattered(symbols: Str, rest: Char, side: Size, edit rng: Rng) -> Text {
  var squares = symbols.char_list()
  squares.grow_to(side * side, rest)
  rng.shuffle(edit squares)
  Grid.of_rows(squares.chunks(side).map(row => copy row)).draw(symbol => symbol)
}

pub fn pushing(walk: Cost = 1, push: Cost = 1) -> Rules<Tile> {
  var rules = Rules<Tile>.new(:floor, :wall)
  rules.add("walk", tiles().patch("@.", ".@"), cost: walk)
  rules.add("push", tiles().patch("@$.", ".@$"), cost: push)
  rules
}

// The keeper slides until a wall or a crate stops it.
pub fn sliding() -> Rules<Tile> {
  var rules = Rules<Tile>.new(:floor, :wall)
  for distance in 1..8 {
    gap = ".".repeat(distance)
    rules.add("slide", tiles().patch("@{gap}X", "{gap}@X"))
  }

  rules
}

// Each move is its name, its picture before and its picture after, with spaces between. It
// costs 1, unless `costs` has a number for each.
pub fn game(moves: [Str], costs: [Cost] = []) -> Rules<Tile> {
  var rules = Rules<Tile>.new(:floor, :wall)
  for index, move in moves {
    [name, before, after] = move.split(' ').list() else panic("a move has three parts")
    rules.add(name, tiles().patch(before, after), cost: costs.get(index) else 1)
  }

  rules
}

pub const walk_move = "walk @. .@"

pub const push_move = "push @$. .@$"

pub const fill_move = "fill @$H .@."

pub const keys_and_doors = [walk_move, "walk K. .K", "take @k .K", "open KD .@"]

pub fn count_steps(name: Str, rules: Rules<Tile>, puzzle: Puzzle<Tile>) -> Int {
  puzzle.solution.count(step => rules.moves[step.move].name == name)
}

pub const readme_picture = "??????\n??*@??\n???*??\n??????\n??????"

pub fn readme_goal() -> Goal<Tile> { tiles().goal(readme_picture, incidental: "@") }

pub fn crates_demo_goal() -> Goal<Tile> {
  tiles().goal("???????\n????*??\n??*@???\n???????\n???*???\n???????", incidental: "@")
}

// A square board that's otherwise undecided. The keeper is incidental, and each crate is on a
// target.
pub fn large_goal(
  side: Size,
  keeper: (Int, Int),
  crates: [(Int, Int)],
  walls: [(Int, Int)] = [],
) -> Goal<Tile> {
  var goal = Goal<Tile>.new(side, side)
  goal.place(Point { x: keeper.0, y: keeper.1 }, :keeper)
  for (x, y) in crates { goal.want(Point { x, y }, [:crate_on_target]) }
  for (x, y) in walls { goal.want(Point { x, y }, [:wall]) }
  goal
}

// An undecided square board, with one piece in the middle.
pub fn lone_goal(piece: Tile, side: Size) -> Goal<Tile> {
  var goal = Goal<Tile>.new(side, side)
  goal.want(Point { x: side / 2, y: side / 2 }, [piece])
  goal
}
