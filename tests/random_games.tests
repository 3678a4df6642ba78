// Invents odd games, with wildcards, captures and holes in their patches, and compares the package
// with a model that lays the original pictures on the board.

import backward { Cell, Cost, Goal, Grid, NoPuzzle, Options, Patch, Point, Rules }
import random { Rng }
import ../src/models/pockets { without_pockets }

// Piece 0 is no piece.
data Square { ground: Int, piece: Int }

Square is Cell {
  fn terrain(self) -> Square { Square { ground: @ground, piece: 0 } }
}

const floor = Square { ground: 0, piece: 0 }
const wall = Square { ground: 1, piece: 0 }
const sand = Square { ground: 2, piece: 0 }

data Drawing { before: Grid<List<Square>>, after: Grid<List<Square>> }

fn standing(piece: Int) -> List<Square> { [Square { ..floor, piece }, Square { ..sand, piece }] }

// A piece moves between two squares, and two others may have a condition or a side effect.
fn random_drawing(edit rng: Rng) -> Drawing {
  blank = Grid<List<Square>>.filled(3, 2, [])
  var drawing = Drawing { before: blank, after: blank }
  for index, at in rng.sample(blank.points_where(_ => true), 4) {
    pair: (List<Square>, List<Square>) = match if index < 2 { index } else { rng.between(2, 11) } {
      0 => (standing(rng.between(1, 2)), standing(0))
      1 => (standing(0), standing(rng.between(1, 2)))
      2 => ([wall], [wall])
      3 => ([sand], [sand])
      4 => (standing(2) + [wall], standing(2) + [wall])
      5 => (standing(0) + standing(2), standing(0))
      6 => ([wall], [Square { ..wall, piece: 2 }])
      7 => ([floor, wall], [floor, wall])
      8 => (standing(0) + standing(2) + [wall], standing(0) + standing(2) + [wall])
      else => ([], [])
    }

    drawing.before.put(at, pair.0)
    drawing.after.put(at, pair.1)
  }

  drawing
}

// A drawing's top left goes on `corner`, and its rows run along (dx, dy).
data Placement { corner: Point, dx: Int, dy: Int }

fn Placement.point_of(self, index: Int) -> Point {
  (column, row) = (index % 3, index / 3)
  Point { x: @corner.x + column * @dx - row * @dy, y: @corner.y + column * @dy + row * @dx }
}

fn placements(width: Int, height: Int) -> List<Placement> {
  var found = List<Placement>()
  for x in -2..width + 2 {
    for y in -2..height + 2 {
      for (dx, dy) in [(1, 0), (0, 1), (-1, 0), (0, -1)] {
        found.push(Placement { corner: Point { x, y }, dx, dy })
      }
    }
  }

  found
}

fn stamp(drawing: Drawing, board: Grid<Square>, placement: Placement) -> Grid<Square>? {
  var next = copy board
  for index, allowed in drawing.before.cells {
    if allowed.is_empty() { continue }
    at = placement.point_of(index)
    found = board.get(at) else wall
    if not allowed.has(found) { return none }
    if drawing.after.cells[index].has(found) { continue }
    left = try drawing.after.cells[index].first_where(square => square.ground == found.ground)
    if board.has(at) { next.put(at, left) } else if left != wall { return none }
  }

  next
}

fn successors(drawings: [Drawing], board: Grid<Square>) -> Set<Grid<Square>> {
  var found = Set<Grid<Square>>()
  for drawing in drawings {
    for placement in placements(board.width, board.height) {
      if stamp(drawing, board, placement) is some(next) { found.add(next) }
    }
  }

  found
}

const home = Point { x: 1, y: 1 }

fn is_won(board: Grid<Square>) -> Bool { board.get(home)?.piece == 1 }

data Game { drawings: List<Drawing>, costs: List<Cost>, rules: Rules<Square>, goal: Goal<Square> }

fn random_game(edit rng: Rng, costs: [Cost] = [1, 1, 1]) -> Game {
  var rules = Rules.new(floor, wall, [sand])
  drawings = List.filled_by(3, _ => random_drawing(edit rng))
  for index, drawing in drawings {
    rules.add("{index}", Patch.new(drawing.before, drawing.after), cost: costs[index])
  }

  var goal = Goal<Square>.new(4, 3)
  goal.want(home, standing(1))
  goal.place(Point { x: 2, y: rng.below(3) }, Square { ..sand, piece: 2 })
  Game { drawings, costs, rules, goal }
}

// Replays a puzzle's solution on the model, and looks there for one that costs less than the
// verdict allows. Returns false if the game gives no puzzle.
fn check_puzzle(game: Game, options: Options, seed: Int) -> Bool {
  Game { drawings, costs, rules, goal } = game
  puzzle = backward.generate(rules, goal, options, seed) catch _ { return false }
  var board = copy puzzle.start, visited = Set.of([puzzle.start]), cost = 0
  for step in puzzle.solution {
    expect not is_won(board)
    expect Set.of(rules.legal_steps(board).filter_map(legal => rules.apply(board, legal)))
      == successors(drawings, board)

    // Each drawing was added in four directions.
    drawing = step.move / 4
    next = rules.apply(board, step) else panic("the step isn't allowed")
    expect successors([drawings[drawing]], board).has(next) and visited.add(next)
    expect next.map(square => square.ground) == puzzle.start.map(square => square.ground)
    cost += costs[drawing]
    board = next
  }

  expect is_won(board) and cost == puzzle.cost and options.min_moves <= cost <= options.max_moves

  bound = if puzzle.search.verdict is :at_least(least) { least } else { puzzle.cost }
  expect options.keep_unproved or bound >= options.min_moves
  expect not can_win_for_less(drawings, costs, puzzle.start, bound)
  true
}

// Checks a game in which every move costs 1.
fn check_plain_game(seed: Int, keep_unproved: Bool, fill_pockets: Bool = false) -> Bool {
  var rng = random.new(seed)
  game = random_game(edit rng)
  options = Options {
    min_moves: 2,
    max_moves: 6,
    obstacle_percent: rng.between(0, 100),
    max_boards: rng.between(1, 40),
    keep_unproved,
    max_attempts: 3,
    breadth: rng.between(1, 10),
    fill_pockets,
  }

  check_puzzle(game, options, seed)
}

test "the model agrees on any invented game" (seed: Int) {
  for keep_unproved in [true, false] { _ = check_plain_game(seed, keep_unproved) }
}

test "the model agrees on any invented game whose pockets are filled" (seed: Int) {
  for keep_unproved in [true, false] {
    _ = check_plain_game(seed, keep_unproved, fill_pockets: true)
  }
}

test "most invented games give a puzzle" {
  keep_unproved = each(true, false)
  outcomes = List.filled_by(60, seed => check_plain_game(seed, keep_unproved))
  expect outcomes.count(gave_one => gave_one) > 30
}

// Whether a board can be won for less than `limit`. This lowers costs until none can be lowered.
fn can_win_for_less(drawings: [Drawing], costs: [Cost], start: Grid<Square>, limit: Int) -> Bool {
  var least = Map.of_pairs([(start, 0)]), lowered = Deque<Grid<Square>>()
  if limit > 0 { lowered.push_back(start) }
  while lowered.pop_front() is some(board) {
    if is_won(board) { return true }
    for index, drawing in drawings {
      cost = least[board] + costs[index]
      if cost >= limit { continue }
      for next in successors([drawing], board) {
        if least.get(next) is some(known) and known <= cost { continue }
        least[next] = cost
        lowered.push_back(next)
      }
    }
  }

  false
}

// Checks a game with costs from 0 to 3, whose limits and empty homes are random too.
fn check_costed_game(seed: Int) -> Bool {
  var rng = random.new(seed)
  costs = List.filled_by(3, _ => Cost(rng.below(4)))
  game = random_game(edit rng, costs)
  options = Options {
    min_moves: rng.between(1, 4),
    max_moves: rng.between(4, 9),
    obstacle_percent: rng.between(0, 100),
    max_boards: rng.between(1, 40),
    keep_unproved: rng.below(2) == 0,
    max_attempts: 3,
    breadth: rng.between(1, 10),
    min_away: rng.below(2),
  }

  check_puzzle(game, options, seed)
}

test "the model agrees on any invented game with costs" (seed: Int) { _ = check_costed_game(seed) }

test "many invented games with costs give a puzzle" {
  expect List.filled_by(60, seed => check_costed_game(seed)).count(gave_one => gave_one) > 25
}

// Returns every board that `stamp` would turn into this one.
fn unstamp(drawing: Drawing, board: Grid<Square>, placement: Placement) -> List<Grid<Square>> {
  var guesses: List<Grid<Square>> = [board]
  for index, allowed in drawing.before.cells {
    at = placement.point_of(index)
    left = board.get(at) else continue
    if allowed.is_empty() { continue }
    if not drawing.after.cells[index].has(left) { return [] }
    guesses = guesses.flat_map(
      guess => allowed.filter(square => square.ground == left.ground).map(square => {
        var earlier = copy guess
        earlier.put(at, square)
        earlier
      })
    )
  }

  guesses.filter(guess => stamp(drawing, guess, placement) == board)
}

// Whether a move that's allowed on this board would be blocked by some terrain at this point.
fn relies_on(drawing: Drawing, board: Grid<Square>, placement: Placement, at: Point) -> Bool {
  [floor, wall, sand].any(terrain => {
    var other = copy board
    other.put(at, terrain)
    stamp(drawing, other, placement) is none
  })
}

// Plays backward in every way that relies on no spare cell, until a move has relied on each fixed
// one.
fn are_all_used(drawings: [Drawing], solved: Grid<Square>, spare: [Point], fixed: [Point]) -> Bool {
  var boards = Set.of([solved]), next = 0, unused = Set.of(fixed)
  while next < boards.size and not unused.is_empty() {
    board = copy boards.key_at(next)
    for drawing in drawings {
      squares = drawing.before.points_where(allowed => not allowed.is_empty())
      for placement in placements(board.width, board.height) {
        covered = squares.map(at => placement.point_of(3 * at.y + at.x))
        for earlier in unstamp(drawing, board, placement) {
          needed =
            covered.filter(at => board.has(at) and relies_on(drawing, earlier, placement, at))
          if needed.any(at => spare.has(at)) { continue }
          boards.add(earlier)
          unused.retain(at => not needed.has(at))
        }
      }
    }

    next += 1
  }

  unused.is_empty()
}

// Returns how many cells were fixed in the game that the seed invents.
fn check_fixed_cells(seed: Int) -> Int {
  var rng = random.new(seed)
  Game { drawings, rules, goal, .. } = random_game(edit rng)

  // The cells that were left for the fill are those that depend on obstacle_percent.
  options = Options { min_moves: 1, max_moves: 5, max_boards: 1, max_attempts: 1, breadth: 2 }
  walled = backward.generate(rules, goal, options, seed) catch _ { return 0 }
  open = backward.generate(rules, goal, Options { ..options, obstacle_percent: 0 }, seed)
  undecided = goal.arrangement.points_where(given => given is none)
  spare = undecided.filter(at => walled.start.get(at) != open.start.get(at))
  fixed = undecided.filter(at => not spare.has(at))

  var solved = walled.start.map(square => square.terrain())
  for index, given in goal.arrangement.cells {
    if given is some(square) { solved.put(solved.point_of(index), square) }
  }

  expect are_all_used(drawings, solved, spare, fixed)
  fixed.size
}

test "each cell that's fixed could have blocked a move on some way to the goal" (seed: Int) {
  _ = check_fixed_cells(seed)
}

test "invented games fix several cells each" {
  expect List.filled_by(30, seed => check_fixed_cells(seed)).sum() > 90
}

// Counts the cells of pockets that were filled, and those that stayed.
data PocketCells { filled: Int = 0, fixed: Int = 0 }

fn check_pockets(seed: Int) -> PocketCells {
  var rng = random.new(seed)
  Game { rules, goal, .. } = random_game(edit rng)

  // With these options, every call keeps its first candidate, so they all have the same draft.
  options = Options { min_moves: 1, max_moves: 5, max_boards: 1, max_attempts: 1, breadth: 2 }
  walled = backward.generate(rules, goal, options, seed) catch _ { return PocketCells {} }
  open = backward.generate(rules, goal, Options { ..options, obstacle_percent: 0 }, seed)
  mixed = Options { ..options, obstacle_percent: rng.between(0, 100) }
  off = backward.generate(rules, goal, mixed, seed).start
  on = backward.generate(rules, goal, Options { ..mixed, fill_pockets: true }, seed).start

  picture =
    off.draw(square => if square == floor { '.' } else if square == wall { '#' } else { 'o' })
  symbols = without_pockets(picture).replace("\n", "")
  var expected = copy off, counts = PocketCells {}
  for index, square in off.cells {
    if square != floor or symbols[index] != '#' { continue }
    if walled.start.cells[index] == open.start.cells[index] {
      counts.fixed += 1
    } else {
      expected.put(off.point_of(index), wall)
      counts.filled += 1
    }
  }

  expect on == expected
  counts
}

test "filling pockets changes just the cells of pockets that no move needed" (seed: Int) {
  _ = check_pockets(seed)
}

test "invented games have both spare and fixed floor in their pockets" {
  counts = List.filled_by(400, seed => check_pockets(seed))
  expect counts.sum(cells => cells.filled) >= 10 and counts.sum(cells => cells.fixed) >= 10
}

// A small goal with one or two homes, and some walls, sand and bare floor that may hem them in.
fn cramped_goal(edit rng: Rng) -> Goal<Square> {
  var goal = Goal<Square>.new(rng.between(2, 4), rng.between(2, 3))
  for index, at in rng.sample(goal.arrangement.points_where(_ => true), rng.between(1, 4)) {
    match if index == 0 { 0 } else { rng.below(7) } {
      0 => goal.want(at, standing(rng.between(1, 2)))
      1 => goal.want(at, [floor] + standing(2))
      2 => goal.want(at, [wall])
      3 => goal.place(at, Square { ..sand, piece: 2 })
      else => goal.place(at, wall)
    }
  }

  goal
}

// Returns each board that's solved but for the squares under a drawing, which hold any cells that
// it allows and that the goal's terrain does too.
fn boards_under(drawing: Drawing, goal: Goal<Square>, placement: Placement) -> List<Grid<Square>> {
  var boards: List<Grid<Square>> = [goal.arrangement.map(given => given else floor)]
  for index, allowed in drawing.before.cells {
    at = placement.point_of(index)
    given = goal.arrangement.get(at) else continue
    if allowed.is_empty() { continue }
    squares = allowed.filter(square => given is none or given?.ground == square.ground)
    boards = boards.flat_map(board => squares.map(square => {
      var changed = copy board
      changed.put(at, square)
      changed
    }))
  }

  boards
}

fn could_be_winning(drawing: Drawing, goal: Goal<Square>) -> Bool {
  placements(goal.arrangement.width, goal.arrangement.height).any(placement => {
    boards_under(drawing, goal, placement).any(board => {
      not goal.is_met(board) and stamp(drawing, board, placement) is some(end) and goal.is_met(end)
    })
  })
}

// Returns false if the game that the seed invents has a move that could be the winning one.
fn check_unwinnable_game(seed: Int) -> Bool {
  var rng = random.new(seed)
  costs = List.filled_by(3, _ => Cost(rng.below(6)))
  Game { drawings, rules, .. } = random_game(edit rng, costs)
  goal = cramped_goal(edit rng)

  // A call that made its attempts would never end.
  options = Options { min_moves: 1, max_moves: rng.between(1, 4), max_attempts: 1 << 56 }
  for index, drawing in drawings {
    if costs[index] <= options.max_moves and could_be_winning(drawing, goal) { return false }
  }

  expect backward.generate(rules, goal, options, seed) fails NoPuzzle(counts)
    and counts == NoPuzzle { stuck: 1 << 56 }
  true
}

test "if no move within max_moves could be the winning one, no attempt is made" (seed: Int) {
  _ = check_unwinnable_game(seed)
}

test "many invented games have no winning move" {
  expect List.filled_by(200, seed => check_unwinnable_game(seed)).count(has_none => has_none) >= 50
}
