// A model of the invented games, which lays their original pictures on the board. It uses none of
// the package's patches, rules, growth or search.

import backward { Cell, Cost, Goal, Grid, Point }

// Piece 0 is no piece.
pub data Square { ground: Int, piece: Int }

pub Square is Cell {
  fn terrain(self) -> Square { Square { ground: @ground, piece: 0 } }
}

pub const floor = Square { ground: 0, piece: 0 }
pub const wall = Square { ground: 1, piece: 0 }
pub const sand = Square { ground: 2, piece: 0 }

pub data Drawing { before: Grid<List<Square>>, after: Grid<List<Square>> }

// A drawing's top left goes on `corner`, and its rows run along (dx, dy).
data Placement { corner: Point, dx: Int, dy: Int }

fn Placement.point_of(self, index: Int) -> Point {
  (column, row) = (index % 3, index / 3)
  Point { x: @corner.x + column * @dx - row * @dy, y: @corner.y + column * @dy + row * @dx }
}

fn placements(width: Int, height: Int) -> List<Placement> {
  var found = List<Placement>()
  for x in -2..width + 2 {
    for y in -2..height + 2 {
      for (dx, dy) in [(1, 0), (0, 1), (-1, 0), (0, -1)] {
        found.push(Placement { corner: Point { x, y }, dx, dy })
      }
    }
  }

  found
}

fn stamp(drawing: Drawing, board: Grid<Square>, placement: Placement) -> Grid<Square>? {
  var next = copy board
  for index, allowed in drawing.before.cells {
    if allowed.is_empty() { continue }
    at = placement.point_of(index)
    found = board.get(at) else wall
    if not allowed.has(found) { return none }
    if drawing.after.cells[index].has(found) { continue }
    left = try drawing.after.cells[index].first_where(square => square.ground == found.ground)
    if board.has(at) { next.put(at, left) } else if left != wall { return none }
  }

  next
}

pub fn successors(drawings: [Drawing], board: Grid<Square>) -> Set<Grid<Square>> {
  var found = Set<Grid<Square>>()
  for drawing in drawings {
    for placement in placements(board.width, board.height) {
      if stamp(drawing, board, placement) is some(next) { found.add(next) }
    }
  }

  found
}

pub const home = Point { x: 1, y: 1 }

pub fn is_won(board: Grid<Square>) -> Bool { board.get(home)?.piece == 1 }

// Whether a board can be won for less than `limit`. This lowers costs until none can be lowered.
pub fn can_win_for_less(
  drawings: [Drawing],
  costs: [Cost],
  start: Grid<Square>,
  limit: Int,
) -> Bool {
  var least = Map.of_pairs([(start, 0)]), lowered = Deque<Grid<Square>>()
  if limit > 0 { lowered.push_back(start) }
  while lowered.pop_front() is some(board) {
    if is_won(board) { return true }
    for index, drawing in drawings {
      cost = least[board] + costs[index]
      if cost >= limit { continue }
      for next in successors([drawing], board) {
        if least.get(next) is some(known) and known <= cost { continue }
        least[next] = cost
        lowered.push_back(next)
      }
    }
  }

  false
}

// Returns every board that `stamp` would turn into this one.
fn unstamp(drawing: Drawing, board: Grid<Square>, placement: Placement) -> List<Grid<Square>> {
  var guesses: List<Grid<Square>> = [board]
  for index, allowed in drawing.before.cells {
    at = placement.point_of(index)
    left = board.get(at) else continue
    if allowed.is_empty() { continue }
    if not drawing.after.cells[index].has(left) { return [] }
    guesses = guesses.flat_map(
      guess => allowed.filter(square => square.ground == left.ground).map(square => {
        var earlier = copy guess
        earlier.put(at, square)
        earlier
      })
    )
  }

  guesses.filter(guess => stamp(drawing, guess, placement) == board)
}

// Whether a move that's allowed on this board would be blocked by some terrain at this point.
fn relies_on(drawing: Drawing, board: Grid<Square>, placement: Placement, at: Point) -> Bool {
  [floor, wall, sand].any(terrain => {
    var other = copy board
    other.put(at, terrain)
    stamp(drawing, other, placement) is none
  })
}

// Plays backward in every way that relies on no spare cell, until a move has relied on each fixed
// one.
pub fn are_all_used(
  drawings: [Drawing],
  solved: Grid<Square>,
  spare: [Point],
  fixed: [Point],
) -> Bool {
  var boards = Set.of([solved]), next = 0, unused = Set.of(fixed)
  while next < boards.size and not unused.is_empty() {
    board = copy boards.key_at(next)
    for drawing in drawings {
      squares = drawing.before.points_where(allowed => not allowed.is_empty())
      for placement in placements(board.width, board.height) {
        covered = squares.map(at => placement.point_of(3 * at.y + at.x))
        for earlier in unstamp(drawing, board, placement) {
          needed =
            covered.filter(at => board.has(at) and relies_on(drawing, earlier, placement, at))
          if needed.any(at => spare.has(at)) { continue }
          boards.add(earlier)
          unused.retain(at => not needed.has(at))
        }
      }
    }

    next += 1
  }

  unused.is_empty()
}

// Returns each board that's solved but for the squares under a drawing, which hold any cells that
// it allows and that the goal's terrain does too.
fn boards_under(drawing: Drawing, goal: Goal<Square>, placement: Placement) -> List<Grid<Square>> {
  var boards: List<Grid<Square>> = [goal.arrangement.map(given => given else floor)]
  for index, allowed in drawing.before.cells {
    at = placement.point_of(index)
    given = goal.arrangement.get(at) else continue
    if allowed.is_empty() { continue }
    squares = allowed.filter(square => given is none or given?.ground == square.ground)
    boards = boards.flat_map(board => squares.map(square => {
      var changed = copy board
      changed.put(at, square)
      changed
    }))
  }

  boards
}

pub fn could_be_winning(drawing: Drawing, goal: Goal<Square>) -> Bool {
  placements(goal.arrangement.width, goal.arrangement.height).any(placement => {
    boards_under(drawing, goal, placement).any(board => {
      not goal.is_met(board) and stamp(drawing, board, placement) is some(end) and goal.is_met(end)
    })
  })
}
