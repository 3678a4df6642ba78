// What a move does: the cells that it expects to find, and what it turns them into.

import ./grid { Grid, Point }

// A puzzle maker's own type for what's on one square: terrain, and perhaps a piece on top.
pub trait Cell: Key + Copy + Owned {
  // Returns this cell with its piece lifted off. A cell that has no piece returns itself.
  terrain(self) -> Self uses nothing
}

internal fn has_piece<C: Cell>(cell: C) -> Bool { cell.terrain() != cell }

pub type Direction = right | down | left | up

internal data Change<C: Cell> { before: C, after: C } where before.terrain() == after.terrain()

// The largest Size, which no picture's side can exceed.
const max_side = 1 << 56

// One square of a patch, with a change for each cell that may be found there.
internal data Spot<C: Cell> { offset: Point, changes: List<Change<C>> }
  where -max_side <= offset.x <= max_side,
    -max_side <= offset.y <= max_side,
    every a in changes {
      every b in changes { a.before != b.before or a.after == b.after }
    }

// Returns what this spot turns a cell into, or none if that cell prevents the move.
internal fn Spot.outcome(self, cell: C) -> C? {
  claim every change in @changes {
    if change.before == cell { result == change.after }
  }

  change = try @changes.first_where(each => each.before == cell)
  change.after
}

internal fn Spot.can_leave(self, cell: C) -> Bool { @changes.any(change => change.after == cell) }

// Returns the cells that this spot turns into the given one.
internal fn Spot.origins(self, cell: C) -> List<C> {
  claim every origin in result { @outcome(origin) == cell }
  claim result.is_empty() == not @can_leave(cell)

  @changes.filter_map(change => if @outcome(change.before) == cell { change.before } else { none })
}

// Offsets are measured from the patch's anchor, which is the first piece of its "before" picture.
pub type Patch<C: Cell> { internal readonly spots: List<Spot<C>> }
  where spots.any(spot => spot.offset == Point { x: 0, y: 0 } and spot.needs_piece()),
    every j in 0..spots.size {
      every i in 0..j { spots[i].offset != spots[j].offset }
    }

fn Spot.needs_piece(self) -> Bool { @changes.all(change => has_piece(change.before)) }

internal fn Spot.leaves_piece(self) -> Bool { @changes.all(change => has_piece(change.after)) }

fn Change.takes_piece(self) -> Bool { has_piece(@before) and not has_piece(@after) }

fn Change.puts_piece(self) -> Bool { has_piece(@after) and not has_piece(@before) }

// Whether the patch leaves fewer pieces than it found, on some board.
internal fn Patch.may_use_up_piece(self) -> Bool {
  @spots.count(spot => spot.changes.any(change => change.takes_piece()))
    > @spots.count(spot => spot.changes.all(change => change.puts_piece()))
}

// Whether it does so on every board.
internal fn Patch.must_use_up_piece(self) -> Bool {
  @spots.count(spot => spot.changes.all(change => change.takes_piece()))
    > @spots.count(spot => spot.changes.any(change => change.puts_piece()))
}

internal fn Patch.can_change(self, cell: C) -> Bool {
  @spots.any(spot => spot.outcome(cell) is some(after) and after != cell)
}

// Each point is a place in the patch's pictures.
pub type PatchError =
  | different_sizes
  | changes_terrain(Point)
  | ambiguous(Point)
  | no_piece
  | changes_nothing

PatchError is Shown {
  fn text(self) -> Text {
    match self {
      :different_sizes => "the pictures of before and after have different sizes"
      :changes_terrain(at) => "the move would change the terrain at {at}"
      :ambiguous(at) => "a cell at {at} could turn into several others"
      :no_piece => "the move has no piece to start from"
      :changes_nothing => "the move changes nothing"
    }
  }
}

// Each square of a picture lists the cells that may be there. A cell that both pictures list stays
// as it is, and any other becomes the one in `after` that has its terrain. If there's none, it
// prevents the move. A square that's empty in both pictures isn't part of the patch.
pub fn Patch.new(before: Grid<List<C>>, after: Grid<List<C>>) -> Patch<C> fails PatchError {
  if before.width != after.width or before.height != after.height { fail :different_sizes }

  var spots = List<Spot<C>>()
  for index, found in before.cells {
    left = after.cells[index]
    if found.is_empty() and left.is_empty() { continue }
    spots.push(pair_by_terrain(before.point_of(index), found, left))
  }

  anchor = spots.first_where(spot => spot.needs_piece()) else fail :no_piece
  if spots.all(spot => spot.changes.all(change => change.before == change.after)) {
    fail :changes_nothing
  }

  Patch { spots: spots.map(spot => Spot { ..spot, offset: spot.offset.minus(anchor.offset) }) }
}

fn pair_by_terrain<C: Cell>(at: Point, found: [C], left: [C]) -> Spot<C> fails PatchError {
  var changes = List<Change<C>>()
  for before in found {
    if left.has(before) {
      changes.push(Change { before, after: before })
      continue
    }

    candidates = left.filter(cell => cell.terrain() == before.terrain())
    after = candidates.first() else continue
    if candidates.any(cell => cell != after) { fail :ambiguous(at) }
    changes.push(Change { before, after })
  }

  if changes.is_empty() { fail :changes_terrain(at) }
  Spot { offset: at, changes }
}

// Rotates a patch that was drawn facing right.
internal fn Patch.facing(self, direction: Direction) -> Patch<C> {
  Patch { spots: @spots.map(spot => Spot { ..spot, offset: turned(spot.offset, direction) }) }
}

fn turned(offset: Point, direction: Direction) -> Point {
  match direction {
    :right => offset
    :down => Point { x: -offset.y, y: offset.x }
    :left => Point { x: -offset.x, y: -offset.y }
    :up => Point { x: offset.y, y: -offset.x }
  }
}
