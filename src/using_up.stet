// Works out how to grow a game whose moves may use up a piece.
//
// Undoing such a move adds a piece, which backward play could do nearly anywhere. Those positions
// would crowd out the rest, and most would be no further from a win, since a player can leave the
// piece be. So if a game can do without such moves, they're only worked in afterward.

import ./patch { Cell, Change, Patch, has_piece }
import ./rules { Rules }
import ./undos { Repertoire }

// Whether backward play could go on adding pieces.
pub fn can_pile_up_pieces<C: Cell>(rules: Rules<C>) -> Bool {
  using_up = rules.moves.map(move => move.patch).filter(patch => patch.may_use_up_piece())
  using_up.any(patch => not only_merges(patch, using_up))
}

// A patch that merges pieces, as when a crate and a hole become a filled hole, always makes a
// lasting piece. So it can only be undone where there's one of those already.
fn only_merges<C: Cell>(patch: Patch<C>, using_up: [Patch<C>]) -> Bool {
  patch.spots.any(spot => spot.changes.all(change => makes_lasting_piece(change, using_up)))
}

// A piece lasts if none of the patches that use up pieces can change it.
fn makes_lasting_piece<C: Cell>(change: Change<C>, using_up: [Patch<C>]) -> Bool {
  makes_piece = change.before != change.after and has_piece(change.after)
  makes_piece and not using_up.any(patch => patch.can_change(change.after))
}

// Leaves out the moves that always use up a piece, and undoes the others without adding one where
// it can.
pub fn sparing_repertoire<C: Cell>(rules: Rules<C>) -> Repertoire {
  var left_out = Set<Size>()
  for index, move in rules.moves {
    if move.patch.must_use_up_piece() { left_out.add(index) }
  }

  Repertoire { left_out, origins: :bare_first }
}
