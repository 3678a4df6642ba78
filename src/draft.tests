import random
import ./samples { Tile, board, drawn_draft, pushing, sliding, tiles }

fn drafted(picture: Str) -> Draft<Tile> { tiles().goal(picture).arrangement }

// Each kind of move is added in four directions, of which the first is right.
fn rightward(kind: Size, x: Int) -> Step { Step { move: 4 * kind, at: Point { x, y: 0 } } }

test "a push waits for the one cell that it needs" {
  var draft = drafted("??@*?"), rng = random.new(0)
  push = rightward(1, x: 1)
  expect readiness(pushing(), draft, push) == :needs_cells
  expect undo(pushing(), draft, push, edit rng) is none

  fix_cells_for(pushing(), edit draft, push, edit rng)
  expect draft == drafted("?.@*?")
  expect readiness(pushing(), draft, push) == :ready
  expect undo(pushing(), draft, push, edit rng) == drafted("?@$o?")
}

test "a slide fixes its path as floor, and what stopped it as an obstacle" {
  var draft = drafted("???+??"), rng = random.new(each(0..8))
  fix_cells_for(sliding(), edit draft, rightward(1, x: 1), edit rng)
  expect draft == drafted("?..+#?")
}

test "a hop leaves the cell that it crosses undecided, unless it could take a piece there" {
  var rules = Rules<Tile>.new(:floor, :wall), rng = random.new(0)
  rules.add("hop", tiles().patch("@%.", ".%@"))
  rules.add("capture", tiles().patch("@%.", "._@"))
  (hop, capture) = (rightward(0, x: 0), rightward(1, x: 0))

  var draft = drafted("??+")
  fix_cells_for(rules, edit draft, hop, edit rng)
  expect draft == drafted(".?+") and readiness(rules, draft, hop) == :ready
  expect undo(rules, draft, hop, edit rng) == drafted("@?o")
  expect readiness(rules, draft, capture) == :needs_cells
}

test "a hop fixes the cell that it crosses, if another move could put terrain there that blocks it" {
  var rules = Rules<Tile>.new(:floor, :wall, other_terrain: [:target])
  rules.add("hop", tiles().patch("@_.", "._@"))
  expect readiness(rules, drafted(".?+"), rightward(0, x: 0)) == :needs_cells
}

test "a slide can end at the edge, but can't start beyond it" {
  expect readiness(sliding(), drafted(".+"), rightward(0, x: 0)) == :ready
  expect readiness(sliding(), drafted(".+"), rightward(1, x: -1)) == :impossible
}

test "fixed cells aren't bent to suit a move, and pieces aren't invented" {
  expect readiness(sliding(), drafted("?+."), rightward(0, x: 0)) == :impossible
  expect readiness(pushing(), drafted("#@*"), rightward(1, x: 0)) == :impossible
  expect readiness(pushing(), drafted(".@?"), rightward(1, x: 0)) == :impossible
}

test "other terrain is only used if the rules list it" {
  var rules = Rules<Tile>.new(:floor, :wall, other_terrain: [:target])
  rules.add("step off", tiles().patch("+.", "o@"))
  var draft = drafted("?@"), rng = random.new(0)
  fix_cells_for(rules, edit draft, rightward(0, x: 0), edit rng)
  expect draft == drafted("o@")
}

test "a move may get any terrain that suits it, and may have taken any piece that it can" {
  var rules = Rules<Tile>.new(:floor, :wall, other_terrain: [:wall, :target])
  rules.add("capture", tiles().patch("@P", ".@"))
  var rng = random.new(0), pictures = Set<Text>()
  for _ in 0..40 {
    var draft = drafted("?@")
    fix_cells_for(rules, edit draft, rightward(0, x: 0), edit rng)
    earlier = undo(rules, draft, rightward(0, x: 0), edit rng) else panic("the step isn't ready")
    pictures.add(drawn_draft(earlier))
  }

  expect pictures.keys().sorted() == ["+$", "+@", "@$", "@@"]
}

test "the fill only decides what's undecided" {
  var rng = random.new(0)
  expect fill(pushing(), drafted("?.#@?"), 100, edit rng) == board("#.#@#")
  expect fill(pushing(), drafted("?.#@?"), 0, edit rng) == board("..#@.")
}

test "the fill chooses each cell separately" {
  var rng = random.new(0), counts = Map<Grid<Tile>, Int>()
  (rules, draft) = (pushing(), drafted("?@\n??"))
  for _ in 0..800 { counts.increment(fill(rules, draft, 50, edit rng)) }
  expect counts.size == 8 and counts.all((_, count) => 60 <= count <= 140)
}
