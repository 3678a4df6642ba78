import random
import ./models/pockets { without_pockets }
import ./samples { Tile, board, drawn, pushing }

// Fills a board's pockets, as if none of its cells had been fixed.
fn filled(picture: Str, rules: Rules<Tile> = pushing()) -> Text {
  var start = board(picture)
  fill_pockets(rules, Draft<Tile>.filled(start.width, start.height, none), edit start)
  drawn(start)
}

test "floor with only walls and edges round it is filled, whatever its size and shape" {
  expect filled("@.#.#..") == "@.#####"
  expect filled("@#...\n##.#.\n.....") == "@####\n#####\n#####"
  expect filled("..\n..") == "##\n##"
  expect filled("") == ""
}

test "floor that's joined to a piece or a target stays, however far off that is" {
  opening = each("@", "+", "$", "*", "o")
  picture = "{opening}....\n####.\n...#.\n.###.\n....."
  expect filled(picture) == picture
}

test "a corner doesn't join two cells, or open a pocket" {
  expect filled(".#.\n#@#\n.#.") == "###\n#@#\n###"
  expect filled("@.#\n##.") == "@.#\n###"
}

test "the end of one row isn't beside the start of the next" {
  expect filled("##.\n@##") == "###\n@##"
  expect filled("##@\n.##") == "##@\n###"
}

test "floor and obstacle are whatever the rules say" {
  expect filled("o#o.#.#oo", Rules.new(:target, :wall)) == "##o.#.###"
  expect filled(".o.#o.", Rules.new(:floor, :target)) == "oo.#oo"
  expect filled("@#.#", Rules.new(:wall, :wall)) == "@#.#"

  // An obstacle that has a piece on it isn't bare.
  expect filled(".*o.", Rules.new(:floor, :target)) == ".*oo"
}

test "floor that the draft has fixed stays, and the rest of its pocket is filled" {
  var start = board("@#..."), draft = Draft<Tile>.filled(5, 1, none)
  draft.put(Point { x: 3, y: 0 }, :floor)
  fill_pockets(pushing(), draft, edit start)
  expect start == board("@##.#")
}

test "a model finds the same pockets on any board" (seed: Int) {
  var rng = random.new(seed)
  symbols = ("@$*o" + ".".repeat(rng.below(40)) + "#".repeat(rng.below(40))).char_list()
  blank = Grid.filled(rng.between(1, 12), rng.between(1, 12), '?')
  picture = blank.draw(_ => symbols[rng.below(symbols.size)])
  expect filled(picture) == without_pockets(picture)
}
