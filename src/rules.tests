import sim
import tasks
import ./samples { Tile, board, drawn, pushing, sliding, tiles }

fn outcomes(rules: Rules<Tile>, picture: Str) -> List<Text> {
  start = board(picture)
  rules.legal_steps(start).filter_map(step => rules.apply(start, step)).map(drawn)
}

expect outcomes(pushing(), "+$o") == ["o@*"]
expect outcomes(pushing(), "@$$.") == []
expect outcomes(pushing(), ".@\n..") == ["..\n.@", "@.\n.."]

test "nothing is pushed over the edge" { expect outcomes(pushing(), "@$\n#.") == [] }

test "a slide stops at the edge as it does at a wall or a crate" {
  expect outcomes(sliding(), "..@..#.") == ["....@#.", "@....#."]
  expect outcomes(sliding(), "@.o$.") == ["..+$."]
}

test "a move only faces the directions that it was given" {
  var rules = Rules<Tile>.new(:floor, :wall)
  rules.add("fall", tiles().patch("$.", ".$"), directions: [:down])
  expect outcomes(rules, "..\n$.\n..") == ["..\n..\n$."]
}

test "a step's move has the name and the direction of what it does" {
  rules = pushing()
  moves = rules.legal_steps(board("#.##\n#@$.\n####")).map(step => rules.moves[step.move])
  expect moves.map(move => "{move.name} {move.direction}") == ["walk up", "push right"]
}

test "a move has the cost that it was given, or 1, whatever its name" {
  var rules = Rules<Tile>.new(:floor, :wall)
  walk = tiles().patch("@.", ".@")
  rules.add("walk", walk, [:left])
  rules.add("walk", walk, [:up, :down], cost: 0)
  rules.add("walk", walk, cost: 1000)
  expect rules.moves.map(move => Int(move.cost)) == [1, 0, 0, 1000, 1000, 1000, 1000]
}

test "a cost outside its range panics, as an option does" {
  cost = each(-1, 1001)
  sim.allow_panics(1)
  expect tasks.isolated(() => {
    var rules = Rules<Tile>.new(:floor, :wall)
    rules.add("walk", tiles().patch("@.", ".@"), cost: cost)
    rules.moves.size
  }) fails tasks.StopReport { .. }
}

test "play refuses a list with one bad step" {
  rules = pushing()
  walk = Step { move: 0, at: Point { x: 0, y: 0 } }
  bad = each(
    walk,
    Step { move: 99, at: Point { x: 1, y: 0 } },
    Step { move: 0, at: Point { x: Int.max_value(), y: 0 } },
  )

  expect rules.play(board("@.."), [walk]) == board(".@.")
  expect rules.play(board("@.."), [walk, bad]) is none
}

expect Rules<Tile>.new(:floor, :crate) fails NotTerrain {}
expect Rules<Tile>.new(:keeper, :wall) fails NotTerrain {}
expect Rules<Tile>.new(:floor, :wall, [:crate]) fails NotTerrain {}
