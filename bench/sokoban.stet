// The game that the timing programs share. Its tiles are the crates demo's.

import backward { Cost, Legend, Rules }
import ../demo/crates { Tile }

pub fn legend() -> Legend<Tile> {
  Legend<Tile>.new([
    ('.', [:floor, :target]),
    ('#', [:wall]),
    ('@', [:keeper, :keeper_on_target]),
    ('$', [:crate, :crate_on_target]),
    ('*', [:crate_on_target]),
  ])
}

pub fn rules(walk_cost: Cost = 1, push_cost: Cost = 1) -> Rules<Tile> {
  var game = Rules<Tile>.new(floor: :floor, obstacle: :wall)
  game.add("walk", legend().patch("@.", ".@"), cost: walk_cost)
  game.add("push", legend().patch("@$.", ".@$"), cost: push_cost)
  game
}
