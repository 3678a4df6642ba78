// Invents odd games, with wildcards, captures and holes in their patches. The tests beside this
// file compare the package with a model on them.

import backward { Cost, Goal, Grid, Options, Patch, Point, Rules }
import random { Rng }
import ./model { Drawing, Square, floor, home, sand, wall }

pub data Game {
  drawings: List<Drawing>,
  costs: List<Cost>,
  rules: Rules<Square>,
  goal: Goal<Square>,
}

pub fn random_game(edit rng: Rng, costs: [Cost] = [1, 1, 1]) -> Game {
  var rules = Rules.new(floor, wall, [sand])
  drawings = List.filled_by(3, _ => random_drawing(edit rng))
  for index, drawing in drawings {
    rules.add("{index}", Patch.new(drawing.before, drawing.after), cost: costs[index])
  }

  var goal = Goal<Square>.new(4, 3)
  goal.want(home, standing(1))
  goal.place(Point { x: 2, y: rng.below(3) }, Square { ..sand, piece: 2 })
  Game { drawings, costs, rules, goal }
}

fn standing(piece: Int) -> List<Square> { [Square { ..floor, piece }, Square { ..sand, piece }] }

// A piece moves between two squares, and two others may have a condition or a side effect.
fn random_drawing(edit rng: Rng) -> Drawing {
  blank = Grid<List<Square>>.filled(3, 2, [])
  var drawing = Drawing { before: blank, after: blank }
  for index, at in rng.sample(blank.points_where(_ => true), 4) {
    pair: (List<Square>, List<Square>) = match if index < 2 { index } else { rng.between(2, 11) } {
      0 => (standing(rng.between(1, 2)), standing(0))
      1 => (standing(0), standing(rng.between(1, 2)))
      2 => ([wall], [wall])
      3 => ([sand], [sand])
      4 => (standing(2) + [wall], standing(2) + [wall])
      5 => (standing(0) + standing(2), standing(0))
      6 => ([wall], [Square { ..wall, piece: 2 }])
      7 => ([floor, wall], [floor, wall])
      8 => (standing(0) + standing(2) + [wall], standing(0) + standing(2) + [wall])
      else => ([], [])
    }

    drawing.before.put(at, pair.0)
    drawing.after.put(at, pair.1)
  }

  drawing
}

// A small goal with one or two homes, and some walls, sand and bare floor that may hem them in.
pub fn cramped_goal(edit rng: Rng) -> Goal<Square> {
  var goal = Goal<Square>.new(rng.between(2, 4), rng.between(2, 3))
  for index, at in rng.sample(goal.arrangement.points_where(_ => true), rng.between(1, 4)) {
    match if index == 0 { 0 } else { rng.below(7) } {
      0 => goal.want(at, standing(rng.between(1, 2)))
      1 => goal.want(at, [floor] + standing(2))
      2 => goal.want(at, [wall])
      3 => goal.place(at, Square { ..sand, piece: 2 })
      else => goal.place(at, wall)
    }
  }

  goal
}

// With these options, a call keeps its first candidate. So calls that differ only in how they fill
// the board have the same draft.
pub const first_candidate = Options {
  min_moves: 1,
  max_moves: 5,
  max_boards: 1,
  max_attempts: 1,
  breadth: 2,
}
