// The solutions and verdicts of invented games.

import backward { Cost, Options }
import random
import ./games { Game, random_game }
import ./model { can_win_for_less, is_won, successors }

// Replays a puzzle's solution on the model, and looks there for one that costs less than the
// verdict allows. Returns false if the game gives no puzzle.
fn check_puzzle(game: Game, options: Options, seed: Int) -> Bool {
  Game { drawings, costs, rules, goal } = game
  puzzle = backward.generate(rules, goal, options, seed) catch _ { return false }
  var board = copy puzzle.start, visited = Set.of([puzzle.start]), cost = 0
  for step in puzzle.solution {
    expect not is_won(board)
    expect Set.of(rules.legal_steps(board).filter_map(legal => rules.apply(board, legal)))
      == successors(drawings, board)

    // Each drawing was added in four directions.
    drawing = step.move / 4
    next = rules.apply(board, step) else panic("the step isn't allowed")
    expect successors([drawings[drawing]], board).has(next) and visited.add(next)
    expect next.map(square => square.ground) == puzzle.start.map(square => square.ground)
    cost += costs[drawing]
    board = next
  }

  expect is_won(board) and cost == puzzle.cost and options.min_moves <= cost <= options.max_moves

  bound = if puzzle.search.verdict is :at_least(least) { least } else { puzzle.cost }
  expect options.keep_unproved or bound >= options.min_moves
  expect not can_win_for_less(drawings, costs, puzzle.start, bound)
  true
}

// Checks a game in which every move costs 1.
fn check_plain_game(seed: Int, keep_unproved: Bool, fill_pockets: Bool = false) -> Bool {
  var rng = random.new(seed)
  game = random_game(edit rng)
  options = Options {
    min_moves: 2,
    max_moves: 6,
    obstacle_percent: rng.between(0, 100),
    max_boards: rng.between(1, 40),
    keep_unproved,
    max_attempts: 3,
    breadth: rng.between(1, 10),
    fill_pockets,
  }

  check_puzzle(game, options, seed)
}

test "the model agrees on any invented game" (seed: Int) {
  for keep_unproved in [true, false] { _ = check_plain_game(seed, keep_unproved) }
}

test "the model agrees on any invented game whose pockets are filled" (seed: Int) {
  for keep_unproved in [true, false] {
    _ = check_plain_game(seed, keep_unproved, fill_pockets: true)
  }
}

test "most invented games give a puzzle" {
  keep_unproved = each(true, false)
  outcomes = List.filled_by(60, seed => check_plain_game(seed, keep_unproved))
  expect outcomes.count(gave_one => gave_one) > 30
}

// Checks a game with costs from 0 to 3, whose limits and empty homes are random too.
fn check_costed_game(seed: Int) -> Bool {
  var rng = random.new(seed)
  costs = List.filled_by(3, _ => Cost(rng.below(4)))
  game = random_game(edit rng, costs)
  options = Options {
    min_moves: rng.between(1, 4),
    max_moves: rng.between(4, 9),
    obstacle_percent: rng.between(0, 100),
    max_boards: rng.between(1, 40),
    keep_unproved: rng.below(2) == 0,
    max_attempts: 3,
    breadth: rng.between(1, 10),
    min_away: rng.below(2),
  }

  check_puzzle(game, options, seed)
}

test "the model agrees on any invented game with costs" (seed: Int) { _ = check_costed_game(seed) }

test "many invented games with costs give a puzzle" {
  expect List.filled_by(60, seed => check_costed_game(seed)).count(gave_one => gave_one) > 25
}
