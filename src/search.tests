import random
import ./models/games { Game, fewest_moves, least_cost, positions_costing }
import ./samples { Tile, board, pushing, scattered, sliding, tiles }

fn search_corridor(known_moves: Size, max_boards: Size) -> SearchResult {
  find_shortcut(pushing(), tiles().goal("????*"), board("@..$o"), known_moves, max_boards)
}

test "a solution of the same length isn't a shortcut" {
  expect search_corridor(3, 99)
    == SearchResult { verdict: :shortest, shortcut: none, boards_seen: 3 }
  expect search_corridor(4, 99).shortcut?.size == 3
}

test "a search that's one board short doesn't say shortest" {
  expect search_corridor(3, 3).verdict == :shortest
  expect search_corridor(3, 2).verdict == :at_least(2)
  expect search_corridor(3, 1).verdict == :at_least(1)
}

test "the search agrees with a model on shuffled boards" {
  game = each(Game.all)
  (rules, winner) = if game is :pushing { (pushing(), '*') } else { (sliding(), '+') }
  var rng = random.new(1), solved = 0
  for _ in 0..200 {
    picture = scattered("@$$o##", '.', 4, edit rng)
    start = board(picture)
    goal = tiles().goal(start.draw(tile => if tile is :target { winner } else { '?' }))
    fewest = fewest_moves(game, picture)
    solved += Int(fewest is not none)

    expect find_shortcut(rules, goal, start, 99, 9999).shortcut?.size == fewest
    if find_shortcut(rules, goal, start, 99, 1 + rng.below(30)).verdict is :at_least(bound) {
      expect if fewest is some(moves) { bound <= moves } else { true }
    }
  }

  expect solved >= 20
}

test "a cheaper solution is a shortcut even if it has more steps, and one of equal cost isn't" {
  var rules = Rules<Tile>.new(:floor, :wall)
  rules.add("jump", tiles().patch("@..", "..@"), cost: 3)
  rules.add("walk", tiles().patch("@.", ".@"))
  (goal, start) = (tiles().goal("??+"), board("@.o"))

  found = find_shortcut(rules, goal, start, 3, 99)
  expect found.shortcut?.size == 2 and found.saved == 1
  expect find_shortcut(rules, goal, start, 2, 99).shortcut is none
}

test "boards that free moves reach take room, so a bound may be 0" {
  (rules, goal, start) = (pushing(walk: 0), tiles().goal("????*"), board("@..$o"))
  expect find_shortcut(rules, goal, start, 1, 3).verdict == :shortest
  expect find_shortcut(rules, goal, start, 1, 2).verdict == :at_least(0)
}

test "a start that free moves alone can win has a shortcut that costs nothing" {
  found = find_shortcut(pushing(0, 0), tiles().goal("????*"), board("@..$o"), 5, 99)
  expect found.shortcut?.size == 3 and found.saved == 5
}

test "with costs, the search agrees with a model on the least cost and on the room that it needs" {
  (walk, push) = each((0, 1), (1, 0), (1, 3), (3, 2), (1000, 7))
  rules = pushing(walk, push)
  var rng = random.new(1), solved = 0, bounded = 0
  for _ in 0..150 {
    picture = scattered("@$$o##", '.', 4, edit rng)
    start = board(picture)
    goal = tiles().goal(start.draw(tile => if tile is :target { '*' } else { '?' }))
    found = find_shortcut(rules, goal, start, 99_999, 9999)
    least = least_cost(picture, walk, push)
    expect found.shortcut.map(steps => steps.sum(step => Int(rules.moves[step.move].cost))) == least
    cost = least else continue
    expect found.saved == 99_999 - cost
    solved += 1

    room = 1 + rng.below(30)
    cramped = find_shortcut(rules, goal, start, cost, room)
    if cramped.verdict is :at_least(bound) {
      expect positions_costing(picture, walk, push, bound - 1) <= room
      expect bound < cost and positions_costing(picture, walk, push, bound) > room
      bounded += 1
    } else {
      expect cramped.boards_seen == max(positions_costing(picture, walk, push, cost - 1), 1)
    }
  }

  expect solved >= 20 and bounded >= 5
}
