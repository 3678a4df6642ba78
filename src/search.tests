import random
import ./model { Game, fewest_moves }
import ./samples { board, pushing, sliding, tiles }

fn search_corridor(known_moves: Size, max_boards: Size) -> SearchResult {
  find_shortcut(pushing(), tiles().goal("????*"), board("@..$o"), known_moves, max_boards)
}

test "a solution of the same length isn't a shortcut" {
  expect search_corridor(3, 99)
    == SearchResult { verdict: :shortest, shortcut: none, boards_seen: 3 }
  expect search_corridor(4, 99).shortcut?.size == 3
}

test "a search that's one board short doesn't say shortest" {
  expect search_corridor(3, 3).verdict == :shortest
  expect search_corridor(3, 2).verdict == :at_least(2)
  expect search_corridor(3, 1).verdict == :at_least(1)
}

test "the search agrees with a model on shuffled boards" {
  game = each(Game.all)
  (rules, winner) = if game is :pushing { (pushing(), '*') } else { (sliding(), '+') }
  var rng = random.new(1), solved = 0
  for _ in 0..200 {
    var symbols = "@$$o##..........".char_list()
    rng.shuffle(edit symbols)
    picture = Grid.of_rows(symbols.chunks(4).map(row => copy row)).draw(symbol => symbol)
    start = board(picture)
    goal = tiles().goal(start.draw(tile => if tile is :target { winner } else { '?' }))
    fewest = fewest_moves(game, picture)
    solved += Int(fewest is not none)

    expect find_shortcut(rules, goal, start, 99, 9999).shortcut?.size == fewest
    if find_shortcut(rules, goal, start, 99, 1 + rng.below(30)).verdict is :at_least(bound) {
      expect if fewest is some(moves) { bound <= moves } else { true }
    }
  }

  expect solved >= 20
}
