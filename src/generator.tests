import sim
import tasks
import ./models/games { Game, could_follow_a_push, fewest_moves, positions_within }
import ./samples { Tile, crates_demo_goal, drawn, large_goal, pushing, scattered, sliding, tiles }

fn sample(game: Game) -> (Rules<Tile>, Goal<Tile>) {
  match game {
    :pushing => (pushing(), tiles().goal("?????\n?*???\n??@*?\n?????\n?????", incidental: "@"))
    :sliding => (sliding(), tiles().goal("???????\n??+????\n???????\n???????\n???????\n???????"))
  }
}

test "puzzles are solved by their solutions, and their verdicts agree with a model" {
  game = each(Game.all)
  (rules, goal) = sample(game)
  options = Options {
    min_moves: 5,
    max_moves: 10,
    obstacle_percent: each(30, 100),
    max_boards: each(6, 9999),
    keep_unproved: true,
  }

  puzzle = generate(rules, goal, options, each(0..10))
  expect rules.play(puzzle.start, puzzle.solution) is some(end) and goal.is_met(end)
  expect 5 <= puzzle.solution.size <= 10

  fewest = fewest_moves(game, drawn(puzzle.start)) else panic("it's unsolvable")
  match puzzle.search.verdict {
    :shortest => expect fewest == puzzle.solution.size
    :at_least(bound) => expect options.max_boards == 6 and bound <= fewest <= puzzle.solution.size
  }
}

test "a seed repeats its puzzle, and other seeds give others" {
  (rules, goal) = sample(each(Game.all))
  options = Options { min_moves: 8, max_moves: 12 }
  expect generate(rules, goal, options, -7) == generate(rules, goal, options, -7)
  gap = each(1, -1, 1_000_000, 1 << 58)
  expect Set.of(List.filled_by(20, n => generate(rules, goal, options, n * gap).start)).size >= 15
}

test "a shortcut becomes the solution, unless it makes the puzzle too easy" {
  (rules, goal) = sample(:sliding)
  lenient = Options { min_moves: 1, max_moves: 8, obstacle_percent: 30, max_attempts: 1 }
  var shortcuts = 0
  for seed in 0..30 {
    puzzle = generate(rules, goal, lenient, seed)
    if puzzle.search.moves_saved == 0 { continue }
    shortcuts += 1
    moves = puzzle.solution.size
    expect generate(rules, goal, Options { ..lenient, min_moves: moves }, seed) == puzzle
    expect generate(rules, goal, Options { ..lenient, only_shortest: true }, seed) == puzzle
    expect generate(rules, goal, Options { ..lenient, min_moves: moves + 1 }, seed) fails NoPuzzle {
      stuck: 0,
      too_easy: 1,
      unproved: 0,
      at_home: 0,
    }
  }

  expect shortcuts >= 3
}

test "moves_saved is what the search took off the solution" {
  (rules, goal) = sample(each(Game.all))
  options = Options { min_moves: 1, max_moves: 12, obstacle_percent: 30, max_attempts: 1 }
  var savings = Set<Int>()
  for seed in 0..30 {
    puzzle = generate(rules, goal, options, seed)

    // A search that only holds the start can't find a shortcut, unless that's a single move.
    if puzzle.solution.size == 1 { continue }
    grown = generate(rules, goal, Options { ..options, max_boards: 1 }, seed)
    expect grown.start == puzzle.start and grown.search.moves_saved == 0
    expect puzzle.search.moves_saved == grown.solution.size - puzzle.solution.size
    savings.add(puzzle.search.moves_saved)
  }

  expect savings.size >= 3
}

test "boards_seen agrees with a model, and is just the room that the search needed" {
  game = each(Game.all)
  (rules, goal) = sample(game)
  options = Options { min_moves: 3, max_moves: 8, obstacle_percent: 60 }
  seed = each(0..10)
  puzzle = generate(rules, goal, options, seed)
  seen = puzzle.search.boards_seen

  // A search that finds a shortcut stops partway through the positions at that distance.
  picture = drawn(puzzle.start)
  nearer = positions_within(game, picture, puzzle.solution.size - 1)
  if puzzle.search.moves_saved == 0 {
    expect seen == nearer
  } else {
    expect nearer <= seen < positions_within(game, picture, puzzle.solution.size)
  }

  expect generate(rules, goal, Options { ..options, max_boards: seen }, seed) == puzzle
  one_short = Options { ..options, max_boards: seen - 1, keep_unproved: true }
  cramped = generate(rules, goal, one_short, seed).search
  expect cramped.verdict is :at_least(_) and cramped.boards_seen == seen - 1
}

test "an unfinished search gives the best bound that its room allows" {
  game = each(Game.all)
  (rules, goal) = sample(game)
  options = Options {
    min_moves: 8,
    max_moves: 12,
    obstacle_percent: 60,
    max_boards: each(2, 5, 7),
    keep_unproved: true,
  }

  puzzle = generate(rules, goal, options, each(0..5))
  :at_least(bound) = puzzle.search.verdict else panic("8 moves take at least 8 boards to prove")
  picture = drawn(puzzle.start)
  expect positions_within(game, picture, bound - 1) <= options.max_boards
  expect positions_within(game, picture, bound) > options.max_boards
}

test "a search that runs out of the default room can finish when it's given more" {
  goal = large_goal(9, keeper: (5, 4), crates: [(3, 3), (4, 3), (3, 4), (4, 4)])
  options = Options { min_moves: 40, max_moves: 80 }
  cramped = generate(pushing(), goal, options, 4)
  expect cramped.solution.size == 80
  expect cramped.search
    == SearchReport { verdict: :at_least(52), moves_saved: 0, boards_seen: 100_000 }

  roomy = generate(pushing(), goal, Options { ..options, max_boards: 200_000 }, 4)
  expect roomy.start == cramped.start and roomy.solution.size == 62
  expect roomy.search == SearchReport { verdict: :shortest, moves_saved: 18, boards_seen: 141_099 }
}

// Four dead ends, of 1 to 4 cells, lead from the goal. Growth keeps the longest that it follows.
test "breadth is how many ways growth follows at once" {
  goal = tiles().goal("#.###\n#.###\n.+...\n#.###\n#.###\n#.###\n#.###", incidental: ".")
  breadth = each(1..=4)
  options = Options { min_moves: 1, max_moves: 9, breadth }
  lengths = List.filled_by(60, seed => Int(generate(pushing(), goal, options, seed).solution.size))
  expect lengths.min() == breadth and lengths.max() == 4
}

test "keep_unproved keeps the puzzle of an unfinished search, unless only_shortest is set" {
  (rules, goal) = sample(:pushing)
  options = Options {
    min_moves: 3,
    max_moves: 6,
    max_boards: 1,
    keep_unproved: true,
    max_attempts: 4,
  }

  expect generate(rules, goal, options, 0).search.verdict == :at_least(1)
  expect generate(rules, goal, Options { ..options, only_shortest: true }, 0) fails NoPuzzle {
    stuck: 0,
    too_easy: 0,
    unproved: 4,
    at_home: 0,
  }
}

// The keeper starts 5 moves from the target, and each move reaches one new board.
fn corridor(options: Options, seed: Int) -> Puzzle<Tile> {
  generate(pushing(), tiles().goal("+.....", incidental: "."), options, seed)
}

const three_boards = Options { min_moves: 4, max_moves: 5, max_boards: 3, max_attempts: 4 }

test "a bound under min_moves discards the candidate, unless keep_unproved is set" (seed: Int) {
  expect corridor(three_boards, seed) fails NoPuzzle {
    stuck: 0,
    too_easy: 0,
    unproved: 4,
    at_home: 0,
  }

  kept = corridor(Options { ..three_boards, keep_unproved: true }, seed)
  expect kept.solution.size == 5
  expect kept.search == SearchReport { verdict: :at_least(3), moves_saved: 0, boards_seen: 3 }
}

test "a puzzle that's proved to take just min_moves is kept" (seed: Int) {
  bounded = corridor(Options { ..three_boards, min_moves: 3 }, seed)
  expect bounded.solution.size == 5 and bounded.search.verdict == :at_least(3)

  finished = corridor(Options { ..three_boards, min_moves: 5, max_boards: 5 }, seed)
  expect finished.solution.size == 5 and finished.search.verdict is :shortest
}

test "only_shortest discards any bound, whatever keep_unproved says" (seed: Int) {
  for (min_moves, keep_unproved) in [(3, false), (3, true), (4, false), (4, true)] {
    options = Options { ..three_boards, min_moves, keep_unproved, only_shortest: true }
    expect corridor(options, seed) fails NoPuzzle { stuck: 0, too_easy: 0, unproved: 4, at_home: 0 }
  }
}

test "a later attempt replaces a puzzle that may be too easy, and keep_unproved gets it back" {
  set_time_limit(120s)
  goal = crates_demo_goal()
  options = Options { min_moves: 30, max_moves: 50, obstacle_percent: 30 }
  proved = generate(pushing(), goal, options, 2)
  expect proved.solution.size == 38 and proved.search.verdict is :shortest

  kept = generate(pushing(), goal, Options { ..options, keep_unproved: true }, 2)
  expect kept.solution.size == 50 and kept.search.verdict == :at_least(22)
  expect fewest_moves(:pushing, drawn(kept.start)) == 23
}

// With one attempt, each call has the same candidate, and keep_unproved shows what it is.
test "a candidate is kept just when a model says that the search had room to prove min_moves" {
  game = each(Game.all)
  (rules, goal) = sample(game)
  var kept = 0, discarded = 0
  for seed in 0..200 {
    options = Options {
      min_moves: 3 + seed % 3,
      max_moves: 10,
      obstacle_percent: 40,
      max_boards: 1 + seed % 14,
      max_attempts: 1,
    }

    lenient = Options { ..options, keep_unproved: true }
    candidate = generate(rules, goal, lenient, seed) catch _ { continue }
    picture = drawn(candidate.start)
    fewest = fewest_moves(game, picture) else panic("it's unsolvable")
    if fewest >= options.min_moves
        and positions_within(game, picture, options.min_moves - 1) <= options.max_boards {
      expect generate(rules, goal, options, seed) == candidate
      kept += Int(candidate.search.verdict is :at_least(_))
    } else {
      expect generate(rules, goal, options, seed) fails NoPuzzle {
        stuck: 0,
        too_easy: 0,
        unproved: 1,
        at_home: 0,
      }

      discarded += 1
    }
  }

  expect kept >= 10 and discarded >= 10
}

test "a goal that no move leads to, or that every board meets, gives no puzzle" {
  rules = each(pushing(), Rules<Tile>.new(:floor, :wall))
  goal = tiles().goal(each("", "???", "?*?", "#@*?", "??@??"), incidental: "@")
  expect generate(rules, goal, Options { min_moves: 1, max_moves: 5 }, 0) fails NoPuzzle {
    stuck: 100,
    too_easy: 0,
    unproved: 0,
    at_home: 0,
  }
}

test "a puzzle grows to max_moves if it has the room" {
  max_moves = each(1..=8)
  puzzle = generate(pushing(), tiles().goal("????????+"), Options { min_moves: 1, max_moves }, 0)
  expect puzzle.solution.size == max_moves
}

test "asking for more moves than the board has room for still gives a puzzle" {
  (rules, goal) = sample(each(Game.all))
  expect generate(rules, goal, Options { min_moves: 8, max_moves: 1 << 56 }, 0).solution.size >= 8
}

test "if a room has a puzzle, the first attempt finds one, however little is asked" (seed: Int) {
  var rng = random.new(seed)
  scenery = "#".repeat(rng.below(16)) + "?".repeat(rng.below(16))
  picture = scattered("@*{scenery}", '.', 6, edit rng)
  options = Options {
    min_moves: 1,
    max_moves: rng.between(1, 3),
    breadth: rng.between(1, 3),
    max_attempts: 1,
  }

  goal = tiles().goal(picture, incidental: "@.")
  if could_follow_a_push(picture.replace("?", ".")) {
    expect generate(pushing(), goal, options, seed) succeeds
  } else {
    expect generate(pushing(), goal, options, seed) fails NoPuzzle { stuck: 1, .. }
  }
}

// Every arrangement of the crates wins, and no one move leads from one of those wins to another.
test "a room whose crates may end up anywhere gives a puzzle promptly" {
  room = "........\n.$..$...\n..+.....\n...$....\n........\n.....$..\n........\n........"
  (rules, goal) = (pushing(), tiles().goal(room, incidental: "$."))
  puzzle = generate(rules, goal, Options { min_moves: 1, max_moves: 40 }, 0)
  expect rules.play(puzzle.start, puzzle.solution) is some(end) and goal.is_met(end)
}

// The margin is four standard deviations at 50%, and is less than one percent of the cells.
test "obstacle_percent is the share of spare cells that become obstacles" {
  percent = each(0, 1, 25, 50, 90, 99, 100)
  var goal = Goal<Tile>.new(400, 400)
  goal.want(Point { x: 0, y: 0 }, [:keeper_on_target])
  options = Options { min_moves: 1, max_moves: 1, obstacle_percent: percent }
  walls = generate(pushing(), goal, options, 0).start.cells.count(tile => tile is :wall)
  expect (walls - 1600 * percent).abs() <= 800
}

test "a cell that a move hops over, whatever it is, is left for the fill" {
  var rules = Rules<Tile>.new(:floor, :wall)
  rules.add("hop", tiles().patch("@_.", "._@"))
  (obstacle_percent, picture) = each((0, "@.......o"), (100, "@#.#.#.#o"))
  options = Options { min_moves: 4, max_moves: 4, obstacle_percent }
  puzzle = generate(rules, tiles().goal("????????+"), options, each(0..3))
  expect drawn(puzzle.start) == picture
}

fn options_of(min_moves: Int, max_moves: Int, obstacle_percent: Int, breadth: Int) -> Options {
  Options { min_moves, max_moves, obstacle_percent, breadth }
}

test "an option outside its range panics as the Options is built" {
  expect options_of(5, 5, 100, 1).min_moves == 5

  (min_moves, max_moves, percent, breadth) =
    each((6, 5, 100, 1), (0, 5, 100, 1), (5, 5, 101, 1), (5, 5, 100, 0))
  sim.allow_panics(1)
  expect tasks.isolated(
    () => options_of(min_moves, max_moves, percent, breadth)
  ) fails tasks.StopReport { .. }
}

expect "{NoPuzzle { stuck: 1, too_easy: 2, unproved: 3 }}"
  == "no puzzle within max_attempts: 1 didn't grow to min_moves, 2 had a shortcut below min_moves, "
    + "and 3 reached max_boards before the search could rule out a shortcut; "
    + "raising max_boards may help"

expect "{NoPuzzle { stuck: 1, too_easy: 2, unproved: 0 }}"
  == "no puzzle within max_attempts: 1 didn't grow to min_moves, 2 had a shortcut below min_moves, "
    + "and 0 reached max_boards before the search could rule out a shortcut"

expect "{NoPuzzle { stuck: 1, too_easy: 2, unproved: 3, at_home: 4 }}"
  == "no puzzle within max_attempts: 1 didn't grow to min_moves, 2 had a shortcut below min_moves, "
    + "and 3 reached max_boards before the search could rule out a shortcut; "
    + "raising max_boards may help; 4 more left too few homes empty, so lowering min_away may help"
