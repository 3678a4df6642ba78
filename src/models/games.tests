// The two sample games, played directly on their pictures. This uses none of the package's code.

pub type Game = pushing | sliding

pub type Rows = List<List<Char>>

// Beyond the edge is all wall.
pub fn symbol_at(rows: Rows, x: Int, y: Int) -> Char {
  if 0 <= y < rows.size and 0 <= x < rows[y].size { rows[y][x] } else { '#' }
}

fn is_open(rows: Rows, x: Int, y: Int) -> Bool { symbol_at(rows, x, y) is '.' | 'o' }

fn shift(edit rows: Rows, x: Int, y: Int, dx: Int, dy: Int) {
  is_crate = rows[y][x] is '$' | '*'
  rows[y][x] = if rows[y][x] is '+' | '*' { 'o' } else { '.' }
  rows[y + dy][x + dx] = match (is_crate, rows[y + dy][x + dx] == 'o') {
    (true, true) => '*'
    (true, false) => '$'
    (false, true) => '+'
    (false, false) => '@'
  }
}

fn moved(game: Game, before: Rows, dx: Int, dy: Int) -> Rows {
  var rows = copy before
  var y = rows.find_where(row => row.has('@') or row.has('+')) else panic("there's a keeper")
  var x = rows[y].find_where(symbol => symbol is '@' | '+') else panic("there's a keeper")
  if game is :pushing
      and symbol_at(rows, x + dx, y + dy) is '$' | '*'
      and is_open(rows, x + 2 * dx, y + 2 * dy) {
    shift(edit rows, x + dx, y + dy, dx, dy)
  }

  while is_open(rows, x + dx, y + dy) {
    shift(edit rows, x, y, dx, dy)
    if game is :pushing { break }
    x += dx
    y += dy
  }

  rows
}

fn is_won(game: Game, rows: Rows) -> Bool {
  match game {
    :pushing => not rows.any(row => row.has('o') or row.has('+'))
    :sliding => rows.any(row => row.has('+'))
  }
}

// Returns how many moves it takes to reach each position, nearest first. It stops at a win.
fn distances_from(game: Game, picture: Str) -> Map<Rows, Int> {
  var distances = Map<Rows, Int>(), next = 0
  distances[picture.lines().map(line => line.char_list())] = 0
  while next < distances.size {
    rows = copy distances.key_at(next)
    distance = distances[rows]
    if is_won(game, rows) { break }
    for (dx, dy) in [(1, 0), (0, 1), (-1, 0), (0, -1)] {
      _ = distances.get_or_insert(moved(game, rows, dx, dy), distance + 1)
    }

    next += 1
  }

  distances
}

pub fn fewest_moves(game: Game, picture: Str) -> Int? {
  distances_from(game, picture).entry_list().first_where(entry => is_won(game, entry.key))?.value
}

// `moves` mustn't be more than it takes to win.
pub fn positions_within(game: Game, picture: Str, moves: Int) -> Int {
  distances_from(game, picture).count((_, distance) => distance <= moves)
}

// Returns the least that it costs to reach each position of the pushing game, without passing a
// win. It lowers costs in no special order, until none can be lowered.
fn costs_from(picture: Str, walk: Int, push: Int) -> Map<Rows, Int> {
  start = picture.lines().map(line => line.char_list())
  var costs = Map.of_pairs([(start, 0)]), lowered = Deque<Rows>()
  lowered.push_back(start)
  while lowered.pop_front() is some(rows) {
    if is_won(:pushing, rows) { continue }
    for (dx, dy) in [(1, 0), (0, 1), (-1, 0), (0, -1)] {
      next = moved(:pushing, rows, dx, dy)
      cost = costs[rows] + if crates_of(next) == crates_of(rows) { walk } else { push }
      if costs.get(next) is some(known) and known <= cost { continue }
      costs[next] = cost
      lowered.push_back(next)
    }
  }

  costs
}

fn crates_of(rows: Rows) -> List<Bool> {
  rows.flat_map(row => row.map(symbol => symbol is '$' | '*'))
}

pub fn least_cost(picture: Str, walk: Int, push: Int) -> Int? {
  costs_from(picture, walk, push).filter((rows, _) => is_won(:pushing, rows)).values().min()
}

// `most` has to be less than it costs to win.
pub fn positions_costing(picture: Str, walk: Int, push: Int, most: Int) -> Int {
  costs_from(picture, walk, push).count((_, cost) => cost <= most)
}

// Whether a push could have been the last move, from anywhere that the keeper can walk to.
pub fn could_follow_a_push(picture: Str) -> Bool {
  rows = picture.replace("@", ".").lines().map(line => line.char_list())
  keeper = picture.replace("\n", "").find('@') else panic("there's a keeper")
  var reached = Set.of([(keeper % rows[0].size, keeper / rows[0].size)]), next = 0
  while next < reached.size {
    (x, y) = reached.key_at(next)
    for (dx, dy) in [(1, 0), (0, 1), (-1, 0), (0, -1)] {
      if not is_open(rows, x + dx, y + dy) { continue }
      if symbol_at(rows, x - dx, y - dy) == '*' { return true }
      reached.add((x + dx, y + dy))
    }

    next += 1
  }

  false
}
