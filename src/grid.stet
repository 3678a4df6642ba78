// Rectangles of cells, which serve as boards, pictures of moves and unfinished boards.

// A place on a grid, or the distance between two. (0, 0) is the top left, and y grows downward.
pub data Point { x: Int, y: Int }

pub fn Point.plus(self, other: Point) -> Point { Point { x: @x + other.x, y: @y + other.y } }

pub fn Point.minus(self, other: Point) -> Point { Point { x: @x - other.x, y: @y - other.y } }

pub fn sides_of(at: Point) -> [Point; 4] {
  Point { x, y } = at
  [Point { x: x + 1, y }, Point { x, y: y + 1 }, Point { x: x - 1, y }, Point { x, y: y - 1 }]
}

Point is Shown {
  fn text(self) -> Text { "({@x}, {@y})" }
}

// The cells are in reading order.
pub type Grid<T: Copy + Owned> {
  pub readonly width: Size,
  pub readonly height: Size,
  pub readonly cells: List<T>,
} where cells.size == width * height

Grid is Equal

// The row at this y isn't as long as the first.
pub data UnevenRow { y: Int }

UnevenRow is Shown {
  fn text(self) -> Text { "the row at y = {@y} isn't as long as the first" }
}

pub fn Grid.filled(width: Size, height: Size, cell: T) -> Grid<T> {
  Grid { width, height, cells: List.filled(width * height, cell) }
}

pub fn Grid.of_rows(rows: [List<T>]) -> Grid<T> fails UnevenRow {
  width = rows.first()?.size else 0
  var cells = List<T>()
  for y, row in rows {
    if row.size != width { fail UnevenRow { y } }
    cells.extend(row)
  }

  Grid { width, height: rows.size, cells }
}

pub fn Grid.has(self, at: Point) -> Bool { 0 <= at.x < @width and 0 <= at.y < @height }

// Returns where a point's cell is in `cells`, or none if it's off the grid.
pub fn Grid.index_of(self, at: Point) -> Size? {
  claim (result is not none) == @has(at)
  claim if result is some(index) { index < @cells.size and @point_of(index) == at }

  if @has(at) { at.y * @width + at.x } else { none }
}

pub fn Grid.point_of(self, index: Size) -> Point {
  require index < @cells.size

  Point { x: index % @width, y: index / @width }
}

pub fn Grid.get(self, at: Point) -> read T? { @cells[try @index_of(at)] }

pub fn Grid.put(edit self, at: Point, take cell: T) {
  require @has(at)
  claim @width == old @width and @height == old @height
  claim identical(@get(at), some(old cell))
  claim every other: Point { other == at or identical(@get(other), (old self).get(other)) }

  @cells[at.y * @width + at.x] = cell
}

// Returns the points whose cells pass a test, in reading order.
pub fn Grid.points_where(self, passes: pure fn(T) -> Bool) -> List<Point> {
  claim every at in result { @has(at) }
  claim every index, cell in @cells {
    if passes(cell) { result.has(@point_of(index)) }
  }

  var points = List<Point>()
  for index, cell in @cells {
    if passes(cell) { points.push(@point_of(index)) }
  }

  points
}

pub fn Grid.map<T: Copy + Owned, U: Copy + Owned>(self, convert: fn(T) -> U) -> Grid<U> {
  Grid { width: @width, height: @height, cells: @cells.map(convert) }
}

// Returns a line of symbols for each row, with no newline after the last.
pub fn Grid.draw(self, symbol_of: fn(T) -> Char) -> Text {
  var picture = ""
  for index, cell in @cells {
    if index > 0 and index % @width == 0 { picture.push('\n') }
    picture.push_char(symbol_of(cell))
  }

  picture
}
