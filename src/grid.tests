fn letters() -> Grid<Char> { Grid.of_rows(["abc".char_list(), "def".char_list()]) }

test "a point off one side doesn't wrap around to the next row" {
  (x, y) = each((3, 0), (-1, 1), (0, 2), (0, -1), (Int.max_value(), Int.max_value()))
  expect letters().get(Point { x, y }) is none
}

test "a cell is found where it was put" {
  var grid = letters()
  at = Point { x: 2, y: 1 }
  grid.put(at, 'é')
  expect grid.get(at) == 'é'
  expect grid.points_where(letter => letter == 'é') == [at]
  expect grid.draw(letter => letter) == "abc\ndeé"
}

expect Grid<Int>.of_rows([[1, 2], [3, 4], [5]]) fails UnevenRow { y: 2 }
expect Grid<Int>.of_rows([[1, 2], [3, 4, 5], [6]]) fails UnevenRow { y: 1 }
expect Grid<Char>.of_rows([]).draw(letter => letter) == ""
expect Grid.filled(2, 1, 3).map(n => n + 1) == Grid.filled(2, 1, 4)
