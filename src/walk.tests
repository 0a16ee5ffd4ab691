// Returns the walk through plots of two trees a row, with a tree at each whole x and y.
fn route(corners: [(Int, Int)], rows: Int) -> List<(Int, Int)> {
  pattern = Pattern { rows, trees_per_row: 2, border: 0, in_row: 1, between_rows: 1 }
  plots =
    corners.map(((left, bottom)) => Rect { left, bottom, right: left + 2, top: bottom + rows })
  tag_trees(plots, pattern).map(tag => (tag.at.x, tag.at.y))
}

test "the worker goes out along one row and back along the next" {
  expect route([(5, 0), (0, 0)], 2)
    == [(0, 0), (1, 0), (5, 0), (6, 0), (6, 1), (5, 1), (1, 1), (0, 1)]
}

test "the worker keeps going the same way if the next row starts ahead" {
  expect route([(0, 0), (4, 1), (2, 2)], 1) == [(0, 0), (1, 0), (4, 1), (5, 1), (3, 2), (2, 2)]
}
