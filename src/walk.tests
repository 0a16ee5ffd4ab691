import ./samples { ground_in_centimeters }

// Returns the walk through plots of two trees a row, with a tree at each whole x and y.
fn walk_of(corners: [(Int, Int)], rows: Int, fence: [Segment] = []) -> List<(Int, Int)> {
  pattern = Pattern { rows, trees_per_row: 2, border: 0, in_row: 1, between_rows: 1 }
  plots =
    corners.map(((left, bottom)) => Rect { left, bottom, right: left + 2, top: bottom + rows })
  tag_trees(plots, pattern, fence).map(tag => (tag.at.x, tag.at.y))
}

test "the worker goes out along one row and back along the next" {
  expect walk_of([(5, 0), (0, 0)], 2)
    == [(0, 0), (1, 0), (5, 0), (6, 0), (6, 1), (5, 1), (1, 1), (0, 1)]
}

test "the worker keeps going the same way if the next row starts ahead" {
  expect walk_of([(0, 0), (4, 1), (2, 2)], 1) == [(0, 0), (1, 0), (4, 1), (5, 1), (3, 2), (2, 2)]
}

test "the worker finishes one side of a gully, and goes around its head to the other" {
  gully = [(4, -1), (4, 5), (7, 5), (7, -1)]
  field = ground_in_centimeters([(-1, -1)] + gully + [(12, -1), (12, 12), (-1, 12)], [])
  order = walk_of([(0, 0), (9, 0), (0, 2), (9, 2), (0, 8), (9, 8)], 1, field.fence)
  expect order[..6] == [(0, 0), (1, 0), (1, 2), (0, 2), (0, 8), (1, 8)]
  expect order[6..] == [(9, 8), (10, 8), (10, 0), (9, 0), (9, 2), (10, 2)]
}

test "with no row in sight, the worker still reaches them all" {
  field =
    ground_in_centimeters([(-1, -1), (4, -1), (5, 9), (7, -1), (12, -1), (12, 12), (-1, 12)], [])
  expect walk_of([(0, 0), (9, 0)], 2, field.fence)
    == [(0, 0), (1, 0), (1, 1), (0, 1), (9, 0), (10, 0), (10, 1), (9, 1)]
}

test "a corner that's exactly on the worker's way doesn't open a gully" {
  (near, far) = (each(-1..5), each(-1..5))
  plots = [(0, 0), (9, 0), (0, 2), (9, 2), (0, 8), (9, 8)]
  (before, after) = ([(-1, -2), (4, -2)], [(7, -2), (12, -2), (12, 12), (-1, 12)])
  plain = ground_in_centimeters(before + [(4, 5), (7, 5)] + after, [])
  surveyed = ground_in_centimeters(before + [(4, near), (4, 5), (7, 5), (7, far)] + after, [])
  expect walk_of(plots, 1, surveyed.fence) == walk_of(plots, 1, plain.fence)
}

test "a row goes on past a gully that only reaches it" {
  head = List.filled_by(each(1, 2), i => (5 + i, 0))
  side = each(-1, 1)
  outline = [(-1, -3), (4, -3)] + head + [(7, -3), (12, -3), (12, 3), (-1, 3)]
  field = ground_in_centimeters(outline.map(((x, y)) => (x, y * side)), [])
  expect walk_of([(0, 0), (9, 0), (0, 1)], 1, field.fence)[..4] == [(0, 0), (1, 0), (9, 0), (10, 0)]
}
