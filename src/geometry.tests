fn outline(corners: [(Int, Int)]) -> List<Segment> {
  sides(corners.map(((x, y)) => Point { x, y }))
}

test "an outline may be concave, and may have a corner in a straight side" {
  expect find_crossing(outline([(0, 0), (9, 0), (0, 9)])) is none
  expect find_crossing(outline([(0, 0), (5, 0), (9, 0), (9, 9), (5, 2), (0, 9)])) is none
}

test "an outline may not cross, touch or retrace itself" {
  expect find_crossing(outline([(0, 0), (9, 9), (9, 0), (0, 9)])) == (0, 2)
  expect find_crossing(outline([(0, 0), (9, 0), (9, 9), (5, 0), (0, 9)])) == (0, 3)
  expect find_crossing(outline([(0, 0), (5, 0), (9, 0)])) is not none
  expect find_crossing(outline([(0, 0), (9, 0), (9, 0), (0, 9)])) is not none
}
