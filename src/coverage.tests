import vectors { Vec2 }
import ./samples
import ./surveys { Survey }

fn positions(pairs: [(F64, F64)]) -> List<Position> { pairs.map(((x, y)) => Vec2 { x, y }) }

fn rectangle(depth: F64) -> List<Position> { positions(samples.rectangle_corners(60.0, depth)) }

test "a corner that's as far from the area as that is wide is covered" {
  expect uncovered_corners(rectangle(45.0), rectangle(22.5)) == []
  expect uncovered_corners(rectangle(45.01), rectangle(22.5)) == [3, 4]
}

test "the two lengths are rounded to the centimeter, and not the positions" {
  // Both are 22.504 m.
  expect uncovered_corners(rectangle(45.008), rectangle(22.504)) == []

  // The area is 22.496 m wide, and the corners are 22.504 m and 22.505 m from it.
  expect uncovered_corners(rectangle(45.0), rectangle(22.496)) == []
  expect uncovered_corners(rectangle(45.001), rectangle(22.496)) == [3, 4]
}

test "a strip may run in any direction, and a distance is to the nearest side or spot" {
  hull = Hull.around(positions([(0.0, 0.0), (40.0, 0.0), (0.0, 30.0), (20.0, 15.0), (0.0, 0.0)]))
  expect hull.width() == 2400

  places = positions([(5.0, 5.0), (20.0, 15.0), (40.0, 30.0), (-3.0, -4.0), (100.0, 0.0)])
  expect places.map(place => hull.distance_to(place)) == [0, 0, 2400, 500, 6000]
}

test "spots outside the field count" {
  around = positions([(-200.0, -100.0), (260.0, -100.0), (30.0, 300.0)])
  expect uncovered_corners(rectangle(45.0), around) == []
}

test "lengths of up to 20 km are exact, at the largest coordinates" {
  origin: Position = Vec2 { x: 9_990_000.0, y: -9_990_000.0 }
  spots = positions([(-6000.0, -8000.0), (6000.0, 8000.0), (8000.0, -6000.0)])
  hull = Hull.around(spots.map(spot => origin + spot))
  expect hull.width() == 1_000_000
  expect hull.distance_to(origin + Vec2 { x: -8000.0, y: 6000.0 }) == 1_000_000

  small = Hull.around(positions([(10_000.0, 0.0), (9999.0, 1.0), (9999.0, -1.0)]))
  expect small.distance_to(Vec2 { x: -10_000.0, y: 0.0 }) == 1_999_900
}

test "widths and distances are the slow model's" (survey: Survey) {
  spots = survey.spots()
  if survey.trial().terrain() is none { return }
  hull = Hull.around(spots.map(surveys.position_of))
  expect F64(hull.width()) == surveys.nearest_centimeter(surveys.width_of(spots))
  for place in survey.corners() + spots {
    expect F64(hull.distance_to(surveys.position_of(place)))
      == surveys.nearest_centimeter(surveys.distance_from(spots, place))
  }
}
