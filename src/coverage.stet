// Which of the field's corners are too far from the spot heights, and which spots from the field.
//
// The geometry is exact, so that rounding can't let one more spot uncover a corner. Its Points are
// in hundredths of a millimeter, since it's the lengths that are to be rounded to the centimeter,
// and not the positions. That's about as fine as keeps the square of 20 km inside an Int.
import ./geometry { Point, Segment }
import ./terrain { Position }

const units_per_centimeter = 1000
const max_outside_fence = 10_000  // centimeters
const min_width = 50              // centimeters

// Such spots say nothing about the slope across them. One more spot can only widen their area.
pub fn are_in_line(spots: [Position]) -> Bool {
  sides = hull_sides(spots)
  sides.size < 3 or Hull { sides }.width() < min_width
}

// A corner is uncovered if it's farther from the surveyed area than that area is wide.
// Returns the corners' numbers, from 1. The spots mustn't be in one line.
pub fn uncovered_corners(corners: [Position], spots: [Position]) -> List<Int> {
  spec surveyed = Hull.around(spots)
  claim every at, corner in corners {
    result.has(at + 1) == (surveyed.distance_to(corner) > surveyed.width())
  }

  // Only corners are named, each once, in their order.
  claim every number in result { 1 <= number <= corners.size }
  claim every i in 1..result.size { result[i - 1] < result[i] }

  hull = Hull.around(spots)
  width = hull.width()
  var numbers = List<Int>()
  for at, corner in corners {
    if hull.distance_to(corner) > width { numbers.push(at + 1) }
  }

  numbers
}

// Returns the number, from 1, of the first spot that's too far outside the fence to tell of the
// field.
pub fn first_distant_spot(corners: [Position], spots: [Position]) -> Int? {
  fence = geometry.sides(corners.map(to_fine_point))
  spots.find_where(spot => is_distant(fence, to_fine_point(spot))).map(at => at + 1)
}

fn is_distant(fence: [Segment], point: Point) -> Bool {
  not geometry.goes_around(fence, point) and fence.all(side => {
    root_in_centimeters(squared_distance_to_side(side, point)) > max_outside_fence
  })
}

// The surveyed area, which is the spots' convex hull. Its sides run counterclockwise, and no two
// are in line.
type Hull { sides: List<Segment> } where sides.size >= 3

fn Hull.around(spots: [Position]) -> Hull { Hull { sides: hull_sides(spots) } }

fn hull_sides(spots: [Position]) -> List<Segment> {
  points = spots.map(to_fine_point).sorted_by(point => (point.x, point.y))
  geometry.sides(half_hull(points) + half_hull(points.reversed()))
}

// Pulls a string from the first of the sorted points to the last, with the others on its left.
// Returns the first, and those at which it bends.
fn half_hull(points: [Point]) -> List<Point> {
  var bends = List<Point>()
  for point in points {
    while bends.last_items(2) is [from, to] and Segment { from, to }.turn_to(point) <= 0 {
      _ = bends.pop()
    }

    bends.push(point)
  }

  _ = bends.pop()
  bends
}

// To the nearest centimeter. The narrowest strip lies along a side, and reaches to the point that's
// farthest from it. That point moves on around the hull as the side does.
fn Hull.width(self) -> Int {
  var narrowest = Int.max_value(), opposite = 1
  for side in @sides {
    while side.turn_to(@sides[opposite].to) > side.turn_to(@sides[opposite].from) {
      opposite = (opposite + 1) % @sides.size
    }

    narrowest = min(narrowest, squared_distance_to_line(side, @sides[opposite].from))
  }

  root_in_centimeters(narrowest)
}

// To the nearest centimeter. No side faces a position that's in the hull.
fn Hull.distance_to(self, position: Position) -> Int {
  point = to_fine_point(position)
  facing = @sides.filter(side => side.turn_to(point) < 0)
  nearest = facing.map(side => squared_distance_to_side(side, point)).min() else return 0
  root_in_centimeters(nearest)
}

fn squared_distance_to_side(side: Segment, point: Point) -> Int {
  if dot_from(side.from, side.to, point) <= 0 { return dot_from(side.from, point, point) }
  if dot_from(side.to, side.from, point) <= 0 { return dot_from(side.to, point, point) }
  squared_distance_to_line(side, point)
}

// Dropping the fraction can't change which centimeter the root is nearest to.
fn squared_distance_to_line(side: Segment, point: Point) -> Int {
  turn = side.turn_to(point)
  turn.mul_div(turn, dot_from(side.from, side.to, side.to), :floor)
    else panic("positions are checked as the trial is read")
}

// The dot product of the ways from the origin to a and to b.
fn dot_from(origin: Point, a: Point, b: Point) -> Int {
  (a.x - origin.x) * (b.x - origin.x) + (a.y - origin.y) * (b.y - origin.y)
}

// Half a centimeter rounds up.
fn root_in_centimeters(squared: Int) -> Int {
  spec below = (2 * result - 1) * units_per_centimeter / 2
  spec above = (2 * result + 1) * units_per_centimeter / 2
  claim (result == 0 or below * below <= squared) and squared < above * above

  (squared.isqrt() + units_per_centimeter / 2) / units_per_centimeter
}

// Scaling by 100,000 in one step would round a few positions the other way.
fn to_fine_point(position: Position) -> Point {
  units = position.scale(F64(units_per_centimeter)).scale(100.0)
  Point.nearest(units.x, units.y)
}
