import vectors { Vec2 }
import ./samples { area_in_centimeters, ground_in_centimeters, jagged, line_in_centimeters }

const square: List<(Int, Int)> = [(0, 0), (100, 0), (100, 100), (0, 100)]

fn plot_at(left: Int, bottom: Int) -> Rect {
  Rect { left, bottom, right: left + 40, top: bottom + 20 }
}

test "a plot may touch the fence, but not cross it or lie outside" {
  field = ground_in_centimeters(square, [])
  expect field.is_clear(plot_at(0, 0)) and field.is_clear(plot_at(60, 80))
  expect not field.is_clear(each(plot_at(-1, 0), plot_at(0, -1), plot_at(61, 80), plot_at(60, 81)))
  expect not field.is_clear(each(plot_at(100, 0), plot_at(-40, 0), plot_at(0, 100)))
}

test "a gully interrupts a plot whose four corners are all in the field" {
  field = ground_in_centimeters(
    [(0, 0), (100, 0), (100, 100), (11, 100), (10, 30), (9, 100), (0, 100)],
    [],
  )
  expect field.is_clear(plot_at(0, 10))
  expect not field.is_clear(each(plot_at(0, 11), plot_at(0, 50)))
}

test "a shade tree interrupts a plot from inside it, or by reaching over its edge" {
  plot = plot_at(30, 30)
  expect not ground_in_centimeters(square, [(50, 40, 1)]).is_clear(plot)
  expect not ground_in_centimeters(square, [(50, 54, 5)]).is_clear(plot)
  expect ground_in_centimeters(square, [(50, 55, 5)]).is_clear(plot)
  expect ground_in_centimeters(square, [(73, 54, 5)]).is_clear(plot)
  expect not ground_in_centimeters(square, [(72, 54, 5)]).is_clear(plot)
}

type Near = Int where -5 <= it <= 110

test "in a diamond, a plot is clear just when all its corners are in it" (x: Near, y: Near) {
  corners = [(50, 0), (100, 50), (50, 100), (0, 50)]
  field = ground_in_centimeters(each(corners.map(corner => corner), corners.reversed()), [])
  is_inside = [x, x + 40].all(east => {
    [y, y + 20].all(north => (east - 50).abs() + (north - 50).abs() <= 50)
  })

  expect field.is_clear(plot_at(x, y)) == is_inside
  expect field.bounds() == Rect { left: 0, bottom: 0, right: 100, top: 100 }
}

// Cuts the outline back to each of the plot's edges in turn, and returns the area that's left.
fn area_in_field(corners: [(Int, Int)], plot: Rect) -> F64 {
  var outline = corners.map(((x, y)) => Vec2 { x: F64(x), y: F64(y) })
  edges = [(1, 0, plot.left), (-1, 0, -plot.right), (0, 1, plot.bottom), (0, -1, -plot.top)]
  for (x, y, edge) in edges {
    inward = Vec2 { x: F64(x), y: F64(y) }
    var kept = List<Vec2<F64>>()
    for at, from in outline {
      to = outline[(at + 1) % outline.size]
      (start, end) = (from.dot(inward) - F64(edge), to.dot(inward) - F64(edge))
      if start >= 0.0 { kept.push(from) }
      if (start >= 0.0) != (end >= 0.0) { kept.push(from.mix(to, start / (start - end))) }
    }

    outline = kept
  }

  var twice_area = 0.0
  for at, from in outline { twice_area += from.cross(outline[(at + 1) % outline.size]) }
  twice_area.abs() / 2.0
}

type Short = Int where 1 <= it <= 6
type Extent = Int where 2 <= it <= 4

// The field is tiny, so that the fence often just touches a plot's edge or corner.
test "in a jagged field, a plot is clear just when all its area is in the field" (
  reaches: [Short; 8],
  width: Extent,
  depth: Extent,
  is_clockwise: Bool,
) {
  var corners = jagged(reaches)
  if is_clockwise { corners.reverse() }
  field = ground_in_centimeters(corners, [])
  for left in -8..=6 {
    for bottom in -8..=6 {
      plot = Rect { left, bottom, right: left + width, top: bottom + depth }
      expect field.is_clear(plot) == (area_in_field(corners, plot) > F64(width * depth) - 1e-6)
    }
  }
}

test "a side with no length interrupts a plot that it's in" {
  dot = Segment { from: Point { x: 20, y: 10 }, to: Point { x: 20, y: 10 } }
  expect cuts_through(dot, plot_at(0, 0)) and not cuts_through(dot, plot_at(20, 0))
}

fn open_ground_with(obstacle: Obstacle) -> Ground {
  field = ground_in_centimeters([(-999, -999), (999, -999), (999, 999), (-999, 999)], [])
  Ground { ..field, obstacles: [obstacle] }
}

test "an obstacle interrupts a plot that it would fit inside, or that it holds whole" {
  obstacle = each(
    area_in_centimeters([(5, 5), (7, 5), (5, 7)]),
    area_in_centimeters([(0, 0), (40, 0), (40, 20), (0, 20)]),
    area_in_centimeters([(-100, -10), (200, -10), (20, 200)]),
    line_in_centimeters([(8, 8), (9, 8)], 10),
    line_in_centimeters([(8, 8), (8, 8)], 10),
    line_in_centimeters([(-500, -30), (500, -30)], 200),
  )

  expect not open_ground_with(obstacle).is_clear(plot_at(0, 0))
}

test "a plot may touch a line's side or its round end, and half a centimeter counts" {
  positions = each([(45, -90), (45, 90)], [(43, 24), (90, 50)], [(-11, 2), (5, -10)])
  expect open_ground_with(line_in_centimeters(positions, 10)).is_clear(plot_at(0, 0))
  expect not open_ground_with(line_in_centimeters(positions, 11)).is_clear(plot_at(0, 0))
}

test "a plot is clear of a jagged area just when none of its area is in it" (
  reaches: [Short; 8],
  size: (Extent, Extent),
  is_clockwise: Bool,
) {
  var corners = jagged(reaches)
  if is_clockwise { corners.reverse() }
  field = open_ground_with(area_in_centimeters(corners))
  for left in -9..=7 {
    for bottom in -9..=7 {
      plot = Rect { left, bottom, right: left + size.0, top: bottom + size.1 }
      expect field.is_clear(plot) == (area_in_field(corners, plot) < 1e-6)
    }
  }
}

fn distance_from(plot: Rect, at: Vec2<F64>) -> F64 {
  (at.x - at.x.clamp(F64(plot.left), F64(plot.right))).hypot(
    at.y - at.y.clamp(F64(plot.bottom), F64(plot.top))
  )
}

// Closes in on the piece's nearest point, by dropping the farther third each time.
fn distance_to_piece(plot: Rect, from: (Int, Int), to: (Int, Int)) -> F64 {
  var start = Vec2 { x: F64(from.0), y: F64(from.1) }, end = Vec2 { x: F64(to.0), y: F64(to.1) }
  for _ in 0..70 {
    (first, second) = (start.mix(end, 1.0 / 3.0), start.mix(end, 2.0 / 3.0))
    if distance_from(plot, first) < distance_from(plot, second) {
      end = second
    } else {
      start = first
    }
  }

  distance_from(plot, start)
}

type Close = Int where -30 <= it <= 30
type Width = Int where 10 <= it <= 25

test "a plot is clear of a bent line just when it's half the width away" (
  bends: [(Close, Close); 3],
  width: Width,
  size: (Extent, Extent),
  bottom: Close,
) {
  positions = bends.map(((x, y)) => (Int(x), Int(y)))
  field = open_ground_with(line_in_centimeters(positions, width))
  for left in -60..=45 {
    plot = Rect { left, bottom, right: left + size.0 * size.0, top: bottom + size.1 * size.1 }
    expect field.is_clear(plot) == [0, 1].all(i => {
      distance_to_piece(plot, positions[i], positions[i + 1]) > F64(width) / 2.0 - 1e-8
    })
  }
}
