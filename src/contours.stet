// Traces contour lines over the field. Heights are in centimeters.
import ./geometry { Point, Segment }
import ./ground { Ground }

const cells_across = 150  // the field's longer way
const most_intervals = 16

pub data Contour { height: Int, pieces: List<Segment> }

data Sample { at: Point, height: F64 }

// Returns the contours from the lowest. `height_at` answers in meters.
pub fn trace_over(ground: Ground, height_at: fn(Point) -> F64) -> List<Contour> {
  bounds = ground.bounds()
  (width, depth) = (bounds.right - bounds.left, bounds.top - bounds.bottom)
  cell = max(width, depth).ceil_div(cells_across)
  grid = List.filled_by(depth.ceil_div(cell) + 1, row => {
    List.filled_by(width.ceil_div(cell) + 1, column => {
      at = Point { x: bounds.left + column * cell, y: bounds.bottom + row * cell }

      // Rounding to a tenth of a millimeter keeps noise from drawing contours on flat ground.
      Sample { at, height: (height_at(at) * 10_000.0).round() / 100.0 }
    })
  })

  var triangles = List<[Sample; 3]>(), heights = List<F64>()
  for row in 1..grid.size {
    for column in 1..grid[row].size {
      (low, high) = (grid[row - 1][column - 1], grid[row][column])
      if not ground.encloses(Point { x: low.at.x + cell / 2, y: low.at.y + cell / 2 }) { continue }
      triangles.push([low, grid[row - 1][column], high])
      triangles.push([low, grid[row][column - 1], high])
      heights.push(low.height)
    }
  }

  contours = levels(heights).map(height => {
    Contour { height, pieces: triangles.filter_map(triangle => cut(triangle, F64(height))) }
  })

  contours.filter(contour => not contour.pieces.is_empty())
}

// Returns round heights that span these, at an interval of 1, 2 or 5 times a power of ten.
fn levels(heights: [F64]) -> List<Int> {
  low = whole(heights.min() else return [])
  high = whole(heights.max() else return [])
  var power = 10
  loop {
    for interval in [power, 2 * power, 5 * power] {
      if high - low > interval * most_intervals { continue }
      first = low.floor_div(interval) + 1
      return List.filled_by(high.floor_div(interval) - first + 1, i => (first + i) * interval)
    }

    power *= 10
  }
}

fn whole(number: F64) -> Int {
  number.round().to_int() else panic("heights and places are finite")
}

fn cut(triangle: [Sample; 3], height: F64) -> Segment? {
  var ends = List<Point>()
  for at, from in triangle {
    to = triangle[(at + 1) % 3]
    if (from.height < height) == (to.height < height) { continue }
    share = (height - from.height) / (to.height - from.height)
    ends.push(Point {
      x: from.at.x + whole(F64(to.at.x - from.at.x) * share),
      y: from.at.y + whole(F64(to.at.y - from.at.y) * share),
    })
  }

  [from, to] = ends else return none
  Segment { from, to }
}
