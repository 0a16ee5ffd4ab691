// Exact plane geometry, on whole numbers of any one unit. The plan's unit is the centimeter, and
// only coverage.stet has a finer one, which it keeps to itself.

pub data Point { x: Int, y: Int }
pub data Segment { from: Point, to: Point }

pub fn Point.nearest(x: F64, y: F64) -> Point { Point { x: rounded(x), y: rounded(y) } }

// Rounds a position in meters to the nearest centimeter.
pub fn Point.from_meters(x: F64, y: F64) -> Point { Point { x: centimeters(x), y: centimeters(y) } }

pub fn centimeters(meters: F64) -> Int { rounded(meters * 100.0) }

fn rounded(length: F64) -> Int {
  length.round().to_int() else panic("lengths are checked as the trial is read")
}

// Each side ends where the next starts, and the last where the first does.
pub spec fn is_closed(outline: [Segment]) -> Bool {
  every i in 0..outline.size {
    outline[i].to == outline[if i + 1 < outline.size { i + 1 } else { 0 }].from
  }
}

// Returns a polygon's sides. Side i starts at corner i.
pub fn sides(corners: [Point]) -> List<Segment> {
  claim is_closed(result)
  claim result.size == corners.size and every i, corner in corners { result[i].from == corner }

  List.filled_by(corners.size, i => Segment {
    from: corners[i],
    to: corners[(i + 1) % corners.size],
  })
}

// Returns the pieces of a line. Piece i starts at position i.
pub fn pieces(positions: [Point]) -> List<Segment> {
  require not positions.is_empty()
  claim result.size == positions.size - 1
  claim every i, piece in result { piece.from == positions[i] and piece.to == positions[i + 1] }

  List.filled_by(positions.size - 1, i => Segment { from: positions[i], to: positions[i + 1] })
}

pub fn Segment.length(self) -> Int { rounded(F64(@to.x - @from.x).hypot(F64(@to.y - @from.y))) }

pub fn Segment.scaled(self, x: Int, y: Int) -> Segment {
  Segment {
    from: Point { x: @from.x * x, y: @from.y * y },
    to: Point { x: @to.x * x, y: @to.y * y },
  }
}

// Positive if the point is to the left of the segment's line, negative to its right, and 0 on it.
pub fn Segment.turn_to(self, point: Point) -> Int {
  (@to.x - @from.x) * (point.y - @from.y) - (@to.y - @from.y) * (point.x - @from.x)
}

// Whether the segment crosses the level line just above y. So a corner that's exactly at y is
// counted for only one of the two sides that pass through it.
pub fn Segment.spans(self, y: Int) -> Bool { (@from.y <= y) != (@to.y <= y) }

pub fn Segment.x_at(self, y: Int, rounding: Round) -> Int {
  require @from.y != @to.y

  (low, high) = if @from.y < @to.y { (@from, @to) } else { (@to, @from) }
  shift = (high.x - low.x).mul_div(y - low.y, high.y - low.y, rounding)
  low.x + (shift else panic("positions are checked as the trial is read"))
}

fn Segment.has(self, point: Point) -> Bool {
  @turn_to(point) == 0
    and min(@from.x, @to.x) <= point.x <= max(@from.x, @to.x)
    and min(@from.y, @to.y) <= point.y <= max(@from.y, @to.y)
}

fn Segment.straddles_line_of(self, other: Segment) -> Bool {
  other.turn_to(@from).sign() * other.turn_to(@to).sign() < 0
}

// Segments that only touch don't cross.
pub fn Segment.crosses(self, other: Segment) -> Bool {
  @straddles_line_of(other) and other.straddles_line_of(self)
}

// Whether the outline bars the way from one end to the other. It may pass through the segment at a
// corner, so the way is tried a hair to the left and a hair to the right. Either will do.
pub fn Segment.is_barred_by(self, outline: [Segment]) -> Bool {
  [1, -1].all(hand => outline.any(side => {
    (@turn_to(side.from).sign() == hand) != (@turn_to(side.to).sign() == hand)
      and @straddles_line_of(side)
  }))
}

// Returns the positions of two sides that cross or touch anywhere but at a corner that joins them.
pub fn find_crossing(outline: [Segment]) -> (Int, Int)? {
  for i, side in outline {
    for j, other in outline {
      if i == j { continue }
      is_next = j == (i + 1) % outline.size
      if side.crosses(other) or (not is_next and side.has(other.from)) {
        return (min(i, j), max(i, j))
      }
    }
  }

  none
}

pub spec fn passes_right_of(side: Segment, x: Int, y: Int) -> Bool {
  (low, high) = if side.from.y < side.to.y { (side.from, side.to) } else { (side.to, side.from) }
  low.y <= y < high.y and (x - low.x) * (high.y - low.y) < (high.x - low.x) * (y - low.y)
}

// A point is inside an outline, such as the fence, if that passes to its right an odd number of
// times.
pub spec fn is_enclosed(outline: [Segment], x: Int, y: Int) -> Bool {
  outline.count(side => passes_right_of(side, x, y)) % 2 == 1
}

// Counts the sides to the point's right. A point on the outline may go either way.
pub fn goes_around(outline: [Segment], point: Point) -> Bool {
  claim result == is_enclosed(outline, point.x, point.y)

  crossings = outline.count(side => {
    side.spans(point.y) and side.turn_to(point).sign() == (side.to.y - side.from.y).sign()
  })

  crossings % 2 == 1
}
