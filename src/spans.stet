// What the fence, a shade tree or an obstacle blocks of the level strip between `bottom` and `top`,
// rounded outward. One that only touches the strip blocks nothing.
import ./geometry { Point, Segment }
import ./ground { Circle }
import ./obstacle { Shape }

pub data Span { left: Int, right: Int }

pub fn blocked_by_side(side: Segment, bottom: Int, top: Int) -> Span? {
  low = min(side.from.y, side.to.y)
  high = max(side.from.y, side.to.y)
  if high <= bottom or low >= top { return none }
  if low == high {
    return Span { left: min(side.from.x, side.to.x), right: max(side.from.x, side.to.x) }
  }

  enters = max(low, bottom)
  leaves = min(high, top)
  Span {
    left: min(side.x_at(enters, :floor), side.x_at(leaves, :floor)),
    right: max(side.x_at(enters, :ceiling), side.x_at(leaves, :ceiling)),
  }
}

pub fn blocked_by_tree(tree: Circle, bottom: Int, top: Int) -> Span? {
  gap = max(0, max(bottom - tree.center.y, tree.center.y - top))
  if gap >= tree.radius { return none }
  reach = (tree.radius * tree.radius - gap * gap - 1).isqrt() + 1  // The square root, rounded up.
  Span { left: tree.center.x - reach, right: tree.center.x + reach }
}

// The spans may overlap, and are in no order.
pub fn blocked_by_obstacle(shape: Shape, bottom: Int, top: Int) -> List<Span> {
  match shape {
    :line(pieces, width) => pieces.filter_map(piece => blocked_by_piece(piece, width, bottom, top))
    :area(sides) => {
      sides.filter_map(side => blocked_by_side(side, bottom, top)) + enclosed_above(sides, bottom)
    }
  }
}

// Returns each unbroken stretch in which the level y runs inside an obstacle, from the left, to the
// nearest centimeter.
pub fn inside_obstacle(shape: Shape, y: Int) -> List<Span> {
  joined(match shape {
    :line(pieces, width) => pieces.filter_map(piece => inside_piece(piece, width, y))
    :area(sides) => inside_area(sides, y)
  })
}

// Joins spans that meet, from the left, and leaves out those with no length.
pub fn joined(parts: [Span]) -> List<Span> {
  var stretches = List<Span>()
  for part in parts.sorted_by(part => part.left) {
    if edit stretches.last() is some(last) and part.left <= last.right {
      last.right = max(last.right, part.right)
    } else if part.left < part.right {
      stretches.push(part)
    }
  }

  stretches
}

// It's none if they only meet at a point.
pub fn Span.shared_with(self, other: Span) -> Span? {
  (left, right) = (max(@left, other.left), min(@right, other.right))
  if left < right { Span { left, right } } else { none }
}

// Rounding outward to half a centimeter, and then inward to a whole one, gives the nearest.
fn inside_piece(piece: Segment, width: Int, y: Int) -> Span? {
  halves = try blocked_by_piece(piece.scaled(2, 2), 2 * width, 2 * y, 2 * y)
  Span { left: halves.left.ceil_div(2), right: halves.right.floor_div(2) }
}

// The area has to be on both sides of the level. Turning it over shows what's just below.
fn inside_area(sides: [Segment], y: Int) -> List<Span> {
  below = enclosed_above(sides.map(side => side.scaled(1, -1)), -y)
  enclosed_above(sides, y).flat_map(above => below.filter_map(span => span.shared_with(above)))
}

// Returns what an outline encloses just above a level, from the left, to the nearest centimeter.
fn enclosed_above(outline: [Segment], y: Int) -> List<Span> {
  ends = outline.filter(side => side.spans(y)).map(side => side.x_at(y, :half_even)).sorted()
  List.filled_by(ends.size / 2, i => Span { left: ends[2 * i], right: ends[2 * i + 1] })
}

// A piece's ground is convex. Within the strip, it reaches farthest on one of its round ends, or
// where a straight edge leaves the strip.
fn blocked_by_piece(piece: Segment, width: Int, bottom: Int, top: Int) -> Span? {
  gap = max(bottom - max(piece.from.y, piece.to.y), min(piece.from.y, piece.to.y) - top)
  if 2 * gap >= width { return none }

  ends = covering(
    blocked_by_end(piece.from, width, bottom, top),
    blocked_by_end(piece.to, width, bottom, top),
  )
  if piece.from.y == piece.to.y { return ends }
  covering(ends, covering(beside_piece(piece, width, bottom), beside_piece(piece, width, top)))
}

fn covering(first: Span?, second: Span?) -> Span? {
  (some(a), some(b)) = (first, second) else return first else second
  Span { left: min(a.left, b.left), right: max(a.right, b.right) }
}

// Unlike a shade tree's radius, half of the width needn't be whole.
fn blocked_by_end(end: Point, width: Int, bottom: Int, top: Int) -> Span? {
  gap = max(0, max(bottom - end.y, end.y - top))
  if 2 * gap >= width { return none }
  reach = (width * width - 4 * gap * gap - 1).isqrt() / 2 + 1
  Span { left: end.x - reach, right: end.x + reach }
}

// What a piece that isn't level takes of the level y, leaving out its round ends.
fn beside_piece(piece: Segment, width: Int, y: Int) -> Span? {
  (run, rise, up) = (piece.to.x - piece.from.x, piece.to.y - piece.from.y, y - piece.from.y)
  squared_length = run * run + rise * rise

  // Distances along and across the piece are multiplied by its length.
  half_width = root_below(i128(width * width) * squared_length) / 2
  along = try solve(run, rise * up, 0, squared_length)
  across = try solve(-rise, run * up, -half_width, half_width)
  (first, last) = (max(along.left, across.left), min(along.right, across.right))
  if first > last { return none }
  Span { left: piece.from.x + first - 1, right: piece.from.x + last + 1 }
}

// Returns the first and last whole x for which low <= slope * x + start <= high.
fn solve(slope: Int, start: Int, low: Int, high: Int) -> Span? {
  if slope == 0 {
    return if low <= start <= high {
      Span { left: Int.min_value(), right: Int.max_value() }
    } else {
      none
    }
  }

  (first, last) = if slope > 0 { (low - start, high - start) } else { (start - high, start - low) }
  Span { left: first.ceil_div(slope.abs()), right: last.floor_div(slope.abs()) }
}

// Returns the greatest number whose square is less. A float's root is off by far less than 1.
fn root_below(square: i128) -> Int {
  nearest =
    F64(square).sqrt().round().to_int() else panic("positions are checked as the trial is read")
  if i128(nearest) * nearest < square { nearest } else { nearest - 1 }
}
