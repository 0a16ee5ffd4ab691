// Why a plot that passes the test for the fence is wholly in the field.
part of ground

// `turn_to`, for a point that's given in units of 1 / `scale` cm.
spec fn turn(side: Segment, x: Int, y: Int, scale: Int) -> Int {
  (side.to.x - side.from.x) * (y - side.from.y * scale)
    - (side.to.y - side.from.y) * (x - side.from.x * scale)
}

// No corner of the plot is on the other hand of the side's line. A hand is 1 or -1.
spec fn is_on_hand(plot: Rect, side: Segment, hand: Int) -> Bool {
  side.from != side.to
    and hand * turn(side, plot.left, plot.bottom, 1) >= 0
    and hand * turn(side, plot.right, plot.bottom, 1) >= 0
    and hand * turn(side, plot.right, plot.top, 1) >= 0
    and hand * turn(side, plot.left, plot.top, 1) >= 0
}

spec fn misses(side: Segment, plot: Rect) -> Bool {
  max(side.from.x, side.to.x) <= plot.left
    or min(side.from.x, side.to.x) >= plot.right
    or max(side.from.y, side.to.y) <= plot.bottom
    or min(side.from.y, side.to.y) >= plot.top
    or is_on_hand(plot, side, 1)
    or is_on_hand(plot, side, -1)
}

// If the corners keep to one hand, all that's between them is strictly on that hand.
proof fn inside_keeps_hand(side: Segment, plot: Rect, x: Int, y: Int, scale: Int) {
  require scale > 0, plot.left * scale < x < plot.right * scale
  require plot.bottom * scale < y < plot.top * scale
  claim if is_on_hand(plot, side, 1) { turn(side, x, y, scale) > 0 }
  claim if is_on_hand(plot, side, -1) { turn(side, x, y, scale) < 0 }

  past_corner(side, plot.left, plot.bottom, x, y, scale)
  past_corner(side, plot.right, plot.bottom, x, y, scale)
  past_corner(side, plot.right, plot.top, x, y, scale)
  past_corner(side, plot.left, plot.top, x, y, scale)
}

proof fn past_corner(side: Segment, corner_x: Int, corner_y: Int, x: Int, y: Int, scale: Int) {
  require scale > 0

  spec at_corner = turn(side, corner_x, corner_y, 1)
  spec gain = (side.to.x - side.from.x) * (y - corner_y * scale)
    - (side.to.y - side.from.y) * (x - corner_x * scale)
  claim if at_corner >= 0 { turn(side, x, y, scale) >= gain }
  claim if at_corner <= 0 { turn(side, x, y, scale) <= gain }
}

proof fn never_enters(side: Segment, plot: Rect, part: Int, whole: Int) {
  require misses(side, plot)
  claim not enters_at(side, plot, part, whole)

  if enters_at(side, plot, part, whole) {
    x = side.from.x * whole + (side.to.x - side.from.x) * part
    y = side.from.y * whole + (side.to.y - side.from.y) * part
    inside_keeps_hand(side, plot, x, y, whole)
  }
}

// Where a level ray from inside the plot meets a side that misses it doesn't depend on its start.
spec fn is_to_the_right(side: Segment, plot: Rect) -> Bool {
  min(side.from.x, side.to.x) >= plot.right
    or (side.from.y < side.to.y and is_on_hand(plot, side, 1))
    or (side.from.y > side.to.y and is_on_hand(plot, side, -1))
}

proof fn ray_meets(side: Segment, plot: Rect, x: Int, y: Int) {
  require misses(side, plot), plot.surrounds(x, y)
  claim passes_right_of(side, x, y)
    == ((side.from.y <= y) != (side.to.y <= y) and is_to_the_right(side, plot))

  inside_keeps_hand(side, plot, x, y, 1)
}

// An end that's level with the plot is to its right just when the side is.
proof fn end_is_beside(side: Segment, plot: Rect, end: Point, x: Int) {
  require misses(side, plot), plot.surrounds(x, end.y), end == side.from or end == side.to
  claim if side.from.y != side.to.y { (end.x >= plot.right) == is_to_the_right(side, plot) }
  claim if side.from.y == side.to.y { (side.from.x >= plot.right) == (side.to.x >= plot.right) }

  inside_keeps_hand(side, plot, plot.right - 1, end.y, 1)
}

// A corner of the field that's to the right of the plot, and between the rays from a and b.
spec fn is_between_rays(corner: Point, plot: Rect, a: Point, b: Point) -> Bool {
  corner.x >= plot.right and (corner.y <= a.y) != (corner.y <= b.y)
}

// A side meets just one of the two rays if just one of its ends is between them.
proof fn side_between_rays(side: Segment, plot: Rect, a: Point, b: Point) {
  require misses(side, plot), plot.surrounds(a.x, a.y), plot.surrounds(b.x, b.y)
  claim (passes_right_of(side, a.x, a.y) != passes_right_of(side, b.x, b.y))
    == (is_between_rays(side.from, plot, a, b) != is_between_rays(side.to, plot, a, b))

  // Each ray meets the sides to the plot's right that span its level.
  ray_meets(side, plot, a.x, a.y)
  ray_meets(side, plot, b.x, b.y)
  if plot.bottom < side.from.y < plot.top { end_is_beside(side, plot, side.from, a.x) }
  if plot.bottom < side.to.y < plot.top { end_is_beside(side, plot, side.to, a.x) }
}

// So does a chain of sides. A closed fence has one corner for both ends, so the rays agree.
proof fn chain_between_rays(fence: [Segment], count: Int, plot: Rect, a: Point, b: Point) {
  require 1 <= count <= fence.size, geometry.is_closed(fence)
  require every side in fence { misses(side, plot) }
  require plot.surrounds(a.x, a.y), plot.surrounds(b.x, b.y)
  claim (is_enclosed(fence[..count], a.x, a.y) != is_enclosed(fence[..count], b.x, b.y))
    == (is_between_rays(fence[0].from, plot, a, b)
      != is_between_rays(fence[count - 1].to, plot, a, b))
  decreases count

  side_between_rays(fence[count - 1], plot, a, b)
  if count > 1 { chain_between_rays(fence, count - 1, plot, a, b) }
}

proof fn all_in_or_all_out(fence: [Segment], plot: Rect, a: Point, b: Point) {
  require geometry.is_closed(fence), every side in fence { misses(side, plot) }
  require plot.surrounds(a.x, a.y), plot.surrounds(b.x, b.y)
  claim is_enclosed(fence, a.x, a.y) == is_enclosed(fence, b.x, b.y)

  if fence.size > 0 { chain_between_rays(fence, fence.size, plot, a, b) }
}

// An outline whose sides all miss a plot never enters it, and holds all of it or none.
proof fn left_whole_by(outline: [Segment], plot: Rect, center: Point) {
  require every side in outline { misses(side, plot) }
  require center.x == (plot.left + plot.right) / 2, center.y == (plot.bottom + plot.top) / 2

  claim every side in outline {
    every part: Int, whole: Int { not enters_at(side, plot, part, whole) }
  } by {
    never_enters(side, plot, part, whole)
  }

  claim every point: Point {
    if geometry.is_closed(outline) and plot.surrounds(point.x, point.y) {
      is_enclosed(outline, point.x, point.y) == is_enclosed(outline, center.x, center.y)
    }
  } by {
    all_in_or_all_out(outline, plot, center, point)
  }
}
