// The ground that may be planted, and the exact test of whether a plot is on it. Lengths are in
// whole centimeters.
import ./geometry { Point, Segment, goes_around, is_enclosed, passes_right_of }
import ./obstacle { Obstacle, Shape }

part proofs/ground, proofs/lines

// A plot may touch an obstacle or another plot, so its own edges don't count as inside it.
pub data Rect { left: Int, bottom: Int, right: Int, top: Int }
pub data Circle { center: Point, radius: Int }

pub data Ground {
  fence: List<Segment>,
  shade: List<Circle>,
  obstacles: List<Obstacle> = [],
  is_askew: Bool = false,  // from the survey's axes, so that even whole centimeters were rounded
}

pub fn Rect.center(self) -> Point { Point { x: (@left + @right) / 2, y: (@bottom + @top) / 2 } }

pub spec fn Rect.covers(self, x: Int, y: Int) -> Bool {
  @left <= x <= @right and @bottom <= y <= @top
}

pub spec fn Rect.surrounds(self, x: Int, y: Int) -> Bool {
  @left < x < @right and @bottom < y < @top
}

// Whether the point that's `part` / `whole` of the way along a side is inside the plot. It needn't
// be a whole centimeter, so this sees a corner that's clipped by a hair.
pub spec fn enters_at(side: Segment, plot: Rect, part: Int, whole: Int) -> Bool {
  x = side.from.x * whole + (side.to.x - side.from.x) * part
  y = side.from.y * whole + (side.to.y - side.from.y) * part
  0 <= part <= whole
    and whole > 0
    and plot.left * whole < x < plot.right * whole
    and plot.bottom * whole < y < plot.top * whole
}

// Whether (x, y) is in the plot, and less than half the width from the point that's `part` /
// `whole` of the way along a piece. It's given in units of 1 / `whole` cm.
pub spec fn is_near_at(
  piece: Segment,
  width: Int,
  plot: Rect,
  x: Int,
  y: Int,
  part: Int,
  whole: Int,
) -> Bool {
  gap_x = x - (piece.from.x * whole + (piece.to.x - piece.from.x) * part)
  gap_y = y - (piece.from.y * whole + (piece.to.y - piece.from.y) * part)
  0 <= part <= whole
    and whole > 0
    and plot.left * whole <= x <= plot.right * whole
    and plot.bottom * whole <= y <= plot.top * whole
    and 4 * (gap_x * gap_x + gap_y * gap_y) < (width * whole) * (width * whole)
}

pub spec fn is_never_near(piece: Segment, width: Int, plot: Rect) -> Bool {
  every x: Int, y: Int, part: Int, whole: Int {
    not is_near_at(piece, width, plot, x, y, part, whole)
  }
}

// No part of a line is within half its width of the plot. No side of an area enters the plot, and
// none of the plot is inside it.
pub spec fn shares_no_ground(shape: Shape, plot: Rect) -> Bool {
  match shape {
    :line(pieces, width) => every piece in pieces { is_never_near(piece, width, plot) }
    :area(sides) => (every side in sides {
      every part: Int, whole: Int { not enters_at(side, plot, part, whole) }
    })
      and (every point: Point {
        if plot.surrounds(point.x, point.y) { not is_enclosed(sides, point.x, point.y) }
      })
  }
}

pub spec fn Ground.is_closed(self) -> Bool {
  geometry.is_closed(@fence) and every obstacle in @obstacles { obstacle.shape.is_closed() }
}

// What it means that a plot is uninterrupted: no shade or obstacle reaches it, no part of the fence
// enters it, and all of it is in the field. This uses none of the code that tests for it.
pub spec fn Ground.leaves_whole(self, plot: Rect) -> Bool {
  @leaves_unshaded(plot)
    and (every side in @fence {
      every part: Int, whole: Int { not enters_at(side, plot, part, whole) }
    })
    and (every point: Point {
      if plot.surrounds(point.x, point.y) { is_enclosed(@fence, point.x, point.y) }
    })
    and (every obstacle in @obstacles { shares_no_ground(obstacle.shape, plot) })
}

pub spec fn Ground.leaves_unshaded(self, plot: Rect) -> Bool {
  every tree in @shade {
    every x: Int, y: Int {
      if plot.covers(x, y) { not tree.shades(x, y) }
    }
  }
}

pub spec fn Circle.shades(self, x: Int, y: Int) -> Bool {
  (x - @center.x) * (x - @center.x) + (y - @center.y) * (y - @center.y) < @radius * @radius
}

pub fn Circle.interrupts(self, plot: Rect) -> Bool {
  claim if not result {
    every x: Int, y: Int {
      if plot.covers(x, y) { not @shades(x, y) }
    }
  }

  gap_x = max(0, max(plot.left - @center.x, @center.x - plot.right))
  gap_y = max(0, max(plot.bottom - @center.y, @center.y - plot.top))
  prove every x: Int, y: Int {
    if plot.covers(x, y) {
      gap_x * gap_x + gap_y * gap_y
        <= (x - @center.x) * (x - @center.x) + (y - @center.y) * (y - @center.y)
    }
  } by {
    farther_squares_larger(gap_x, x - @center.x)
    farther_squares_larger(gap_y, y - @center.y)
  }

  gap_x * gap_x + gap_y * gap_y < @radius * @radius
}

proof fn farther_squares_larger(gap: Int, offset: Int) {
  claim if 0 <= gap and (gap <= offset or gap <= -offset) { gap * gap <= offset * offset }
}

// A side misses a plot if it's wholly beyond one edge, or has all four corners on one hand.
fn cuts_through(side: Segment, plot: Rect) -> Bool {
  claim result == not misses(side, plot)

  if max(side.from.x, side.to.x) <= plot.left or min(side.from.x, side.to.x) >= plot.right {
    return false
  }

  if max(side.from.y, side.to.y) <= plot.bottom or min(side.from.y, side.to.y) >= plot.top {
    return false
  }

  // Rounding can put two close corners on one point, which has no hands.
  if side.from == side.to { return true }

  turns = [
    side.turn_to(Point { x: plot.left, y: plot.bottom }),
    side.turn_to(Point { x: plot.right, y: plot.bottom }),
    side.turn_to(Point { x: plot.right, y: plot.top }),
    side.turn_to(Point { x: plot.left, y: plot.top }),
  ]
  turns.any(turn => turn < 0) and turns.any(turn => turn > 0)
}

pub fn Ground.encloses(self, point: Point) -> Bool {
  claim result == is_enclosed(@fence, point.x, point.y)

  goes_around(@fence, point)
}

// The shortest way from a piece of a line to a plot starts at one of the piece's ends, or is square
// to it.
fn stays_clear(piece: Segment, width: Int, plot: Rect) -> Bool {
  claim if result { is_never_near(piece, width, plot) }

  (run, rise) = (piece.to.x - piece.from.x, piece.to.y - piece.from.y)
  ways = [
    plot.way_from(piece.from),
    plot.way_from(piece.to),
    Point { x: -rise, y: run },
    Point { x: rise, y: -run },
  ]

  ways.any(way => lies_beyond(plot, piece, width, way))
}

fn Rect.way_from(self, point: Point) -> Point {
  Point { x: point.x.clamp(@left, @right) - point.x, y: point.y.clamp(@bottom, @top) - point.y }
}

// Whether, going this way, all of the plot is at least half the width beyond all of the piece.
fn lies_beyond(plot: Rect, piece: Segment, width: Int, way: Point) -> Bool {
  claim if result { is_never_near(piece, width, plot) }

  prove every x: Int, y: Int, part: Int, whole: Int {
    if is_beyond(plot, piece, width, way) { not is_near_at(piece, width, plot, x, y, part, whole) }
  } by {
    never_near(piece, width, plot, way, x, y, part, whole)
  }

  plot_starts =
    min(way.x * plot.left, way.x * plot.right) + min(way.y * plot.bottom, way.y * plot.top)
  piece_ends =
    max(way.x * piece.from.x + way.y * piece.from.y, way.x * piece.to.x + way.y * piece.to.y)
  gap = i128(plot_starts - piece_ends)  // multiplied by the way's length
  gap > 0 and 4 * gap * gap >= i128(width * width) * (way.x * way.x + way.y * way.y)
}

pub fn takes_ground(shape: Shape, plot: Rect) -> Bool {
  claim if not result and shape.is_closed() { shares_no_ground(shape, plot) }

  match shape {
    :line(pieces, width) => not pieces.all(piece => stays_clear(piece, width, plot))
    :area(sides) => {
      center = plot.center()
      if goes_around(sides, center) or sides.any(side => cuts_through(side, plot)) { return true }
      proof left_whole_by(sides, plot, center)
      false
    }
  }
}

pub fn Ground.has_obstacle_at(self, point: Point) -> Bool {
  speck = Rect { left: point.x, bottom: point.y, right: point.x + 1, top: point.y + 1 }
  @obstacles.any(obstacle => takes_ground(obstacle.shape, speck))
}

pub fn Ground.is_clear(self, plot: Rect) -> Bool {
  // The shade is claimed apart, since that holds even on ground whose outlines don't join up.
  claim if result { @leaves_unshaded(plot) }
  claim if result and @is_closed() { @leaves_whole(plot) }

  center = plot.center()
  if not @encloses(center) or @fence.any(side => cuts_through(side, plot)) { return false }

  proof left_whole_by(@fence, plot, center)
  not @shade.any(tree => tree.interrupts(plot))
    and not @obstacles.any(obstacle => takes_ground(obstacle.shape, plot))
}

// Returns the smallest rectangle that holds the field.
pub fn Ground.bounds(self) -> Rect {
  start = @fence[0].from
  var bounds = Rect { left: start.x, bottom: start.y, right: start.x, top: start.y }
  for side in @fence {
    bounds.left = min(bounds.left, side.to.x)
    bounds.bottom = min(bounds.bottom, side.to.y)
    bounds.right = max(bounds.right, side.to.x)
    bounds.top = max(bounds.top, side.to.y)
  }

  bounds
}
