// Why a plot that lies beyond a piece of a line, in any one direction, is nowhere near it.
part of ground

// `lies_beyond`, in exact numbers.
spec fn is_beyond(plot: Rect, piece: Segment, width: Int, way: Point) -> Bool {
  gap = plot_start(plot, way) - piece_end(piece, way)
  gap > 0 and 4 * gap * gap >= width * width * (way.x * way.x + way.y * way.y)
}

spec fn plot_start(plot: Rect, way: Point) -> Int {
  min(way.x * plot.left, way.x * plot.right) + min(way.y * plot.bottom, way.y * plot.top)
}

spec fn piece_end(piece: Segment, way: Point) -> Int {
  max(way.x * piece.from.x + way.y * piece.from.y, way.x * piece.to.x + way.y * piece.to.y)
}

proof fn product_between(factor: Int, low: Int, high: Int, x: Int, scale: Int) {
  require scale > 0, low * scale <= x <= high * scale
  claim factor * x >= min(factor * low, factor * high) * scale
}

// A step (x, y) is at least as long as what it gains in any one direction.
proof fn step_is_longer(way: Point, x: Int, y: Int, gain: Int, width: Int) {
  require 0 < gain <= way.x * x + way.y * y
  require 4 * gain * gain >= width * width * (way.x * way.x + way.y * way.y)
  claim 4 * (x * x + y * y) >= width * width

  (ahead, aside) = (way.x * x + way.y * y, way.x * y - way.y * x)

  // This is Pythagoras, for the step's parts along the way and across it.
  prove (x * x + y * y) * (way.x * way.x + way.y * way.y) == ahead * ahead + aside * aside
  farther_squares_larger(gain, ahead)
  farther_squares_larger(0, aside)
}

proof fn never_near(
  piece: Segment,
  width: Int,
  plot: Rect,
  way: Point,
  x: Int,
  y: Int,
  part: Int,
  whole: Int,
) {
  require is_beyond(plot, piece, width, way)
  claim not is_near_at(piece, width, plot, x, y, part, whole)

  if is_near_at(piece, width, plot, x, y, part, whole) {
    step_x = x - (piece.from.x * whole + (piece.to.x - piece.from.x) * part)
    step_y = y - (piece.from.y * whole + (piece.to.y - piece.from.y) * part)
    gap = plot_start(plot, way) - piece_end(piece, way)
    product_between(way.x, plot.left, plot.right, x, whole)
    product_between(way.y, plot.bottom, plot.top, y, whole)
    step_is_longer(way, step_x, step_y, gap * whole, width * whole)
  }
}
