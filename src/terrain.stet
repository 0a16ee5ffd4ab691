// The height of the ground between the spot heights. Lengths here are in meters.
import vectors { Vec2 }

// Spots this close to one straight line, on average, say nothing about the slope across it.
const min_spread = 0.25

// How many times over a bump or a slip in the spot heights may show in an estimate.
const max_gain = 2.0

// Spots much nearer than one of these distances weigh alike. The last takes in any survey.
const blurs: List<F64> = List.filled_by(13, i => 0.01 * 4.0.powi(i))

// In finding the way uphill, no slope counts as more than this many times the mean.
const max_slope_ratio = 3.0

pub type Position = Vec2<F64>  // x is east, and y is north.
pub data Spot { position: Position, height: F64 }
pub type Terrain { pub readonly spots: List<Spot> }

// Sums of weighted products of two components, such as offsets from a mean.
data Scatter { xx: F64 = 0.0, xy: F64 = 0.0, yy: F64 = 0.0 }

fn Scatter.add(edit self, v: Position, weight: F64) {
  @xx += weight * v.x * v.x
  @xy += weight * v.x * v.y
  @yy += weight * v.y * v.y
}

// Returns the sum along the direction in which it's least.
fn Scatter.least(self) -> F64 { (@xx + @yy - (@xx - @yy).hypot(2.0 * @xy)) / 2.0 }

// Divides v by the sums, as a matrix. A little damping keeps that sound where two spots outweigh
// all the others.
fn Scatter.solve(self, v: Position) -> Position {
  damping = (@xx + @yy) * 1e-9
  (xx, yy) = (@xx + damping, @yy + damping)
  determinant = xx * yy - @xy * @xy
  Vec2 { x: (yy * v.x - @xy * v.y) / determinant, y: (xx * v.y - @xy * v.x) / determinant }
}

// Returns none unless the spots cover an area.
pub fn Terrain.through(spots: [Spot]) -> Terrain? {
  if spots.size < 3 { return none }
  share = 1.0 / F64(spots.size)
  var mean = Vec2.zero<F64>(), scatter = Scatter {}
  for spot in spots { mean += spot.position.scale(share) }
  for spot in spots { scatter.add(spot.position - mean, share) }
  if scatter.least() < min_spread * min_spread { return none }
  Terrain { spots: copy spots }
}

// If no spot height changes by over 1 m, this height changes by at most `gain` meters.
data Estimate { height: F64, gain: F64 }

// Takes the sharpest estimate that doesn't magnify the spots' unevenness. Beside two close spots,
// as at the foot and the top of a wall, the sharpest of all would carry their steep slope on.
pub fn Terrain.height_at(self, position: Position) -> F64 {
  var sharp = @estimate(position, blurs[0])
  if sharp.gain <= max_gain { return sharp.height }

  // Far beyond the spots, even one plane through them all has a high gain.
  limit = max(max_gain, @estimate(position, blurs[blurs.size - 1]).gain)
  if sharp.gain <= limit { return sharp.height }

  for blur in blurs[1..] {
    blurred = @estimate(position, blur)
    if blurred.gain <= limit {
      // Going only as far as the limit needs keeps steps out of the surface.
      share = (sharp.gain - limit) / (sharp.gain - blurred.gain)
      return sharp.height + share * (blurred.height - sharp.height)
    }

    sharp = blurred
  }

  panic("the last estimate is within the limit")
}

// Fits a plane to the spots, weighted steeply toward the near ones. With little blur, that passes
// through the spots. Unlike a weighted mean, it keeps an even slope even.
fn Terrain.estimate(self, position: Position, blur: F64) -> Estimate {
  var total = 0.0, mean = Vec2.zero<F64>(), mean_height = 0.0
  for spot in @spots {
    offset = spot.position - position
    weight = weight_at(offset, blur)
    total += weight
    mean += offset.scale(weight)
    mean_height += spot.height * weight
  }

  mean = mean.scale(1.0 / total)
  mean_height /= total

  var scatter = Scatter {}, rise = Vec2.zero<F64>()
  for spot in @spots {
    offset = spot.position - position
    weight = weight_at(offset, blur)
    scatter.add(offset - mean, weight)
    rise += (offset - mean).scale(weight * (spot.height - mean_height))
  }

  // The height is a sum of shares of the spots' heights, and some shares are negative.
  lean = scatter.solve(mean)
  var gain = 0.0
  for spot in @spots {
    offset = spot.position - position
    gain += (weight_at(offset, blur) * (1.0 / total - lean.dot(offset - mean))).abs()
  }

  slope = scatter.solve(rise)
  Estimate { height: mean_height - slope.x * mean.x - slope.y * mean.y, gain }
}

fn weight_at(offset: Position, blur: F64) -> F64 {
  softened = offset.length_squared() + blur * blur
  1.0 / (softened * softened)
}

fn Terrain.slope_at(self, position: Position) -> Position {
  east: Position = Vec2 { x: 0.5, y: 0.0 }
  north: Position = Vec2 { x: 0.0, y: 0.5 }
  Vec2 {
    x: @height_at(position + east) - @height_at(position - east),
    y: @height_at(position + north) - @height_at(position - north),
  }
}

// Returns the unit vector that points most nearly up the slope at these places, or none if they're
// flat. The two sides of a ridge agree on its line, where a mean of their slopes would cancel.
pub fn Terrain.uphill(self, places: [Position]) -> Position? {
  require not places.is_empty()

  slopes = places.map(place => @slope_at(place))
  var steepness = 0.0
  for slope in slopes { steepness += slope.length() }

  // Slopes count by their squares, so one at a wall or a boulder would outweigh the whole hill.
  steepest = max_slope_ratio * steepness / F64(places.size)
  var scatter = Scatter {}, total = Vec2.zero<F64>()
  for slope in slopes {
    counted = if slope.length() > steepest { slope.scale(steepest / slope.length()) } else { slope }
    scatter.add(counted, 1.0)
    total += counted
  }

  flat_slope = 0.001
  if scatter.xx + scatter.yy <= flat_slope * flat_slope * F64(places.size) { return none }
  angle = (2.0 * scatter.xy).atan2(scatter.xx - scatter.yy) / 2.0
  line: Position = Vec2 { x: angle.cos(), y: angle.sin() }
  if line.dot(total) < 0.0 { line.scale(-1.0) } else { line }
}
