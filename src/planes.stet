// Fits planes to spot heights, by least squares. Lengths here are in meters.
import vectors { Vec2 }
import ./terrain { Position, Spot }

// Sums of weighted products of two components, such as offsets from a mean.
pub data Scatter { xx: F64 = 0.0, xy: F64 = 0.0, yy: F64 = 0.0 }

pub fn Scatter.add(edit self, v: Position, weight: F64) {
  @xx += weight * v.x * v.x
  @xy += weight * v.x * v.y
  @yy += weight * v.y * v.y
}

// Returns the sum along the direction in which it's least.
fn Scatter.least(self) -> F64 { (@xx + @yy - (@xx - @yy).hypot(2.0 * @xy)) / 2.0 }

// Divides v by the sums, as a matrix. A little damping keeps that sound where two spots outweigh
// all the others. There's less where it would swamp the slope across a long line of spots.
pub fn Scatter.solve(self, v: Position) -> Position {
  damping = min((@xx + @yy) * 1e-9, max(@least() * 1e-3, (@xx + @yy) * 1e-14))
  (xx, yy) = (@xx + damping, @yy + damping)
  determinant = xx * yy - @xy * @xy
  Vec2 { x: (yy * v.x - @xy * v.y) / determinant, y: (xx * v.y - @xy * v.x) / determinant }
}

// The plane that best fits some spots, all weighing alike.
pub data Plane {
  count: F64 = 0.0,
  mean: Position = Vec2 { x: 0.0, y: 0.0 },
  mean_height: F64 = 0.0,
  scatter: Scatter = Scatter {},
  rise: Position = Vec2 { x: 0.0, y: 0.0 },
}

pub fn Plane.through(spots: [Spot]) -> Plane {
  var plane = Plane {}
  for spot in spots { plane.add(spot) }
  plane
}

pub fn Plane.add(edit self, spot: Spot) {
  (offset, climb) = (spot.position - @mean, spot.height - @mean_height)
  @count += 1.0
  share = 1.0 / @count
  @mean += offset.scale(share)
  @mean_height += climb * share
  @scatter.add(offset, 1.0 - share)
  @rise += offset.scale(climb * (1.0 - share))
}

pub fn Plane.slope(self) -> Position { @scatter.solve(@rise) }

// How far the spots typically are from the straight line that's nearest to them. Spots that fill a
// circle have half its radius.
pub fn Plane.spread(self) -> F64 { (@scatter.least().abs() / @count).sqrt() }
