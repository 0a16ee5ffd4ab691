// The height of the ground between the spot heights. Lengths here are in meters.
import vectors { Vec2 }

// Spots this close to one straight line, on average, say nothing about the slope across it.
const min_spread = 0.25

pub type Position = Vec2<F64>  // x is east, and y is north.
pub data Spot { position: Position, height: F64 }
pub type Terrain { pub readonly spots: List<Spot> }

// Sums of weighted products of two components, such as offsets from a mean.
data Scatter { xx: F64 = 0.0, xy: F64 = 0.0, yy: F64 = 0.0 }

fn Scatter.add(edit self, v: Position, weight: F64) {
  @xx += weight * v.x * v.x
  @xy += weight * v.x * v.y
  @yy += weight * v.y * v.y
}

// Returns the sum along the direction in which it's least.
fn Scatter.least(self) -> F64 { (@xx + @yy - (@xx - @yy).hypot(2.0 * @xy)) / 2.0 }

// Returns none unless the spots cover an area.
pub fn Terrain.through(spots: [Spot]) -> Terrain? {
  if spots.size < 3 { return none }
  share = 1.0 / F64(spots.size)
  var mean = Vec2.zero<F64>(), scatter = Scatter {}
  for spot in spots { mean += spot.position.scale(share) }
  for spot in spots { scatter.add(spot.position - mean, share) }
  if scatter.least() < min_spread * min_spread { return none }
  Terrain { spots: copy spots }
}

// Fits a plane to the spots, weighted steeply toward the near ones. The surface is smooth, passes
// through the spots, and, unlike a weighted mean, keeps an even slope even.
pub fn Terrain.height_at(self, position: Position) -> F64 {
  var total = 0.0, mean = Vec2.zero<F64>(), mean_height = 0.0
  for spot in @spots {
    offset = spot.position - position
    weight = weight_at(offset)
    total += weight
    mean += offset.scale(weight)
    mean_height += spot.height * weight
  }

  mean = mean.scale(1.0 / total)
  mean_height /= total

  var scatter = Scatter {}, rise = Vec2.zero<F64>()
  for spot in @spots {
    offset = spot.position - position
    weight = weight_at(offset)
    scatter.add(offset - mean, weight)
    rise += (offset - mean).scale(weight * (spot.height - mean_height))
  }

  // A little damping keeps the division sound where two spots outweigh all the others.
  damping = (scatter.xx + scatter.yy) * 1e-9
  xx = scatter.xx + damping
  yy = scatter.yy + damping
  determinant = xx * yy - scatter.xy * scatter.xy
  slope_x = (yy * rise.x - scatter.xy * rise.y) / determinant
  slope_y = (xx * rise.y - scatter.xy * rise.x) / determinant
  mean_height - slope_x * mean.x - slope_y * mean.y
}

fn weight_at(offset: Position) -> F64 {
  softened = offset.length_squared() + 0.0001  // It stays finite on the spot itself.
  1.0 / (softened * softened)
}

fn Terrain.slope_at(self, position: Position) -> Position {
  east: Position = Vec2 { x: 0.5, y: 0.0 }
  north: Position = Vec2 { x: 0.0, y: 0.5 }
  Vec2 {
    x: @height_at(position + east) - @height_at(position - east),
    y: @height_at(position + north) - @height_at(position - north),
  }
}

// Returns the unit vector that points most nearly up the slope at these places, or none if they're
// flat. The two sides of a ridge agree on its line, where a mean of their slopes would cancel.
pub fn Terrain.uphill(self, places: [Position]) -> Position? {
  var scatter = Scatter {}, total = Vec2.zero<F64>()
  for place in places {
    slope = @slope_at(place)
    scatter.add(slope, 1.0)
    total += slope
  }

  flat_slope = 0.001
  if scatter.xx + scatter.yy <= flat_slope * flat_slope * F64(places.size) { return none }
  angle = (2.0 * scatter.xy).atan2(scatter.xx - scatter.yy) / 2.0
  line: Position = Vec2 { x: angle.cos(), y: angle.sin() }
  if line.dot(total) < 0.0 { line.scale(-1.0) } else { line }
}
