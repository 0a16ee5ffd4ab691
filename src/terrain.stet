// The height of the ground between the spot heights. Lengths here are in meters.
import vectors { Vec2 }
import ./coverage

// How many times over a bump or a slip in the spot heights may show in an estimate.
const max_gain = 2.0

// Spots much nearer than one of these distances weigh alike. The last takes in any survey.
const blurs: List<F64> = List.filled_by(13, i => 0.01 * 4.0.powi(i))

const flat_slope = 0.001

// The spots of an even slope are all this close to one plane. On a gentle one, even that could turn
// the rows, so they also have to be within what it rises over `even_run`.
const even_within = 0.01
const even_run = 0.6

// The way uphill is judged over about twice this, and not step by step.
const slope_radius = 5.0

pub type Position = Vec2<F64>  // x is east, and y is north.
pub data Spot { position: Position, height: F64 }
pub type Terrain { pub readonly spots: List<Spot> }

// Sums of weighted products of two components, such as offsets from a mean.
data Scatter { xx: F64 = 0.0, xy: F64 = 0.0, yy: F64 = 0.0 }

fn Scatter.add(edit self, v: Position, weight: F64) {
  @xx += weight * v.x * v.x
  @xy += weight * v.x * v.y
  @yy += weight * v.y * v.y
}

// Returns the sum along the direction in which it's least.
fn Scatter.least(self) -> F64 { (@xx + @yy - (@xx - @yy).hypot(2.0 * @xy)) / 2.0 }

// Divides v by the sums, as a matrix. A little damping keeps that sound where two spots outweigh
// all the others. There's less where it would swamp the slope across a long line of spots.
fn Scatter.solve(self, v: Position) -> Position {
  damping = min((@xx + @yy) * 1e-9, max(@least() * 1e-3, (@xx + @yy) * 1e-14))
  (xx, yy) = (@xx + damping, @yy + damping)
  determinant = xx * yy - @xy * @xy
  Vec2 { x: (yy * v.x - @xy * v.y) / determinant, y: (xx * v.y - @xy * v.x) / determinant }
}

// The plane that best fits some spots, all weighing alike.
data Plane {
  count: F64 = 0.0,
  mean: Position = Vec2 { x: 0.0, y: 0.0 },
  mean_height: F64 = 0.0,
  scatter: Scatter = Scatter {},
  rise: Position = Vec2 { x: 0.0, y: 0.0 },
}

fn Plane.through(spots: [Spot]) -> Plane {
  var plane = Plane {}
  for spot in spots { plane.add(spot) }
  plane
}

fn Plane.add(edit self, spot: Spot) {
  (offset, climb) = (spot.position - @mean, spot.height - @mean_height)
  @count += 1.0
  share = 1.0 / @count
  @mean += offset.scale(share)
  @mean_height += climb * share
  @scatter.add(offset, 1.0 - share)
  @rise += offset.scale(climb * (1.0 - share))
}

fn Plane.slope(self) -> Position { @scatter.solve(@rise) }

// How far the spots typically are from the straight line that's nearest to them. Spots that fill a
// circle have half its radius.
fn Plane.spread(self) -> F64 { (@scatter.least().abs() / @count).sqrt() }

// Returns none unless the spots cover an area.
pub fn Terrain.through(spots: [Spot]) -> Terrain? {
  if coverage.are_in_line(spots.map(spot => spot.position)) { return none }
  Terrain { spots: copy spots }
}

// If no spot height changes by over 1 m, this height changes by at most `gain` meters.
data Estimate { height: F64, gain: F64 }

// Takes the sharpest estimate that doesn't magnify the spots' unevenness. Beside two close spots,
// as at the foot and the top of a wall, the sharpest of all would carry their steep slope on.
pub fn Terrain.height_at(self, position: Position) -> F64 {
  var sharp = @estimate(position, blurs[0])
  if sharp.gain <= max_gain { return sharp.height }

  // Far beyond the spots, even one plane through them all has a high gain.
  limit = max(max_gain, @estimate(position, blurs[blurs.size - 1]).gain)
  if sharp.gain <= limit { return sharp.height }

  for blur in blurs[1..] {
    blurred = @estimate(position, blur)
    if blurred.gain <= limit {
      // Going only as far as the limit needs keeps steps out of the surface.
      share = (sharp.gain - limit) / (sharp.gain - blurred.gain)
      return sharp.height + share * (blurred.height - sharp.height)
    }

    sharp = blurred
  }

  panic("the last estimate is within the limit")
}

// Fits a plane to the spots, weighted steeply toward the near ones. With little blur, that passes
// through the spots. Unlike a weighted mean, it keeps an even slope even.
fn Terrain.estimate(self, position: Position, blur: F64) -> Estimate {
  var total = 0.0, mean = Vec2.zero<F64>(), mean_height = 0.0
  for spot in @spots {
    offset = spot.position - position
    weight = weight_at(offset, blur)
    total += weight
    mean += offset.scale(weight)
    mean_height += spot.height * weight
  }

  mean = mean.scale(1.0 / total)
  mean_height /= total

  var scatter = Scatter {}, rise = Vec2.zero<F64>()
  for spot in @spots {
    offset = spot.position - position
    weight = weight_at(offset, blur)
    scatter.add(offset - mean, weight)
    rise += (offset - mean).scale(weight * (spot.height - mean_height))
  }

  // The height is a sum of shares of the spots' heights, and some shares are negative.
  lean = scatter.solve(mean)
  var gain = 0.0
  for spot in @spots {
    offset = spot.position - position
    gain += (weight_at(offset, blur) * (1.0 / total - lean.dot(offset - mean))).abs()
  }

  slope = scatter.solve(rise)
  Estimate { height: mean_height - slope.x * mean.x - slope.y * mean.y, gain }
}

fn weight_at(offset: Position, blur: F64) -> F64 {
  softened = offset.length_squared() + blur * blur
  1.0 / (softened * softened)
}

fn Terrain.slope_at(self, position: Position) -> Position {
  east: Position = Vec2 { x: 0.5, y: 0.0 }
  north: Position = Vec2 { x: 0.0, y: 0.5 }
  Vec2 {
    x: @height_at(position + east) - @height_at(position - east),
    y: @height_at(position + north) - @height_at(position - north),
  }
}

pub fn Terrain.is_even(self) -> Bool {
  plane = Plane.through(@spots)
  slope = plane.slope()
  limit = min(even_within, even_run * slope.length())
  @spots.all(spot => {
    (spot.height - plane.mean_height - slope.dot(spot.position - plane.mean)).abs() <= limit
  })
}

// Returns the unit vector that points up from the contour that most of these places share, or none
// if they're flat.
pub fn Terrain.uphill(self, places: [Position]) -> Position? {
  require not places.is_empty()

  if @is_even() { return mean_direction(places.map(place => @slope_at(place))) }

  survey_spread = Plane.through(@spots).spread()
  shared_direction(places.map(place => @slope_around(place, survey_spread)))
}

// On an even slope, `shared_direction` would differ only by rounding. But rounding decides between
// rows that are equally far off the contour, so that would move plots that are already planted.
fn mean_direction(slopes: [Position]) -> Position? {
  var scatter = Scatter {}, total = Vec2.zero<F64>()
  for slope in slopes {
    scatter.add(slope, 1.0)
    total += slope
  }

  if scatter.xx + scatter.yy <= flat_slope * flat_slope * F64(slopes.size) { return none }
  angle = (2.0 * scatter.xy).atan2(scatter.xx - scatter.yy) / 2.0
  line: Position = Vec2 { x: angle.cos(), y: angle.sin() }
  if line.dot(total) < 0.0 { line.scale(-1.0) } else { line }
}

// Fits a plane to the nearest spots, out to `slope_radius`, and then until they spread widely
// enough to show the slope here. The others have no say at all, as they do in `height_at`, where a
// high enough bank tilts the whole field.
fn Terrain.slope_around(self, place: Position, survey_spread: F64) -> Position {
  var plane = Plane {}, inner = -1.0, outer = slope_radius
  while plane.count < F64(@spots.size) {
    // Taking a ring at a time saves sorting the whole of a dense survey.
    ring = @spots.filter(spot => inner < (spot.position - place).length() <= outer)
    for spot in ring.sorted_by(spot => (spot.position - place).length()) {
      plane.add(spot)
      distance = (spot.position - place).length()

      // Distant spots have to spread more widely, and a narrow survey can't.
      enough = min(max(slope_radius / 2.0, distance / 5.0), survey_spread / 2.0)
      if distance >= slope_radius and plane.spread() >= enough { return plane.slope() }
    }

    (inner, outer) = (outer, 2.0 * outer)
  }

  plane.slope()
}

// Takes the median of the slopes' directions, so one that over half of them share wins, however
// steep the rest are. The two sides of a ridge share a contour, and flat ground suits any.
fn shared_direction(slopes: [Position]) -> Position? {
  var steepness = 0.0
  for slope in slopes { steepness += slope.length() }
  if steepness <= flat_slope * F64(slopes.size) { return none }

  sloping = slopes.filter(slope => slope.length() > flat_slope)
  directions = sloping.map(slope => slope.scale(1.0 / slope.length()))
  line = try directions.min_by(direction => disagreement(direction, directions))
  opposed = directions.count(direction => direction.dot(line) < 0.0)
  if 2 * opposed > directions.size { line.scale(-1.0) } else { line }
}

// Adds up the sines of the angles between these unit vectors and the line.
fn disagreement(line: Position, directions: [Position]) -> F64 {
  var total = 0.0
  for direction in directions { total += line.cross(direction).abs() }
  total
}
