// The height of the ground between the spot heights. Lengths here are in meters.
import vectors { Vec2 }
import ./coverage
import ./planes { Scatter }

// How many times over a bump or a slip in the spot heights may show in an estimate.
const max_gain = 2.0

// Spots much nearer than one of these distances weigh alike. The last takes in any survey.
const blurs: List<F64> = List.filled_by(13, i => 0.01 * 4.0.powi(i))

pub type Position = Vec2<F64>  // x is east, and y is north.
pub data Spot { position: Position, height: F64 }
pub type Terrain { pub readonly spots: List<Spot> }

// Returns none unless the spots cover an area.
pub fn Terrain.through(spots: [Spot]) -> Terrain? {
  if coverage.are_in_line(spots.map(spot => spot.position)) { return none }
  Terrain { spots: copy spots }
}

// If no spot height changes by over 1 m, this height changes by at most `gain` meters.
data Estimate { height: F64, gain: F64 }

// Takes the sharpest estimate that doesn't magnify the spots' unevenness. Beside two close spots,
// as at the foot and the top of a wall, the sharpest of all would carry their steep slope on.
pub fn Terrain.height_at(self, position: Position) -> F64 {
  var sharp = @estimate(position, blurs[0])
  if sharp.gain <= max_gain { return sharp.height }

  // Far beyond the spots, even one plane through them all has a high gain.
  limit = max(max_gain, @estimate(position, blurs[blurs.size - 1]).gain)
  if sharp.gain <= limit { return sharp.height }

  for blur in blurs[1..] {
    blurred = @estimate(position, blur)
    if blurred.gain <= limit {
      // Going only as far as the limit needs keeps steps out of the surface.
      share = (sharp.gain - limit) / (sharp.gain - blurred.gain)
      return sharp.height + share * (blurred.height - sharp.height)
    }

    sharp = blurred
  }

  panic("the last estimate is within the limit")
}

// Fits a plane to the spots, weighted steeply toward the near ones. With little blur, that passes
// through the spots. Unlike a weighted mean, it keeps an even slope even.
fn Terrain.estimate(self, position: Position, blur: F64) -> Estimate {
  var total = 0.0, mean = Vec2.zero<F64>(), mean_height = 0.0
  for spot in @spots {
    offset = spot.position - position
    weight = weight_at(offset, blur)
    total += weight
    mean += offset.scale(weight)
    mean_height += spot.height * weight
  }

  mean = mean.scale(1.0 / total)
  mean_height /= total

  var scatter = Scatter {}, rise = Vec2.zero<F64>()
  for spot in @spots {
    offset = spot.position - position
    weight = weight_at(offset, blur)
    scatter.add(offset - mean, weight)
    rise += (offset - mean).scale(weight * (spot.height - mean_height))
  }

  // The height is a sum of shares of the spots' heights, and some shares are negative.
  lean = scatter.solve(mean)
  var gain = 0.0
  for spot in @spots {
    offset = spot.position - position
    gain += (weight_at(offset, blur) * (1.0 / total - lean.dot(offset - mean))).abs()
  }

  slope = scatter.solve(rise)
  Estimate { height: mean_height - slope.x * mean.x - slope.y * mean.y, gain }
}

fn weight_at(offset: Position, blur: F64) -> F64 {
  softened = offset.length_squared() + blur * blur
  1.0 / (softened * softened)
}
