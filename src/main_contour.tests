import ./samples { grid, surveyed_at }

// A field that's 80 m square, with a spot height every 20 m.
fn square_field(height: fn(F64, F64) -> F64) -> Trial {
  surveyed_at(80, 80, grid(5, 5, 20.0), height)
}

type Tilt = Int where -60 <= it <= 60  // percent

test "on an even slope, uphill is straight up it, and on flat ground there's none" (
  east: Tilt,
  north: Tilt,
) {
  slope = Vec2 { x: F64(east), y: F64(north) }.scale(0.01)
  trial = square_field((x, y) => slope.x * x + slope.y * y)
  terrain = samples.terrain_of(trial)
  at_spots = uphill_on_even_slope(terrain, trial.spot_positions())
  for found in [at_spots, find(trial, terrain)?.uphill] {
    match found {
      some(uphill) => expect uphill.dot(slope) > 0.9999 * slope.length()
      none => expect east == 0 and north == 0
    }
  }
}

test "on a ridge, uphill is across the ridge" {
  trial = square_field((east, _) => -0.2 * (east - 40.0).abs())
  terrain = samples.terrain_of(trial)
  at_spots = uphill_on_uneven_ground(terrain, trial.spot_positions())
  expect each(at_spots, find(trial, terrain)?.uphill) is some(uphill) and uphill.x.abs() > 0.999
}
