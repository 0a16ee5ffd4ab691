// Most of these tests read the contour off the rows that are laid out along it.
import ./samples { corners_of, grid, is_near, layout_of, rectangle_corners, surveyed_at, tilted }
import ./trial { Corner, PlotSize }
import ./layout
import ./plan

type Degrees = Int where 0 <= it < 360

// A field that's 80 m square, with a spot height every 20 m.
fn square_field(height: fn(F64, F64) -> F64) -> Trial {
  surveyed_at(80, 80, grid(5, 5, 20.0), height)
}

fn degrees_from(trial: Trial, uphill: Position) -> F64 {
  across = layout_of(trial).frame.across()
  across.cross(uphill).abs().atan2(across.dot(uphill)).to_degrees()
}

// Three plots of one tree fit in any direction, so only the ground decides.
fn with_small_plots(trial: Trial) -> Trial {
  Trial { ..trial, plot: PlotSize { rows: 1, trees_per_row: 1, border: 0 }, varieties: ["A"] }
}

// ## Even slopes

type Tilt = Int where -60 <= it <= 60  // percent

test "on an even slope, uphill is straight up it, and on flat ground there's none" (
  east: Tilt,
  north: Tilt,
) {
  slope = Vec2 { x: F64(east), y: F64(north) }.scale(0.01)
  trial = square_field((x, y) => slope.x * x + slope.y * y)
  terrain = samples.terrain_of(trial)
  at_spots = uphill_on_even_slope(terrain, trial.spot_positions())
  for found in [at_spots, find(trial, terrain)?.uphill] {
    match found {
      some(uphill) => expect uphill.dot(slope) > 0.9999 * slope.length()
      none => expect east == 0 and north == 0
    }
  }
}

// A strip that runs along two sides of a square.
fn l_shaped(east: F64, north: F64, width: F64) -> List<Corner> {
  corners_of([(0.0, 0.0), (east, 0.0), (east, width), (width, width), (width, north), (0.0, north)])
}

test "a narrow, bent field on a slope isn't taken for flat" {
  made = layout_of(Trial { ..tilted(0.2, 0.0, 2), field: l_shaped(700.0, 700.0, 10.0) })
  expect is_near(made.degrees_off_contour, 0.0) and is_near(made.frame.bearing(), 180.0)
}

type Arm = Int where 30 <= it <= 900
type Width = Int where 4 <= it <= 20

test "on an even slope, rows follow the contour however narrow the field is" (
  uphill: Degrees,
  arms: (Arm, Arm),
  width: Width,
) {
  up = frame.direction_of_bearing(F64(uphill))
  made = layout_of(Trial {
    ..tilted(0.2 * up.x, 0.2 * up.y, 1),
    field: l_shaped(F64(arms.0), F64(arms.1), F64(width)),
    plot: PlotSize { rows: 1, trees_per_row: 1, border: 0 },
  })

  expect is_near(made.degrees_off_contour, 0.0) and made.frame.across().dot(up) > 0.9999
}

// The rows have to run down the slope, so either way is as good. The bearings are pinned, since a
// trial may be planted already.
test "an even slope keeps its bearing, even where the reverse would do as well" {
  (rise, bearing) = each((0.05, 90.0), (0.1, 270.0), (0.25, 270.0), (-0.1, 270.0))
  corners = rectangle_corners(42.0, 16.0)
  trial = surveyed_at(42, 16, corners, (east, _) => rise * east)
  expect is_near(layout_of(Trial { ..trial, varieties: ["A", "B"] }).frame.bearing(), bearing)
}

// ## Steps

fn bearing_of_one_block(trial: Trial) -> F64 {
  layout_of(Trial { ..trial, blocks: 1 }).frame.bearing()
}

test "one boulder doesn't turn the rows down the hill" {
  trial = samples.even_slope(0.03, [(20.0, 18.0, -0.5), (20.3, 18.0, 0.5)])
  expect (bearing_of_one_block(trial) - 90.0).abs() < 10.0
}

type Rise = Int where 3 <= it <= 40       // percent
type East = Int where 500 <= it <= 7900   // centimeters
type North = Int where 500 <= it <= 4300  // centimeters
type Apart = Int where -100 <= it <= 100  // centimeters

test "wherever a step of 1 m is on an even slope, the rows still follow the contour" (
  rise: Rise,
  place: (East, North),
  apart: (Apart, Apart),
) {
  foot = (F64(place.0) / 100.0, F64(place.1) / 100.0, -0.5)
  top = (F64(place.0 + apart.0) / 100.0, F64(place.1 + apart.1) / 100.0, 0.5)
  trial = samples.even_slope(F64(rise) / 100.0, [foot, top])
  expect (bearing_of_one_block(trial) - 90.0).abs() < 10.0
}

// ## Banks

// It rises 5% northward, and its last 10 m eastward drop 4 m.
fn banked() -> Trial {
  surveyed_at(100, 60, grid(11, 7, 10.0), (east, north) => {
    north / 20.0 - if east == 100.0 { 4.0 } else { 0.0 }
  })
}

test "a bank along the fence doesn't turn the rows, whether or not it's an obstacle" {
  bank = samples.area_in_meters("Bank", [(90.0, 0.0), (100.0, 0.0), (100.0, 60.0), (90.0, 60.0)])
  made = layout_of(Trial { ..banked(), obstacles: List.filled(each(1, 0), bank) })
  expect is_near(made.frame.bearing(), 90.0) and is_near(made.degrees_off_contour, 0.0)
}

test "rows that are dead level beside a bank aren't called off the contour" {
  expect is_near(layout_of(Trial { ..banked(), row_bearing: 90.0 }).degrees_off_contour, 0.0)
}

type Tens = Int where 3 <= it <= 12
type Percent = Int where 1 <= it <= 60
type Fence = north | east | south | west
type Drop = Int where -800 <= it <= 800
type Power = Int where -2 <= it <= 1

test "a bank along any one fence, however high, leaves the rows on the slope's contour" (
  size: (Tens, Tens),
  uphill: Degrees,
  rise: Percent,
  fence: Fence,
  drop: (Drop, Power),
) {
  (width, depth) = (10 * size.0, 10 * size.1)
  height = F64(drop.0) * 10.0.powi(drop.1)
  up = frame.direction_of_bearing(F64(uphill))
  places = grid(size.0 + 1, size.1 + 1, 10.0)
  trial = surveyed_at(width, depth, places, (east, north) => {
    is_bank = match fence {
      :north => north == F64(depth)
      :east => east == F64(width)
      :south => north == 0.0
      :west => east == 0.0
    }

    slope = (up.x * east + up.y * north) * F64(rise) / 100.0
    if is_bank { slope - height } else { slope }
  })

  // A bank of 1 or 2 cm can pass for the rounding of an even slope's heights.
  limit = if 0.0 < height.abs() < 0.025 { 5.0 } else { 1.0 }
  expect degrees_from(with_small_plots(trial), up) < limit
}

test "a bank of a few centimeters isn't taken for part of a gentle, even slope" {
  (rise, drop) = (each(0.002, 0.005, 0.01, 0.02), each(0.005, 0.01, 0.014, 0.02, 0.024, 0.03))
  trial = surveyed_at(30, 30, grid(4, 4, 10.0), (east, north) => {
    rise * north - if east == 30.0 { drop } else { 0.0 }
  })

  expect degrees_from(with_small_plots(trial), frame.direction_of_bearing(0.0)) < 5.0
}

// The blocks fit only along a fence, and both fences are 45° off the contour.
test "the height of a bank doesn't decide between rows that are equally far off the contour" (
  drop: Drop,
) {
  if drop == 0 { return }
  trial = surveyed_at(60, 60, grid(7, 7, 10.0), (east, north) => {
    (east + north) / 20.0 - if east == 60.0 { F64(drop) / 10.0 } else { 0.0 }
  })

  expect is_near(layout_of(Trial { ..trial, blocks: 7 }).frame.bearing(), 90.0)
}

// ## Terraces

test "rows follow terraces that are 4 m wide, and drain 2% along their length" {
  (width, depth, blocks) = each((30, 64, 2), (60, 128, 3))
  places = grid(width + 1, depth, 1.0).map(((east, north)) => (east, north + 0.5))
  trial = surveyed_at(width, depth, places, (east, north) => (north / 4.0).floor() + east / 50.0)
  expect 85.0 <= layout_of(Trial { ..trial, blocks }).frame.bearing() <= 100.0
}

type Side = Int where 12 <= it <= 40
type Tread = Int where 2 <= it <= 6

// Each terrace is 1 m above the last, and drains 2% to the right.
fn terraced(up: Position, tread: Int, east: F64, north: F64) -> F64 {
  ((up.x * east + up.y * north) / F64(tread)).floor() + (up.y * east - up.x * north) / 50.0
}

fn uphill_of_terraces(up: Position, tread: Int) -> Position {
  up.scale(1.0 / F64(tread)) + Vec2 { x: up.y, y: -up.x }.scale(0.02)
}

test "rows follow terraces that face any way, with a height every meter" (
  size: (Side, Side),
  facing: Degrees,
  tread: Tread,
) {
  up = frame.direction_of_bearing(F64(facing))
  places = grid(size.0, size.1, 1.0).map(((east, north)) => (east + 0.5, north + 0.5))
  trial = surveyed_at(size.0, size.1, places, (east, north) => terraced(up, tread, east, north))
  expect degrees_from(with_small_plots(trial), uphill_of_terraces(up, tread)) < 5.0
}

// Evenly spaced samples could all fall on the treads, at a length such as 16 or 32 terraces.
test "rows follow terraces on a field of any length" {
  (tread, count) = (each(4, 10), each(3, 8, 16, 31, 32, 33, 64))
  up = frame.direction_of_bearing(0.0)
  places = grid(6, tread * count / 2, 2.0).map(((east, north)) => (east, north + 1.0))
  trial = surveyed_at(10, tread * count, places, (east, north) => terraced(up, tread, east, north))
  expect degrees_from(with_small_plots(trial), uphill_of_terraces(up, tread)) < 7.0
}

// ## Other uneven ground

test "on a ridge, uphill is across the ridge" {
  trial = square_field((east, _) => -0.2 * (east - 40.0).abs())
  terrain = samples.terrain_of(trial)
  at_spots = uphill_on_uneven_ground(terrain, trial.spot_positions())
  expect each(at_spots, find(trial, terrain)?.uphill) is some(uphill) and uphill.x.abs() > 0.999
}

type Wild = Int where -300 <= it <= 300

test "the rows follow the contour of most of the field, whatever the rest is like" (
  uphill: Degrees,
  rise: Percent,
  rest: [Wild; 28],
) {
  up = frame.direction_of_bearing(F64(uphill))
  var trial = surveyed_at(100, 60, grid(11, 7, 10.0), (east, north) => {
    (up.x * east + up.y * north) * F64(rise) / 100.0
  })

  // These are the heights of the first 40 m eastward.
  for at, height in rest { trial.spot_heights[at].height = 1750.0 + F64(height) }
  expect degrees_from(with_small_plots(trial), up) < 1.0
}

test "ground under an obstacle has no say, even if it's most of the field" {
  trial = surveyed_at(100, 60, grid(11, 7, 10.0), (east, north) => {
    north / 20.0 - 0.4 * max(east - 30.0, 0.0)
  })

  bank = samples.area_in_meters("Bank", [(30.0, 0.0), (100.0, 0.0), (100.0, 60.0), (30.0, 60.0)])
  made = layout_of(Trial { ..trial, obstacles: [bank] })
  expect is_near(made.frame.bearing(), 90.0) and is_near(made.degrees_off_contour, 0.0)

  all = samples.area_in_meters("Marsh", [(-9.0, -9.0), (109.0, -9.0), (109.0, 69.0), (-9.0, 69.0)])
  expect layout_of(Trial { ..trial, obstacles: [all] }) fails layout.TooSmall { plots: 0, .. }
}

const hillside: [u8] = embed "../examples/hillside.json"

// The example has no bank or terrace, so its main contour should be close to the one that averaging
// its slopes gives, as if it were even.
test "the example's rows are within 5° of the mean of its slopes" {
  example = trial.read(hillside)
  north_up = Frame { origin: example.field[0].position(), along: Vec2 { x: 1.0, y: 0.0 } }
  ground = north_up.ground(example)
  places = places_in_field(example, north_up, ground, square_grid(ground.bounds()))
  up = uphill_on_even_slope(samples.terrain_of(example), places) else panic("it slopes")

  mean_bearing = 108.5
  expect is_near(up.y.atan2(-up.x).to_degrees(), mean_bearing)
  expect (plan.make(example).frame.bearing() - mean_bearing).abs() <= 5.0
}
