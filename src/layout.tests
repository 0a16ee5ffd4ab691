import ./samples { corners_of, rectangle_corners, terrace }
import ./trial { Corner, PlotSize, ShadeTree, SpotHeight }

// The terrace, on a plane that rises by these amounts in each meter.
fn tilted(east: F64, north: F64, blocks: Int) -> Trial {
  base = trial.read(terrace)
  spot_heights = base.spot_heights.map(spot => SpotHeight {
    ..spot,
    height: 1750.0 + east * spot.east + north * spot.north,
  })

  Trial { ..base, spot_heights, blocks }
}

fn layout_of(trial: Trial) -> Layout { fit(trial, samples.terrain_of(trial)) }

fn is_near(value: F64?, expected: F64) -> Bool { value is some(x) and (x - expected).abs() < 0.1 }

test "rows follow the contour, with uphill on their left" {
  expect is_near(layout_of(tilted(0.0, 0.2, 2)).frame.bearing(), 90.0)
  expect is_near(layout_of(tilted(0.0, -0.2, 2)).frame.bearing(), 270.0)

  // Two plots fit askew.
  askew = layout_of(Trial { ..tilted(-0.01, 0.2, 1), varieties: ["A", "B"] })
  expect is_near(askew.frame.bearing(), 87.14) and is_near(askew.degrees_off_contour, 0.0)
}

test "rows turn off the contour only if the blocks need it" {
  full = layout_of(tilted(-0.01, 0.2, 2))
  expect is_near(full.frame.bearing(), 90.0) and is_near(full.degrees_off_contour, 2.86)
}

test "on flat ground, rows follow the longest side" {
  flat = layout_of(tilted(0.0, 0.0, 1))
  expect is_near(flat.frame.bearing(), 90.0) and flat.degrees_off_contour is none
}

test "a given bearing is kept, even if fewer blocks fit" {
  expect layout_of(Trial { ..tilted(0.0, 0.2, 2), row_bearing: 0.0 }) fails TooSmall {
    blocks: 1,
    plots: 5,
    ..,
  }
}

test "a field that's too small says what it holds" {
  expect layout_of(tilted(0.0, 0.2, each(3, Int.max_value()))) fails TooSmall {
    blocks: 2,
    plots: 6,
    ..,
  }

  field = corners_of([(0.0, 0.0), (9.0, 0.0), (0.0, 9.0)])
  expect layout_of(Trial { ..tilted(0.0, 0.2, 1), field }) fails TooSmall {
    blocks: 0,
    plots: 0,
    ..,
  }
}

test "the number of blocks that's offered fits, and one more doesn't" (hill: samples.Hill) {
  trial = hill.trial()
  _ = layout_of(Trial { ..trial, blocks: 9999 }) catch TooSmall(most) {
    expect most.plots == capacity(trial, samples.terrain_of(trial))
    if most.blocks > 0 {
      layout = layout_of(Trial { ..trial, blocks: most.blocks })
      expect layout.plots.size >= most.blocks * trial.varieties.size
    }

    expect layout_of(Trial { ..trial, blocks: most.blocks + 1 }) fails TooSmall { .. }
    return
  }

  expect false
}

expect TooSmall { blocks: 1, plots: 1, blocks_wanted: 2, varieties: 1 }.message()
  == "could fit 1 block of the 2 requested: there's room for 1 plot, and each block needs 1"

test "any offer can be copied from the refusal into the trial file" (blocks: BlockCount) {
  message = TooSmall { blocks, plots: blocks, blocks_wanted: blocks, varieties: 1 }.message()
  offer = message.trim_prefix("could fit ").cut(' ').0
  expect trial.read(terrace.replace(`"blocks": 2`, "\"blocks\": {offer}")).blocks == blocks
}

test "a field with 15 cm to spare isn't refused because its fence is 1 cm out of true" {
  field = corners_of([(0.0, 0.0), (42.0, 0.01), (42.0, 16.16), (0.0, 16.16)])
  expect layout_of(Trial { ..tilted(0.0, 0.2, 2), field, row_bearing: 90.0 }).plots.size == 6
}

type Degrees = Int where 0 <= it < 360
type Count = Int where 1 <= it <= 5

// The claims only say that the offer is the best of the search. This says what that should be.
test "a bare rectangle at any angle is offered all the plots that it has the area for" (
  turn: Degrees,
  across: Count,
  up: Count,
) {
  // The plots are 14 m by 8 m, and 5 cm more allows for rounding.
  (width, depth) = (14.0 * F64(across) + 0.05, 8.0 * F64(up) + 0.05)
  (cos, sin) = (F64(turn).to_radians().cos(), F64(turn).to_radians().sin())
  turned = rectangle_corners(width, depth).map(((x, y)) => (x * cos - y * sin, x * sin + y * cos))
  field = corners_of(turned)

  _ = layout_of(Trial { ..tilted(0.0, 0.2, 99), field }) catch TooSmall(room) {
    expect room.plots == across * up and room.blocks == across * up / 3
    return
  }

  expect false
}

type Slack = Int where 0 <= it <= 300  // centimeters

// The plots are laid first, in strips with a shade tree wedged between each two. The fence goes
// tightly around them, and bulges below and above.
test "plots that fit in strips along the contour are all found there" (
  across: Count,
  gaps: [Slack; 3],
  bulges: (Slack, Slack),
) {
  width = 14.0 * F64(across)
  var depth = 8.0, shade_trees = List<ShadeTree>()
  for gap in gaps {
    radius = F64(gap) / 100.0
    if gap > 0 {
      shade_trees.push(ShadeTree { east: 7.0, north: depth + radius, radius })
    }

    depth += 2.0 * radius + 8.0
  }

  (below, above) = (F64(-bulges.0) / 100.0, depth + F64(bulges.1) / 100.0)
  field =
    corners_of([(0.0, 0.0), (7.0, below), (width, 0.0), (width, depth), (7.0, above), (0.0, depth)])
  trial = Trial { ..tilted(0.0, 0.2, 4 * across), field, shade_trees, varieties: ["A"] }
  expect is_near(layout_of(Trial { ..trial, row_bearing: 90.0 }).degrees_off_contour, 0.0)
  expect layout_of(trial).degrees_off_contour is some(degrees) and degrees < 5.1
}

fn bearing_of_one_block(trial: Trial) -> F64 {
  layout_of(Trial { ..trial, blocks: 1 }).frame.bearing()
}

test "one boulder doesn't turn the rows down the hill" {
  trial = samples.even_slope(0.03, [(20.0, 18.0, -0.5), (20.3, 18.0, 0.5)])
  expect (bearing_of_one_block(trial) - 90.0).abs() < 10.0
}

type Rise = Int where 3 <= it <= 40       // percent
type East = Int where 500 <= it <= 7900   // centimeters
type North = Int where 500 <= it <= 4300  // centimeters
type Apart = Int where -100 <= it <= 100  // centimeters

test "wherever a step of 1 m is on an even slope, the rows still follow the contour" (
  rise: Rise,
  place: (East, North),
  apart: (Apart, Apart),
) {
  foot = (F64(place.0) / 100.0, F64(place.1) / 100.0, -0.5)
  top = (F64(place.0 + apart.0) / 100.0, F64(place.1 + apart.1) / 100.0, 0.5)
  trial = samples.even_slope(F64(rise) / 100.0, [foot, top])
  expect (bearing_of_one_block(trial) - 90.0).abs() < 10.0
}

// A strip that runs along two sides of a square.
fn l_shaped(east: F64, north: F64, width: F64) -> List<Corner> {
  corners_of([(0.0, 0.0), (east, 0.0), (east, width), (width, width), (width, north), (0.0, north)])
}

test "a narrow, bent field on a slope isn't taken for flat" {
  made = layout_of(Trial { ..tilted(0.2, 0.0, 2), field: l_shaped(700.0, 700.0, 10.0) })
  expect is_near(made.degrees_off_contour, 0.0) and is_near(made.frame.bearing(), 180.0)
}

type Arm = Int where 30 <= it <= 900
type Width = Int where 4 <= it <= 20

test "on an even slope, rows follow the contour however narrow the field is" (
  uphill: Degrees,
  arms: (Arm, Arm),
  width: Width,
) {
  up = frame.direction_of_bearing(F64(uphill))
  made = layout_of(Trial {
    ..tilted(0.2 * up.x, 0.2 * up.y, 1),
    field: l_shaped(F64(arms.0), F64(arms.1), F64(width)),
    plot: PlotSize { rows: 1, trees_per_row: 1, border: 0 },
  })

  expect is_near(made.degrees_off_contour, 0.0) and made.frame.across().dot(up) > 0.9999
}

// Four plots fit between the two banks, but only in a strip that follows them.
fn between_banks(blocks: Int) -> Trial {
  Trial {
    ..samples.rectangle(60.0, 12.0),
    obstacles: [
      samples.line_in_meters("Bank", [(-12.0, -1.8), (72.0, 1.7)], 4),
      samples.line_in_meters("Bank", [(-12.0, 10.35), (72.0, 13.85)], 4),
    ],
    row_bearing: none,
    varieties: ["74110", "Geisha"],
    blocks,
  }
}

test "rows follow a terrace's banks, unless a bearing is given" {
  expect layout_of(between_banks(3)) fails TooSmall {
    blocks: 2,
    plots: 4,
    blocks_wanted: 3,
    varieties: 2,
  }

  expect is_near(layout_of(between_banks(2)).frame.bearing(), 87.61)
  expect layout_of(Trial { ..between_banks(2), row_bearing: 90.0 }) fails TooSmall { plots: 0, .. }
}

test "rows keep to the contour, or on flat ground the fence, if the blocks fit that way" {
  path = samples.line_in_meters("Path", [(-12.0, -9.0), (72.0, -5.5)], 1)
  trial = Trial { ..tilted(0.0, each(0.0, 0.2), 1), varieties: ["A"], obstacles: [path] }
  expect is_near(layout_of(trial).frame.bearing(), 90.0)
}

test "just the 8 longest pieces are followed, and the earlier on a tie" {
  trial = between_banks(2)

  // Each path is as long as a bank, and outside the field.
  paths = List.filled_by(8, i => {
    start = 100.1 + 37.3 * F64(i)
    samples.line_in_meters("Path", [(start, start), (start + 3.5, start + 84.0)], 1)
  })

  short = samples.line_in_meters("Path", List.filled_by(20, i => (F64(i), 50.0 + F64(i % 2))), 1)
  obstacles = each(trial.obstacles + paths, paths.first_items(7) + [short] + trial.obstacles)
  expect layout_of(Trial { ..trial, obstacles }).plots.size == 4
  expect layout_of(Trial { ..trial, obstacles: paths + trial.obstacles }) fails TooSmall { .. }
}

// It rises 5% northward, and its last 10 m eastward drop 4 m.
fn banked() -> Trial {
  samples.surveyed_at(100, 60, samples.grid(11, 7, 10.0), (east, north) => {
    north / 20.0 - if east == 100.0 { 4.0 } else { 0.0 }
  })
}

test "a bank along the fence doesn't turn the rows, whether or not it's an obstacle" {
  bank = samples.area_in_meters("Bank", [(90.0, 0.0), (100.0, 0.0), (100.0, 60.0), (90.0, 60.0)])
  made = layout_of(Trial { ..banked(), obstacles: List.filled(each(1, 0), bank) })
  expect is_near(made.frame.bearing(), 90.0) and is_near(made.degrees_off_contour, 0.0)
}

test "rows that are dead level beside a bank aren't called off the contour" {
  expect is_near(layout_of(Trial { ..banked(), row_bearing: 90.0 }).degrees_off_contour, 0.0)
}

test "rows follow terraces that are 4 m wide, and drain 2% along their length" {
  (width, depth, blocks) = each((30, 64, 2), (60, 128, 3))
  places = samples.grid(width + 1, depth, 1.0).map(((east, north)) => (east, north + 0.5))
  trial =
    samples.surveyed_at(width, depth, places, (east, north) => (north / 4.0).floor() + east / 50.0)
  expect 85.0 <= layout_of(Trial { ..trial, blocks }).frame.bearing() <= 100.0
}

fn degrees_from(trial: Trial, uphill: Position) -> F64 {
  across = layout_of(trial).frame.across()
  across.cross(uphill).abs().atan2(across.dot(uphill)).to_degrees()
}

// Three plots of one tree fit in any direction, so only the ground decides.
fn with_small_plots(trial: Trial) -> Trial {
  Trial { ..trial, plot: PlotSize { rows: 1, trees_per_row: 1, border: 0 }, varieties: ["A"] }
}

type Tens = Int where 3 <= it <= 12
type Percent = Int where 1 <= it <= 60
type Fence = north | east | south | west
type Drop = Int where -800 <= it <= 800
type Power = Int where -2 <= it <= 1

test "a bank along any one fence, however high, leaves the rows on the slope's contour" (
  size: (Tens, Tens),
  uphill: Degrees,
  rise: Percent,
  fence: Fence,
  drop: (Drop, Power),
) {
  (width, depth) = (10 * size.0, 10 * size.1)
  height = F64(drop.0) * 10.0.powi(drop.1)
  up = frame.direction_of_bearing(F64(uphill))
  places = samples.grid(size.0 + 1, size.1 + 1, 10.0)
  trial = samples.surveyed_at(width, depth, places, (east, north) => {
    is_bank = match fence {
      :north => north == F64(depth)
      :east => east == F64(width)
      :south => north == 0.0
      :west => east == 0.0
    }

    slope = (up.x * east + up.y * north) * F64(rise) / 100.0
    if is_bank { slope - height } else { slope }
  })

  // A bank of 1 or 2 cm can pass for the rounding of an even slope's heights.
  limit = if 0.0 < height.abs() < 0.025 { 5.0 } else { 1.0 }
  expect degrees_from(with_small_plots(trial), up) < limit
}

type Wild = Int where -300 <= it <= 300

test "the rows follow the contour of most of the field, whatever the rest is like" (
  uphill: Degrees,
  rise: Percent,
  rest: [Wild; 28],
) {
  up = frame.direction_of_bearing(F64(uphill))
  var trial = samples.surveyed_at(100, 60, samples.grid(11, 7, 10.0), (east, north) => {
    (up.x * east + up.y * north) * F64(rise) / 100.0
  })

  // These are the heights of the first 40 m eastward.
  for at, height in rest { trial.spot_heights[at].height = 1750.0 + F64(height) }
  expect degrees_from(with_small_plots(trial), up) < 1.0
}

type Side = Int where 12 <= it <= 40
type Tread = Int where 2 <= it <= 6

// Each terrace is 1 m above the last, and drains 2% to the right.
fn terraced(up: Position, tread: Int, east: F64, north: F64) -> F64 {
  ((up.x * east + up.y * north) / F64(tread)).floor() + (up.y * east - up.x * north) / 50.0
}

fn uphill_of_terraces(up: Position, tread: Int) -> Position {
  up.scale(1.0 / F64(tread)) + Vec2 { x: up.y, y: -up.x }.scale(0.02)
}

test "rows follow terraces that face any way, with a height every meter" (
  size: (Side, Side),
  facing: Degrees,
  tread: Tread,
) {
  up = frame.direction_of_bearing(F64(facing))
  places = samples.grid(size.0, size.1, 1.0).map(((east, north)) => (east + 0.5, north + 0.5))
  trial =
    samples.surveyed_at(size.0, size.1, places, (east, north) => terraced(up, tread, east, north))
  expect degrees_from(with_small_plots(trial), uphill_of_terraces(up, tread)) < 5.0
}

// Evenly spaced samples could all fall on the treads, at a length such as 16 or 32 terraces.
test "rows follow terraces on a field of any length" {
  (tread, count) = (each(4, 10), each(3, 8, 16, 31, 32, 33, 64))
  up = frame.direction_of_bearing(0.0)
  places = samples.grid(6, tread * count / 2, 2.0).map(((east, north)) => (east, north + 1.0))
  trial = samples.surveyed_at(
    10,
    tread * count,
    places,
    (east, north) => terraced(up, tread, east, north),
  )
  expect degrees_from(with_small_plots(trial), uphill_of_terraces(up, tread)) < 7.0
}

// These bearings are from before the main contour was the one that most of the field shares. The
// rows have to run down the slope, so either way is as good, but a trial may be planted already.
test "an even slope keeps its bearing, even where the reverse would do as well" {
  (rise, bearing) = each((0.05, 90.0), (0.1, 270.0), (0.25, 270.0), (-0.1, 270.0))
  corners = rectangle_corners(42.0, 16.0)
  trial = samples.surveyed_at(42, 16, corners, (east, _) => rise * east)
  expect is_near(layout_of(Trial { ..trial, varieties: ["A", "B"] }).frame.bearing(), bearing)
}

test "ground under an obstacle has no say, even if it's most of the field" {
  trial = samples.surveyed_at(100, 60, samples.grid(11, 7, 10.0), (east, north) => {
    north / 20.0 - 0.4 * max(east - 30.0, 0.0)
  })

  bank = samples.area_in_meters("Bank", [(30.0, 0.0), (100.0, 0.0), (100.0, 60.0), (30.0, 60.0)])
  made = layout_of(Trial { ..trial, obstacles: [bank] })
  expect is_near(made.frame.bearing(), 90.0) and is_near(made.degrees_off_contour, 0.0)

  all = samples.area_in_meters("Marsh", [(-9.0, -9.0), (109.0, -9.0), (109.0, 69.0), (-9.0, 69.0)])
  expect layout_of(Trial { ..trial, obstacles: [all] }) fails TooSmall { plots: 0, .. }
}

// The blocks fit only along a fence, and both fences are 45° off the contour.
test "the height of a bank doesn't decide between rows that are equally far off the contour" (
  drop: Drop,
) {
  if drop == 0 { return }
  trial = samples.surveyed_at(60, 60, samples.grid(7, 7, 10.0), (east, north) => {
    (east + north) / 20.0 - if east == 60.0 { F64(drop) / 10.0 } else { 0.0 }
  })

  expect is_near(layout_of(Trial { ..trial, blocks: 7 }).frame.bearing(), 90.0)
}

test "a bank of a few centimeters isn't taken for part of a gentle, even slope" {
  (rise, drop) = (each(0.002, 0.005, 0.01, 0.02), each(0.005, 0.01, 0.014, 0.02, 0.024, 0.03))
  trial = samples.surveyed_at(30, 30, samples.grid(4, 4, 10.0), (east, north) => {
    rise * north - if east == 30.0 { drop } else { 0.0 }
  })

  expect degrees_from(with_small_plots(trial), frame.direction_of_bearing(0.0)) < 5.0
}
