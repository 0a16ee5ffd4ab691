import ./samples { corners_of, is_near, layout_of, rectangle_corners, terrace, tilted }
import ./trial { ShadeTree }

// ## How many plots fit, and the offer

test "a field that's too small says what it holds" {
  expect layout_of(tilted(0.0, 0.2, each(3, Int.max_value()))) fails TooSmall {
    blocks: 2,
    plots: 6,
    ..,
  }

  field = corners_of([(0.0, 0.0), (9.0, 0.0), (0.0, 9.0)])
  expect layout_of(Trial { ..tilted(0.0, 0.2, 1), field }) fails TooSmall {
    blocks: 0,
    plots: 0,
    ..,
  }
}

test "the number of blocks that's offered fits, and one more doesn't" (hill: samples.Hill) {
  trial = hill.trial()
  _ = layout_of(Trial { ..trial, blocks: 9999 }) catch TooSmall(most) {
    expect most.plots == capacity(trial, samples.terrain_of(trial))
    if most.blocks > 0 {
      layout = layout_of(Trial { ..trial, blocks: most.blocks })
      expect layout.plots.size >= most.blocks * trial.varieties.size
    }

    expect layout_of(Trial { ..trial, blocks: most.blocks + 1 }) fails TooSmall { .. }
    return
  }

  expect false
}

expect TooSmall { blocks: 1, plots: 1, blocks_wanted: 2, varieties: 1 }.message()
  == "could fit 1 block of the 2 requested: there's room for 1 plot, and each block needs 1"

test "any offer can be copied from the refusal into the trial file" (blocks: BlockCount) {
  message = TooSmall { blocks, plots: blocks, blocks_wanted: blocks, varieties: 1 }.message()
  offer = message.trim_prefix("could fit ").cut(' ').0
  expect trial.read(terrace.replace(`"blocks": 2`, "\"blocks\": {offer}")).blocks == blocks
}

test "a field with 15 cm to spare isn't refused because its fence is 1 cm out of true" {
  field = corners_of([(0.0, 0.0), (42.0, 0.01), (42.0, 16.16), (0.0, 16.16)])
  expect layout_of(Trial { ..tilted(0.0, 0.2, 2), field, row_bearing: 90.0 }).plots.size == 6
}

type Degrees = Int where 0 <= it < 360
type Count = Int where 1 <= it <= 5

// The claims only say that the offer is the best of the search. This says what that should be.
test "a bare rectangle at any angle is offered all the plots that it has the area for" (
  turn: Degrees,
  across: Count,
  up: Count,
) {
  // The plots are 14 m by 8 m, and 5 cm more allows for rounding.
  (width, depth) = (14.0 * F64(across) + 0.05, 8.0 * F64(up) + 0.05)
  (cos, sin) = (F64(turn).to_radians().cos(), F64(turn).to_radians().sin())
  turned = rectangle_corners(width, depth).map(((x, y)) => (x * cos - y * sin, x * sin + y * cos))
  field = corners_of(turned)

  _ = layout_of(Trial { ..tilted(0.0, 0.2, 99), field }) catch TooSmall(room) {
    expect room.plots == across * up and room.blocks == across * up / 3
    return
  }

  expect false
}

type Slack = Int where 0 <= it <= 300  // centimeters

// The plots are laid first, in strips with a shade tree wedged between each two. The fence goes
// tightly around them, and bulges below and above.
test "plots that fit in strips along the contour are all found there" (
  across: Count,
  gaps: [Slack; 3],
  bulges: (Slack, Slack),
) {
  width = 14.0 * F64(across)
  var depth = 8.0, shade_trees = List<ShadeTree>()
  for gap in gaps {
    radius = F64(gap) / 100.0
    if gap > 0 {
      shade_trees.push(ShadeTree { east: 7.0, north: depth + radius, radius })
    }

    depth += 2.0 * radius + 8.0
  }

  (below, above) = (F64(-bulges.0) / 100.0, depth + F64(bulges.1) / 100.0)
  field =
    corners_of([(0.0, 0.0), (7.0, below), (width, 0.0), (width, depth), (7.0, above), (0.0, depth)])
  trial = Trial { ..tilted(0.0, 0.2, 4 * across), field, shade_trees, varieties: ["A"] }
  expect is_near(layout_of(Trial { ..trial, row_bearing: 90.0 }).degrees_off_contour, 0.0)
  expect layout_of(trial).degrees_off_contour is some(degrees) and degrees < 5.1
}

// ## Which way the rows are turned

test "rows follow the contour, with uphill on their left" {
  expect is_near(layout_of(tilted(0.0, 0.2, 2)).frame.bearing(), 90.0)
  expect is_near(layout_of(tilted(0.0, -0.2, 2)).frame.bearing(), 270.0)

  // Two plots fit askew.
  askew = layout_of(Trial { ..tilted(-0.01, 0.2, 1), varieties: ["A", "B"] })
  expect is_near(askew.frame.bearing(), 87.14) and is_near(askew.degrees_off_contour, 0.0)
}

test "rows turn off the contour only if the blocks need it" {
  full = layout_of(tilted(-0.01, 0.2, 2))
  expect is_near(full.frame.bearing(), 90.0) and is_near(full.degrees_off_contour, 2.86)
}

test "on flat ground, rows follow the longest side" {
  flat = layout_of(tilted(0.0, 0.0, 1))
  expect is_near(flat.frame.bearing(), 90.0) and flat.degrees_off_contour is none
}

test "a given bearing is kept, even if fewer blocks fit" {
  expect layout_of(Trial { ..tilted(0.0, 0.2, 2), row_bearing: 0.0 }) fails TooSmall {
    blocks: 1,
    plots: 5,
    ..,
  }
}

// ## Rows along an obstacle's line

// Four plots fit between the two banks, but only in a strip that follows them.
fn between_banks(blocks: Int) -> Trial {
  Trial {
    ..samples.rectangle(60.0, 12.0),
    obstacles: [
      samples.line_in_meters("Bank", [(-12.0, -1.8), (72.0, 1.7)], 4),
      samples.line_in_meters("Bank", [(-12.0, 10.35), (72.0, 13.85)], 4),
    ],
    row_bearing: none,
    varieties: ["74110", "Geisha"],
    blocks,
  }
}

test "rows follow a terrace's banks, unless a bearing is given" {
  expect layout_of(between_banks(3)) fails TooSmall {
    blocks: 2,
    plots: 4,
    blocks_wanted: 3,
    varieties: 2,
  }

  expect is_near(layout_of(between_banks(2)).frame.bearing(), 87.61)
  expect layout_of(Trial { ..between_banks(2), row_bearing: 90.0 }) fails TooSmall { plots: 0, .. }
}

test "rows keep to the contour, or on flat ground the fence, if the blocks fit that way" {
  path = samples.line_in_meters("Path", [(-12.0, -9.0), (72.0, -5.5)], 1)
  trial = Trial { ..tilted(0.0, each(0.0, 0.2), 1), varieties: ["A"], obstacles: [path] }
  expect is_near(layout_of(trial).frame.bearing(), 90.0)
}

test "just the 8 longest pieces are followed, and the earlier on a tie" {
  trial = between_banks(2)

  // Each path is as long as a bank, and outside the field.
  paths = List.filled_by(8, i => {
    start = 100.1 + 37.3 * F64(i)
    samples.line_in_meters("Path", [(start, start), (start + 3.5, start + 84.0)], 1)
  })

  short = samples.line_in_meters("Path", List.filled_by(20, i => (F64(i), 50.0 + F64(i % 2))), 1)
  obstacles = each(trial.obstacles + paths, paths.first_items(7) + [short] + trial.obstacles)
  expect layout_of(Trial { ..trial, obstacles }).plots.size == 4
  expect layout_of(Trial { ..trial, obstacles: paths + trial.obstacles }) fails TooSmall { .. }
}
