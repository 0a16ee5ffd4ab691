import json
import ./geometry { Point }
import ./ground { Circle, Ground }
import ./layout { Layout }
import ./mistakes { Mistake }
import ./obstacle { Obstacle }
import ./plan { Plan }
import ./printed { Sheet }
import ./sheet
import ./terrain { Terrain }
import ./trial { Corner, ObstacleEntry, PlotSize, Request, ShadeTree, Spacing, SpotHeight, Trial }

// ## Ground on the plan

// Corners are (x, y), and shade trees are (x, y, radius).
pub fn ground_in_centimeters(corners: [(Int, Int)], shade: [(Int, Int, Int)]) -> Ground {
  Ground {
    fence: geometry.sides(corners.map(((x, y)) => Point { x, y })),
    shade: shade.map(((x, y, radius)) => Circle { center: Point { x, y }, radius }),
  }
}

pub fn line_in_centimeters(positions: [(Int, Int)], width: Int) -> Obstacle {
  pieces = geometry.pieces(positions.map(((x, y)) => Point { x, y }))
  Obstacle { name: "Drain", shape: :line(pieces: pieces, width: width) }
}

pub fn area_in_centimeters(corners: [(Int, Int)]) -> Obstacle {
  Obstacle { name: "Rock", shape: :area(ground_in_centimeters(corners, []).fence) }
}

// Eight corners, counterclockwise around the center, each at its own reach from it.
pub fn jagged(reaches: [Int], center: (Int, Int) = (0, 0)) -> List<(Int, Int)> {
  rays = [(1, 0), (1, 1), (0, 1), (-1, 1), (-1, 0), (-1, -1), (0, -1), (1, -1)]
  List.filled_by(8, i => (center.0 + rays[i].0 * reaches[i], center.1 + rays[i].1 * reaches[i]))
}

// ## Trials, in meters

// A field of 42 m by 16 m that rises to the north. It holds exactly two strips of three plots.
pub const terrace = """
  \{
    "field": [
      \{"east": 0, "north": 0}, \{"east": 42, "north": 0},
      \{"east": 42, "north": 16}, \{"east": 0, "north": 16}
    ],
    "spot_heights": [
      \{"east": 0, "north": 0, "height": 1750}, \{"east": 42, "north": 0, "height": 1750},
      \{"east": 21, "north": 16, "height": 1754}
    ],
    "spacing": \{"in_row": 2, "between_rows": 2},
    "varieties": ["74110", "Geisha", "Dessu"],
    "blocks": 2,
    "seed": 7
  }
  """

// Reads the terrace's file, with some of its text replaced.
pub fn read_with(before: Str, after: Str) -> Trial {
  expect terrace.contains(before)
  trial.read(terrace.replace(before, after))
}

pub fn corners_of(positions: [(F64, F64)]) -> List<Corner> {
  positions.map(((east, north)) => Corner { east, north })
}

pub fn line_in_meters(name: Str, positions: [(F64, F64)], width: trial.Width) -> ObstacleEntry {
  ObstacleEntry { name, line: corners_of(positions), width }
}

pub fn area_in_meters(name: Str, corners: [(F64, F64)]) -> ObstacleEntry {
  ObstacleEntry { name, area: corners_of(corners) }
}

// Each spot is (east, north, height).
pub fn spots_of(spots: [(F64, F64, F64)]) -> List<SpotHeight> {
  spots.map(((east, north, height)) => SpotHeight { east, north, height })
}

// Counterclockwise from the origin.
pub fn rectangle_corners(width: F64, depth: F64) -> List<(F64, F64)> {
  [(0.0, 0.0), (width, 0.0), (width, depth), (0.0, depth)]
}

// From the origin, by columns.
pub fn grid(columns: Int, rows: Int, step: F64) -> List<(F64, F64)> {
  List.filled_by(columns * rows, i => (step * F64(i / rows), step * F64(i % rows)))
}

// The terrace's trial, on a field of another size and with other spots. Every rectangular trial
// starts from this.
pub fn surveyed_rectangle(width: F64, depth: F64, spots: [(F64, F64, F64)]) -> Trial {
  field = corners_of(rectangle_corners(width, depth))
  Trial { ..trial.read(terrace), field, spot_heights: spots_of(spots) }
}

// It rises 25% to the north, with a height at each corner, and its rows run east.
pub fn rectangle(width: F64, depth: F64) -> Trial {
  spots =
    rectangle_corners(width, depth).map(((east, north)) => (east, north, 1750.0 + north / 4.0))
  Trial { ..surveyed_rectangle(width, depth, spots), row_bearing: 90.0 }
}

// Three blocks of four varieties, with a spot at each of these places. `height` is above 1750 m.
pub fn surveyed_at(
  width: Int,
  depth: Int,
  places: [(F64, F64)],
  height: fn(F64, F64) -> F64,
) -> Trial {
  spots = places.map(((east, north)) => (east, north, 1750.0 + height(east, north)))
  Trial {
    ..surveyed_rectangle(F64(width), F64(depth), spots),
    varieties: ["A", "B", "C", "D"],
    blocks: 3,
    seed: 1,
  }
}

// A field of 84 m by 48 m, for six blocks of six plots. It rises evenly to the north, and has nine
// spot heights on a grid. Each of `bumps` is one more, as (east, north, height above the slope).
pub fn even_slope(rise: F64, bumps: [(F64, F64, F64)]) -> Trial {
  nine = List.filled_by(9, i => (F64(i % 3 * 42), F64(i / 3 * 24), 0.0))
  spots = (nine + bumps).map(((east, north, bump)) => (east, north, 1750.0 + rise * north + bump))
  Trial {
    ..surveyed_rectangle(84.0, 48.0, spots),
    varieties: List.filled_by(6, i => "V{i}"),
    blocks: 6,
  }
}

// The terrace, on a plane that rises by these amounts in each meter.
pub fn tilted(east: F64, north: F64, blocks: Int) -> Trial {
  base = trial.read(terrace)
  spot_heights = base.spot_heights.map(spot => SpotHeight {
    ..spot,
    height: 1750.0 + east * spot.east + north * spot.north,
  })

  Trial { ..base, spot_heights, blocks }
}

// Two strips of three plots fit only if the drain is 15 m from the left, or from the right.
pub fn drained(east: F64) -> Trial {
  Trial {
    ..rectangle(44.0, 16.0),
    obstacles: [line_in_meters("Drain", [(east, -5.0), (east, 21.0)], 2)],
  }
}

pub fn requests(pairs: [(Int, Str)]) -> List<Request> {
  pairs.map(((plot, variety)) => Request { plot, variety })
}

// Two blocks, of P1 to P3 and P4 to P6, with these requests as (plot, variety).
pub fn field_day(pairs: [(Int, Str)]) -> Trial {
  Trial {
    ..rectangle(42.0, 16.0),
    varieties: ["74110", "Geisha", "Wush Wush"],
    fixed_plots: requests(pairs),
  }
}

// ## Generated trials

type Reach = Int where 15 <= it <= 45
type Offset = Int where -30 <= it <= 30
type Few = Int where 1 <= it <= 4
type Border = Int where 0 <= it <= 1
type Bearing = Int where 0 <= it <= 360
type Gap = Int where 150 <= it <= 300

const hill_center = (256_000.0, 848_000.0)

// A generated trial: an uneven, seven-cornered field with shade trees, at UTM coordinates.
pub data Hill {
  reaches: [Reach; 7],
  heights: [Offset; 7],
  shade: [(Offset, Offset, Few); 3],
  is_clockwise: Bool,
  gaps: (Gap, Gap),
  bearing: Bearing?,
  plot: (Few, Few, Border),
  varieties: Few,
  blocks: Few,
  seed: Int,
}

pub fn Hill.trial(self) -> Trial {
  (east, north) = hill_center
  field = List.filled_by(7, i => {
    angle = F64(i) * if @is_clockwise { -0.9 } else { 0.9 }
    reach = F64(@reaches[i])
    Corner { east: east + reach * angle.cos(), north: north + reach * angle.sin() }
  })

  Trial {
    field,
    spot_heights: List.filled_by(7, i => SpotHeight {
      east: field[i].east,
      north: field[i].north,
      height: 1750.0 + F64(@heights[i]) / 4.0,
    }),
    shade_trees: @shade.map(((x, y, radius)) => ShadeTree {
      east: east + F64(x),
      north: north + F64(y),
      radius: F64(radius),
    }),
    spacing: Spacing {
      in_row: trial.Meters.units(@gaps.0),
      between_rows: trial.Meters.units(@gaps.1),
    },
    row_bearing: @bearing.map(degrees => F64(degrees)),
    plot: PlotSize { rows: @plot.0, trees_per_row: @plot.1, border: @plot.2 },
    varieties: List.filled_by(@varieties, i => "V{i}"),
    blocks: @blocks,
    seed: @seed,
  }
}

type Millimeters = Int where -50_000 <= it <= 50_000
type Width = Int where 10 <= it <= 400
type Alley = Int where 0 <= it <= 300
type Patch = Int where 1 <= it <= 12

// A hill with alleys, a bent drain and a five-cornered rock. Both may reach past the fence.
pub data RoughHill {
  hill: Hill,
  drain: [(Millimeters, Millimeters); 3],
  width: Width,
  rock: (Offset, Offset),
  reaches: [Patch; 5],
  alley: Alley,
}

fn RoughHill.trial(self) -> Trial {
  (east, north) = hill_center
  drain = @drain.map(((x, y)) => (east + F64(x) / 1000.0, north + F64(y) / 1000.0))
  rock = List.filled_by(5, i => {
    (angle, reach) = (F64(i) * 1.25, F64(@reaches[i]))
    (east + F64(@rock.0) + reach * angle.cos(), north + F64(@rock.1) + reach * angle.sin())
  })

  Trial {
    ..@hill.trial(),
    obstacles: [
      line_in_meters("Drain", drain, trial.Meters.units(@width)),
      area_in_meters("Rock", rock),
    ],
    alley: trial.Meters.units(@alley),
  }
}

// A drain with two positions in a row the same is refused, so it has no sheet.
pub fn RoughHill.accepted(self) -> Trial? {
  trial.read(json.encode(@trial())) catch Mistake(mistake) {
    expect mistake is :bad_obstacle(1, :repeated_position(_))
    return none
  }
}

// ## Planning a trial

// Unlike `checks.check_survey`, this lets the field reach any distance past the spots.
pub fn terrain_of(trial: Trial) -> Terrain { trial.terrain() else panic("the spots cover an area") }

pub fn layout_of(trial: Trial) -> Layout { layout.fit(trial, terrain_of(trial)) }

pub fn is_near(value: F64?, expected: F64) -> Bool {
  value is some(x) and (x - expected).abs() < 0.1
}

// Plans the trial, or else as many blocks of it as are offered. Returns none if that's none.
pub fn plan_what_fits(trial: Trial) -> Plan? {
  plan.make(trial) catch layout.TooSmall(room) {
    if room.blocks == 0 { return none }
    plan.make(Trial { ..trial, blocks: room.blocks })
  }
}

pub fn sheet_for(trial: Trial) -> Sheet? { printed.read(sheet.draw(try plan_what_fits(trial))) }
