// The researcher's file, and how it's read. Its lengths are in meters.
import json { Json }
import vectors { Vec2 }
import ./checks
import ./geometry { Point }
import ./names { Name, without_direction_controls }
import ./outlines
import ./terrain { Position, Spot, Terrain }

// A point farther than this from the field is a mistyped number. The limit also keeps the exact
// geometry's products well inside an Int.
pub const max_reach = 10_000.0

pub type Coordinate = F64 where -10_000_000.0 <= it <= 10_000_000.0  // Any UTM position fits.
pub type Height = F64 where -10_000.0 <= it <= 10_000.0
pub type Radius = F64 where 0.01 <= it <= max_reach
pub type Bearing = F64 where 0.0 <= it <= 360.0
pub type Meters = Decimal(2)
pub type Gap = Meters where 0.1 <= it <= 100
pub type Width = Meters where 0.1 <= it <= 100
pub type Alley = Meters where 0 <= it <= 100
pub type TreeCount = Int where 1 <= it <= 10_000
pub type BorderRows = Int where 0 <= it <= 10_000
pub type BlockCount = Int where it >= 1
pub type PlotNumber = Int where it >= 1

pub data Corner { east: Coordinate, north: Coordinate }
pub data SpotHeight { east: Coordinate, north: Coordinate, height: Height }
pub data ShadeTree { east: Coordinate, north: Coordinate, radius: Radius }
pub data Spacing { in_row: Gap, between_rows: Gap }

// An obstacle as the file gives it. `read` checks that it has a line and a width, or else just an
// area.
pub data ObstacleEntry {
  name: Name,
  line: List<Corner>? = none,
  width: Width? = none,
  area: List<Corner>? = none,
}

// The measured trees of one plot, and how many rings of border trees surround them.
pub data PlotSize { rows: TreeCount = 2, trees_per_row: TreeCount = 5, border: BorderRows = 1 }

// A request for a variety in one plot. `read` respells the variety as the trial's list has it.
pub data Request { plot: PlotNumber, variety: Text }

pub data Trial {
  title: Name = "Coffee variety trial",
  field: List<Corner>,
  spot_heights: List<SpotHeight>,
  shade_trees: List<ShadeTree> = [],
  obstacles: List<ObstacleEntry> = [],
  spacing: Spacing,
  alley: Alley = 0,
  row_bearing: Bearing? = none,
  plot: PlotSize = PlotSize {},
  varieties: List<Name>,
  blocks: BlockCount,
  seed: Int,
  fixed_plots: List<Request> = [],
}

pub Trial is Json

pub fn Corner.position(self) -> Position { Vec2 { x: @east, y: @north } }
pub fn SpotHeight.position(self) -> Position { Vec2 { x: @east, y: @north } }
pub fn ShadeTree.position(self) -> Position { Vec2 { x: @east, y: @north } }

// To the nearest centimeter, on the survey's own axes.
pub fn Corner.point(self) -> Point { Point.from_meters(@east, @north) }

pub fn Trial.fence_positions(self) -> List<Position> { @field.map(corner => corner.position()) }
pub fn Trial.spot_positions(self) -> List<Position> { @spot_heights.map(spot => spot.position()) }

// Returns none if the spots are in one line.
pub fn Trial.terrain(self) -> Terrain? {
  Terrain.through(@spot_heights.map(spot => Spot {
    position: spot.position(),
    height: spot.height,
  }))
}

// The survey is left for `plan.make` to check.
pub fn read(source: [u8]) -> Trial {
  var trial = json.decode_strict<Trial>(source)
  trial.drop_closing_corners()
  requested = checks.check_file(trial)

  // The names are changed last, so that a refusal quotes them as they were typed.
  trial.clean_names()
  trial.respell_requests(requested)
  trial
}

fn Trial.drop_closing_corners(edit self) {
  outlines.drop_closing_corner(edit @field)
  for edit obstacle in @obstacles {
    if edit obstacle.area is some(corners) { outlines.drop_closing_corner(edit corners) }
  }
}

fn Trial.clean_names(edit self) {
  for edit name in @varieties { name = without_direction_controls(name) }
  for edit obstacle in @obstacles { obstacle.name = without_direction_controls(obstacle.name) }
}

// Spells each request's variety as the list does. `requested` says where each is in the list.
fn Trial.respell_requests(edit self, requested: [Int]) {
  for at, variety in requested { @fixed_plots[at].variety = @varieties[variety] }
}
