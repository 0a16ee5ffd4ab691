// The researcher's file, and the checks that it has to pass. Its lengths are in meters.
import json { Json }
import vectors { Vec2 }
import ./coverage
import ./geometry { Point }
import ./mistakes { Mistake, ObstacleFault }
import ./names { Name, variety_key, without_direction_controls }
import ./outlines
import ./terrain { Position, Spot, Terrain }

// A point farther than this from the field is a mistyped number. The limit also keeps the exact
// geometry's products well inside an Int.
const max_reach = 10_000.0

pub type Coordinate = F64 where -10_000_000.0 <= it <= 10_000_000.0  // Any UTM position fits.
pub type Height = F64 where -10_000.0 <= it <= 10_000.0
pub type Radius = F64 where 0.01 <= it <= max_reach
pub type Bearing = F64 where 0.0 <= it <= 360.0
pub type Meters = Decimal(2)
pub type Gap = Meters where 0.1 <= it <= 100
pub type Width = Meters where 0.1 <= it <= 100
pub type Alley = Meters where 0 <= it <= 100
pub type TreeCount = Int where 1 <= it <= 10_000
pub type BorderRows = Int where 0 <= it <= 10_000
pub type BlockCount = Int where it >= 1
pub type PlotNumber = Int where it >= 1

pub data Corner { east: Coordinate, north: Coordinate }
pub data SpotHeight { east: Coordinate, north: Coordinate, height: Height }
pub data ShadeTree { east: Coordinate, north: Coordinate, radius: Radius }
pub data Spacing { in_row: Gap, between_rows: Gap }

// An obstacle as the file gives it. `read` checks that it has a line and a width, or else just an
// area.
pub data ObstacleEntry {
  name: Name,
  line: List<Corner>? = none,
  width: Width? = none,
  area: List<Corner>? = none,
}

// The measured trees of one plot, and how many rings of border trees surround them.
pub data PlotSize { rows: TreeCount = 2, trees_per_row: TreeCount = 5, border: BorderRows = 1 }

// A request for a variety in one plot. `read` respells the variety as the trial's list has it.
pub data Request { plot: PlotNumber, variety: Text }

pub data Trial {
  title: Name = "Coffee variety trial",
  field: List<Corner>,
  spot_heights: List<SpotHeight>,
  shade_trees: List<ShadeTree> = [],
  obstacles: List<ObstacleEntry> = [],
  spacing: Spacing,
  alley: Alley = 0,
  row_bearing: Bearing? = none,
  plot: PlotSize = PlotSize {},
  varieties: List<Name>,
  blocks: BlockCount,
  seed: Int,
  fixed_plots: List<Request> = [],
}

pub Trial is Json

pub fn Corner.position(self) -> Position { Vec2 { x: @east, y: @north } }
pub fn SpotHeight.position(self) -> Position { Vec2 { x: @east, y: @north } }
pub fn ShadeTree.position(self) -> Position { Vec2 { x: @east, y: @north } }

// To the nearest centimeter, on the survey's own axes.
pub fn Corner.point(self) -> Point { Point.from_meters(@east, @north) }

pub fn Trial.terrain(self) -> Terrain {
  spots = @spot_heights.map(spot => Spot { position: spot.position(), height: spot.height })
  Terrain.through(spots) else fail Mistake.spots_in_line
}

pub fn Trial.uncovered_corners(self) -> List<Int> {
  corners = @field.map(corner => corner.position())
  coverage.uncovered_corners(corners, @spot_heights.map(spot => spot.position()))
}

pub fn read(source: [u8]) -> Trial {
  var trial = json.decode_strict<Trial>(source)

  outlines.drop_closing_corner(edit trial.field)
  for edit obstacle in trial.obstacles {
    if edit obstacle.area is some(corners) { outlines.drop_closing_corner(edit corners) }
  }

  if outlines.lacks_corners(trial.field) { fail Mistake.bad_field(:too_few_corners) }
  fence = trial.field.map(corner => corner.position())
  spots = trial.spot_heights.map(spot => spot.position())
  origin = fence[0]
  check_reach(origin, "field", fence)
  check_reach(origin, "spot_heights", spots)
  check_reach(origin, "shade_trees", trial.shade_trees.map(tree => tree.position()))
  if outlines.fault_in(trial.field) is some(fault) { fail Mistake.bad_field(fault) }

  for at, obstacle in trial.obstacles { check_obstacle(origin, at + 1, obstacle) }
  check_varieties(trial.varieties)
  for edit name in trial.varieties { name = without_direction_controls(name) }
  for edit obstacle in trial.obstacles { obstacle.name = without_direction_controls(obstacle.name) }
  trial.fixed_plots = checked_requests(trial.fixed_plots, trial.varieties)
  if coverage.first_distant_spot(fence, spots) is some(item) {
    fail Mistake.distant_spot(item: item)
  }

  trial
}

fn is_too_far(origin: Position, position: Position) -> Bool {
  (position - origin).length() > max_reach
}

fn check_reach(origin: Position, list: Str, positions: [Position]) {
  for at, position in positions {
    if is_too_far(origin, position) { fail Mistake.too_far(list: list, item: at + 1) }
  }
}

// The reach comes first, since the exact test of an outline relies on it.
fn check_obstacle(origin: Position, item: Int, obstacle: ObstacleEntry) {
  positions = (obstacle.line else []) + (obstacle.area else [])
  if positions.any(corner => is_too_far(origin, corner.position())) {
    fail Mistake.too_far(list: "obstacles", item: item)
  }

  if obstacle.fault() is some(fault) { fail Mistake.bad_obstacle(item: item, fault: fault) }
}

fn ObstacleEntry.fault(self) -> ObstacleFault? {
  match (@line, @width, @area) {
    (some(positions), some(_), none) => line_fault(positions)
    (none, none, some(corners)) =>
      outlines.fault_in(corners).map(fault => ObstacleFault.bad_area(fault))
    (none, _, none) => :no_shape
    (some(_), _, some(_)) => :both_shapes
    (some(_), none, none) => :missing_width
    (none, some(_), some(_)) => :unwanted_width
  }
}

fn line_fault(positions: [Corner]) -> ObstacleFault? {
  if positions.size < 2 { return :too_few_positions }
  pieces = geometry.pieces(positions.map(position => position.point()))
  pieces
    .find_where(piece => piece.from == piece.to)
    .map(at => ObstacleFault.repeated_position(at + 1))
}

// Two spellings of one name would put that variety in every block twice.
fn check_varieties(varieties: [Name]) {
  if varieties.is_empty() { fail Mistake.no_varieties }
  var seen = Set<Text>()
  for name in varieties {
    key = variety_key(name)
    if seen.has(key) { fail Mistake.repeated_variety(name) }
    seen.add(key)
  }
}

// Returns the requests, with each variety spelled as in `varieties`.
fn checked_requests(requests: [Request], varieties: [Name]) -> List<Request> {
  spellings = Map.of(varieties, name => (variety_key(name), copy name))
  var checked = List<Request>(), named = Set<Int>()
  for at, request in requests {
    variety = spellings.get(variety_key(request.variety))
      else fail Mistake.unknown_variety(item: at + 1, name: request.variety)
    if not named.add(request.plot) { fail Mistake.repeated_plot(item: at + 1, plot: request.plot) }
    checked.push(Request { plot: request.plot, variety })
  }

  checked
}
