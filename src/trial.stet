// The researcher's file, and the checks that it has to pass. Its lengths are in meters.
import json { Json }
import unicode
import vectors { Vec2 }
import ./coverage
import ./geometry { Point }
import ./terrain { Position, Spot, Terrain }

// A point farther than this from the field is a mistyped number. The limit also keeps the exact
// geometry's products well inside an Int.
const max_reach = 10_000.0

pub type Coordinate = F64 where -10_000_000.0 <= it <= 10_000_000.0  // Any UTM position fits.
pub type Height = F64 where -10_000.0 <= it <= 10_000.0
pub type Radius = F64 where 0.01 <= it <= max_reach
pub type Bearing = F64 where 0.0 <= it <= 360.0
pub type Meters = Decimal(2)
pub type Gap = Meters where 0.1 <= it <= 100
pub type Alley = Meters where 0 <= it <= 100
pub type TreeCount = Int where 1 <= it <= 10_000
pub type BorderRows = Int where 0 <= it <= 10_000
pub type BlockCount = Int where it >= 1
pub type Name = Text where not visible_part(it).is_empty(), "can't be blank"

pub data Corner { east: Coordinate, north: Coordinate }
pub data SpotHeight { east: Coordinate, north: Coordinate, height: Height }
pub data ShadeTree { east: Coordinate, north: Coordinate, radius: Radius }
pub data Spacing { in_row: Gap, between_rows: Gap }

// The measured trees of one plot, and how many rings of border trees surround them.
pub data PlotSize { rows: TreeCount = 2, trees_per_row: TreeCount = 5, border: BorderRows = 1 }

pub data Trial {
  title: Name = "Coffee variety trial",
  field: List<Corner>,
  spot_heights: List<SpotHeight>,
  shade_trees: List<ShadeTree> = [],
  spacing: Spacing,
  alley: Alley = 0,
  row_bearing: Bearing? = none,
  plot: PlotSize = PlotSize {},
  varieties: List<Name>,
  blocks: BlockCount,
  seed: Int,
}

pub Trial is Json

pub fn Corner.position(self) -> Position { Vec2 { x: @east, y: @north } }
pub fn SpotHeight.position(self) -> Position { Vec2 { x: @east, y: @north } }
pub fn ShadeTree.position(self) -> Position { Vec2 { x: @east, y: @north } }

pub fn Trial.terrain(self) -> Terrain {
  spots = @spot_heights.map(spot => Spot { position: spot.position(), height: spot.height })
  Terrain.through(spots) else fail Mistake.spots_in_line
}

pub fn Trial.uncovered_corners(self) -> List<Int> {
  corners = @field.map(corner => corner.position())
  coverage.uncovered_corners(corners, @spot_heights.map(spot => spot.position()))
}

// Corners and list items are numbered from 1.
pub type Mistake =
  | too_few_corners
  | sides_cross(Int, Int)
  | too_far(list: Text, item: Int)
  | spots_in_line
  | uncovered(List<Int>)
  | no_varieties
  | repeated_variety(Text)

pub fn Mistake.message(self) -> Text {
  match self {
    :too_few_corners => "the field needs at least 3 corners"
    :sides_cross(first, second) => "the field's sides from corners {first} and {second} cross or touch; list each corner once, in order around the field"
    :too_far(list, item) => "item {item} of {list} is over 10 km from the field's first corner"
    :spots_in_line => "the slope needs at least 3 spot heights that aren't in one line"
    :uncovered(corners) => {
      names = corners.map(number => "C{number}").join(", ")
      "the spot heights don't cover the field: add a height at {names}"
    }
    :no_varieties => "the trial needs at least one variety"
    :repeated_variety(name) => "the variety {name} is listed twice"
  }
}

pub fn read(source: [u8]) -> Trial {
  var trial = json.decode_strict<Trial>(source)

  // Mapping programs close an outline by repeating its first corner.
  if trial.field.size > 1 and trial.field.first() == trial.field.last() { _ = trial.field.pop() }

  if trial.field.size < 3 { fail Mistake.too_few_corners }
  origin = trial.field[0].position()
  check_reach(origin, "field", trial.field.map(corner => corner.position()))
  check_reach(origin, "spot_heights", trial.spot_heights.map(spot => spot.position()))
  check_reach(origin, "shade_trees", trial.shade_trees.map(tree => tree.position()))
  check_outline(trial.field)
  check_varieties(trial.varieties)
  trial
}

fn check_reach(origin: Position, list: Str, positions: [Position]) {
  for at, position in positions {
    if (position - origin).length() > max_reach { fail Mistake.too_far(list: list, item: at + 1) }
  }
}

fn check_outline(field: [Corner]) {
  corners = field.map(corner => Point.from_meters(corner.east, corner.north))
  if geometry.find_crossing(geometry.sides(corners)) is some((first, second)) {
    fail Mistake.sides_cross(first + 1, second + 1)
  }
}

// Two spellings of one name would put that variety in every block twice.
fn check_varieties(varieties: [Name]) {
  if varieties.is_empty() { fail Mistake.no_varieties }
  var seen = Set<Text>()
  for name in varieties {
    key = unicode.name_key(visible_part(name))
    if seen.has(key) { fail Mistake.repeated_variety(name) }
    seen.add(key)
  }
}

// Leaves out spaces and invisible characters, which a worker can't tell apart on the sheet.
fn visible_part(name: Str) -> Text {
  var visible = ""
  for c in name.chars {
    is_blank = c.is_space() or c.is_unsafe_to_print() or unicode.is_default_ignorable(c)
    if not is_blank { visible.push_char(c) }
  }

  visible
}
