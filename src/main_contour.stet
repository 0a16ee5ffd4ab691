// The field's main contour, which the rows follow if they can. Lengths here are in meters.
import vectors { Vec2 }
import ./frame { Frame }
import ./geometry { Point }
import ./ground { Ground, Rect }
import ./planes { Plane, Scatter }
import ./terrain { Position, Terrain }
import ./trial { Trial }

const flat_slope = 0.001

// The spots of an even slope are all this close to one plane. On a gentle one, even that could turn
// the rows, so they also have to be within what it rises over `even_run`.
const even_within = 0.01
const even_run = 0.6

const square_grid_size = 32  // each way, across the field

// On uneven ground, the way uphill is judged over about twice this, and not step by step.
const slope_radius = 5.0

// What decides between two directions for the rows that are equally far off the contour.
type TieBreak = last_digits | order_tried

pub type MainContour {
  pub readonly uphill: Position,  // a unit vector, square to the contour
  tie_break: TieBreak,
}

// Returns none on flat ground.
//
// An even slope has a method of its own, though the other would find the same contour but for
// rounding. Its rows are often equally far off the contour in two directions, and the last digits
// choose between those. So any change to its grid or its arithmetic would move the plots of trials
// that are already planted.
pub fn find(trial: Trial, terrain: Terrain) -> MainContour? {
  north_up = Frame { origin: trial.field[0].position(), along: Vec2 { x: 1.0, y: 0.0 } }
  ground = north_up.ground(trial)
  if is_even(terrain) {
    places = places_in_field(trial, north_up, ground, square_grid(ground.bounds()))
    MainContour { uphill: try uphill_on_even_slope(terrain, places), tie_break: :last_digits }
  } else {
    open = staggered_grid(ground.bounds()).filter(point => not ground.has_obstacle_at(point))
    places = places_in_field(trial, north_up, ground, open)
    MainContour { uphill: try uphill_on_uneven_ground(terrain, places), tie_break: :order_tried }
  }
}

// How far a frame's rows are turned from the contour.
pub fn MainContour.degrees_off(self, frame: Frame) -> F64 {
  across = frame.across()
  across.cross(@uphill).abs().atan2(across.dot(@uphill)).to_degrees()
}

// Returns the key by which to sort rows that are this far off the contour, best first.
pub fn MainContour.rank(self, degrees: F64) -> F64 {
  match @tie_break {
    :last_digits => degrees
    :order_tried => (degrees * 1000.0).round()
  }
}

fn is_even(terrain: Terrain) -> Bool {
  plane = Plane.through(terrain.spots)
  slope = plane.slope()
  limit = min(even_within, even_run * slope.length())
  terrain.spots.all(spot => {
    (spot.height - plane.mean_height - slope.dot(spot.position - plane.mean)).abs() <= limit
  })
}

// A narrow field can slip between all of a grid's points, and then its corners stand in for them.
fn places_in_field(trial: Trial, frame: Frame, ground: Ground, grid: [Point]) -> List<Position> {
  inside = grid.filter(point => ground.encloses(point))
  if inside.is_empty() { return trial.fence_positions() }
  inside.map(point => frame.to_survey(point))
}

fn middle_of_part(low: Int, high: Int, index: Int, parts: Int) -> Int {
  low + (high - low) * (2 * index + 1) / (2 * parts)
}

// ## An even slope

fn square_grid(bounds: Rect) -> List<Point> {
  List.filled_by(square_grid_size * square_grid_size, i => Point {
    x: middle_of_part(bounds.left, bounds.right, i % square_grid_size, square_grid_size),
    y: middle_of_part(bounds.bottom, bounds.top, i / square_grid_size, square_grid_size),
  })
}

// Takes the mean direction of the slopes at these places. Returns none if they're flat.
fn uphill_on_even_slope(terrain: Terrain, places: [Position]) -> Position? {
  require not places.is_empty()

  var scatter = Scatter {}, total = Vec2.zero<F64>()
  for place in places {
    slope = even_slope_at(terrain, place)
    scatter.add(slope, 1.0)
    total += slope
  }

  if scatter.xx + scatter.yy <= flat_slope * flat_slope * F64(places.size) { return none }
  angle = (2.0 * scatter.xy).atan2(scatter.xx - scatter.yy) / 2.0
  line: Position = Vec2 { x: angle.cos(), y: angle.sin() }
  if line.dot(total) < 0.0 { line.scale(-1.0) } else { line }
}

// The rise of the estimated heights over 1 m, eastward and northward.
fn even_slope_at(terrain: Terrain, place: Position) -> Position {
  east: Position = Vec2 { x: 0.5, y: 0.0 }
  north: Position = Vec2 { x: 0.0, y: 0.5 }
  Vec2 {
    x: terrain.height_at(place + east) - terrain.height_at(place - east),
    y: terrain.height_at(place + north) - terrain.height_at(place - north),
  }
}

// ## Uneven ground

// No two points are due east or north of each other, so they can't all fall in step with terraces.
// Two Fibonacci numbers in a row spread them evenly.
fn staggered_grid(bounds: Rect) -> List<Point> {
  (stride, count) = (610, 987)
  List.filled_by(count, i => Point {
    x: middle_of_part(bounds.left, bounds.right, i, count),
    y: middle_of_part(bounds.bottom, bounds.top, i * stride % count, count),
  })
}

// Takes the median direction of the slopes at these places, so one that over half of them share
// wins, however steep the rest are. The two sides of a ridge share a contour, and flat ground suits
// any. Returns none if they're flat.
fn uphill_on_uneven_ground(terrain: Terrain, places: [Position]) -> Position? {
  require not places.is_empty()

  survey_spread = Plane.through(terrain.spots).spread()
  slopes = places.map(place => uneven_slope_at(terrain, place, survey_spread))
  var steepness = 0.0
  for slope in slopes { steepness += slope.length() }
  if steepness <= flat_slope * F64(slopes.size) { return none }

  sloping = slopes.filter(slope => slope.length() > flat_slope)
  directions = sloping.map(slope => slope.scale(1.0 / slope.length()))
  line = try directions.min_by(direction => disagreement(direction, directions))
  opposed = directions.count(direction => direction.dot(line) < 0.0)
  if 2 * opposed > directions.size { line.scale(-1.0) } else { line }
}

// Fits a plane to the nearest spots, out to `slope_radius`, and then until they spread widely
// enough to show the slope here. The others have no say at all, as they do in `Terrain.height_at`,
// where a high enough bank tilts the whole field.
fn uneven_slope_at(terrain: Terrain, place: Position, survey_spread: F64) -> Position {
  var plane = Plane {}, inner = -1.0, outer = slope_radius
  while plane.count < F64(terrain.spots.size) {
    // Taking a ring at a time saves sorting the whole of a dense survey.
    ring = terrain.spots.filter(spot => inner < (spot.position - place).length() <= outer)
    for spot in ring.sorted_by(spot => (spot.position - place).length()) {
      plane.add(spot)
      distance = (spot.position - place).length()

      // Distant spots have to spread more widely, and a narrow survey can't.
      enough = min(max(slope_radius / 2.0, distance / 5.0), survey_spread / 2.0)
      if distance >= slope_radius and plane.spread() >= enough { return plane.slope() }
    }

    (inner, outer) = (outer, 2.0 * outer)
  }

  plane.slope()
}

// Adds up the sines of the angles between these unit vectors and the line.
fn disagreement(line: Position, directions: [Position]) -> F64 {
  var total = 0.0
  for direction in directions { total += line.cross(direction).abs() }
  total
}
