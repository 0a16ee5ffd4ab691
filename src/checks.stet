// The checks that a trial has to pass. The researcher is told of the first mistake alone, so their
// order here is a rule, which NOTES.md lists. `trial.read` checks the file, and then `plan.make`
// checks the survey.
import ./coverage
import ./geometry
import ./mistakes { Mistake, ObstacleFault }
import ./names { Name, variety_key }
import ./outlines
import ./terrain { Position, Terrain }
import ./trial { Corner, ObstacleEntry, Request, Trial, max_reach }

// Returns where each request's variety is in the list of varieties.
pub fn check_file(trial: Trial) -> List<Int> {
  if outlines.lacks_corners(trial.field) { fail Mistake.bad_field(:too_few_corners) }

  origin = trial.field[0].position()
  check_reach(origin, "field", trial.fence_positions())
  check_reach(origin, "spot_heights", trial.spot_positions())
  check_reach(origin, "shade_trees", trial.shade_trees.map(tree => tree.position()))
  if outlines.fault_in(trial.field) is some(fault) { fail Mistake.bad_field(fault) }

  for at, obstacle in trial.obstacles { check_obstacle(origin, at + 1, obstacle) }
  listed_at = check_varieties(trial.varieties)
  check_requests(trial.fixed_plots, listed_at)
}

// Refuses a survey that can't give the heights of the whole field, or else returns its terrain.
pub fn check_survey(trial: Trial) -> Terrain {
  if first_distant_spot(trial) is some(item) { fail Mistake.distant_spot(item: item) }
  terrain = trial.terrain() else fail Mistake.spots_in_line
  uncovered = uncovered_corners(trial)
  if not uncovered.is_empty() { fail Mistake.uncovered(uncovered) }
  terrain
}

pub fn first_distant_spot(trial: Trial) -> Int? {
  coverage.first_distant_spot(trial.fence_positions(), trial.spot_positions())
}

pub fn uncovered_corners(trial: Trial) -> List<Int> {
  coverage.uncovered_corners(trial.fence_positions(), trial.spot_positions())
}

fn is_too_far(origin: Position, position: Position) -> Bool {
  (position - origin).length() > max_reach
}

fn check_reach(origin: Position, list: Str, positions: [Position]) {
  for at, position in positions {
    if is_too_far(origin, position) { fail Mistake.too_far(list: list, item: at + 1) }
  }
}

// The reach comes first, since the exact test of an outline relies on it.
fn check_obstacle(origin: Position, item: Int, obstacle: ObstacleEntry) {
  positions = (obstacle.line else []) + (obstacle.area else [])
  if positions.any(corner => is_too_far(origin, corner.position())) {
    fail Mistake.too_far(list: "obstacles", item: item)
  }

  if obstacle_fault(obstacle) is some(fault) { fail Mistake.bad_obstacle(item: item, fault: fault) }
}

fn obstacle_fault(obstacle: ObstacleEntry) -> ObstacleFault? {
  match (obstacle.line, obstacle.width, obstacle.area) {
    (some(positions), some(_), none) => line_fault(positions)
    (none, none, some(corners)) =>
      outlines.fault_in(corners).map(fault => ObstacleFault.bad_area(fault))
    (none, _, none) => :no_shape
    (some(_), _, some(_)) => :both_shapes
    (some(_), none, none) => :missing_width
    (none, some(_), some(_)) => :unwanted_width
  }
}

fn line_fault(positions: [Corner]) -> ObstacleFault? {
  if positions.size < 2 { return :too_few_positions }
  pieces = geometry.pieces(positions.map(position => position.point()))
  pieces
    .find_where(piece => piece.from == piece.to)
    .map(at => ObstacleFault.repeated_position(at + 1))
}

// Two spellings of one name would put that variety in every block twice. Returns where each name's
// key is in the list.
fn check_varieties(varieties: [Name]) -> Map<Text, Int> {
  if varieties.is_empty() { fail Mistake.no_varieties }
  var listed_at = Map<Text, Int>()
  for at, name in varieties {
    key = variety_key(name)
    if listed_at.has(key) { fail Mistake.repeated_variety(name) }
    listed_at[key] = at
  }

  listed_at
}

fn check_requests(requests: [Request], listed_at: Map<Text, Int>) -> List<Int> {
  var requested = List<Int>(), named = Set<Int>()
  for at, request in requests {
    variety = listed_at.get(variety_key(request.variety))
      else fail Mistake.unknown_variety(item: at + 1, name: request.variety)
    if not named.add(request.plot) { fail Mistake.repeated_plot(item: at + 1, plot: request.plot) }
    requested.push(variety)
  }

  requested
}
