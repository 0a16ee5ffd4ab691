// Chooses the direction of the rows, and fits the plots.
import vectors { Vec2 }
import ./frame { Frame }
import ./ground { Ground, Rect }
import ./main_contour { MainContour }
import ./packing { Search }
import ./planting { Pattern }
import ./terrain { Position, Terrain }
import ./trial { BlockCount, ObstacleEntry, Trial }

const degrees_between_tries = 5
const sides_tried = 8   // the longest ones
const pieces_tried = 8  // the longest ones, of all the obstacles' lines

pub data Layout {
  frame: Frame,
  search: Search,
  ground: Ground,
  plots: List<Rect>,          // all that it found, which may be more than the trial needs
  degrees_off_contour: F64?,  // none on flat ground
}

data Attempt { frame: Frame, search: Search }

// `blocks` and `plots` are the most that fit in any direction.
pub data TooSmall { blocks: Int, plots: Int, blocks_wanted: Int, varieties: Int }

pub fn TooSmall.message(self) -> Text {
  // The offer is copied into the trial file, so it can't have the commas that with_noun adds.
  blocks = "{@blocks} " + if @blocks == 1 { "block" } else { "blocks" }
  plots = @plots.with_noun("plot", "plots")
  "could fit {blocks} of the {@blocks_wanted} requested: there's room for {plots}, and each block needs {@varieties}"
}

// The most plots that the search fits in any direction. Only claims use this.
pub fn capacity(trial: Trial, terrain: Terrain) -> Int {
  spec attempts = attempts_for(trial, main_contour.find(trial, terrain))
  claim result >= 0 and every attempt in attempts { plots_in(trial, attempt) <= result }
  claim result == 0 or any attempt in attempts { plots_in(trial, attempt) == result }

  var most = 0
  for attempt in attempts_for(trial, main_contour.find(trial, terrain)) {
    most = max(most, plots_in(trial, attempt))
  }

  most
}

fn plots_in(trial: Trial, attempt: Attempt) -> Int {
  footprint = Pattern.for_trial(trial).footprint()
  packing.pack(attempt.frame.ground(trial), footprint, trial.alley.units, attempt.search)
    .plot_count()
}

pub proof fn capacity_ignores_blocks(trial: Trial, terrain: Terrain, blocks: BlockCount) {
  require trial.field.size >= 3
  claim capacity(Trial { ..trial, blocks }, terrain) == capacity(trial, terrain)
}

// A refusal gives the field's capacity, and the whole blocks in that.
pub spec fn TooSmall.is_true_of(self, trial: Trial, capacity: Int) -> Bool {
  @plots == capacity
    and @varieties == trial.varieties.size
    and @blocks * @varieties <= @plots < (@blocks + 1) * @varieties
    and @blocks_wanted == trial.blocks
    and @blocks < @blocks_wanted
}

// Takes the first attempt in which the blocks fit. The attempts don't depend on how many blocks are
// asked for, so asking for `TooSmall.blocks` succeeds.
pub fn fit(trial: Trial, terrain: Terrain) -> Layout {
  claim if capacity(trial, terrain) returns most {
    fails == (most < trial.blocks * trial.varieties.size)
      and if fails TooSmall(room) { room.is_true_of(trial, most) }
  }

  claim if succeeds { result.plots.size >= trial.blocks * trial.varieties.size }
  claim if succeeds {
    result.plots.size == plots_in(trial, Attempt { frame: result.frame, search: result.search })
  }

  claim if succeeds {
    result.ground == result.frame.ground(trial) and result.ground.is_closed()
  }

  claim if succeeds {
    every plot in result.plots { Pattern.for_trial(trial).footprint().is_size_of(plot) }
  }

  footprint = Pattern.for_trial(trial).footprint()
  contour = main_contour.find(trial, terrain)
  var most_plots = 0
  attempts = attempts_for(trial, contour)
  for at, attempt in attempts {
    invariant 0 <= most_plots < trial.blocks * trial.varieties.size or (at == 0 and most_plots == 0)
    invariant every tried in attempts[..at] { plots_in(trial, tried) <= most_plots }
    invariant most_plots == 0
      or any tried in attempts[..at] { plots_in(trial, tried) == most_plots }

    Attempt { frame, search } = attempt
    ground = frame.ground(trial)
    packed = packing.pack(ground, footprint, trial.alley.units, search)
    prove packed.plot_count() == plots_in(trial, attempt)
    if packed.plot_count() / trial.varieties.size >= trial.blocks {
      degrees_off_contour = contour.map(found => found.degrees_off(frame))
      return Layout { frame, search, ground, plots: packed.plots(), degrees_off_contour }
    }

    most_plots = max(most_plots, packed.plot_count())
  }

  varieties = trial.varieties.size
  fail TooSmall {
    blocks: most_plots / varieties,
    plots: most_plots,
    blocks_wanted: trial.blocks,
    varieties,
  }
}

// Lists the best attempt first. A fit that takes a thorough search is a tight one, which leaves
// little choice of level plots, so it yields to a quick fit that turns the rows one step more.
// Dropping the quick search would also move the plots of trials that are already planted.
fn attempts_for(trial: Trial, contour: MainContour?) -> List<Attempt> {
  frames = frames_to_try(trial, contour?.uphill)
  attempts = Search.all.flat_map(search => frames.map(frame => Attempt { frame, search }))
  found = contour else return attempts
  attempts.sorted_by(attempt => {
    handicap = if attempt.search is :thorough { degrees_between_tries } else { 0 }
    found.rank(found.degrees_off(attempt.frame) + F64(handicap))
  })
}

// Each frame has y pointing uphill, or on flat ground northward. The tolerance keeps rounding from
// turning the map over when rows run straight up the slope.
fn frames_to_try(trial: Trial, uphill: Position?) -> List<Frame> {
  north: Position = Vec2 { x: 0.0, y: 1.0 }
  up = uphill else north
  row_directions(trial, uphill).map(direction => Frame {
    origin: trial.field[0].position(),
    along: if direction.cross(up) < -1e-6 { direction.scale(-1.0) } else { direction },
  })
}

// The field's own sides come first, longest first, so flat ground is planted square to its fence.
fn row_directions(trial: Trial, uphill: Position?) -> List<Position> {
  if trial.row_bearing is some(bearing) { return [frame.direction_of_bearing(bearing)] }

  corners = trial.fence_positions()
  var sides = List.filled_by(corners.size, i => corners[(i + 1) % corners.size] - corners[i])
  sides.sort_by(side => -side.length())

  var directions = List<Position>()
  for side in sides.first_items(sides_tried) {
    along = side.scale(1.0 / side.length())
    directions.push(along)
    directions.push(Vec2 { x: -along.y, y: along.x })
  }

  for piece in longest_pieces(trial.obstacles) {
    directions.push(piece.scale(1.0 / piece.length()))
  }

  contour = if uphill is some(up) { up.y.atan2(-up.x).to_degrees() } else { 0.0 }
  for turn in 0..180 by degrees_between_tries {
    directions.push(frame.direction_of_bearing(contour + F64(turn)))
  }

  directions
}

// A tie goes to the earlier piece. Lengths are compared to the micrometer, so that the noise in
// subtracting two UTM positions doesn't break one.
fn longest_pieces(obstacles: [ObstacleEntry]) -> List<Position> {
  var pieces = List<Position>()
  for obstacle in obstacles {
    line = obstacle.line else continue
    for at in 1..line.size { pieces.push(line[at].position() - line[at - 1].position()) }
  }

  pieces.sort_by(piece => -(piece.length() * 1e6).round())
  pieces.truncate(pieces_tried)
  pieces
}
