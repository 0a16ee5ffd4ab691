// Plants a field from its printed sheet and the researcher's survey, without the plan's numbers.
import vectors { Vec2 }
import ./printed { Place, Row, Sheet, numbers_in }
import ./samples { Hill, RoughHill, sheet_for, terrace }
import ./terrain { Position }
import ./trial { Corner, ObstacleEntry, SpotHeight, Trial }

// In meters. The corners and the pegs' distances are each rounded to the centimeter.
const tolerance = 0.05

fn is_near(a: Position, b: Position) -> Bool { (a - b).length() < tolerance }

fn left_of(direction: Position) -> Position { Vec2 { x: -direction.y, y: direction.x } }

fn unit(v: Position) -> Position { v.scale(1.0 / v.length()) }

// Finds a place on the ground from the map's corners and its printed scale.
data MapReader { paper_origin: Place, origin: Position, meters_per_mm: F64, rightward: Position }

// The printed bearing is too coarse to measure by, so the map is turned until its farthest corner
// fits.
fn MapReader.new(page: Sheet, trial: Trial) -> MapReader {
  corners = page.circles("corner").map(corner => corner.at)
  far = corners.find_max_by(corner => (corner - corners[0]).length()) else panic("no corners")
  origin = trial.field[0].position()
  (drawn, real) = (unit(corners[far] - corners[0]), unit(trial.field[far].position() - origin))
  MapReader {
    paper_origin: corners[0],
    origin,
    meters_per_mm: numbers_in(page.heading, " 1:# when printed")[0] / 1000.0,
    rightward: real.scale(drawn.x) + left_of(real).scale(drawn.y),
  }
}

fn MapReader.direction(self, on_paper: Place) -> Position {
  @rightward.scale(on_paper.x) - left_of(@rightward).scale(on_paper.y)
}

fn MapReader.position(self, place: Place) -> Position {
  @origin + @direction(place - @paper_origin).scale(@meters_per_mm)
}

fn peg(page: Sheet, trial: Trial, name: Str) -> Position {
  [distance, from, to] = numbers_in(
    page.notes,
    "Put peg {name} on the fence, # m from corner C# toward C#.",
  ) else panic("a peg has three numbers")
  start = trial.field[from.to_int_clamped(0, 99) - 1].position()
  start + unit(trial.field[to.to_int_clamped(0, 99) - 1].position() - start).scale(distance)
}

// A plot as it's staked. `ahead` is a unit vector, and `size` is how far it runs ahead and left.
data Staked { stake: Position, ahead: Position, size: Vec2<F64> }

fn Staked.new(page: Sheet, trial: Trial, row: Row) -> Staked {
  start = peg(page, trial, "A")
  ahead = unit(peg(page, trial, "Z") - start)
  size = numbers_in(page.notes, "a plot runs # m ahead and # m to the left.")
  Staked {
    stake: start + ahead.scale(row.along) + left_of(ahead).scale(row.offset),
    ahead,
    size: Vec2 { x: size[0], y: size[1] },
  }
}

fn Staked.at(self, ahead: F64, left: F64) -> Position {
  @stake + @ahead.scale(ahead) + left_of(@ahead).scale(left)
}

// Plants until the plot is full, and returns the rows.
fn Staked.plant(self, page: Sheet) -> List<List<Position>> {
  first = numbers_in(page.notes, "The first tree is # m ahead and # m left of the stake.")
  gaps = numbers_in(page.notes, "Trees are # m apart, in rows # m apart.")
  steps(first[1], gaps[1], @size.y).map(left => {
    steps(first[0], gaps[0], @size.x).map(ahead => @at(ahead, left))
  })
}

fn steps(first: F64, gap: F64, end: F64) -> List<F64> {
  var distances: List<F64> = [], next = first
  while next < end {
    distances.push(next)
    next += gap
  }

  distances
}

test "the map is true to the survey, at its printed scale and bearing" (hill: Hill) {
  trial = hill.trial()
  page = sheet_for(trial) else return
  map = MapReader.new(page, trial)
  corners = page.circles("corner")
  expect corners.size == trial.field.size
  for at, corner in corners {
    expect is_near(map.position(corner.at), trial.field[at].position())
    expect (page.label("C{at + 1}").at - corner.at).length() < 6.0
  }

  shade = page.circles("shade")
  expect shade.size == trial.shade_trees.size
  for at, tree in trial.shade_trees {
    expect is_near(map.position(shade[at].at), tree.position())
    expect (shade[at].radius * map.meters_per_mm - tree.radius).abs() < 0.01
  }

  bearing = numbers_in(page.heading, "on a bearing of #°")[0].to_radians()
  expect (map.rightward - Vec2 { x: bearing.sin(), y: bearing.cos() }).length() < 0.002
}

test "the pegs and stakes are marked on the map where the tape puts them" (hill: Hill) {
  trial = hill.trial()
  page = sheet_for(trial) else return
  map = MapReader.new(page, trial)
  for name in ["A", "Z"] {
    label = page.label(name).at
    dots = page.circles("survey").filter(dot => dot.radius < 2.0)
    dot = dots.min_by(dot => (dot.at - label).length()) else panic("there are no pegs")
    expect is_near(map.position(dot.at), peg(page, trial, name))
  }

  marks = page.map.filter(shape => shape.kind == "rect" and shape.class == "survey")
  expect marks.size == page.rows.size
  for row in page.rows {
    stake = Staked.new(page, trial, row).stake
    expect marks.any(mark => is_near(map.position(mark.at + mark.size.scale(0.5)), stake))
  }
}

test "the scale bar, the north arrow and the sample plot agree with the map" (hill: Hill) {
  trial = hill.trial()
  page = sheet_for(trial) else return
  map = MapReader.new(page, trial)
  ticks = page.heading.filter(shape => shape.class == "middle")
  expect ticks.size == 5
  for tick in ticks {
    length = (tick.at.x - ticks[0].at.x) * map.meters_per_mm
    expect tick.text.to_float() is some(printed) and (printed - length).abs() < tolerance
  }

  dial = page.heading.first_where(shape => shape.kind == "circle") else panic("there's no dial")
  arrow = page.heading.first_where(shape => shape.kind == "polygon") else panic("there's no arrow")
  expect (map.direction(unit(arrow.points[0] - dial.at)) - Vec2 { x: 0.0, y: 1.0 }).length() < 0.01

  // The width is written above the sample, and the depth beside it.
  dimensions =
    page.notes.filter(shape => shape.kind == "text" and shape.class.starts_with("survey"))
  expect numbers_in(dimensions.sorted_by(text => text.at.x), "# m # m")
    == numbers_in(page.notes, "a plot runs # m ahead and # m to the left.")
}

test "planted from the printed distances, the trees stand where they're drawn" (hill: Hill) {
  trial = hill.trial()
  page = sheet_for(trial) else return
  map = MapReader.new(page, trial)
  (rows, columns, border) = hill.plot
  baseline = peg(page, trial, "Z") - peg(page, trial, "A")
  expect (baseline.length() - numbers_in(page.notes, "pegs should be # m apart")[0]).abs()
    < tolerance

  for row in page.rows {
    (staked, box) = (Staked.new(page, trial, row), page.box(row.plot))
    expect is_near(staked.stake, map.position(box.at + Vec2 { x: 0.0, y: box.size.y }))
    expect (staked.size - box.size.scale(map.meters_per_mm)).length() < 0.01
    expect (staked.size.length() - numbers_in(page.notes, "diagonals should be # m")[0]).abs()
      < 0.01

    planted = staked.plant(page)
    drawn = page.map.filter(shape => shape.class.ends_with("-tree") and box.holds(shape.at))
    expect planted.map(trees => trees.size) == List.filled(rows + 2 * border, columns + 2 * border)
    expect drawn.size == planted.sum(trees => trees.size)
    for y, trees in planted {
      for x, tree in trees {
        is_inner = border <= x < border + columns and border <= y < border + rows
        found = drawn.filter(shape => is_near(map.position(shape.at), tree))
        expect found.map(shape => copy shape.class)
          == [if is_inner { "measured-tree" } else { "border-tree" }]
      }
    }
  }
}

type Degrees = Int where 0 <= it < 360
type Skew = Int where -999 <= it <= 999  // millimeters

// The baseline can't be longer than the field is wide, so it magnifies the pegs' rounding.
test "on a long, narrow field, a stake's error grows only with its offset" (
  turn: Degrees,
  skews: [Skew; 4],
) {
  base = trial.read(terrace)
  up = Vec2 { x: F64(turn).to_radians().sin(), y: F64(turn).to_radians().cos() }
  field = List.filled_by(4, i => {
    (across, along) = samples.rectangle_corners(20.0, 300.0)[i]
    skew = F64(skews[i]) / 1000.0
    at = base.field[0].position() + up.scale(along + skew) + left_of(up).scale(across + skew)
    Corner { east: at.x, north: at.y }
  })

  spot_heights = field.map(corner => {
    SpotHeight { east: corner.east, north: corner.north, height: 1750.0 + corner.north / 4.0 }
  })

  trial = Trial { ..base, field, spot_heights, row_bearing: F64((turn + 90) % 360), blocks: 99 }
  page = sheet_for(trial) else panic("a block fits")
  map = MapReader.new(page, trial)
  baseline = numbers_in(page.notes, "pegs should be # m apart")[0]
  for row in page.rows {
    box = page.box(row.plot)
    drawn = map.position(box.at + Vec2 { x: 0.0, y: box.size.y })
    error = (Staked.new(page, trial, row).stake - drawn).length()
    expect error < tolerance + 0.02 * row.offset.abs() / baseline
  }
}

type Percent = Int where -40 <= it <= 40

test "on an even slope, the printed heights are the ground's, and rise from block to block" (
  hill: Hill,
  rise: (Percent, Percent),
) {
  base = hill.trial()
  origin = base.field[0].position()
  slope = Vec2 { x: F64(rise.0), y: F64(rise.1) }.scale(0.01)
  spot_heights = base.spot_heights.map(spot => SpotHeight {
    ..spot,
    height: 1750.0 + slope.dot(spot.position() - origin),
  })

  trial = Trial { ..base, spot_heights }
  page = sheet_for(trial) else return
  for row in page.rows {
    staked = Staked.new(page, trial, row)
    center = staked.at(staked.size.x / 2.0, staked.size.y / 2.0)
    expect (row.height - 1750.0 - slope.dot(center - origin)).abs() < tolerance
  }

  var below = 0.0
  for block in 1..=page.rows.size / hill.varieties {
    heights = page.rows.filter(row => row.block == "B{block}").map(row => row.height)
    range = numbers_in(page.notes, "B{block}: # to # m")
    expect heights.min() == range[0] and heights.max() == range[1] and below <= range[0]
    below = range[1]
  }
}

fn positions_of(obstacle: ObstacleEntry) -> List<Position> {
  (obstacle.line else obstacle.area else []).map(corner => corner.position())
}

// How far a place is inside an obstacle, in meters. It's negative outside.
fn depth_in(obstacle: ObstacleEntry, place: Position) -> F64 {
  var path = positions_of(obstacle).map(position => position - place)
  if obstacle.area is not none { path.push(path[0]) }
  var nearest = F64.infinity(), turned = 0.0
  for at in 1..path.size {
    (from, to) = (path[at - 1], path[at])
    share = from.dot(from - to) / (from - to).length_squared()
    nearest = min(nearest, from.mix(to, share.clamp(0.0, 1.0)).length())
    turned += from.cross(to).atan2(from.dot(to))
  }

  if obstacle.width is some(width) { return F64(width.units) / 200.0 - nearest }
  if turned.abs() > 3.0 { nearest } else { -nearest }
}

test "each obstacle is drawn where it is, at its own width" (rough: RoughHill) {
  trial = rough.accepted() else return
  page = sheet_for(trial) else return
  map = MapReader.new(page, trial)
  shapes = page.map.filter(shape => shape.class is "obstacle-line" | "obstacle-area")
  expect shapes.map(shape => copy shape.kind) == ["polyline", "polygon"]
  expect (shapes[0].stroke_width * map.meters_per_mm - F64(rough.width) / 100.0).abs() < 0.005
  for at, obstacle in trial.obstacles {
    positions = positions_of(obstacle)
    expect shapes[at].points.size == positions.size
    for i, point in shapes[at].points { expect is_near(map.position(point), positions[i]) }
  }
}

test "with all the blocks on offer staked, no plot is on an obstacle, and the alleys are open" (
  rough: RoughHill,
) {
  trial = Trial { ..(rough.accepted() else return), blocks: 9999 }
  page = sheet_for(trial) else return
  plots = page.rows.map(row => Staked.new(page, trial, row))
  for at, plot in plots {
    for i in 0..121 {
      place = plot.at(plot.size.x * F64(i % 11) / 10.0, plot.size.y * F64(i / 11) / 10.0)
      expect trial.obstacles.all(obstacle => depth_in(obstacle, place) < tolerance)
    }

    for other in page.rows[..at] {
      apart = (other.offset - page.rows[at].offset).abs()
      expect apart == 0.0 or apart - plot.size.y > F64(rough.alley) / 100.0 - 1e-9
    }
  }
}

test "a tape from peg to peg is inside an obstacle just where the steps say" (rough: RoughHill) {
  trial = rough.accepted() else return
  page = sheet_for(trial) else return
  (start, end) = (peg(page, trial, "A"), peg(page, trial, "Z"))
  for obstacle in trial.obstacles {
    opening = "The baseline crosses {obstacle.name} from "
    stretches = page.notes
      .filter(shape => shape.text.starts_with(opening))
      .map(shape => numbers_in([shape], opening + "# m to # m."))
    for i in 0..=500 {
      place = start.mix(end, F64(i) / 500.0)
      is_given = stretches.any(
        ends => ends[0] - tolerance <= (place - start).length() <= ends[1] + tolerance
      )
      depth = depth_in(obstacle, place)
      expect if is_given { depth > -2.0 * tolerance } else { depth < tolerance }
    }
  }
}
