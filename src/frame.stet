// The plan's own axes: x runs along the rows, and y across them, a quarter turn to the left.
import vectors { Vec2 }
import ./geometry { Point }
import ./ground { Circle, Ground }
import ./obstacle { Obstacle, Shape }
import ./terrain { Position }
import ./trial { Corner, ObstacleEntry, Trial }

pub data Frame {
  origin: Position,
  along: Position,  // a unit vector
}

pub fn Frame.across(self) -> Position { Vec2 { x: -@along.y, y: @along.x } }

pub fn Frame.to_plan(self, position: Position) -> Point {
  offset = position - @origin
  Point.from_meters(offset.dot(@along), offset.dot(@across()))
}

pub fn Frame.to_survey(self, point: Point) -> Position {
  @origin + @along.scale(F64(point.x) / 100.0) + @across().scale(F64(point.y) / 100.0)
}

// The direction of x, in degrees clockwise from north.
pub fn Frame.bearing(self) -> F64 {
  degrees = @along.x.atan2(@along.y).to_degrees()
  if degrees < 0.0 { degrees + 360.0 } else { degrees }
}

pub fn Frame.ground(self, trial: Trial) -> Ground {
  // No corner, shade tree or obstacle is left out or changed, apart from being turned.
  claim result.is_closed() and result.fence.size == trial.field.size
  claim every at, corner in trial.field { result.fence[at].from == @to_plan(corner.position()) }
  claim result.shade.size == trial.shade_trees.size
  claim every at, tree in trial.shade_trees {
    result.shade[at].center == @to_plan(tree.position())
      and result.shade[at].radius == geometry.centimeters(tree.radius)
  }

  claim result.obstacles.size == trial.obstacles.size
  claim every at, given in trial.obstacles { result.obstacles[at].shape == @shape_of(given) }

  Ground {
    fence: geometry.sides(@points(trial.field)),
    shade: trial.shade_trees.map(tree => {
      Circle { center: @to_plan(tree.position()), radius: geometry.centimeters(tree.radius) }
    }),
    obstacles: trial.obstacles.map(given => Obstacle { name: given.name, shape: @shape_of(given) }),
    is_askew: (@along.x * @along.y).abs() > 1e-9,
  }
}

fn Frame.shape_of(self, given: ObstacleEntry) -> Shape {
  claim result.is_closed()
  claim if given.line is some(positions) {
    result is :line(pieces, width)
      and given.width is some(meters)
      and width == meters.units
      and pieces.size == positions.size - 1
      and every at, piece in pieces {
        piece.from == @to_plan(positions[at].position())
          and piece.to == @to_plan(positions[at + 1].position())
      }
  }

  claim if given.area is some(corners) {
    result is :area(sides)
      and sides.size == corners.size
      and every at, corner in corners { sides[at].from == @to_plan(corner.position()) }
  }

  match (given.line, given.width, given.area) {
    (some(positions), some(width), none) =>
      :line(pieces: geometry.pieces(@points(positions)), width: width.units)
    (none, none, some(corners)) => :area(geometry.sides(@points(corners)))
    else => panic("obstacles are checked as the trial is read")
  }
}

fn Frame.points(self, corners: [Corner]) -> List<Point> {
  corners.map(corner => @to_plan(corner.position()))
}

pub fn direction_of_bearing(degrees: F64) -> Position {
  Vec2 { x: degrees.to_radians().sin(), y: degrees.to_radians().cos() }
}
