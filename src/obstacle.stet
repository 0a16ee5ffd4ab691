// Drains, paths and bad ground, as they lie on the plan.
import ./geometry { Segment }

pub type Shape =
  | line(pieces: List<Segment>, width: Int)  // all the ground within half its width of a piece
  | area(List<Segment>)                      // all the ground inside its sides

pub data Obstacle { name: Text, shape: Shape }

// An area's sides have to join up, and a line's needn't.
pub spec fn Shape.is_closed(self) -> Bool {
  if self is :area(sides) { geometry.is_closed(sides) } else { true }
}
