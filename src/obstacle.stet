// Drains, paths and bad ground, as they lie on the plan.
import ./geometry { Segment }

pub type Shape =
  | line(pieces: List<Segment>, width: Int)  // all the ground within half its width of a piece
  | area(List<Segment>)                      // all the ground inside its sides

pub data Obstacle { name: Text, shape: Shape }
