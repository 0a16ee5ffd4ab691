// What can be wrong with a trial, and how the researcher is told.
import ./outlines { OutlineFault }

// Corners and list items are numbered from 1.
pub type Mistake =
  | bad_field(OutlineFault)
  | too_far(list: Text, item: Int)
  | bad_obstacle(item: Int, fault: ObstacleFault)
  | distant_spot(item: Int)
  | spots_in_line
  | uncovered(List<Int>)
  | no_varieties
  | repeated_variety(Text)
  | unknown_variety(item: Int, name: Text)
  | repeated_plot(item: Int, plot: Int)

pub fn Mistake.message(self) -> Text {
  match self {
    :bad_field(:too_few_corners) => "the field needs at least 3 corners"
    :bad_field(:sides_cross(first, second)) => "the field's sides from corners {first} and {second} cross or touch; list each corner once, in order around the field"
    :too_far(list, item) => "item {item} of {list} is over 10 km from the field's first corner"
    :bad_obstacle(item, fault) => "item {item} of obstacles {fault.message()}"
    :distant_spot(item) => "item {item} of spot_heights is more than 100 m outside the fence"
    :spots_in_line => "the slope needs at least 3 spot heights that aren't in one line"
    :uncovered(corners) => {
      names = corners.map(number => "C{number}").join(", ")
      "the spot heights don't cover the field: add a height at {names}"
    }
    :no_varieties => "the trial needs at least one variety"
    :repeated_variety(name) => "the variety {name} is listed twice"
    :unknown_variety(item, name) =>
      "item {item} of fixed_plots asks for \"{name}\", which isn't in varieties"
    :repeated_plot(item, plot) =>
      "item {item} of fixed_plots names P{plot} again; give each plot once"
  }
}

pub type ObstacleFault =
  | no_shape
  | both_shapes
  | missing_width
  | unwanted_width
  | too_few_positions
  | repeated_position(Int)
  | bad_area(OutlineFault)

fn ObstacleFault.message(self) -> Text {
  match self {
    :no_shape => "needs a line or an area"
    :both_shapes => "has both a line and an area; give just one"
    :missing_width => "is a line, so it needs a width"
    :unwanted_width => "is an area, so it can't have a width"
    :too_few_positions => "needs at least 2 positions in its line"
    :repeated_position(first) => "has positions {first} and {first + 1} in the same place"
    :bad_area(:too_few_corners) => "needs at least 3 corners in its area"
    :bad_area(:sides_cross(first, second)) => "has sides from corners {first} and {second} that cross or touch; list each corner once, in order around the area"
  }
}
