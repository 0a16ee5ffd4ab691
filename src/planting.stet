// Where the trees stand in a plot. Each has a cell of ground, one spacing wide and one deep.
import ./geometry { Point }
import ./ground { Rect }
import ./packing { Footprint, Length }
import ./trial { BorderRows, TreeCount, Trial }

// `rows` and `trees_per_row` count measured trees only. The spacings are in centimeters.
pub data Pattern {
  rows: TreeCount,
  trees_per_row: TreeCount,
  border: BorderRows,
  in_row: Length,
  between_rows: Length,
}

pub fn Pattern.for_trial(trial: Trial) -> Pattern {
  Pattern {
    rows: trial.plot.rows,
    trees_per_row: trial.plot.trees_per_row,
    border: trial.plot.border,
    in_row: trial.spacing.in_row.units,
    between_rows: trial.spacing.between_rows.units,
  }
}

pub fn Pattern.all_rows(self) -> Int { @rows + 2 * @border }
pub fn Pattern.all_columns(self) -> Int { @trees_per_row + 2 * @border }

pub fn Pattern.footprint(self) -> Footprint {
  Footprint { width: @all_columns() * @in_row, depth: @all_rows() * @between_rows }
}

// Columns and rows count from 0 at the plot's bottom left, border included.
pub fn Pattern.position(self, plot: Rect, column: Int, row: Int) -> Point {
  Point {
    x: plot.left + column * @in_row + @in_row / 2,
    y: plot.bottom + row * @between_rows + @between_rows / 2,
  }
}

pub fn Pattern.measured_trees(self, plot: Rect) -> List<Point> {
  claim result.size == @rows * @trees_per_row

  List.filled_by(@rows * @trees_per_row, i => {
    @position(plot, @border + i % @trees_per_row, @border + i / @trees_per_row)
  })
}

pub fn Pattern.border_trees(self, plot: Rect) -> List<Point> {
  var trees = List<Point>()
  for row in 0..@all_rows() {
    for column in 0..@all_columns() {
      is_measured =
        @border <= row < @border + @rows and @border <= column < @border + @trees_per_row
      if not is_measured { trees.push(@position(plot, column, row)) }
    }
  }

  trees
}
