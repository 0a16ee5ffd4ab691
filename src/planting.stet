// Where the trees stand in a plot. Each has a cell of ground, one spacing wide and one deep.
import ./geometry { Point }
import ./ground { Rect }
import ./packing { Footprint, Length }
import ./trial { BorderRows, TreeCount, Trial }

part proofs/planting

// `rows` and `trees_per_row` count measured trees only. The spacings are in centimeters.
pub data Pattern {
  rows: TreeCount,
  trees_per_row: TreeCount,
  border: BorderRows,
  in_row: Length,
  between_rows: Length,
}

pub fn Pattern.for_trial(trial: Trial) -> Pattern {
  Pattern {
    rows: trial.plot.rows,
    trees_per_row: trial.plot.trees_per_row,
    border: trial.plot.border,
    in_row: trial.spacing.in_row.units,
    between_rows: trial.spacing.between_rows.units,
  }
}

pub fn Pattern.all_rows(self) -> Int { @rows + 2 * @border }
pub fn Pattern.all_columns(self) -> Int { @trees_per_row + 2 * @border }

pub fn Pattern.footprint(self) -> Footprint {
  Footprint { width: @all_columns() * @in_row, depth: @all_rows() * @between_rows }
}

// Columns and rows count from 0 at the plot's bottom left, border included.
pub fn Pattern.position(self, plot: Rect, column: Int, row: Int) -> Point {
  Point {
    x: plot.left + column * @in_row + @in_row / 2,
    y: plot.bottom + row * @between_rows + @between_rows / 2,
  }
}

// Whether this far from a plot's edge is the middle of one of `count` cells, after `first` others.
pub spec fn is_in_cells(offset: Int, spacing: Int, first: Int, count: Int) -> Bool {
  spacing >= 1
    and offset.floor_mod(spacing) == spacing / 2
    and first * spacing <= offset < (first + count) * spacing
}

// A measured tree stands in the middle of a cell that's inside the border.
pub spec fn Pattern.is_measured_tree(self, plot: Rect, tree: Point) -> Bool {
  is_in_cells(tree.x - plot.left, @in_row, @border, @trees_per_row)
    and is_in_cells(tree.y - plot.bottom, @between_rows, @border, @rows)
}

pub fn Pattern.measured_trees(self, plot: Rect) -> List<Point> {
  claim result.size == @rows * @trees_per_row
  claim result.all_distinct(tree => tree)
  claim every tree in result { @is_measured_tree(plot, tree) }
  claim every tree: Point {
    if @is_measured_tree(plot, tree) { result.has(tree) }
  }

  trees = List.filled_by(@rows * @trees_per_row, i => {
    @position(plot, @border + i % @trees_per_row, @border + i / @trees_per_row)
  })

  prove every i, tree in trees { @is_tree_number(plot, i, tree) }

  prove every tree: Point {
    if @is_measured_tree(plot, tree) { trees.has(tree) }
  } by {
    measured_tree_is_numbered(self, plot, tree)
  }

  trees
}

pub fn Pattern.border_trees(self, plot: Rect) -> List<Point> {
  claim every tree in result { not @is_measured_tree(plot, tree) }

  var trees = List<Point>()
  for row in 0..@all_rows() {
    for column in 0..@all_columns() {
      is_measured =
        @border <= row < @border + @rows and @border <= column < @border + @trees_per_row
      if not is_measured { trees.push(@position(plot, column, row)) }
    }
  }

  trees
}
