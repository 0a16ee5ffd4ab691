// The arithmetic of a plot's cells.
part of planting

// A measured tree's position in `measured_trees`.
spec fn Pattern.index_of(self, plot: Rect, tree: Point) -> Int {
  row = (tree.y - plot.bottom).floor_div(@between_rows) - @border
  column = (tree.x - plot.left).floor_div(@in_row) - @border
  row * @trees_per_row + column
}

spec fn Pattern.is_tree_number(self, plot: Rect, index: Int, tree: Point) -> Bool {
  tree.x == plot.left + (@border + index % @trees_per_row) * @in_row + @in_row / 2
    and tree.y
      == plot.bottom + (@border + index / @trees_per_row) * @between_rows + @between_rows / 2
}

proof fn measured_tree_is_numbered(pattern: Pattern, plot: Rect, tree: Point) {
  require pattern.is_measured_tree(plot, tree)

  spec index = pattern.index_of(plot, tree)
  claim 0 <= index < pattern.rows * pattern.trees_per_row
    and pattern.is_tree_number(plot, index, tree)

  (border, columns) = (pattern.border, pattern.trees_per_row)
  row = (tree.y - plot.bottom).floor_div(pattern.between_rows) - border
  column = (tree.x - plot.left).floor_div(pattern.in_row) - border
  prove index / columns == row and index % columns == column
}
