// The arithmetic of a plot's cells.
part of planting

proof fn middle_of_cell(index: Int, spacing: Int, first: Int, count: Int) {
  require spacing >= 1

  spec offset = index * spacing + spacing / 2
  claim is_in_cells(offset, spacing, first, count) == (first <= index < first + count)
  claim offset.floor_div(spacing) == index
}

proof fn cell_of(offset: Int, spacing: Int, first: Int, count: Int) {
  require spacing >= 1, is_in_cells(offset, spacing, first, count)

  spec index = offset.floor_div(spacing)
  claim first <= index < first + count and offset == index * spacing + spacing / 2
}

// A measured tree's position in `measured_trees`.
spec fn Pattern.index_of(self, plot: Rect, tree: Point) -> Int {
  row = (tree.y - plot.bottom).floor_div(@between_rows) - @border
  column = (tree.x - plot.left).floor_div(@in_row) - @border
  row * @trees_per_row + column
}

spec fn Pattern.is_tree_number(self, plot: Rect, index: Int, tree: Point) -> Bool {
  tree.x == plot.left + (@border + index % @trees_per_row) * @in_row + @in_row / 2
    and tree.y
      == plot.bottom + (@border + index / @trees_per_row) * @between_rows + @between_rows / 2
}

proof fn numbered_tree_is_measured(pattern: Pattern, plot: Rect, index: Int, tree: Point) {
  require 0 <= index < pattern.rows * pattern.trees_per_row,
    pattern.is_tree_number(plot, index, tree)
  claim pattern.is_measured_tree(plot, tree) and pattern.index_of(plot, tree) == index

  (border, columns) = (pattern.border, pattern.trees_per_row)
  middle_of_cell(border + index % columns, pattern.in_row, border, columns)
  middle_of_cell(border + index / columns, pattern.between_rows, border, pattern.rows)
}

proof fn measured_tree_is_numbered(pattern: Pattern, plot: Rect, tree: Point) {
  require pattern.is_measured_tree(plot, tree)

  spec index = pattern.index_of(plot, tree)
  claim 0 <= index < pattern.rows * pattern.trees_per_row
    and pattern.is_tree_number(plot, index, tree)

  (border, columns) = (pattern.border, pattern.trees_per_row)
  cell_of(tree.x - plot.left, pattern.in_row, border, columns)
  cell_of(tree.y - plot.bottom, pattern.between_rows, border, pattern.rows)
  row = (tree.y - plot.bottom).floor_div(pattern.between_rows) - border
  column = (tree.x - plot.left).floor_div(pattern.in_row) - border
  prove index / columns == row and index % columns == column
}
