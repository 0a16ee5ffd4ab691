fn plot_for(pattern: Pattern) -> Rect {
  size = pattern.footprint()
  Rect { left: -300, bottom: 500, right: size.width - 300, top: size.depth + 500 }
}

test "the first measured tree is one and a half spacings in from the corner" {
  pattern = Pattern { rows: 1, trees_per_row: 2, border: 1, in_row: 200, between_rows: 250 }
  expect pattern.footprint() == Footprint { width: 800, depth: 750 }
  expect pattern.measured_trees(plot_for(pattern))
    == [Point { x: 0, y: 875 }, Point { x: 200, y: 875 }]
  expect pattern.border_trees(plot_for(pattern)).size == 10
}

test "every measured tree has a full border of its own plot's trees" {
  border = each(0..3)
  pattern = Pattern {
    rows: each(1..4),
    trees_per_row: each(1..4),
    border,
    in_row: 175,
    between_rows: 200,
  }

  plot = plot_for(pattern)
  measured = pattern.measured_trees(plot)
  trees = measured + pattern.border_trees(plot)
  expect Set.of(trees).size == trees.size
  expect trees.all(tree => plot.left < tree.x < plot.right and plot.bottom < tree.y < plot.top)
  for tree in measured {
    near = trees.count(other => {
      (other.x - tree.x).abs() <= border * 175 and (other.y - tree.y).abs() <= border * 200
    })

    expect near == (2 * border + 1) * (2 * border + 1)
  }
}
