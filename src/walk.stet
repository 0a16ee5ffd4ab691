// The order in which a worker tags the measured trees.
import ./geometry { Point }
import ./ground { Rect }
import ./planting { Pattern }

// `plot` is a position in the list of plots. A tag's number is its own position, plus 1.
pub data Tag { plot: Int, at: Point }

// The worker starts at the left of the lowest row, and follows each row through all its plots. Each
// row above is entered at its nearer end.
pub fn tag_trees(plots: [Rect], pattern: Pattern) -> List<Tag> {
  claim every plot in 0..plots.size {
    result.count(tag => tag.plot == plot) == pattern.rows * pattern.trees_per_row
  }

  var tags = List<Tag>()
  for plot, rect in plots {
    invariant every tag in tags { tag.plot < plot }
    invariant every done in 0..plot {
      tags.count(tag => tag.plot == done) == pattern.rows * pattern.trees_per_row
    }

    tags.append(pattern.measured_trees(rect).map(at => Tag { plot, at }))
  }

  tags.sort_by(tag => (tag.at.y, tag.at.x))
  leftward = rows_walked_leftward(tags)
  tags.sort_by(tag => (tag.at.y, if leftward.has(tag.at.y) { -tag.at.x } else { tag.at.x }))
  tags
}

// Takes the tags sorted by row and then from the left, and names rows by their y.
fn rows_walked_leftward(tags: [Tag]) -> Set<Int> {
  var leftward = Set<Int>(), worker_x: Int? = none
  for row in tags.chunks_by(tag => tag.at.y) {
    left = row[0].at
    right = row[row.size - 1].at
    if worker_x is some(x) and (right.x - x).abs() < (left.x - x).abs() {
      leftward.add(left.y)
      worker_x = left.x
    } else {
      worker_x = right.x
    }
  }

  leftward
}
