// The order in which a worker tags the measured trees.
import ./geometry { Point, Segment }
import ./ground { Rect }
import ./planting { Pattern }

// `plot` is a position in the list of plots. A tag's number is its own position, plus 1.
pub data Tag { plot: Int, at: Point }

pub spec fn is_on_measured_tree(tag: Tag, plots: [Rect], pattern: Pattern) -> Bool {
  0 <= tag.plot < plots.size and pattern.is_measured_tree(plots[tag.plot], tag.at)
}

// The measured trees of one row, from the left, as far as it stays inside the fence.
data Stretch { trees: List<Point> }

// The worker starts at the left of the lowest row, and follows it through all its plots. Next is
// the lowest row that can be reached without crossing the fence, entered at its nearer end.
pub fn tag_trees(plots: [Rect], pattern: Pattern, fence: [Segment]) -> List<Tag> {
  claim every plot in 0..plots.size {
    result.count(tag => tag.plot == plot) == pattern.rows * pattern.trees_per_row
  }

  claim result.all_distinct(tag => tag)
  claim every tag in result { is_on_measured_tree(tag, plots, pattern) }
  claim every tag: Tag {
    if is_on_measured_tree(tag, plots, pattern) { result.has(tag) }
  }

  var tags = List<Tag>()
  for plot, rect in plots {
    invariant every tag in tags { tag.plot < plot and is_on_measured_tree(tag, plots, pattern) }

    tags.append(pattern.measured_trees(rect).map(at => Tag { plot, at }))
  }

  var turns = Map<Point, Int>()
  for turn, tree in route(tags.map(tag => tag.at), fence) { turns[tree] = turn }
  tags.sort_by_int(tag => turns.get(tag.at) else panic("the route passes every tree"))
  tags
}

fn route(trees: [Point], fence: [Segment]) -> List<Point> {
  var unwalked = stretches(trees, fence), walked = List<Point>()
  if not unwalked.is_empty() { walked = unwalked.remove(0).trees }
  while not unwalked.is_empty() {
    worker = walked[walked.size - 1]
    reachable = unwalked.find_where(stretch => is_open(worker, stretch.nearer_end(worker), fence))

    // With no row in sight, the worker has to go around to the lowest.
    next = unwalked.remove(reachable else 0)
    starts_left = next.nearer_end(worker) == next.trees[0]
    walked.append(if starts_left { next.trees } else { next.trees.reversed() })
  }

  walked
}

// Lists them from the lowest, and then from the left.
fn stretches(trees: [Point], fence: [Segment]) -> List<Stretch> {
  ordered = trees.sorted_by(tree => (tree.y, tree.x))
  var found = List<Stretch>()
  for at, tree in ordered {
    continues = at > 0 and ordered[at - 1].y == tree.y and is_open(ordered[at - 1], tree, fence)
    if not continues { found.push(Stretch { trees: [] }) }
    found[found.size - 1].trees.push(tree)
  }

  found
}

fn Stretch.nearer_end(self, worker: Point) -> Point {
  (left, right) = (@trees[0], @trees[@trees.size - 1])
  if (right.x - worker.x).abs() < (left.x - worker.x).abs() { right } else { left }
}

fn is_open(from: Point, to: Point, fence: [Segment]) -> Bool {
  not Segment { from, to }.is_barred_by(fence)
}
