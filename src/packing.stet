// Fits equal plots on the ground, in level strips that are one plot deep.
import ./geometry { Segment }
import ./ground { Ground, Rect }
import ./obstacle { Obstacle, Shape }
import ./spans { blocked_by_obstacle, blocked_by_side, blocked_by_tree }

// A quick search tries a strip at this many positions within the depth of one plot and its alley.
const quick_steps = 40

// A thorough search tries every centimeter.
pub type Search = quick | thorough

pub type Length = Int where it >= 1
pub data Footprint { width: Length, depth: Length }

pub spec fn Footprint.is_size_of(self, plot: Rect) -> Bool {
  plot.right - plot.left == @width and plot.top - plot.bottom == @depth
}

// A stretch of a strip, with plots side by side from `left`.
data Run { left: Int, bottom: Int, plots: Size }

pub type Packing { pub readonly footprint: Footprint, runs: List<Run> }

pub fn Packing.plot_count(self) -> Int { @runs.sum(run => run.plots) }

// Lists the plots strip by strip from the bottom, and each strip from the left.
pub fn Packing.plots(self) -> List<Rect> {
  claim result.size == @plot_count()
  claim every plot in result { @footprint.is_size_of(plot) }

  var plots = List<Rect>()
  for at, run in @runs {
    invariant plots.size == @runs[..at].sum(done => done.plots)

    plots.append(List.filled_by(run.plots, i => @footprint.at(run.left, run.bottom, i)))
  }

  plots
}

fn Footprint.at(self, run_left: Int, bottom: Int, index: Int) -> Rect {
  left = run_left + index * @width
  Rect { left, bottom, right: left + @width, top: bottom + @depth }
}

// Chooses the strips, at least `alley` apart, that hold the most plots. A wider gap lets the next
// one clear a shade tree or an obstacle. Of equally good choices, it takes the lowest.
pub fn pack(ground: Ground, footprint: Footprint, alley: Int, search: Search) -> Packing {
  claim result.footprint == footprint

  pitch = footprint.depth + alley
  steps_per_strip = match search {
    :quick => quick_steps
    :thorough => pitch
  }

  bounds = ground.bounds()
  steps = (bounds.top - bounds.bottom) * steps_per_strip / pitch + 1
  bottoms = List.filled_by(steps, step => bounds.bottom + step * pitch / steps_per_strip)
  var counts = List<Int>()
  for nearby in bottoms.chunks(steps_per_strip) {
    band = cropped(ground, nearby[0], nearby[nearby.size - 1] + footprint.depth)
    counts.append(counts_in_strips(band, footprint, nearby))
  }

  // most[step] is the most plots that fit in strips from that step up.
  var most = List.filled(steps + steps_per_strip, 0)
  for step in reverse 0..steps {
    most[step] = max(most[step + 1], counts[step] + most[step + steps_per_strip])
  }

  var runs = List<Run>(), step = 0
  while step < steps {
    if counts[step] > 0 and most[step] == counts[step] + most[step + steps_per_strip] {
      runs.append(runs_in_strip(ground, footprint, bottoms[step]))
      step += steps_per_strip
    } else {
      step += 1
    }
  }

  Packing { footprint, runs }
}

// Leaves out what can't matter to a strip between these levels, so that counting one is quick. The
// outlines that are left aren't closed.
fn cropped(ground: Ground, bottom: Int, top: Int) -> Ground {
  Ground {
    fence: reaching(ground.fence, bottom, top),
    shade: ground.shade.filter(tree => blocked_by_tree(tree, bottom, top) is not none),
    obstacles: ground.obstacles.filter_map(obstacle => {
      if blocked_by_obstacle(obstacle.shape, bottom, top).is_empty() { return none }
      shape: Shape = match obstacle.shape {
        :line(pieces, width) =>
          :line(pieces: reaching(pieces, bottom - width, top + width), width: width)
        :area(sides) => :area(reaching(sides, bottom, top))
      }

      Obstacle { name: obstacle.name, shape }
    }),
  }
}

fn reaching(segments: [Segment], bottom: Int, top: Int) -> List<Segment> {
  segments.filter(
    segment => max(segment.from.y, segment.to.y) > bottom
      and min(segment.from.y, segment.to.y) < top
  )
}

// Returns how many plots each strip holds, given their bottoms in rising order. Each holds at least
// as many as the ground that any of them covers, and at most as many as the ground that they all
// do. Where those agree, the strips needn't be counted one by one.
fn counts_in_strips(ground: Ground, footprint: Footprint, bottoms: [Int]) -> List<Int> {
  (low, high) = (bottoms[0], bottoms[bottoms.size - 1])
  spread = high - low
  if 2 * spread < footprint.depth {
    fewest = count_in_strip(ground, Footprint { ..footprint, depth: footprint.depth + spread }, low)
    shared_part = Footprint { ..footprint, depth: footprint.depth - spread }
    if spread == 0 or fewest == count_in_strip(ground, shared_part, high) {
      return List.filled(bottoms.size, fewest)
    }
  }

  half = bottoms.size / 2
  counts_in_strips(ground, footprint, bottoms[..half])
    + counts_in_strips(ground, footprint, bottoms[half..])
}

fn count_in_strip(ground: Ground, footprint: Footprint, bottom: Int) -> Int {
  runs_in_strip(ground, footprint, bottom).sum(run => run.plots)
}

fn runs_in_strip(ground: Ground, footprint: Footprint, bottom: Int) -> List<Run> {
  top = bottom + footprint.depth
  var blocked = ground.fence.filter_map(side => blocked_by_side(side, bottom, top))
  blocked.append(ground.shade.filter_map(tree => blocked_by_tree(tree, bottom, top)))
  for obstacle in ground.obstacles {
    blocked.append(blocked_by_obstacle(obstacle.shape, bottom, top))
  }

  blocked.sort_by_int(span => span.left)

  var runs = List<Run>(), free_from = (blocked.first() else return []).right
  for span in blocked {
    plots = (span.left - free_from) / footprint.width

    // No side enters the gap between two spans, so it's all inside the field or all outside.
    if plots > 0 and ground.encloses(footprint.at(free_from, bottom, 0).center()) {
      runs.push(Run { left: free_from, bottom, plots })
    }

    free_from = max(free_from, span.right)
  }

  runs
}
