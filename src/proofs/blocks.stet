// Why no grouping is more level than the best runs of the sorted sites.
//
// Sweep a level up through a rival's plots. Whenever the number below it isn't a whole number of
// blocks, some block has plots on both sides, and its range grows as the level rises. Those are the
// very stretches that runs of the same plots would pay for.
part of blocks

spec fn height_at(heights: [Int], index: Int) -> Int { heights.get(max(index, 0)) else 0 }

spec fn run_range(heights: [Int], start: Int, size: Int) -> Int {
  height_at(heights, start + size - 1) - height_at(heights, start)
}

// The least total range of this many runs, with at most `skipped` heights left out below the last.
spec fn least_range(heights: [Int], size: Int, runs: Int, skipped: Int) -> Int {
  decreases (runs, skipped)

  if runs <= 0 { return 0 }
  total = least_range(heights, size, runs - 1, skipped)
    + run_range(heights, (runs - 1) * size + skipped, size)
  if skipped <= 0 { total } else { min(total, least_range(heights, size, runs, skipped - 1)) }
}

// What `level_runs` notes about each choice, so that it can retrace the best ones.
spec fn explains(heights: [Int], size: Int, run: Int, skipped: Int, improved: Bool) -> Bool {
  least_range(heights, size, run + 1, skipped)
    == if improved {
      least_range(heights, size, run, skipped) + run_range(heights, run * size + skipped, size)
    } else {
      least_range(heights, size, run + 1, skipped - 1)
    }
}

spec fn are_heights_of(heights: [Int], sites: [Site]) -> Bool {
  heights.size == sites.size
    and sites.sorted((a, b) => a.height < b.height)
    and every at, site in sites { heights[at] == site.height }
}

// How much of the first `count` blocks' ranges is below a level.
spec fn range_below(plots: [Plot], count: Int, level: Int) -> Int {
  claim 0 <= result <= total_range(plots, count)

  if count <= 0 { return 0 }
  block = sites_in(plots, count - 1)
  range_below(plots, count - 1, level) + max(min(level, highest(block)) - lowest(block), 0)
}

proof fn range_grows(plots: [Plot], count: Int, low: Int, high: Int) {
  require low <= high
  claim range_below(plots, count, low) <= range_below(plots, count, high)
}

// How many plots of the blocks `from..to` are on these sites.
spec fn placed(plots: [Plot], sites: [Site], from: Int, to: Int) -> Int {
  plots.count(plot => from <= plot.block < to and sites.has(plot.site))
}

proof fn site_holds_one(plots: [Plot], sites: [Site], seen: Int, count: Int) {
  require plots.all_distinct(plot => plot.site), 1 <= seen <= sites.size
  claim 0
    <= placed(plots, sites[..seen], 0, count) - placed(plots, sites[..seen - 1], 0, count)
    <= 1
}

proof fn all_are_placed(plots: [Plot], sites: [Site], count: Int, size: Int) {
  require count >= 0, is_grouping(plots, sites, count, size)
  claim placed(plots, sites, 0, count) == count * size
  decreases count

  if count > 0 { all_are_placed(plots, sites, count - 1, size) }
}

// A block that's partly on the first `seen` sites spans the step up to the next.
proof fn spans_step(plots: [Plot], sites: [Site], seen: Int, block: Int) {
  require sites.sorted((a, b) => a.height < b.height), 1 <= seen < sites.size
  require every plot in plots { sites.has(plot.site) }
  require 0
    < placed(plots, sites[..seen], block, block + 1)
    < plots.count(plot => plot.block == block)
  claim lowest(sites_in(plots, block)) <= sites[seen - 1].height
  claim highest(sites_in(plots, block)) >= sites[seen].height

  prove any plot in plots { plot.block == block and sites[..seen].has(plot.site) }
  prove any plot in plots { plot.block == block and not sites[..seen].has(plot.site) }
}

proof fn step_is_paid(
  plots: [Plot],
  sites: [Site],
  count: Int,
  size: Int,
  seen: Int,
  runs: Int,
  rest: Int,
) {
  require sites.sorted((a, b) => a.height < b.height), 1 <= seen < sites.size
  require count >= 0, is_grouping(plots, sites, count, size)
  require 0 < rest < size, placed(plots, sites[..seen], 0, count) == runs * size + rest

  spec low = sites[seen - 1].height
  spec high = sites[seen].height
  claim range_below(plots, count, high) - range_below(plots, count, low) >= high - low

  decreases count

  if count > 0 {
    members = placed(plots, sites[..seen], count - 1, count)
    if members == 0 {
      step_is_paid(plots, sites, count - 1, size, seen, runs, rest)
    } else if members == size {
      step_is_paid(plots, sites, count - 1, size, seen, runs - 1, rest)
    } else {
      spans_step(plots, sites, seen, count - 1)
      range_grows(plots, count - 1, low, high)
    }
  }
}

// The plots on the first `seen` sites would make `runs` whole runs, and `rest` of another.
proof fn sweep(
  plots: [Plot],
  sites: [Site],
  heights: [Int],
  count: Int,
  size: Int,
  seen: Int,
  runs: Int,
  rest: Int,
) {
  require are_heights_of(heights, sites), 0 <= seen <= sites.size
  require count >= 0, is_grouping(plots, sites, count, size)
  require 0 <= rest < size, placed(plots, sites[..seen], 0, count) == runs * size + rest

  spec skipped = seen - runs * size - rest
  spec level = height_at(heights, seen - 1)
  spec begun = if rest > 0 { level - height_at(heights, seen - rest) } else { 0 }
  claim runs >= 0 and skipped >= 0
  claim range_below(plots, count, level) >= least_range(heights, size, runs, skipped) + begun

  decreases seen

  if seen > 0 {
    site_holds_one(plots, sites, seen, count)
    is_used = placed(plots, sites[..seen - 1], 0, count) < runs * size + rest
    runs_before = if is_used and rest == 0 { runs - 1 } else { runs }
    rest_before = if not is_used { rest } else if rest == 0 { size - 1 } else { rest - 1 }
    sweep(plots, sites, heights, count, size, seen - 1, runs_before, rest_before)
    if rest_before > 0 {
      step_is_paid(plots, sites, count, size, seen - 1, runs_before, rest_before)
    }
  }
}

proof fn runs_are_best(plots: [Plot], sites: [Site], heights: [Int], count: Int, size: Int) {
  require are_heights_of(heights, sites),
    count >= 0,
    size >= 1,
    is_grouping(plots, sites, count, size)
  claim least_range(heights, size, count, sites.size - count * size) <= total_range(plots, count)

  all_are_placed(plots, sites, count, size)
  sweep(plots, sites, heights, count, size, sites.size, count, 0)
}

// Plots that keep to their blocks' sites have no more range than those.
pub proof fn keeps_range(plots: [Plot], blocks: [List<Site>], count: Int) {
  require 0 <= count <= blocks.size
  require every plot in plots {
    0 <= plot.block < blocks.size and blocks[plot.block].has(plot.site)
  }

  claim total_range(plots, count) <= blocks[..count].sum(block => range_of_heights(block))
  decreases count

  if count > 0 {
    keeps_range(plots, blocks, count - 1)
    prove range_of_heights(sites_in(plots, count - 1)) <= range_of_heights(blocks[count - 1])
  }
}
