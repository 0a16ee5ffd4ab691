// Gathers plots into blocks by height, and draws their varieties.
import random { Rng }
import ./ground { Rect }

part proofs/blocks

// A place where a plot fits, with the height of its center in centimeters.
pub data Site { rect: Rect, height: Int }

// `block` counts from 0 at the lowest, and `variety` is a position in the trial's list.
pub data Plot { site: Site, block: Int, variety: Int, is_fixed: Bool = false }

pub spec fn lowest(sites: [Site]) -> Int {
  claim every site in sites { result <= site.height }
  claim if sites.size == 0 {
    result == 0
  } else {
    any site in sites { site.height == result }
  }

  last = sites.last() else return 0
  if sites.size == 1 { last.height } else { min(lowest(sites[..sites.size - 1]), last.height) }
}

pub spec fn highest(sites: [Site]) -> Int {
  claim every site in sites { result >= site.height }
  claim if sites.size == 0 {
    result == 0
  } else {
    any site in sites { site.height == result }
  }

  last = sites.last() else return 0
  if sites.size == 1 { last.height } else { max(highest(sites[..sites.size - 1]), last.height) }
}

pub spec fn range_of_heights(sites: [Site]) -> Int { highest(sites) - lowest(sites) }

pub spec fn sites_in(plots: [Plot], block: Int) -> [Site] {
  plots.filter(plot => plot.block == block).map(plot => plot.site)
}

// The sum of the blocks' ranges of height. The less it is, the more level they are.
pub spec fn total_range(plots: [Plot], count: Int) -> Int {
  if count <= 0 {
    0
  } else {
    total_range(plots, count - 1) + range_of_heights(sites_in(plots, count - 1))
  }
}

// Any way to make `count` blocks of `size` plots on these sites, with no site used twice.
pub spec fn is_grouping(plots: [Plot], sites: [Site], count: Int, size: Int) -> Bool {
  plots.all_distinct(plot => plot.site)
    and (every plot in plots { sites.has(plot.site) })
    and every block in 0..count { plots.count(plot => plot.block == block) == size }
}

// No block has a site that's above one in a later block.
pub spec fn rise_by_block(blocks: [List<Site>]) -> Bool {
  every later in 0..blocks.size {
    every earlier in 0..later {
      every low in blocks[earlier] {
        every high in blocks[later] { low.height <= high.height }
      }
    }
  }
}

// Picks `count` blocks of `size` sites each, lowest first, so that the blocks' ranges of height add
// up to the least possible. The sites that suit no block are left out.
pub fn gather(take sites: List<Site>, count: Int, size: Int) -> List<List<Site>> {
  require count >= 0 and size >= 1 and count * size <= sites.size
  claim result.size == count
  claim every block in result { block.size == size }
  claim every block in result {
    every site in block { (old sites).has(site) }
  }

  claim rise_by_block(result)

  // No other grouping is more level. proofs/blocks.stet says why.
  claim every rival: List<Plot> {
    if is_grouping(rival, old sites, count, size) {
      result.sum(block => range_of_heights(block)) <= total_range(rival, count)
    }
  }

  // Blocks never gain by interleaving, so each is a run of the sorted sites. The sort is stable,
  // which keeps neighbors together on flat ground.
  sites.sort_by_int(site => site.height)
  heights = sites.map(site => site.height)
  starts = level_runs(heights, count, size)
  runs = List.filled_by(count, block => List.filled_by(size, i => sites[starts[block] + i]))

  spec least = least_range(heights, size, count, sites.size - count * size)
  prove every at, run in runs {
    range_of_heights(run) <= run_range(heights, starts[at], size)
  }

  prove every rival: List<Plot> {
    if is_grouping(rival, old sites, count, size) { least <= total_range(rival, count) }
  } by {
    runs_are_best(rival, sites, heights, count, size)
  }

  runs
}

// Returns where each run starts. Run r starts at r * size, plus the heights skipped before it.
fn level_runs(heights: [Int], count: Int, size: Int) -> List<Int> {
  proved require count >= 0 and size >= 1 and count * size <= heights.size
  claim result.size == count
  claim every later in 0..count {
    every earlier in 0..later { result[earlier] + size <= result[later] }
  }

  claim result.sum(start => run_range(heights, start, size))
    == least_range(heights, size, count, heights.size - count * size)

  spare = heights.size - count * size

  // After each round, least[s] is the least total range of the runs so far, with at most s skipped.
  // improves[r][s] says whether it took skipping all s before run r to reach that.
  var least = List.filled(spare + 1, 0), improves = List<List<Bool>>()
  for run in 0..count {
    invariant least.size == spare + 1 and improves.size == run
    invariant every s in 0..=spare { least[s] == least_range(heights, size, run, s) }
    invariant every r, row in improves {
      row.size == spare + 1 and every s, choice in row { explains(heights, size, r, s, choice) }
    }

    var improved = List.filled(spare + 1, false)
    for skipped in 0..spare + 1 {
      invariant least.size == spare + 1 and improved.size == spare + 1
      invariant every s in 0..skipped { least[s] == least_range(heights, size, run + 1, s) }
      invariant every s in skipped..=spare { least[s] == least_range(heights, size, run, s) }
      invariant every s in 0..skipped { explains(heights, size, run, s, improved[s]) }

      start = run * size + skipped
      total = least[skipped] + heights[start + size - 1] - heights[start]
      improved[skipped] = skipped == 0 or total < least[skipped - 1]
      least[skipped] = if improved[skipped] { total } else { least[skipped - 1] }
    }

    improves.push(improved)
  }

  var starts = List.filled(count, 0), skipped = spare
  for run in reverse 0..count {
    invariant starts.size == count
    invariant every later in run..count { run * size + skipped <= starts[later] }
    invariant every later in run..count {
      every earlier in run..later { starts[earlier] + size <= starts[later] }
    }

    invariant least_range(heights, size, run, skipped)
        + starts[run..].sum(start => run_range(heights, start, size))
      == least_range(heights, size, count, spare)

    spec best = least_range(heights, size, run + 1, skipped)
    while not improves[run][skipped] {
      invariant least_range(heights, size, run + 1, skipped) == best

      skipped -= 1
    }

    starts[run] = run * size + skipped
  }

  starts
}

// The rule of a complete block design.
pub spec fn is_complete(plots: [Plot], blocks: Int, varieties: Int) -> Bool {
  plots.size == blocks * varieties and every block in 0..blocks {
    every variety in 0..varieties {
      plots.count(plot => plot.block == block and plot.variety == variety) == 1
    }
  }
}

// Shuffles the varieties afresh for each block.
pub fn randomize(blocks: [List<Site>], varieties: Size, seed: Int) -> List<Plot> {
  require every sites in blocks { sites.size == varieties }
  claim is_complete(result, blocks.size, varieties)
  claim every plot in result { not plot.is_fixed }
  claim every plot in result {
    0 <= plot.block < blocks.size and blocks[plot.block].has(plot.site)
  }

  var rng = random.new(seed), plots = List<Plot>()
  for block, sites in blocks {
    invariant is_complete(plots, block, varieties)
    invariant every plot in plots {
      0 <= plot.block < block and blocks[plot.block].has(plot.site)
    }

    plots.append(draw_block(edit rng, block, sites))
  }

  plots
}

// Variety i gets the i-th site of a shuffled list, which is as fair as shuffling the varieties.
fn draw_block(edit rng: Rng, block: Int, take sites: List<Site>) -> List<Plot> {
  claim result.size == (old sites).size
  claim every plot in result { not plot.is_fixed }
  claim every plot in result { plot.block == block and (old sites).has(plot.site) }
  claim every variety in 0..result.size { result.count(plot => plot.variety == variety) == 1 }

  rng.shuffle(edit sites)
  var plots = List<Plot>()
  for variety, site in sites { plots.push(Plot { site, block, variety }) }
  plots
}
