fn sites_at(heights: [Int]) -> List<Site> {
  List.filled_by(heights.size, i => Site {
    rect: Rect { left: i, bottom: 0, right: i + 1, top: 1 },
    height: heights[i],
  })
}

fn range_of(heights: [Int]) -> Int {
  ordered = heights.sorted()
  ordered[ordered.size - 1] - ordered[0]
}

test "the sites that suit no block are left out" {
  found = gather(sites_at([90, 11, 50, 0, 51, 10, 30]), 2, 2)
  expect found.map(block => block.map(site => site.height)) == [[10, 11], [50, 51]]
}

test "on flat ground, a block's plots are neighbors" {
  found = gather(sites_at([5, 5, 5, 5, 5]), 2, 2)
  expect found.map(block => block.map(site => site.rect.left)) == [[0, 1], [2, 3]]
}

type Low = Int where -20 <= it <= 20
type BlockSize = Int where 1 <= it <= 3

test "no other choice of two blocks is more level" (drawn: [Low; 7], size: BlockSize) {
  heights = drawn.map(height => Int(height))
  var least = Int.max_value()
  for choice in 0..3.pow(7) {
    var groups = List.filled(3, List<Int>())  // The third is left out.
    for i, height in heights { groups[choice / 3.pow(i) % 3].push(height) }
    if groups[0].size == size and groups[1].size == size {
      least = min(least, range_of(groups[0]) + range_of(groups[1]))
    }
  }

  found = gather(sites_at(heights), 2, size)
  expect found.sum(block => range_of(block.map(site => site.height))) == least
  expect Set.of(found[0] + found[1]).size == 2 * size
}

// Tries every way to make `count` blocks, where `free` has a bit for each height that may be used.
fn least_by_trying(heights: [Int], free: Int, count: Int, size: Int) -> Int? {
  if count == 0 { return 0 }
  if free == 0 { return none }
  first = free & -free
  var least = least_by_trying(heights, free - first, count, size), chosen = free
  while chosen > 0 {
    if (chosen & first) != 0
        and u64(chosen).count_ones() == size
        and least_by_trying(heights, free - chosen, count - 1, size) is some(rest) {
      var block = List<Int>()
      for at, height in heights {
        if ((chosen >> at) & 1) == 1 { block.push(height) }
      }

      least = min(least else Int.max_value(), rest + range_of(block))
    }

    chosen = (chosen - 1) & free
  }

  least
}

type Wider = Int where 1 <= it <= 4

test "no other choice of any number of blocks is more level" (drawn: [Low; 10], size: Wider) {
  heights = drawn.map(height => Int(height))
  for count in 1..=10 / size {
    found = gather(sites_at(heights), count, size)
    expect found.sum(block => range_of(block.map(site => site.height)))
      == least_by_trying(heights, 1023, count, size)
    expect Set.of(found.flat_map(block => copy block)).size == count * size
  }
}

test "over many seeds, every order is as likely in one block whatever the other drew" {
  sites = gather(sites_at([1, 2, 3, 4, 5, 6]), 2, 3)
  var times_drawn = Map<List<Int>, Int>()
  for seed in 0..7200 {
    plots = randomize(sites, 3, seed).sorted_by(plot => plot.site.height)
    times_drawn.increment(plots.map(plot => plot.variety))
  }

  // Each of the 36 pairs of orders is expected 200 times, with a standard deviation of 14.
  expect times_drawn.size == 36
  expect times_drawn.all((_, times) => 150 <= times <= 250)
}
