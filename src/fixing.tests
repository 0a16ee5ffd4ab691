import ./blocks { Site }
import ./ground { Rect }
import ./samples { requests }

const four_varieties: List<Name> = ["A", "B", "C", "D"]

// Two blocks of four. One has the odd plot numbers, and the other the even ones.
fn shuffled(seed: Int) -> List<Plot> {
  groups = List.filled_by(2, block => List.filled_by(4, i => {
    left = 2 * i + block
    Site { rect: Rect { left, bottom: 0, right: left + 1, top: 1 }, height: block }
  }))

  blocks.randomize(groups, 4, seed).sorted_by(plot => plot.site.rect.left)
}

test "a variety can be fixed once in each block, and the earlier request wins" (seed: Int) {
  var plots = shuffled(seed)
  unmet = fix_plots(edit plots, requests([(3, "A"), (9, "B"), (1, "A"), (8, "A")]), four_varieties)
  expect unmet.map(left_out => left_out.message()) == [
    "couldn't put B in P9: the plan has 8 plots",
    "couldn't put A in P1: it's already fixed in P3, which is in the same block",
  ]

  expect plots[2].variety == 0 and plots[7].variety == 0
  expect plots.all(plot => plot.is_fixed == (plot.variety == 0))
}

test "over many seeds, every order of a block's other plots is as likely" {
  count = each(1, 2)
  asked = requests([(3, "A"), (1, "C")])
  var times_drawn = Map<List<Int>, Int>()
  orders = if count == 1 { 6 } else { 2 }
  for seed in 0..1000 * orders {
    var plots = shuffled(seed)
    expect fix_plots(edit plots, asked[..count], four_varieties).is_empty()
    times_drawn.increment(plots.filter(plot => plot.block == 0).map(plot => plot.variety))
  }

  // Each is expected 1,000 times, with a standard deviation of under 30.
  expect times_drawn.size == orders
  expect times_drawn.all((_, times) => 900 <= times <= 1100)
}
