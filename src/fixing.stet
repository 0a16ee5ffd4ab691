// Gives plots the varieties that the researcher asked for, once they're shuffled and numbered.
import ./blocks { Plot }
import ./trial { Name, Request }

// A request that was left out.
pub data Unmet { request: Request, reason: Reason }

pub type Reason = no_such_plot(plot_count: Int) | already_fixed(in_plot: Int)

pub fn Unmet.message(self) -> Text {
  why = match @reason {
    :no_such_plot(plot_count) => "the plan has {plot_count.with_noun("plot", "plots")}"
    :already_fixed(in_plot) => "it's already fixed in P{in_plot}, which is in the same block"
  }

  "couldn't put {@request.variety} in P{@request.plot}: {why}"
}

// Takes the requests in order, and returns those that can't be met.
pub fn fix_plots(edit plots: [Plot], requests: [Request], varieties: [Name]) -> List<Unmet> {
  var unmet = List<Unmet>()
  for request in requests {
    variety = varieties.find(request.variety) else panic("a request's variety is in the list")
    if fix_plot(edit plots, request.plot - 1, variety) is some(reason) {
      unmet.push(Unmet { request, reason })
    }
  }

  unmet
}

// The plot trades varieties with the one in its block that drew this variety. That keeps the rest
// fair, since equally many shuffles lead to each of their orders.
fn fix_plot(edit plots: [Plot], at: Int, variety: Int) -> Reason? {
  if at >= plots.size { return :no_such_plot(plot_count: plots.size) }
  if plots[at].is_fixed { panic("no plot is requested twice") }

  (block, displaced) = (plots[at].block, plots[at].variety)
  holder = plots.find_where(plot => plot.block == block and plot.variety == variety)
    else panic("every block has every variety")
  if plots[holder].is_fixed { return :already_fixed(in_plot: holder + 1) }

  plots[holder].variety = displaced
  plots[at].variety = variety
  plots[at].is_fixed = true
  none
}
