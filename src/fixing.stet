// Gives plots the varieties that the researcher asked for, once they're shuffled and numbered.
import ./blocks { Plot }
import ./names { Name }
import ./trial { Request }

// A request that was left out.
pub data Unmet { request: Request, reason: Reason }

pub type Reason = no_such_plot(plot_count: Int) | already_fixed(in_plot: Int)

pub fn Unmet.message(self) -> Text {
  why = match @reason {
    :no_such_plot(plot_count) => "the plan has {plot_count.with_noun("plot", "plots")}"
    :already_fixed(in_plot) => "it's already fixed in P{in_plot}, which is in the same block"
  }

  "couldn't put {@request.variety} in P{@request.plot}: {why}"
}

pub spec fn is_met(request: Request, plots: [Plot], varieties: [Name]) -> Bool {
  is_fixed_to(plots, request.plot, request.variety, varieties)
}

spec fn is_fixed_to(plots: [Plot], number: Int, name: Str, varieties: [Name]) -> Bool {
  1 <= number <= plots.size
    and plots[number - 1].is_fixed
    and varieties.get(plots[number - 1].variety) is some(planted)
    and planted == name
}

pub spec fn Unmet.is_true_of(self, plots: [Plot], varieties: [Name]) -> Bool {
  match @reason {
    :no_such_plot(plot_count) => plot_count == plots.size and @request.plot > plot_count
    :already_fixed(other) => is_fixed_to(plots, other, @request.variety, varieties)
      and other != @request.plot
      and @request.plot <= plots.size
      and plots[other - 1].block == plots[@request.plot - 1].block
  }
}

// Every block has each variety as many times as it did.
spec fn same_varieties(before: [Plot], after: [Plot]) -> Bool {
  every block: Int {
    every variety: Int {
      after.count(plot => plot.block == block and plot.variety == variety)
        == before.count(plot => plot.block == block and plot.variety == variety)
    }
  }
}

// Every plot keeps its place and block, and its variety too, unless its block has a fixed plot.
pub spec fn keeps_the_rest(before: [Plot], after: [Plot]) -> Bool {
  after.size == before.size and every at, plot in after {
    plot.site == before[at].site
      and plot.block == before[at].block
      and (plot == before[at]
        or any other in after { other.is_fixed and other.block == plot.block })
  }
}

// Takes the requests in order, and returns those that can't be met.
pub fn fix_plots(edit plots: [Plot], requests: [Request], varieties: [Name]) -> List<Unmet> {
  proved require every plot in plots { not plot.is_fixed }
  claim keeps_the_rest(old plots, plots)
  claim same_varieties(old plots, plots)

  // Each request is met, or else is left out for a reason that's true.
  claim every request in requests {
    is_met(request, plots, varieties) or any left_out in result { left_out.request == request }
  }

  claim every left_out in result {
    requests.has(left_out.request) and left_out.is_true_of(plots, varieties)
  }

  // No plot is fixed unless a request asked for it.
  claim every at, plot in plots {
    if plot.is_fixed {
      any request in requests { request.plot == at + 1 and is_met(request, plots, varieties) }
    }
  }

  var unmet = List<Unmet>()
  for request in requests {
    variety = varieties.find_where(name => name == request.variety)
      else panic("a request's variety is in the list")
    if fix_plot(edit plots, request.plot - 1, variety) is some(reason) {
      unmet.push(Unmet { request, reason })
    }
  }

  unmet
}

// The plot trades varieties with the one in its block that drew this variety. That keeps the rest
// fair, since equally many shuffles lead to each of their orders.
fn fix_plot(edit plots: [Plot], at: Int, variety: Int) -> Reason? {
  if at >= plots.size { return :no_such_plot(plot_count: plots.size) }
  if plots[at].is_fixed { panic("no plot is requested twice") }

  (block, displaced) = (plots[at].block, plots[at].variety)
  holder = plots.find_where(plot => plot.block == block and plot.variety == variety)
    else panic("every block has every variety")
  if plots[holder].is_fixed { return :already_fixed(in_plot: holder + 1) }

  plots[holder].variety = displaced
  plots[at].variety = variety
  plots[at].is_fixed = true
  none
}
