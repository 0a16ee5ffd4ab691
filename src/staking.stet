// How to find the plots on the ground with a tape: a baseline between two pegs on the fence, and a
// distance along it and off it for each plot. Distances are level, and in centimeters.
import ./geometry { Point, Segment }
import ./ground { Ground, Rect }
import ./obstacle { Shape }
import ./spans { Span }
import ./trial { Meters }

// A tape can't be stretched closer than this to the center of a shade tree.
const trunk_radius = 50
const obstruction_penalty = 3.0

// On a plan that's askew, rounding can move an obstacle that touches the fence this far past a peg.
const rounding_at_peg = 2

// The peg is `distance` along the fence from one corner toward the next. Corners count from 1.
pub data Peg { at: Point, from_corner: Int, to_corner: Int, distance: Int }

// It's parallel to the rows, with `start` on the left.
pub data Baseline { start: Peg, end: Peg }

// The place of a plot's bottom left corner. `offset` is positive to the left, seen from the start.
pub data Stake { along: Int, offset: Int }

// A stretch of the baseline that's inside an obstacle, measured from its start.
pub data Crossing { name: Text, from: Int, to: Int }

pub fn meters(centimeters: Int) -> Text {
  // A printed length reads back as the same whole centimeters.
  claim Meters.read(result) is some(length) and length.units == centimeters

  Meters.units(centimeters).text()
}

// The sides are named as a worker sees them, looking along the baseline from its start.
pub fn Stake.offset_text(self) -> Text {
  side = if @offset > 0 { " left" } else if @offset < 0 { " right" } else { " off" }
  meters(@offset.abs()) + side
}

pub fn Baseline.length(self) -> Int { @end.at.x - @start.at.x }

pub fn Baseline.stake(self, plot: Rect) -> Stake {
  Stake { along: plot.left - @start.at.x, offset: plot.bottom - @start.at.y }
}

// Lists them from the start, and on a tie in the obstacles' order.
pub fn Baseline.crossings(self, ground: Ground) -> List<Crossing> {
  found = ground.obstacles.flat_map(obstacle => @spans_in(obstacle.shape, ground).map(span => {
    Crossing { name: obstacle.name, from: span.left - @start.at.x, to: span.right - @start.at.x }
  }))

  found.sorted_by(crossing => crossing.from)
}

fn Baseline.spans_in(self, shape: Shape, ground: Ground) -> List<Span> {
  between_pegs = Span { left: @start.at.x, right: @end.at.x }
  slack = if ground.is_askew { rounding_at_peg } else { 0 }
  spans.inside_obstacle(shape, @start.at.y)
    .filter(
      span => span.right > between_pegs.left + slack and span.left < between_pegs.right - slack
    )
    .filter_map(span => span.shared_with(between_pegs))
}

// Prefers a line that's long beside its offsets, since a slip at a peg then moves the stakes least.
// One that meets a trunk, crosses an area or leaves the field has to be much better to be chosen.
pub fn choose_baseline(ground: Ground, plots: [Rect]) -> Baseline {
  require not plots.is_empty()

  depth = plots[0].top - plots[0].bottom
  levels = levels_to_try(plots, depth)
  scored = levels.map(y => {
    pegs = pegs_at(ground, y)
    line = Baseline { start: pegs[0], end: pegs[pegs.size - 1] }
    meets_trunk = ground.shade.any(tree => {
      (tree.center.y - y).abs() < trunk_radius and line.start.at.x < tree.center.x < line.end.at.x
    })

    crosses_area = ground.obstacles.any(obstacle => {
      obstacle.shape is :area(_) and not line.spans_in(obstacle.shape, ground).is_empty()
    })

    reach = max(y - levels[0], levels[levels.size - 1] - y) + depth
    penalty = if meets_trunk or crosses_area or pegs.size > 2 { obstruction_penalty } else { 1.0 }
    (line, penalty * F64(reach) / F64(line.length()))
  })

  (scored.min_by(((_, score)) => score) else panic("there's a plot")).0
}

// The foot of each strip, and lines through the empty ground between strips, from the lowest.
fn levels_to_try(plots: [Rect], depth: Int) -> List<Int> {
  feet = Set.of(plots.map(plot => plot.bottom)).keys().sorted()
  var levels = List<Int>()
  for at in 1..feet.size {
    between = (feet[at] - feet[at - 1]) / depth
    levels.append(List.filled_by(between, step => feet[at - 1] + step * depth))
  }

  levels.push(feet[feet.size - 1])
  levels
}

// Returns the places where the fence crosses a level line, from the left.
fn pegs_at(ground: Ground, y: Int) -> List<Peg> {
  var pegs = List<Peg>()
  for index, side in ground.fence {
    if not side.spans(y) { continue }
    at = Point { x: side.x_at(y, :half_even), y }
    distance = Segment { from: side.from, to: at }.length()
    pegs.push(Peg {
      at,
      from_corner: index + 1,
      to_corner: (index + 1) % ground.fence.size + 1,
      distance,
    })
  }

  pegs.sort_by(peg => peg.at.x)
  pegs
}
