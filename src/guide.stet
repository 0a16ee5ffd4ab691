// The notes under the map: how to stake the field, one plot's dimensions, and the key.
import unicode/wrapping
import ./geometry { Point, Segment }
import ./map
import ./plan { Plan }
import ./relief
import ./staking { Crossing, Peg, meters }
import ./svg { Canvas, Panel, Place, place }
import ./view { View, border_tree_radius }

const text_size = 3.1
const line_height = 4.6
const first_line = 10.0  // below a panel's title
const steps_width = 150.0
const gap = 8.0

pub fn draw(plan: Plan, view: View) -> Panel {
  var canvas = Canvas {}, left = 0.0, height = 0.0
  for panel in [draw_steps(plan), draw_one_plot(plan, view), draw_key(plan), draw_blocks(plan)] {
    canvas.inset(place(left, 0.0), panel)
    left += panel.size.x + gap
    height = max(height, panel.size.y)
  }

  Panel { canvas, size: place(left - gap, height) }
}

fn titled(title: Str) -> Canvas {
  var canvas = Canvas {}
  canvas.text("bold", place(0.0, 3.0), 4.0, title)
  canvas
}

fn steps(plan: Plan) -> List<Text> {
  rect = plan.plots[0].site.rect
  corner = Point { x: rect.left, y: rect.bottom }
  diagonal = Segment { from: corner, to: Point { x: rect.right, y: rect.top } }.length()
  first = plan.pattern.position(rect, 0, 0)
  crossings = plan.baseline.crossings(plan.ground)
  var texts: List<Text> = [
    "Hold the tape level for every distance, and not along the slope.",
    peg_text("A", plan.baseline.start),
    peg_text("Z", plan.baseline.end)
      + " The pegs should be {meters(plan.baseline.length())} m apart."
      + crossings.map(crossing => "\n" + crossing_text(crossing)).join(""),
    "For each plot, measure along from A toward Z (or back from A, if it's negative). "
      + "Facing the way from A to Z, measure the offset at a right angle, and drive the stake.",
    "From its stake, a plot runs {meters(rect.right - rect.left)} m ahead and "
      + "{meters(rect.top - rect.bottom)} m to the left. Both diagonals should be {meters(diagonal)} m.",
  ]

  alley = plan.trial.alley.units
  if alley > 0 {
    texts.push("Leave an alley of at least {meters(alley)} m between strips of plots.")
  }

  texts + [
    "The first tree is {meters(first.x - corner.x)} m ahead and "
      + "{meters(first.y - corner.y)} m left of the stake. Trees are {meters(plan.pattern.in_row)} m apart, "
      + "in rows {meters(plan.pattern.between_rows)} m apart. Plant the whole plot with its variety.",
    "Tag the measured trees from 1, following the dashed line.",
  ]
}

fn peg_text(name: Str, peg: Peg) -> Text {
  "Put peg {name} on the fence, {meters(peg.distance)} m from corner C{peg.from_corner} toward C{peg.to_corner}."
}

fn crossing_text(crossing: Crossing) -> Text {
  "The baseline crosses {crossing.name} from {meters(crossing.from)} m to {meters(crossing.to)} m."
}

// The panel widens for a name that's too long to wrap.
fn draw_steps(plan: Plan) -> Panel {
  var canvas = titled("Staking out"), y = first_line, width = steps_width
  for at, step in steps(plan) {
    canvas.text("bold", place(0.0, y), text_size, "{at + 1}")
    for line in wrapping.at_spaces(
      step,
      steps_width - 5.0,
      text => svg.text_width(text, text_size),
    ) {
      canvas.text("", place(5.0, y), text_size, line)
      width = max(width, 5.0 + svg.text_width(line, text_size))
      y += line_height
    }

    y += 1.0
  }

  Panel { canvas, size: place(width, y) }
}

fn draw_one_plot(plan: Plan, view: View) -> Panel {
  var canvas = titled("Every plot")
  rect = plan.plots[0].site.rect
  corner = place(1.0, first_line + 4.0)
  size = view.size_of(rect)
  shift = corner - view.top_left(rect)
  border = plan.pattern.border_trees(rect)
  measured = plan.pattern.measured_trees(rect)
  canvas.box("plot stripe", corner, size)
  for tree in border {
    canvas.circle("border-tree", view.at(tree) + shift, border_tree_radius)
  }

  for tree in measured {
    canvas.circle("measured-tree", view.at(tree) + shift, view.tag_radius)
  }

  map.draw_stake(edit canvas, corner + place(0.0, size.y))

  (width, depth) = (meters(rect.right - rect.left), meters(rect.top - rect.bottom))
  draw_dimension(edit canvas, corner + place(0.0, -2.0), place(size.x, 0.0))
  draw_dimension(edit canvas, corner + place(size.x + 2.0, 0.0), place(0.0, size.y))
  canvas.text("survey middle", corner + place(max(size.x / 2.0, 6.0), -4.4), 2.8, "{width} m")
  canvas.text("survey", corner + place(size.x + 3.5, size.y / 2.0), 2.8, "{depth} m")

  caption = "{measured.size} measured, {border.size} in the border"
  canvas.text("", corner + place(-1.0, size.y + 5.0), text_size, caption)
  panel_width = max(size.x + 20.0, svg.text_width(caption, text_size))
  Panel { canvas, size: place(panel_width, corner.y + size.y + 8.0) }
}

fn draw_dimension(edit canvas: Canvas, start: Place, span: Place) {
  canvas.line("measure", start, start + span)
  tick = place(span.y, span.x).scale(0.9 / span.length())
  for end in [start, start + span] { canvas.line("measure", end - tick, end + tick) }
}

table Symbol | meaning: Str {
  measured   | "Measured tree, with its tag"
  border     | "Border tree, not measured"
  walk       | "The walk, in tag order"
  stake      | "Plot stake"
  baseline   | "Baseline, from peg A to Z"
  shade      | "Shade tree, and its clearing"
  line       | "Obstacle, such as a drain"
  area       | "Obstacle, such as rock"
  contour    | "Contour, in meters"
  spot       | "Spot height"
}

fn Symbol.is_in_key(self, plan: Plan) -> Bool {
  match self {
    :line => plan.ground.obstacles.any(obstacle => obstacle.shape is :line(_, _))
    :area => plan.ground.obstacles.any(obstacle => obstacle.shape is :area(_))
    else => true
  }
}

fn draw_key(plan: Plan) -> Panel {
  var canvas = titled("Key"), at = place(4.0, first_line)
  half = place(3.5, 0.0)
  for symbol in Symbol.all.filter(symbol => symbol.is_in_key(plan)) {
    match symbol {
      :measured => map.draw_walk(edit canvas, [at], 2.5)
      :border => canvas.circle("border-tree", at, border_tree_radius)
      :walk => canvas.line("walk", at - half, at + half)
      :stake => map.draw_stake(edit canvas, at)
      :baseline => canvas.line("baseline", at - half, at + half)
      :contour => canvas.line("contour", at - half, at + half)
      :spot => relief.draw_spot(edit canvas, at)
      :shade => map.draw_shade_tree(edit canvas, at, 2.5)
      :line =>
        canvas.wide_polyline("obstacle-line", [at - half.scale(0.7), at + half.scale(0.7)], 2.0)
      :area => canvas.box("obstacle-area", at - place(3.0, 2.0), place(6.0, 4.0))
    }

    canvas.text("", at + place(6.0, 0.0), text_size, symbol.meaning)
    at.y += 6.5
  }

  Panel { canvas, size: place(56.0, at.y) }
}

fn block_texts(plan: Plan) -> List<Text> {
  var heights = List.filled(plan.trial.blocks, List<Int>())
  for plot in plan.plots { heights[plot.block].push(plot.site.height) }
  List.filled_by(heights.size, block => {
    ordered = heights[block].sorted()
    "{map.block_name(block)}: {meters(ordered[0])} to {meters(ordered[ordered.size - 1])} m"
  })
}

fn draw_blocks(plan: Plan) -> Panel {
  var canvas = titled("Blocks, by height"), y = first_line, width = 40.0
  for block, text in block_texts(plan) {
    canvas.box(map.block_class(block), place(0.5, y - 2.0), place(6.0, 4.0))
    canvas.text("", place(9.0, y), text_size, text)
    width = max(width, 9.0 + svg.text_width(text, text_size))
    y += 6.5
  }

  Panel { canvas, size: place(width, y) }
}
