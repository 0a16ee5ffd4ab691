// The title, the trial in a sentence, the fixed plots, the scale bar and the north arrow.
import ./plan { Plan }
import ./staking { meters }
import ./svg { Canvas, Panel, Place, place }
import ./view { View }

const title_size = 7.0
const text_size = 3.3
const line_height = 5.0
const instruments_width = 95.0

pub fn draw(plan: Plan, view: View, min_width: F64) -> Panel {
  var canvas = Canvas {}, text_width = svg.text_width(plan.trial.title, title_size)
  canvas.text("bold", place(0.0, 5.0), title_size, plan.trial.title)
  var y = 13.5
  for line in [design_text(plan), rows_text(plan)]
      + fixed_lines(plan, min_width - instruments_width) {
    canvas.text("note", place(0.0, y), text_size, line)
    text_width = max(text_width, svg.text_width(line, text_size))
    y += line_height
  }

  width = max(min_width, text_width + instruments_width)
  draw_scale_bar(edit canvas, view, place(width - instruments_width + 6.0, 12.0))
  draw_north(edit canvas, plan, place(width - 12.0, 12.0))
  canvas.line("rule", place(0.0, y + 1.0), place(width, y + 1.0))
  Panel { canvas, size: place(width, y + 1.5) }
}

fn design_text(plan: Plan) -> Text {
  blocks = plan.trial.blocks.with_noun("block", "blocks")
  varieties = plan.trial.varieties.size.with_noun("variety", "varieties")
  measured = plan.tags.size.with_noun("measured tree", "measured trees")
  "{blocks} of {varieties}, with {measured}. Randomized with seed {plan.trial.seed}."
}

fn rows_text(plan: Plan) -> Text {
  lie = match plan.degrees_off_contour {
    none => "on flat ground"
    some(degrees) if degrees < 0.5 => "along the contour"
    some(degrees) => "{degrees.to_fixed(0)}° off the contour"
  }

  spare = if plan.spare_plots == 0 {
    ""
  } else {
    " There's room for {plan.spare_plots.with_noun("more plot", "more plots")}."
  }

  "Rows run on a bearing of {plan.frame.bearing().to_fixed(1)}°, {lie}.{spare}"
}

// The list wraps only at its commas, so that each name stays whole and beside its plot.
fn fixed_lines(plan: Plan, width: F64) -> List<Text> {
  var entries = List<Text>()
  for at, plot in plan.plots {
    if plot.is_fixed {
      entries.push("{plan.trial.varieties[plot.variety]} in P{at + 1}")
    }
  }

  if entries.is_empty() { return [] }
  var lines = List<Text>(), line = "Fixed by hand: {entries[0]}"
  for entry in entries[1..] {
    if svg.text_width("{line}, {entry},", text_size) <= width {
      line.add(", {entry}")
    } else {
      lines.push("{line},")
      line = copy entry
    }
  }

  lines + ["{line}."]
}

// The bar stays true if the sheet is printed at another size.
fn draw_scale_bar(edit canvas: Canvas, view: View, left: Place) {
  part = view.scale  // in centimeters, which is 10 mm on paper
  for index in 0..=4 {
    at = left + place(view.length(index * part), 0.0)
    if index < 4 {
      canvas.box(if index % 2 == 0 { "ink" } else { "rule" }, at, place(view.length(part), 1.6))
    }

    canvas.text("middle", at + place(0.0, -2.2), 2.6, meters(index * part).without_trailing_zeros())
  }

  canvas.text("", left + place(view.length(4 * part) + 4.0, -2.2), 2.6, "m")
  canvas.text("", left + place(0.0, 5.5), 2.8, "1:{view.scale} when printed at full size")
}

fn draw_north(edit canvas: Canvas, plan: Plan, center: Place) {
  north = north_on_paper(plan)
  canvas.circle("rule", center, 6.5)
  canvas.line("rule", center - north.scale(6.5), center + north.scale(3.0))
  canvas.arrowhead("ink", center + north.scale(4.0), north, 4.5)
  canvas.text("middle bold", center + north.scale(9.3), 3.4, "N")
}

fn north_on_paper(plan: Plan) -> Place { place(plan.frame.along.y, -plan.frame.across().y) }
