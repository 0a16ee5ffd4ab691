// Draws the field and every tree in it, with the rows level and uphill at the top.
import ./blocks { Plot }
import ./geometry { Point }
import ./obstacle_labels
import ./obstacle { Shape }
import ./plan { Plan }
import ./relief
import ./staking { Baseline, meters }
import ./svg { Canvas, Panel, Place, place }
import ./view { View, border_tree_radius }

const tints = 8  // in style.html
const label_size = 2.4
const smallest_label_size = 1.8

pub fn draw(plan: Plan, view: View) -> Panel {
  var canvas = Canvas {}
  corners = plan.ground.fence.map(side => view.at(side.from))
  canvas.polygon("field", corners)
  for obstacle in plan.ground.obstacles { draw_obstacle(edit canvas, view, obstacle.shape) }
  names = obstacle_labels.arrange(plan, view)
  relief.draw(edit canvas, plan, view, names.map(name => name.rect))
  for tree in plan.ground.shade {
    draw_shade_tree(edit canvas, view.at(tree.center), view.length(tree.radius))
  }

  for at, plot in plan.plots { draw_plot(edit canvas, plan, view, at + 1, plot) }
  draw_fence(edit canvas, corners)
  draw_baseline(edit canvas, view, plan.baseline)
  for plot in plan.plots { draw_plot_stake(edit canvas, view, plan.baseline, plot) }
  for name in names { name.draw(edit canvas) }
  draw_walk(edit canvas, plan.tags.map(tag => view.at(tag.at)), view.tag_radius)
  Panel { canvas, size: view.size() }
}

pub fn block_name(block: Int) -> Text { "B{block + 1}" }
pub fn block_class(block: Int) -> Text { "plot tint{block % tints}" }

pub fn draw_shade_tree(edit canvas: Canvas, center: Place, radius: F64) {
  canvas.circle("shade", center, radius)
  canvas.circle("trunk", center, 0.9)
}

fn draw_obstacle(edit canvas: Canvas, view: View, shape: Shape) {
  match shape {
    :line(pieces, width) => {
      positions = [view.at(pieces[0].from)] + pieces.map(piece => view.at(piece.to))
      canvas.wide_polyline("obstacle-line", positions, view.length(width))
    }
    :area(sides) => canvas.polygon("obstacle-area", sides.map(side => view.at(side.from)))
  }
}

fn draw_plot(edit canvas: Canvas, plan: Plan, view: View, number: Int, plot: Plot) {
  corner = view.top_left(plot.site.rect)
  size = view.size_of(plot.site.rect)
  canvas.box(block_class(plot.block), corner, size)
  for tree in plan.pattern.border_trees(plot.site.rect) {
    canvas.circle("border-tree", view.at(tree), border_tree_radius)
  }

  (label, text_size) =
    plot_label(number, plot.block, plan.trial.varieties[plot.variety], size.x - 1.0)
  canvas.text("middle bold", corner + place(size.x / 2.0, 1.7), text_size, label)
}

// Returns the fullest label that fits, and its size. A name is left to the table rather than cut
// short, since two varieties may differ only in their last digits.
fn plot_label(number: Int, block: Int, variety: Str, width: F64) -> (Text, F64) {
  with_block = "P{number} · {block_name(block)}"
  labels: List<Text> = ["{with_block} · {variety}", "P{number} · {variety}", with_block]
  label = labels.first_where(label => svg.text_width(label, smallest_label_size) <= width)
    else "P{number}"
  (label, min(label_size, width / svg.text_width(label, 1.0)))
}

fn draw_baseline(edit canvas: Canvas, view: View, baseline: Baseline) {
  (start, end) = (view.at(baseline.start.at), view.at(baseline.end.at))
  canvas.line("baseline", start, end)
  draw_peg(edit canvas, "A", start, place(-11.5, 0.0))
  draw_peg(edit canvas, "Z", end, place(11.5, 0.0))
}

fn draw_peg(edit canvas: Canvas, name: Str, at: Place, to_label: Place) {
  canvas.line("measure", at, at + to_label)
  canvas.circle("survey", at, 1.0)
  canvas.circle("survey", at + to_label, 2.8)
  canvas.text("middle bold paper", at + to_label, 3.4, name)
}

// Where the distances don't fit inside the plot, the table still has them.
fn draw_plot_stake(edit canvas: Canvas, view: View, baseline: Baseline, plot: Plot) {
  rect = plot.site.rect
  at = view.at(Point { x: rect.left, y: rect.bottom })
  draw_stake(edit canvas, at)

  stake = baseline.stake(rect)
  label = "{meters(stake.along)} along, {stake.offset_text()}"
  if svg.text_width(label, 2.2) <= view.size_of(rect).x - 2.0 {
    canvas.text("survey", at + place(1.5, -1.6), 2.2, label)
  }
}

pub fn draw_stake(edit canvas: Canvas, at: Place) {
  canvas.box("survey", at - place(0.8, 0.8), place(1.6, 1.6))
}

// Each corner's number sits just outside the field.
fn draw_fence(edit canvas: Canvas, corners: [Place]) {
  canvas.polygon("fence", corners)
  count = corners.size
  var twice_area = 0.0
  for at, corner in corners {
    twice_area += (corner - corners[0]).cross(corners[(at + 1) % count] - corners[0])
  }

  for at, corner in corners {
    heading = unit(
      unit(corner - corners[(at + count - 1) % count]) + unit(corners[(at + 1) % count] - corner)
    )
    outward = place(heading.y, -heading.x).scale(if twice_area > 0.0 { 1.0 } else { -1.0 })
    canvas.circle("corner", corner, 0.9)
    canvas.text("middle bold", corner + outward.scale(4.5), 3.0, "C{at + 1}")
  }
}

// Rounding can put two close corners on one point, which has no direction.
fn unit(v: Place) -> Place {
  if v.length() > 0.0 { v.scale(1.0 / v.length()) } else { v }
}

pub fn draw_walk(edit canvas: Canvas, route: [Place], tag_radius: F64) {
  canvas.polyline("walk", route)
  for at in 1..route.size {
    leg = route[at] - route[at - 1]
    if at == 1 or leg.length() > 5.0 * tag_radius or leg.y != 0.0 {
      canvas.arrowhead("walk-arrow", route[at] - leg.scale(0.5), unit(leg), 1.5)
    }
  }

  for at, tree in route {
    canvas.circle("measured-tree", tree, tag_radius)
    canvas.text("middle", tree, 2.2, "{at + 1}")
  }
}
