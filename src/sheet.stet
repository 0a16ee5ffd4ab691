// Lays out the printed sheet.
import markup
import ./guide
import ./heading
import ./map
import ./plan { Plan }
import ./schedule
import ./svg { Canvas, Panel, place }
import ./view { View }

const margin = 10.0
const gap = 6.0

pub fn draw(plan: Plan) -> Text {
  view = View.for_plan(plan)
  notes = guide.draw(plan, view)
  top = heading.draw(plan, view, max(view.size().x, notes.size.x))
  style: Html = if plan.ground.obstacles.is_empty() { "" } else { svg.obstacle_style }
  stack(plan.trial.title, style, [
    top,
    map.draw(plan, view),
    notes,
    schedule.draw(plan, top.size.x),
  ])
}

// Centers the panels one above another.
fn stack(title: Str, style: Html, panels: [Panel]) -> Text {
  var width = 0.0
  for panel in panels { width = max(width, panel.size.x) }

  var canvas = Canvas { shapes: style }, top = margin
  for panel in panels {
    canvas.inset(place(margin + (width - panel.size.x) / 2.0, top), panel)
    top += panel.size.y + gap
  }

  canvas.document(title, place(width + 2.0 * margin, top - gap + margin))
}
