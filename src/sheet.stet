// Lays out the printed sheet.
import ./map
import ./plan { Plan }
import ./svg { Canvas, place }
import ./view { View }

const margin = 10.0

pub fn draw(plan: Plan) -> Text {
  view = View.for_plan(plan)
  var canvas = Canvas {}
  canvas.inset(place(margin, margin), view.size(), map.draw(plan, view))
  canvas.document(plan.trial.title, view.size() + place(2.0 * margin, 2.0 * margin))
}
