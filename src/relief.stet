// Draws the contours and spot heights, so that a reader can see why the blocks lie as they do.
import ./contours { Contour }
import ./labels { PaperRect }
import ./plan { Plan }
import ./staking { meters }
import ./svg { Canvas, Place, place }
import ./view { View }
import ./geometry

const label_size = 2.4

// A label is left out where it would cover a plot, a trunk, a corner, a peg, an obstacle's name or
// another label.
pub fn draw(edit canvas: Canvas, plan: Plan, view: View, names: [PaperRect]) {
  var taken = labels.plots(plan, view) + labels.landmarks(plan, view) + names
  for spot in plan.terrain.spots {
    at = view.at(plan.frame.to_plan(spot.position))
    text = meters(geometry.centimeters(spot.height)).without_trailing_zeros()
    draw_spot(edit canvas, at)
    _ = draw_label(edit canvas, edit taken, at + place(1.5, 0.0), text)
  }

  traced = contours.trace_over(plan.ground, at => plan.terrain.height_at(plan.frame.to_survey(at)))
  for contour in traced { draw_contour(edit canvas, edit taken, view, contour) }
}

pub fn draw_spot(edit canvas: Canvas, at: Place) {
  for arm in [place(0.8, 0.8), place(0.8, -0.8)] { canvas.line("spot", at - arm, at + arm) }
}

fn draw_contour(edit canvas: Canvas, edit taken: List<PaperRect>, view: View, contour: Contour) {
  pieces = contour.pieces.map(piece => (view.at(piece.from), view.at(piece.to)))
  canvas.lines("contour", pieces)

  text = meters(contour.height).without_trailing_zeros()
  centering = place(svg.text_width(text, label_size) / 2.0, 0.0)
  places = pieces.map(((from, _)) => from - centering).sorted_by(at => at.x)

  // Label the line once in each half, as far out as there's room but clear of its ends.
  (inset, middle) = (places.size / 10, places.size / 2)
  for half in [copy places[inset..middle], places[middle..places.size - inset].reversed()] {
    for at in half {
      if draw_label(edit canvas, edit taken, at, text) { break }
    }
  }
}

// Returns false if there's no room.
fn draw_label(edit canvas: Canvas, edit taken: List<PaperRect>, at: Place, text: Str) -> Bool {
  rect = PaperRect {
    corner: at - place(2.5, label_size / 2.0),
    size: place(2.5 + svg.text_width(text, label_size), label_size),
  }

  if not rect.is_clear_of(taken) { return false }
  taken.push(rect)
  canvas.text("height", at, label_size, text)
  true
}
