// Draws the contours and spot heights, so that a reader can see why the blocks lie as they do.
import ./contours { Contour }
import ./plan { Plan }
import ./staking { meters }
import ./svg { Canvas, Place, place }
import ./view { View }
import ./geometry

const label_size = 2.4

data Area { corner: Place, size: Place }

fn Area.overlaps(self, other: Area) -> Bool {
  @corner.x < other.corner.x + other.size.x
    and other.corner.x < @corner.x + @size.x
    and @corner.y < other.corner.y + other.size.y
    and other.corner.y < @corner.y + @size.y
}

fn around(center: Place, reach: Place) -> Area {
  Area { corner: center - reach, size: reach.scale(2.0) }
}

// A label is left out where it would cover a plot, a trunk, a corner, a peg or another label.
pub fn draw(edit canvas: Canvas, plan: Plan, view: View) {
  var taken = plan.plots.map(plot => Area {
    corner: view.top_left(plot.site.rect),
    size: view.size_of(plot.site.rect),
  })

  taken.append(plan.ground.shade.map(tree => around(view.at(tree.center), place(1.0, 1.0))))
  taken.append(plan.ground.fence.map(side => around(view.at(side.from), place(7.0, 6.0))))
  taken.append(
    [plan.baseline.start, plan.baseline.end].map(peg => around(view.at(peg.at), place(15.0, 3.0)))
  )

  for spot in plan.terrain.spots {
    at = view.at(plan.frame.to_plan(spot.position))
    text = meters(geometry.centimeters(spot.height)).without_trailing_zeros()
    draw_spot(edit canvas, at)
    _ = draw_label(edit canvas, edit taken, at + place(1.5, 0.0), text)
  }

  traced = contours.trace_over(plan.ground, at => plan.terrain.height_at(plan.frame.to_survey(at)))
  for contour in traced { draw_contour(edit canvas, edit taken, view, contour) }
}

pub fn draw_spot(edit canvas: Canvas, at: Place) {
  for arm in [place(0.8, 0.8), place(0.8, -0.8)] { canvas.line("spot", at - arm, at + arm) }
}

fn draw_contour(edit canvas: Canvas, edit taken: List<Area>, view: View, contour: Contour) {
  pieces = contour.pieces.map(piece => (view.at(piece.from), view.at(piece.to)))
  canvas.lines("contour", pieces)

  text = meters(contour.height).without_trailing_zeros()
  centering = place(svg.text_width(text, label_size) / 2.0, 0.0)
  places = pieces.map(((from, _)) => from - centering).sorted_by(at => at.x)

  // Label the line once in each half, as far out as there's room but clear of its ends.
  (inset, middle) = (places.size / 10, places.size / 2)
  for half in [copy places[inset..middle], places[middle..places.size - inset].reversed()] {
    for at in half {
      if draw_label(edit canvas, edit taken, at, text) { break }
    }
  }
}

// Returns false if there's no room.
fn draw_label(edit canvas: Canvas, edit taken: List<Area>, at: Place, text: Str) -> Bool {
  area = Area {
    corner: at - place(2.5, label_size / 2.0),
    size: place(2.5 + svg.text_width(text, label_size), label_size),
  }

  if taken.any(other => other.overlaps(area)) { return false }
  taken.push(area)
  canvas.text("height", at, label_size, text)
  true
}
