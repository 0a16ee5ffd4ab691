// The room on the map that a label has to leave to other things.
import ./plan { Plan }
import ./svg { Place, place }
import ./view { View }

// In millimeters, from its top left corner.
pub data PaperRect { corner: Place, size: Place }

pub fn PaperRect.center(self) -> Place { @corner + @size.scale(0.5) }

pub fn PaperRect.overlaps(self, other: PaperRect) -> Bool {
  @corner.x < other.corner.x + other.size.x
    and other.corner.x < @corner.x + @size.x
    and @corner.y < other.corner.y + other.size.y
    and other.corner.y < @corner.y + @size.y
}

pub fn PaperRect.is_clear_of(self, others: [PaperRect]) -> Bool {
  not others.any(other => @overlaps(other))
}

pub fn around(center: Place, reach: Place) -> PaperRect {
  PaperRect { corner: center - reach, size: reach.scale(2.0) }
}

pub fn plots(plan: Plan, view: View) -> List<PaperRect> {
  plan.plots.map(plot => PaperRect {
    corner: view.top_left(plot.site.rect),
    size: view.size_of(plot.site.rect),
  })
}

// The trunks, and the corners and pegs with their own labels.
pub fn landmarks(plan: Plan, view: View) -> List<PaperRect> {
  pegs = [plan.baseline.start, plan.baseline.end]
  plan.ground.shade.map(tree => around(view.at(tree.center), place(1.0, 1.0)))
    + plan.ground.fence.map(side => around(view.at(side.from), place(7.0, 6.0)))
    + pegs.map(peg => around(view.at(peg.at), place(15.0, 3.0)))
}
