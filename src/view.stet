// The map's scale, and where each point of the plan falls on it.
import ./geometry { Point }
import ./ground { Rect }
import ./plan { Plan }
import ./svg { Place, place }

const scales: List<Int> = [2000, 1000, 500, 400, 250, 200, 100, 50, 25, 20, 10, 5]
const margin = 16.0  // around the field, for the labels on its fence

pub const label_room = 3.1  // between a plot's edge and its outer trees
pub const border_tree_radius = 0.8

pub data View {
  bounds: Rect,
  scale: Int,  // 250 is 1:250
  tag_radius: F64,
}

// Symbols keep their size, so this takes the smallest map on which they don't crowd.
pub fn View.for_plan(plan: Plan) -> View {
  digits = "{plan.tags.size}".size
  tag_radius = 0.65 + 0.62 * F64(max(digits, 3))
  outer_radius = if plan.pattern.border > 0 { border_tree_radius } else { tag_radius }
  tag_pitch = 2.0 * tag_radius + 2.0
  row_pitch = max(tag_pitch, 2.0 * (outer_radius + label_room))
  scale = scales.first_where(scale => {
    on_paper(plan.pattern.in_row, scale) >= tag_pitch
      and on_paper(plan.pattern.between_rows, scale) >= row_pitch
  }) else panic("the closest spacing is 20 mm at the largest scale")

  View { bounds: plan.ground.bounds(), scale, tag_radius }
}

fn on_paper(centimeters: Int, scale: Int) -> F64 { F64(centimeters) * 10.0 / F64(scale) }

pub fn View.length(self, centimeters: Int) -> F64 { on_paper(centimeters, @scale) }

pub fn View.at(self, point: Point) -> Place {
  place(margin + @length(point.x - @bounds.left), margin + @length(@bounds.top - point.y))
}

pub fn View.top_left(self, rect: Rect) -> Place { @at(Point { x: rect.left, y: rect.top }) }

pub fn View.size_of(self, rect: Rect) -> Place {
  place(@length(rect.right - rect.left), @length(rect.top - rect.bottom))
}

pub fn View.size(self) -> Place { @size_of(@bounds) + place(2.0 * margin, 2.0 * margin) }

// Returns the ground that a part of the map shows.
pub fn View.under(self, top_left: Place, size: Place) -> Rect {
  left = @bounds.left + @on_ground(top_left.x - margin)
  top = @bounds.top - @on_ground(top_left.y - margin)
  Rect { left, bottom: top - @on_ground(size.y), right: left + @on_ground(size.x), top }
}

fn View.on_ground(self, length: F64) -> Int { geometry.centimeters(length * F64(@scale) / 1000.0) }
