// What makes a sound outline, for the field and for an obstacle's area alike.
import ./geometry
import ./trial { Corner }

// A side has the number of the corner that it starts from, counting from 1.
pub type OutlineFault = too_few_corners | sides_cross(Int, Int)

// Mapping programs close an outline by repeating its first corner.
pub fn drop_closing_corner(edit outline: List<Corner>) {
  if outline.size > 1 and outline.first() == outline.last() { _ = outline.pop() }
}

pub fn lacks_corners(outline: [Corner]) -> Bool { outline.size < 3 }

// The test for crossing is exact, and could overflow unless the corners' reach has been checked.
pub fn fault_in(outline: [Corner]) -> OutlineFault? {
  if lacks_corners(outline) { return :too_few_corners }
  sides = geometry.sides(outline.map(corner => corner.point()))
  (first, second) = try geometry.find_crossing(sides)
  :sides_cross(first + 1, second + 1)
}
