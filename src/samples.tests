import ./geometry { Point }
import ./ground { Circle, Ground }

// Corners are (x, y), and shade trees are (x, y, radius).
pub fn ground_of(corners: [(Int, Int)], shade: [(Int, Int, Int)]) -> Ground {
  Ground {
    fence: geometry.sides(corners.map(((x, y)) => Point { x, y })),
    shade: shade.map(((x, y, radius)) => Circle { center: Point { x, y }, radius }),
  }
}

// A field of 42 m by 16 m that rises to the north. It holds exactly two strips of three plots.
pub const terrace = """
  \{
    "field": [
      \{"east": 0, "north": 0}, \{"east": 42, "north": 0},
      \{"east": 42, "north": 16}, \{"east": 0, "north": 16}
    ],
    "spot_heights": [
      \{"east": 0, "north": 0, "height": 1750}, \{"east": 42, "north": 0, "height": 1750},
      \{"east": 21, "north": 16, "height": 1754}
    ],
    "spacing": \{"in_row": 2, "between_rows": 2},
    "varieties": ["74110", "Geisha", "Dessu"],
    "blocks": 2,
    "seed": 7
  }
  """
