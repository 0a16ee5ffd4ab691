import ./samples { ground_in_centimeters }

fn triangle_field() -> Ground { ground_in_centimeters([(0, 0), (6000, 0), (0, 6000)], []) }

test "an even slope has straight contours at round heights, which stop at the fence" {
  contours = trace_over(triangle_field(), at => 1750.5 + F64(at.y) / 500.0)
  expect contours.map(contour => contour.height) == List.filled_by(12, i => 175100 + 100 * i)
  for contour in contours {
    y = (contour.height - 175050) * 5
    expect contour.pieces.all(piece => piece.from.y == y and piece.to.y == y)
    right = contour.pieces.map(piece => max(piece.from.x, piece.to.x)).max() else panic("no pieces")
    expect (right - (6000 - y)).abs() <= 80  // two cells
  }
}

test "a knoll has rings" {
  contours =
    trace_over(triangle_field(), at => 10.0 - F64(at.x - 1500).hypot(F64(at.y - 1500)) / 1000.0)
  ring = contours.first_where(contour => contour.height == 900) else panic("no contour at 9 m")
  expect ring.pieces.all(
    piece => (Segment { ..piece, to: Point { x: 1500, y: 1500 } }.length() - 1000).abs() <= 2
  )
}

test "flat ground has none" {
  expect trace_over(triangle_field(), at => 1750.0 + F64(at.x % 7 - 3) * 1e-10).is_empty()
}
