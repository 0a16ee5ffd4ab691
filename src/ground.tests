import ./samples { ground_of }

const square: List<(Int, Int)> = [(0, 0), (100, 0), (100, 100), (0, 100)]

fn plot_at(left: Int, bottom: Int) -> Rect {
  Rect { left, bottom, right: left + 40, top: bottom + 20 }
}

test "a plot may touch the fence, but not cross it or lie outside" {
  field = ground_of(square, [])
  expect field.is_clear(plot_at(0, 0)) and field.is_clear(plot_at(60, 80))
  expect not field.is_clear(each(plot_at(-1, 0), plot_at(0, -1), plot_at(61, 80), plot_at(60, 81)))
  expect not field.is_clear(each(plot_at(100, 0), plot_at(-40, 0), plot_at(0, 100)))
}

test "a gully interrupts a plot whose four corners are all in the field" {
  field = ground_of([(0, 0), (100, 0), (100, 100), (11, 100), (10, 30), (9, 100), (0, 100)], [])
  expect field.is_clear(plot_at(0, 10))
  expect not field.is_clear(each(plot_at(0, 11), plot_at(0, 50)))
}

test "a shade tree interrupts a plot from inside it, or by reaching over its edge" {
  plot = plot_at(30, 30)
  expect not ground_of(square, [(50, 40, 1)]).is_clear(plot)
  expect not ground_of(square, [(50, 54, 5)]).is_clear(plot)
  expect ground_of(square, [(50, 55, 5)]).is_clear(plot)
  expect ground_of(square, [(73, 54, 5)]).is_clear(plot)
  expect not ground_of(square, [(72, 54, 5)]).is_clear(plot)
}

type Near = Int where -5 <= it <= 110

test "in a diamond, a plot is clear just when all its corners are in it" (x: Near, y: Near) {
  corners = [(50, 0), (100, 50), (50, 100), (0, 50)]
  field = ground_of(each(corners.map(corner => corner), corners.reversed()), [])
  is_inside = [x, x + 40].all(east => {
    [y, y + 20].all(north => (east - 50).abs() + (north - 50).abs() <= 50)
  })

  expect field.is_clear(plot_at(x, y)) == is_inside
  expect field.bounds() == Rect { left: 0, bottom: 0, right: 100, top: 100 }
}
