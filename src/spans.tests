import ./ground { Ground, Rect }
import ./samples { area_in_centimeters, ground_in_centimeters, line_in_centimeters }

test "a line takes half its width to each side, rounded outward" {
  expect blocked_by_obstacle(line_in_centimeters([(50, -90), (50, 90)], each(11, 12)).shape, 0, 20)
    == [Span { left: 44, right: 56 }]
}

test "an obstacle that only touches the strip takes none of it" {
  obstacle = each(
    line_in_centimeters([(0, -5), (90, -5)], 10),
    line_in_centimeters([(0, 25), (40, 90)], 10),
    area_in_centimeters([(0, 0), (90, 0), (40, -9)]),
    area_in_centimeters([(0, 20), (90, 20), (40, 29)]),
  )

  expect blocked_by_obstacle(obstacle.shape, 0, 20).is_empty()
}

type Far = Int where -1_000_000 <= it <= 1_000_000
type Width = Int where 10 <= it <= 10_000
type Percent = Int where 0 <= it <= 100

test "a plot fits right beside a line's span and no nearer, up to the greatest length and width" (
  from: (Far, Far),
  to: (Far, Far),
  width: Width,
  level: Percent,
) {
  edge = 1_100_000
  field = Ground {
    ..ground_in_centimeters([(-edge, -edge), (edge, -edge), (edge, edge), (-edge, edge)], []),
    obstacles: [line_in_centimeters([(from.0, from.1), (to.0, to.1)], width)],
  }

  (lowest, highest) = (min(from.1, to.1) - width / 2 - 799, max(from.1, to.1) + width / 2 - 1)
  bottom = lowest + (highest - lowest) * level / 100
  top = bottom + 800
  [span] =
    blocked_by_obstacle(field.obstacles[0].shape, bottom, top) else panic("a piece has one span")
  for (left, is_clear) in [
    (span.left - 1400, true),
    (span.left - 1399, false),
    (span.right - 1, false),
    (span.right, true),
  ] {
    expect field.is_clear(Rect { left, bottom, right: left + 1400, top }) == is_clear
  }
}
