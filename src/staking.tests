import ./obstacle { Obstacle }
import ./samples { area_in_centimeters, ground_in_centimeters, line_in_centimeters }

fn plot_at(left: Int, bottom: Int) -> Rect {
  Rect { left, bottom, right: left + 300, top: bottom + 400 }
}

fn three_strips() -> List<Rect> { [plot_at(900, 0), plot_at(600, 400), plot_at(300, 800)] }

test "the baseline crosses the middle of the trial, between pegs measured from corners" {
  field = ground_in_centimeters([(900, 0), (3000, 0), (3000, 1200), (0, 1200)], [])
  baseline = choose_baseline(field, three_strips())
  expect baseline.start
    == Peg { at: Point { x: 600, y: 400 }, from_corner: 4, to_corner: 1, distance: 1000 }
  expect baseline.end
    == Peg { at: Point { x: 3000, y: 400 }, from_corner: 2, to_corner: 3, distance: 400 }
  expect baseline.stake(plot_at(900, 0)) == Stake { along: 300, offset: -400 }
  expect baseline.stake(plot_at(300, 800)) == Stake { along: -300, offset: 400 }
}

test "the baseline avoids a trunk, and may lie along the fence" {
  field = ground_in_centimeters([(0, 0), (3000, 0), (3000, 1200), (0, 1200)], [(2000, 420, 100)])
  baseline = choose_baseline(field, three_strips())
  expect baseline.start.at == Point { x: 0, y: 0 } and baseline.length() == 3000
}

test "the baseline doesn't leave the field if it needn't" {
  notch = [(3000, 1200), (2200, 1200), (2100, 100), (2000, 1200)]
  field = ground_in_centimeters([(0, 0), (3000, 0)] + notch + [(0, 1200)], [])
  expect choose_baseline(field, three_strips()).start.at.y == 0
}

expect Stake { along: 0, offset: 5 }.offset_text() == "0.05 left"
expect Stake { along: 0, offset: -1250 }.offset_text() == "12.50 right"

test "plots at the two tips of a field get a long baseline between them" {
  field = ground_in_centimeters([(0, -3000), (3000, 0), (0, 3000), (-3000, 0)], [])
  baseline = choose_baseline(field, [plot_at(-150, -2800), plot_at(-150, 2400)])
  expect baseline.start.at.y == 0 and baseline.length() == 6000
}

test "a far better line isn't given up for a trunk" {
  field = ground_in_centimeters(
    [(0, -3000), (3000, 0), (0, 3000), (-3000, 0)],
    List.filled_by(12, i => (0, i * 400 - 2400, 10)),
  )
  expect choose_baseline(field, [plot_at(-150, -2800), plot_at(-150, 2400)]).length() == 6000
}

fn box(left: Int, bottom: Int, right: Int, top: Int) -> Obstacle {
  area_in_centimeters([(left, bottom), (right, bottom), (right, top), (left, top)])
}

fn field_with(obstacles: [Obstacle]) -> Ground {
  Ground {
    ..ground_in_centimeters([(-100, 0), (3000, 0), (3000, 1200), (-100, 1200)], []),
    obstacles,
  }
}

fn baseline_among(obstacles: [Obstacle]) -> Baseline {
  choose_baseline(field_with(obstacles), three_strips())
}

test "the baseline avoids crossing an area, but not a line, or an area that it only touches" {
  expect baseline_among([box(2000, 399, 2100, 401)]).start.at.y == 0
  harmless = each(
    line_in_centimeters([(2000, -900), (2000, 2000)], 200),
    box(2000, 400, 2100, 500),
    box(2000, 300, 2100, 400),
    box(3000, 300, 3100, 500),
  )

  expect baseline_among([harmless]).start.at.y == 400
}

// The baseline is at y = 400, from x = -100 to 3000.
fn crossed(obstacles: [Obstacle]) -> Text {
  baseline_among([])
    .crossings(field_with(obstacles))
    .map(found => "{found.name} {found.from}-{found.to}")
    .join(", ")
}

test "crossings are cut off at the pegs, and listed from A and then in the file's order" {
  drain = line_in_centimeters([(1000, 0), (1000, 900), (2000, 900), (2000, 0)], 200)
  rocks = [box(2900, 0, 3500, 500), box(-500, 0, 0, 500), box(900, 0, 950, 500)]
  expect crossed([drain] + rocks)
    == "Rock 0-100, Drain 1000-1200, Rock 1000-1050, Drain 2000-2200, Rock 3000-3100"
  expect crossed([rocks[2], drain]) == "Rock 1000-1050, Drain 1000-1200, Drain 2000-2200"
}

test "an unbroken stretch is given once, past a bend or the tip of a notch" {
  expect crossed([line_in_centimeters([(0, 400), (500, 400), (900, 430)], 100)]) == "Drain 50-1040"
  expect crossed([line_in_centimeters([(700, 0), (1000, 400), (1300, 0)], 80)]) == "Drain 1050-1150"
  expect crossed([area_in_centimeters([(0, 0), (400, 0), (400, 800), (200, 400), (0, 800)])])
    == "Rock 100-500"
}

test "touching isn't crossing" {
  flip = each(1, -1)
  at = each([(0, 0), (-90, 90), (0, 180), (90, 90)], [(0, 0), (90, 0), (90, 90), (0, 90)])
    .map(((x, y)) => (x, 400 + flip * y))
  expect crossed([
    area_in_centimeters(at),
    line_in_centimeters(at.map(((x, y)) => (x, y + flip * 50)), 100),
  ]) == ""

  // The baseline runs along the floor of a bay, between two arms of the area.
  bay = [(0, -90), (300, -90), (300, 90), (200, 90), (200, 0), (100, 0), (100, 90), (0, 90)]
  expect crossed([area_in_centimeters(bay.map(((x, y)) => (x, 400 + flip * y)))])
    == "Rock 100-200, Rock 300-400"
}

test "an area beyond a slanting fence isn't crossed because the peg is rounded" {
  lean = each(1..=6)
  field = ground_in_centimeters([(0, 0), (3000, 0), (3000 + lean, 1200), (0, 1200)], [])
  beyond = area_in_centimeters([(3000, 0), (4000, 0), (3000 + lean, 1200)])
  expect choose_baseline(field, three_strips())
    .crossings(Ground { ..field, obstacles: [beyond] })
    .is_empty()
}
