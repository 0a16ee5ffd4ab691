import ./samples { ground_of }

fn plot_at(left: Int, bottom: Int) -> Rect {
  Rect { left, bottom, right: left + 300, top: bottom + 400 }
}

fn three_strips() -> List<Rect> { [plot_at(900, 0), plot_at(600, 400), plot_at(300, 800)] }

test "the baseline crosses the middle of the trial, between pegs measured from corners" {
  field = ground_of([(900, 0), (3000, 0), (3000, 1200), (0, 1200)], [])
  baseline = choose_baseline(field, three_strips())
  expect baseline.start
    == Peg { at: Point { x: 600, y: 400 }, from_corner: 4, to_corner: 1, distance: 1000 }
  expect baseline.end
    == Peg { at: Point { x: 3000, y: 400 }, from_corner: 2, to_corner: 3, distance: 400 }
  expect baseline.stake(plot_at(900, 0)) == Stake { along: 300, offset: -400 }
  expect baseline.stake(plot_at(300, 800)) == Stake { along: -300, offset: 400 }
}

test "the baseline avoids a trunk, and may lie along the fence" {
  field = ground_of([(0, 0), (3000, 0), (3000, 1200), (0, 1200)], [(2000, 420, 100)])
  baseline = choose_baseline(field, three_strips())
  expect baseline.start.at == Point { x: 0, y: 0 } and baseline.length() == 3000
}

test "the baseline doesn't leave the field if it needn't" {
  notch = [(3000, 1200), (2200, 1200), (2100, 100), (2000, 1200)]
  field = ground_of([(0, 0), (3000, 0)] + notch + [(0, 1200)], [])
  expect choose_baseline(field, three_strips()).start.at.y == 0
}

expect Stake { along: 0, offset: 5 }.offset_text() == "0.05 left"
expect Stake { along: 0, offset: -1250 }.offset_text() == "12.50 right"

test "plots at the two tips of a field get a long baseline between them" {
  field = ground_of([(0, -3000), (3000, 0), (0, 3000), (-3000, 0)], [])
  baseline = choose_baseline(field, [plot_at(-150, -2800), plot_at(-150, 2400)])
  expect baseline.start.at.y == 0 and baseline.length() == 6000
}

test "a far better line isn't given up for a trunk" {
  field = ground_of(
    [(0, -3000), (3000, 0), (0, 3000), (-3000, 0)],
    List.filled_by(12, i => (0, i * 400 - 2400, 10)),
  )
  expect choose_baseline(field, [plot_at(-150, -2800), plot_at(-150, 2400)]).length() == 6000
}
