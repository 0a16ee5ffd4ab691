import ./samples { area_in_centimeters, ground_in_centimeters, jagged, line_in_centimeters }

const small = Footprint { width: 30, depth: 20 }

fn box(width: Int, depth: Int, shade: [(Int, Int, Int)]) -> Ground {
  ground_in_centimeters([(0, 0), (width, 0), (width, depth), (0, depth)], shade)
}

fn corners(packing: Packing) -> List<(Int, Int)> {
  packing.plots().map(plot => (plot.left, plot.bottom))
}

type Side = Int where 1 <= it <= 200
type Size40 = Int where 2 <= it <= 40

test "a bare rectangle is filled" (width: Side, depth: Side, across: Size40, up: Size40) {
  packing =
    pack(box(width, depth, []), Footprint { width: across, depth: up }, 0, each(:quick, :thorough))
  expect packing.plot_count() == (width / across) * (depth / up)
}

test "plots slide along a strip to pass a shade tree" {
  expect corners(pack(box(100, 20, [(35, 10, 5)]), small, 0, each(:quick, :thorough)))
    == [(0, 0), (40, 0), (70, 0)]
}

test "a strip moves up to pass a shade tree" {
  expect corners(pack(box(30, 46, [(15, 23, 3)]), small, 0, each(:quick, :thorough)))
    == [(0, 0), (0, 26)]
}

type Alley = Int where 0 <= it <= 60

test "alleys go between strips, and not beside the fence or within a strip" (
  depth: Side,
  alley: Alley,
) {
  strips = (depth + alley) / (20 + alley)
  expect corners(pack(box(60, depth, []), small, alley, each(:quick, :thorough)))
    == List.filled_by(2 * strips, i => (i % 2 * 30, i / 2 * (20 + alley)))
}

test "nothing is planted between the arms of a U" {
  field = ground_in_centimeters(
    [(0, 0), (100, 0), (100, 40), (70, 40), (70, 20), (30, 20), (30, 40), (0, 40)],
    [],
  )
  expect corners(pack(field, small, 0, each(:quick, :thorough)))
    == [(0, 0), (30, 0), (60, 0), (0, 20), (70, 20)]
}

// Tries every position in one strip, from the left.
fn count_by_sliding(ground: Ground, bottom: Int, top: Int) -> Int {
  var count = 0, left = -100
  while left < 100 {
    if ground.is_clear(Rect { left, bottom, right: left + 30, top }) {
      count += 1
      left += 30
    } else {
      left += 1
    }
  }

  count
}

type Reach = Int where 5 <= it <= 100
type Near = Int where -100 <= it <= 100
type Depth = Int where 10 <= it <= 100

test "a jagged, shaded field holds as many plots as a slow search finds" (
  reaches: [Reach; 8],
  shade: [(Near, Near, Size40); 3],
  depth: Depth,
  wide_alley: Alley,
) {
  field = ground_in_centimeters(
    jagged(reaches),
    shade.map(((x, y, radius)) => (Int(x), Int(y), Int(radius))),
  )
  check_against_slow_search(field, depth, each(0, wide_alley))
}

type Width = Int where 10 <= it <= 40

test "a field with a bent line and a jagged area holds as many plots as a slow search finds" (
  bends: [(Near, Near); 3],
  width: Width,
  reaches: [Reach; 8],
  center: (Near, Near),
  depth: Depth,
  alley: Alley,
) {
  field = Ground {
    ..ground_in_centimeters(jagged([100; 8]), []),
    obstacles: [
      line_in_centimeters(bends.map(((x, y)) => (Int(x), Int(y))), width),
      area_in_centimeters(jagged(reaches, center)),
    ],
  }

  check_against_slow_search(field, depth, alley)
}

fn check_against_slow_search(field: Ground, depth: Depth, alley: Int) {
  plots = pack(field, Footprint { width: 30, depth }, alley, :thorough).plots()
  for i, plot in plots {
    expect field.is_clear(plot)
    expect plots[..i].all(other => {
      other.top + alley <= plot.bottom or (other.bottom == plot.bottom and other.right <= plot.left)
    })
  }

  var most_below = List.filled(201, 0)  // By height, counted from -100.
  for top in depth..=200 {
    with_strip = most_below[max(0, top - depth - alley)]
      + count_by_sliding(field, top - depth - 100, top - 100)
    most_below[top] = max(most_below[top - 1], with_strip)
  }

  expect plots.size == most_below[200]

  // A quick search's steps reach every centimeter of a shallow plot.
  quick = pack(field, Footprint { width: 30, depth }, alley, :quick).plots()
  expect quick.all(plot => field.is_clear(plot)) and quick.size <= plots.size
  if depth + alley <= 40 { expect quick.size == plots.size }
}
