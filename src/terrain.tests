fn at(x: Int, y: Int) -> Position { Vec2 { x: F64(x), y: F64(y) } }

fn grid() -> List<Position> { List.filled_by(25, i => at(i % 5 * 20, i / 5 * 20)) }

fn surveyed(height: fn(Position) -> F64) -> Terrain {
  Terrain.through(grid().map(position => Spot { position, height: height(position) }))
    else panic("a grid covers an area")
}

type Near = Int where -50 <= it <= 150
type Percent = Int where -60 <= it <= 60

test "an even slope stays even, beyond the spots too" (
  x: Near,
  y: Near,
  east: Percent,
  north: Percent,
) {
  slope = at(east, north).scale(0.01)
  terrain = surveyed(position => 1800.0 + slope.dot(position))
  expect (terrain.height_at(at(x, y)) - 1800.0 - slope.dot(at(x, y))).abs() < 0.001
}

test "the surface passes through every spot" (heights: [Percent; 25]) {
  spots = List.filled_by(25, i => Spot { position: grid()[i], height: F64(heights[i]) })
  terrain = Terrain.through(spots) else panic("a grid covers an area")
  for spot in spots {
    expect (terrain.height_at(spot.position) - spot.height).abs() < 0.001
  }
}

test "spots in a line don't make a surface" {
  count = each(0..6)
  expect Terrain.through(List.filled_by(count, i => Spot { position: at(i, 2 * i), height: 1.0 }))
    is none
}

test "two close spots and a distant one give a finite height" {
  spots = [at(0, 0), at(1, 1), at(9000, 0)].map(position => Spot { position, height: position.y })
  terrain = Terrain.through(spots) else panic("they cover an area")
  expect (terrain.height_at(Vec2 { x: 0.5, y: 0.5 }) - 0.5).abs() < 0.001
}

type Inside = Int where 10 <= it <= 70
type Apart = Int where -300 <= it <= 300  // centimeters
type Bump = Int where -100 <= it <= 100   // centimeters

// The extra spots come in pairs, as at a wall, a ditch, or a place that was measured twice.
test "however close the spots are, no estimate is over twice as far from an even slope as they are" (
  rise: (Percent, Percent),
  pairs: [((Inside, Inside), (Apart, Apart), (Bump, Bump)); 3],
) {
  slope = at(rise.0, rise.1).scale(0.01)
  var bumps = grid().map(position => (position, 0.0))
  for (place, apart, heights) in pairs {
    first = at(place.0, place.1)
    bumps.push((first, F64(heights.0) / 100.0))
    bumps.push((first + at(apart.0, apart.1).scale(0.01), F64(heights.1) / 100.0))
  }

  spots = bumps.map(((position, bump)) => Spot { position, height: slope.dot(position) + bump })
  terrain = Terrain.through(spots) else panic("a grid covers an area")
  largest = bumps.map(((_, bump)) => bump.abs()).max() else panic("there are spots")
  for (place, _, _) in pairs {
    for i in 0..121 {
      position = at(place.0 + i % 11 - 5, place.1 + i / 11 - 5)
      expect (terrain.height_at(position) - slope.dot(position)).abs() < 2.0 * largest + 0.001
    }
  }
}

type Length = Int where 50 <= it <= 1000
type Breadth = Int where 2 <= it <= 20
type Degrees = Int where 0 <= it < 360

// Returns how far off the height is in the middle of a terrace that rises 20% across. It has spots
// at its corners, and every 20 cm along its lower fence.
fn error_on_terrace(length: Int, breadth: Int, turn: Int) -> F64 {
  along: Position = Vec2 { x: F64(turn).to_radians().cos(), y: F64(turn).to_radians().sin() }
  across: Position = Vec2 { x: -along.y, y: along.x }
  top = across.scale(F64(breadth))
  lower = List.filled_by(5 * length + 1, i => along.scale(F64(i) / 5.0))
  spots = (lower + [top, top + along.scale(F64(length))]).map(position => {
    Spot { position, height: 1750.0 + position.dot(across) / 5.0 }
  })

  terrain = Terrain.through(spots) else panic("a terrace covers an area")
  middle = (top + along.scale(F64(length))).scale(0.5)
  (terrain.height_at(middle) - 1750.0 - F64(breadth) / 10.0).abs()
}

expect error_on_terrace(1000, 4, 0) < 0.005

test "a long terrace stays even, with nearly all its spots along one fence" (
  length: Length,
  breadth: Breadth,
  turn: Degrees,
) {
  expect error_on_terrace(length, breadth, turn) < 0.005
}
