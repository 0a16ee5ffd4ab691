// Generated surveys, and a slow, plain model of which corners they cover. Lengths are in
// millimeters. Positions are whole numbers, so that half a centimeter is exact even as a float.
import vectors { Vec2 }
import ./samples { Hill }
import ./trial { Corner, SpotHeight, Trial }

pub type Place = Vec2<F64>
type Step = Int where -5 <= it <= 5
type Stride = Int where 300 <= it <= 9000
type Skew = Int where -4000 <= it <= 4000
type Nodes = List<(Step, Step)> where 3 <= it.size <= 16

// The spots are on a skewed grid, so that some repeat, line up or lie outside the field.
pub data Survey { hill: Hill, nodes: Nodes, strides: (Stride, Stride), skews: (Skew, Skew) }

pub fn Survey.spots(self) -> List<Place> {
  @nodes.map(((i, j)) => {
    Vec2 { x: F64(i * @strides.0 + j * @skews.0), y: F64(j * @strides.1 + i * @skews.1) }
  })
}

pub fn Survey.corners(self) -> List<Place> {
  @hill.trial().field.map(corner => {
    (corner.position() - position_of(Vec2.zero<F64>())).map(meters => (meters * 1000.0).round())
  })
}

// In UTM meters, around the middle of a Hill.
pub fn position_of(place: Place) -> Vec2<F64> {
  Vec2 { x: 256_000.0 + place.x / 1000.0, y: 848_000.0 + place.y / 1000.0 }
}

pub fn Survey.trial(self) -> Trial {
  Trial { ..@hill.trial(), field: @corners().map(corner_at), spot_heights: @spots().map(spot_at) }
}

pub fn corner_at(place: Place) -> Corner {
  at = position_of(place)
  Corner { east: at.x, north: at.y }
}

pub fn spot_at(place: Place) -> SpotHeight {
  at = position_of(place)
  SpotHeight { east: at.x, north: at.y, height: 1750.0 + place.y / 5000.0 }
}

// The narrowest strip runs the way of some two spots.
pub fn width_of(spots: [Place]) -> F64 {
  var narrowest = F64.infinity()
  for a in spots {
    for b in spots {
      if a == b { continue }
      offsets = spots.map(spot => (b - a).cross(spot - a)).sorted_by(offset => offset)
      narrowest = min(narrowest, (offsets[offsets.size - 1] - offsets[0]) / (b - a).length())
    }
  }

  narrowest
}

// The surveyed area is all the triangles that three spots make.
pub fn distance_from(spots: [Place], place: Place) -> F64 {
  var nearest = F64.infinity()
  for a in spots {
    nearest = min(nearest, (place - a).length())
    for b in spots {
      if spots.any(c => [(a, b), (b, c), (c, a)].all(((p, q)) => (q - p).cross(place - p) > 0.0)) {
        return 0.0
      }

      if (b - a).dot(place - a) > 0.0 and (a - b).dot(place - b) > 0.0 {
        nearest = min(nearest, (b - a).cross(place - a).abs() / (b - a).length())
      }
    }
  }

  nearest
}

pub fn nearest_centimeter(millimeters: F64) -> F64 { (millimeters / 10.0).round() }

// Returns the corners' numbers, from 1.
pub fn Survey.uncovered(self) -> List<Int> {
  (corners, spots) = (@corners(), @spots())
  List.filled_by(corners.size, at => at + 1).filter(number => {
    nearest_centimeter(distance_from(spots, corners[number - 1]))
      > nearest_centimeter(width_of(spots))
  })
}

// A place is in the field if the angles that the sides subtend add up to a full turn.
pub fn distance_outside(corners: [Place], place: Place) -> F64 {
  var turned = 0.0, nearest = F64.infinity()
  for at, corner in corners {
    next = corners[(at + 1) % corners.size]
    turned += (corner - place).cross(next - place).atan2((corner - place).dot(next - place))
    nearest = min(nearest, distance_from([corner, next], place))
  }

  if turned.abs() > 3.0 { 0.0 } else { nearest }
}
