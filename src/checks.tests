import json
import vectors { Vec2 }
import ./samples { read_with, terrace }
import ./surveys { Survey }

fn mistake_in_survey(trial: Trial) -> Mistake? {
  _ = check_survey(trial) catch mistake { return mistake }
  none
}

test "spot heights along one line are refused" {
  expect check_survey(
    read_with(`"east": 21, "north": 16`, `"east": 21, "north": 0`)
  ) fails Mistake.spots_in_line
}

type Zoom = Int where 1 <= it <= 20
type Away = Int where -150_000 <= it <= 150_000  // millimeters

// An enlarged field has spots that are far from the fence, but inside it, or in one of its bays.
test "a spot height is refused as distant just when it's over 100 m outside the fence" (
  survey: Survey,
  zoom: Zoom,
  shifts: [(Away, Away); 3],
) {
  corners = survey.corners().map(corner => corner.scale(F64(zoom)))
  shifted = List.filled_by(3, i => corners[i] + Vec2 { x: F64(shifts[i].0), y: F64(shifts[i].1) })
  spots = survey.spots() + shifted
  source = json.encode(Trial {
    ..survey.trial(),
    field: corners.map(surveys.corner_at),
    spot_heights: spots.map(surveys.spot_at),
  })

  first = spots.find_where(spot => {
    surveys.nearest_centimeter(surveys.distance_outside(corners, spot)) > 10_000.0
  })

  given = trial.read(source)
  match first {
    none => expect mistake_in_survey(given) is not some(:distant_spot(_))
    some(at) => expect check_survey(given) fails Mistake(mistake)
      and mistake.message() == "item {at + 1} of spot_heights is more than 100 m outside the fence"
  }
}

type Across = Int where -400 <= it <= 400  // millimeters
type Along = Int where -9 <= it <= 9
type Band = List<(Along, Across)> where it.size <= 8
type Copies = Int where 0 <= it <= 700

// The spots are near a line through the field, which runs askew.
fn band_of(band: Band, skew: Along) -> List<surveys.Place> {
  band.map(((along, across)) => Vec2 { x: F64(1000 * along), y: F64(100 * skew * along + across) })
}

fn is_refused_as_in_line(spots: [surveys.Place]) -> Bool {
  // No spot is distant from this field, since that would be refused first.
  field = [(-1.0, -1.0), (1.0, -1.0), (1.0, 1.0), (-1.0, 1.0)].map(
    ((x, y)) => surveys.corner_at(Vec2 { x, y }.scale(100_000.0))
  )
  mistake_in_survey(Trial {
    ..trial.read(terrace),
    field,
    spot_heights: spots.map(surveys.spot_at),
  }) is some(:spots_in_line)
}

test "spots are in one line just when a strip under 50 cm wide holds them" (
  band: Band,
  skew: Along,
) {
  spots = band_of(band, skew)
  expect is_refused_as_in_line(spots)
    == (Set.of(band).size < 2 or surveys.nearest_centimeter(surveys.width_of(spots)) < 50.0)
}

test "adding spot heights never gets a survey refused as in one line" (
  survey: Survey,
  added: Band,
  skew: Along,
  copies: Copies,
) {
  var spots = List<surveys.Place>(), was_refused = true
  for spot in survey.spots() + band_of(added, skew).flat_map(spot => List.filled(copies, spot)) {
    spots.push(spot)
    if spots.size > 30 and spots.size % 500 != 0 { continue }
    is_refused = is_refused_as_in_line(spots)
    expect was_refused or not is_refused
    was_refused = is_refused
  }
}
