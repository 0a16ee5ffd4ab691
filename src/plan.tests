import ./samples { Hill, terrace }
import ./terrain { Position }

test "each strip of the terrace is a block" {
  made = make(trial.read(terrace))
  expect made.plots.map(plot => plot.block) == [0, 0, 0, 1, 1, 1]
  expect made.plots.map(plot => plot.site.height) == List.filled(3, 175100) + List.filled(3, 175300)
  expect made.tags.size == 60 and made.spare_plots == 0
}

test "heights at the foot and the top of a wall don't put a plot in a distant block" {
  made = make(samples.even_slope(0.1, [(21.0, 17.7, -0.5), (21.0, 18.0, 0.5)]))
  expect made.plots.size == 36
  for at, plot in made.plots { expect (plot.block - at / 6).abs() <= 1 }
}

test "the seed changes the varieties, and nothing else" {
  trial = trial.read(terrace)
  first = make(trial)
  second = make(Trial { ..trial, seed: 8 })
  expect first.plots.map(plot => plot.site) == second.plots.map(plot => plot.site)
  expect first.plots.map(plot => plot.variety) != second.plots.map(plot => plot.variety)
}

// Adds up the angles that the sides subtend, which is a full turn from inside.
fn is_in_field(trial: Trial, place: Position) -> Bool {
  var turned = 0.0
  for i, corner in trial.field {
    from = corner.position() - place
    to = trial.field[(i + 1) % trial.field.size].position() - place
    turned += from.cross(to).atan2(from.dot(to))
  }

  turned.abs() > 3.0
}

fn peg_position(trial: Trial, peg: staking.Peg) -> Position {
  from = trial.field[peg.from_corner - 1].position()
  side = trial.field[peg.to_corner - 1].position() - from
  from + side.scale(F64(peg.distance) / 100.0 / side.length())
}

// This works in the researcher's own coordinates, from the distances alone.
test "staked with a tape, the plots are where they're drawn, in the field and out of the shade" (
  hill: Hill,
) {
  trial = hill.trial()
  made = make(trial) catch layout.TooSmall(_) { return }
  start = peg_position(trial, made.baseline.start)
  line = peg_position(trial, made.baseline.end) - start
  tape = Frame { origin: start, along: line.scale(1.0 / line.length()) }

  for plot in made.plots {
    rect = plot.site.rect
    stake = made.baseline.stake(rect)
    staked = tape.to_survey(geometry.Point { x: stake.along, y: stake.offset })
    drawn = made.frame.to_survey(geometry.Point { x: rect.left, y: rect.bottom })
    expect (staked - drawn).length() < 0.05

    // Turning the field rounds it to the centimeter, so the edge is tried 1 cm in.
    for i in 0..121 {
      place = made.frame.to_survey(geometry.Point {
        x: rect.left + 1 + (rect.right - rect.left - 2) * (i % 11) / 10,
        y: rect.bottom + 1 + (rect.top - rect.bottom - 2) * (i / 11) / 10,
      })

      expect is_in_field(trial, place)
      expect trial.shade_trees.all(tree => (tree.position() - place).length() >= tree.radius)
    }
  }
}

test "the walk reaches each measured tree once, and never turns back within a row" (hill: Hill) {
  made = make(hill.trial()) catch layout.TooSmall(_) { return }
  route = made.tags.map(tag => tag.at)
  measured = made.plots.flat_map(plot => made.pattern.measured_trees(plot.site.rect))
  expect Set.of(route) == Set.of(measured) and Set.of(route).size == route.size

  // Only a bay in the fence can make the worker leave a row for later.
  fence = made.ground.fence
  turns = List.filled_by(fence.size, i => fence[i].turn_to(fence[(i + 1) % fence.size].to))
  if turns.all(turn => turn >= 0) or turns.all(turn => turn <= 0) {
    expect route.map(at => at.y).is_sorted()
  }

  for at in 2..route.size {
    (first, second, third) = (route[at - 2], route[at - 1], route[at])
    legs = [
      geometry.Segment { from: first, to: second },
      geometry.Segment { from: second, to: third },
    ]
    if first.y == second.y
        and second.y == third.y
        and not legs.any(leg => leg.is_barred_by(fence)) {
      expect (first.x < second.x) == (second.x < third.x)
    }
  }
}
