import ./samples { terrace }
import ./trial { Trial }

test "the steps give the terrace's own distances" {
  closer = terrace.replace(`"between_rows": 2`, `"between_rows": 1.5`)
  text = steps(plan.make(trial.read(closer))).join(" ")
  expect text.contains("Put peg A on the fence, 16.00 m from corner C4 toward C1.")
  expect text.contains("Put peg Z on the fence, 0.00 m from corner C2 toward C3.")
  expect text.contains("The pegs should be 42.00 m apart.")
  expect text.contains("runs 14.00 m ahead and 6.00 m to the left.")
  expect text.contains("Both diagonals should be 15.23 m.")
  expect text.contains("The first tree is 1.00 m ahead and 0.75 m left of the stake.")
  expect text.contains("Trees are 2.00 m apart, in rows 1.50 m apart.")
}

test "each block's range of heights is given" {
  two_varieties = terrace.replace(`, "Dessu"`, "").replace(`"blocks": 2`, `"blocks": 3`)
  expect block_texts(plan.make(trial.read(two_varieties)))
    == ["B1: 1751.00 to 1751.00 m", "B2: 1751.00 to 1753.00 m", "B3: 1753.00 to 1753.00 m"]
}

test "the steps give the alley, unless it's 0" {
  trial = Trial { ..trial.read(terrace), blocks: 1 }
  expect steps(plan.make(Trial { ..trial, alley: 1.5 }))
    .has("Leave an alley of at least 1.50 m between strips of plots.")
  expect not steps(plan.make(trial)).any(step => step.contains("alley"))
}

test "where the baseline crosses a drain is given on a line of its own" {
  made = plan.make(samples.drained(15.0))
  expect made.plots.map(plot => plot.site.rect.left) == [0, 1600, 3000, 0, 1600, 3000]
  drawn = draw_steps(made).canvas.shapes.text()
  expect drawn.contains(">The baseline crosses Drain from 14.00 m to 16.00 m.<")
  expect drawn.count("crosses") == 1
}

test "turning the rows doesn't make the baseline cross what only touches the fence" {
  trial = Trial {
    ..samples.rectangle(44.0, 60.0),
    row_bearing: F64(each(50..130)),
    obstacles: [
      samples.line_in_meters("Path", [(-1.0, -7.0), (-1.0, 73.0)], 2),
      samples.area_in_meters("Marsh", [(44.0, -3.0), (60.0, 30.0), (44.0, 65.0)]),
    ],
  }

  expect not steps(plan.make(trial)).any(step => step.contains("crosses"))
}

test "on a plan that's square to the survey, a centimeter past a peg is a crossing" {
  expect steps(plan.make(samples.drained(-0.99))).join(" ").contains("Drain from 0.00 m to 0.01 m.")
}

test "the key explains the shapes of obstacle that the trial has" {
  (lines, areas) = (each(0, 1), each(0, 1))
  rock = samples.area_in_meters("Rock", [(1.0, 1.0), (2.0, 1.0), (1.0, 2.0)])
  trial = samples.drained(15.0)
  obstacles = List.filled(lines, trial.obstacles[0]) + List.filled(areas, rock)
  key = draw_key(plan.make(Trial { ..trial, blocks: 1, obstacles })).canvas.shapes.text()
  expect key.count("obstacle-line") == lines and key.count("such as a drain") == lines
  expect key.count("obstacle-area") == areas and key.count("such as rock") == areas
}
