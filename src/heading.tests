import ./printed
import ./samples { field_day, terrace }
import ./sheet
import ./trial { Trial }

fn turned(bearing: F64) -> Plan {
  plan.make(Trial { ..trial.read(terrace), blocks: 1, row_bearing: bearing })
}

test "the heading says how the trial was laid out" {
  made = plan.make(trial.read(terrace))
  expect design_text(made)
    == "2 blocks of 3 varieties, with 60 measured trees. Randomized with seed 7."
  expect rows_text(made) == "Rows run on a bearing of 90.0°, along the contour."
  expect rows_text(turned(0.0))
    == "Rows run on a bearing of 0.0°, 90° off the contour. There's room for 2 more plots."
}

test "north is up when rows run east, and to the right when they run north" {
  expect (north_on_paper(turned(90.0)) - place(0.0, -1.0)).length() < 0.001
  expect (north_on_paper(turned(0.0)) - place(1.0, 0.0)).length() < 0.001
}

fn fixed_by(pairs: [(Int, Str)]) -> List<Text> { fixed_lines(plan.make(field_day(pairs)), 200.0) }

test "the heading lists just the plots that were fixed, by number" {
  expect fixed_by([(2, "Geisha"), (1, "Wush Wush")])
    == ["Fixed by hand: Wush Wush in P1, Geisha in P2."]
  expect fixed_by([(7, "Geisha"), (6, "74110"), (4, "74110")]) == ["Fixed by hand: 74110 in P6."]
  expect fixed_by([]).is_empty() and fixed_by([(7, "Geisha")]).is_empty()
}

test "a plot is listed even if the seed gave it the same variety" {
  name = each("74110", "Geisha", "Wush Wush")
  expect fixed_by([(1, name)]) == ["Fixed by hand: {name} in P1."]
}

test "a long list wraps, clear of the scale bar, and keeps each name's spelling" {
  name: Text = each("Wush  Wush", "ጌሻ", "W".repeat(150))
  made = plan.make(Trial {
    ..samples.even_slope(0.1, []),
    varieties: [name],
    blocks: 36,
    fixed_plots: List.filled_by(36, i => trial.Request { plot: 36 - i, variety: name }),
  })

  shapes = printed.read(sheet.draw(made)).heading
  notes = shapes.filter(shape => shape.class == "note")
  lines = notes[2..]
  entries = List.filled_by(36, i => "{name} in P{i + 1}")
  expect lines.size > 1
  expect lines.map(line => copy line.text).join(" ") == "Fixed by hand: {entries.join(", ")}."

  bar = shapes.first_where(shape => shape.kind == "rect") else panic("there's no scale bar")
  for at, line in lines {
    expect line.at.y - notes[at + 1].at.y > line.font_size
    expect svg.text_width(line.text, line.font_size) < bar.at.x
  }
}

test "the heading grows by a line for each line of the list" {
  made = plan.make(field_day([(2, "Geisha"), (1, "Wush Wush")]))
  expect draw(made, View.for_plan(made), 300.0).size.y == 30.0
  expect draw(made, View.for_plan(made), 100.0).size.y == 35.0
}
