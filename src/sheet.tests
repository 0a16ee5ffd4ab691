import ./printed
import ./samples { Hill, plan_what_fits, sheet_for, terrace }
import ./trial
import ./layout

test "the terrace is drawn at 1:250, where 2 m is 8 mm" {
  page = printed.read(draw(plan.make(trial.read(terrace))))
  corners = page.circles("corner")
  corner = corners[0].at
  measured = page.circles("measured-tree")
  expect corners[2].at - corner == place(168.0, -64.0)
  expect measured[0].at - corner == place(12.0, -12.0)
  expect measured[1].at - corner == place(20.0, -12.0)
  expect measured.size == 60 and page.circles("border-tree").size == 108
}

test "each stake's distances are written beside it" {
  page = printed.read(draw(plan.make(trial.read(terrace))))
  corner = page.circles("corner")[0].at
  label =
    page.map.first_where(shape => shape.text == "14.00 along, 8.00 left") else panic("no label")
  expect (label.at - corner - place(56.0, -32.0)).length() < 2.0
}

test "each drawn plot has its label and all its trees, and the tags count up" (hill: Hill) {
  made = plan.make(hill.trial()) catch layout.TooSmall(_) { return }
  page = printed.read(draw(made))
  (rows, columns, border) = hill.plot
  measured = page.circles("measured-tree")
  trees = measured + page.circles("border-tree")
  boxes = page.boxes()
  labels = page.map.filter(shape => shape.text.starts_with("P"))
  expect boxes.size == hill.blocks * hill.varieties and labels.size == boxes.size

  for at, box in boxes {
    expect box.kind == "rect" and labels[at].kind == "text"
    expect measured.count(tree => box.holds(tree.at)) == rows * columns
    expect trees.count(tree => box.holds(tree.at)) == (rows + 2 * border) * (columns + 2 * border)
    expect box.holds(labels[at].at)
    (block, variety) = (made.plots[at].block + 1, made.plots[at].variety)
    endings: List<Text> = [" · B{block} · V{variety}", " · V{variety}", " · B{block}", ""]
    expect endings.any(ending => labels[at].text == "P{at + 1}{ending}")
  }

  var tag = 0
  for at, shape in page.map {
    if shape.class != "measured-tree" { continue }
    tag += 1
    expect page.map[at + 1].kind == "text" and page.map[at + 1].text == "{tag}"
  }
}

test "a name can't break the file" {
  drawing = draw(plan.make(trial.read(terrace.replace("Geisha", `<b>&\u0001`))))
  expect drawing.contains("&lt;b&gt;&amp;\u{fffd}") and not drawing.contains("<b>")
}

test "each row of the table agrees with the plot that has its number on the map" (hill: Hill) {
  made = plan_what_fits(hill.trial()) else return
  sheet = printed.read(draw(made))
  tags = sheet.tags()
  expect sheet.rows.map(row => copy row.plot) == List.filled_by(sheet.boxes().size, i => "P{i + 1}")

  for at, row in sheet.rows {
    box = sheet.box(row.plot)
    expect row.tags == tags.filter(((tree, _)) => box.holds(tree)).map(((_, tag)) => tag).sorted()
    expect row.variety == made.trial.varieties[made.plots[at].variety]

    // A plot of 30 mm has room for everything, and a narrower one may leave some to the table.
    full = "{row.plot} · {row.block} · {row.variety}"
    shorter: List<Text> = ["{row.plot} · {row.variety}", "{row.plot} · {row.block}", row.plot]
    label = sheet.label(row.plot).text
    expect label == full or (box.size.x < 30.0 and shorter.has(label))

    distances = sheet.map.filter(shape => shape.text.contains(" along, ") and box.holds(shape.at))
    expect distances.size == 1 or (box.size.x < 30.0 and distances.is_empty())
    for written in distances {
      (along, offset) = written.text.cut_text(" along, ")
      expect along.to_float() == row.along and printed.offset_of(offset else "") == row.offset
    }

    // The plot has the tint that the notes give its block.
    key = sheet.notes.find_where(shape => shape.text.starts_with("{row.block}: "))
    expect key is some(index) and sheet.notes[index - 1].class == box.class
  }
}

test "the table has each variety once in each block, and each tag once" (hill: Hill) {
  made = plan_what_fits(hill.trial()) else return
  rows = printed.read(draw(made)).rows
  expect rows.size == made.trial.blocks * hill.varieties
  for block in 1..=made.trial.blocks {
    for name in made.trial.varieties {
      expect rows.count(row => row.block == "B{block}" and row.variety == name) == 1
    }
  }

  per_plot = hill.plot.0 * hill.plot.1
  expect rows.all(row => row.tags.size == per_plot)
  expect rows.flat_map(row => copy row.tags).sorted()
    == List.filled_by(rows.size * per_plot, i => i + 1)
}

test "the dashed line passes the tags in order, and skips no tree along a row" (hill: Hill) {
  sheet = sheet_for(hill.trial()) else return
  route = sheet.tags().sorted_by(((_, tag)) => tag).map(((tree, _)) => tree)
  expect sheet.map.filter(shape => shape.class == "walk").map(line => copy line.points) == [route]

  for at in 1..route.size {
    (from, to) = (route[at - 1], route[at])
    if from.y != to.y { continue }
    expect not route[at + 1..].any(tree => {
      tree.y == from.y and min(from.x, to.x) < tree.x < max(from.x, to.x)
    })
  }
}
