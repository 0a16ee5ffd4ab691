import ./printed
import ./samples { Hill, plan_what_fits, terrace }
import ./trial
import ./layout

// Returns the lines of the inset that holds the map.
fn map_lines(drawing: Str) -> List<Str> {
  lines = drawing.lines()
  start = lines.find_where(line => line.contains("class='field'")) else panic("there's no map")
  length = lines[start..].find("</svg>") else panic("the map has no end")
  copy lines[start..start + length]
}

fn attribute(line: Str, name: Str) -> F64 {
  rest = line.cut_text(" {name}='").1 else panic("no such attribute")
  rest.cut('\'').0.to_float() else panic("not a number")
}

fn centers(lines: [Str], class: Str) -> List<svg.Place> {
  lines
    .filter(line => line.starts_with("<circle class='{class}'"))
    .map(line => place(attribute(line, "cx"), attribute(line, "cy")))
}

test "the terrace is drawn at 1:250, where 2 m is 8 mm" {
  lines = map_lines(draw(plan.make(trial.read(terrace))))
  corner = centers(lines, "corner")[0]
  measured = centers(lines, "measured-tree")
  expect centers(lines, "corner")[2] - corner == place(168.0, -64.0)
  expect measured[0] - corner == place(12.0, -12.0) and measured[1] - corner == place(20.0, -12.0)
  expect measured.size == 60 and centers(lines, "border-tree").size == 108
}

test "each stake's distances are written beside it" {
  lines = map_lines(draw(plan.make(trial.read(terrace))))
  corner = centers(lines, "corner")[0]
  label =
    lines.first_where(line => line.contains(">14.00 along, 8.00 left<")) else panic("no label")
  expect (
    place(attribute(label, "x"), attribute(label, "y")) - corner - place(56.0, -32.0)
  ).length() < 2.0
}

test "each drawn plot has its label and all its trees, and the tags count up" (hill: Hill) {
  made = plan.make(hill.trial()) catch layout.TooSmall(_) { return }
  lines = map_lines(draw(made))
  (rows, columns, border) = hill.plot
  measured = centers(lines, "measured-tree")
  trees = measured + centers(lines, "border-tree")
  boxes = lines.filter(line => line.starts_with("<rect class='plot"))
  labels = lines.filter(line => line.contains(">P"))
  expect boxes.size == hill.blocks * hill.varieties and labels.size == boxes.size

  for at, box in boxes {
    (x, y) = (attribute(box, "x"), attribute(box, "y"))
    (right, bottom) = (x + attribute(box, "width"), y + attribute(box, "height"))
    expect measured.count(tree => x < tree.x < right and y < tree.y < bottom) == rows * columns
    expect trees.count(tree => x < tree.x < right and y < tree.y < bottom)
      == (rows + 2 * border) * (columns + 2 * border)
    expect x < attribute(labels[at], "x") < right and y < attribute(labels[at], "y") < bottom
    (block, variety) = (made.plots[at].block + 1, made.plots[at].variety)
    endings: List<Text> = [" · B{block} · V{variety}", " · V{variety}", " · B{block}", ""]
    expect endings.any(ending => labels[at].ends_with(">P{at + 1}{ending}</text>"))
  }

  var tag = 0
  for at, line in lines {
    if not line.starts_with("<circle class='measured-tree'") { continue }
    tag += 1
    expect lines[at + 1].ends_with(">{tag}</text>")
  }
}

test "a name can't break the file" {
  drawing = draw(plan.make(trial.read(terrace.replace("Geisha", `<b>&\u0001`))))
  expect drawing.contains("&lt;b&gt;&amp;\u{fffd}") and not drawing.contains("<b>")
}

test "each row of the table agrees with the plot that has its number on the map" (hill: Hill) {
  made = plan_what_fits(hill.trial()) else return
  sheet = printed.read(draw(made))
  tags = sheet.tags()
  expect sheet.rows.map(row => copy row.plot) == List.filled_by(sheet.boxes().size, i => "P{i + 1}")

  for at, row in sheet.rows {
    box = sheet.box(row.plot)
    expect row.tags == tags.filter(((tree, _)) => box.holds(tree)).map(((_, tag)) => tag).sorted()
    expect row.variety == made.trial.varieties[made.plots[at].variety]

    // A plot of 30 mm has room for everything, and a narrower one may leave some to the table.
    full = "{row.plot} · {row.block} · {row.variety}"
    shorter: List<Text> = ["{row.plot} · {row.variety}", "{row.plot} · {row.block}", row.plot]
    label = sheet.label(row.plot).text
    expect label == full or (box.size.x < 30.0 and shorter.has(label))

    distances = sheet.map.filter(shape => shape.text.contains(" along, ") and box.holds(shape.at))
    expect distances.size == 1 or (box.size.x < 30.0 and distances.is_empty())
    for written in distances {
      (along, offset) = written.text.cut_text(" along, ")
      expect along.to_float() == row.along and printed.offset_of(offset else "") == row.offset
    }

    // The plot has the tint that the notes give its block.
    key = sheet.notes.find_where(shape => shape.text.starts_with("{row.block}: "))
    expect key is some(index) and sheet.notes[index - 1].class == box.class
  }
}

test "the table has each variety once in each block, and each tag once" (hill: Hill) {
  made = plan_what_fits(hill.trial()) else return
  rows = printed.read(draw(made)).rows
  expect rows.size == made.trial.blocks * hill.varieties
  for block in 1..=made.trial.blocks {
    for name in made.trial.varieties {
      expect rows.count(row => row.block == "B{block}" and row.variety == name) == 1
    }
  }

  per_plot = hill.plot.0 * hill.plot.1
  expect rows.all(row => row.tags.size == per_plot)
  expect rows.flat_map(row => copy row.tags).sorted()
    == List.filled_by(rows.size * per_plot, i => i + 1)
}

test "the dashed line passes the tags in order, and skips no tree along a row" (hill: Hill) {
  sheet = printed.read(draw(plan_what_fits(hill.trial()) else return))
  route = sheet.tags().sorted_by(((_, tag)) => tag).map(((tree, _)) => tree)
  expect sheet.map.filter(shape => shape.class == "walk").map(line => copy line.points) == [route]

  for at in 1..route.size {
    (from, to) = (route[at - 1], route[at])
    if from.y != to.y { continue }
    expect not route[at + 1..].any(tree => {
      tree.y == from.y and min(from.x, to.x) < tree.x < max(from.x, to.x)
    })
  }
}
