import ./printed { Sheet }
import ./samples { RoughHill, area_in_meters, drained, line_in_meters, rectangle, sheet_for }
import ./sheet
import ./trial { ObstacleEntry, PlotSize, Trial }

fn names_on(page: Sheet) -> List<printed.Shape> {
  page.map.filter(shape => shape.class.starts_with("obstacle-name"))
}

// The map reaches 16 mm past the fence's corners.
fn check_names(page: Sheet) {
  var edge = place(0.0, 0.0)
  for corner in page.circles("corner") { edge = edge.max(corner.at + place(16.0, 16.0)) }
  for name in names_on(page) {
    half = svg.text_width(name.text, name.font_size) / 2.0
    low = name.at - place(half, 0.8 * name.font_size)
    high = name.at + place(half, 0.2 * name.font_size)
    expect low.x >= 0.0 and low.y >= 0.0 and high.x <= edge.x and high.y <= edge.y
    expect page.circles("measured-tree")
      .all(tag => (tag.at.max(low).min(high) - tag.at).length() > tag.radius)
  }
}

test "no name covers a tag, or is cut off" (rough: RoughHill) {
  trial = rough.accepted() else return
  page = sheet_for(Trial { ..trial, blocks: 9999 }) else return
  check_names(page)
}

test "a name is written on its obstacle, if there's room" {
  page = sheet_for(drained(15.0)) else panic("it fits")
  [name] = names_on(page) else panic("there's one name")
  expect name.text == "Drain" and name.at.x == 16.0 + 15.0 * 4.0
  expect not page.map.any(shape => shape.class == "leader")
}

test "where a path crosses a drain, each name is on its own obstacle alone" {
  obstacles: List<ObstacleEntry> = [
    line_in_meters("Path", [(-5.0, 9.0), (35.0, 9.0)], 2),
    line_in_meters("Drain", [(15.0, -5.0), (15.0, 23.0)], 2),
  ]

  page = sheet_for(Trial { ..rectangle(30.0, 18.0), obstacles }) else panic("a block fits")
  [path, drain] =
    names_on(page).map(name => (name.at - place(76.0, 52.0)).abs()) else panic("there are two")
  expect path.y < 4.0 < path.x and drain.x < 4.0 < drain.y
}

fn stone(name: Str, east: F64, north: F64) -> ObstacleEntry {
  area_in_meters(name, [(east, north), (east + 0.1, north), (east, north + 0.1)])
}

test "a crowd of obstacles among plots with no border are all named, however long the names" {
  names = List.filled_by(40, i => "Stone {i}") + ["ድንጋይ", "Stone ".repeat(60) + "wall"]
  trial = Trial {
    ..rectangle(40.1, 16.0),
    plot: PlotSize { rows: each(1, 2), trees_per_row: 5, border: 0 },
    blocks: 9999,
    obstacles: names.map(name => stone(name, 20.0, 9.0)),
  }

  page = sheet_for(trial) else panic("a block fits")
  expect names_on(page).map(name => copy name.text) == names
  check_names(page)
}

test "an obstacle is named if any of it is on the map, and never enlarges it" {
  obstacles: List<ObstacleEntry> = [
    line_in_meters("Long path", [(-9000.0, -2.5), (9000.0, -1.5)], 0.1),
    line_in_meters("River", [(-53.9, -900.0), (-53.9, 900.0)], 100),
    line_in_meters("Far river", [(-54.0, -900.0), (-54.0, 900.0)], 100),
    stone("Far stone", 500.0, 8.0),
    area_in_meters("Forest", [(-900.0, 17.0), (900.0, 17.0), (0.0, 900.0)]),
  ]

  bare = rectangle(42.0, 16.0)
  made = plan.make(Trial { ..bare, obstacles })
  page = printed.read(sheet.draw(made))
  expect names_on(page).map(name => copy name.text) == ["Long path", "River", "Forest"]
  check_names(page)
  expect View.for_plan(made) == View.for_plan(plan.make(bare))
}
