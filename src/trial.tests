import ./mistakes { Mistake, ObstacleFault }
import ./samples { read_with, terrace }

// ## The file as a whole

test "a plot has two rows of five trees and one border row, unless the file says otherwise" {
  expect read(terrace).plot == PlotSize { rows: 2, trees_per_row: 5, border: 1 }
  expect read_with(`"seed"`, `"plot": {"rows": 3, "border": 0}, "seed"`).plot
    == PlotSize { rows: 3, trees_per_row: 5, border: 0 }
}

test "numbers out of range and misspelled names are refused" {
  expect read_with(`"blocks": 2`, `"blocks": 0`) fails json.Error { path: "blocks", .. }
  expect read_with(`"in_row": 2`, `"in_row": 0`) fails json.Error { path: "spacing.in_row", .. }
  expect read_with("1754", "1e999") fails json.Error { path: "spot_heights[2].height", .. }
  expect read_with(`"seed"`, `"shade_tree": [], "seed"`) fails json.Error { .. }
}

test "an alley is from 0 to 100 m, in whole centimeters" {
  expect read_with(`"seed"`, `"alley": 0, "seed"`) == read(terrace)
  expect read_with(`"seed"`, `"alley": 100, "seed"`).alley.units == 10_000
  alley = each("-0.01", "100.01", "1.005")
  expect read_with(`"seed"`, "\"alley\": {alley}, \"seed\"") fails json.Error { path: "alley", .. }
}

// ## The field

test "the first corner may be repeated at the end" {
  last = `{"east": 0, "north": 16}`
  expect read_with(last, last + `, {"east": 0, "north": 0}`) == read(terrace)
}

test "a field has to enclose ground" {
  expect read_with(`"east": 42, "north": 16`, `"east": -9, "north": 8`) fails Mistake.bad_field(
    :sides_cross(2, 4)
  )
  expect read_with(
    `{"east": 42, "north": 16}, {"east": 0, "north": 16}`,
    `{"east": 0, "north": 0}`,
  ) fails Mistake.bad_field(:too_few_corners)
}

test "a mistyped position is refused" {
  expect read_with(`"east": 21`, `"east": 21000`) fails Mistake.too_far(
    list: "spot_heights",
    item: 3,
  )
  expect read_with(
    `"seed"`,
    `"shade_trees": [{"east": 0, "north": 10001, "radius": 1}], "seed"`,
  ) fails Mistake.too_far(list: "shade_trees", item: 1)
}

// ## Obstacles

fn positions(list: [(F64, F64)]) -> Text {
  "[" + list.map(((east, north)) => "\{\"east\": {east}, \"north\": {north}}").join(", ") + "]"
}

fn line_json(list: [(F64, F64)]) -> Text { `, "line": ` + positions(list) }
fn area_json(list: [(F64, F64)]) -> Text { `, "area": ` + positions(list) }

const bend: List<(F64, F64)> = [(0.0, 0.0), (5.0, 0.0), (5.0, 5.0)]
const width = `, "width": 2`

// Reads a trial whose second obstacle has these fields after its name.
fn read_obstacle(fields: Str, name: Str = "Drain") -> ObstacleEntry {
  first = `{"name": "Drain"` + line_json(bend) + width + "}"
  read_with(
    `"seed"`,
    "\"obstacles\": [{first}, \{\"name\": \"{name}\"{fields}}], \"seed\"",
  ).obstacles[1]
}

test "an area's first corner may be repeated, and a line may return to its start" {
  ring = bend + [(0.0, 0.0)]
  expect read_obstacle(area_json(ring)) == samples.area_in_meters("Drain", bend)
  expect read_obstacle(line_json(ring) + width) == samples.line_in_meters("Drain", ring, 2)
}

test "a faulty obstacle is refused by its number" {
  cases: List<(Text, ObstacleFault)> = [
    ("", :no_shape),
    (width, :no_shape),
    (line_json(bend) + area_json(bend), :both_shapes),
    (line_json(bend) + width + area_json([]), :both_shapes),
    (line_json(bend), :missing_width),
    (area_json(bend) + width, :unwanted_width),
    (line_json([]) + width, :too_few_positions),
    (line_json([(1.0, 1.0)]) + width, :too_few_positions),
    (line_json(bend + [(5.0, 5.0)]) + width, :repeated_position(3)),
    (line_json(bend + [(5.0, 5.004)]) + width, :repeated_position(3)),
    (area_json([]), :bad_area(:too_few_corners)),
    (area_json([(0.0, 0.0), (5.0, 0.0), (0.0, 0.0)]), :bad_area(:too_few_corners)),
    (area_json(bend + [(3.0, -1.0)]), :bad_area(:sides_cross(1, 3))),
  ]

  for (fields, fault) in cases {
    expect read_obstacle(fields) fails Mistake.bad_obstacle(item, found)
      and item == 2
      and found == fault
    expect Mistake.bad_obstacle(item: 2, fault: fault).message().starts_with("item 2 of obstacles ")
  }
}

test "an obstacle's mistyped position is refused, even in a faulty outline" {
  far = bend + [(each(-10_000.01, 10_000_000.0), 0.0)]
  expect read_obstacle(each(line_json(far) + width, area_json(far))) fails Mistake.too_far(
    list: "obstacles",
    item: 2,
  )
}

test "an obstacle has a name, and a width is from 0.1 to 100 m, in whole centimeters" {
  expect read_obstacle(area_json(bend), " ") fails json.Error { path: "obstacles[1].name", .. }
  sized = line_json(bend) + `, "width": `
  expect read_obstacle(sized + "0.1").width == 0.1 and read_obstacle(sized + "100").width == 100
  expect read_obstacle(sized + each("0.09", "100.01", "1.005")) fails json.Error {
    path: "obstacles[1].width",
    ..,
  }
}

// ## Requests

fn read_requests(pairs: [(Int, Str)]) -> List<Request> {
  read(json.encode(Trial { ..read(terrace), fixed_plots: samples.requests(pairs) })).fixed_plots
}

test "requests keep their order, and take the spelling of the list of varieties" {
  typed = each("Geisha", "GEISHA", " gei sha", "Gei\u{a0}sha\u{200b}")
  expect read_requests([(9, typed), (2, "dessu"), (4, typed)])
    == samples.requests([(9, "Geisha"), (2, "Dessu"), (4, "Geisha")])
}

test "a request's variety has to be in the list" {
  typed = each("Geísha", "Geish", "", " ")
  expect read_requests([(1, "Geisha"), (99, typed), (1, "Dessu")]) fails Mistake.unknown_variety(
    2,
    name,
  ) and name == typed
}

test "no plot may be named twice, whatever its number or variety" {
  plot = each(1, 99)
  expect read_requests([
    (plot, "Geisha"),
    (2, "Dessu"),
    (plot, each("Geisha", "74110")),
    (3, "Java"),
  ]) fails Mistake.repeated_plot(3, named) and named == plot
}

test "a request's plot is a whole number from 1 up" {
  request = `{"variety": "Geisha", "plot": ` + each("0", "-1", "1.5", `"P2"`, "null") + "}"
  expect read_with(`"seed"`, "\"fixed_plots\": [{request}], \"seed\"") fails json.Error {
    path: "fixed_plots[0].plot",
    ..,
  }
}
