// Reads a sheet back as a worker would, from the SVG alone. It shares no code with the drawing.
import vectors { Vec2 }

pub type Place = Vec2<F64>  // millimeters on paper, with y down

// One element. `at` is a circle's center, a box's top left corner, or where a text starts.
pub data Shape {
  kind: Text,
  class: Text,
  at: Place,
  size: Place,
  radius: F64,
  stroke_width: F64,
  font_size: F64,
  points: List<Place>,
  text: Text,
}

// A line of the table. Lengths are in meters, and `offset` is positive to the left.
pub data Row {
  plot: Text,
  block: Text,
  variety: Text,
  height: F64,
  along: F64,
  offset: F64,
  tags: List<Int>,
}

pub data Sheet { heading: List<Shape>, map: List<Shape>, notes: List<Shape>, rows: List<Row> }

pub fn read(drawing: Str) -> Sheet {
  var panels = List<List<Shape>>(), depth = 0
  for line in drawing.lines() {
    if line.starts_with("<svg ") {
      depth += 1
      if depth == 2 { panels.push([]) }
    } else if line == "</svg>" {
      depth -= 1
    } else if depth >= 2 {
      panels[panels.size - 1].push(shape_of(line))
    }
  }

  [heading, map, notes, cells] = panels else panic("a sheet has four panels")
  Sheet { heading, map, notes, rows: rows_of(cells) }
}

fn shape_of(line: Str) -> Shape {
  kind = line[1..].cut(' ').0
  (x, y) = if kind == "circle" { ("cx", "cy") } else { ("x", "y") }
  Shape {
    kind,
    class: attribute(line, "class") else "",
    at: Vec2 { x: length(line, x), y: length(line, y) },
    size: Vec2 { x: length(line, "width"), y: length(line, "height") },
    radius: length(line, "r"),
    stroke_width: length(line, "stroke-width"),
    font_size: length(line, "font-size"),
    points: (attribute(line, "points") else "").words().map(pair => {
      Vec2 { x: number(pair.cut(',').0), y: number(pair.cut(',').1 else "") }
    }),
    text: (line.cut('>').1 else "").cut('<').0,
  }
}

fn attribute(line: Str, name: Str) -> Text? { "{(try line.cut_text(" {name}='").1).cut('\'').0}" }

// As in SVG, a length that's left out is 0.
fn length(line: Str, name: Str) -> F64 { number(attribute(line, name) else "0") }

fn number(text: Str) -> F64 { text.to_float() else panic("not a number") }

// A cell is found by its place: level with the plot's name, and under its own heading.
fn rows_of(shapes: [Shape]) -> List<Row> {
  texts = shapes.filter(shape => shape.kind == "text")
  headings = texts.filter(text => text.class.ends_with("bold"))
  names = texts.filter(text => {
    text.at.y > headings[0].at.y
      and headings.any(top => top.text == "Plot" and top.at.x == text.at.x)
  })

  names.map(name => {
    var cells = Map<Text, Text>()
    for top in headings.filter(top => top.at.x >= name.at.x) {
      if cells.has(top.text) { break }  // The table's next part starts here.
      cell = texts.first_where(text => text.at.x == top.at.x and text.at.y == name.at.y)
      cells[top.text] = (cell else panic("a cell is missing")).text
    }

    Row {
      plot: cells["Plot"],
      block: cells["Block"],
      variety: cells["Variety"],
      height: number(cells["Height (m)"]),
      along: number(cells["Along (m)"]),
      offset: offset_of(cells["Offset (m)"]),
      tags: cells["Tags"].split(',').list().flat_map(run => tags_of(run.trim())),
    }
  })
}

pub fn offset_of(text: Str) -> F64 {
  match text.words().list() {
    [distance, "left"] => number(distance)
    [distance, "right"] => -number(distance)
    ["0.00", "off"] => 0.0
    else => panic("not an offset")
  }
}

fn tags_of(run: Str) -> List<Int> {
  (first, last) = run.cut_text("–")
  from = first.to_int() else panic("not a tag")
  to = (last else first).to_int() else panic("not a tag")
  List.filled_by(to - from + 1, i => from + i)
}

// Returns the numbers that stand for the `#`s where the texts, read in order, have this phrase.
pub fn numbers_in(shapes: [Shape], phrase: Str) -> List<F64> {
  whole = shapes.filter(shape => shape.kind == "text").map(shape => copy shape.text).join(" ")
  parts = phrase.split('#').list()
  var rest = whole.cut_text(parts[0]).1 else panic("the sheet lacks a phrase")
  var numbers = List<F64>()
  for part in parts[1..] {
    (digits, after) = rest.cut_text(part)
    numbers.push(number(digits))
    rest = after else panic("the sheet lacks a phrase")
  }

  numbers
}

pub fn Shape.holds(self, place: Place) -> Bool {
  @at.x < place.x < @at.x + @size.x and @at.y < place.y < @at.y + @size.y
}

pub fn Sheet.circles(self, class: Str) -> List<Shape> {
  @map.filter(shape => shape.kind == "circle" and shape.class == class)
}

pub fn Sheet.boxes(self) -> List<Shape> { @map.filter(shape => shape.class.starts_with("plot")) }

// Returns the one text on the map that starts with this plot's name.
pub fn Sheet.label(self, plot: Str) -> Shape {
  [label] = @map.filter(shape => shape.text.cut(' ').0 == plot) else panic("a plot has one label")
  label
}

pub fn Sheet.box(self, plot: Str) -> Shape {
  label = @label(plot)
  [box] = @boxes().filter(box => box.holds(label.at)) else panic("a label is in one plot")
  box
}

// Returns each measured tree's place, with the number that's written in its circle.
pub fn Sheet.tags(self) -> List<(Place, Int)> {
  numbers = @map.filter(shape => shape.class == "middle")
  @circles("measured-tree").map(tree => {
    [tag] = numbers.filter(tag => (tag.at - tree.at).length() < tree.radius)
      else panic("a tree has one tag")
    (tree.at, tag.text.to_int() else panic("not a tag"))
  })
}
