// Shapes on paper. Lengths are in millimeters, y points down, and classes are in style.html.
import markup
import unicode
import vectors { Vec2 }

const style: Html = embed "style.html"

// This is kept apart, so that a sheet with no obstacles has no trace of them.
pub const obstacle_style: Html = embed "obstacle_style.html"

pub type Place = Vec2<F64>

pub fn place(x: F64, y: F64) -> Place { Vec2 { x, y } }

pub data Canvas { shapes: Html = "" }

// A part of the sheet, drawn from its own top left corner.
pub data Panel { canvas: Canvas, size: Place }

pub fn Canvas.line(edit self, class: Str, from: Place, to: Place) {
  @shapes.add(
    "<line class='{class}' x1='{mm(from.x)}' y1='{mm(from.y)}' x2='{mm(to.x)}' y2='{mm(to.y)}'/>\n"
  )
}

pub fn Canvas.lines(edit self, class: Str, lines: [(Place, Place)]) {
  path = lines.map(((from, to)) => "M{point_list([from, to])}").join("")
  @shapes.add("<path class='{class}' d='{path}'/>\n")
}

pub fn Canvas.box(edit self, class: Str, corner: Place, size: Place) {
  @shapes.add("""
    <rect class='{class}' x='{mm(corner.x)}' y='{mm(corner.y)}' width='{mm(size.x)}' height='{mm(size.y)}'/>\n
    """)
}

pub fn Canvas.circle(edit self, class: Str, center: Place, radius: F64) {
  @shapes.add(
    "<circle class='{class}' cx='{mm(center.x)}' cy='{mm(center.y)}' r='{mm(radius)}'/>\n"
  )
}

pub fn Canvas.polygon(edit self, class: Str, corners: [Place]) {
  @shapes.add("<polygon class='{class}' points='{point_list(corners)}'/>\n")
}

pub fn Canvas.polyline(edit self, class: Str, corners: [Place]) {
  @shapes.add("<polyline class='{class}' points='{point_list(corners)}'/>\n")
}

pub fn Canvas.wide_polyline(edit self, class: Str, corners: [Place], width: F64) {
  @shapes.add(
    "<polyline class='{class}' points='{point_list(corners)}' stroke-width='{mm(width)}'/>\n"
  )
}

// `direction` is a unit vector.
pub fn Canvas.arrowhead(edit self, class: Str, center: Place, direction: Place, size: F64) {
  ahead = direction.scale(size / 2.0)
  aside = place(-ahead.y, ahead.x).scale(0.8)
  @polygon(class, [center + ahead, center - ahead + aside, center - ahead - aside])
}

// The middle of the digits' height is at `at`.
pub fn Canvas.text(edit self, class: Str, at: Place, size: F64, text: Str) {
  y = at.y + size * 0.35
  @shapes.add(
    "<text class='{class}' x='{mm(at.x)}' y='{mm(y)}' font-size='{mm(size)}'>{text}</text>\n"
  )
}

// Whatever is outside the panel's size is cut off.
pub fn Canvas.inset(edit self, corner: Place, panel: Panel) {
  size = panel.size
  @shapes.add("""
    <svg x='{mm(corner.x)}' y='{mm(corner.y)}' width='{mm(size.x)}' height='{mm(size.y)}'>
    {panel.canvas.shapes}</svg>\n
    """)
}

// Returns a whole file, which prints at its true size.
pub fn Canvas.document(self, title: Str, size: Place) -> Text {
  (width, height) = (mm(size.x), mm(size.y))
  page: Html = """
    <svg xmlns='http://www.w3.org/2000/svg' width='{width}mm' height='{height}mm' viewBox='0 0 {width} {height}'>
    <title>{title}</title>
    {style}<rect class='paper' width='{width}' height='{height}'/>
    {@shapes}</svg>\n
    """
  page.xml()
}

// The viewer chooses the font, so this is a generous estimate.
pub fn text_width(text: Str, size: F64) -> F64 {
  var ems = 0.0
  for c in text.chars { ems += F64(unicode.char_width(c)) * width_in_ems(c) }
  ems * size
}

fn width_in_ems(c: Char) -> F64 {
  match c {
    ' ' | '.' | ',' | 'I' | 'i' | 'l' => 0.32
    'M' | 'W' | 'm' | 'w' => 0.95
    'A'..='Z' => 0.76
    '\u{1200}'..='\u{139f}' => 0.95  // Ethiopic
    else => 0.6
  }
}

fn mm(length: F64) -> Text { length.to_fixed(2) }

fn point_list(corners: [Place]) -> Text { corners.map(at => "{mm(at.x)},{mm(at.y)}").join(" ") }
