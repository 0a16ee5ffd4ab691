// The table of plots: what to plant in each, where to stake it, and which tags it gets.
import ./map
import ./plan { Plan }
import ./staking { meters }
import ./svg { Canvas, Panel, Place, place }

const text_size = 3.0
const row_height = 5.0
const cell_gap = 4.0
const table_gap = 8.0

table Column | heading: Str | is_number: Bool {
  plot       | "Plot"       | false
  block      | "Block"      | false
  variety    | "Variety"    | false
  height     | "Height (m)" | true
  along      | "Along (m)"  | true
  offset     | "Offset (m)" | true
  tags       | "Tags"       | false
}

// Splits the table into as many parts, side by side, as fit in `width`.
pub fn draw(plan: Plan, width: F64) -> Panel {
  rows = cells(plan)
  widths = Column.all.map(column => column_width(column, rows))
  var part_width = 0.0
  for column_width in widths { part_width += column_width }
  room = ((width + table_gap) / (part_width + table_gap)).floor().to_int()
    else panic("widths are finite")
  rows_per_part = rows.size.ceil_div(max(room, 1))

  var canvas = Canvas {}
  for at, row in rows {
    left = F64(at / rows_per_part) * (part_width + table_gap)
    line = at % rows_per_part
    if line == 0 {
      draw_row(
        edit canvas,
        " bold",
        place(left, 0.0),
        widths,
        Column.all.map(column => "{column.heading}"),
      )
      canvas.line("rule", place(left, row_height), place(left + part_width, row_height))
    }

    corner = place(left, F64(line + 1) * row_height)
    if line % 2 == 1 { canvas.box("stripe", corner, place(part_width, row_height)) }
    draw_row(edit canvas, "", corner, widths, row)
  }

  Panel { canvas, size: place(max(width, part_width), F64(rows_per_part + 1) * row_height) }
}

fn column_width(column: Column, rows: [List<Text>]) -> F64 {
  var widest = svg.text_width(column.heading, text_size)
  for row in rows {
    widest = max(widest, svg.text_width(row[Int(column)], text_size))
  }

  widest + cell_gap
}

fn draw_row(edit canvas: Canvas, style: Str, corner: Place, widths: [F64], row: [Text]) {
  var at = corner + place(cell_gap / 2.0, row_height / 2.0)
  for index, column in Column.all {
    if column.is_number {
      canvas.text(
        "cell end{style}",
        at + place(widths[index] - cell_gap, 0.0),
        text_size,
        row[index],
      )
    } else {
      canvas.text("cell{style}", at, text_size, row[index])
    }

    at.x += widths[index]
  }
}

fn cells(plan: Plan) -> List<List<Text>> {
  var tags_by_plot = List.filled(plan.plots.size, List<Int>())
  for at, tag in plan.tags { tags_by_plot[tag.plot].push(at + 1) }

  List.filled_by(plan.plots.size, at => {
    plot = plan.plots[at]
    stake = plan.baseline.stake(plot.site.rect)
    Column.all.map(column => match column {
      :plot => "P{at + 1}"
      :block => map.block_name(plot.block)
      :variety => "{plan.trial.varieties[plot.variety]}"
      :height => meters(plot.site.height)
      :along => meters(stake.along)
      :offset => stake.offset_text()
      :tags => runs_text(tags_by_plot[at])
    })
  })
}

// Writes rising numbers as "1–5, 8".
fn runs_text(numbers: [Int]) -> Text {
  var runs = List<Text>(), start = 0
  for at, number in numbers {
    if numbers.get(at + 1) == number + 1 { continue }
    runs.push(if start == at { "{number}" } else { "{numbers[start]}–{number}" })
    start = at + 1
  }

  runs.join(", ")
}
