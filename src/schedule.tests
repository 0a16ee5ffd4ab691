import ./samples { terrace }
import ./trial

expect runs_text([1, 2, 3, 8, 10, 11]) == "1–3, 8, 10–11"

// The varieties are pinned, since a researcher may redraw a trial years after it was planted.
test "the terrace's table" {
  expect cells(plan.make(trial.read(terrace))).map(row => row.join(" | ")) == [
    "P1 | B1 | Geisha | 1751.00 | 0.00 | 0.00 off | 1–5, 26–30",
    "P2 | B1 | 74110 | 1751.00 | 14.00 | 0.00 off | 6–10, 21–25",
    "P3 | B1 | Dessu | 1751.00 | 28.00 | 0.00 off | 11–20",
    "P4 | B2 | 74110 | 1753.00 | 0.00 | 8.00 left | 31–35, 56–60",
    "P5 | B2 | Geisha | 1753.00 | 14.00 | 8.00 left | 36–40, 51–55",
    "P6 | B2 | Dessu | 1753.00 | 28.00 | 8.00 left | 41–50",
  ]
}

test "a narrow sheet gets one tall table, and a wide one gets two short ones" {
  made = plan.make(trial.read(terrace))
  expect draw(made, 50.0).size.y == 7.0 * row_height and draw(made, 50.0).size.x > 50.0
  expect draw(made, 320.0).size == place(320.0, 4.0 * row_height)
}
