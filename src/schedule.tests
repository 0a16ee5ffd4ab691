import ./samples { terrace }
import ./trial

expect runs_text([1, 2, 3, 8, 10, 11]) == "1–3, 8, 10–11"

// The varieties are pinned, since a researcher may redraw a trial years after it was planted.
test "the terrace's table" {
  expect cells(plan.make(trial.read(terrace))).map(row => row.join(" | ")) == [
    "P1 | B1 | Geisha | 1751.00 | 0.00 | 0.00 off | 1–5, 26–30",
    "P2 | B1 | 74110 | 1751.00 | 14.00 | 0.00 off | 6–10, 21–25",
    "P3 | B1 | Dessu | 1751.00 | 28.00 | 0.00 off | 11–20",
    "P4 | B2 | 74110 | 1753.00 | 0.00 | 8.00 left | 31–35, 56–60",
    "P5 | B2 | Geisha | 1753.00 | 14.00 | 8.00 left | 36–40, 51–55",
    "P6 | B2 | Dessu | 1753.00 | 28.00 | 8.00 left | 41–50",
  ]
}

const hillside: [u8] = embed "../examples/hillside.json"

// Unlike the terrace, this field is turned, shaded and uneven, and has plots to spare.
test "the example's table" {
  expect cells(plan.make(trial.read(hillside))).map(row => row.join(" | ")) == [
    "P1 | B1 | 74158 | 1748.00 | 36.09 | 16.00 right | 1–5, 16–20",
    "P2 | B1 | 74112 | 1747.90 | 50.09 | 16.00 right | 6–15",
    "P3 | B1 | Geisha | 1747.83 | 0.01 | 8.00 right | 21–25, 76–80",
    "P4 | B1 | 74110 | 1748.86 | 14.01 | 8.00 right | 26–30, 71–75",
    "P5 | B2 | Dessu | 1749.39 | 28.01 | 8.00 right | 31–35, 66–70",
    "P6 | B2 | 74110 | 1749.72 | 42.01 | 8.00 right | 36–40, 61–65",
    "P7 | B1 | Dessu | 1749.15 | 56.01 | 8.00 right | 41–45, 56–60",
    "P8 | B1 | Wush Wush | 1748.52 | 70.01 | 8.00 right | 46–55",
    "P9 | B2 | 74158 | 1749.28 | 0.42 | 0.00 off | 81–85, 136–140",
    "P10 | B2 | Wush Wush | 1750.30 | 14.42 | 0.00 off | 86–90, 131–135",
    "P11 | B3 | Dessu | 1750.81 | 28.42 | 0.00 off | 91–95, 126–130",
    "P12 | B3 | Wush Wush | 1751.25 | 42.42 | 0.00 off | 96–100, 121–125",
    "P13 | B2 | 74112 | 1750.61 | 56.42 | 0.00 off | 101–105, 116–120",
    "P14 | B2 | Geisha | 1749.96 | 70.42 | 0.00 off | 106–115",
    "P15 | B3 | 74158 | 1752.06 | 18.31 | 8.00 left | 141–145, 166–170",
    "P16 | B3 | 74112 | 1752.31 | 32.31 | 8.00 left | 146–150, 161–165",
    "P17 | B3 | Geisha | 1751.31 | 65.85 | 8.00 left | 151–160",
    "P18 | B4 | Dessu | 1753.54 | 18.31 | 16.00 left | 171–175, 196–200",
    "P19 | B4 | 74110 | 1753.56 | 32.31 | 16.00 left | 176–180, 191–195",
    "P20 | B3 | 74110 | 1752.35 | 65.82 | 16.00 left | 181–190",
    "P21 | B4 | 74112 | 1754.72 | 17.77 | 24.00 left | 201–205, 236–240",
    "P22 | B4 | 74158 | 1754.83 | 31.77 | 24.00 left | 206–210, 231–235",
    "P23 | B4 | Geisha | 1754.90 | 45.77 | 24.00 left | 211–215, 226–230",
    "P24 | B4 | Wush Wush | 1753.91 | 59.77 | 24.00 left | 216–225",
  ]
}

test "a narrow sheet gets one tall table, and a wide one gets two short ones" {
  made = plan.make(trial.read(terrace))
  expect draw(made, 50.0).size.y == 7.0 * row_height and draw(made, 50.0).size.x > 50.0
  expect draw(made, 320.0).size == place(320.0, 4.0 * row_height)
}
