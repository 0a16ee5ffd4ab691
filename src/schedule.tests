import ./samples { terrace }
import ./trial

expect runs_text([1, 2, 3, 8, 10, 11]) == "1–3, 8, 10–11"

// The varieties are pinned, since a researcher may redraw a trial years after it was planted.
test "the terrace's table" {
  expect cells(plan.make(trial.read(terrace))).map(row => row.join(" | ")) == [
    "P1 | B1 | Geisha | 1751.00 | 0.00 | 0.00 off | 1–5, 26–30",
    "P2 | B1 | 74110 | 1751.00 | 14.00 | 0.00 off | 6–10, 21–25",
    "P3 | B1 | Dessu | 1751.00 | 28.00 | 0.00 off | 11–20",
    "P4 | B2 | 74110 | 1753.00 | 0.00 | 8.00 left | 31–35, 56–60",
    "P5 | B2 | Geisha | 1753.00 | 14.00 | 8.00 left | 36–40, 51–55",
    "P6 | B2 | Dessu | 1753.00 | 28.00 | 8.00 left | 41–50",
  ]
}

const hillside: [u8] = embed "../examples/hillside.json"

// Unlike the terrace, this field is turned, shaded and uneven, and has plots to spare.
test "the example's table" {
  expect cells(plan.make(trial.read(hillside))).map(row => row.join(" | ")) == [
    "P1 | B1 | 74112 | 1748.19 | 36.37 | 24.00 right | 1–5, 16–20",
    "P2 | B1 | Geisha | 1747.99 | 50.37 | 24.00 right | 6–15",
    "P3 | B1 | 74158 | 1748.25 | -0.10 | 16.00 right | 21–25, 76–80",
    "P4 | B1 | 74110 | 1749.18 | 13.90 | 16.00 right | 26–30, 71–75",
    "P5 | B2 | 74158 | 1749.62 | 27.90 | 16.00 right | 31–35, 66–70",
    "P6 | B2 | 74110 | 1749.88 | 41.90 | 16.00 right | 36–40, 61–65",
    "P7 | B1 | Dessu | 1749.21 | 55.90 | 16.00 right | 41–45, 56–60",
    "P8 | B1 | Wush Wush | 1748.47 | 69.90 | 16.00 right | 46–55",
    "P9 | B2 | Dessu | 1749.70 | 0.01 | 8.00 right | 81–85, 136–140",
    "P10 | B2 | Wush Wush | 1750.64 | 14.01 | 8.00 right | 86–90, 131–135",
    "P11 | B3 | Dessu | 1751.04 | 28.01 | 8.00 right | 91–95, 126–130",
    "P12 | B3 | Geisha | 1751.38 | 42.01 | 8.00 right | 96–100, 121–125",
    "P13 | B2 | 74112 | 1750.66 | 56.01 | 8.00 right | 101–105, 116–120",
    "P14 | B2 | Geisha | 1749.92 | 70.01 | 8.00 right | 106–115",
    "P15 | B3 | 74112 | 1752.39 | 17.55 | 0.00 off | 141–145, 166–170",
    "P16 | B3 | 74110 | 1752.49 | 31.55 | 0.00 off | 146–150, 161–165",
    "P17 | B3 | Wush Wush | 1751.31 | 65.08 | 0.00 off | 151–160",
    "P18 | B4 | 74110 | 1753.80 | 16.75 | 8.00 left | 171–175, 196–200",
    "P19 | B4 | Dessu | 1753.75 | 30.75 | 8.00 left | 176–180, 191–195",
    "P20 | B3 | 74158 | 1752.32 | 65.00 | 8.00 left | 181–190",
    "P21 | B4 | 74158 | 1755.04 | 19.10 | 16.00 left | 201–205, 226–230",
    "P22 | B4 | 74112 | 1755.03 | 33.10 | 16.00 left | 206–210, 221–225",
    "P23 | B4 | Wush Wush | 1754.91 | 47.10 | 16.00 left | 211–220",
    "P24 | B4 | Geisha | 1755.05 | 58.05 | 24.00 left | 231–240",
  ]
}

test "a narrow sheet gets one tall table, and a wide one gets two short ones" {
  made = plan.make(trial.read(terrace))
  expect draw(made, 50.0).size.y == 7.0 * row_height and draw(made, 50.0).size.x > 50.0
  expect draw(made, 320.0).size == place(320.0, 4.0 * row_height)
}
