test "a plot's label shrinks, and then drops whole parts, to fit" {
  expect plot_label(7, 1, "Geisha", 55.0) == ("P7 · B2 · Geisha", 2.4)
  (label, size) = plot_label(7, 1, "Geisha", 18.0)
  expect label == "P7 · B2 · Geisha" and 1.8 <= size < 2.4
  expect plot_label(7, 1, "Geisha", 13.0).0 == "P7 · Geisha"
  expect plot_label(7, 1, "Geisha", 8.0).0 == "P7 · B2"
  expect plot_label(7, 1, "Geisha", 6.0).0 == "P7"
}
