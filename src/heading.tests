import ./samples { terrace }
import ./trial { Trial }

fn turned(bearing: F64) -> Plan {
  plan.make(Trial { ..trial.read(terrace), blocks: 1, row_bearing: bearing })
}

test "the heading says how the trial was laid out" {
  made = plan.make(trial.read(terrace))
  expect design_text(made)
    == "2 blocks of 3 varieties, with 60 measured trees. Randomized with seed 7."
  expect rows_text(made) == "Rows run on a bearing of 90.0°, along the contour."
  expect rows_text(turned(0.0))
    == "Rows run on a bearing of 0.0°, 90° off the contour. There's room for 2 more plots."
}

test "north is up when rows run east, and to the right when they run north" {
  expect (north_on_paper(turned(90.0)) - place(0.0, -1.0)).length() < 0.001
  expect (north_on_paper(turned(0.0)) - place(1.0, 0.0)).length() < 0.001
}
