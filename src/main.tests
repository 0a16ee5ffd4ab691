// These tests run the real main on a simulated machine.
import unicode
import server/scenarios { CommandResult, read_file, run_command, write_file }
import ./printed
import ./samples {
  Hill, area_in_meters, drained, field_day, line_in_meters, rectangle, surveyed_rectangle, terrace,
}
import ./surveys { Survey }
import ./trial { ObstacleEntry, PlotSize, Request, ShadeTree, SpotHeight, Trial }

// ## Running the command

fn with_trial(source: Str, scene: fn()) {
  scenarios.run(main, autostart: false, files: [("trial.json", source)], scene)
}

// For tests that write their own trials, with `run_on`.
fn on_machine(scene: fn()) { scenarios.run(main, autostart: false, scene: scene) }

fn run_on(trial: Trial) -> CommandResult {
  write_file("trial.json", json.encode(trial))
  run_command("trial.json --out plan.svg")
}

fn saved_plan() -> Text { read_file("plan.svg") else panic("no plan was saved") }

fn refusal(exit_code: u8, message: Str) -> CommandResult {
  CommandResult { exit_code, stderr: "coffee-trial: {message}\n" }
}

// ## Files

test "the drawing is printed or saved, and is the same each time" with scenarios {
  with_trial(terrace, () => {
    printed = run_command("trial.json")
    expect printed.exit_code == 0 and printed.stdout.starts_with("<svg ")
    expect run_command("trial.json --out plan.svg") == CommandResult {}
    expect read_file("plan.svg") == printed.stdout
  })
}

test "a file that can't be used is named, and the trial is never overwritten" with scenarios {
  with_trial(terrace, () => {
    expect run_command("x") == refusal(2, `"x": no such file or folder`)
    expect run_command("trial.json -o x/plan.svg").exit_code == 3
    for out in ["-o ./trial.json", "--out trial.json"] {
      expect run_command("trial.json {out}") == refusal(2, "--out would overwrite the trial")
    }

    expect read_file("trial.json") == terrace
  })
}

// ## Offers of fewer blocks

test "a field that's too small says how many blocks it could fit" with scenarios {
  with_trial(terrace.replace(`"blocks": 2`, `"blocks": 3`), () => {
    message =
      "could fit 2 blocks of the 3 requested: there's room for 6 plots, and each block needs 3"
    write_file("plan.svg", "an earlier plan")
    expect run_command("trial.json -o plan.svg") == refusal(1, message)
    expect read_file("plan.svg") == "an earlier plan"
  })
}

test "the number in a refusal can be asked for, and one more can't" (hill: Hill) with scenarios {
  trial = hill.trial()
  with_trial(json.encode(Trial { ..trial, blocks: 9999 }), () => {
    refused = run_command("trial.json")
    expect refused.exit_code == 1 and refused.stdout == ""
    offer = (refused.stderr.cut_text("could fit ").1 else "").cut(' ').0.to_int()
      else panic("there's no offer")

    write_file("trial.json", json.encode(Trial { ..trial, blocks: offer + 1 }))
    one_more = refused.stderr.replace(" 9999 requested", " {offer + 1} requested")
    expect run_command("trial.json") == CommandResult { exit_code: 1, stderr: one_more }
    if offer == 0 { return }

    write_file("trial.json", json.encode(Trial { ..trial, blocks: offer }))
    drawn = run_command("trial.json")
    expect drawn.exit_code == 0 and drawn.stdout.contains(">B{offer}: ")
    expect not drawn.stdout.contains(">B{offer + 1}: ")
  })
}

test "an offer of a thousand blocks is written as the trial file takes it" with scenarios {
  wide = terrace.replace(`"east": 42`, `"east": 420`).replace(`"north": 16`, `"north": 800`)
  with_trial(wide.replace(`"blocks": 2`, `"blocks": 1001`), () => {
    expect run_command("trial.json").stderr.contains("could fit 1000 blocks of the 1001 requested")
  })
}

// ## Shade trees, obstacles and alleys

fn one_block_of_two(plots: Int) -> CommandResult {
  refusal(
    1,
    "could fit 1 block of the 2 requested: there's room for {plots} plots, and each block needs 3",
  )
}

test "an offer allows for a shade tree" with scenarios {
  shaded = Trial {
    ..field_day([]),
    shade_trees: [ShadeTree { east: 7.0, north: 4.0, radius: 1.0 }],
  }

  on_machine(() => { expect run_on(shaded) == one_block_of_two(5) })
}

test "plots may touch a drain, but not take a centimeter of it" with scenarios {
  on_machine(() => {
    expect run_on(drained(15.01)) == one_block_of_two(4)
    expect run_on(drained(15.0)) == CommandResult {}
  })
}

test "no plot is put inside wet ground, or around a rock" with scenarios {
  obstacles: List<ObstacleEntry> = [
    area_in_meters("Wet ground", [
      (-5.0, -5.0),
      (14.0, -5.0),
      (14.0, 21.0),
      (-5.0, 21.0),
      (-5.0, -5.0),
    ]),
    area_in_meters("Rock", [(20.0, 3.0), (20.0, 4.0), (21.0, 4.0), (21.0, 3.0)]),
  ]

  on_machine(() => {
    expect run_on(Trial { ..rectangle(42.0, 16.0), obstacles }) == one_block_of_two(3)
  })
}

test "the round end of a path outside the field can reach a plot" with scenarios {
  path = [(-6.0, -8.0), (-0.6, -0.8)]
  trial = rectangle(42.0, 16.0)
  on_machine(() => {
    expect run_on(Trial { ..trial, obstacles: [line_in_meters("Footpath", path, 2.1)] })
      == one_block_of_two(5)
    expect run_on(Trial { ..trial, obstacles: [line_in_meters("Footpath", path, 2)] })
      == CommandResult {}
  })
}

test "an offer allows for the alleys, to the centimeter" with scenarios {
  trial = Trial { ..rectangle(42.0, 26.0), blocks: 3 }
  offer = "could fit 2 blocks of the 3 requested: there's room for 6 plots, and each block needs 3"
  on_machine(() => {
    expect run_on(Trial { ..trial, alley: 1.01 }) == refusal(1, offer)
    expect run_on(Trial { ..trial, alley: 1 }) == CommandResult {}
  })
}

test "a bank may lie in an alley" with scenarios {
  bank = line_in_meters("Bank", [(-5.0, 8.5), (47.0, 8.5)], 1)
  offer = "could fit 3 blocks of the 4 requested: there's room for 9 plots, and each block needs 3"
  on_machine(() => {
    expect run_on(Trial { ..rectangle(42.0, 26.0), blocks: 4, alley: 1, obstacles: [bank] })
      == refusal(1, offer)
  })
}

// ## The survey

// Five blocks of four varieties, on a field that's 60 m wide. Spots are (east, north, height).
fn five_blocks(depth: F64, spots: [(F64, F64, F64)]) -> Trial {
  Trial {
    ..surveyed_rectangle(60.0, depth, spots),
    varieties: ["74110", "74112", "Dessu", "Geisha"],
    blocks: 5,
    seed: 1,
  }
}

fn lower_fence() -> Trial {
  five_blocks(45.0, [(0.0, 0.0, 1750.0), (30.0, 0.7, 1752.0), (60.0, 0.0, 1750.0)])
}

fn lower_half(depth: F64) -> Trial {
  five_blocks(depth, [
    (0.0, 0.0, 1750.0),
    (60.0, 0.0, 1750.0),
    (60.0, 22.5, 1754.5),
    (0.0, 22.5, 1754.5),
  ])
}

// The lower half of a field of 84 m by 80 m has 25 heights. These come after them.
fn half_surveyed(more: [(F64, F64, F64)]) -> Trial {
  places = samples.grid(5, 5, 1.0).map(((x, y)) => (21.0 * x, 10.0 * y))
  base = samples.surveyed_at(84, 80, places, (_, north) => north / 5.0)
  Trial {
    ..base,
    spot_heights: base.spot_heights + samples.spots_of(more),
    varieties: ["A", "B", "C", "D", "E", "F"],
    blocks: 10,
    row_bearing: 90.0,
  }
}

const benchmark = (500.0, 900.0, 1700.0)

fn distant(item: Int) -> CommandResult {
  refusal(2, "item {item} of spot_heights is more than 100 m outside the fence")
}

fn spots_in_line() -> CommandResult {
  refusal(2, "the slope needs at least 3 spot heights that aren't in one line")
}

fn uncovered(names: Str) -> CommandResult {
  refusal(2, "the spot heights don't cover the field: add a height at {names}")
}

fn is_plan_or_offer(answer: CommandResult) -> Bool {
  (answer.exit_code == 0 and answer.stdout.starts_with("<svg "))
    or (answer.exit_code == 1 and answer.stderr.contains("could fit "))
}

test "the first spot height that's over 100 m outside the fence is refused" with scenarios {
  at_limit = (144.0, 160.0, 1782.0)
  on_machine(() => {
    expect run_on(half_surveyed([benchmark])) == distant(26)
    expect run_on(half_surveyed([at_limit, (42.0, 180.01, 1786.0), benchmark])) == distant(27)
    expect run_on(half_surveyed([(42.0, 180.005, 1786.0)])) == distant(26)
    expect read_file("plan.svg") is none
    expect run_on(half_surveyed([at_limit, (42.0, 180.004, 1786.0)])) == CommandResult {}
  })
}

test "spots are in one line if their width, to the nearest centimeter, is under 50 cm"
    with scenarios {
  on_machine(() => {
    for (width, answer) in [
      (0.494, spots_in_line()),
      (0.495, uncovered("C3, C4")),
      (0.5, uncovered("C3, C4")),
    ] {
      spots = [(0.0, 0.0, 1750.0), (30.0, width, 1750.1), (60.0, 0.0, 1750.0)]
      expect run_on(five_blocks(45.0, spots)) == answer
    }
  })
}

test "more heights along one fence don't get a narrow terrace refused" with scenarios {
  corners = [(0.0, 0.0), (0.0, 4.0), (120.0, 0.0), (120.0, 4.0)]
  places = corners + List.filled_by(599, i => (F64(i + 1) / 5.0, 0.0))
  trial = Trial {
    ..samples.surveyed_at(120, 4, places, (_, north) => north / 5.0),
    plot: PlotSize { border: 0 },
    varieties: ["A", "B", "C"],
    blocks: 2,
  }

  on_machine(() => {
    expect run_on(trial) == CommandResult {}
    expect printed.read(saved_plan()).rows.map(row => row.height) == List.filled(6, 1750.4)
  })
}

test "a survey of the lower fence alone is refused, and nothing is drawn" with scenarios {
  with_trial(json.encode(lower_fence()), () => {
    write_file("plan.svg", "an earlier plan")
    expect run_command("trial.json --out plan.svg") == uncovered("C3, C4")
    expect read_file("plan.svg") == "an earlier plan"
    expect run_command("trial.json") == uncovered("C3, C4")
  })
}

test "with heights at the two top corners, that survey is accepted" with scenarios {
  top = five_blocks(45.0, [(60.0, 45.0, 1759.0), (0.0, 45.0, 1759.0)])
  mended = Trial { ..top, spot_heights: lower_fence().spot_heights + top.spot_heights }
  on_machine(() => { expect run_on(mended) == CommandResult {} })
}

test "a survey of half the field covers it, and one of less doesn't" with scenarios {
  on_machine(() => {
    expect run_on(lower_half(45.02)) == uncovered("C3, C4")
    expect read_file("plan.svg") is none
    expect run_on(lower_half(45.0)) == CommandResult {}
  })
}

test "a survey along the diagonal leaves the other two corners uncovered" with scenarios {
  spots = [(0.0, 0.0, 1750.0), (33.0, 18.5, 1753.7), (60.0, 45.0, 1759.0), (27.0, 26.5, 1755.3)]
  on_machine(() => {
    expect run_on(five_blocks(45.0, spots)) == uncovered("C2, C4")
  })
}

test "corners are named in the file's order, and a repeated first one once" with scenarios {
  trial = lower_fence()
  field = [2, 1, 0, 3, 2].map(at => trial.field[at])
  on_machine(() => {
    expect run_on(Trial { ..trial, field }) == uncovered("C1, C4")
  })
}

test "just the uncovered corners are named, and a height at each is enough" (survey: Survey)
    with scenarios {
  trial = survey.trial()
  with_trial(json.encode(trial), () => {
    answer = run_command("trial.json")
    if trial.terrain() is none {
      expect answer == spots_in_line()
      return
    }

    numbers = survey.uncovered()
    if numbers.is_empty() {
      expect is_plan_or_offer(answer)
      return
    }

    expect answer == uncovered(numbers.map(number => "C{number}").join(", "))

    added = numbers.map(number => surveys.spot_at(survey.corners()[number - 1]))
    mended = Trial { ..trial, spot_heights: trial.spot_heights + added }
    write_file("trial.json", json.encode(mended))
    expect is_plan_or_offer(run_command("trial.json"))
  })
}

// ## Fixed plots

fn varieties_on(drawing: Str) -> List<Text> {
  printed.read(drawing).rows.map(row => copy row.variety)
}

test "fixed plots get their varieties, in part of a block or all of it" with scenarios {
  on_machine(() => {
    expect run_on(field_day([(2, "Geisha"), (1, "Wush Wush")])) == CommandResult {}
    expect varieties_on(saved_plan())
      == ["Wush Wush", "Geisha", "74110", "74110", "Geisha", "Wush Wush"]

    expect run_on(field_day([(6, "GEISHA"), (4, "wushwush"), (5, "74110")])) == CommandResult {}
    expect varieties_on(saved_plan())
      == ["Geisha", "74110", "Wush Wush", "Wush Wush", "74110", "Geisha"]
  })
}

test "a request for a plot that the plan lacks is reported, and the next is met" with scenarios {
  on_machine(() => {
    expect run_on(field_day([(7, "geisha"), (6, "74110")]))
      == CommandResult { stderr: "coffee-trial: couldn't put Geisha in P7: the plan has 6 plots\n" }
    expect varieties_on(saved_plan())[5] == "74110"
  })
}

test "a second request for a variety in one block is reported, and the first is met"
    with scenarios {
  warning = "couldn't put Geisha in P3: it's already fixed in P2, which is in the same block"
  on_machine(() => {
    expect run_on(field_day([(2, "Geisha"), (3, "geisha")]))
      == CommandResult { stderr: "coffee-trial: {warning}\n" }
    expect saved_plan().contains(">Fixed by hand: Geisha in P2.<")
  })
}

test "if every request is left out, the sheet is as it would be with none" with scenarios {
  with_trial(json.encode(field_day([])), () => {
    plain = run_command("trial.json").stdout
    expect run_on(field_day([(Int.max_value(), "74110"), (7, "Geisha")])) == CommandResult {
      stderr: "coffee-trial: couldn't put 74110 in P9223372036854775807: the plan has 6 plots\n"
        + "coffee-trial: couldn't put Geisha in P7: the plan has 6 plots\n",
    }

    expect saved_plan() == plain
  })
}

test "requests don't change an offer" with scenarios {
  offer = "could fit 2 blocks of the 3 requested: there's room for 6 plots, and each block needs 3"
  trial = Trial { ..field_day([(each(2, 99), "Geisha")]), blocks: 3 }
  on_machine(() => { expect run_on(trial) == refusal(1, offer) })
}

type Pick = Int where 0 <= it <= 17

test "on the sheet, each request is met or reported, and the blocks stay whole" (
  hill: Hill,
  picks: [(Pick, Pick); 6],
) with scenarios {
  plain = samples.plan_what_fits(hill.trial()) else return
  before = printed.read(sheet.draw(plain)).rows

  var asked = List<Request>(), met = List<Request>(), stderr = ""
  for (place, variety) in picks {
    request = Request {
      plot: place % (before.size + 2) + 1,
      variety: "V{variety % hill.varieties}",
    }

    if asked.any(earlier => earlier.plot == request.plot) { continue }
    asked.push(request)

    start = "coffee-trial: couldn't put {request.variety} in P{request.plot}:"
    if request.plot > before.size {
      stderr.add("{start} the plan has {before.size.with_noun("plot")}\n")
    } else if met.first_where(earlier => {
      earlier.variety == request.variety
        and before[earlier.plot - 1].block == before[request.plot - 1].block
    }) is some(rival) {
      stderr.add("{start} it's already fixed in P{rival.plot}, which is in the same block\n")
    } else {
      met.push(request)
    }
  }

  on_machine(() => {
    expect run_on(Trial { ..plain.trial, fixed_plots: asked }) == CommandResult { stderr }
    after = printed.read(saved_plan())
    for request in met {
      expect after.rows[request.plot - 1].variety == request.variety
    }

    entries =
      met.sorted_by(request => request.plot).map(request => "{request.variety} in P{request.plot}")
    listed = after.heading.first_where(shape => shape.text.starts_with("Fixed"))
    if met.is_empty() {
      expect saved_plan() == sheet.draw(plain)
    } else {
      expect listed?.text == "Fixed by hand: {entries.join(", ")}."
    }

    expect after.rows.size == before.size
    for at, row in after.rows {
      expect row == printed.Row { ..before[at], variety: row.variety }
      expect row == before[at] or met.any(request => before[request.plot - 1].block == row.block)
      expect after.rows.count(other => other.block == row.block and other.variety == row.variety)
        == 1
      label = after.label(row.plot).text
      expect label.ends_with(" · {row.variety}") or not label.contains("V")
    }
  })
}

// ## Names

test "a mistake in the trial is named" with scenarios {
  with_trial(terrace.replace("Dessu", "Geisha"), () => {
    expect run_command("trial.json") == refusal(2, "the variety Geisha is listed twice")
  })
}

test "an invisible character in a name doesn't mirror the list of fixed plots" with scenarios {
  trial = Trial {
    ..field_day([(1, "Wush Wush"), (2, "74110")]),
    varieties: ["74110", "Geisha", "Wush Wush\u{202e}"],
  }

  on_machine(() => {
    expect run_on(trial) == CommandResult {}
    expect saved_plan().contains(">Fixed by hand: Wush Wush in P1, 74110 in P2.<")
  })
}

// Unicode's own list of the characters that steer the direction of text.
fn direction_controls() -> List<Char> {
  ranges = unicode.property_ranges("Bidi_Control") else panic("Unicode has this property")
  var controls = List<Char>()
  for range in ranges.chunks(2) {
    for code in range[0]..=range[1] {
      controls.push(Char.of(u32(code)) else panic("it's a character"))
    }
  }

  controls
}

// The mark is in every name, at its start, in its middle and at its end.
fn with_marked_names(mark: Str) -> Trial {
  name = "{mark}Wush{mark} Wush{mark}"
  Trial {
    ..drained(15.0),
    obstacles: [line_in_meters("{mark}Dra{mark}in{mark}", [(15.0, -5.0), (15.0, 21.0)], 2)],
    varieties: ["{mark}741{mark}10{mark}", "ጌሻ{mark}", name],
    fixed_plots: samples.requests([(1, "Wush Wush"), (2, "74110{mark}"), (3, name), (7, "ጌሻ")]),
  }
}

test "no direction control in a name gets onto the sheet, or into a message" with scenarios {
  expect direction_controls().size == 12
  mark = each(direction_controls())
  marked = with_marked_names("{mark}")
  on_machine(() => {
    plain = run_on(with_marked_names(""))
    plain_sheet = saved_plan()
    answer = run_on(marked)
    expect saved_plan() == plain_sheet
    expect answer == plain

    twice = Trial { ..marked, varieties: marked.varieties + ["74110{mark}"] }
    unknown = Trial { ..marked, fixed_plots: samples.requests([(1, "Dessu{mark}")]) }
    for faulty in [twice, unknown] {
      refused = run_on(faulty)
      expect refused.exit_code == 2 and not refused.stderr.contains("{mark}")
    }
  })
}

// ## Which mistake comes first

test "too few corners come before a mistyped position, and that before a crossed fence"
    with scenarios {
  two = samples.corners_of([(0.0, 0.0), (42_000.0, 16.0)])
  crossed = two + samples.corners_of([(42.0, 0.0), (0.0, 16.0)])
  on_machine(() => {
    expect run_on(Trial { ..field_day([]), field: two })
      == refusal(2, "the field needs at least 3 corners")
    expect run_on(Trial { ..field_day([]), field: crossed })
      == refusal(2, "item 2 of field is over 10 km from the field's first corner")
  })
}

test "a crossed fence comes before a faulty obstacle" with scenarios {
  faulty = Trial {
    ..field_day([]),
    field: samples.corners_of([(0.0, 0.0), (42.0, 16.0), (42.0, 0.0), (0.0, 16.0)]),
    obstacles: [ObstacleEntry { name: "Rock" }],
  }

  message = "the field's sides from corners 1 and 3 cross or touch; "
    + "list each corner once, in order around the field"
  on_machine(() => { expect run_on(faulty) == refusal(2, message) })
}

test "a faulty obstacle comes before a repeated variety" with scenarios {
  faulty = Trial {
    ..field_day([]),
    varieties: ["Geisha", "Geisha"],
    obstacles: [area_in_meters("Rock", [(5.0, 5.0), (7.0, 5.0), (5.0, 5.0)])],
  }

  on_machine(() => {
    expect run_on(faulty) == refusal(2, "item 1 of obstacles needs at least 3 corners in its area")
  })
}

test "a faulty obstacle comes before an uncovered corner, and a sound one excuses none"
    with scenarios {
  top = area_in_meters("Rock", [(-9.0, 30.0), (69.0, 30.0), (69.0, 50.0), (-9.0, 50.0)])
  crossed = area_in_meters("Rock", [(20.0, 3.0), (22.0, 5.0), (22.0, 3.0), (20.0, 5.0)])
  message = "item 2 of obstacles has sides from corners 1 and 3 that cross or touch; "
    + "list each corner once, in order around the area"
  on_machine(() => {
    expect run_on(Trial { ..drained(15.0), obstacles: drained(15.0).obstacles + [crossed] })
      == refusal(2, message)
    expect run_on(Trial { ..lower_fence(), obstacles: [top, crossed] }) == refusal(2, message)
    expect run_on(Trial { ..lower_fence(), obstacles: [top] }) == uncovered("C3, C4")
  })
}

test "a repeated variety comes before a faulty request" with scenarios {
  faulty = Trial { ..field_day([(1, "Dessu")]), varieties: ["Wush Wush", "74110", "wushwush"] }
  on_machine(() => {
    expect run_on(faulty) == refusal(2, "the variety wushwush is listed twice")
  })
}

test "a faulty request comes before a distant spot" with scenarios {
  var faulty = field_day([(1, "Dessu")])
  faulty.spot_heights.push(SpotHeight { east: 21.0, north: 200.0, height: 1800.0 })
  on_machine(() => {
    expect run_on(faulty)
      == refusal(2, `item 1 of fixed_plots asks for "Dessu", which isn't in varieties`)
  })
}

test "a faulty request draws nothing, and comes before an uncovered corner" with scenarios {
  spot_heights = if each(true, false) {
    lower_fence().spot_heights
  } else {
    field_day([]).spot_heights
  }

  unknown = Trial { ..field_day([(1, "Geisha"), (2, "Dessu")]), spot_heights }
  repeated = Trial { ..field_day([(1, "Geisha"), (5, "Wush Wush"), (1, "74110")]), spot_heights }
  sound = Trial { ..field_day([(1, "Geisha")]), spot_heights }
  with_trial(json.encode(sound).replace(`"plot":1`, `"plot":0`), () => {
    expect run_command("trial.json") == refusal(2, `"fixed_plots[0].plot": must be at least 1`)
    expect run_on(unknown)
      == refusal(2, `item 2 of fixed_plots asks for "Dessu", which isn't in varieties`)
    expect run_on(repeated)
      == refusal(2, "item 3 of fixed_plots names P1 again; give each plot once")
    expect read_file("plan.svg") is none
  })
}

test "a distant spot comes before spots in one line" with scenarios {
  spot_heights = [0.0, 42.0, 143.0].map(east => SpotHeight { east, north: 0.0, height: 1750.0 })
  on_machine(() => {
    expect run_on(Trial { ..field_day([]), spot_heights }) == distant(3)
  })
}

test "a distant spot comes before an uncovered corner, and after the limit of 10 km"
    with scenarios {
  along_fence = five_blocks(45.0, [(0.0, 0.0, 1750.0), (30.0, 0.7, 1752.0), (161.0, 0.0, 1750.0)])
  on_machine(() => {
    expect run_on(along_fence) == distant(3)
    expect run_on(half_surveyed([benchmark, (0.0, 10_001.0, 1700.0)]))
      == refusal(2, "item 27 of spot_heights is over 10 km from the field's first corner")
  })
}

test "an uncovered corner comes after the other mistakes, and before an offer" with scenarios {
  in_line = five_blocks(45.0, [(0.0, 0.0, 1750.0), (30.0, 0.0, 1752.0), (60.0, 0.0, 1750.0)])
  triangle = five_blocks(45.0, [(0.0, 0.0, 1750.0), (60.0, 0.0, 1750.0), (60.0, 30.0, 1756.0)])
  on_machine(() => {
    expect run_on(in_line) == spots_in_line()
    expect run_on(Trial { ..lower_fence(), varieties: ["A", "A"] })
      == refusal(2, "the variety A is listed twice")

    expect run_on(Trial { ..triangle, blocks: 99, row_bearing: 90.0 }) == uncovered("C4")
    offer =
      "could fit 5 blocks of the 99 requested: there's room for 20 plots, and each block needs 4"
    expect run_on(Trial { ..lower_half(45.0), blocks: 99, row_bearing: 90.0 }) == refusal(1, offer)
  })
}
