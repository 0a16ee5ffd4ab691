# Reviews

## 2027-01-08, of 09c8c6c
Three bugs, of which the first matters most. Positions below are (east, north).

### What I tried
- 2,000 generated fields on even slopes, with shade trees, obstacles, alleys, UTM positions and
  requests. I staked each plan from its printed words, and checked the plots, heights, crossings,
  offers, fixed plots and lines on standard error with a separate model. All were right.
- The shuffle around fixed plots over 2,400 seeds, faulty requests, and odd text in names.
- Banks, drains, steps, boulders and a spur. I looked at three sheets in Chromium.
- Files that are cut short, doubled or have a key twice, links, pipes, a slow reader and a full disk.
- A field 7 km square, 5,000 corners, 6,000 shade trees, 22 lines of 600 positions and 550,000 spot
  heights. Nothing crashed, and only the densest surveys took over about 30 s.

### Bugs
**1. A bank along one fence turns every row down the hill, and the sheet says "along the contour".**
The field is 100 m by 60 m, surveyed every 10 m. It rises 5% to the north, and its last 10 m to the
east drop 4 m, as to a stream. The bank is entered as an obstacle. This Python prints the trial:

    import json
    def at(*places): return [{"east": x, "north": y} for x, y in places]
    print(json.dumps({
      "field": at((0, 0), (100, 0), (100, 60), (0, 60)),
      "spot_heights": [{"east": x, "north": y, "height": 1750 + y / 20 - 4 * (x == 100)}
                       for x in range(0, 101, 10) for y in range(0, 61, 10)],
      "obstacles": [{"name": "Bank", "area": at((90, 0), (100, 0), (100, 60), (90, 60))}],
      "spacing": {"in_row": 2, "between_rows": 2},
      "varieties": ["A", "B", "C", "D"], "blocks": 3, "seed": 1}))

- Right: rows on a bearing of about 90°. That's the contour of nine tenths of the field, and of all
  the ground that can be planted, and the blocks fit that way with room to spare. README.md has the
  rows "about as near to the contour as lets the blocks fit". NOTES.md gives the bank a say, but
  lets rows leave the contour only "since the sheet says how far".
- Got: exit code 0, and "Rows run on a bearing of 11.9°, along the contour." All 12 plots are on the
  even slope, with their rows 78° off its contour.
- The bearing and the words are the same without the obstacle. Adding `"row_bearing": 90` then gives
  rows that are dead level, and the sheet calls them "78° off the contour".
- Milder, on the same grid with no bank: add spots along east = 50.5, and raise all from there
  eastward by 3 m. The rows run on 121.1°, "along the contour", which is 31° off on both sides.

**2. An invisible character in a variety's name mirrors the list of fixed plots.** In
examples/field_day.json, set `varieties` to `["74110", "Geisha", "Wush Wush\u202e"]`, and ask for
Wush Wush in plot 1 and 74110 in plot 2. U+202E is the right-to-left override, so this is rare.
- Right: "Fixed by hand: Wush Wush in P1, 74110 in P2." Names may hold invisible characters, and
  whoever analyzes the trial goes by this sentence.
- Got: exit code 0, and Chromium shows "Fixed by hand: Wush Wush.2P ni 01147 ,1P ni". The plots have
  the right varieties.

**3. More heights along one fence get a narrow terrace refused as "in one line".** The field is
(0, 0), (120, 0), (120, 4), (0, 4), with heights of 1750 at its first two corners and 1750.8 at the
others. With 2 m spacing, `"plot": {"border": 0}` and 2 blocks of 3 varieties, it gets a plan. Now
add 599 heights of 1750, every 0.2 m along the lower fence. It takes hundreds, so this is rare too.
- Right: a plan. README.md asks only that the spots be "not all in one line", and cover the field.
- Got: exit code 2, and "the slope needs at least 3 spot heights that aren't in one line".

### For the owner to decide
- **Should the sheet warn where no straight row can follow the contour?** On a spur, with bug 1's
  grid at 1750 + 0.2 × north − 0.25 × |east − 50| and no obstacle, every row falls 20%. The heading
  says "along the contour".
- **Should a wild height be refused?** In examples/hillside.json, type 1571.2 for 1751.2. The rows
  turn from 108.5° to 15.1°, and the blocks change, with no warning. 0 and -9999 get plans too.
- **Should "room for more plots" count all that could fit?** It counts just the layout that's drawn.
  A field 24 m east by 28 m north that rises northward, with 2 m spacing and 1 block of 3 varieties,
  shows no spare room, though 2 blocks fit with the rows turned. examples/hillside.json with
  `"row_bearing": 9` has room for 33 plots in all by the sheet, and 35 by the refusal.
- **Should the steps warn of a trunk on the baseline?** In examples/field_day.json, ask for 1 block,
  with no footpath, and add shade trees of radius 2 at (39, 0) and (39, 8). The tape from A to Z goes
  through the first trunk. Only the map shows that.
- **Is README.md's warning enough that plots' numbers move?** In examples/hillside.json, going from 4
  blocks to 5 moves P2 by 47 m. A variety that was fixed there goes with it, with no message.
- **Should the sheet list the requests that were left out?** If standard error is closed or full,
  the exit code is still 0, and the only sign is that they're missing from "Fixed by hand".
- **Will heights come from a drone?** On the example's hillside, a height every meter takes 2 s, every
  20 cm takes 44 s, and every 10 cm takes 3 minutes.
- Already settled, and as README.md says: on a field 15 m by 1 km, a stake was 30 cm out.

## 2027-01-08, a second review, of d0b30ed
Two more bugs. The first gives a bad plan on a few terraced fields, and the second is small. The
code hasn't changed since the review above, so its three still stand.

### What I tried
- 6,000 generated trials with awkward shapes: combs, 1 cm slits, edges that just touch, spacings down
  to 0.1 m, spots listed twice, and extreme seeds. None crashed, every sheet was well-formed XML,
  and all 1,591 offers of one block or more could be asked for.
- 3,000 more against builds from before obstacles (65c8546) and before fixed plots (6026759). The
  sheets, messages and exit codes were the same, byte for byte, as rules 11 and 13 ask.
- Surveys of terraces, and of curved hills by grids, transects, the fence alone, close pairs and
  clusters. Also noisy heights, heights in whole meters, and a distant spot.
- The walk on 850 fields with a notch or an L shape. I looked at six sheets in Chromium, including
  single-tree plots, a fence traced every meter, and markup and control characters in names.
- Values at and past their limits, a byte order mark, CRLF, UTF-16, and odd ways to name the trial
  as `--out`. The slowest run, a refusal on 100 ha with 3,000 rocks, took 29 s.

### Bugs
**1. On a terraced field of an unlucky length, the rows run down the hill, "along the contour".**
The field is 60 m by 128 m, with a height every meter. Its terraces are 4 m wide, each is 1 m above
the last, and they slope 2% along their length, to drain. This Python prints the trial:

    import json
    def at(*places): return [{"east": x, "north": y} for x, y in places]
    length = 128
    print(json.dumps({
      "field": at((0, 0), (60, 0), (60, length), (0, length)),
      "spot_heights": [{"east": x, "north": y + 0.5, "height": 1750 + y // 4 + x / 50}
                       for x in range(61) for y in range(length)],
      "spacing": {"in_row": 2, "between_rows": 2},
      "varieties": ["A", "B", "C", "D"], "blocks": 3, "seed": 1}))

- Right: rows along the terraces, on a bearing of 90° to 95°. The hill rises 25% to the north and 2%
  to the east, and README.md has the rows "about as near to the contour as lets the blocks fit".
  There's plenty of room, and with a `length` of 124 or 132, the program itself says 91.7°.
- Got: exit code 0, and "Rows run on a bearing of 168.0°, along the contour." Each plot's rows go
  down three or four terrace walls. With `"row_bearing": 90`, the sheet says "78° off the contour".
- Lengths of 127 and 129 give 141.1°, and 64 gives 130.3°. The other multiples of 4 from 60 to 140
  are right. With 5 m terraces and a height every half meter, 80 m gives 172.8° and 160 m 174.0°.
- This looks like the first review's bug 1, but no bank slopes another way, so try both after a fix.
  With heights at just the foot and top of each wall, all the terraced fields that I tried were right.

**2. The dashed line leaves the field while the next row is in sight.** The field is (0, 0),
(60, 0), (60, 10), (43, 10), (43, 20), (60, 20), (60, 60), (0, 60), with a height of
1750 + north / 10 at each corner. It has 2 m spacing, `"plot": {"rows": 1}`, and 6 blocks of 4
varieties.
- Right: from tag 20, at (53, 3), the line stays inside the fence. The next row's west end, at
  (3, 27), is in plain sight. README.md and the owner's ruling in NOTES.md let it cross a bay only
  "when no row is in sight".
- Got: it goes to tag 21 at (53, 27), over the fence twice and across the 10 m bay.
- On 31 of the 850 fields, it crossed the fence with an untagged tree in sight. Every tree still has
  its tag, and the worker can go around, so the owner may prefer to reword the rule.

### For the owner to decide
- **Should a distant spot height count for the field?** Take a field 84 m east by 80 m north, at
  1750 + north / 5, with heights every 21 m east and 10 m north on its lower half. With 2 m spacing,
  `"row_bearing": 90` and 10 blocks of 6, every block is level. Now add a benchmark of 1700 at
  (500, 900). P60 goes from 1765.20 to 1756.96, and B3 holds plots that are 11.2 m apart in height,
  which the sheet gives as 0.64 m. The same benchmark gets a plan for the first case in
  examples.jsonl, a survey of one fence, which is otherwise refused. Both follow README.md's rules.
- **Will heights come from a handheld GPS?** On an even 10% slope, 80 m square, I took a height every
  meter along level lines 10 m apart. With random errors of about 0.3 m, the rows were right. With
  about 1 m, they ran 86° off, "along the contour".
- **Should a dense survey's spots all be drawn?** In bug 1's sheet, their marks and labels bury the
  contours, which README.md tells the researcher to check. On a fence that's traced every meter,
  the corners' numbers overprint each other too.
- **Should small plots be kept together?** In examples/hillside.json, ask for 20 blocks of plots
  with 1 row, 1 tree and no border. They're scattered over the field, and 31 of the 120 trees have
  no neighbor within 3 m, while others stand in close rows. A block needn't be in one piece, but
  here the trees also grow under different competition.
