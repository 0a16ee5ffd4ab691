# Coffee Trial Planting Plan

Fits a randomized complete block trial onto a sloping field. It packs equal plots around the shade
trees, drains, paths and bad ground, gathers plots of similar height into blocks, and shuffles the
varieties in each block. The result is one scaled SVG with every tree, the staking distances, and
tags in walking order.

    stet build
    tmp/main examples/hillside.json --out plan.svg

Without `--out`, it prints the SVG. If the blocks don't fit, it draws nothing and exits with 1. With
`"blocks": 9`, the example gives:

    coffee-trial: could fit 5 blocks of the 9 requested: there's room for 35 plots, and each block needs 6

It exits with 2 for a mistake in the command or the trial, and 3 if the drawing can't be saved.

## The trial file
It's JSON, as in [examples/hillside.json](examples/hillside.json). Lengths are level distances in
meters. Positions are `east` and `north` of any origin, so UTM will do, but degrees won't.

| Name | What it holds |
|-|-|
| `field` | The corners, in order either way around. |
| `spot_heights` | At least three positions with a `height`, not all in one line. They have to [cover the field](#covering-the-field). |
| `shade_trees` | Optional. Positions with the `radius` that plots must keep out of. |
| `obstacles` | Optional. [Lines and areas](#obstacles-and-alleys) that plots must keep out of. |
| `spacing` | `in_row` and `between_rows`, each from 0.1 to 100, in whole centimeters. |
| `alley` | Optional. The least gap between any two strips of plots, from 0 (the default) to 100, in whole centimeters. |
| `plot` | Optional. The measured `rows` (2) and `trees_per_row` (5), and the rings of unmeasured trees in the `border` (1). |
| `varieties` | Their names. |
| `blocks` | How many times each variety is planted. |
| `seed` | A whole number. The same file always gives the same plan. |
| `fixed_plots` | Optional. [Requests](#choosing-a-plots-variety) for a `variety` in a `plot`. |
| `row_bearing` | Optional. Fixes the rows' direction, in degrees clockwise from north. Otherwise they run about as near to the contour as lets the blocks fit. |
| `title` | Optional. Heads the sheet. |

Invisible characters that steer the direction of text, such as U+202E, are left out of the names of
varieties and obstacles, so that no name changes how the words around it read.

## Obstacles and alleys
[examples/obstacles.json](examples/obstacles.json) is the same hillside with four obstacles and an
alley. They're written like this:

    "obstacles": [
      {"name": "Drain", "line": [{"east": 47, "north": 72}, {"east": 44, "north": 30}], "width": 1.5},
      {"name": "Rock", "area": [{"east": 66, "north": 6}, {"east": 72, "north": 7}, {"east": 69, "north": 11}]}
    ],
    "alley": 1,

Each obstacle has a `name`, which can't be blank but may repeat, and one of two shapes.
- A `line` has at least two positions, with no two in a row the same. It takes all the ground within
  half its `width`, so its ends and bends are round. The width is from 0.1 to 100, in whole
  centimeters.
- An `area` has no width, and takes all the ground inside it. Its corners follow the field's rules.

Obstacles may overlap anything, or lie outside the field, up to 10 km from its first corner. They
need no spot heights, and excuse no uncovered corner. A faulty one exits with 2:

    coffee-trial: item 2 of obstacles is a line, so it needs a width

A plot may touch an obstacle, but shares no ground with it, border included. No alley is left
between a strip's own plots, or beside the fence or an obstacle, and an obstacle may lie in one.
Without `row_bearing`, rows are also tried along the 8 longest straight pieces of the lines, to
follow a terrace. Nearness to the contour still decides.

Blocks, the shuffle and the tags keep their rules. A block may lie on both sides of an obstacle, and
the dashed line may cross one.

The map draws and names the obstacles, as far as its edge. The baseline is steered away from areas,
as from trunks, but not from lines. The staking steps say where it crosses either, measured from A:

    The baseline crosses Drain from 43.49 m to 45.13 m.

## Choosing a plot's variety
Draw the plan once to see the plots' numbers, and then list the ones that you want to choose.
[examples/field_day.json](examples/field_day.json) puts two varieties beside a footpath:

    "fixed_plots": [{"plot": 2, "variety": "Geisha"}, {"plot": 1, "variety": "Wush Wush"}]

`plot` is the number on the sheet, so 2 is P2. A name matches one in `varieties` regardless of case,
spacing or invisible characters, and is printed as `varieties` spells it. For whoever analyzes the
trial, the sheet's heading lists the fixed plots:

    Fixed by hand: Wush Wush in P1, Geisha in P2.

The other plots are still shuffled fairly by the seed, and a block with no fixed plot doesn't change.
Every plot keeps its place, number, block and tags. If you later change the field, the blocks or
anything else that moves the plots, look at their numbers again.

Requests are taken in the file's order. Several may name one variety, but it still appears just once
in each block. A request that can't be met is left out, with a line on standard error. The plan is
still drawn, with exit code 0.

    coffee-trial: couldn't put Geisha in P7: the plan has 6 plots
    coffee-trial: couldn't put Geisha in P3: it's already fixed in P2, which is in the same block

A plot that isn't a whole number from 1 up exits with 2 and draws nothing. So does an unknown
variety, or a plot that an earlier request named:

    coffee-trial: item 2 of fixed_plots asks for "Dessu", which isn't in varieties

## Covering the field
Blocks and rows go by the heights, so the spot heights have to come near enough to every corner.
- The *surveyed area* is what a string pulled tight around all the spot heights encloses, including
  spots outside the field.
- Its *width* is that of the narrowest straight strip, in any direction, that holds all the spots.
  They're *in one line* only if that, to the nearest centimeter, is under 50 cm.
- A corner is *uncovered* if it lies farther from the surveyed area than that area is wide. Both
  lengths are taken to the nearest centimeter, and a corner that's exactly that far is covered.

If any corner is uncovered, the program draws nothing, offers no blocks and exits with 2:

    coffee-trial: the spot heights don't cover the field: add a height at C3, C4

C1 is the first corner in the file, as on the sheet. A height at each corner named covers the field.

A spot height may be up to 100 m outside the fence, to the nearest centimeter. The first that's
farther is refused in the same way, before any uncovered corner:

    coffee-trial: item 26 of spot_heights is more than 100 m outside the fence

These rules have limits. Heights between and beyond the spots are still estimates, and a hollow that
nobody measured isn't seen. Heights are taken as typed. A mistyped or noisy one, or one on other
ground within 100 m, can turn the rows and spoil the blocks. Very dense surveys are slow and crowd
the map.

## The rows' direction
The *main contour* is the one that most of the field shares, however steep the rest is. It's judged
over about 10 m, and not step by step, so the rows follow terraces. Ground under an obstacle doesn't
count. The sheet says how far the rows are off the main contour.

Where the blocks fit along the contour, and the field is at least 30 m across, with a height every
10 m, a bank along one fence turns the rows by 5° at most. On a narrower field, enter a bank as an
obstacle.

Where no contour is shared by most of the field, as on a spur, rows "along the contour" may still
fall. Check the map, or set `row_bearing`.

If the blocks don't fit along the main contour, the rows turn until they do. Even a small change in
the heights can then turn them another way, so set `row_bearing` to hold a tight plan's direction.

## In the field
All plots are staked from one baseline. On an ordinary field, the stakes should be within 5 cm of
where they're drawn. A short baseline magnifies the rounding of its pegs, so on a field 20 m wide and
300 m up the slope, the farthest stakes can be 7 cm or more out. At 15 m by 1 km it's 30 cm, which
can put a plot's edge over the fence. On a long, narrow field, check the farthest plots against the
fence.

The dashed line shows the order of the tags. It may cross a bay in the fence, even with a row in
sight, and the worker then has to find the way around.

"Room for more plots" counts only the layout that's drawn.

## How far it's checked
The proofs cover the plan, from the trial as it was read, in every run that doesn't crash. Reading
the file, drawing the sheet and wording the messages are only tested, except that writing a length
in meters is proved to lose no centimeter.

**Proved:**
- Every variety in the list appears exactly once in every block.
- Each plot that you ask for has your variety, or the request is set aside to be reported before the
  sheet is drawn. That happens only if there's no such plot, or another request has fixed that
  variety in the same block. Matching the names, that the earlier request wins, and printing the
  report are only tested.
- The step that fixes plots changes no plot's place, number or block, and no variety in a block with
  none fixed. That requests affect no other step, such as the shuffle, is only tested.
- All plots have the size and the number of measured trees that you ask for.
- Each measured tree has exactly one tag. No tag is on a border tree, or in another plot.
- No plot is higher than one in a later block. No other grouping of the plots that were fitted is
  more level, going by the sum of the blocks' ranges of height. The heights are estimates at the
  plots' centers, and are only tested.
- The test for obstacles passes a plot only if it's wholly inside the fence, and shares no ground
  with any shade tree's circle, line or area. Positions are first turned to the rows' direction and
  rounded, which moves each by less than a centimeter. That step is only tested.
- If a corner is found to be [uncovered](#covering-the-field), there's no plan and no offer of
  blocks, and the exit code is 2. Unless another mistake comes first, the refusal has just those
  corners, once each and in order. Finding the surveyed area, its width and each corner's distance
  from it is only tested.
- A trial with no mistake or uncovered corner is refused just when the search fits too few plots in
  every direction that it tries, and only then is the exit code 1. The blocks offered are the most
  that it fits. Asking for that many isn't refused, and asking for more never gives a plan. How good
  the search is, and which direction it prefers, are only tested.
- Nothing is saved or printed without a whole plan, apart from help and messages. Once there's a
  plan, the exit code is 0 just when writing succeeded. That what's written is the sheet, and that
  it goes to `--out`, are only tested.
- Nothing is saved until the check against overwriting the trial has passed. That it compares the
  right two files is only tested.

**Checked on every run,** before anything is drawn: each plot passes the test for obstacles, no two
plots overlap, and no two strips are closer than the alley. The packing isn't proved, so a slip in
it would stop the program here.

**Only tested:**
- The printed sheet. On generated fields, tests read the SVG back and match each row of the table
  with its plot on the map. They also stake and plant from the printed words alone, and each tree
  has to be within 5 cm of where it's drawn. A long, narrow field is less exact (see above).
- That the surveyed area's width, and each corner's distance from it, are a slow model's, and that a
  survey is accepted once it has a height at each corner named.
- That spots are refused just when one is over 100 m outside the fence, or they're in one line, by
  slow models, and that adding spots never puts a survey in one line.
- That the search finds as many plots as a slow one that tries strips at every centimeter, with or
  without obstacles and alleys, and fills a bare rectangle at any angle, given 5 cm to spare.
- That obstacles are drawn where they are, that their names cover no tag, by an estimate of the
  letters' widths, and where the baseline crosses them.
- That the rows follow an even slope's contour, even in a narrow field, and stay within 10° of it
  past a 1 m step at one spot. With a height every 10 m, they stay within 5° of it beside a bank of
  any height along one fence, and within 1° if two fifths of the field is uneven. They follow terraces
  too. The blocks have room to spare in these tests.
- Which pieces of the obstacles' lines the rows are tried along.
- That the fence, lines and areas rule out no good plot, and that a valid trial doesn't crash.
- The estimated heights: they pass through the spots, keep an even slope even, and, within a grid of
  spots, show a step between two close ones at no more than twice its size.
- The shuffle's fairness, with or without fixed plots, the walking order, and the checks on the trial
  file, such as that no two varieties have one name.
- The heading's list of fixed plots, and that the sheet doesn't change if every request is left out.
- That no character which steers the direction of text gets from a name onto the sheet, or into a
  message.
- That the same file gives the same plan. Two trials' tables are pinned against later changes, and
  so is the whole sheet of the example with no obstacles.
