# Coffee Trial Planting Plan

This program plans a trial of coffee varieties on a hillside, where the soil changes with height.
You describe the field, its heights, its shade trees and your varieties in one file. It draws a
sheet to take into the field: a scaled SVG map with every tree, the distances for staking them out,
and numbered tags in the order that a worker would walk.

## The words that it uses
- A *plot* is a rectangle of trees of one variety. Its inner trees are tagged and *measured*, and
  those in its *border* aren't. All plots are the same size.
- A *block* is a set of plots at similar heights, with one plot for each variety. The varieties are
  shuffled within each block, which makes this a randomized complete block trial.
- A *strip* is a line of plots, end to end along the rows of trees. The plots are fitted in parallel
  strips, around shade trees, drains, paths and bad ground. An *alley* is a gap between two strips.
- The *baseline* is a straight line along the rows, between pegs A and Z on the field's edge, or
  *fence*. You find each plot by measuring along the baseline, and then square to it.
- A *spot height* is a place whose height you've measured, and a *contour* is a level line.

## Drawing a plan
In this folder, build the program with Stet, and run it on the example:

    stet build
    tmp/main examples/hillside.json --out plan.svg

Open plan.svg in a browser. It shows 4 blocks of 6 varieties, with the steps for staking them and a
table of the plots. Without `--out`, the program prints the SVG.

If the blocks don't fit, it draws nothing and says how many would. Try asking for 9:

    sed 's/"blocks": 4/"blocks": 9/' examples/hillside.json > tmp/crowded.json
    tmp/main tmp/crowded.json

It answers:

    coffee-trial: could fit 5 blocks of the 9 requested: there's room for 35 plots, and each block needs 6

The exit code is 0 for a plan, 1 if the blocks don't fit, 2 for a mistake in the command or the
trial, and 3 if the drawing can't be saved.

## The trial file
The file is JSON, and [examples/hillside.json](examples/hillside.json) is a good one to copy.
Lengths are level distances in meters. Positions are `east` and `north` of any origin, so UTM will
do, but degrees won't.

| Name | What it holds |
|-|-|
| `field` | The corners, in order either way around. |
| `spot_heights` | At least three positions with a `height`, not all in one line. They have to [cover the field](#covering-the-field). |
| `shade_trees` | Optional. Positions with the `radius` that plots must keep out of. |
| `obstacles` | Optional. [Lines and areas](#obstacles-and-alleys) that plots must keep out of. |
| `spacing` | `in_row` and `between_rows`, each from 0.1 to 100, in whole centimeters. |
| `alley` | Optional. The least gap between any two strips of plots, from 0 (the default) to 100, in whole centimeters. |
| `plot` | Optional. The measured `rows` (2) and `trees_per_row` (5), and the rings of unmeasured trees in the `border` (1). |
| `varieties` | Their names. |
| `blocks` | How many times each variety is planted. |
| `seed` | A whole number. The same file always gives the same plan. |
| `fixed_plots` | Optional. [Requests](#choosing-a-plots-variety) for a `variety` in a `plot`. |
| `row_bearing` | Optional. Fixes the rows' direction, in degrees clockwise from north. Otherwise they run about as near to the contour as lets the blocks fit. |
| `title` | Optional. Heads the sheet. |

Invisible characters that steer the direction of text, such as U+202E, are left out of the names of
varieties and obstacles, so that no name changes how the words around it read.

## Obstacles and alleys
[examples/obstacles.json](examples/obstacles.json) is the same hillside with four obstacles and an
alley. They're written like this:

    "obstacles": [
      {"name": "Drain", "line": [{"east": 47, "north": 72}, {"east": 44, "north": 30}], "width": 1.5},
      {"name": "Rock", "area": [{"east": 66, "north": 6}, {"east": 72, "north": 7}, {"east": 69, "north": 11}]}
    ],
    "alley": 1,

Each obstacle has a `name`, which can't be blank but may repeat, and one of two shapes.
- A `line` has at least two positions, with no two in a row the same. It takes all the ground within
  half its `width`, so its ends and bends are round. The width is from 0.1 to 100, in whole
  centimeters.
- An `area` has no width, and takes all the ground inside it. Like the field, it needs at least
  three corners, and its sides can't cross or touch.

Obstacles may overlap anything, or lie outside the field, up to 10 km from its first corner. They
need no spot heights, and excuse no uncovered corner. A faulty one exits with 2:

    coffee-trial: item 2 of obstacles is a line, so it needs a width

A plot may touch an obstacle, but shares no ground with it, border included. No alley is left
between a strip's own plots, or beside the fence or an obstacle, and an obstacle may lie in one.
Without `row_bearing`, rows are also tried along the 8 longest straight pieces of the lines, to
follow a terrace. Nearness to the contour still decides.

A block may lie on both sides of an obstacle. The dashed line from tag to tag may cross one.

The map draws and names the obstacles, as far as its edge. The names keep clear of the tags, going
by an estimate of the letters' widths. The baseline is steered away from areas and from shade trees'
trunks, but not from lines. The staking steps say where it crosses an obstacle, measured from A:

    The baseline crosses Drain from 43.49 m to 45.13 m.

## Choosing a plot's variety
Draw the plan once to see the plots' numbers, and then list the ones that you want to choose.
[examples/field_day.json](examples/field_day.json) puts two varieties beside a footpath:

    "fixed_plots": [{"plot": 2, "variety": "Geisha"}, {"plot": 1, "variety": "Wush Wush"}]

`plot` is the number on the sheet, so 2 is P2. A name matches one in `varieties` regardless of case,
spacing or invisible characters, and is printed as `varieties` spells it. For whoever analyzes the
trial, the sheet's heading lists the fixed plots:

    Fixed by hand: Wush Wush in P1, Geisha in P2.

The other plots are still shuffled fairly by the seed, and a block with no fixed plot doesn't
change. Every plot keeps its place, number, block and tags. If you later change the field, the
blocks or anything else that moves the plots, look at their numbers again.

Requests are taken in the file's order. Several may name one variety, but it still appears just once
in each block. A request that can't be met is left out, with a line on standard error. The plan is
still drawn, with exit code 0.

    coffee-trial: couldn't put Geisha in P7: the plan has 6 plots
    coffee-trial: couldn't put Geisha in P3: it's already fixed in P2, which is in the same block

A plot that isn't a whole number from 1 up exits with 2 and draws nothing. So does an unknown
variety, or a plot that an earlier request named:

    coffee-trial: item 2 of fixed_plots asks for "Dessu", which isn't in varieties

## Covering the field
Blocks and rows go by the heights, so the spot heights have to come near enough to every corner.
- The *surveyed area* is what a string pulled tight around all the spot heights encloses, including
  spots outside the field.
- Its *width* is that of the narrowest straight band, in any direction, that holds all the spots.
  They're *in one line* only if that, to the nearest centimeter, is under 50 cm.
- A corner is *uncovered* if it lies farther from the surveyed area than that area is wide. Both
  lengths are taken to the nearest centimeter, and a corner that's exactly that far is covered.

If any corner is uncovered, the program draws nothing, offers no blocks and exits with 2:

    coffee-trial: the spot heights don't cover the field: add a height at C3, C4

C1 is the first corner in the file, as on the sheet. A height at each corner named covers the field.

A spot height may be up to 100 m outside the fence, to the nearest centimeter. The first that's
farther is refused in the same way, before any uncovered corner:

    coffee-trial: item 26 of spot_heights is more than 100 m outside the fence

These rules have limits. Heights between and beyond the spots are still estimates, and a hollow that
nobody measured isn't seen. Within a grid of spots, a step between two close ones can show at up to
twice its size. Heights are taken as typed. A mistyped or noisy one, or one on other ground within
100 m, can turn the rows and spoil the blocks. Very dense surveys are slow and crowd the map.

## The rows' direction
The *main contour* is the one that most of the field shares, however steep the rest is. It's judged
over about 10 m, and not step by step, so the rows follow terraces. Ground under an obstacle doesn't
count. The sheet says how far the rows are off the main contour. On an even slope, a step of 1 m at
one place, as at a boulder, can still turn them by up to 10°.

Where the blocks fit along the contour, and the field is at least 30 m across, with a height every
10 m, a bank along one fence turns the rows by 5° at most. On a narrower field, enter a bank as an
obstacle.

Where no contour is shared by most of the field, as on a spur, rows "along the contour" may still
fall. Check the map, or set `row_bearing`.

If the blocks don't fit along the main contour, the rows turn until they do. Even a small change in
the heights can then turn them another way, so set `row_bearing` to hold a tight plan's direction.
Turning the field rounds its corners, so plots that just fill a rectangle can need 5 cm to spare.

## In the field
All plots are staked from one baseline. On an ordinary field, the stakes should be within 5 cm of
where they're drawn. A short baseline magnifies the rounding of its pegs, so on a field 20 m wide
and 300 m up the slope, the farthest stakes can be 7 cm or more out. At 15 m by 1 km it's 30 cm,
which can put a plot's edge over the fence. On a long, narrow field, check the farthest plots
against the fence.

The dashed line shows the order of the tags. It may cross a bay in the fence, even with a row in
sight, and the worker then has to find the way around.

When the sheet says that there's room for more plots, it counts only the layout that's drawn.

## What is proved, and what is only tested
`stet prove` checks the proofs, which hold for every trial. `stet test --scripts` runs the tests,
which try chosen and generated trials. The proofs start from the trial as it was read, and cover
every run that doesn't crash.

**These things are proved:**
- Every variety appears exactly once in every block.
- Every plot has the size and the number of measured trees that you ask for. Each measured tree has
  exactly one tag, and no other tree has any.
- No plot is higher than one in a later block, and no other grouping of the fitted plots has a
  smaller sum of the blocks' ranges of height. The estimated heights themselves are only tested.
- Each plot that you ask for has your variety, unless there's no such plot or its block already has
  that variety fixed. Fixing moves no plot, and changes no block that has none fixed.
- A survey gets no plan and no offer once a distant spot, spots in one line or an uncovered corner
  has been found. Finding them is only tested.
- A trial with no mistake is refused just when the search fits too few plots. Asking for the blocks
  that it offers isn't refused, and asking for more never gives a plan. How good the search is, and
  which direction it prefers, are only tested.
- No sheet is written without a whole plan, or before the check against overwriting the trial has
  passed. Once there's a plan, the exit code is 0 just when writing succeeded. That the right files
  are compared and written is only tested.

**Some rules are checked on every run,** since the fitting of the plots isn't proved. The program
stops before it draws anything if two plots overlap, if two strips are closer than the alley, or if
a plot crosses the fence, a shade tree's circle or an obstacle. That check is proved to miss no such
plot. It works on positions that were turned to the rows and rounded, which moves each by less than
a centimeter, and that step is only tested.

**Everything else is only tested.** That includes reading the file, matching and cleaning names,
the rows' direction, the shuffle's fairness, the walking order, the messages and the sheet itself.
So is that a valid trial doesn't crash, and that the same file always gives the same plan. The tests
compare the search and the checks on the survey with slow, plain models. They also plant generated
fields from the sheet's printed words alone, and expect each tree within 5 cm of where it's drawn.
