# Coffee Trial Planting Plan

Fits a randomized complete block trial onto a sloping field. It packs equal plots around the shade
trees, gathers plots of similar height into blocks, and shuffles the varieties in each block. The
result is one scaled SVG with every tree, the staking distances, and tags in walking order.

    stet build
    tmp/main examples/hillside.json --out plan.svg

Without `--out`, it prints the SVG. If the blocks don't fit, it draws nothing and exits with 1. With
`"blocks": 9`, the example gives:

    coffee-trial: could fit 5 blocks of the 9 requested: there's room for 35 plots, and each block needs 6

It exits with 2 for a mistake in the command or the trial, and 3 if the drawing can't be saved.

## The trial file
It's JSON, as in [examples/hillside.json](examples/hillside.json). Lengths are level distances in
meters. Positions are `east` and `north` of any origin, so UTM will do, but degrees won't.

| Name | What it holds |
|-|-|
| `field` | The corners, in order either way around. |
| `spot_heights` | At least three positions with a `height`, not all in one line. They have to [cover the field](#covering-the-field). |
| `shade_trees` | Optional. Positions with the `radius` that plots must keep out of. |
| `spacing` | `in_row` and `between_rows`, each from 0.1 to 100, in whole centimeters. |
| `plot` | Optional. The measured `rows` (2) and `trees_per_row` (5), and the rings of unmeasured trees in the `border` (1). |
| `varieties` | Their names. |
| `blocks` | How many times each variety is planted. |
| `seed` | A whole number. The same file always gives the same plan. |
| `row_bearing` | Optional. Fixes the rows' direction, in degrees clockwise from north. Otherwise they run about as near to the contour as lets the blocks fit. |
| `title` | Optional. Heads the sheet. |

## Covering the field
Blocks and rows go by the heights, so the spot heights have to come near enough to every corner.
- The *surveyed area* is what a string pulled tight around all the spot heights encloses, including
  spots outside the field.
- Its *width* is that of the narrowest straight strip, in any direction, that holds all the spots.
- A corner is *uncovered* if it lies farther from the surveyed area than that area is wide. Both
  lengths are taken to the nearest centimeter, and a corner that's exactly that far is covered.

If any corner is uncovered, the program draws nothing, offers no blocks and exits with 2:

    coffee-trial: the spot heights don't cover the field: add a height at C3, C4

C1 is the first corner in the file, as on the sheet. A height at each corner named covers the field.

The rule has a limit. Heights between and beyond the spots are still estimates, and a hollow that
nobody measured isn't seen.

## In the field
All plots are staked from one baseline. On an ordinary field, the stakes should be within 5 cm of
where they're drawn. A short baseline magnifies the rounding of its pegs, so on a field 20 m wide and
300 m up the slope, the farthest stakes can be 7 cm or more out. At 15 m by 1 km it's 30 cm, which
can put a plot's edge over the fence. On a long, narrow field, check the farthest plots against the
fence.

The dashed line shows the order of the tags. It may cross a bay in the fence when no row is in
sight, and the worker then has to find the way around.

## How far it's checked
**Proved,** of the plan that's handed to the drawing code, for every run that doesn't crash:
- Every variety in the list appears exactly once in every requested block.
- All plots are the size that the trial asks for, and have the requested number of measured trees.
- Each measured tree has exactly one tag. No tag is on a border tree, or in another plot.
- No plot is higher than one in a later block, and no other grouping of the fitted plots has a
  smaller sum of ranges of height. That goes by the estimated heights, which are only tested.
- The test for obstacles never passes a plot that reaches into a shade tree's circle, that any part
  of the fence enters, or that lies outside the field. That's on the plan's centimeter grid. Every
  corner and shade tree is on the grid, but turning and rounding them onto it is only tested.
- If a corner is found to be farther from the surveyed area than that is wide, there's no plan and no
  offer of blocks, and the exit code is 2. Unless another mistake comes first, the refusal holds just
  those corners, once each and in order. Finding the area and the two lengths from the trial's
  positions is only tested, as is the wording.
- A valid trial with no uncovered corner is refused just when the search fits too few plots in every
  direction that it tries, and only then is the exit code 1. The blocks offered are the most that it
  fits. Asking for that many isn't refused, and asking for more never gives a plan. How good the
  search is, and the refusal's wording, are only tested.
- The sheet is drawn from the plan that was made from the trial that was read, and nothing is saved
  or printed without a whole plan, apart from help and messages. Once there's a plan, the exit code
  is 0 just when writing the output succeeded. Nothing is saved until a check has found that `--out`
  and the trial differ. That the check is given those two files is only tested.

Of the sheet itself, it's only proved that writing a length in meters loses no centimeter.

**Checked on every run,** before anything is drawn: each plot passes the test for obstacles, and no
two plots overlap. The packing isn't proved, so a slip in it would stop the program here.

**Only tested:**
- The printed sheet. On generated fields, tests read the SVG back and match each row of the table
  with its plot on the map. They also stake and plant from the printed words alone, and each tree
  has to be within 5 cm of where it's drawn. A long, narrow field is less exact (see above).
- That the surveyed area's width, and each corner's distance from it, are a slow model's, and that a
  survey is accepted once it has a height at each corner named.
- That the search finds as many plots as a slow one that tries strips at every centimeter, and fills
  a bare rectangle at any angle, given 5 cm to spare.
- That the rows follow an even slope's contour, even in a narrow field or past a step in the ground.
- That the test for the fence rejects no good plot, and that a valid trial doesn't crash.
- The estimated heights: they pass through the spots, keep an even slope even, and, within a grid of
  spots, show a step between two close ones at no more than twice its size.
- The shuffle's fairness, the walking order, and the checks on the trial file, such as that no two
  varieties have one name.
- That the same file gives the same plan. Two trials' tables are pinned against later changes.
