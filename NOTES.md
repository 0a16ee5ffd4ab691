# Notes

## Open questions about the spec
- **Which yields, rule 11 or rule 14, when the blocks are a tight fit?** If they don't fit along the
  contour, two directions can be equally far off it. On an even slope, the last digits of the
  arithmetic choose between those, and rule 11 keeps that choice. With a bank added, the rows may take
  the other one. A bank can also move an uneven slope's main contour by a degree or two, which can
  change the direction in which a tight trial first fits. The sheet still says how far off it is.
- **Does rule 14 cover a field that's half bank?** At 20 m across or less, no other contour has most
  of the field. The bank may then turn the rows, unless it's entered as an obstacle.

## Rules that must always hold
1. Every variety appears exactly once in every block.
2. Every plot has the same number of measured trees, inside its own unmeasured border.
3. No plot is interrupted by a shade tree or the field's edge, and no two plots share ground. No
   plot shares ground with an obstacle, even one that would fit inside it or hold it whole.
4. A block's plots are at similar heights: no other grouping of the fitted plots is more level.
5. If my blocks don't fit, I'm told how many do, and asking for that many works.
6. Every measured tree has one tag, and the tags count up from 1 as I walk the rows.
7. If I stake the printed distances, the trees stand where they're drawn, to within 5 cm on an
   ordinary field, and the same file always gives me the same plan.
8. I never get a plan, or an offer of blocks, for a field with an uncovered corner. If there's no
   such corner, the check changes nothing in my answer.
9. Once I add a height at each corner named, my survey isn't refused for this again.
10. No two strips of plots are closer than my alley.
11. A trial on an even slope, with no obstacles, alley or `fixed_plots`, keeps the bearing, the plots
    and the offer that it got before I could enter them, unless it breaks rule 15.
12. Each plot that I ask for has my variety, or I'm told that it couldn't be done.
13. A trial with no plot fixed gets exactly the sheet that it would without `fixed_plots`, even if
    that's because every request was left out.
14. On a slope with a height every 10 m, a bank along any one fence, however high, turns my rows by
    5° at most.
15. No spot height that's over 100 m outside the fence ever shapes my plan.
16. Adding a spot height never gets my survey refused as in one line.
17. No name, a variety's or an obstacle's, changes how the words and numbers around it read, on the
    sheet or in a message.

## Other rules that a user would notice
- A plot's ground reaches half a spacing beyond its outer trees. It may touch the fence, a shade
  tree's circle, an obstacle or the next plot in its strip. With no alley, strips may touch too.
- Each plot has its own border trees, of its own variety.
- Positions are rounded to the centimeter. In judging whether a corner is covered, they're kept to
  0.01 mm, and it's the two lengths that are rounded, with half a centimeter going up. So it is with
  a spot's distance outside the fence.
- A plot's height is that of its center. A step between two close spot heights, as at a wall, isn't
  taken for the slope around them. Beyond the spots, the slope is taken to continue, and is judged
  from more of them the farther out it is.
- Every other mistake in the trial, including spots in one line, is reported before uncovered
  corners. Those come before "could fit", with or without a `row_bearing`. A spot that's too far
  outside the fence comes just before spots in one line, and after the other mistakes.
- Rule 4 means the least sum of the blocks' ranges of height. Plots that suit no block stay empty.
- Rows are straight. They're tried along the field's main contour, every 5° from it, and along and
  square to the 8 longest sides. On flat ground, the longest side comes first.
- A slope is even if all its spot heights are within 1 cm of the plane that fits them best, and
  within what that plane rises in 60 cm.
- The main contour is the median of the contours over the field. Each is judged from the spots within
  5 m, or from as many more of the nearest as it takes to spread about 10 m each way.
- Flat ground suits any contour, so it has no say. The field is flat if its slopes average 0.1% or less.
- Rows are also tried along the 8 longest pieces of the obstacles' lines, but not square to them. A
  piece runs from one position to the next, and counts in full even outside the field. On flat
  ground, the pieces come after the sides.
- A strip is first tried at 40 places within its depth and alley, and then at every centimeter. The
  rows may turn up to 5° farther than they must, where that saves such a tight fit.
- The ends of a stretch where the baseline crosses an obstacle are given to the nearest centimeter.
  A stretch that then has no length counts as touching, and two in one obstacle that meet are one.
  Unless the rows run due east or north, one that's all within 2 cm of a peg counts as touching
  too, since rounding can move an obstacle that far over the fence.
- An obstacle's name is written on it, clear of plots and other obstacles. If there's no such room,
  or the name would hide it, the name goes above or below, between the trees, with a line to it. One
  that's wholly off the map isn't named. The key explains just the shapes that the trial has.
- The map has the rows level and uphill at the top, so a `row_bearing` may be shown reversed.
- Blocks are numbered from the lowest. Plots are numbered by strips from the bottom, left to right.
- The walk follows each row through all its plots, so a plot's tags needn't be consecutive.
- The sheet is as large as it takes for the tags to be legible, and isn't cut into pages.
- A variety's name that doesn't fit in its plot is left to the table. Ethiopic names need a viewer
  with a font for them.
- Names that differ only in case, spacing or invisible characters count as one variety, listed
  twice, and are refused. A refusal quotes a name as it was typed, with direction controls escaped.
- Also refused are unknown names in the file, a fence that crosses or touches itself, and any
  position over 10 km from the first corner. The first corner may be repeated at the end.
- Two positions in a row of a line are the same if they round to the same centimeter.
- Rule 1 outranks a request. If two ask for one variety in one block, the later is left out.
- A plot counts as fixed by hand even if the seed would have given it that variety.
- A request's `plot` is read as `blocks` is, so `2.0`, `2e0` and a number past 64 bits are refused.
- The heading's list wraps only at its commas, and the sheet widens for a name that's too long.
- A blank variety in a request is an unknown one. Naming a plot twice is refused even with the same
  variety, or if the plan has no such plot.
- Requests that were left out are reported before the sheet is written, so even if that fails. A
  trial that gets no plan gets no such lines.

The owner has settled these:
- The rows' direction is chosen first, and level blocks second. Rows may turn off the contour to fit
  the blocks, since the sheet says how far.
- A block needn't be in one piece.
- "Could fit" is the most that the search finds in straight, parallel strips.
- One baseline is enough, even on a long, narrow field. README.md says how close the stakes are.
- The dashed line shows the order of the tags, and may cross a bay even with a row in sight.
- Letters that look alike in two alphabets count as different.
