# Notes

## Rules that must always hold
1. Every variety appears exactly once in every block, whatever I ask for in `fixed_plots`.
2. Every plot has the same number of measured trees, inside its own unmeasured border.
3. No plot is interrupted by a shade tree or the field's edge, and no two plots share ground. No
   plot shares ground with an obstacle, even one that would fit inside it or hold it whole. No two
   strips of plots are closer than my alley.
4. A block's plots are at similar heights: no other grouping of the fitted plots has a smaller sum
   of the blocks' ranges of height.
5. If my blocks don't fit, I'm told how many do, and asking for that many works.
6. Every measured tree has one tag, and the tags count up from 1 as I walk the rows.
7. If I stake the printed distances, the trees stand where they're drawn, to within 5 cm on an
   ordinary field, and the same file always gives me the same plan.
8. I never get a plan, or an offer of blocks, for a field with an uncovered corner. Once I add a
   height at each corner named, my survey isn't refused for this again.
9. No spot height that's over 100 m outside the fence ever shapes my plan.
10. Adding a spot height never gets my survey refused as in one line.
11. Each plot that I ask for has my variety, or I'm told that it couldn't be done. If every request
    is left out, I get exactly the sheet that I would without `fixed_plots`.
12. Where my blocks fit along the contour, and my field is at least 30 m across, with a height every
    10 m, a bank along any one fence, however high, turns my rows by 5° at most.
13. No name, a variety's or an obstacle's, changes how the words and numbers around it read, on the
    sheet or in a message.

## Other rules that a user would notice

### Reading the trial
- Only the first mistake is reported, with or without a `row_bearing`, in this order:
  1. the command, a file that can't be read, and then an `--out` that would overwrite the trial
  2. the JSON itself, such as an unknown key, a blank name or a number out of range
  3. a field with too few corners
  4. a corner, then a spot height, then a shade tree that's over 10 km from the first corner
  5. a fence that crosses or touches itself
  6. each obstacle in turn: a position over 10 km away, and then its shape
  7. no varieties, or one that's listed twice
  8. each request in turn: its variety, and then its plot
  9. a spot too far outside the fence, then spots in one line, and then uncovered corners
  10. blocks that don't fit
- An outline's first corner may be repeated at the end.
- Positions are rounded to the centimeter, and two in a row of a line are the same if they round
  alike. In the checks on the survey, positions are kept to 0.01 mm, and it's the lengths that are
  rounded, with half a centimeter going up.
- Names that differ only in case, spacing or invisible characters count as one variety, listed
  twice. Letters that look alike in two alphabets count as different. A refusal quotes a name as it
  was typed, with direction controls escaped.

### Heights and the rows' direction
- A plot's height is that of its center. A step between two close spot heights, as at a wall, isn't
  taken for the slope around them. Beyond the spots, the slope is taken to continue, and is judged
  from more of them the farther out it is.
- A slope is even if all its spot heights are within 1 cm of the plane that fits them best, and
  within what that plane rises in 60 cm. Its main contour is that of its mean slope.
- On uneven ground, the main contour is the median of the contours over the field. Each is judged
  from the spots within 5 m, or from as many more of the nearest as it takes to spread about 10 m
  each way.
- Flat ground suits any contour, so it has no say. The field is flat if its slopes average 0.1% or
  less.
- Rows are straight. They're tried along the main contour, every 5° from it, and along and square to
  the 8 longest sides. On flat ground, the longest side comes first, and the pieces of the
  obstacles' lines come after the sides. A piece runs from one position to the next, and counts in
  full even outside the field. Rows aren't tried square to it.
- The rows' direction is chosen first, and level blocks second.

### Plots and blocks
- A plot's ground reaches half a spacing beyond its outer trees. It may touch the fence, a shade
  tree's circle or the next plot in its strip. With no alley, strips may touch too.
- A strip is first tried at 40 places within its depth and alley, and then at every centimeter. The
  rows may turn up to 5° farther than they must, where that saves such a tight fit.
- "Could fit" is the most that the search finds in straight, parallel strips.
- A block needn't be in one piece, and plots that suit no block stay empty.
- Blocks are numbered from the lowest. Plots are numbered by strips from the bottom, left to right.

### Requests
- A plot counts as fixed by hand even if the seed would have given it that variety.
- A request's `plot` is read as `blocks` is, so `2.0`, `2e0` and a number past 64 bits are refused.
- A blank variety in a request is an unknown one. Naming a plot twice is refused even with the same
  variety, or if the plan has no such plot.
- Requests that were left out are reported before the sheet is written, so even if that fails. A
  trial that gets no plan gets no such lines.

### The sheet
- The sheet is as large as it takes for the tags to be legible, and isn't cut into pages.
- The map has the rows level and uphill at the top, so a `row_bearing` may be shown reversed.
- The walk follows each row through all its plots, so a plot's tags needn't be consecutive.
- A variety's name that doesn't fit in its plot is left to the table. Ethiopic names need a viewer
  with a font for them.
- The heading's list of fixed plots wraps only at its commas, and the sheet widens for a name that's
  too long.
- An obstacle's name is written on it, clear of plots and other obstacles. If there's no such room,
  or the name would hide it, the name goes above or below, between the trees, with a line to it. One
  that's wholly off the map isn't named. The key explains just the shapes that the trial has.
- The ends of a stretch where the baseline crosses an obstacle are given to the nearest centimeter.
  A stretch that then has no length counts as touching, and two in one obstacle that meet are one.
  Unless the rows run due east or north, one that's all within 2 cm of a peg counts as touching
  too, since rounding can move an obstacle that far over the fence.
