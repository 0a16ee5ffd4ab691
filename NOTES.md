# Notes

## Open questions about the spec
- **Should a survey that doesn't cover the field be refused?** It's accepted, with no warning,
  unless its spots are within about 25 cm of one line. Three spots along the lower fence, at 1750 to
  1752 m and 70 cm out of line, put the top plots at 1876 m. Refusing would also turn away a true,
  even slope that was surveyed in one corner.
- **Which matters more, level blocks or rows on the contour?** The direction is chosen first, by
  whether the blocks fit. One that's a hair farther off may hold more plots, and so give more level
  blocks, but isn't tried.
- **What counts as an obstacle?** The spec's inputs name only shade trees. An obstacle is taken to
  be a shade tree's circle, or the field's edge. A boulder can be listed as a shade tree.
- **Which way do rows run?** The spec doesn't say. They follow the contour if the blocks fit that
  way, and otherwise turn about as little as they must. The plan says how far they turned.
- **Does a block have to be in one piece?** The spec groups by height alone, so a block's plots
  needn't touch.
- **Is "how many it could fit" the true maximum?** It's the most that the program's search finds,
  with plots in straight, parallel strips. A free arrangement might hold more.
- **How close must a stake be?** The spec gives no tolerance. Corners and pegs are rounded to the
  centimeter, and a short baseline magnifies that by up to 2 cm × offset ÷ baseline. So on a field
  20 m wide and 300 m up the slope, the farthest stakes can be 7 cm or more from where they're
  drawn. At 15 m by 1 km it's 30 cm, which can put a plot's edge over the fence. A slip of the tape
  is magnified as much, so the cure would be a second baseline, and not more digits.
- **Must the dashed line stay in the field?** The order of the tags goes around a bay in the fence
  while another row is in sight. When none is, the line is drawn straight across the bay, and the
  worker has to find the way around.

## Rules that must always hold
1. Every variety appears exactly once in every block.
2. Every plot has the same number of measured trees, inside its own unmeasured border.
3. No plot is interrupted by a shade tree or the field's edge, and no two plots share ground.
4. A block's plots are at similar heights: no other grouping of the fitted plots is more level.
5. If my blocks don't fit, I'm told how many do, and asking for that many works.
6. Every measured tree has one tag, and the tags count up from 1 as I walk the rows.
7. If I stake the printed distances, the trees stand where they're drawn, and the same file always
   gives me the same plan.

## Other rules that a user would notice
- A plot's ground reaches half a spacing beyond its outer trees. It may touch the fence, a shade
  tree's circle or the next plot. There are no alleys.
- Each plot has its own border trees, of its own variety.
- Positions are rounded to the centimeter.
- A plot's height is that of its center. A step between two close spot heights, as at a wall, isn't
  taken for the slope around them. Beyond the spots, the slope is taken to continue, and is judged
  from more of them the farther out it is. So the spots should cover the field.
- Rule 4 means the least sum of the blocks' ranges of height. Plots that suit no block stay empty.
- Rows are straight. They're tried along the field's main contour, every 5° from it, and along and
  square to the 8 longest sides. On flat ground, the longest side comes first. A small steep
  patch, such as a boulder, has little say in the main contour.
- A strip is first tried at 40 places within its depth, and then at every centimeter. The rows may
  turn up to 5° farther than they must, where that saves such a tight fit.
- The map has the rows level and uphill at the top, so a `row_bearing` may be shown reversed.
- Blocks are numbered from the lowest. Plots are numbered by strips from the bottom, left to right.
- The walk follows each row through all its plots, so a plot's tags needn't be consecutive.
- The sheet is as large as it takes for the tags to be legible, and isn't cut into pages.
- A variety's name that doesn't fit in its plot is left to the table. Ethiopic names need a viewer
  with a font for them.
- Names that differ only in case, spacing or invisible characters count as one variety, listed
  twice, and are refused. Letters that look alike in two alphabets count as different.
- Also refused are unknown names in the file, a fence that crosses or touches itself, and any
  position over 10 km from the first corner. The first corner may be repeated at the end.
