# Notes

## Open questions about the spec
- **What counts as an obstacle?** The spec's inputs name only shade trees. An obstacle is taken to
  be a shade tree's circle, or the field's edge. A boulder can be listed as a shade tree.
- **Which way do rows run?** The spec doesn't say. They follow the contour if the blocks fit that
  way, and otherwise turn as little as they must. The plan says how far they turned.
- **Does a block have to be in one piece?** The spec groups by height alone, so a block's plots
  needn't touch.
- **Is "how many it could fit" the true maximum?** It's the most that the program's search finds,
  with plots in straight, parallel strips. A free arrangement might hold more.

## Rules that must always hold
1. Every variety appears exactly once in every block.
2. Every plot has the same number of measured trees, inside its own unmeasured border.
3. No plot is interrupted by a shade tree or the field's edge, and no two plots share ground.
4. A block's plots are at similar heights: no other grouping of the fitted plots is more level.
5. If my blocks don't fit, I'm told how many do, and asking for that many works.
6. Every measured tree has one tag, and the tags count up from 1 as I walk the rows.
7. If I stake the printed distances, the trees stand where they're drawn, and the same file always
   gives me the same plan.
