# Coffee Trial Planting Plan

Fits a randomized complete block trial onto a sloping field. It packs equal plots around the shade
trees, gathers plots of similar height into blocks, and shuffles the varieties in each block. The
result is one scaled SVG with every tree, the staking distances, and tags in walking order.

    stet build
    tmp/main examples/hillside.json --out plan.svg

Without `--out`, it prints the SVG. If the blocks don't fit, it draws nothing and exits with 1. With
`"blocks": 9`, the example gives:

    coffee-trial: could fit 5 blocks of the 9 requested: there's room for 35 plots, and each block needs 6

It exits with 2 for a mistake in the command or the trial, and 3 if the drawing can't be saved.

## The trial file
It's JSON, as in [examples/hillside.json](examples/hillside.json). Lengths are level distances in
meters. Positions are `east` and `north` of any origin, so UTM will do, but degrees won't.

| Name | What it holds |
|-|-|
| `field` | The corners, in order either way around. |
| `spot_heights` | At least three positions with a `height`, not all in one line. |
| `shade_trees` | Optional. Positions with the `radius` that plots must keep out of. |
| `spacing` | `in_row` and `between_rows`, each from 0.1 to 100, in whole centimeters. |
| `plot` | Optional. The measured `rows` (2) and `trees_per_row` (5), and the rings of unmeasured trees in the `border` (1). |
| `varieties` | Their names. |
| `blocks` | How many times each variety is planted. |
| `seed` | A whole number. The same file always gives the same plan. |
| `row_bearing` | Optional. Fixes the rows' direction, in degrees clockwise from north. Otherwise they run as near to the contour as lets the blocks fit. |
| `title` | Optional. Heads the sheet. |

## How far it's checked
**Proved,** of the plan that's handed to the drawing code:
- Every variety appears exactly once in every requested block.
- Every plot gets the requested number of tags. That each is on a different tree, inside the border,
  is only tested.
- The test for shade never passes a plot that reaches into a shade tree's circle, on the plan's
  centimeter grid. Turning the survey onto that grid is only tested.
- The drawing is saved or printed only after a whole plan was made.

**Checked on every run,** before anything is drawn: each plot passes the tests for shade and for the
fence, and no two plots overlap.

**Only tested:** the test for the fence, the estimated heights, that the blocks are as level as the
fitted plots allow, that the shuffle is fair, that the number of blocks offered does fit, the
walking order, the staking distances, and the drawing itself.
