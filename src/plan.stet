// Puts the steps together, from a trial to the plan that's drawn.
import ./blocks { Plot, Site }
import ./checks
import ./fixing { Unmet }
import ./frame { Frame }
import ./geometry { Point }
import ./ground { Ground, Rect }
import ./layout { Layout }
import ./mistakes { Mistake }
import ./planting { Pattern }
import ./staking { Baseline }
import ./terrain { Terrain }
import ./trial { BlockCount, Trial }
import ./walk { Tag }

pub data Plan {
  trial: Trial,
  terrain: Terrain,
  frame: Frame,
  ground: Ground,
  pattern: Pattern,
  plots: List<Plot>,  // A plot's number is its position, plus 1.
  unmet: List<Unmet>,
  tags: List<Tag>,
  baseline: Baseline,
  spare_plots: Int,
  degrees_off_contour: F64?,
}

pub fn make(trial: Trial) -> Plan {
  // A faulty survey gets no plan and no offer of blocks. The refusal is for a distant spot, or else
  // for spots in one line, or else has all the uncovered corners.
  claim if checks.first_distant_spot(trial) is some(item) {
    fails Mistake.distant_spot(named) and named == item
  }

  claim if checks.first_distant_spot(trial) is none and trial.terrain() is none {
    fails Mistake.spots_in_line
  }

  claim if checks.first_distant_spot(trial) is none
      and trial.terrain() is not none
      and not checks.uncovered_corners(trial).is_empty() {
    fails Mistake.uncovered(named) and named == checks.uncovered_corners(trial)
  }

  // Any other trial is refused just when the search can't fit its plots, and the refusal says how
  // many it can.
  claim if checks.first_distant_spot(trial) is none
      and trial.terrain() is some(terrain)
      and checks.uncovered_corners(trial).is_empty()
      and layout.capacity(trial, terrain) returns most {
    fails == (most < trial.blocks * trial.varieties.size)
      and if fails { fails layout.TooSmall(room) and room.is_true_of(trial, most) }
  }

  // The sheet takes its names from the plan's copy of the trial.
  claim if succeeds { identical(result.trial, trial) }

  // Every variety appears exactly once in every block.
  claim if succeeds {
    blocks.is_complete(result.plots, trial.blocks, trial.varieties.size)
  }

  // Each request is met, or else is listed as unmet, for a reason that's true.
  claim if succeeds {
    every request in trial.fixed_plots {
      fixing.is_met(request, result.plots, trial.varieties)
        or any left_out in result.unmet { left_out.request == request }
    }
  }

  claim if succeeds {
    every left_out in result.unmet { left_out.is_true_of(result.plots, trial.varieties) }
  }

  // A plot's height is the terrain's at its center, and no plot is above one in a later block.
  claim if succeeds {
    trial.terrain() is some(terrain) and identical(result.terrain, terrain)
  }

  claim if succeeds {
    every plot in result.plots {
      plot.site == site_at(plot.site.rect, result.frame, result.terrain)
    }
  }

  claim if succeeds {
    every low in result.plots {
      every high in result.plots {
        if low.block < high.block { low.site.height <= high.site.height }
      }
    }
  }

  // The plots are among those that were fitted, and no other grouping of those is more level.
  claim if succeeds and layout.fit(trial, result.terrain) returns fitted {
    is_most_level(result.plots, sites_of(fitted, result.terrain), trial)
  }

  // Every plot is of one size, with one spacing of ground for each tree, border included.
  claim if succeeds {
    every plot in result.plots { has_size_for(trial, plot.site.rect) }
  }

  // Every plot has the number of measured trees that was asked for.
  claim if succeeds {
    every plot in 0..result.plots.size {
      result.tags.count(tag => tag.plot == plot) == trial.plot.rows * trial.plot.trees_per_row
    }
  }

  // A tag is on one of its own plot's measured trees, each of those has a tag, and no tree has two.
  claim if succeeds { result.pattern == Pattern.for_trial(trial) }
  claim if succeeds {
    every tag: Tag { result.tags.has(tag) == result.is_measured(tag) }
  }

  claim if succeeds { result.tags.all_distinct(tag => tag.at) }

  // No tag is on a border tree's ground, or on another plot's.
  claim if succeeds {
    every tag in result.tags {
      every at, plot in result.plots {
        if at == tag.plot {
          is_inside_border(trial, plot.site.rect, tag.at)
        } else {
          not plot.site.rect.covers(tag.at.x, tag.at.y)
        }
      }
    }
  }

  // The plan's ground is the trial's own field, shade trees and obstacles.
  claim if succeeds { result.ground == result.frame.ground(trial) }

  // No plot is interrupted, no two overlap, and strips have the alley between them. These hold
  // because `check_ground` runs on each call.
  claim if succeeds {
    every plot in result.plots { result.ground.leaves_whole(plot.site.rect) }
  }

  claim if succeeds { are_apart(result.plots) }
  claim if succeeds { leave_alleys(result.plots, trial.alley.units) }

  terrain = checks.check_survey(trial)
  fitted = layout.fit(trial, terrain)
  sites = sites_of(fitted, terrain)
  spec all_sites = sites
  groups = blocks.gather(sites, trial.blocks, trial.varieties.size)
  var plots = blocks.randomize(groups, trial.varieties.size, trial.seed)
  plots.sort_by(plot => (plot.site.rect.bottom, plot.site.rect.left))
  unmet = fixing.fix_plots(edit plots, trial.fixed_plots, trial.varieties)
  check_ground(plots, fitted.ground, trial.alley.units)

  // Naming this fact saves the prover a long search.
  prove every plot in plots { all_sites.has(plot.site) }
  proof blocks.keeps_range(plots, groups, trial.blocks)

  pattern = Pattern.for_trial(trial)
  rects = plots.map(plot => plot.site.rect)
  tags = walk.tag_trees(rects, pattern, fitted.ground.fence)

  // A tag is strictly inside its plot, and plots are apart, so tags on one tree are of one plot.
  prove every tag in tags { rects[tag.plot].surrounds(tag.at.x, tag.at.y) }
  prove every a in tags {
    every b in tags {
      if a.at == b.at { a.plot == b.plot }
    }
  }

  Plan {
    trial,
    terrain,
    frame: fitted.frame,
    ground: fitted.ground,
    pattern,
    plots,
    unmet,
    tags,
    baseline: staking.choose_baseline(fitted.ground, rects),
    spare_plots: fitted.plots.size - rects.size,
    degrees_off_contour: fitted.degrees_off_contour,
  }
}

// After a refusal, asking for the blocks that were offered, or fewer, isn't refused. Asking for
// more never gives a plan. That the second call doesn't panic is only tested.
pub proof fn offer_is_kept(trial: Trial, terrain: Terrain, blocks: BlockCount) {
  spec again = Trial { ..trial, blocks }

  require trial.field.size >= 3, trial.terrain() is some(found) and identical(found, terrain)
  require layout.capacity(trial, terrain) returns _ and layout.capacity(again, terrain) returns _

  claim if make(trial) fails layout.TooSmall(room) and make(again) fails _ { blocks > room.blocks }
  claim if make(trial) fails layout.TooSmall(room) and make(again) returns _ {
    blocks <= room.blocks
  }

  // Both calls search the same directions, and so find the same capacity.
  layout.capacity_ignores_blocks(trial, terrain, blocks)
  if make(trial) fails layout.TooSmall(room) {
    varieties = trial.varieties.size
    if blocks <= room.blocks {
      mul_monotonic(blocks, room.blocks, varieties)
    } else {
      mul_monotonic(room.blocks + 1, blocks, varieties)
    }
  }
}

fn sites_of(fitted: Layout, terrain: Terrain) -> List<Site> {
  claim result.size == fitted.plots.size
  claim every at, site in result {
    site.rect == fitted.plots[at] and site == site_at(site.rect, fitted.frame, terrain)
  }

  fitted.plots.map(rect => site_at(rect, fitted.frame, terrain))
}

fn site_at(rect: Rect, frame: Frame, terrain: Terrain) -> Site {
  Site { rect, height: geometry.centimeters(terrain.height_at(frame.to_survey(rect.center()))) }
}

spec fn is_most_level(plots: [Plot], sites: [Site], trial: Trial) -> Bool {
  (every plot in plots { sites.has(plot.site) }) and every rival: List<Plot> {
    if blocks.is_grouping(rival, sites, trial.blocks, trial.varieties.size) {
      blocks.total_range(plots, trial.blocks) <= blocks.total_range(rival, trial.blocks)
    }
  }
}

spec fn has_size_for(trial: Trial, rect: Rect) -> Bool {
  (plot, spacing) = (trial.plot, trial.spacing)
  rect.right - rect.left == (plot.trees_per_row + 2 * plot.border) * spacing.in_row.units
    and rect.top - rect.bottom == (plot.rows + 2 * plot.border) * spacing.between_rows.units
}

spec fn Plan.is_measured(self, tag: Tag) -> Bool {
  0 <= tag.plot < @plots.size and @pattern.is_measured_tree(@plots[tag.plot].site.rect, tag.at)
}

spec fn is_inside_border(trial: Trial, rect: Rect, tree: Point) -> Bool {
  width = trial.plot.border * trial.spacing.in_row.units
  depth = trial.plot.border * trial.spacing.between_rows.units
  rect.left + width < tree.x < rect.right - width
    and rect.bottom + depth < tree.y < rect.top - depth
}

spec fn are_apart(plots: [Plot]) -> Bool {
  every later in 0..plots.size {
    every earlier in 0..later {
      plots[earlier].site.rect.top <= plots[later].site.rect.bottom
        or plots[earlier].site.rect.right <= plots[later].site.rect.left
    }
  }
}

// Any two plots are in one strip, or have the alley between their strips.
spec fn leave_alleys(plots: [Plot], alley: Int) -> Bool {
  every later in 0..plots.size {
    every earlier in 0..later {
      plots[earlier].site.rect.bottom == plots[later].site.rect.bottom
        or plots[later].site.rect.bottom - plots[earlier].site.rect.top >= alley
    }
  }
}

// The packing proposes plots by its own arithmetic, and this decides. It takes the plots in strips
// from the bottom, each from the left.
fn check_ground(plots: [Plot], ground: Ground, alley: Size) {
  proved require ground.is_closed()
  claim every plot in plots { ground.leaves_whole(plot.site.rect) }
  claim are_apart(plots) and leave_alleys(plots, alley)

  for at, plot in plots {
    invariant every earlier in 0..at - 1 {
      comes_before(plots[earlier].site.rect, plots[at - 1].site.rect, alley)
    }

    rect = plot.site.rect
    if not ground.is_clear(rect) { panic("a fitted plot is interrupted") }
    if at > 0 and not comes_before(plots[at - 1].site.rect, rect, alley) {
      panic("fitted plots are too close")
    }
  }
}

fn comes_before(first: Rect, second: Rect, alley: Size) -> Bool {
  is_same_strip = first.bottom == second.bottom and first.top == second.top
  second.left < second.right
    and second.bottom < second.top
    and (first.top + alley <= second.bottom or (is_same_strip and first.right <= second.left))
}
