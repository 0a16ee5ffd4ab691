// Writes each obstacle's name on the map, where it covers no tag.
import ./ground { Rect }
import ./labels { PaperRect, around }
import ./obstacle { Shape }
import ./plan { Plan }
import ./spans { Span }
import ./svg { Canvas, Place, place }
import ./view { View, border_tree_radius, label_room }

const name_size = 2.6
const padding = 0.3          // around a label
const small_obstacle = 14.0  // A label would hide one that's less than this from corner to corner.
const long_slice = 60.0      // This has room for a label on each side of its middle.
const anchors_tried = 200

// `rect` is the room that the text takes, and `anchor` is a place on the obstacle.
pub data Label { text: Text, size: F64, rect: PaperRect, anchor: Place }

// A name goes on its obstacle, where that's in the open. Otherwise it moves up or down to a gap
// between the trees. Where there's none, it may cover anything but a tag.
pub fn arrange(plan: Plan, view: View) -> List<Label> {
  if plan.ground.obstacles.is_empty() { return [] }

  plots = labels.plots(plan, view)
  tags = plan.tags.map(tag => around(view.at(tag.at), place(view.tag_radius, view.tag_radius)))
  contents = tags + border_trees(plan, view) + plots.flat_map(lettering)
  var taken = labels.landmarks(plan, view) + [baseline(plan, view)], placed = List<Label>()
  for at, obstacle in plan.ground.obstacles {
    slices = slices_of(obstacle.shape, view)
    if slices.is_empty() { continue }  // It's wholly off the map.
    extent = extent_of(slices)
    if extent.size.length() < small_obstacle { taken.push(extent) }

    tries =
      anchors_on(slices, extent.center()).map(anchor => Label.centered(obstacle.name, anchor, view))
    in_the_open = tries.first_where(label => {
      label.rect.is_clear_of(taken)
        and label.rect.is_clear_of(plots)
        and not label.is_on_another(at, plan, view)
    })

    label = in_the_open
      else tries[0].slid_past([taken[..], contents[..]], view)
      else tries[0].slid_past([tags[..]], view)
      else panic("the map's margin has no tags")
    taken.push(label.rect)
    placed.push(label)
  }

  placed
}

fn border_trees(plan: Plan, view: View) -> List<PaperRect> {
  trees = plan.plots.flat_map(plot => plan.pattern.border_trees(plot.site.rect))
  trees.map(tree => around(view.at(tree), place(border_tree_radius, border_tree_radius)))
}

// A plot has its label along the top, and its stake's distances along the bottom.
fn lettering(plot: PaperRect) -> List<PaperRect> {
  [0.0, plot.size.y - label_room].map(down => {
    PaperRect { corner: plot.corner + place(0.0, down), size: place(plot.size.x, label_room) }
  })
}

fn baseline(plan: Plan, view: View) -> PaperRect {
  PaperRect {
    corner: view.at(plan.baseline.start.at),
    size: place(view.length(plan.baseline.length()), 0.0),
  }
}

// Cuts the map into level bands of about a millimeter, and returns what the obstacle takes of them.
fn slices_of(shape: Shape, view: View) -> List<PaperRect> {
  shown = view.under(place(0.0, 0.0), view.size())
  band = view.scale.ceil_div(10)
  var slices = List<PaperRect>()
  for index in 0..(shown.top - shown.bottom).ceil_div(band) {
    bottom = shown.bottom + index * band
    top = min(bottom + band, shown.top)
    for stretch in spans.joined(spans.blocked_by_obstacle(shape, bottom, top)) {
      seen = stretch.shared_with(Span { left: shown.left, right: shown.right }) else continue
      rect = Rect { left: seen.left, bottom, right: seen.right, top }
      slices.push(PaperRect { corner: view.top_left(rect), size: view.size_of(rect) })
    }
  }

  slices
}

// Returns the smallest rectangle that holds them all.
fn extent_of(slices: [PaperRect]) -> PaperRect {
  var low = slices[0].corner, high = low
  for slice in slices {
    low = low.min(slice.corner)
    high = high.max(slice.corner + slice.size)
  }

  PaperRect { corner: low, size: high - low }
}

// Returns places on the obstacle, with those nearest to its middle first.
fn anchors_on(slices: [PaperRect], middle: Place) -> List<Place> {
  var anchors = slices.map(slice => slice.center())
  for slice in slices.filter(slice => slice.size.x > long_slice) {
    for shift in [-0.25, 0.25] {
      anchors.push(slice.center() + place(shift * slice.size.x, 0.0))
    }
  }

  anchors.sort_by(anchor => (anchor - middle).length())
  anchors.truncate(anchors_tried)
  anchors
}

// A name where two obstacles meet could be taken for either.
fn Label.is_on_another(self, own: Int, plan: Plan, view: View) -> Bool {
  under = view.under(@rect.corner, @rect.size)
  for at, obstacle in plan.ground.obstacles {
    if at != own and ground.takes_ground(obstacle.shape, under) { return true }
  }

  false
}

// At the map's edge a name moves inward, and one that's longer than the map shrinks.
fn Label.centered(text: Str, anchor: Place, view: View) -> Label {
  map = view.size()
  size = min(name_size, (map.x - 4.0 * padding) / svg.text_width(text, 1.0))
  reach = place(svg.text_width(text, size) / 2.0 + padding, size / 2.0 + padding)
  Label { text, size, rect: around(anchor.max(reach).min(map - reach), reach), anchor }
}

// Moves the name up or down by the least that clears these. Returns none if that's off the map.
fn Label.slid_past(self, groups: [[PaperRect]], view: View) -> Label? {
  (corner, size) = (@rect.corner, @rect.size)
  column = PaperRect { corner: place(corner.x, 0.0), size: place(size.x, view.size().y) }
  in_way = groups.flat_map(group => group.filter(other => other.overlaps(column)))
  var tops: List<F64> = [corner.y]
  for other in in_way {
    tops.push(other.corner.y - size.y - padding)
    tops.push(other.corner.y + other.size.y + padding)
  }

  tops.retain(top => 0.0 <= top <= column.size.y - size.y + 1e-9)
  tops.sort_by(top => (top - corner.y).abs())
  rects = tops.map(top => PaperRect { corner: place(corner.x, top), size })
  Label { ..self, rect: try rects.first_where(rect => rect.is_clear_of(in_way)) }
}

// A name that has moved off its obstacle gets a line to it.
pub fn Label.draw(self, edit canvas: Canvas) {
  nearest = @anchor.max(@rect.corner).min(@rect.corner + @rect.size)
  if nearest != @anchor { canvas.line("leader", nearest, @anchor) }
  canvas.text("obstacle-name middle", @rect.center(), @size, @text)
}
