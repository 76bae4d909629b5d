// Searches the remaining cloth for the six copies of a wedge that a block needs.
import ./flaw { Flaw }
import ./geometry { Point, Triangle, are_apart }
import ./layout { Block, Cloth, Layout, cuts_per_block }
import ./length { Extent }
import ./packing
import ./wedge { Wedge }

// Returns a block whose tips are all at this position in the repeat, or none if six won't fit.
// Cuts near the top are preferred, so that what's left of the cloth stays in one piece.
pub fn find_block(layout: Layout, wedge: Wedge, position: Point) -> Block? {
  claim if result is some(block) { block.wedge == wedge }

  Block(wedge, try find_tips(layout, wedge.cut, position))
}

fn find_tips(layout: Layout, shape: Triangle, position: Point) -> List<Point>? {
  cloth = layout.cloth
  top_row = top_row_of_copies(cloth, shape, position)
  if top_row.is_empty() { return none }

  reach = shape.bounds()
  height = cloth.repeat.height
  var ahead = layout.cuts().sorted_by(cut => -cut.bounds().top), nearby = List<Triangle>()
  var flaws_ahead = cloth.flaws.sorted_by(each => -each.down), flaws_nearby = List<Flaw>()
  var free = List<Point>(), chosen = List<Triangle>()
  for top in 0..=cloth.length by spacing(height, reach.bottom - reach.top) {
    // Only the marked cuts and the flaws that reach into this row can be in its way.
    reached = ahead.partition_point(cut => cut.bounds().top >= top + height + reach.bottom)
    nearby.append(ahead.split_off(reached))
    nearby.retain(cut => cut.bounds().bottom > top + reach.top)
    flaws_reached = flaws_ahead.partition_point(each => each.down >= top + height + reach.bottom)
    flaws_nearby.append(flaws_ahead.split_off(flaws_reached))
    flaws_nearby.retain(each => each.bounds().bottom > top + reach.top)

    for first in top_row {
      cut = first.moved(Point { x: 0, y: top })
      if not cloth.holds(cut) or not is_clear_of(cut, nearby) { continue }
      if not flaw.all_spare(flaws_nearby, cut) { continue }
      free.push(cut.tip)
      if is_clear_of(cut, chosen) { chosen.push(cut) }
      if chosen.size == cuts_per_block { return chosen.map(each => each.tip) }
    }
  }

  // Copies overlap each other if they're larger than the repeat, and then taking each one that
  // fits can miss a set of six.
  packing.choose_apart(shape, free, cuts_per_block)
}

// Returns the highest copy in each column of repeats that has room for one between the edges.
fn top_row_of_copies(cloth: Cloth, shape: Triangle, position: Point) -> List<Triangle> {
  repeat = cloth.repeat
  reach = shape.bounds()
  var copies = List<Triangle>()
  for x in position.x..=cloth.width - reach.right by spacing(
    repeat.width,
    reach.right - reach.left,
  ) {
    y = (position.y + x / repeat.width * repeat.drop) % repeat.height
    if x + reach.left >= 0 { copies.push(shape.moved(Point { x, y })) }
  }

  copies
}

// Returns how far apart to try copies. That's every repeat, unless the print is so fine that a cut
// spans 128 or more, and would overlap too many of its own copies to search among.
fn spacing(repeat_size: Extent, cut_size: Int) -> Int {
  max(cut_size / (64 * repeat_size), 1) * repeat_size
}

fn is_clear_of(cut: Triangle, others: [Triangle]) -> Bool {
  others.all(other => are_apart(cut, other))
}
