// Lets a raised mark's gap to an edge give way, so that the other marks don't shrink for it. A
// clear space never gives way, and nor does the gap between two marks of a tier.

import ../logowall { Frame, Length, Plan }
import ./placing { spare_height }
import ./row_terms { each_fits, tiles_in }
import ./rows { Row }
import ./tiles { Given, Tile }

// A raised tile that's too wide for the frame keeps only the side margins that there's room for. It
// then fills its row, so it has no neighbor to come closer to.
pub fn eased_across(take sized: List<Tile>, width: Length) -> List<Tile> {
  claim is_easing_of(result, old sized)
  claim if each_fits(old sized, width) { result == old sized }

  for edit tile in sized {
    if tile.size.is_raised and tile.outer_width() > width {
      tile.given.beside = tile.margin - max(tile.clear_space, (width - tile.size.width) / 2)
    }
  }

  sized
}

// If the stack is too tall, the raised tiles that nearly span their bands give up as little of
// their margins above and below as will make it fit.
pub fn eased_down(take stack: List<Row>, frame: Frame, plan: Plan) -> List<Row> {
  claim has_rows_of(result, old stack)
  claim if placing.stack_height(old stack, plan) <= frame.height { result == old stack }

  if spare_height(stack, frame, plan) >= 0 { return stack }

  sides = open_sides(stack)
  var most = 0
  for at, row in stack {
    if not sides[at].is_open_above and not sides[at].is_open_below { continue }
    for tile in row.tiles { most = max(most, most_to_give(tile)) }
  }

  if most == 0 { return stack }
  units = most.partition_point(each => spare_height(eased(stack, sides, each), frame, plan) < 0)
  eased(stack, sides, units)
}

data Sides { is_open_above: Bool, is_open_below: Bool }

// A row can give way if it takes up at least four fifths of its band, and only toward an edge.
fn open_sides(stack: [Row]) -> List<Sides> {
  var band_heights = Map<Int, Int>()
  for row in stack {
    band_heights.get_or_insert(row.tier, 0) += rows.height(row.tiles)
  }

  List.filled_by(stack.size, at => {
    tier = stack[at].tier
    is_tall = 5 * rows.height(stack[at].tiles) >= 4 * band_heights[tier]
    Sides {
      is_open_above: is_tall and stack.get(at - 1)?.tier != tier,
      is_open_below: is_tall and stack.get(at + 1)?.tier != tier,
    }
  })
}

// A gap makes up for what a mark was raised by, and no more. Otherwise a mark that was barely
// raised would be pushed up against the edge, so that the others could grow.
fn most_to_give(tile: Tile) -> Int {
  min(tile.size.height - tile.unraised.height, tile.margin - tile.clear_space)
}

fn eased(stack: [Row], sides: [Sides], units: Size) -> List<Row> {
  claim has_rows_of(result, stack)

  List.filled_by(stack.size, at => Row {
    tier: stack[at].tier,
    tiles: stack[at].tiles.map(tile => {
      each = min(units, most_to_give(tile))
      above = if sides[at].is_open_above { each } else { 0 }
      below = if sides[at].is_open_below { each } else { 0 }
      Tile { ..tile, given: Given { ..tile.given, above, below } }
    }),
  })
}

// They differ only in what has given way.
pub spec fn is_easing_of(after: [Tile], before: [Tile]) -> Bool {
  after.size == before.size and every at, tile in before {
    other = after[at]
    other.mark == tile.mark
      and other.tier == tile.tier
      and other.crop == tile.crop
      and other.size == tile.size
      and other.center_x == tile.center_x
      and other.center_y == tile.center_y
      and other.clear_space == tile.clear_space
      and other.margin == tile.margin
  }
}

pub spec fn has_rows_of(after: [Row], before: [Row]) -> Bool {
  after.size == before.size and every at, row in before {
    after[at].tier == row.tier and is_easing_of(after[at].tiles, row.tiles)
  }
}

pub proof fn tiles_are_eased(after: [Row], before: [Row]) {
  require has_rows_of(after, before)
  decreases before.size
  claim is_easing_of(tiles_in(after), tiles_in(before))

  if before.size > 0 {
    last = before.size - 1
    tiles_are_eased(after[..last], before[..last])
  }
}
