// Lets a raised mark's gap to an edge give way, so that the other marks don't shrink for it. A
// clear space never gives way, and nor does the gap between two marks of a tier.

import ../logowall { Frame, Length, Plan }
import ./placing { spare_height }
import ./rows { Row }
import ./tiles { Tile }

// A raised tile that's too wide for the frame keeps only the side margins that there's room for. It
// then fills its row, so it has no neighbor to come closer to.
pub fn eased_across(take sized: List<Tile>, width: Length) -> List<Tile> {
  for edit tile in sized {
    if tile.size.is_raised and tile.outer_width() > width {
      tile.margin_x = max(tile.clear_space, (width - tile.size.width) / 2)
    }
  }

  sized
}

// If the stack is too tall, the raised tiles that span their bands give up as little of their
// margins above and below as will make it fit.
pub fn eased_down(take stack: List<Row>, frame: Frame, plan: Plan) -> List<Row> {
  if spare_height(stack, frame, plan) >= 0 { return stack }

  var most = 0
  for at, row in stack {
    if not is_whole_band(stack, at) { continue }
    for tile in row.tiles { most = max(most, most_to_give(tile)) }
  }

  if most == 0 { return stack }
  eased(stack, most.partition_point(units => spare_height(eased(stack, units), frame, plan) < 0))
}

fn is_whole_band(stack: [Row], at: Int) -> Bool {
  stack.get(at - 1)?.tier != stack[at].tier and stack.get(at + 1)?.tier != stack[at].tier
}

// A gap makes up for what a mark was raised by, and no more. Otherwise a mark that was barely
// raised would be pushed up against the edge, so that the others could grow.
fn most_to_give(tile: Tile) -> Int { min(tile.raised_by, tile.margin_y - tile.clear_space) }

fn eased(stack: [Row], units: Size) -> List<Row> {
  List.filled_by(stack.size, at => {
    most = if is_whole_band(stack, at) { units } else { 0 }
    Row {
      tier: stack[at].tier,
      tiles: stack[at].tiles.map(tile => Tile {
        ..tile,
        margin_y: tile.margin_y - min(most, most_to_give(tile)),
      }),
    }
  })
}
