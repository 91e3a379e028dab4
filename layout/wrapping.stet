// Decides how many rows each tier that keeps its order takes. The other tiers' rows stay as they
// are.

import ../logowall { Frame, Length, Plan }
import ./placing { spare_height }
import ./rows { Row, height }
import ./splitting

// Those tiers take their fewest rows. If the stack is then too tall and `may_add_rows` is set, they
// take as many more as it needs. Returns none if one of their tiles is wider than the frame.
pub fn wrapped(take stack: List<Row>, frame: Frame, plan: Plan, may_add_rows: Bool) -> List<Row>? {
  if not stack.any(row => plan.for_tier(row.tier).keeps_order) { return stack }

  fewest = try split_anew(stack, frame.width, none, plan)
  spare = spare_height(fewest, frame, plan)
  if spare >= 0 or not may_add_rows { return fewest }

  shorter = try split_anew(fewest, frame.width, spare, plan)
  left_over = spare_height(shorter, frame, plan)
  if left_over < 0 { return shorter }

  // A tier may have taken rows that it doesn't need, now that a lower one has saved more.
  split_anew(shorter, frame.width, left_over, plan)
}

// From the top down, each such tier takes the fewest rows that would leave the stack at most
// `spare` taller than it was, or else its shortest. With no `spare`, height doesn't matter.
fn split_anew(stack: [Row], width: Length, spare: Int?, plan: Plan) -> List<Row>? {
  var wrapped_rows = List<Row>(), start = 0, saved = 0
  while start < stack.size {
    tier = stack[start].tier
    end = stack.partition_point(row => row.tier <= tier)
    section = stack[start..end]
    if plan.for_tier(tier).keeps_order {
      before = section.sum(row => height(row.tiles))
      room = spare.map(units => units + saved + before)
      hands = try splitting.split(section.flat_map(row => row.tiles), width, room)
      saved += before - hands.sum(hand => height(hand))
      wrapped_rows.append(hands.map(hand => Row { tier, tiles: hand }))
    } else {
      wrapped_rows.extend(section)
    }

    start = end
  }

  wrapped_rows
}
