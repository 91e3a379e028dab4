// Decides how many rows each tier that keeps its order takes. The other tiers' rows stay as they
// are.

import ../../logowall { Frame, Length, Plan }
import ../placing { spare_height }
import ../row_terms { all_fit, dealt_rows_fit, each_fits, gathered, is_ranked, tiles_in }
import ../rows { Row, height }
import ../tiles { Tile }
import ./splitting

// Those tiers take their fewest rows. If the stack is then too tall and `may_add_rows` is set, they
// take as many more as it needs. Returns none if one of their tiles is wider than the frame.
pub fn wrapped(take stack: List<Row>, frame: Frame, plan: Plan, may_add_rows: Bool) -> List<Row>? {
  proved require is_ranked(stack)
  spec all = tiles_in(old stack)

  claim if result is some(after) { is_ranked(after) and tiles_in(after) == all }
  claim if each_fits(all, frame.width) and dealt_rows_fit(old stack, frame.width, plan) {
    result is some(after) and all_fit(after, frame.width)
  }

  if not stack.any(row => plan.for_tier(row.tier).keeps_order) { return stack }

  fewest = try split_anew(stack, frame.width, none, plan)
  spare = spare_height(fewest, frame, plan)
  if spare >= 0 or not may_add_rows { return fewest }

  shorter = try split_anew(fewest, frame.width, spare, plan)
  left_over = spare_height(shorter, frame, plan)
  if left_over < 0 { return shorter }

  // A tier may have taken rows that it doesn't need, now that a lower one has saved more.
  split_anew(shorter, frame.width, left_over, plan)
}

// From the top down, each such tier takes the fewest rows that would leave the stack at most
// `spare` taller than it was, or else its shortest. With no `spare`, height doesn't matter.
fn split_anew(stack: [Row], width: Length, spare: Int?, plan: Plan) -> List<Row>? {
  proved require is_ranked(stack)
  claim if result is some(after) { is_ranked(after) and tiles_in(after) == tiles_in(stack) }
  claim if each_fits(tiles_in(stack), width) and dealt_rows_fit(stack, width, plan) {
    result is some(after) and all_fit(after, width)
  }

  var wrapped_rows = List<Row>(), start = 0, saved = 0
  while start < stack.size {
    invariant 0 <= start <= stack.size
    invariant is_ranked(wrapped_rows) and tiles_in(wrapped_rows) == tiles_in(stack[..start])
    invariant if dealt_rows_fit(stack, width, plan) { all_fit(wrapped_rows, width) }
    invariant every row in wrapped_rows {
      every later in start..stack.size { row.tier < stack[later].tier }
    }

    decreases stack.size - start

    tier = stack[start].tier
    end = stack.partition_point(row => row.tier <= tier)
    section = stack[start..end]
    prove start < end and every row in section { row.tier == tier }
    prove every tile in tiles_in(section) { tile.tier == tier }
    prove stack[..end] == stack[..start] + section
    prove tiles_in(stack[..end]) == tiles_in(stack[..start]) + tiles_in(section)
    if plan.for_tier(tier).keeps_order {
      before = section.sum(row => height(row.tiles))
      room = spare.map(units => units + saved + before)
      hands = try splitting.split(section.flat_map(row => row.tiles), width, room)
      saved += before - rows.height_of_hands(hands)
      proof hands_make_rows(hands, tier)
      proof rows_join(wrapped_rows, hands.map(hand => Row { tier, tiles: hand }), tier)
      wrapped_rows.append(hands.map(hand => Row { tier, tiles: hand }))
    } else {
      proof rows_join(wrapped_rows, section, tier)
      wrapped_rows.extend(section)
    }

    start = end
  }

  wrapped_rows
}

proof fn hands_make_rows(hands: [List<Tile>], tier: Int) {
  require every hand in hands { hand.size > 0 }
  require every tile in gathered(hands) { tile.tier == tier }

  spec made = hands.map(hand => Row { tier, tiles: hand })

  claim is_ranked(made) and tiles_in(made) == gathered(hands)
}

proof fn rows_join(above: [Row], below: [Row], tier: Int) {
  require is_ranked(above), every row in above { row.tier < tier }
  require is_ranked(below), every row in below { row.tier == tier }
  claim is_ranked(above + below) and tiles_in(above + below) == tiles_in(above) + tiles_in(below)
}
