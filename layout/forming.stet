// Forms the stack of rows, a tier at a time. The ways to choose a dealt tier's rows are in dealt/,
// and a tier that keeps its order is left for those in ordered/.

import ../logowall { Length, Plan }
import ./dealt/dealing
import ./dealt/grouping
import ./dealt/mixing
import ./dealt/packing
import ./row_terms {
  dealt_rows_fit, each_fits, gathered, hands_fit, is_dealt, tiles_keep_orders, is_listed, is_ranked,
  tiles_in, width_of,
}
import ./rows { Row, height_of_hands }
import ./rules
import ./tiles { Tile }

// Fewer rows mix the marks better. But more rows can be shorter, if tall marks then share one.
// Packed rows may be shorter still, since they give up balance to keep large margins and raised
// marks together. The tightest are the shortest that a search finds, however they look.
pub type Aim = fewest | shortest | packed | tightest

// Returns the rows from top to bottom, or none if some tile is wider than a row may be. A tier
// that keeps its order is left in one row, however wide, for `wrapping` to split.
pub fn form(tiles: [Tile], width: Length, aim: Aim, plan: Plan) -> List<Row>? {
  claim if result is some(stack) { is_permutation(tiles_in(stack), tiles) and is_ranked(stack) }
  claim if result is some(stack) and is_listed(tiles) { tiles_keep_orders(tiles_in(stack), plan) }
  claim if each_fits(tiles, width) { result is some(stack) and dealt_rows_fit(stack, width, plan) }

  ranked = tiles.sorted_by(tile => tile.tier)
  var rows = List<Row>(), start = 0
  while start < ranked.size {
    invariant is_permutation(tiles_in(rows), ranked[..start]) and is_ranked(rows)
    invariant if is_listed(tiles) { tiles_keep_orders(tiles_in(rows), plan) }
    invariant dealt_rows_fit(rows, width, plan)
    invariant every row in rows {
      every later in start..ranked.size { row.tier < ranked[later].tier }
    }

    decreases ranked.size - start

    tier = ranked[start].tier
    end = ranked.partition_point(tile => tile.tier <= tier)
    if plan.for_tier(tier).keeps_order {
      rows.push(Row { tier, tiles: copy ranked[start..end] })
    } else {
      add_dealt_tier(edit rows, tier, try hands_for(ranked[start..end], width, aim))
    }

    start = end
  }

  rows
}

// Returns the same rows, with each mark's tile taken from `tiles`.
pub fn resized(stack: [Row], tiles: [Tile]) -> List<Row> {
  proved require is_ranked(stack)
  proved require every tile in tiles_in(stack) { tiles.get(tile.mark)?.tier == tile.tier }
  claim is_ranked(result) and tiles_in(result) == tiles_in(stack).map(tile => tiles[tile.mark])

  var rows = List<Row>()
  for row in stack {
    rows.push(Row { tier: row.tier, tiles: row.tiles.map(tile => tiles[tile.mark]) })
  }

  rows
}

fn add_dealt_tier(edit rows: List<Row>, tier: Int, hands: [List<Tile>]) {
  proved require is_ranked(rows) and every row in rows { row.tier <= tier }
  proved require every hand in hands {
    hand.size > 0 and every tile in hand { tile.tier == tier }
  }

  claim is_ranked(rows) and every row in rows { row.tier <= tier }
  claim is_permutation(tiles_in(rows), tiles_in(old rows) + gathered(hands))
  claim every width: Int {
    every plan: Plan {
      if dealt_rows_fit(old rows, width, plan) and hands_fit(hands, width) {
        dealt_rows_fit(rows, width, plan)
      }
    }
  }

  claim every plan: Plan {
    if tiles_keep_orders(tiles_in(old rows), plan) and not rules.is_ordered(tier, plan) {
      tiles_keep_orders(tiles_in(rows), plan)
    }
  }

  for at, hand in hands {
    invariant is_ranked(rows) and every row in rows { row.tier <= tier }
    invariant is_permutation(tiles_in(rows), tiles_in(old rows) + gathered(hands[..at]))

    // Every other row is mirrored, so that the wide marks don't line up on one side.
    var mixed = mixing.interleaved(hand)
    if rows.size % 2 == 1 { mixed.reverse() }
    prove width_of(mixed) == width_of(hand)
    rows.push(Row { tier, tiles: mixed })
  }
}

// Chooses the rows of one dealt tier.
fn hands_for(tiles: [Tile], width: Length, aim: Aim) -> List<List<Tile>>? {
  claim if result is some(hands) { is_dealt(hands, tiles) and hands_fit(hands, width) }
  claim if each_fits(tiles, width) { result is not none }

  if aim is :tightest { return grouping.tightest(tiles, width) }

  dealt = try dealing.deal_tier(tiles, width, may_add_rows: aim is not :fewest)
  if aim is :packed
      and packing.pack(tiles, width) is some(packed)
      and height_of_hands(packed) < height_of_hands(dealt) {
    return packed
  }

  dealt
}
