// The terms and lemmas that the claims about rows share. A hand is the tiles of one row, before it
// has a place in the stack.

import ../logowall { Plan }
import ./rows { Row, height }
import ./rules
import ./tiles { Tile }

pub spec fn tiles_in(rows: [Row]) -> [Tile] { rows.flat_map(row => row.tiles) }

// The tiers that have rows, from the top down.
pub spec fn tiers_in(rows: [Row]) -> [Int] { rows.map(row => row.tier).deduped() }

pub spec fn is_listed(tiles: [Tile]) -> Bool {
  every at, tile in tiles { tile.mark == at }
}

// Each tier that keeps its order has its tiles in the order of their marks.
pub spec fn tiles_keep_orders(tiles: [Tile], plan: Plan) -> Bool {
  every j, tile in tiles {
    every i in 0..j {
      if tiles[i].tier == tile.tier and rules.is_ordered(tile.tier, plan) {
        tiles[i].mark < tile.mark
      }
    }
  }
}

// Each row holds some tiles of one tier, and none is above a row of a higher tier.
pub spec fn is_ranked(rows: [Row]) -> Bool {
  every j, row in rows {
    row.tiles.size > 0
      and (every tile in row.tiles { tile.tier == row.tier })
      and every i in 0..j { rows[i].tier <= row.tier }
  }
}

pub spec fn gathered(hands: [List<Tile>]) -> [Tile] { hands.flat_map(hand => hand) }

pub spec fn is_dealt(hands: [List<Tile>], deck: [Tile]) -> Bool {
  is_permutation(gathered(hands), deck) and every hand in hands {
    hand.size > 0 and every tile in hand { deck.has(tile) }
  }
}

pub proof fn dealing_adds_one(hands: [List<Tile>], row: Size, tile: Tile) {
  decreases hands.size
  claim if row < hands.size {
    is_permutation(gathered(hands.with_item_at(row, hands[row] + [tile])), gathered(hands) + [tile])
  }

  if row < hands.size {
    last = hands.size - 1
    after = hands.with_item_at(row, hands[row] + [tile])
    if row < last {
      dealing_adds_one(hands[..last], row, tile)
      prove after[..last] == hands[..last].with_item_at(row, hands[row] + [tile])
    } else {
      prove after[..last] == hands[..last]
    }
  }
}

pub spec fn width_of(row: [Tile]) -> Int { row.sum(tile => tile.outer_width()) }

pub spec fn all_fit(stack: [Row], width: Int) -> Bool {
  every row in stack { width_of(row.tiles) <= width }
}

pub spec fn dealt_rows_fit(stack: [Row], width: Int, plan: Plan) -> Bool {
  every row in stack {
    rules.is_ordered(row.tier, plan) or width_of(row.tiles) <= width
  }
}

pub spec fn height_of_rows(stack: [Row]) -> Int { stack.sum(row => height(row.tiles)) }

// The height of the tiles if each had a row of its own.
pub spec fn column_height(tiles: [Tile]) -> Int { tiles.sum(tile => tile.outer_height()) }

pub spec fn each_fits(tiles: [Tile], width: Int) -> Bool {
  every tile in tiles { tile.outer_width() <= width }
}

pub spec fn hands_fit(hands: [List<Tile>], width: Int) -> Bool {
  every hand in hands { width_of(hand) <= width }
}

pub proof fn is_no_taller_than_a_column(stack: [Row]) {
  decreases stack.size
  claim height_of_rows(stack) <= column_height(tiles_in(stack))

  if stack.last() is some(row) { is_no_taller_than_a_column(stack[..stack.size - 1]) }
}
