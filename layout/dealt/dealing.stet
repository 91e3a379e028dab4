// Deals a tier's tiles into rows that are nearly equal in width, and that share its wide marks.

import ../../logowall { Length }
import ../row_terms { dealing_adds_one, each_fits, gathered, hands_fit, is_dealt, width_of }
import ../rows
import ../tiles { Tile }
import ./mixing { is_wide }

// Trying every number of rows takes time in the square of a tier's size, and gains little in a
// large one, where tall marks are in most rows anyway.
const most_to_compare = 32

// The wide tiles are dealt first, so that each row gets its share of them, and the narrowest last,
// to even the rows out. There are as few rows as that allows, unless `may_add_rows` is set and more
// are shorter.
pub fn deal_tier(tiles: [Tile], width: Length, may_add_rows: Bool) -> List<List<Tile>>? {
  claim if result is some(hands) { is_dealt(hands, tiles) and hands_fit(hands, width) }
  claim if each_fits(tiles, width) { result is not none }

  if tiles.is_empty() { return [] }
  deck = tiles.sorted_by(tile => (not is_wide(tile), -tile.bulk))
  if may_add_rows and deck.size <= most_to_compare { return shortest_deal(deck, width) }

  row_count = deck.size.partition_point(count => deal(deck, count, width) is none)
  deal(deck, row_count, width)
}

// Tries every number of rows, and keeps the fewest if there's a tie.
fn shortest_deal(deck: [Tile], width: Length) -> List<List<Tile>>? {
  claim if result is some(hands) { is_dealt(hands, deck) and hands_fit(hands, width) }
  claim if each_fits(deck, width) and deck.size > 0 { result is not none }

  least_row = deck.map(tile => tile.outer_height()).min() else 0
  var best: List<List<Tile>>? = none, best_height = 0
  for count in 1..deck.size + 1 {
    if best is not none and count * least_row >= best_height { break }
    hands = deal(deck, count, width) else continue
    total = rows.height_of_hands(hands)
    if best is none or total < best_height {
      best = hands
      best_height = total
    }
  }

  best
}

// What has been dealt to a row so far.
data Load { row: Size, count: Size, bulk: Int }

fn Load.plus(self, tile: Tile) -> Load {
  Load { row: @row, count: @count + 1, bulk: @bulk + tile.bulk }
}

// A tie goes to the row with more tiles. That keeps narrow ones together, and as they tend to be
// tall, it saves height.
fn is_emptier(a: Load, b: Load) -> Bool { (a.bulk, -a.count, a.row) < (b.bulk, -b.count, b.row) }

// Starts each row with a tile, and gives each of the rest to the emptiest row. Returns none if a
// tile doesn't fit there.
fn deal(deck: [Tile], row_count: Size, width: Length) -> List<List<Tile>>? {
  require row_count <= deck.size
  claim if result is some(dealt) { is_dealt(dealt, deck) and hands_fit(dealt, width) }
  claim if each_fits(deck, width) and row_count == deck.size { result is not none }

  var hands = List.filled(row_count, List<Tile>()), loads = Heap<Load>()
  var widths = List.filled(row_count, 0)
  for at, tile in deck {
    invariant is_permutation(gathered(hands), deck[..at])
    invariant every row in 0..row_count { widths[row] == width_of(hands[row]) }

    emptiest = if at < row_count {
      Load { row: at, count: 0, bulk: 0 }
    } else {
      try loads.pop(is_emptier)
    }

    load = emptiest.plus(tile)
    widths[load.row] += tile.outer_width()
    if widths[load.row] > width { return none }
    proof dealing_adds_one(hands, load.row, tile)
    hands[load.row].push(tile)
    loads.push(load, is_emptier)
  }

  hands
}
