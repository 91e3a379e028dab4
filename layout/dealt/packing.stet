// Packs a tier's tiles, so that those with large margins and those that were raised share rows.

import ../../logowall { Length }
import ../row_terms { dealing_adds_one, gathered, hands_fit, is_dealt, width_of }
import ../tiles { Tile }
import ./dealing

// Dealing spreads large margins and raised marks over all the rows, and makes each row as tall as
// they are. This takes the largest first, and puts each tile in the first row that has room. Tiles
// that need only the tier's least margin start no row, and those left over are dealt as usual.
pub fn pack(tiles: [Tile], width: Length) -> List<List<Tile>>? {
  claim if result is some(hands) { is_dealt(hands, tiles) and hands_fit(hands, width) }

  least_margin = try tiles.map(tile => tile.margin).min()
  deck = tiles.sorted_by(tile => (-fixed_height(tile), -tile.outer_height()))
  var hands = List<List<Tile>>(), widths = List<Int>(), rest = List<Tile>()
  for at, tile in deck {
    invariant is_permutation(gathered(hands) + rest, deck[..at])
    invariant hands_fit(hands, width) and widths.size == hands.size
    invariant every hand in hands { hand.size > 0 }
    invariant every row in 0..hands.size { widths[row] == width_of(hands[row]) }

    if widths.find_where(used => used + tile.outer_width() <= width) is some(row) {
      proof dealing_adds_one(hands, row, tile)
      hands[row].push(tile)
      widths[row] += tile.outer_width()
    } else if fixed_height(tile) > 2 * least_margin and tile.outer_width() <= width {
      hands.push([tile])
      widths.push(tile.outer_width())
    } else {
      rest.push(tile)
    }
  }

  others = try dealing.deal_tier(rest, width, may_add_rows: true)
  proof deals_join(hands, others, rest, tiles)
  hands + others
}

// The height that a tile needs apart from what its weight gives it.
fn fixed_height(tile: Tile) -> Int {
  if tile.size.is_raised { tile.outer_height() } else { 2 * tile.margin }
}

proof fn deals_join(hands: [List<Tile>], others: [List<Tile>], rest: [Tile], deck: [Tile]) {
  require is_permutation(gathered(hands) + rest, deck), is_dealt(others, rest)
  require every hand in hands { hand.size > 0 }
  claim is_dealt(hands + others, deck)
}
