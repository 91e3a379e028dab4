// Searches the ways to group a tier's tiles into rows, for the one that's shortest. It cares
// nothing for balance, or for the order that the marks were listed in.

import ../../logowall { Length }
import ../row_terms { dealing_adds_one, each_fits, gathered, hands_fit, is_dealt }
import ../tiles { Tile }

// Returns none if some tile is wider than a row may be.
pub fn tightest(tiles: [Tile], width: Length) -> List<List<Tile>>? {
  claim if result is some(hands) { is_dealt(hands, tiles) and hands_fit(hands, width) }
  claim if each_fits(tiles, width) { result is not none }

  if tiles.any(tile => tile.outer_width() > width) { return none }

  // Tiles that tie here take just the same room, so it doesn't matter which comes first.
  deck = tiles.sorted_by(tile => (-tile.outer_height(), -tile.outer_width(), tile.ascent()))
  chosen = shortest_choice(deck.map(tile => Footprint(tile)), width)
  var hands = List<List<Tile>>()
  for at, tile in deck {
    invariant is_permutation(gathered(hands), deck[..at])

    row = chosen[at]
    proof dealing_adds_one(hands, row, tile)
    if row == hands.size { hands.push([tile]) } else { hands[row].push(tile) }
  }

  // The search isn't proved, so its rows are checked here.
  if hands.any(hand => hand.sum(tile => tile.outer_width()) > width) {
    panic("each row of a grouping fits")
  }

  hands
}

// The room that a tile takes, or a row of them.
data Footprint { width: Int = 0, ascent: Int = 0, descent: Int = 0 }

fn Footprint.new(tile: Tile) -> Footprint {
  Footprint { width: tile.outer_width(), ascent: tile.ascent(), descent: tile.descent() }
}

fn Footprint.height(self) -> Int { @ascent + @descent }

fn Footprint.beside(self, other: Footprint) -> Footprint {
  Footprint {
    width: @width + other.width,
    ascent: max(@ascent, other.ascent),
    descent: max(@descent, other.descent),
  }
}

// The row that a tile was put in, and what that was before, unless the tile started it.
data Move { row: Size, before: Footprint? }

// This is enough to try every grouping of nine tiles, and most that matter of a few more.
const most_tries = 100_000

// Returns a row for each tile, numbered in the order that they're started. It first puts each tile
// in the first row with room, and then takes moves back, latest first, to try the next row.
fn shortest_choice(deck: [Footprint], width: Length) -> List<Size> {
  var stack = List<Footprint>(), moves = List<Move>(), height = 0, row = 0
  var best = List<Size>(), best_height = Int.max_value(), tries = 0
  while tries < most_tries {
    if moves.size < deck.size and row <= stack.size {
      if not best.is_empty() { tries += 1 }

      tile = deck[moves.size]
      before = stack.get(row)
      after = tile.beside(before else Footprint {})
      taller = height + after.height() - (before?.height() else 0)
      if after.width > width or taller >= best_height {
        row += 1
        continue
      }

      moves.push(Move { row, before })
      if row == stack.size { stack.push(after) } else { stack[row] = after }
      height = taller

      // Swapping two equal tiles changes nothing, so the second never takes an earlier row.
      if deck.get(moves.size) != tile { row = 0 }
    } else {
      if moves.size == deck.size {
        best = moves.map(move => move.row)
        best_height = height
      }

      last = moves.pop() else break
      height -= stack[last.row].height() - (last.before?.height() else 0)
      if last.before is some(footprint) { stack[last.row] = footprint } else { _ = stack.pop() }
      row = last.row + 1
    }
  }

  best
}
