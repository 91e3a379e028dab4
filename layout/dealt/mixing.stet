// Orders the tiles within a row, so that wide and compact marks alternate.

import ../tiles { Tile }

pub fn is_wide(tile: Tile) -> Bool { tile.crop.width >= 2 * tile.crop.height }

// Spreads the wide tiles evenly among the compact ones.
pub fn interleaved(tiles: [Tile]) -> List<Tile> {
  claim is_permutation(result, tiles)

  wide = tiles.filter(tile => is_wide(tile))
  compact = tiles.filter(tile => not is_wide(tile))
  var mixed = List<Tile>(), next_wide = 0, next_compact = 0
  proof permutation_partition(tiles, tile => is_wide(tile), tile => not is_wide(tile))
  for at in 0..tiles.size {
    invariant next_wide + next_compact == at
    invariant 0 <= next_wide <= wide.size and 0 <= next_compact <= compact.size
    invariant is_permutation(mixed, wide[..next_wide] + compact[..next_compact])

    // Tile i of a kind that has n belongs (i + 1/2) / n of the way along the row.
    if (2 * next_wide + 1) * compact.size <= (2 * next_compact + 1) * wide.size {
      mixed.push(wide[next_wide])
      next_wide += 1
    } else {
      mixed.push(compact[next_compact])
      next_compact += 1
    }
  }

  mixed
}
