// Measures rows, whose tiles have their centers of ink on one line.

import ./tiles { Tile }

pub data Row { tier: Int, tiles: List<Tile> }

// How far a row's tiles reach above and below their centers of ink.
pub fn ascent(row: [Tile]) -> Size {
  claim every tile in row { tile.ascent() <= result }
  claim result <= row.sum(tile => tile.ascent())

  var most = 0
  for tile in row { most = max(most, tile.ascent()) }
  most
}

fn descent(row: [Tile]) -> Size {
  claim every tile in row { tile.descent() <= result }
  claim result <= row.sum(tile => tile.descent())

  var most = 0
  for tile in row { most = max(most, tile.descent()) }
  most
}

pub fn height(row: [Tile]) -> Int {
  claim result <= row.sum(tile => tile.outer_height())

  ascent(row) + descent(row)
}

// The height of these rows, one above another.
pub fn height_of_hands(hands: [List<Tile>]) -> Int { hands.sum(hand => height(hand)) }
