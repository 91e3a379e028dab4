// Decides which tiles share a row, and in what order.

import ../logowall { Length }
import ./tiles { Tile }

pub data Row { tier: Int, tiles: List<Tile> }

// Returns the rows from top to bottom, or none if some tile is wider than a row may be.
pub fn form(tiles: [Tile], width: Length) -> List<Row>? {
  var rows = List<Row>()
  for peers in tiles.sorted_by(tile => tile.tier).chunks_by(tile => tile.tier) {
    for hand in try deal_into_fewest(peers, width) {
      // Every other row is mirrored, so that the wide marks don't line up on one side.
      mixed = interleaved(hand)
      rows.push(Row {
        tier: peers[0].tier,
        tiles: if rows.size % 2 == 0 { mixed } else { mixed.reversed() },
      })
    }
  }

  rows
}

fn is_wide(tile: Tile) -> Bool { tile.crop.width >= 2 * tile.crop.height }

// The wide tiles are dealt first, so that each row gets its share of them, and the narrowest last,
// to even the rows out.
fn deal_into_fewest(tiles: [Tile], width: Length) -> List<List<Tile>>? {
  deck = tiles.sorted_by(tile => (not is_wide(tile), -tile.outer_width()))
  row_count = deck.size.partition_point(count => deal(deck, count, width) is none)
  deal(deck, row_count, width)
}

// The width that's still free in a row.
data Room { row: Size, free: Length }

fn is_roomier(a: Room, b: Room) -> Bool { (-a.free, a.row) < (-b.free, b.row) }

// Gives each tile to the row with the most room. Returns none if a tile doesn't fit there.
fn deal(deck: [Tile], row_count: Size, width: Length) -> List<List<Tile>>? {
  var hands = List.filled(row_count, List<Tile>()), rooms = Heap<Room>()
  for row in 0..row_count { rooms.push(Room { row, free: width }, is_roomier) }

  for tile in deck {
    room = try rooms.pop(is_roomier)
    free = try Length.of(room.free - tile.outer_width())
    hands[room.row].push(tile)
    rooms.push(Room { row: room.row, free }, is_roomier)
  }

  hands
}

// Spreads the wide tiles evenly among the compact ones.
fn interleaved(tiles: [Tile]) -> List<Tile> {
  wide = tiles.filter(tile => is_wide(tile))
  compact = tiles.filter(tile => not is_wide(tile))
  var mixed = List<Tile>(), next_wide = 0, next_compact = 0
  for _ in 0..tiles.size {
    // Tile i of a kind that has n belongs (i + 1/2) / n of the way along the row.
    if (2 * next_wide + 1) * compact.size <= (2 * next_compact + 1) * wide.size {
      mixed.push(wide[next_wide])
      next_wide += 1
    } else {
      mixed.push(compact[next_compact])
      next_compact += 1
    }
  }

  mixed
}
