import random
import ../samples { row_width, stacked_height }

fn tiles_of(widths: [Int]) -> List<Tile> { widths.map(width => samples.tile(width, 10)) }

fn widths_in(widths: [Int], width: Length) -> List<Int>? {
  (try split(tiles_of(widths), width)).map(row => row_width(row))
}

test widths_in {
  [1, 1, 1, 1, 1, 1, 1], 7  => [7]
  [1, 1, 1, 1, 1, 1, 1], 6  => [4, 3]
  [1, 1, 1, 1, 1, 1, 1], 3  => [3, 2, 2]
  [9, 2, 2, 2, 2, 2, 2], 10 => [9, 6, 6]
  [1, 9, 1], 9              => [1, 9, 1]
  [0, 0, 0], 0              => [0]
  [1, 9, 1], 8              => none
}

// Every way to split the tiles into rows that fit, with the longest first rows first.
fn all_splits(tiles: [Tile], width: Length) -> List<List<List<Tile>>> {
  if tiles.is_empty() { return [[]] }

  var splits = List<List<List<Tile>>>()
  for end in reverse 1..tiles.size + 1 {
    if row_width(tiles[..end]) > width { continue }
    for rest in all_splits(tiles[end..], width) { splits.push([copy tiles[..end]] + rest) }
  }

  splits
}

fn unevenness(split: [List<Tile>]) -> Int { split.sum(row => row_width(row).pow(2)) }

// Few kinds of tile make many ties. A mark that has shrunk to nothing has no height either.
fn drawn_tiles(edit rng: random.Rng) -> List<Tile> {
  widest = rng.between(1, 9)
  List.filled_by(rng.between(1, 10), mark => {
    width = rng.between(0, widest)
    Tile { ..samples.tile(width, if width == 0 { 0 } else { rng.between(1, 12) }), mark }
  })
}

test "a split is the one that trying them all would choose" (seed: u64) {
  var rng = random.new(seed)
  for _ in 0..5 {
    tiles = drawn_tiles(edit rng)
    width = rng.between(3, 20)
    expect split(tiles, width)
      == all_splits(tiles, width).min_by(each => (each.size, unevenness(each)))
  }
}

test "more rows are taken just as far as the height calls for" (seed: u64) {
  var rng = random.new(seed)
  for _ in 0..5 {
    tiles = drawn_tiles(edit rng)
    width = rng.between(9, 20)
    splits = all_splits(tiles, width)
    evenest = List
      .filled_by(tiles.size, at => at + 1)
      .filter_map(
        count => splits.filter(each => each.size == count).min_by(each => unevenness(each))
      )

    for room in [-1] + evenest.map(each => stacked_height(each)) {
      expected = evenest.first_where(each => stacked_height(each) <= room)
        else evenest.min_by(each => stacked_height(each))
      expect split(tiles, width, room) == expected
    }
  }
}
