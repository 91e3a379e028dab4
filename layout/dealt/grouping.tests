import random
import ../samples { row_width, stacked_height }

// Every way to group the tiles into rows.
fn all_groupings(tiles: [Tile]) -> List<List<List<Tile>>> {
  last = tiles.last() else return [[]]

  var groupings = List<List<List<Tile>>>()
  for hands in all_groupings(tiles[..tiles.size - 1]) {
    groupings.push(hands + [[last]])
    for at in 0..hands.size {
      var joined = copy hands
      joined[at].push(last)
      groupings.push(joined)
    }
  }

  groupings
}

test "a grouping is as short as trying them all would find" (seed: u64) {
  var rng = random.new(seed)
  width = rng.between(3, 12)

  // Few kinds of tile make many ties, and some have shrunk to nothing.
  tiles = List.filled_by(rng.between(1, 7), _ => {
    height = rng.below(5)
    Tile { ..samples.tile(height * rng.between(1, 2), height), center_y: rng.below(height + 1) }
  })

  expect tightest(tiles, width).map(hands => stacked_height(hands))
    == all_groupings(tiles)
      .filter(hands => hands.all(hand => row_width(hand) <= width))
      .map(hands => stacked_height(hands))
      .min()
}
