import ./dealt/mixing { is_wide }
import ./rows { height }
import ./samples { Side }

// Makes a wide tile for each W, and a compact one for any other letter.
fn spelled(letters: Str) -> List<Tile> {
  letters.bytes.map(letter => if letter == 'W' {
    samples.tile(40, 10)
  } else {
    samples.tile(20, 20)
  })
}

fn formed(tiles: [Tile], width: Length, aim: Aim = :fewest) -> List<Row> {
  form(tiles, width, aim, Plan {}) else panic("each tile fits")
}

fn pattern(letters: Str, width: Length) -> Text {
  rows = formed(spelled(letters), width)
  rows.map(row => row.tiles.map(tile => if is_wide(tile) { "W" } else { "c" }).join("")).join(" ")
}

test "the last row isn't left with the scraps" {
  expect pattern("cccccc", 120) == "cccccc"
  expect pattern("cccccc", 119) == "ccc ccc"
  expect pattern("ccccccc", 60) == "ccc cc cc"
}

test "wide and compact marks are mixed, within rows and among them" {
  expect pattern("WWcccc", 999) == "cWccWc"
  expect pattern("ccWWW", 999) == "WcWcW"
  expect pattern("WWWWcccc", 160) == "WcWc cWcW"
}

test "tiers get their own rows in order, even if one row has room for all" {
  rows = formed([3, -1, 3, 2].map(tier => samples.tile(1, 1, tier)), 999)
  expect rows.map(row => row.tiles.map(tile => tile.tier)) == [[-1], [2], [3, 3]]
}

test "a tile that's wider than the frame has no row" {
  expect form([samples.tile(10, 10, margin: 5)], 19, each(Aim.all), Plan {}) is none
}

test "rows fit, are within one tile of each other, and share the wide tiles" (
  sides: List<(Side, Side)>,
) {
  tiles = sides.map(((width, height)) => samples.tile(width, height))
  widest_tile = tiles.map(tile => tile.outer_width()).max() else return
  rows = formed(tiles, 40, each(Aim.fewest, Aim.shortest, Aim.packed))
  widths = rows.map(row => row.tiles.sum(tile => tile.outer_width()))
  expect widths.all(a => 0 < a <= 40 and widths.all(b => a - b <= widest_tile))
  expect rows.count(row => row.tiles.any(is_wide)) == min(rows.size, tiles.count(is_wide))
}

test "no number of rows is shorter than the one that's chosen" (sides: List<(Side, Side)>) {
  tiles = sides.first_items(32).map(((width, height)) => samples.tile(width, height))
  chosen = formed(tiles, 40, :shortest).sum(row => height(row.tiles))
  for narrower in 16..=40 {
    expect chosen <= formed(tiles, narrower).sum(row => height(row.tiles))
  }
}

test "more rows aren't taken if they're no shorter" {
  tiles =
    [(40, 10), (40, 10), (10, 20), (10, 20)].map(((width, height)) => samples.tile(width, height))
  expect formed(tiles, 50, :shortest).size == 2
}
