// Decides which tiles share a row, and in what order.

import ../logowall { Length, Plan }
import ./grouping
import ./row_terms {
  dealing_adds_one, dealt_rows_fit, each_fits, gathered, hands_fit, is_dealt, is_in_order,
  is_listed, is_ranked, tiles_in, width_of,
}
import ./rules
import ./tiles { Tile }

pub data Row { tier: Int, tiles: List<Tile> }

// How far a row's tiles reach above and below their centers of ink.
pub fn ascent(row: [Tile]) -> Size {
  claim every tile in row { tile.ascent() <= result }
  claim result <= row.sum(tile => tile.ascent())

  row.map(tile => tile.ascent()).max() else 0
}

fn descent(row: [Tile]) -> Size {
  claim every tile in row { tile.descent() <= result }
  claim result <= row.sum(tile => tile.descent())

  row.map(tile => tile.descent()).max() else 0
}

pub fn height(row: [Tile]) -> Int {
  claim result <= row.sum(tile => tile.outer_height())

  ascent(row) + descent(row)
}

// Fewer rows mix the marks better. But more rows can be shorter, if tall marks then share one.
// Packed rows may be shorter still, since they give up balance to keep large margins and raised
// marks together. The tightest are the shortest that a search finds, however they look.
pub type Aim = fewest | shortest | packed | tightest

// Returns the rows from top to bottom, or none if some tile is wider than a row may be. A tier
// that keeps its order is left in one row, however wide, for `wrapping` to split.
pub fn form(tiles: [Tile], width: Length, aim: Aim, plan: Plan) -> List<Row>? {
  claim if result is some(stack) { is_permutation(tiles_in(stack), tiles) and is_ranked(stack) }
  claim if result is some(stack) and is_listed(tiles) { is_in_order(tiles_in(stack), plan) }
  claim if each_fits(tiles, width) { result is some(stack) and dealt_rows_fit(stack, width, plan) }

  ranked = tiles.sorted_by(tile => tile.tier)
  var rows = List<Row>(), start = 0
  while start < ranked.size {
    invariant is_permutation(tiles_in(rows), ranked[..start]) and is_ranked(rows)
    invariant if is_listed(tiles) { is_in_order(tiles_in(rows), plan) }
    invariant dealt_rows_fit(rows, width, plan)
    invariant every row in rows {
      every later in start..ranked.size { row.tier < ranked[later].tier }
    }

    decreases ranked.size - start

    tier = ranked[start].tier
    end = ranked.partition_point(tile => tile.tier <= tier)
    if plan.for_tier(tier).keeps_order {
      rows.push(Row { tier, tiles: copy ranked[start..end] })
    } else {
      add_tier(edit rows, tier, try split_tier(ranked[start..end], width, aim))
    }

    start = end
  }

  rows
}

// Returns the same rows, with each mark's tile taken from `tiles`.
pub fn resized(stack: [Row], tiles: [Tile]) -> List<Row> {
  proved require is_ranked(stack)
  proved require every tile in tiles_in(stack) { tiles.get(tile.mark)?.tier == tile.tier }
  claim is_ranked(result) and tiles_in(result) == tiles_in(stack).map(tile => tiles[tile.mark])

  var rows = List<Row>()
  for row in stack {
    rows.push(Row { tier: row.tier, tiles: row.tiles.map(tile => tiles[tile.mark]) })
  }

  rows
}

fn add_tier(edit rows: List<Row>, tier: Int, hands: [List<Tile>]) {
  proved require is_ranked(rows) and every row in rows { row.tier <= tier }
  proved require every hand in hands {
    hand.size > 0 and every tile in hand { tile.tier == tier }
  }

  claim is_ranked(rows) and every row in rows { row.tier <= tier }
  claim is_permutation(tiles_in(rows), tiles_in(old rows) + gathered(hands))
  claim every width: Int {
    every plan: Plan {
      if dealt_rows_fit(old rows, width, plan) and hands_fit(hands, width) {
        dealt_rows_fit(rows, width, plan)
      }
    }
  }

  claim every plan: Plan {
    if is_in_order(tiles_in(old rows), plan) and not rules.is_ordered(tier, plan) {
      is_in_order(tiles_in(rows), plan)
    }
  }

  for at, hand in hands {
    invariant is_ranked(rows) and every row in rows { row.tier <= tier }
    invariant is_permutation(tiles_in(rows), tiles_in(old rows) + gathered(hands[..at]))

    // Every other row is mirrored, so that the wide marks don't line up on one side.
    var mixed = interleaved(hand)
    if rows.size % 2 == 1 { mixed.reverse() }
    prove width_of(mixed) == width_of(hand)
    rows.push(Row { tier, tiles: mixed })
  }
}

fn split_tier(tiles: [Tile], width: Length, aim: Aim) -> List<List<Tile>>? {
  claim if result is some(hands) { is_dealt(hands, tiles) and hands_fit(hands, width) }
  claim if each_fits(tiles, width) { result is not none }

  if aim is :tightest { return grouping.tightest(tiles, width) }

  dealt = try deal_tier(tiles, width, aim)
  if aim is :packed
      and pack(tiles, width) is some(packed)
      and height_of(packed) < height_of(dealt) {
    return packed
  }

  dealt
}

fn height_of(hands: [List<Tile>]) -> Int { hands.sum(hand => height(hand)) }

// Dealing spreads large margins and raised marks over all the rows, and makes each row as tall as
// they are. This takes the largest first, and puts each tile in the first row that has room. Tiles
// that need only the tier's least margin start no row, and those left over are dealt as usual.
fn pack(tiles: [Tile], width: Length) -> List<List<Tile>>? {
  claim if result is some(hands) { is_dealt(hands, tiles) and hands_fit(hands, width) }

  least_margin = try tiles.map(tile => tile.margin_above).min()
  deck = tiles.sorted_by(tile => (-fixed_height(tile), -tile.outer_height()))
  var hands = List<List<Tile>>(), widths = List<Int>(), rest = List<Tile>()
  for at, tile in deck {
    invariant is_permutation(gathered(hands) + rest, deck[..at])
    invariant hands_fit(hands, width) and widths.size == hands.size
    invariant every hand in hands { hand.size > 0 }
    invariant every row in 0..hands.size { widths[row] == width_of(hands[row]) }

    if widths.find_where(used => used + tile.outer_width() <= width) is some(row) {
      proof dealing_adds_one(hands, row, tile)
      hands[row].push(tile)
      widths[row] += tile.outer_width()
    } else if fixed_height(tile) > 2 * least_margin and tile.outer_width() <= width {
      hands.push([tile])
      widths.push(tile.outer_width())
    } else {
      rest.push(tile)
    }
  }

  others = try deal_tier(rest, width, :shortest)
  proof deals_join(hands, others, rest, tiles)
  hands + others
}

// The height that a tile needs apart from what its weight gives it.
fn fixed_height(tile: Tile) -> Int {
  if tile.size.is_raised { tile.outer_height() } else { 2 * tile.margin_above }
}

fn is_wide(tile: Tile) -> Bool { tile.crop.width >= 2 * tile.crop.height }

// Trying every number of rows takes time in the square of a tier's size, and gains little in a
// large one, where tall marks are in most rows anyway.
const most_to_compare = 32

// The wide tiles are dealt first, so that each row gets its share of them, and the narrowest last,
// to even the rows out.
fn deal_tier(tiles: [Tile], width: Length, aim: Aim) -> List<List<Tile>>? {
  claim if result is some(hands) { is_dealt(hands, tiles) and hands_fit(hands, width) }
  claim if each_fits(tiles, width) { result is not none }

  if tiles.is_empty() { return [] }
  deck = tiles.sorted_by(tile => (not is_wide(tile), -tile.bulk))
  if aim is not :fewest and deck.size <= most_to_compare { return shortest_deal(deck, width) }

  row_count = deck.size.partition_point(count => deal(deck, count, width) is none)
  deal(deck, row_count, width)
}

// Tries every number of rows, and keeps the fewest if there's a tie.
fn shortest_deal(deck: [Tile], width: Length) -> List<List<Tile>>? {
  claim if result is some(hands) { is_dealt(hands, deck) and hands_fit(hands, width) }
  claim if each_fits(deck, width) and deck.size > 0 { result is not none }

  least_row = deck.map(tile => tile.outer_height()).min() else 0
  var best: List<List<Tile>>? = none, best_height = 0
  for count in 1..deck.size + 1 {
    if best is not none and count * least_row >= best_height { break }
    hands = deal(deck, count, width) else continue
    total = height_of(hands)
    if best is none or total < best_height {
      best = hands
      best_height = total
    }
  }

  best
}

// What has been dealt to a row so far.
data Load { row: Size, count: Size, bulk: Int }

fn Load.plus(self, tile: Tile) -> Load {
  Load { row: @row, count: @count + 1, bulk: @bulk + tile.bulk }
}

// A tie goes to the row with more tiles. That keeps narrow ones together, and as they tend to be
// tall, it saves height.
fn is_emptier(a: Load, b: Load) -> Bool { (a.bulk, -a.count, a.row) < (b.bulk, -b.count, b.row) }

// Starts each row with a tile, and gives each of the rest to the emptiest row. Returns none if a
// tile doesn't fit there.
fn deal(deck: [Tile], row_count: Size, width: Length) -> List<List<Tile>>? {
  require row_count <= deck.size
  claim if result is some(dealt) { is_dealt(dealt, deck) and hands_fit(dealt, width) }
  claim if each_fits(deck, width) and row_count == deck.size { result is not none }

  var hands = List.filled(row_count, List<Tile>()), loads = Heap<Load>()
  var widths = List.filled(row_count, 0)
  for at, tile in deck {
    invariant is_permutation(gathered(hands), deck[..at])
    invariant hands_fit(hands, width) and hands.size == row_count and widths.size == row_count
    invariant every row in 0..row_count { widths[row] == width_of(hands[row]) }
    invariant every row in at..row_count { widths[row] == 0 }
    invariant every row in 0..min(at, row_count) { hands[row].size > 0 }

    emptiest = if at < row_count {
      Load { row: at, count: 0, bulk: 0 }
    } else {
      try loads.pop(is_emptier)
    }

    load = emptiest.plus(tile)
    widths[load.row] += tile.outer_width()
    if widths[load.row] > width { return none }
    proof dealing_adds_one(hands, load.row, tile)
    hands[load.row].push(tile)
    loads.push(load, is_emptier)
  }

  hands
}

// Spreads the wide tiles evenly among the compact ones.
fn interleaved(tiles: [Tile]) -> List<Tile> {
  claim is_permutation(result, tiles)

  wide = tiles.filter(tile => is_wide(tile))
  compact = tiles.filter(tile => not is_wide(tile))
  var mixed = List<Tile>(), next_wide = 0, next_compact = 0
  proof permutation_partition(tiles, tile => is_wide(tile), tile => not is_wide(tile))
  for at in 0..tiles.size {
    invariant next_wide + next_compact == at
    invariant 0 <= next_wide <= wide.size and 0 <= next_compact <= compact.size
    invariant is_permutation(mixed, wide[..next_wide] + compact[..next_compact])

    // Tile i of a kind that has n belongs (i + 1/2) / n of the way along the row.
    if (2 * next_wide + 1) * compact.size <= (2 * next_compact + 1) * wide.size {
      mixed.push(wide[next_wide])
      next_wide += 1
    } else {
      mixed.push(compact[next_compact])
      next_compact += 1
    }
  }

  mixed
}

proof fn deals_join(hands: [List<Tile>], others: [List<Tile>], rest: [Tile], deck: [Tile]) {
  require is_permutation(gathered(hands) + rest, deck), is_dealt(others, rest)
  require every hand in hands { hand.size > 0 }
  claim is_dealt(hands + others, deck)
}
