// Splits a tier that keeps its order into rows, as even in width as that order allows.
//
// The most even split has the least sum of the squares of its rows' widths. A split is a list of
// cuts, from 0 to the number of tiles, with a row between each cut and the next.

import ../../logowall { Length }
import ../row_terms { each_fits, gathered, hands_fit }
import ../tiles { Tile }

// Takes the fewest rows that are within `room` of height, or else the number that's shortest.
// Returns none if some tile is wider than a row may be.
pub fn split(tiles: [Tile], width: Length, room: Int? = none) -> List<List<Tile>>? {
  claim if result is some(hands) { is_split_of(hands, tiles, width) }
  claim (result is not none) == each_fits(tiles, width)

  if tiles.any(tile => tile.outer_width() > width) { return none }

  line = Line(tiles, width)
  fewest = line.most_even(line.earliest_cuts(), line.latest_cuts())
  cut_up(tiles, width, if room is some(most) { line.shortened(fewest, most) } else { fewest })
}

// The search for the cuts isn't proved, so its rows are checked here.
fn cut_up(tiles: [Tile], width: Length, cuts: [Int]) -> List<List<Tile>> {
  claim is_split_of(result, tiles, width)

  var hands = List<List<Tile>>(), start = 0
  while start < tiles.size {
    end = cuts[hands.size + 1]
    hand = tiles[start..end]
    if hand.is_empty() or hand.sum(tile => tile.outer_width()) > width {
      panic("each row of a split has tiles, and fits")
    }

    hands.push(copy hand)
    start = end
  }

  hands
}

// The tiles side by side, to be cut into rows of at most `width`. Tile i starts at `edges[i]`.
type Line { edges: List<Int>, ascents: List<Int>, descents: List<Int>, width: Length }

fn Line.new(tiles: [Tile], width: Length) -> Line {
  var edges: List<Int> = [0]
  for at, tile in tiles { edges.push(edges[at] + tile.outer_width()) }
  ascents = tiles.map(tile => tile.ascent())
  descents = tiles.map(tile => tile.descent())
  Line { edges, ascents, descents, width }
}

fn Line.end(self) -> Int { @edges.size - 1 }
fn Line.span(self, start: Int, end: Int) -> Int { @edges[end] - @edges[start] }

// This is the total of `rows.height`, which is too slow to call for thousands of splits.
fn Line.height(self, cuts: [Int]) -> Int {
  var total = 0
  for row in 1..cuts.size {
    (start, end) = (cuts[row - 1], cuts[row])
    total += (@ascents[start..end].max() else 0) + (@descents[start..end].max() else 0)
  }

  total
}

// Trying every number of rows takes time in the square of a tier's size. So the search ends when
// this many more have saved no height, which can only happen to a tier with more marks than that.
const most_in_vain = 1_000

// Adds a row at a time until the split is within `room`. If none is, returns the shortest.
fn Line.shortened(self, fewest: [Int], room: Int) -> List<Int> {
  var cuts = copy fewest, best = copy fewest, best_height = @height(fewest)

  // Every row has a tile of its own, so n rows are at least as tall as the n shortest tiles.
  heights = List.filled_by(@end(), at => @ascents[at] + @descents[at]).sorted()
  var least_height = heights[..fewest.size - 1].sum()
  for next in heights[fewest.size - 1..] {
    least_height += next
    if best_height <= room or best_height <= least_height { break }
    if cuts.size - best.size >= most_in_vain { break }

    // With one more row, each cut is between two neighbors in the last split.
    var earliest: List<Int> = [0]
    earliest.extend(cuts)
    cuts.push(@end())
    cuts = @most_even(earliest, cuts)
    height = @height(cuts)
    if height < best_height {
      best = cuts
      best_height = height
    }
  }

  best
}

// Filling each row in turn, from either end, takes the fewest rows. Any other split with that many
// has its cuts between these two's.
fn Line.latest_cuts(self) -> List<Int> {
  var cuts: List<Int> = [0]
  for at in 0..@end() {
    if @span(cuts[cuts.size - 1], at + 1) > @width { cuts.push(at) }
  }

  cuts + [@end()]
}

fn Line.earliest_cuts(self) -> List<Int> {
  var cuts: List<Int> = [@end()]
  for at in reverse 0..@end() {
    if @span(at, cuts[cuts.size - 1]) > @width { cuts.push(at + 1) }
  }

  (cuts + [0]).reversed()
}

// The places where a cut may be, including both of these.
data Range { first: Int, last: Int }

// The most even way to reach a cut: its sum of squares so far, and where its last row starts.
data Route { cost: i128, start: Int }

// Chooses each cut from its own range. Of equally even splits it takes the one with the latest
// cuts, so that the wider rows come first.
fn Line.most_even(self, earliest: [Int], latest: [Int]) -> List<Int> {
  // Two ranges share at most an end, so cut n at place p can keep its route at n + p.
  var routes = List.filled(latest.size + @end(), Route { cost: 0, start: 0 })
  for cut in 1..latest.size {
    starts = Range { first: earliest[cut - 1], last: latest[cut - 1] }
    @find_routes(edit routes, cut, starts, Range { first: earliest[cut], last: latest[cut] })
  }

  var cuts = List.filled(latest.size, @end())
  for cut in reverse 1..cuts.size { cuts[cut - 1] = routes[cut + cuts[cut]].start }
  cuts
}

// A row that ends later never does best to start earlier. So the route to the middle of `ends`
// divides the starts that are worth trying for the rest. A row from the last start always fits.
fn Line.find_routes(self, edit routes: List<Route>, cut: Int, starts: Range, ends: Range) {
  decreases ends.last - ends.first

  end = (ends.first + ends.last) / 2
  var best = Route { cost: i128.max_value(), start: starts.last }
  for start in reverse starts.first..starts.last + 1 {
    span = @span(start, end)
    if span > @width { break }
    cost = routes[cut - 1 + start].cost + span * span
    if cost < best.cost { best = Route { cost, start } }
  }

  routes[cut + end] = best
  if ends.first < end {
    earlier = Range { ..ends, last: end - 1 }
    @find_routes(edit routes, cut, Range { ..starts, last: best.start }, earlier)
  }

  if end < ends.last {
    later = Range { ..ends, first: end + 1 }
    @find_routes(edit routes, cut, Range { ..starts, first: best.start }, later)
  }
}

pub spec fn is_split_of(hands: [List<Tile>], tiles: [Tile], width: Int) -> Bool {
  gathered(hands) == tiles and hands_fit(hands, width) and every hand in hands { hand.size > 0 }
}
