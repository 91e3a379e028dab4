// Splits a tier that keeps its order into rows, as even in width as that order allows.
//
// The most even split has the least sum of the squares of its rows' widths. A split is a list of
// cuts, from 0 to the number of tiles, with a row between each cut and the next.

import ../logowall { Length }
import ./tiles { Tile }

// Takes as few rows as it can. Returns none if some tile is wider than a row may be.
pub fn split(tiles: [Tile], width: Length) -> List<List<Tile>>? {
  if tiles.any(tile => tile.outer_width() > width) { return none }

  line = Line(tiles, width)
  cut_up(tiles, line.most_even(line.earliest_cuts(), line.latest_cuts()))
}

fn cut_up(tiles: [Tile], cuts: [Int]) -> List<List<Tile>> {
  List.filled_by(cuts.size - 1, row => copy tiles[cuts[row]..cuts[row + 1]])
}

// The tiles side by side, to be cut into rows of at most `width`. Tile i starts at `edges[i]`.
type Line { edges: List<Int>, width: Length }

fn Line.new(tiles: [Tile], width: Length) -> Line {
  var edges: List<Int> = [0]
  for at, tile in tiles { edges.push(edges[at] + tile.outer_width()) }
  Line { edges, width }
}

fn Line.end(self) -> Int { @edges.size - 1 }
fn Line.span(self, start: Int, end: Int) -> Int { @edges[end] - @edges[start] }

// Filling each row in turn, from either end, takes the fewest rows. Any other split with that many
// has its cuts between these two's.
fn Line.latest_cuts(self) -> List<Int> {
  var cuts: List<Int> = [0]
  for at in 0..@end() {
    if @span(cuts[cuts.size - 1], at + 1) > @width { cuts.push(at) }
  }

  cuts + [@end()]
}

fn Line.earliest_cuts(self) -> List<Int> {
  var cuts: List<Int> = [@end()]
  for at in reverse 0..@end() {
    if @span(at, cuts[cuts.size - 1]) > @width { cuts.push(at + 1) }
  }

  (cuts + [0]).reversed()
}

// The places where a cut may be, including both of these.
data Range { first: Int, last: Int }

// The most even way to reach a cut: its sum of squares so far, and where its last row starts.
data Route { cost: i128, start: Int }

// Chooses each cut from its own range. Of equally even splits it takes the one with the latest
// cuts, so that the wider rows come first.
fn Line.most_even(self, earliest: [Int], latest: [Int]) -> List<Int> {
  // Two ranges share at most an end, so cut n at place p can keep its route at n + p.
  var routes = List.filled(latest.size + @end(), Route { cost: 0, start: 0 })
  for cut in 1..latest.size {
    starts = Range { first: earliest[cut - 1], last: latest[cut - 1] }
    @find_routes(edit routes, cut, starts, Range { first: earliest[cut], last: latest[cut] })
  }

  var cuts = List.filled(latest.size, @end())
  for cut in reverse 1..cuts.size { cuts[cut - 1] = routes[cut + cuts[cut]].start }
  cuts
}

// A row that ends later never does best to start earlier. So the route to the middle of `ends`
// divides the starts that are worth trying for the rest.
fn Line.find_routes(self, edit routes: List<Route>, cut: Int, starts: Range, ends: Range) {
  if ends.first > ends.last { return }

  end = (ends.first + ends.last) / 2
  var best: Route? = none
  for start in reverse starts.first..starts.last + 1 {
    span = @span(start, end)
    if span > @width { break }
    cost = routes[cut - 1 + start].cost + span * span
    if best is some(route) and route.cost <= cost { continue }
    best = Route { cost, start }
  }

  route = best else panic("a row from the latest start always fits")
  routes[cut + end] = route
  @find_routes(
    edit routes,
    cut,
    Range { ..starts, last: route.start },
    Range { ..ends, last: end - 1 },
  )
  @find_routes(
    edit routes,
    cut,
    Range { ..starts, first: route.start },
    Range { ..ends, first: end + 1 },
  )
}
