// Turns marks into tiles, which are marks that have a size and a margin but no position yet.

import ../logowall { ClearSpace, Length, Mark, Options, Problem, Rect, max_length }
import ./ink { Shape }
import ./sizing { Sizing }

// A mark that has been measured. That's done once, however many scales are tried.
pub data Measured { mark: Size, tier: Int, clear_space: ClearSpace, crop: Rect, shape: Shape }

pub data Tile {
  mark: Size,
  tier: Int,
  crop: Rect,
  size: Sizing,
  // The center of ink, from the ink's top left corner.
  center_x: Length,
  center_y: Length,
  clear_space: Length,
  // The empty space on each side of the ink.
  margin: Length,
} where margin >= clear_space

pub fn Tile.outer_width(self) -> Int { @size.width + 2 * @margin }

// How far the tile reaches above and below its center of ink.
pub fn Tile.ascent(self) -> Int { @center_y + @margin }
pub fn Tile.descent(self) -> Int { @size.height - @center_y + @margin }

pub fn measure_all(marks: [Mark]) -> List<Measured> {
  var measured = List<Measured>()
  for at, mark in marks {
    if not ink.is_complete(mark.grid) { fail Problem.wrong_cell_count(at) }
    crop = ink.bounds(mark.grid) else fail Problem.no_ink(at)
    shape = ink.measure(ink.cropped(mark.grid, crop))
    measured.push(Measured {
      mark: at,
      tier: mark.tier,
      clear_space: mark.clear_space,
      crop,
      shape,
    })
  }

  measured
}

// `scale` is the prominence of the highest tier. Returns none if a tile is too large for any frame.
pub fn at_scale(marks: [Measured], scale: F64, options: Options) -> List<Tile>? {
  prominences = prominence_by_tier(marks, scale, options)
  var tiles = List<Tile>()
  for mark in marks {
    tiles.push(try tile_for(mark, prominences[mark.tier], options))
  }

  tiles
}

fn prominence_by_tier(marks: [Measured], scale: F64, options: Options) -> Map<Int, F64> {
  var prominences = Map<Int, F64>(), prominence = scale
  for tier in Set.of(marks.map(mark => mark.tier)).keys().sorted() {
    prominences[tier] = prominence
    prominence *= F64(options.tier_percent) / 100.0
  }

  prominences
}

fn tile_for(mark: Measured, prominence: F64, options: Options) -> Tile? {
  size = try sizing.size_for(mark.shape, prominence, options)
  clear_space = try in_units(mark.clear_space, size.height)
  half_gap = try (prominence * F64(options.gap_percent) / 200.0).round().to_int(0, max_length)
  Tile {
    mark: mark.mark,
    tier: mark.tier,
    crop: mark.crop,
    size,
    center_x: part_of(size.width, mark.shape.center_x),
    center_y: part_of(size.height, mark.shape.center_y),
    clear_space,
    margin: max(clear_space, half_gap),
  }
}

// A clear space is a minimum, so it's rounded up.
fn in_units(clear_space: ClearSpace, height: Length) -> Length? {
  match clear_space {
    :units(units) => units
    :percent_of_height(percent) => Length.of((height * percent).ceil_div(100))
  }
}

fn part_of(length: Length, share: F64) -> Length {
  (F64(length) * share).round().to_int(0, length) else panic("a center of ink is inside its box")
}
