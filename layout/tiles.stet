// Turns marks into tiles, which are marks that have a size and a margin but no position yet.

import ../logowall {
  ClearSpace, Grid, Length, Mark, Options, Plan, Rect, SectionProblem, max_length,
}
import ./ink { Shape }
import ./rules { is_enough, is_in_proportion, is_same_artwork, is_trimmed, is_within_limits }
import ./sizing { Sizing }

// A mark that has been measured. That's done once, however many scales are tried.
pub data Measured {
  mark: Size,
  tier: Int,
  clear_space: ClearSpace,
  least_height: Length,
  crop: Rect,
  shape: Shape,
}

pub data Given { beside: Length = 0, above: Length = 0, below: Length = 0 }

pub data Tile {
  mark: Size,
  tier: Int,
  crop: Rect,
  size: Sizing,
  // The size that the mark would have without its least height.
  unraised: Sizing,
  // The center of ink, from the ink's top left corner.
  center_x: Length,
  center_y: Length,
  clear_space: Length,
  // The empty space that the ink asks for on each side, which is its clear space or half its tier's
  // gap, whichever is more.
  margin: Length,
  // How much of that has given way to an edge. Only edges.stet sets this, for a raised mark.
  given: Given = Given {},
  // The outer width before any rounding, in thousandths of the tier's weight. Rows are dealt by
  // this, since it stays the same as a wall grows, apart from limits, least heights and clear
  // spaces in units.
  bulk: Int,
}
  where margin - given.beside >= clear_space
    and margin - given.above >= clear_space
    and margin - given.below >= clear_space
    and center_y <= size.height

// What's left of the margin on each side.
pub fn Tile.kept_beside(self) -> Int { @margin - @given.beside }
fn Tile.kept_above(self) -> Int { @margin - @given.above }
fn Tile.kept_below(self) -> Int { @margin - @given.below }

pub fn Tile.outer_width(self) -> Int { @size.width + 2 * @kept_beside() }
pub fn Tile.outer_height(self) -> Int { @size.height + @kept_above() + @kept_below() }

// How far the tile reaches above and below its center of ink.
pub fn Tile.ascent(self) -> Int { @center_y + @kept_above() }
pub fn Tile.descent(self) -> Int { @size.height - @center_y + @kept_below() }

pub fn measure_all(marks: [Mark]) -> List<Measured> {
  claim if succeeds { are_measures_of(result, marks) }
  claim succeeds == rules.are_drawable(marks)
  claim if fails :wrong_cell_count(at) { rules.is_first_ragged(marks, at) }
  claim if fails :no_ink(at) { rules.is_first_blank(marks, at) }
  claim if fails { fails :wrong_cell_count(_) or fails :no_ink(_) }

  var measured = List<Measured>()
  for at, mark in marks {
    invariant measured.size == at and rules.are_drawable(marks[..at])
    invariant every i in 0..at { is_measure_of(measured[i], marks[i], i) }
    invariant every i in 0..at {
      shape_in(marks[i].grid, measured[i].crop) returns _
        and identical(measured[i].shape, shape_in(marks[i].grid, measured[i].crop))
    }

    if not ink.is_complete(mark.grid) { fail SectionProblem.wrong_cell_count(at) }
    crop = ink.bounds(mark.grid) else fail SectionProblem.no_ink(at)
    proof rules.has_one_crop(mark.grid, crop)
    shape = shape_in(mark.grid, crop)
    measured.push(Measured {
      mark: at,
      tier: mark.tier,
      clear_space: mark.clear_space,
      least_height: mark.least_height,
      crop,
      shape,
    })
  }

  measured
}

// Measuring a cropped copy keeps the border out of the result, even out of its rounding.
fn shape_in(grid: Grid, crop: Rect) -> Shape { ink.measure(ink.cropped(grid, crop)) }

// `scale` is the weight of the highest tier. Returns none if a tile is too large for any frame.
pub fn at_scale(marks: [Measured], scale: F64, plan: Plan, options: Options) -> List<Tile>? {
  claim if result is some(sized) { are_tiles_of(sized, marks, options) }
  claim if scale == 0.0 and marks.all(mark => can_be_bare(mark, options)) {
    result is some(sized) and every i, mark in marks { is_bare(sized[i], mark) }
  }

  weights = weight_by_tier(marks, scale, plan, options)
  var tiles = List<Tile>()
  for at, mark in marks {
    invariant tiles.size == at
    invariant every i in 0..at {
      is_tile_of(tiles[i], marks[i], options)
        and weights.get(marks[i].tier) is some(weight)
        and sizing.size_for(marks[i].shape, weight, options, marks[i].least_height) == tiles[i].size
    }

    tiles.push(try tile_for(mark, weights[mark.tier], options))
  }

  tiles
}

fn weight_by_tier(marks: [Measured], scale: F64, plan: Plan, options: Options) -> Map<Int, F64> {
  claim if scale == 0.0 {
    every _, each in result { each == 0.0 }
  }

  var weights = Map<Int, F64>(), weight = scale
  for rank, tier in Set.of(marks.map(mark => mark.tier)).keys().sorted() {
    invariant if scale == 0.0 {
      weight == 0.0 and every _, each in weights { each == 0.0 }
    }

    percent = plan.for_tier(tier).size_percent else options.tier_percent
    if rank > 0 { weight *= F64(percent) / 100.0 }
    weights[tier] = weight
  }

  weights
}

fn tile_for(mark: Measured, weight: F64, options: Options) -> Tile? {
  claim if result is some(tile) {
    is_tile_of(tile, mark, options)
      and sizing.size_for(mark.shape, weight, options, mark.least_height) == tile.size
  }

  claim if weight == 0.0 and can_be_bare(mark, options) {
    result is some(tile) and is_bare(tile, mark)
  }

  size = try sizing.size_for(mark.shape, weight, options, mark.least_height)
  clear_space = try in_units(mark.clear_space, size.height)
  prove if weight == 0.0 { (weight * F64(options.gap_percent) / 200.0).round() == 0.0 }

  half_gap = try (weight * F64(options.gap_percent) / 200.0).round().to_int(0, max_length)
  margin = max(clear_space, half_gap)
  (center_x, center_y) = mark.shape.center(size.width, size.height)
  Tile {
    mark: mark.mark,
    tier: mark.tier,
    crop: mark.crop,
    size,
    unraised: if size.is_raised { unraised_size(mark, weight, options) } else { size },
    center_x,
    center_y,
    clear_space,
    margin,
    bulk: bulk(mark, size, weight, options),
  }
}

fn unraised_size(mark: Measured, weight: F64, options: Options) -> Sizing {
  sizing.size_for(mark.shape, weight, options)
    else panic("no mark is larger without its least height")
}

fn bulk(mark: Measured, size: Sizing, weight: F64, options: Options) -> Int {
  // Near a weight of 0, lengths are left in the frame's units. Elsewhere `share` is exactly 1.
  unit = max(weight, 1.0)
  share = weight / unit

  shape = mark.shape
  thickness = if size.is_cut or size.is_raised {
    F64(min(size.width, size.height)) / unit
  } else {
    share / sizing.weight_per_unit(shape, options.ink_percent)
  }

  cell = thickness / F64(shape.short_side())
  clear_space = match mark.clear_space {
    :units(units) => F64(units) / unit
    :percent_of_height(percent) => cell * F64(shape.height * percent) / 100.0
  }

  margin = max(clear_space, share * F64(options.gap_percent) / 200.0)
  (1000.0 * (cell * F64(shape.width) + 2.0 * margin)).round().to_int_clamped()
}

// A clear space is a minimum, so it's rounded up.
fn in_units(clear_space: ClearSpace, height: Length) -> Length? {
  match clear_space {
    :units(units) => units
    :percent_of_height(percent) => Length.of((height * percent).ceil_div(100))
  }
}

spec fn is_measure_of(measured: Measured, mark: Mark, at: Int) -> Bool {
  measured.mark == at
    and measured.tier == mark.tier
    and measured.clear_space == mark.clear_space
    and measured.least_height == mark.least_height
    and is_trimmed(mark.grid, measured.crop)
    and measured.crop == rules.crop_of(mark.grid)
    and measured.shape.width == measured.crop.width
    and measured.shape.height == measured.crop.height
    and has_moments(measured.shape, rules.cells_in(mark.grid, measured.crop, measured.crop.height))
}

spec fn has_moments(shape: Shape, cells: [u8]) -> Bool {
  shape.ink == rules.ink_in(cells, shape.width, shape.height)
    and shape.moment_x == rules.moment_x(cells, shape.width, shape.height)
    and shape.moment_y == rules.moment_y(cells, shape.width, shape.height)
}

pub spec fn is_center_of(x: Int, y: Int, width: Int, height: Int, shape: Shape) -> Bool {
  rules.is_center(x, width, shape.width, shape.ink, shape.moment_x)
    and rules.is_center(y, height, shape.height, shape.ink, shape.moment_y)
}

pub spec fn are_measures_of(measured: [Measured], marks: [Mark]) -> Bool {
  measured.size == marks.size and every i, a in measured {
    is_measure_of(a, marks[i], i) and every j, b in measured {
      if is_same_artwork(marks[i].grid, a.crop, marks[j].grid, b.crop) {
        identical(a.shape, b.shape)
      }
    }
  }
}

// Only the least heights differ.
pub spec fn are_alike(a: [Measured], b: [Measured]) -> Bool {
  a.size == b.size and every at, mark in a {
    identical(mark, Measured { ..b[at], least_height: mark.least_height })
  }
}

spec fn is_tile_of(tile: Tile, mark: Measured, options: Options) -> Bool {
  tile.mark == mark.mark
    and tile.tier == mark.tier
    and tile.crop == mark.crop
    and is_in_proportion(tile.size.width, tile.size.height, mark.shape.width, mark.shape.height)
    and is_within_limits(tile.size.width, tile.size.height, options)
    and sizing.is_flagged_right(tile.size, mark.shape, options)
    and (if sizing.allows(mark.shape, mark.least_height, options) {
      sizing.is_raised_right(
        tile.size.width, tile.size.height, tile.size.is_raised, mark.shape, mark.least_height,
      )
    })
    and (if mark.least_height == 0 { not tile.size.is_raised })
    and is_enough(tile.clear_space, mark.clear_space, tile.size.height)
    and is_center_of(tile.center_x, tile.center_y, tile.size.width, tile.size.height, mark.shape)
}

pub spec fn are_tiles_of(tiles: [Tile], marks: [Measured], options: Options) -> Bool {
  tiles.size == marks.size and every i, a in marks {
    is_tile_of(tiles[i], a, options) and every j, b in marks {
      if a.tier == b.tier and identical(a.shape, b.shape) and a.least_height == b.least_height {
        tiles[i].size == tiles[j].size
      }
    }
  }
}

pub spec fn least_extent(mark: Measured) -> rules.Extent {
  rules.least_extent(mark.clear_space, mark.least_height, mark.shape.width, mark.shape.height)
}

// The limits allow the mark its least height, and so would the largest frame.
pub spec fn can_be_bare(mark: Measured, options: Options) -> Bool {
  sizing.allows(mark.shape, mark.least_height, options)
    and least_extent(mark).width <= max_length
    and least_extent(mark).height <= max_length
}

// The mark has shrunk to its least height, and keeps only its clear space around it.
pub spec fn is_bare(tile: Tile, mark: Measured) -> Bool {
  not tile.size.is_cut
    and tile.outer_width() == least_extent(mark).width
    and tile.outer_height() == least_extent(mark).height
}
