// Picks the size at which a shape has a given prominence.
//
// A mark's prominence is the side of the solid square that looks as heavy as it does.

import ../logowall { Length, Limit, Options, Percent, max_length }
import ./ink { Shape }
import ./rules { is_in_proportion, is_within_limits }

pub data Sizing {
  width: Length,
  height: Length,
  // This is set if the shape is as large as that limit allows.
  limit: Limit? = none,
  // Whether it would have been larger without the limit, before rounding.
  is_cut: Bool = false,
  // Whether it would have been smaller without its least height.
  is_raised: Bool = false,
}

// Returns none if a side would be longer than any frame's. A side may round to 0.
pub fn size_for(
  shape: Shape,
  prominence: F64,
  options: Options,
  least_height: Length = 0,
) -> Sizing? {
  claim if result is some(size) {
    is_in_proportion(size.width, size.height, shape.width, shape.height)
      and is_within_limits(size.width, size.height, options)
      and is_flagged_right(size, shape, options)
  }

  claim if result is some(size) and allows(shape, least_height, options) {
    is_raised_right(size.width, size.height, size.is_raised, shape, least_height)
  }

  spec thickness = rules.least_thickness(least_height, shape.width, shape.height)
  spec width = rules.drawn_length(shape.width, thickness, shape.width, shape.height)
  spec height = rules.drawn_length(shape.height, thickness, shape.width, shape.height)

  claim if prominence == 0.0
      and allows(shape, least_height, options)
      and max(width, height) <= max_length {
    result is some(size) and size.width == width and size.height == height and not size.is_cut
  }

  claim if result is some(size) and least_height == 0 { not size.is_raised }

  ideal = prominence / prominence_per_unit(shape, options.ink_percent)

  // A limit may bring even a mark that's far too large back into the frame.
  by_weight = ideal.round().to_int_clamped(0, max_length + 1)
  prove if prominence == 0.0 { ideal == 0.0 or ideal.is_nan() }
  prove if prominence == 0.0 { by_weight == 0 }

  wanted = max(by_weight, least_short_side(shape, least_height))
  is_raised = wanted > by_weight
  if tightest_cap(shape, options) is some(cap) and cap.short_side <= wanted {
    is_cut = ideal > F64(cap.short_side)
    proof allowed_is_within_limits(shape, cap.short_side, options)
    return Sizing { ..try scaled(shape, cap.short_side), limit: cap.limit, is_cut, is_raised }
  }

  prove is_allowed(shape, wanted, options)
  Sizing { ..try scaled(shape, try Length.of(wanted)), is_raised }
}

// Whether the limits leave a shape less than one unit thick, or below its least height, in any
// frame.
pub fn is_ruled_out(shape: Shape, least_height: Length, options: Options) -> Bool {
  claim result == not allows(shape, least_height, options)

  tightest_cap(shape, options) is some(cap)
    and cap.short_side < max(1, least_short_side(shape, least_height))
}

// The shortest that a shape's short side can be, if the shape is to be this tall.
fn least_short_side(shape: Shape, height: Length) -> Int {
  claim result == rules.least_thickness(height, shape.width, shape.height)

  if height == 0 { 0 } else { longest_short_side(shape, shape.height, height - 1) + 1 }
}

// The longest that a limit lets a shape's short side be.
data Cap { limit: Limit, short_side: Int }

fn tightest_cap(shape: Shape, options: Options) -> Cap? {
  claim (result is none) == (options.max_width is none and options.max_height is none)
  claim if result is some(cap) { is_allowed(shape, cap.short_side, options) }
  claim if result is some(cap) {
    rules.would_exceed(cap.limit, cap.short_side + 1, shape.width, shape.height, options)
  }

  by_width = options.max_width.map(most => Cap {
    limit: :max_width,
    short_side: longest_short_side(shape, shape.width, most),
  })

  by_height = options.max_height.map(most => Cap {
    limit: :max_height,
    short_side: longest_short_side(shape, shape.height, most),
  })

  if by_width is some(a) and by_height is some(b) and b.short_side < a.short_side { return b }
  by_width else by_height
}

// Undoes the rounding in `scaled`, to keep one side of the shape within `most`.
fn longest_short_side(shape: Shape, side: Length, most: Length) -> Int {
  ((2 * most + 1) * shape.short_side() - 1) / (2 * side)
}

// The prominence of a shape that's drawn in a box of this area.
//
// Going by ink alone would blow up a fine outline, and going by its box alone would let a solid
// block drown it, so the weight is a geometric mean of the two areas.
pub fn prominence_of(box_area: F64, shape: Shape, ink_percent: Percent) -> F64 {
  (box_area * shape.density.pow(F64(ink_percent) / 100.0)).sqrt()
}

// The shape's prominence when its short side is one unit long.
pub fn prominence_per_unit(shape: Shape, ink_percent: Percent) -> F64 {
  prominence_of(F64(shape.long_side()) / F64(shape.short_side()), shape, ink_percent)
}

// The short side is exact and the long one is rounded, since half a unit would show on a thin
// wordmark's height, but doesn't on its width.
fn scaled(shape: Shape, short: Length) -> Sizing? {
  claim if result is some(size) {
    is_in_proportion(size.width, size.height, shape.width, shape.height)
      and min(size.width, size.height) == short
  }

  spec width = rules.drawn_length(shape.width, short, shape.width, shape.height)
  spec height = rules.drawn_length(shape.height, short, shape.width, shape.height)

  claim (result is not none) == (max(width, height) <= max_length)
  claim if result is some(size) { size.width == width and size.height == height }

  rounded = (2 * short * shape.long_side() + shape.short_side()) / (2 * shape.short_side())
  long = try Length.of(rounded)
  if shape.width >= shape.height {
    Sizing { width: long, height: short }
  } else {
    Sizing { width: short, height: long }
  }
}

pub spec fn is_flagged_right(size: Sizing, shape: Shape, options: Options) -> Bool {
  rules.is_true_flag(size.limit, min(size.width, size.height), shape.width, shape.height, options)
}

pub spec fn allows(shape: Shape, least_height: Int, options: Options) -> Bool {
  not rules.exceeds_limits(least_height, shape.width, shape.height, options)
}

// The size is tall enough, and if it was raised, no smaller one is.
pub spec fn is_raised_right(
  width: Int,
  height: Int,
  is_raised: Bool,
  shape: Shape,
  least_height: Int,
) -> Bool {
  height >= least_height
    and if is_raised {
      min(width, height) == rules.least_thickness(least_height, shape.width, shape.height)
    }
}

// At a given prominence, a least height changes nothing about a shape that's tall enough already,
// and any other is said to be raised.
pub proof fn only_short_shapes_are_raised(
  shape: Shape,
  prominence: F64,
  options: Options,
  least_height: Length,
) {
  claim if size_for(shape, prominence, options) is some(plain)
      and allows(shape, least_height, options) {
    if plain.height >= least_height {
      size_for(shape, prominence, options, least_height) == plain
    } else {
      if size_for(shape, prominence, options, least_height) is some(size) { size.is_raised }
    }
  }
}

// At a given prominence, limits change nothing about a shape that they don't flag.
pub proof fn only_flagged_shapes_shrink(shape: Shape, prominence: F64, options: Options) {
  spec unlimited = Options { ..options, max_width: none, max_height: none }

  claim if size_for(shape, prominence, options) is some(size) and size.limit is none {
    size_for(shape, prominence, unlimited) == size
  }
}

// At this short side, neither side would round to more than its limit.
spec fn is_allowed(shape: Shape, short: Int, options: Options) -> Bool {
  (if options.max_width is some(most) {
    2 * short * shape.width < (2 * most + 1) * shape.short_side()
  })
    and (if options.max_height is some(most) {
      2 * short * shape.height < (2 * most + 1) * shape.short_side()
    })
}

proof fn allowed_is_within_limits(shape: Shape, short: Length, options: Options) {
  require is_allowed(shape, short, options)
  claim if scaled(shape, short) is some(size) { is_within_limits(size.width, size.height, options) }
}
