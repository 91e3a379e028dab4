// Picks the size at which a shape has a given weight.
//
// A mark's weight is the side of the solid square that looks as heavy as it does. Its thickness is
// the shorter side of its rectangle, in the frame's units. A shape's sides are in cells.

import ../logowall { Length, Limit, Options, Percent, max_length }
import ./ink { Shape }
import ./rules { is_in_proportion, is_within_limits }

pub data Sizing {
  width: Length,
  height: Length,
  // This is set if the shape is as large as that limit allows.
  limit: Limit? = none,
  // Whether it would have been larger without the limit, before rounding.
  is_cut: Bool = false,
  // Whether it would have been smaller without its least height.
  is_raised: Bool = false,
}

// Returns none if a side would be longer than any frame's. A side may round to 0.
pub fn size_for(shape: Shape, weight: F64, options: Options, least_height: Length = 0) -> Sizing? {
  claim if result is some(size) {
    is_in_proportion(size.width, size.height, shape.width, shape.height)
      and is_within_limits(size.width, size.height, options)
      and is_flagged_right(size, shape, options)
  }

  claim if result is some(size) and allows(shape, least_height, options) {
    is_raised_right(size.width, size.height, size.is_raised, shape, least_height)
  }

  spec thickness = rules.least_thickness(least_height, shape.width, shape.height)
  spec width = rules.drawn_length(shape.width, thickness, shape.width, shape.height)
  spec height = rules.drawn_length(shape.height, thickness, shape.width, shape.height)

  claim if weight == 0.0
      and allows(shape, least_height, options)
      and max(width, height) <= max_length {
    result is some(size) and size.width == width and size.height == height and not size.is_cut
  }

  claim if result is some(size) and least_height == 0 { not size.is_raised }

  ideal = weight / weight_per_unit(shape, options.ink_percent)

  // A limit may bring even a mark that's far too large back into the frame.
  by_weight = ideal.round().to_int_clamped(0, max_length + 1)
  prove if weight == 0.0 { ideal == 0.0 or ideal.is_nan() }
  prove if weight == 0.0 { by_weight == 0 }

  wanted = max(by_weight, least_thickness(shape, least_height))
  is_raised = wanted > by_weight
  if tightest_cap(shape, options) is some(cap) and cap.thickness <= wanted {
    is_cut = ideal > F64(cap.thickness)
    proof allowed_is_within_limits(shape, cap.thickness, options)
    return Sizing { ..try scaled(shape, cap.thickness), limit: cap.limit, is_cut, is_raised }
  }

  prove is_allowed(shape, wanted, options)
  Sizing { ..try scaled(shape, try Length.of(wanted)), is_raised }
}

// Whether the limits leave a shape less than one unit thick, or below its least height, in any
// frame.
pub fn is_ruled_out(shape: Shape, least_height: Length, options: Options) -> Bool {
  claim result == not allows(shape, least_height, options)

  tightest_cap(shape, options) is some(cap)
    and cap.thickness < max(1, least_thickness(shape, least_height))
}

// The thinnest that a shape can be drawn, if it's to be this tall.
fn least_thickness(shape: Shape, height: Length) -> Int {
  claim result == rules.least_thickness(height, shape.width, shape.height)

  if height == 0 { 0 } else { greatest_thickness(shape, shape.height, height - 1) + 1 }
}

// The thickest that a limit lets a shape be drawn.
data Cap { limit: Limit, thickness: Int }

fn tightest_cap(shape: Shape, options: Options) -> Cap? {
  claim (result is none) == (options.max_width is none and options.max_height is none)
  claim if result is some(cap) { is_allowed(shape, cap.thickness, options) }
  claim if result is some(cap) {
    rules.would_exceed(cap.limit, cap.thickness + 1, shape.width, shape.height, options)
  }

  by_width = options.max_width.map(most => Cap {
    limit: :max_width,
    thickness: greatest_thickness(shape, shape.width, most),
  })

  by_height = options.max_height.map(most => Cap {
    limit: :max_height,
    thickness: greatest_thickness(shape, shape.height, most),
  })

  if by_width is some(a) and by_height is some(b) and b.thickness < a.thickness { return b }
  by_width else by_height
}

// Undoes the rounding in `scaled`, to keep one side of the shape within `most`.
fn greatest_thickness(shape: Shape, side: Length, most: Length) -> Int {
  ((2 * most + 1) * shape.short_side() - 1) / (2 * side)
}

// The weight of a shape that's drawn in a box of this area.
//
// Going by ink alone would blow up a fine outline, and going by its box alone would let a solid
// block drown it, so this goes by a geometric mean of the two areas.
pub fn weight_of(box_area: F64, shape: Shape, ink_percent: Percent) -> F64 {
  (box_area * shape.density.pow(F64(ink_percent) / 100.0)).sqrt()
}

// The shape's weight when it's one unit thick.
pub fn weight_per_unit(shape: Shape, ink_percent: Percent) -> F64 {
  weight_of(F64(shape.long_side()) / F64(shape.short_side()), shape, ink_percent)
}

// The thickness is exact and the long side is rounded, since half a unit would show on a thin
// wordmark's height, but doesn't on its width.
fn scaled(shape: Shape, thickness: Length) -> Sizing? {
  claim if result is some(size) {
    is_in_proportion(size.width, size.height, shape.width, shape.height)
      and min(size.width, size.height) == thickness
  }

  spec width = rules.drawn_length(shape.width, thickness, shape.width, shape.height)
  spec height = rules.drawn_length(shape.height, thickness, shape.width, shape.height)

  claim (result is not none) == (max(width, height) <= max_length)
  claim if result is some(size) { size.width == width and size.height == height }

  rounded = (2 * thickness * shape.long_side() + shape.short_side()) / (2 * shape.short_side())
  long = try Length.of(rounded)
  if shape.width >= shape.height {
    Sizing { width: long, height: thickness }
  } else {
    Sizing { width: thickness, height: long }
  }
}

pub spec fn is_flagged_right(size: Sizing, shape: Shape, options: Options) -> Bool {
  rules.is_true_flag(size.limit, min(size.width, size.height), shape.width, shape.height, options)
}

pub spec fn allows(shape: Shape, least_height: Int, options: Options) -> Bool {
  not rules.exceeds_limits(least_height, shape.width, shape.height, options)
}

// The size is tall enough, and if it was raised, no smaller one is.
pub spec fn is_raised_right(
  width: Int,
  height: Int,
  is_raised: Bool,
  shape: Shape,
  least_height: Int,
) -> Bool {
  height >= least_height
    and if is_raised {
      min(width, height) == rules.least_thickness(least_height, shape.width, shape.height)
    }
}

// At a given weight, a least height changes nothing about a shape that's tall enough already,
// and any other is said to be raised.
pub proof fn only_short_shapes_are_raised(
  shape: Shape,
  weight: F64,
  options: Options,
  least_height: Length,
) {
  claim if size_for(shape, weight, options) is some(plain)
      and allows(shape, least_height, options) {
    if plain.height >= least_height {
      size_for(shape, weight, options, least_height) == plain
    } else {
      if size_for(shape, weight, options, least_height) is some(size) { size.is_raised }
    }
  }
}

// At a given weight, limits change nothing about a shape that they don't flag.
pub proof fn only_flagged_shapes_shrink(shape: Shape, weight: F64, options: Options) {
  spec unlimited = Options { ..options, max_width: none, max_height: none }

  claim if size_for(shape, weight, options) is some(size) and size.limit is none {
    size_for(shape, weight, unlimited) == size
  }
}

// At this thickness, neither side would round to more than its limit.
spec fn is_allowed(shape: Shape, thickness: Int, options: Options) -> Bool {
  (if options.max_width is some(most) {
    2 * thickness * shape.width < (2 * most + 1) * shape.short_side()
  })
    and (if options.max_height is some(most) {
      2 * thickness * shape.height < (2 * most + 1) * shape.short_side()
    })
}

proof fn allowed_is_within_limits(shape: Shape, thickness: Length, options: Options) {
  require is_allowed(shape, thickness, options)
  claim if scaled(shape, thickness) is some(size) {
    is_within_limits(size.width, size.height, options)
  }
}
