// Picks the size at which a shape has a given prominence.
//
// A mark's prominence is the side of the solid square that looks as heavy as it does.

import ../logowall { Length, Options, Percent, max_length }
import ./ink { Shape }

pub data Sizing { width: Length, height: Length }

// Returns none if a side would be longer than any frame's. A side may round to 0.
pub fn size_for(shape: Shape, prominence: F64, options: Options) -> Sizing? {
  ideal = prominence / prominence_per_unit(shape, options.ink_percent)
  scaled(shape, try ideal.round().to_int(0, max_length))
}

// The shape's prominence when its short side is one unit long.
//
// Going by ink alone would blow up a fine outline, and going by its box alone would let a solid
// block drown it, so the weight is a geometric mean of the two areas.
fn prominence_per_unit(shape: Shape, ink_percent: Percent) -> F64 {
  box_area = F64(shape.long_side()) / F64(shape.short_side())
  (box_area * shape.density.pow(F64(ink_percent) / 100.0)).sqrt()
}

// The short side is exact and the long one is rounded, since half a unit would show on a thin
// wordmark's height, but doesn't on its width.
fn scaled(shape: Shape, short: Length) -> Sizing? {
  rounded = (2 * short * shape.long_side() + shape.short_side()) / (2 * shape.short_side())
  long = try Length.of(rounded)
  if shape.width >= shape.height {
    Sizing { width: long, height: short }
  } else {
    Sizing { width: short, height: long }
  }
}
