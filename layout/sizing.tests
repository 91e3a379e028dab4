fn shape(width: Int, height: Int, density: F64 = 1.0) -> Shape {
  Shape { width, height, density, ink: 1, moment_x: width, moment_y: height }
}

fn sides(of: Shape, options: Options = Options {}) -> (Int, Int)? {
  size = try size_for(of, 100.0, options)
  (size.width, size.height)
}

test "solid marks get equal areas, whatever their proportions and resolution" {
  expect sides(shape(1, 1)) == (100, 100)
  expect sides(shape(640, 640)) == (100, 100)
  expect sides(shape(16, 1)) == (400, 25)
  expect sides(shape(10, 40)) == (50, 200)
}

test "a light mark is enlarged, as far as ink_percent says" {
  outline = shape(8, 8, density: 1.0 / 16.0)
  expect sides(outline, Options { ink_percent: 0 }) == (100, 100)
  expect sides(outline) == (200, 200)
  expect sides(outline, Options { ink_percent: 100 }) == (400, 400)
}

test "the long side follows the rounded thickness" {
  // The ideal size is 707.1 by 14.1.
  expect sides(shape(50, 1)) == (700, 14)
}

test "a size that no frame could hold is none" {
  expect size_for(shape(1, 1), 2e9, Options {}) is none
  expect size_for(shape(100, 1), 2e8, Options {}) is none
}

test "a mark is flagged once it reaches a limit" {
  square = shape(1, 1)
  expect size_for(square, 100.0, Options { max_height: 101 }) == Sizing { width: 100, height: 100 }
  (most, is_cut) = each((100, false), (99, true), (60, true))
  expect size_for(square, 100.0, Options { max_height: most })
    == Sizing { width: most, height: most, limit: :max_height, is_cut }
}

test "the tighter limit is the one that's named" {
  (max_width, width, limit) = each((319, 304, Limit.max_width), (336, 320, Limit.max_height))
  size =
    size_for(shape(16, 1), 100.0, Options { max_width, max_height: 20 }) else panic("it's small")
  expect size.width == width and size.limit == limit
}

test "a mark that's held back has the largest size within its limits" {
  artwork = shape(each(1..8), each(1..8))
  for most in 0..20 {
    (width, height) =
      sides(artwork, Options { max_width: most, max_height: 9 }) else panic("it's small")
    larger = scaled(artwork, min(width, height) + 1) else panic("it's small")
    expect width <= most and height <= 9
    expect larger.width > most or larger.height > 9
  }
}

test "a raised mark has the smallest size that's tall enough" {
  artwork = shape(each(1..8), each(1..8))
  for least in 1..30 {
    size = size_for(artwork, 0.0, Options {}, least) else panic("it's small")
    smaller = scaled(artwork, min(size.width, size.height) - 1) else panic("it's small")
    expect size.is_raised and smaller.height < least <= size.height
  }
}
