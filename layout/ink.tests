import ./samples { Border, Doodle, block, bordered, sketch }

test "empty borders are trimmed, but faint ink and inner gaps are kept" {
  grid = sketch([".....", "..#..", ".....", ".+.#.", "....."])
  crop = Rect { x: 1, y: 1, width: 3, height: 3 }
  expect bounds(grid) == crop
  expect cropped(grid, crop) == sketch([".#.", "...", "+.#"])
}

test "a grid with no ink has no bounds" { expect bounds(block(each(0, 3), each(0, 2), 0)) is none }

test "a solid block is fully dense, and centered" {
  expect measure(block(4, 2))
    == Shape { width: 4, height: 2, density: 1.0, ink: 2_040, moment_x: 8_160, moment_y: 4_080 }
  expect measure(block(4, 2)).center(400, 200) == (200, 100)
}

test "the center of ink leans toward the heavier side" {
  shape = measure(sketch(["++", "#+"]))
  expect shape.density == 0.4
  expect shape.center(1_000, 1_000) == (375, 625)
}

test "a border moves the crop, and leaves the artwork alone" (doodle: Doodle, border: Border) {
  grid = doodle.grid()
  crop = bounds(grid) else panic("a doodle has ink")
  moved = Rect { ..crop, x: crop.x + border.left, y: crop.y + border.top }
  expect bounds(bordered(grid, border)) == moved
  expect cropped(bordered(grid, border), moved) == cropped(grid, crop)
  expect cropped(grid, crop).coverage.sum(c => Int(c)) == grid.coverage.sum(c => Int(c))
}

test "artwork at three times the resolution is exactly as dense" (doodle: Doodle) {
  grid = doodle.grid()
  width = 3 * grid.width
  coverage =
    List.filled_by(9 * grid.coverage.size, at => cell(grid, at % width / 3, at / width / 3))
  expect measure(Grid { width, height: 3 * grid.height, coverage }).density == measure(grid).density
}
