// Draws made-up logos. A real program would take each grid from a picture's alpha channel.

import logowall { Grid }

pub type Emblem = square | disc | ring | peak | funnel | checkers

const emblem_cells = 96

pub fn emblem(kind: Emblem) -> Grid {
  drawn(emblem_cells, emblem_cells, (x, y) => covers(kind, from_middle(x), from_middle(y)))
}

// An emblem runs from -1 to 1, so this leaves an empty border around it.
fn from_middle(cell: Int) -> F64 { ((F64(cell) + 0.5) / F64(emblem_cells) - 0.5) * 2.4 }

fn covers(kind: Emblem, x: F64, y: F64) -> Bool {
  radius = (x * x + y * y).sqrt()
  is_in_square = x.abs() < 1.0 and y.abs() < 1.0
  match kind {
    :square => is_in_square
    :disc => radius < 1.0
    :ring => 0.86 < radius < 1.0 or radius < 0.15
    :peak => is_in_square and 2.0 * x.abs() < 1.0 + y
    :funnel => is_in_square and 2.0 * x.abs() < 1.0 - y
    :checkers => is_in_square and x * y > 0.0
  }
}

const letters = "AEHILNORST"

const font: List<Text> = [
  " ###  ##### #   # ##### #     #   #  ###  ####   #### ##### ",
  "#   # #     #   #   #   #     ##  # #   # #   # #       #   ",
  "#   # #     #   #   #   #     ##  # #   # #   # #       #   ",
  "##### ####  #####   #   #     # # # #   # ####   ###    #   ",
  "#   # #     #   #   #   #     #  ## #   # # #       #   #   ",
  "#   # #     #   #   #   #     #  ## #   # #  #      #   #   ",
  "#   # ##### #   # ##### ##### #   #  ###  #   # ####    #   ",
]

const letter_cells = 6

pub fn wordmark(word: Str) -> Grid {
  drawn(word.size * letter_cells, font.size, (x, y) => {
    letter = letters.bytes.find(word[x / letter_cells]) else panic("the font lacks a letter")
    font[y][letter * letter_cells + x % letter_cells] == '#'
  })
}

fn drawn(width: Int, height: Int, has_ink: fn(Int, Int) -> Bool) -> Grid {
  coverage =
    List.filled_by(width * height, at => u8(if has_ink(at % width, at / width) { 255 } else { 0 }))
  Grid { width, height, coverage }
}
