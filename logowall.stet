// Scales and arranges logos so that those in one tier look equally prominent.

pub module

// The product of two lengths has to fit in an Int, with room to round it.
pub const max_length = 1_000_000_000

// A whole number of a grid's cells, or of the frame's units, which may be pixels or anything finer.
pub type Length = Int where 0 <= it <= max_length

// How much ink covers each cell of a picture, from 0 for none to 255 for solid, as in an alpha
// channel. The cells are square, and go row by row from the top left.
pub data Grid { width: Length, height: Length, coverage: List<u8> }

// x and y are the top left corner, and y grows downward.
pub data Rect { x: Int, y: Int, width: Length, height: Length }

pub type Percent = Int where 0 <= it <= 100

pub data Options {
  // How far a mark's weight goes by its ink, and not by the box around it. At 100 the marks in a
  // tier have equal ink, and at 0 they have equal boxes.
  ink_percent: Percent = 50,
}
