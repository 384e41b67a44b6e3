// An edition's measurements. Every width is in one unit of the printer's choice, such as a
// thousandth of an em.
import json { Json }

pub type Width = Int where 0 <= it <= 10_000_000
pub type LinesPerPage = Int where 1 <= it <= 100
pub type MaxLines = Int where 0 <= it <= 100  // Of one page, whose pictures take the rest.
pub type Character = Text where it.char_count() == 1, "must be one character"

// This limits the words on a line, and so the work that a page takes. Books have about 150.
const max_spaces_per_line = 500

// The widths that the space between two words may have.
pub data Spacing { tightest: Width, normal: Width, loosest: Width }
  where 1 <= tightest <= normal <= loosest, "needs 1 <= tightest <= normal <= loosest"

pub data Layout {
  line_width: Width,
  lines_per_page: LinesPerPage,
  space: Spacing,
  widths: Map<Character, Width>,
}
  where 1 <= line_width <= max_spaces_per_line * space.tightest,
    "needs a line_width from 1 to 500 times the tightest space"

pub Layout is Json

pub fn Layout.width_of(self, c: Char) -> Width? { @widths.get("{c}") }
