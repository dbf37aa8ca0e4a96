// A canvas of braille dots. A cell is two dots wide and four high, so the dots are evenly spaced.
import extra/tui { Frame, Style }

pub const dots_across = 2
pub const dots_down = 4
const blank_braille = 0x2800
const dot_bits: [[u32; 2]; 4] = [[0x01, 0x08], [0x02, 0x10], [0x04, 0x20], [0x40, 0x80]]

// The dots that are set, by each cell's column and row.
pub type Dots { cells: Map<(Int, Int), u32> = Map() }

pub fn Dots.new() -> Dots { Dots {} }

pub fn Dots.set(edit self, dot: (Int, Int)) {
  (x, y) = dot
  edit bits = @cells.get_or_insert((x.floor_div(dots_across), y.floor_div(dots_down)), 0)
  bits |= dot_bits[y.floor_mod(dots_down)][x.floor_mod(dots_across)]
}

// A cell that has a dot replaces what the frame had there.
pub fn Dots.draw(self, edit frame: Frame, style: Style) {
  for (column, row), bits in @cells {
    char = Char.of(blank_braille + bits) else panic("every braille pattern is a character")
    frame.put(column, row, "{char}", style)
  }
}

test "dots share a cell, and those off the frame are left out" {
  var dots = Dots.new(), frame = Frame.new((2, 1))
  for dot in [(0, 0), (1, 3), (2, 1), (-1, 0), (0, 4)] { dots.set(dot) }
  dots.draw(edit frame, Style {})
  expect frame.text().trim() == "⢁⠂"
}
