// A picture in braille characters, each of which holds two columns of four dots.
import extra/tui

// A character has only one color, so it takes the last of these that was drawn anywhere in it.
pub table Ink | color: tui.Color | is_bold: Bool {
  faint       | :numbered(240)   | false
  far_blue    | :numbered(25)    | false
  far_orange  | :numbered(130)   | false
  turner      | :numbered(108)   | false
  blue        | :numbered(39)    | true
  orange      | :numbered(208)   | true
  jumper      | :usual           | true
  contact     | :numbered(196)   | true
}

pub fn Ink.style(self) -> tui.Style { tui.Style { color: @color, bold: @is_bold } }

type Cell { dots: u8 = 0, ink: Ink = :faint }

pub type Picture { columns: Size, rows: Size, cells: List<Cell> }

pub fn Picture.new(columns: Size, rows: Size) -> Picture {
  Picture { columns, rows, cells: List.filled(columns * rows, Cell {}) }
}

const blank_braille: u32 = 0x2800

// The bit for each dot of a braille character, by its column and then its row from the bottom.
const dot_bits: [[u8; 4]; 2] = [[0x40, 0x04, 0x02, 0x01], [0x80, 0x20, 0x10, 0x08]]

// Draws one dot, counted from the bottom left corner. It has to be inside the picture.
pub fn Picture.plot(edit self, across: Int, up: Int, ink: Ink) {
  require 0 <= across < 2 * @columns and 0 <= up < 4 * @rows

  edit cell = @cells[(@rows - 1 - up / 4) * @columns + across / 2]
  cell.dots |= dot_bits[across % 2][up % 4]
  if Int(ink) > Int(cell.ink) { cell.ink = ink }
}

pub fn Picture.line(edit self, from: (Int, Int), to: (Int, Int), ink: Ink) {
  (across, up) = (to.0 - from.0, to.1 - from.1)
  steps = max(max(across.abs(), up.abs()), 1)
  for step in 0..=steps {
    @plot(from.0 + across * step / steps, from.1 + up * step / steps, ink)
  }
}

pub fn Picture.put_on(self, edit frame: tui.Frame, left: Int, top: Int) {
  for at, cell in @cells {
    if cell.dots == 0 { continue }
    glyph = Char.of(blank_braille + cell.dots) else panic("every braille pattern is a character")
    frame.put(left + at % @columns, top + at / @columns, "{glyph}", cell.ink.style())
  }
}

test "dots are counted from the bottom left, and can share a character" {
  var picture = Picture.new(2, 2), frame = tui.Frame.new((2, 2))
  picture.plot(0, 0, :blue)
  picture.plot(1, 1, :faint)
  picture.plot(3, 7, :faint)
  picture.put_on(edit frame, 0, 0)
  expect frame.text().lines().map(line => line.trim_end()) == [" ⠈", "⡠"]
  expect frame.runs()[1][0].style == Ink.blue.style()
}
