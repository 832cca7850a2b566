// A picture with two pixels to a character cell, one above the other, and lettering on top.
import extra/tui { Color, Frame, Style }

// A cell that's all one paint shows its `texture` in `ink`, so that the picture can still be read
// on a terminal without colors.
pub data Paint { color: Color, texture: Char = ' ', ink: Color = :usual }

pub fn solid(color: Color) -> Paint { Paint { color, texture: '█', ink: color } }

data Letter { char: Char, color: Color }
data Cell { upper: Paint, lower: Paint, letter: Letter? = none }

// It's a window on a larger plane, in which y goes up. Whatever falls outside is clipped.
pub type Picture {
  pub readonly left: Int,
  pub readonly bottom: Int,
  pub readonly columns: Size,
  rows: Size,
  cells: List<Cell>,
}

pub fn Picture.new(left: Int, bottom: Int, columns: Size, rows: Size, paint: Paint) -> Picture {
  cells = List.filled(columns * rows, Cell { upper: paint, lower: paint })
  Picture { left, bottom, columns, rows, cells }
}

pub fn Picture.top(self) -> Int { @bottom + 2 * @rows }

fn Picture.index(self, x: Int, y: Int) -> Int? {
  if @left <= x < @left + @columns and @bottom <= y < @top() {
    (y - @bottom) / 2 * @columns + x - @left
  } else {
    none
  }
}

// Paints from the first of each pair up to, but not including, the second.
pub fn Picture.fill(edit self, xs: (Int, Int), ys: (Int, Int), paint: Paint) {
  for x in max(xs.0, @left)..min(xs.1, @left + @columns) {
    for y in ys.0..ys.1 {
      edit cell = @cells[@index(x, y) else continue]
      if (y - @bottom) % 2 == 0 { cell.lower = paint } else { cell.upper = paint }
      cell.letter = none
    }
  }
}

// Writes text, centered on x.
pub fn Picture.write(edit self, x: Int, y: Int, text: Str, color: Color) {
  for i, char in text.char_list() {
    at = @index(x - text.char_count() / 2 + i, y) else continue
    @cells[at].letter = Letter { char, color }
  }
}

pub fn Picture.show(self, edit frame: Frame) {
  var glyph = ""  // One Text does for every cell, which saves allocating each.
  for at, cell in @cells {
    (char, color, background) = cell.look()
    glyph.clear()
    glyph.push_char(char)
    row = @rows - 1 - at / @columns
    frame.put(at % @columns, row, glyph, Style { color, background })
  }
}

// Returns the character that shows this cell, its color, and the color behind it.
fn Cell.look(self) -> (Char, Color, Color) {
  if @letter is some(letter) { return (letter.char, letter.color, @lower.color) }
  if @upper == @lower { return (@lower.texture, @lower.ink, @lower.color) }
  if @lower.texture == ' ' and @upper.texture != ' ' { return ('▀', @upper.color, @lower.color) }
  ('▄', @lower.color, @upper.color)
}

test "pixels pair up into cells, under the lettering" {
  var picture = Picture.new(10, -2, 6, 2, Paint { color: :black }), frame = Frame.new((6, 2))
  picture.fill((0, 13), (-9, 1), Paint { color: :blue, texture: '~' })
  picture.fill((14, 99), (-1, 99), solid(:red))
  picture.write(15, 1, "abcd", :white)
  picture.show(edit frame)
  expect frame.text().lines() == ["▄▄▄abc", "~~~ ▀▀"]
}
