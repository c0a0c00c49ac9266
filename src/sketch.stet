// Draws things on the bench in a grid of characters, to scale. Lines use Braille's dots, of which a
// cell has 2 by 4, so that they're about square.
import extra/tui { Frame, Style }
import ./curve { Arc }
import ./geometry { Point, Segment, Solid, point }

type Cell = blank | dots(u8, Style) | glyph(Char, Style)

// `corner` is the place at the top left, and `dot_size` is in millimeters.
pub type Sketch { columns: Size, rows: Size, corner: Point, dot_size: F64, cells: List<Cell> }

const braille_blank: u32 = 0x2800
const braille_bits: [[u8; 4]; 2] = [[0x01, 0x02, 0x04, 0x40], [0x08, 0x10, 0x20, 0x80]]

// In dots, for both edges together. It leaves room for labels.
const margin = 12

// A blank sketch at the largest scale that shows all of these places.
pub fn Sketch.new(columns: Size, rows: Size, places: [Point]) -> Sketch {
  require places.size > 0

  var low = places[0], high = places[0]
  for place in places { (low, high) = (low.min(place), high.max(place)) }

  room = point(F64(max(2 * columns - margin, 1)), F64(max(4 * rows - margin, 1)))
  dot_size = ((high - low).max(point(1, 1)) / room).max_abs_component()
  corner = (low + high) / 2 / dot_size + point(F64(-columns), F64(2 * rows))

  // The post goes in the middle of a dot, so that rounding can't make a level line ragged.
  Sketch {
    columns,
    rows,
    corner: (corner.map(F64.floor) + 0.5) * dot_size,
    dot_size,
    cells: List.filled(columns * rows, Cell.blank),
  }
}

fn Sketch.dot_of(self, place: Point) -> (Int, Int) {
  dot = ((place - @corner) * point(1, -1) / @dot_size).map(F64.floor)
  (some(x), some(y)) = (dot.x.to_int(), dot.y.to_int()) else panic("lengths have limits")
  (x, y)
}

fn Sketch.cell_of(self, place: Point) -> (Int, Int) {
  (x, y) = @dot_of(place)
  (x.floor_div(2), y.floor_div(4))
}

fn Sketch.index_of(self, column: Int, row: Int) -> Size? {
  if 0 <= column < @columns and 0 <= row < @rows { row * @columns + column } else { none }
}

// A cell has one style, so a bright dot clears any dim ones, which would look like part of its
// line.
fn Sketch.plot(edit self, place: Point, style: Style) {
  (x, y) = @dot_of(place)
  index = @index_of(x.floor_div(2), y.floor_div(4)) else return
  kept = if @cells[index] is :dots(bits, ink) and ink.dim == style.dim { bits } else { 0 }
  @cells[index] = :dots(kept | braille_bits[x % 2][y % 4], style)
}

// How many steps of at most `spacing` dots cover this length.
fn Sketch.steps_along(self, length: F64, spacing: F64) -> Int {
  1 + ((length / @dot_size / spacing).floor().to_int() else panic("lengths have limits"))
}

// A spacing of more than one dot makes a dotted line.
pub fn Sketch.line(edit self, segment: Segment, style: Style, spacing: F64 = 1) {
  steps = @steps_along((segment.to - segment.from).max_abs_component(), spacing)
  for step in 0..=steps {
    @plot(segment.from.mix(segment.to, F64(step) / F64(steps)), style)
  }
}

pub fn Sketch.arc(edit self, arc: Arc, style: Style, spacing: F64 = 1) {
  steps = @steps_along(arc.radius * arc.degrees.abs().to_radians(), spacing)
  for step in 0..=steps { @plot(arc.partway(F64(step) / F64(steps)), style) }
}

// The dotted path of a place on the free arm, as that winds so many degrees round the post.
// `place_at` says where it is after each share of the way.
pub fn Sketch.path(
  edit self,
  bend_radius: F64,
  degrees: F64,
  style: Style,
  place_at: fn(F64) -> Point,
) {
  steps = @steps_along((place_at(0).length() + bend_radius) * degrees.abs().to_radians(), 3)
  for step in 0..=steps { @plot(place_at(F64(step) / F64(steps)), style) }
}

// Fills each cell that the solid reaches into, so that even the thinnest is seen.
pub fn Sketch.fill(edit self, solid: Solid, glyph: Char, style: Style) {
  for row in 0..@rows {
    for column in 0..@columns {
      top = @corner + point(F64(2 * column + 1), F64(-4 * row - 1)) * @dot_size
      spine = Segment { from: top, to: top - point(0, 2 * @dot_size) }
      if spine.gap_to(solid).distance <= @dot_size * 1.42 {
        @cells[row * @columns + column] = :glyph(glyph, style)
      }
    }
  }
}

pub fn Sketch.stamp(edit self, place: Point, glyph: Char, style: Style) {
  (column, row) = @cell_of(place)
  if @index_of(column, row) is some(index) { @cells[index] = :glyph(glyph, style) }
}

// Writes ASCII text beside a place, over nothing but blanks and dim dots, and not up against other
// text. If there's no such room, it's left out.
pub fn Sketch.label(edit self, place: Point, text: Str, style: Style) {
  (column, row) = @cell_of(place)
  back = -text.size
  for (right, down) in [
    (0, -1),
    (0, 1),
    (1, 0),
    (back, 0),
    (1, -1),
    (back, -1),
    (1, 1),
    (back, 1),
  ] {
    (first, end, line) = (column + right, column + right + text.size, row + down)
    start = @index_of(first, line) else continue
    if end > @columns or @has_text_at(first - 1, line) or @has_text_at(end, line) { continue }
    if not @cells[start..start + text.size].all(cell => cell.is_faint()) { continue }

    for at, byte in text.bytes { @cells[start + at] = :glyph(Char(byte), style) }
    return
  }
}

fn Sketch.has_text_at(self, column: Int, row: Int) -> Bool {
  @index_of(column, row) is some(index) and @cells[index] is :glyph('!'..='~', _)
}

fn Cell.is_faint(self) -> Bool { self is :blank or (self is :dots(_, style) and style.dim) }

pub fn Sketch.paint(self, edit frame: Frame) {
  for index, cell in @cells {
    (glyph, style) = match cell {
      :blank => continue
      :dots(bits, ink) => (Char.of(braille_blank + bits) else panic("that's Braille"), ink)
      :glyph(char, ink) => (char, ink)
    }

    frame.put(index % @columns, index / @columns, "{glyph}", style)
  }
}
