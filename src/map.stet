// Draws a plot to scale with north at the top. It uses Braille characters, whose two by four dots
// are about square on a terminal.
import extra/tui { Frame, Style }
import ./layout { Layout }
import ./outline { Corner }
import ./styles
import ./units { Metres, Spacing }

// A cell has just one colour, so it shows only the ink of the highest layer.
table Ink      | layer: Int | style: Style {
  vines        | 0          | styles.good
  boundary     | 1          | styles.usual
  turning_side | 2          | styles.caution
}

type Cell { ink: Ink, dots: u8 = 0 }

// (x, y) from the top left.
type Dot = (Int, Int)

// The bit for each of a cell's dots, by column and then by row.
const dot_bits: [[u8; 4]; 2] = [[0x01, 0x02, 0x04, 0x40], [0x08, 0x10, 0x20, 0x80]]
const blank_braille: u32 = 0x2800

// Rows that are fewer dots apart than this would merge into a block.
const min_row_gap = 3.0

// `laid_out` is none while the corners are unfinished or wrong, which is when a picture helps most.
pub fn draw(edit frame: Frame, corners: [Corner], laid_out: read Layout?, row_spacing: Spacing) {
  // The last line is for the caption.
  if corners.is_empty() or frame.columns < 1 or frame.rows < 2 { return }
  scale = Scale.fitting(corners, frame.columns * 2, (frame.rows - 1) * 4)
  posts = corners.map(corner => scale.dot((corner.east, corner.north)))
  var cells = Map<(Int, Int), Cell>(), caption = "N ↑"

  if laid_out is some(planted) {
    stride =
      (min_row_gap / (F64(row_spacing) * scale.dots_per_metre)).ceil().to_int_clamped(1, 1 << 32)
    if stride > 1 { caption.add("  1 row in {stride} is drawn") }
    for at, row in planted.rows {
      if at % stride != 0 { continue }
      for stretch in row.stretches {
        first = scale.dot(planted.axes.position(stretch.first, row.across))
        last = scale.dot(planted.axes.position(stretch.last, row.across))
        draw_line(edit cells, first, last, :vines)
      }
    }
  }

  for at, post in posts {
    is_turning = laid_out is some(planted) and planted.turns_at(at)
    draw_line(
      edit cells,
      post,
      posts[(at + 1) % posts.size],
      if is_turning { :turning_side } else { :boundary },
    )
  }

  for (column, row), cell in cells {
    glyph =
      Char.of(blank_braille + u32(cell.dots)) else panic("every pattern of dots is a character")
    frame.put(column, row, "{glyph}", cell.ink.style)
  }

  for at, (x, y) in posts {
    number = "{at + 1}"
    frame.put(min(x / 2, frame.columns - number.size), y / 4, number, styles.strong)
  }

  frame.put(0, frame.rows - 1, caption, styles.muted)
}

fn draw_line(edit cells: Map<(Int, Int), Cell>, from: Dot, to: Dot, ink: Ink) {
  steps = max(max((to.0 - from.0).abs(), (to.1 - from.1).abs()), 1)
  for step in 0..=steps {
    x = (from.0 * (steps - step) + to.0 * step + steps / 2) / steps
    y = (from.1 * (steps - step) + to.1 * step + steps / 2) / steps
    edit cell = cells.get_or_insert((x / 2, y / 4), Cell { ink })
    if cell.ink.layer < ink.layer { cell = Cell { ink } }
    if cell.ink == ink { cell.dots |= dot_bits[x % 2][y % 4] }
  }
}

// `middle` is the place on the ground, as (east, north), that's drawn in the middle.
type Scale { middle: (F64, F64), dots_per_metre: F64, last_dot: Dot }

fn Scale.fitting(corners: [Corner], width: Int, height: Int) -> Scale {
  (east, breadth) = middle_and_span(corners.map(corner => corner.east))
  (north, depth) = middle_and_span(corners.map(corner => corner.north))
  Scale {
    middle: (east, north),
    dots_per_metre: min(F64(width - 1) / breadth, F64(height - 1) / depth),
    last_dot: (width - 1, height - 1),
  }
}

// The span is at least a metre, so that even a single corner has a scale.
fn middle_and_span(values: [Metres]) -> (F64, F64) {
  (some(low), some(high)) = (values.min(), values.max()) else panic("there are no corners")
  (F64(low + high) / 2.0, max(F64(high - low), 1.0))
}

fn Scale.dot(self, place: (Metres, Metres)) -> Dot {
  x = F64(@last_dot.0) / 2.0 + (F64(place.0) - @middle.0) * @dots_per_metre
  y = F64(@last_dot.1) / 2.0 - (F64(place.1) - @middle.1) * @dots_per_metre
  (x.round().to_int_clamped(0, @last_dot.0), y.round().to_int_clamped(0, @last_dot.1))
}
