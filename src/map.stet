// Draws a plot to scale with north at the top. It uses Braille characters, whose two by four dots
// are about square on a terminal.
import extra/tui { Frame, Style }
import ./form { Plot }
import ./layout { Layout }
import ./outline { Corner }
import ./rows { Row }
import ./styles
import ./units { Metres }

// A cell has just one colour, so it shows only the ink of the highest layer.
table Ink      | layer: Int | style: Style {
  vines        | 0          | styles.good
  boundary     | 1          | styles.usual
  turning_side | 2          | styles.caution
}

type Cell { ink: Ink, dots: u8 = 0 }

// (x, y) from the top left.
type Dot = (Int, Int)

// The bit for each of a cell's dots, by column and then by row.
const dot_bits: [[u8; 4]; 2] = [[0x01, 0x02, 0x04, 0x40], [0x08, 0x10, 0x20, 0x80]]
const blank_braille: u32 = 0x2800

// Obstacles fill whole cells. In dots, a tree would be lost and a track would look like a row.
const obstacle_mark = "▒"
const selected_mark = "█"

// Rows that are fewer dots apart than this would merge into a block.
const min_row_gap = 3.0

// `laid_out` is none while the corners are unfinished or wrong, which is when a picture helps most.
// `selected` is the index of an obstacle.
pub fn draw(edit frame: Frame, plot: Plot, laid_out: read Layout?, selected: Size?) {
  corners = plot.corners
  row_spacing = plot.planting.row_spacing

  // The last line is for the caption.
  if corners.is_empty() or frame.columns < 1 or frame.rows < 2 { return }
  scale = Scale.fitting(corners, frame.columns * 2, (frame.rows - 1) * 4)
  posts = corners.map(corner => scale.dot((corner.east, corner.north)))
  var cells = Map<(Int, Int), Cell>(), caption = "N ↑"

  if laid_out is some(planted) {
    stride =
      (min_row_gap / (F64(row_spacing) * scale.dots_per_metre)).ceil().to_int_clamped(1, 1 << 32)
    if stride > 1 { caption.add("  1 row in {stride} is drawn") }
    for at in rows_to_draw(planted.rows, stride) {
      row = planted.rows[at]
      for stretch in row.stretches {
        first = scale.dot(planted.axes.position(stretch.first, row.across))
        last = scale.dot(planted.axes.position(stretch.last, row.across))
        draw_line(edit cells, first, last, :vines)
      }
    }
  }

  for at, post in posts {
    is_turning = laid_out is some(planted) and planted.turns_at(at)
    draw_line(
      edit cells,
      post,
      posts[(at + 1) % posts.size],
      if is_turning { :turning_side } else { :boundary },
    )
  }

  for (column, row), cell in cells {
    glyph =
      Char.of(blank_braille + u32(cell.dots)) else panic("every pattern of dots is a character")
    frame.put(column, row, "{glyph}", cell.ink.style)
  }

  for obstacle in plot.obstacles {
    draw_obstacle(edit frame, obstacle.corners, scale, obstacle_mark)
  }

  if selected is some(at) {
    draw_obstacle(edit frame, plot.obstacles[at].corners, scale, selected_mark)
  }

  if not plot.obstacles.is_empty() { caption.add("  {obstacle_mark} obstacle") }

  for at, (x, y) in posts {
    number = "{at + 1}"
    frame.put(min(x / 2, frame.columns - number.size), y / 4, number, styles.strong)
  }

  frame.put(0, frame.rows - 1, caption, styles.muted)
}

// Returns the indexes of rows that are at least `stride` apart. A tree may cut only one row, and
// its gap would often go unseen. So a row with more cuts than the two that would be drawn on either
// side of it replaces the first of them.
fn rows_to_draw(planted: [Row], stride: Int) -> List<Size> {
  var drawn = List<Size>(), next = 0
  while next < planted.size {
    later_cuts = planted.get(next + stride)?.cuts else 0
    var best = next
    for at in next..min(next + stride, planted.size) {
      if planted[at].cuts > max(planted[best].cuts, later_cuts) { best = at }
    }

    drawn.push(best)
    next = best + stride
  }

  drawn
}

fn draw_obstacle(edit frame: Frame, corners: [Corner], scale: Scale, mark: Str) {
  for at, corner in corners {
    (from, to) = scale.clip(corner, corners[(at + 1) % corners.size]) else continue
    each_dot(from, to, (x, y) => frame.put(x / 2, y / 4, mark, styles.obstacle))
  }
}

fn draw_line(edit cells: Map<(Int, Int), Cell>, from: Dot, to: Dot, ink: Ink) {
  each_dot(from, to, (x, y) => {
    edit cell = cells.get_or_insert((x / 2, y / 4), Cell { ink })
    if cell.ink.layer < ink.layer { cell = Cell { ink } }
    if cell.ink == ink { cell.dots |= dot_bits[x % 2][y % 4] }
  })
}

fn each_dot(from: Dot, to: Dot, visit: fn(Int, Int)) {
  steps = max(max((to.0 - from.0).abs(), (to.1 - from.1).abs()), 1)
  for step in 0..=steps {
    x = (from.0 * (steps - step) + to.0 * step + steps / 2) / steps
    y = (from.1 * (steps - step) + to.1 * step + steps / 2) / steps
    visit(x, y)
  }
}

// `middle` is the place on the ground, as (east, north), that's drawn in the middle.
type Scale { middle: (F64, F64), dots_per_metre: F64, last_dot: Dot }

fn Scale.fitting(corners: [Corner], width: Int, height: Int) -> Scale {
  (east, breadth) = middle_and_span(corners.map(corner => corner.east))
  (north, depth) = middle_and_span(corners.map(corner => corner.north))
  Scale {
    middle: (east, north),
    dots_per_metre: min(F64(width - 1) / breadth, F64(height - 1) / depth),
    last_dot: (width - 1, height - 1),
  }
}

// The span is at least a metre, so that even a single corner has a scale.
fn middle_and_span(values: [Metres]) -> (F64, F64) {
  (some(low), some(high)) = (values.min(), values.max()) else panic("there are no corners")
  (F64(low + high) / 2.0, max(F64(high - low), 1.0))
}

fn Scale.dot(self, place: (Metres, Metres)) -> Dot {
  (x, y) = @project(place)
  @nearest_dot(x, y)
}

// In dots, which may be off the map.
fn Scale.project(self, place: (Metres, Metres)) -> (F64, F64) {
  x = F64(@last_dot.0) / 2.0 + (F64(place.0) - @middle.0) * @dots_per_metre
  y = F64(@last_dot.1) / 2.0 - (F64(place.1) - @middle.1) * @dots_per_metre
  (x, y)
}

fn Scale.nearest_dot(self, x: F64, y: F64) -> Dot {
  (x.round().to_int_clamped(0, @last_dot.0), y.round().to_int_clamped(0, @last_dot.1))
}

// The ends of the part of this line that's on the map, if any is.
fn Scale.clip(self, from: Corner, to: Corner) -> (Dot, Dot)? {
  (x, y) = @project((from.east, from.north))
  end = @project((to.east, to.north))
  (run, drop) = (end.0 - x, end.1 - y)

  // These are shares of the way along the line.
  var enters = 0.0, leaves = 1.0
  for (start, change, last) in [(x, run, @last_dot.0), (y, drop, @last_dot.1)] {
    (low, high) = (-0.5 - start, F64(last) + 0.5 - start)
    if change != 0.0 {
      enters = max(enters, min(low / change, high / change))
      leaves = min(leaves, max(low / change, high / change))
    } else if low > 0.0 or high < 0.0 {
      return none
    }
  }

  if enters > leaves { return none }
  (
    @nearest_dot(x + run * enters, y + drop * enters),
    @nearest_dot(x + run * leaves, y + drop * leaves),
  )
}
