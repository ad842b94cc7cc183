// The form's fields as text: what each one shows, and what may be typed into it.
import printf
import unicode
import ./bundles { BundleSize }
import ./form { Form, Plot }
import ./layout { Direction, Placement, Planting }
import ./obstacles { Obstacle, Tractor }
import ./outline { Corner }
import ./tables { Drought, Tables, Vigour }
import ./units {
  Bearing, ChlorosisIndex, Clearance, Coordinate, Degrees, Figure, Margin, Metres, Percent, Spacing,
  TurningRoom, number_text,
}

pub table Field | label: Str       | unit: Str | hint: Str {
  plot_name     | "Plot name"      | ""        | "A name that no other plot has"
  direction     | "Row direction"  | ""        | "0 to 360° clockwise from north, or \"side 2\" to follow corners 2–3"
  row_spacing   | "Between rows"   | " m"      | "Metres, 0.10 to 100"
  vine_spacing  | "Between vines"  | " m"      | "Metres, 0.10 to 100"
  turning_room  | "Turning room"   | " m"      | "Metres kept clear at the ends of the rows, 0 to 100"
  side_margin   | "Side margin"    | " m"      | "Metres kept clear along every side, 0.01 to 100"
  placement     | "Vines in a row" | ""        | "If centred, both ends share the length that's left over"
  grape         | "Grape"          | ""        | "The fruiting variety"
  active_lime   | "Active lime"    | "%"       | "Calcaire actif, 0 to 100%"
  total_lime    | "Total lime"     | "%"       | "Calcaire total, 0 to 100%, or blank if it wasn't measured"
  ipc           | "IPC"            | ""        | "Indice de pouvoir chlorosant, 0 or more, or blank if it wasn't measured"
  drought       | "Drought risk"   | ""        | "How short of water the plot gets in summer"
  vigour        | "Vigour wanted"  | ""        | "This ranks the rootstocks, and rules none out"
  customer      | "Customer"       | ""        | "Who the order is for"
  spare_rate    | "Spares"         | "%"       | "Extra plants, 0 to 100% of the vines"
  bundle_size   | "Bundle"         | " plants" | "Plants in a bundle, 1 to 1000000"
}

// With no advice of its own, the text isn't what the field's hint asks for.
pub data Refused { advice: Text? = none }

// What the field can be set to, or nothing if it's typed.
pub fn Field.choices(self, nursery: Tables) -> List<Text> {
  match self {
    :placement => Placement.all.map(placement => Text(placement.title))
    :grape => nursery.grapes.map(grape => grape.name)
    :drought => Drought.all.map(drought => Text(drought.name))
    :vigour => Vigour.all.map(vigour => Text(vigour.name))
    else => []
  }
}

// `at` is the index of the plot, if this is one of a plot's fields.
pub fn Field.get(self, entered: Form, at: Size) -> Text {
  plots = entered.plots
  match self {
    :plot_name => plots[at].name
    :direction => direction_text(plots[at].planting.direction)
    :row_spacing => number_text(plots[at].planting.row_spacing)
    :vine_spacing => number_text(plots[at].planting.vine_spacing)
    :turning_room => number_text(plots[at].planting.turning_room)
    :side_margin => number_text(plots[at].planting.side_margin)
    :placement => plots[at].planting.placement.title
    :grape => plots[at].grape else ""
    :active_lime => figure_text(plots[at].active_lime)
    :total_lime => figure_text(plots[at].total_lime)
    :ipc => figure_text(plots[at].ipc)
    :drought => plots[at].drought?.name else ""
    :vigour => plots[at].vigour.name
    :customer => entered.customer
    :spare_rate => figure_text(entered.spare_rate)
    :bundle_size => "{entered.bundle_size}"
  }
}

// The plot's field has the value that the text gives it, and the rest of the plot is as it was.
pub spec fn Field.is_set_on_plot(self, before: Plot, after: Plot, text: Str) -> Bool {
  (was, now) = (before.planting, after.planting)
  length = units.read<Metres>(text)
  share = units.read<Figure>(text.trim_suffix("%"))
  match self {
    :plot_name => after == Plot { ..before, name: text }
    :direction => after == Plot { ..before, planting: Planting { ..was, direction: now.direction } }
    :row_spacing => length == some(now.row_spacing)
      and after == Plot { ..before, planting: Planting { ..was, row_spacing: now.row_spacing } }
    :vine_spacing => length == some(now.vine_spacing)
      and after == Plot { ..before, planting: Planting { ..was, vine_spacing: now.vine_spacing } }
    :turning_room => length == some(now.turning_room)
      and after == Plot { ..before, planting: Planting { ..was, turning_room: now.turning_room } }
    :side_margin => length == some(now.side_margin)
      and after == Plot { ..before, planting: Planting { ..was, side_margin: now.side_margin } }
    :placement => now.placement.title == text
      and after == Plot { ..before, planting: Planting { ..was, placement: now.placement } }
    :grape => after == Plot { ..before, grape: text }
    :active_lime => after.active_lime is some(lime)
      and share == some(lime)
      and after == Plot { ..before, active_lime: lime }
    :total_lime => (if after.total_lime is some(lime) {
      share == some(lime)
    } else {
      text.is_empty()
    }) and after == Plot { ..before, total_lime: after.total_lime }
    :ipc => (if after.ipc is some(index) {
      units.read<Figure>(text) == some(index)
    } else {
      text.is_empty()
    }) and after == Plot { ..before, ipc: after.ipc }
    :drought => after.drought is some(drought)
      and drought.name == text
      and after == Plot { ..before, drought }
    :vigour => after.vigour.name == text and after == Plot { ..before, vigour: after.vigour }
    :customer | :spare_rate | :bundle_size => after == before
  }
}

pub fn Field.set(self, edit entered: Form, at: Size, typed: Str) {
  // What's typed for one plot never lands on another.
  claim form.keeps_other_plots(old entered, entered, at)
  claim if succeeds and at < (old entered).plots.size and at < entered.plots.size {
    @is_set_on_plot((old entered).plots[at], entered.plots[at], tidy(typed))
  }

  // A plot that remembers how its rows ran only gives that up for a bearing.
  claim if at < (old entered).plots.size and (old entered).plots[at].remembers_rows() {
    now = entered.plots[at].planting.direction
    now == (old entered).plots[at].planting.direction or now is :bearing(_)
  }

  claim if succeeds and self is :spare_rate {
    units.read<Figure>(tidy(typed).trim_suffix("%")) == some(entered.spare_rate)
  } else {
    entered.spare_rate == (old entered).spare_rate
  }

  claim if succeeds and self is :bundle_size {
    tidy(typed).trim().to_int() == some(entered.bundle_size)
  } else {
    entered.bundle_size == (old entered).bundle_size
  }

  claim if fails { entered == old entered }

  text = tidy(typed)
  edit plots = entered.plots
  match self {
    :plot_name => plots[at].name = free_name(plots.map(plot => plot.name), at, text)
    :direction => plots[at].planting.direction = direction_for(plots[at], text)
    :row_spacing => plots[at].planting.row_spacing = spacing(text)
    :vine_spacing => plots[at].planting.vine_spacing = spacing(text)
    :turning_room => plots[at].planting.turning_room = TurningRoom.of(number<Metres>(text))
      else fail Refused {}
    :side_margin => plots[at].planting.side_margin = Margin.of(number<Metres>(text))
      else fail Refused {}
    :placement => plots[at].planting.placement = read_placement(text)
    :grape => plots[at].grape = text
    :active_lime => plots[at].active_lime = percent(text)
    :total_lime => plots[at].total_lime = if text.is_empty() { none } else { percent(text) }
    :ipc => plots[at].ipc = if text.is_empty() { none } else { chlorosis_index(text) }
    :drought => plots[at].drought = Drought.from_name(text) else fail Refused {}
    :vigour => plots[at].vigour = Vigour.from_name(text) else fail Refused {}
    :customer => entered.customer = text
    :spare_rate => entered.spare_rate = percent(text)
    :bundle_size => entered.bundle_size = BundleSize.of(whole_number(text)) else fail Refused {}
  }
}

pub table ObstacleField | label: Str      | hint: Str {
  obstacle_name         | "Obstacle name" | "A name that no other obstacle in this plot has"
  clearance             | "Clearance"     | "Metres kept clear around the obstacle, 0.01 to 100"
  tractor               | "Tractor"       | "Where it turns, rows also stop the turning room short"
}

pub fn ObstacleField.choices(self) -> List<Text> {
  if self is :tractor { Tractor.all.map(tractor => Text(tractor.name)) } else { [] }
}

pub fn ObstacleField.get(self, obstacle: Obstacle) -> Text {
  match self {
    :obstacle_name => obstacle.name
    :clearance => number_text(obstacle.clearance)
    :tractor => obstacle.tractor.name
  }
}

// `listed` is one plot's obstacles.
pub fn ObstacleField.set(self, edit listed: List<Obstacle>, at: Size, typed: Str) {
  text = tidy(typed)
  match self {
    :obstacle_name => listed[at].name = free_name(listed.map(obstacle => obstacle.name), at, text)
    :clearance => listed[at].clearance = Clearance.of(number<Metres>(text)) else fail Refused {}
    :tractor => listed[at].tractor = Tractor.from_name(text) else fail Refused {}
  }
}

pub fn tidy(typed: Str) -> Text { printf.replace_control_chars(unicode.trim(typed)) }

fn free_name(names: [Text], at: Size, name: Str) -> Text {
  if not form.is_free_name(names, at, name) { fail Refused {} }
  name
}

fn figure_text(figure: Figure?) -> Text { number_text(figure else return "") }

fn number<D: Decimal>(text: Str) -> D { units.read<D>(text) else fail Refused {} }
fn whole_number(text: Str) -> Int { text.trim().to_int() else fail Refused {} }
fn spacing(text: Str) -> Spacing { Spacing.of(number<Metres>(text)) else fail Refused {} }

fn percent(text: Str) -> Percent {
  Percent.of(number<Figure>(text.trim_suffix("%"))) else fail Refused {}
}

fn chlorosis_index(text: Str) -> ChlorosisIndex {
  ChlorosisIndex.of(number<Figure>(text)) else fail Refused {}
}

fn direction_text(direction: Direction) -> Text {
  match direction {
    :along_side(side) => "side {side + 1}"
    :bearing(degrees) => "{number_text(degrees)}°"
    :cleared => ""
    // The plot has no sides for now, so this is a stand-in, which `direction_for` won't accept.
    :remembered(_, _) => "side 1"
  }
}

// A side's number would replace the rows that the plot remembers by whichever side gets it later.
fn direction_for(plot: Plot, text: Str) -> Direction {
  direction = read_direction(text)
  if direction is :along_side(_) and plot.remembers_rows() {
    fail Refused { advice: "To follow a side, finish the corners first." }
  }

  direction
}

fn read_direction(text: Str) -> Direction {
  if text.lower_ascii().strip_prefix("side") is some(digits) {
    side = whole_number(digits)
    if side < 1 { fail Refused {} }
    return :along_side(Size.of(side - 1) else fail Refused {})
  }

  :bearing(Bearing.of(number<Degrees>(text.trim_suffix("°"))) else fail Refused {})
}

fn read_placement(text: Str) -> Placement {
  Placement.all.first_where(placement => placement.title == text) else fail Refused {}
}

pub const corner_hint = "Metres east, then north, as in: 120.5 48"

pub fn corner_text(corner: Corner) -> Text {
  "{number_text(corner.east)} {number_text(corner.north)}"
}

// An entry joins a paste's lines, which would make "40,0" and "40,50" the one corner 40, 40.5.
pub fn refuse_pasted_corners(pasted: Str) -> Refused? {
  lines = unicode.split_where(pasted, c => c is '\n'..='\r' | '\u{85}' | '\u{2028}' | '\u{2029}')
  if lines.count(line => not unicode.trim(line).is_empty()) <= 1 { return none }
  Refused { advice: "Corners go in one at a time." }
}

pub fn read_corner(typed: Str) -> Corner {
  spaced = typed.replace(", ", " ").replace(";", " ")
  [east, north] = spaced.words().list() else fail Refused {}
  Corner { east: coordinate(east), north: coordinate(north) }
}

fn coordinate(text: Str) -> Coordinate {
  // In "120 ,48", the comma was likelier meant to part the numbers than to make 0.48.
  if text.starts_with(",") { fail Refused {} }
  Coordinate.of(number<Metres>(text)) else fail Refused {}
}
