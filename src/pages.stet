// The form's pages, each with its own keys.
import unicode
import extra/term_ui as ui
import extra/tui
import ./app { App }
import ./fields { Field, ObstacleField }
import ./layout { Layout }
import ./map
import ./outline
import ./screening { Screening }
import ./styles
import ./tables { Rootstock }
import ./units

// While an entry is open, the page behind it has no keys.
fn is_asked(state: App, key: tui.Key, help: Str) -> Bool {
  state.entry is none and ui.is_pressed(key, help: help)
}

// A list of corners, fields or rootstocks. Its scroll position is kept under its name.
fn lines(edit state: App, name: Str, count: Size, line: fn(App, Size)) {
  selected = ui.list(name, count, state.place.line, takes_focus: false, at => line(state, at))
  state.select(selected)
}

// An entry has a hint of its own, and needs the room.
fn hint(state: App, text: Str) {
  if state.entry is none { ui.text(text, style: styles.muted) }
}

const left_width: ui.Length = :fixed(32)

const plot_columns = [
  ui.TableColumn { title: "Plot", width: :at_most(24) },
  ui.TableColumn { title: "Vines", width: :fit, align: :right },
  ui.TableColumn { title: "Plant" },
]

pub fn plots(edit state: App) {
  ui.panel("Plots", height: :fill, padding: (1, 0), () => {
    if not state.has_plot() {
      return ui.text("There are no plots yet. Press a to add one.")
    }

    selected = ui.table_list(
      "plots",
      plot_columns,
      state.form.plots.size,
      state.place.plot,
      takes_focus: false,
      (at, column) => plot_cell(state, at, column),
    )
    state.select(selected)
  })

  if is_asked(state, :char('a'), "add") { state.begin(:new_plot) }
  if not state.has_plot() { return }
  if is_asked(state, :enter, "open") { state.open(:corners) }
  if is_asked(state, :char('r'), "rename") { state.begin(:field(:plot_name)) }
  if is_asked(state, :char('d'), "delete") { state.remove_plot() }
}

fn plot_cell(state: App, at: Size, column: Size) {
  plot = state.form.plots[at]
  found = state.results.plots[at]
  match column {
    0 => ui.label(plot.name)
    1 => ui.label(
      if found.layout is :ready(laid_out) { "{laid_out.vines()}" } else { "–" },
      align: :right,
    )
    else => if found.gap is some(gap) {
      ui.text(gap.message(), style: styles.caution)
    } else if plot.grape is some(grape) and found.rootstock is :ready(rootstock) {
      ui.label("{grape} on {rootstock.name}")
    }
  }
}

pub fn corners(edit state: App) {
  ui.row(height: :fill, () => {
    ui.panel("Corners, in order", width: left_width, padding: (1, 0), () => {
      corner_list(edit state, "corners")
    })

    map_panel(state)
  })

  // The help lists keys in the order that they're offered.
  offer_new_corner(edit state)
  offer_obstacles(edit state)
  offer_corner_changes(edit state)
}

fn corner_list(edit state: App, name: Str) {
  ui.label(corner_line("", "East, m", "North, m"), style: styles.strong)
  lines(edit state, name, state.corners().size, (shown, at) => {
    corner = shown.corners()[at]
    ui.label(corner_line("{at + 1}", "{corner.east}", "{corner.north}"))
  })
}

fn corner_line(number: Str, east: Str, north: Str) -> Text {
  "{number.pad_start(3)} {east.pad_start(11)} {north.pad_start(11)}"
}

fn offer_new_corner(edit state: App) {
  if is_asked(state, :char('a'), "add") {
    state.begin(:new_corner(min(state.place.line + 1, state.corners().size)))
  }
}

fn offer_corner_changes(edit state: App) {
  if state.corners().is_empty() { return }
  if is_asked(state, :enter, "change") { state.begin(:corner(state.place.line)) }
  if is_asked(state, :char('d'), "delete") { state.remove_corner() }
}

const row_fields: List<Field> = [
  :direction,
  :row_spacing,
  :vine_spacing,
  :turning_room,
  :side_margin,
  :placement,
]

pub fn rows(edit state: App) {
  ui.row(height: :fill, () => {
    field_panel(edit state, "Rows", row_fields)
    map_panel(state)
  })

  offer_obstacles(edit state)
}

fn offer_obstacles(edit state: App) {
  // With a longer word, the Corners page's help would take a line from the map at 80 columns.
  if is_asked(state, :char('o'), "obstacle") { state.place.layer = :obstacles }
}

const obstacle_columns = [
  ui.TableColumn { title: "Obstacle" },
  ui.TableColumn { title: "Cost", width: :fit, align: :right },
]

pub fn obstacles(edit state: App) {
  count = state.plot().obstacles.size
  ui.row(height: :fill, () => {
    ui.panel("Obstacles", width: left_width, padding: (1, 0), () => {
      if count == 0 {
        return ui.text("This plot has no obstacles. Press a to add one.")
      }

      selected = ui.table_list(
        "obstacles",
        obstacle_columns,
        count,
        state.place.obstacle,
        takes_focus: false,
        (at, column) => if column == 0 {
          ui.label(state.plot().obstacles[at].name)
        } else {
          ui.label(cost_text(state, at), align: :right)
        },
      )
      state.select(selected)
      hint(state, "A cost is the vines that deleting one alone would give back")
    })

    map_panel(state)
  })

  if is_asked(state, :char('a'), "add") { state.begin(:new_obstacle) }
  if count > 0 {
    if is_asked(state, :enter, "open") { state.open_obstacle() }
    if is_asked(state, :char('r'), "rename") { state.begin(:obstacle_field(:obstacle_name)) }
    if is_asked(state, :char('d'), "delete") { state.remove_obstacle() }
  }

  if is_asked(state, :escape, "close list") { state.close_layer() }
}

pub fn obstacle(edit state: App) {
  opened = copy state.obstacle()
  ui.row(height: :fill, () => {
    ui.panel(opened.name, width: left_width, padding: (1, 0), () => {
      value_line(ObstacleField.clearance.label, "{units.number_text(opened.clearance)} m")
      value_line(ObstacleField.tractor.label, opened.tractor.name)
      value_line("Cost, in vines", cost_text(state, state.place.obstacle))
      ui.separator()
      corner_list(edit state, "obstacle's corners")
      hint(state, "One corner makes a point, two a line and more an area")
    })

    map_panel(state)
  })

  offer_new_corner(edit state)
  offer_corner_changes(edit state)
  if is_asked(state, :char('c'), "clearance") { state.begin(:obstacle_field(:clearance)) }
  if is_asked(state, :char('t'), "tractor") { state.begin(:obstacle_field(:tractor)) }
  if is_asked(state, :escape, "close") { state.close_layer() }
}

fn cost_text(state: App, at: Size) -> Text {
  if state.findings().layout is :ready(laid_out) { "{laid_out.costs.alone[at]}" } else { "–" }
}

fn field_panel(edit state: App, title: Str, listed: [Field]) {
  ui.panel(title, width: left_width, padding: (1, 0), () => {
    lines(
      edit state,
      state.place.page.name,
      listed.size,
      (shown, at) => value_line(listed[at].label, field_value(shown, listed[at])),
    )

    hint(state, listed[state.place.line].hint)
  })

  if is_asked(state, :enter, "change") { state.begin(:field(listed[state.place.line])) }
}

fn value_line(label: Str, value: Str) {
  ui.row(gap: 1, () => {
    ui.label(label)
    ui.label(value, align: :right, width: :fill)
  })
}

fn field_value(state: App, field: Field) -> Text {
  value = field.get(state.form, state.place.plot)
  if value.is_empty() { "–" } else { value + field.unit }
}

// The map of the plot, with its count. Its title means a drawing, and not a plan.Plan.
fn map_panel(state: App) {
  plot = state.plot()
  selected: Size? = if state.place.layer is :page or plot.obstacles.is_empty() {
    none
  } else {
    state.place.obstacle
  }

  ui.panel("Plan", width: :fill, padding: (1, 0), () => {
    match state.findings().layout {
      :blocked(reason) => {
        ui.text(reason.message(), style: styles.caution)
        ui.canvas((edit frame) => map.draw(edit frame, plot, none, selected))
      }
      :ready(laid_out) => {
        vines = units.count(laid_out.vines(), "vine")
        row_count = units.count(laid_out.rows.size, "row")
        ui.text("{vines} in {row_count} on {outline.area(plot.corners)} ha", style: styles.strong)
        ui.label(turning_sides(laid_out), style: styles.caution)
        ui.canvas((edit frame) => map.draw(edit frame, plot, laid_out, selected))
      }
    }
  })
}

fn turning_sides(laid_out: Layout) -> Text {
  count = laid_out.sides.size
  var sides = List<Text>()
  for at in 0..count {
    if laid_out.turns_at(at) { sides.push("{at + 1}–{(at + 1) % count + 1}") }
  }

  if sides.is_empty() {
    "Turning room at the row ends only"
  } else {
    "Turning strips: {sides.join(", ")}"
  }
}

const soil_fields: List<Field> = [:grape, :active_lime, :total_lime, :ipc, :drought, :vigour]

pub fn soil(edit state: App) {
  ui.row(height: :fill, () => {
    field_panel(edit state, "Grape and soil", soil_fields)
    ui.panel(rootstocks_title(state), width: :fill, padding: (1, 0), () => {
      match state.findings().screening {
        :blocked(reason) => ui.text(reason.message(), style: styles.caution)
        :ready(screened) => for rootstock in screened.all() {
          verdict_line(state, screened, rootstock)
        }
      }
    })
  })
}

pub fn rootstocks(edit state: App) {
  found = copy state.findings()
  match found.screening {
    :blocked(reason) => ui.panel(
      rootstocks_title(state),
      height: :fill,
      padding: (1, 0),
      () => ui.text(reason.message(), style: styles.caution),
    )
    :ready(screened) => {
      ranking(edit state, screened)
      if found.rootstock is :blocked(reason) { ui.text(reason.message(), style: styles.bad) }
    }
  }

  if state.plot().chosen_rootstock is not none and is_asked(state, :char('b'), "use the best") {
    state.choose_rootstock(none)
  }
}

fn ranking(edit state: App, screened: Screening) {
  listed = screened.all()
  ui.panel(rootstocks_title(state), height: :fill, padding: (1, 0), () => {
    lines(
      edit state,
      "rootstock",
      listed.size,
      (shown, at) => verdict_line(shown, screened, listed[at]),
    )
  })

  selected = listed[state.place.line]
  is_recommended = screened.recommended.has(selected)
  verdict = if is_recommended { "recommended" } else { "ruled out" }
  ui.panel("Why {selected.name} is {verdict}", height: :fixed(8), padding: (1, 0), () => {
    for reason in screened.needs.reasons(selected) { ui.label(reason) }
  })

  if is_recommended and is_asked(state, :enter, "choose") { state.choose_rootstock(selected.name) }
}

fn rootstocks_title(state: App) -> Text {
  sampled = tables.name_files(state.tables.sample_files) else return "Rootstocks"
  "Rootstocks (sample {sampled})"
}

fn verdict_line(state: App, screened: Screening, rootstock: Rootstock) {
  name = unicode.pad_end(rootstock.name, 15)
  if not screened.recommended.has(rootstock) {
    broken = screened.needs.broken_limits(rootstock).map(limit => limit.title)
    ui.label("✗ {name} {broken.join(", ")}", style: styles.muted)
  } else if state.findings().rootstock is :ready(ordered) and ordered.name == rootstock.name {
    why = if state.plot().chosen_rootstock is none { "best match" } else { "your choice" }
    ui.label("● {name} ordered, {why}", style: styles.ordered)
  } else {
    ui.label("✓ {name}", style: styles.good)
  }
}

// Returns true when the adviser asks for the order to be written.
pub fn order(edit state: App) -> Bool {
  ui.panel("Order", height: :fill, padding: (1, 0), () => {
    match state.results.sheet {
      :blocked(reason) => {
        ui.text("The order can't be written yet. {reason.message()}", style: styles.caution)
        for field in [Field.spare_rate, Field.bundle_size] {
          ui.label("{field.label}: {field_value(state, field)}")
        }
      }
      :ready(sheet) => ui.scroll_list(
        "sheet",
        sheet.lines.size,
        takes_focus: state.entry is none,
        at => ui.text(sheet.lines[at]),
      )
    }
  })

  match state.order_file {
    :missing => ui.label("order.txt hasn't been written.", style: styles.muted)
    :write_failed(reason) => ui.text("The order wasn't written: {reason}", style: styles.bad)
    :holds(_) => if state.is_written_order_stale() {
      ui.label("order.txt is out of date.", style: styles.caution)
    } else {
      ui.label("order.txt is written and up to date.", style: styles.good)
    }
  }

  if is_asked(state, :char('c'), "customer") { state.begin(:field(:customer)) }
  if is_asked(state, :char('s'), "spares") { state.begin(:field(:spare_rate)) }
  if is_asked(state, :char('b'), "bundle") { state.begin(:field(:bundle_size)) }
  state.results.sheet is :ready(_) and is_asked(state, :char('w'), "write")
}
