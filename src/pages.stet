// The form's pages, each with its own keys.
import extra/term_ui as ui
import extra/tui
import ./app { App }
import ./outline
import ./styles
import ./units

// While an entry is open, the page behind it has no keys.
fn is_asked(state: App, key: tui.Key, help: Str) -> Bool {
  state.entry is none and ui.is_pressed(key, help: help)
}

// The page's own list.
fn lines(edit state: App, count: Size, line: fn(App, Size)) {
  selected = ui.list(
    state.place.page.name,
    count,
    state.place.line,
    takes_focus: false,
    at => line(state, at),
  )
  if state.entry is none { state.place.line = selected }
}

const left_width: ui.Length = :fixed(32)

const plot_columns = [
  ui.TableColumn { title: "Plot", width: :at_most(24) },
  ui.TableColumn { title: "Vines", width: :fit, align: :right },
  ui.TableColumn { title: "Plant" },
]

pub fn plots(edit state: App) {
  ui.panel("Plots", height: :fill, padding: (1, 0), () => {
    if not state.has_plot() {
      return ui.text("There are no plots yet. Press a to add one.")
    }

    selected = ui.table_list(
      "plots",
      plot_columns,
      state.form.plots.size,
      state.place.plot,
      takes_focus: false,
      (at, column) => plot_cell(state, at, column),
    )
    if state.entry is none { state.place.plot = selected }
  })

  if is_asked(state, :char('a'), "add") { state.begin(:new_plot) }
  if not state.has_plot() { return }
  if is_asked(state, :enter, "open") { state.open(:corners) }
  if is_asked(state, :char('r'), "rename") { state.begin(:field(:plot_name)) }
  if is_asked(state, :char('d'), "delete") { state.remove_plot() }
}

fn plot_cell(state: App, at: Size, column: Size) {
  plot = state.form.plots[at]
  found = state.results.plots[at]
  match column {
    0 => ui.label(plot.name)
    1 => ui.label(
      if found.layout is :ready(laid_out) { "{laid_out.vines()}" } else { "–" },
      align: :right,
    )
    else => if found.gap is some(gap) {
      ui.label(gap, style: styles.caution)
    } else if plot.grape is some(grape) and found.rootstock is :ready(rootstock) {
      ui.label("{grape} on {rootstock}")
    }
  }
}

pub fn corners(edit state: App) {
  count = state.plot().corners.size
  ui.row(height: :fill, () => {
    ui.panel("Corners, in order", width: left_width, padding: (1, 0), () => {
      ui.label(corner_line("", "East, m", "North, m"), style: styles.strong)
      lines(edit state, count, (shown, at) => {
        corner = shown.plot().corners[at]
        ui.label(corner_line("{at + 1}", "{corner.east}", "{corner.north}"))
      })
    })

    ground(state)
  })

  if is_asked(state, :char('a'), "add") {
    state.begin(:new_corner(min(state.place.line + 1, count)))
  }

  if count == 0 { return }
  if is_asked(state, :enter, "change") { state.begin(:corner(state.place.line)) }
  if is_asked(state, :char('d'), "delete") { state.remove_corner() }
}

fn corner_line(number: Str, east: Str, north: Str) -> Text {
  "{number.pad_start(3)} {east.pad_start(11)} {north.pad_start(11)}"
}

fn ground(state: App) {
  ui.panel("Plan", width: :fill, padding: (1, 0), () => {
    match state.plot_results().layout {
      :blocked(reason) => ui.text(reason, style: styles.caution)
      :ready(laid_out) => {
        counts =
          "{units.count(laid_out.vines(), "vine")} in {units.count(laid_out.rows.size, "row")}"
        ui.text("{counts} on {outline.area(state.plot().corners)} ha", style: styles.strong)
      }
    }
  })
}
