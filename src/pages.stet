// The form's pages, each with its own keys.
import extra/term_ui as ui
import extra/tui
import ./app { App }
import ./styles

// While an entry is open, the page behind it has no keys.
fn is_asked(state: App, key: tui.Key, help: Str) -> Bool {
  state.entry is none and ui.is_pressed(key, help: help)
}

const plot_columns = [
  ui.TableColumn { title: "Plot", width: :at_most(24) },
  ui.TableColumn { title: "Vines", width: :fit, align: :right },
  ui.TableColumn { title: "Plant" },
]

pub fn plots(edit state: App) {
  ui.panel("Plots", height: :fill, padding: (1, 0), () => {
    if state.form.plots.is_empty() {
      return ui.text("There are no plots yet. Press a to add one.")
    }

    selected = ui.table_list(
      "plots",
      plot_columns,
      state.form.plots.size,
      state.place.plot,
      takes_focus: false,
      (at, column) => plot_cell(state, at, column),
    )
    if state.entry is none { state.place.plot = selected }
  })

  if is_asked(state, :char('a'), "add") { state.begin(:new_plot) }
  if state.form.plots.is_empty() { return }
  if is_asked(state, :char('r'), "rename") { state.begin(:field(:plot_name)) }
  if is_asked(state, :char('d'), "delete") { state.remove_plot() }
}

fn plot_cell(state: App, at: Size, column: Size) {
  plot = state.form.plots[at]
  found = state.results.plots[at]
  match column {
    0 => ui.label(plot.name)
    1 => ui.label(
      if found.layout is :ready(laid_out) { "{laid_out.vines()}" } else { "–" },
      align: :right,
    )
    else => if found.gap is some(gap) {
      ui.label(gap, style: styles.caution)
    } else if plot.grape is some(grape) and found.rootstock is :ready(rootstock) {
      ui.label("{grape} on {rootstock}")
    }
  }
}
