// An adviser at a terminal of 80 by 24, for the tests of the interface. A Session runs the view
// with no real terminal, and nothing is saved.
import extra/term_ui as ui
import extra/tui { Frame }
import ./app { App }
import ./form { Form, Plot }
import ./keys { pause }
import ./samples { finished_plot }
import ./tables
import ./view { options }

pub data Desk { state: App, session: ui.Session, wants_order: Bool = false }

pub fn Desk.new(plots: List<Plot> = []) -> Desk {
  Desk {
    state: App.new(Form { plots }, tables.sample()),
    session: ui.Session.new((80, 24), options.theme),
  }
}

pub fn Desk.render(edit self) -> Frame {
  edit state = @state
  edit wants_order = @wants_order
  @session.render((edit provider) => with ui.View = edit provider {
    if view.show(edit state, save_warning: none) { wants_order = true }
  })
}

// Returns the text on the screen after these keys.
pub fn Desk.press(edit self, keys: Str) -> Text {
  for burst in keys.split_text(pause) { @session.send_keys(burst, uses_alt: options.uses_alt) }
  @render().text()
}

// The words on the screen after these keys, without its borders or its line breaks.
pub fn Desk.read(edit self, keys: Str) -> Text {
  @press(keys).replace("│", " ").words().list().join(" ")
}

pub fn plots_after(keys: Str, plots: List<Plot> = [finished_plot()]) -> List<Plot> {
  var desk = Desk(plots)
  _ = desk.press(keys)
  desk.state.form.plots
}

// The plots' names after these keys, in an order that had none.
pub fn names_after(keys: Str) -> List<Text> { plots_after(keys, []).map(plot => plot.name) }
