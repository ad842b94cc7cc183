// What's around every page: the title, the entry that's being made, and the help.
import extra/term_ui as ui
import ./app { App, Entry, Page }
import ./fields
import ./pages
import ./styles

const notice_time = 5s

// Lists never take the focus, which is kept for entries, but their selection should stand out.
pub const theme = ui.Theme { inactive_selection: styles.selected }

pub fn show(edit state: App) {
  ui.label(" Grafted vine order", style: styles.strong)
  match state.place.page {
    :plots => pages.plots(edit state)
  }

  if state.entry is none { common_keys(edit state) } else { entry_box(edit state) }
  notice_line(edit state)
  ui.key_help()
}

fn common_keys(edit state: App) {
  if state.can_undo() and ui.is_pressed(:char('u'), help: "undo") { state.undo() }
  if ui.is_pressed(:char('q'), help: "quit") { ui.quit() }
}

fn notice_line(edit state: App) {
  if state.notice.is_empty() { return }
  ui.text(state.notice, style: styles.caution)

  // The timer is named after the notice, so a new notice gets its full time.
  if ui.after(state.notice, notice_time) { state.notice.clear() }
}

fn entry_box(edit state: App) {
  edit entry = state.entry else return
  (title, hint) = caption(entry.target)
  var is_done = false
  ui.panel(title, padding: (1, 0), () => {
    replace_on_first_key(edit entry)
    is_done = ui.text_input("entry", edit entry.text)
    if entry.is_refused {
      ui.text("Not accepted. {hint}", style: styles.bad)
    } else {
      ui.text(hint, style: styles.muted)
    }
  })

  if ui.is_pressed(:escape, help: "close") { state.entry = none }
  if is_done { state.submit() }
}

// As in a spreadsheet's cell. Otherwise, typing 2 over a spacing of 1 would make it 12.
fn replace_on_first_key(edit entry: Entry) {
  if not entry.is_untouched { return }
  ui.intercept_keys(event => {
    match event {
      :key(:char(typed), :plain) => entry.text = "{typed}"
      :paste(pasted) => entry.text = pasted.words().list().join(" ")
      :key(:left | :right | :home | :end | :backspace | :char(_), _) => {
        entry.is_untouched = false
        return false
      }
      else => return false
    }

    entry.is_untouched = false
    true
  })
}

// Returns the entry's title and its hint.
fn caption(target: app.Target) -> (Text, Text) {
  match target {
    :new_plot => ("New plot", fields.Field.plot_name.hint)
    :field(field) => (field.label, field.hint)
  }
}
