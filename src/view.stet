// What's around every page: the title, the entry that's being made, and the help.
import extra/term_ui as ui
import extra/tui
import ./app { App, Entry, Page }
import ./fields
import ./pages
import ./styles

const notice_time = 5s

// Lists never take the focus, which is kept for entries, but their selection should stand out.
const theme = ui.Theme { inactive_selection: styles.selected }

// A terminal sends Alt-D as Esc and d. As two keys, they'd close an entry and then delete.
pub const options = ui.Options { theme, uses_alt: true, uses_mouse: false }

// Returns true when the adviser asks for the order to be written.
pub fn show(edit state: App, save_warning: Text?) -> Bool {
  // This comes first, so that it sees every key, and it passes them all on.
  ui.intercept_keys(_ => {
    state.dismiss_undo_notice()
    false
  })

  var wants_order = false
  heading(state)
  match state.place.page {
    :plots => pages.plots(edit state)
    :order => wants_order = pages.order(edit state)
    _ if not state.has_plot() => ui.panel(
      state.place.page.title,
      height: :fill,
      padding: (1, 0),
      () => ui.text("Add a plot first, on page 1."),
    )
    _ if state.place.layer is :obstacles => pages.obstacles(edit state)
    _ if state.place.is_in_obstacle() => pages.obstacle(edit state)
    :corners => pages.corners(edit state)
    :rows => pages.rows(edit state)
    :soil => pages.soil(edit state)
    :rootstock => pages.rootstocks(edit state)
  }

  if state.entry is none { common_keys(edit state) } else { entry_box(edit state) }
  notice_line(edit state)
  if save_warning is some(reason) {
    ui.text("The form isn't saved: {reason}", style: styles.caution)
  }

  ui.key_help()
  wants_order
}

fn heading(state: App) {
  var names: List<Text> = ["Grafted vine order"]
  if not state.form.customer.is_empty() { names.push(state.form.customer) }
  if state.has_plot() { names.push(state.plot().name) }
  ui.label(" {names.join(" · ")}", style: styles.strong)
  tabs = Page.all.map(page => tui.Run {
    text: " {Int(page) + 1} {page.title} ",
    style: if page == state.place.page { styles.selected } else { styles.usual },
  })

  ui.styled_text(tabs, wraps: false)
}

fn common_keys(edit state: App) {
  current = Int(state.place.page)
  for at, page in Page.all {
    if ui.is_pressed(:char(Char('1' + u8(at))))
        or (at == current - 1 and ui.is_pressed(:left, help: "back"))
        or (at == current + 1 and ui.is_pressed(:right, help: "next")) {
      state.open(page)
    }
  }

  if state.can_undo() and ui.is_pressed(:char('u'), help: "undo") { state.undo() }
  if ui.is_pressed(:char('q'), help: "quit") { ui.quit() }
}

fn notice_line(edit state: App) {
  if state.notice.is_empty() { return }
  ui.text(state.notice, style: styles.caution)

  // The timer is named after the notice, so a new notice gets its full time.
  if ui.after(state.notice, notice_time) { state.notice.clear() }
}

fn entry_box(edit state: App) {
  edit entry = state.entry else return
  (title, hint) = caption(entry.target)
  var is_done = false
  ui.panel(title, padding: (1, 0), () => {
    is_done = if entry.choices.is_empty() {
      typed_entry(edit entry)
    } else {
      picked_entry(edit entry)
    }

    if entry.refusal is some(refusal) {
      ui.text("Not accepted. {refusal.advice else hint}", style: styles.bad)
    } else {
      ui.text(hint, style: styles.muted)
    }
  })

  if ui.is_pressed(:escape, help: "close") { state.entry = none }
  if is_done { state.submit() }
}

// This and `picked_entry` return true at Enter.
fn typed_entry(edit entry: Entry) -> Bool {
  if entry.target.is_corner() { take_one_corner_at_a_time(edit entry) }
  replace_on_first_key(edit entry)
  ui.text_input("entry", edit entry.text)
}

fn take_one_corner_at_a_time(edit entry: Entry) {
  ui.intercept_keys(event => {
    :paste(pasted) = event else return false
    entry.refusal = fields.refuse_pasted_corners(pasted)
    entry.refusal is not none
  })
}

fn picked_entry(edit entry: Entry) -> Bool {
  spell_choice(edit entry)
  choices = entry.choices
  at = ui.list(
    "choices",
    choices.size,
    entry.selected(),
    height: :fixed(min(choices.size, 7)),
    item => ui.label(choices[item]),
  )
  entry.text = choices[at]

  // The quotes show a space at either end, which counts as a letter.
  ui.label(
    if entry.spelled.is_empty() {
      "Type a name, or use Up and Down"
    } else {
      "Typed: \"{entry.spelled}\""
    }
  )
  ui.is_pressed(:enter, help: "pick")
}

// This sees keys before the list does, since an arrow at the end of the list moves nothing.
fn spell_choice(edit entry: Entry) {
  ui.intercept_keys(event => {
    var typed = copy entry.spelled
    match event {
      :key(:char(letter), :plain) => typed.push_char(letter)
      :paste(pasted) => typed.add(one_line(pasted))
      :key(:backspace, _) | :key(:char('h'), :ctrl) => _ = typed.pop()
      :key(:up | :down | :page_up | :page_down | :home | :end, _) => {
        entry.clear_spelling()
        return false
      }
      else => return false
    }

    entry.spell(typed)
    true
  })
}

fn one_line(pasted: Str) -> Text { pasted.words().list().join(" ") }

// As in a spreadsheet's cell. Otherwise, typing 2 over a spacing of 1 would make it 12.
fn replace_on_first_key(edit entry: Entry) {
  if not entry.is_untouched { return }
  ui.intercept_keys(event => {
    match event {
      :key(:char(typed), :plain) => entry.text = "{typed}"
      :paste(pasted) => entry.text = one_line(pasted)
      // These are the keys that a text input edits or moves with.
      :key(:left | :right | :home | :end | :backspace, _)
          | :key(:char('a' | 'b' | 'e' | 'f' | 'h' | 'k' | 'u' | 'w' | 'y'), :ctrl)
          | :key(:char('b' | 'd' | 'f'), :alt) => {
        entry.is_untouched = false
        return false
      }
      else => return false
    }

    entry.is_untouched = false
    true
  })
}

// Returns the entry's title and its hint.
fn caption(target: app.Target) -> (Text, Text) {
  match target {
    :new_plot => ("New plot", fields.Field.plot_name.hint)
    :field(field) => (field.label, field.hint)
    :new_obstacle => ("New obstacle", fields.ObstacleField.obstacle_name.hint)
    :obstacle_field(field) => (field.label, field.hint)
    :new_corner(at) => ("New corner {at + 1}", "{fields.corner_hint}. Leave blank to finish.")
    :corner(at) => ("Corner {at + 1}", fields.corner_hint)
  }
}
