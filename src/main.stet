// vine-order FOLDER [--tables FOLDER]
//
// A nursery's order form for grafted vines. The form is saved in FOLDER as it changes, and if one
// is already there, it's reopened.
import cli
import io
import json
import screen_io { ScreenIo }
import system
import terminal
import extra/term_ui as ui
import ./app { App }
import ./folder { Failure, FormFile }
import ./form { Form }
import ./results
import ./tables { Tables }
import ./view

// Counts the vines for each plot, finds rootstocks that suit it, and writes the order in FOLDER.
data Options {
  folder: cli.File,
  tables: cli.File?,  // the folder with the nursery's rootstocks.csv and grafts.csv
}

Options is cli.Cli { folder as "FOLDER", tables as "--tables FOLDER" }

// No other code writes an order, so the claim on `write_order` covers them all.
claim never uses folder.save_order except [State.write_order]
claim never uses files except [files.read, folder.lock, FormFile.save, folder.save_order]

// A plain save replaces whatever is there, so the form is never saved with one.
claim never uses io.save except [folder.save_order]

// The built-in sample is only for an order that remembers no tables of its own.
claim before tables.sample() {
  last folder.load_form returned (saved, _) and saved.tables_folder is none
}

// How long the program has to finish after a signal such as SIGTERM.
const time_to_stop = 5s
const save_interval = 250ms

type State { app: App, form_file: FormFile }

fn State.autosave(edit self, path: Path) {
  if @form_file.due(@app.form) is not :nothing and ui.every("save", save_interval) {
    @form_file.sync(path, @app.form)
  }
}

fn State.write_order(edit self, path: Path) {
  // What's saved is the order for the form as it stands.
  claim before folder.save_order(_, text) {
    results.work_out(old @app.form, (old @app.tables).value).sheet is :ready(sheet)
      and text == sheet.text
  }

  // It's never put beside a form that something else has saved.
  claim before folder.save_order(_, _) { last FormFile.check returned _ }

  // Afterwards, order.txt is only taken to hold an order if this call saved it.
  claim if @app.order_file is :holds(written) {
    any folder.save_order(_, text) returned _ { text == written.value }
  }

  :ready(sheet) = @app.results.sheet else panic("the key is only offered for a finished order")
  _ = @form_file.check(path) catch failure {
    @app.order_file = :write_failed(failure.message)
    return
  }

  folder.save_order(path, sheet.text) catch e {
    @app.order_file = :write_failed("{e}")
    return
  }

  @app.order_file = :holds(Frozen.of(sheet.text))
}

// Takes over the terminal, runs the view until it ends, and then puts the terminal back.
fn run_on_screen(edit state: State, path: Path) -> ui.Ending {
  (ending, received) = terminal.full_screen(time_to_stop, screen => with ScreenIo = screen.io() {
    // The start can no longer fail, so the order can remember its tables.
    state.form_file.sync(path, state.app.form)
    ui.run(edit state, view.options, (edit draft, edit provider) => with ui.View = edit provider {
      if view.show(edit draft.app, draft.form_file.warning) { draft.write_order(path) }
      draft.autosave(path)
    })
  }) catch e {
    fail Failure { message: "can't use the terminal: {e}" }
  }

  // If a signal stopped the program, it exits by that signal once main has returned.
  if received is some(signal) { Signals.exit_with_signal(signal) }
  ending
}

fn load_own_tables(options: Options) -> Tables? {
  given = try options.tables
  folder.load_tables(given.path())
}

fn choose_tables(take own_tables: Tables?, saved: Form) -> Tables {
  if own_tables is none and saved.tables_folder is some(name) {
    fail Failure {
      message: "this order needs --tables. It was last opened with the tables in {name}",
    }
  }

  own_tables else tables.sample()
}

fn open_order(options: Options, take own_tables: Tables?) -> State {
  path = options.folder.path()
  (saved, form_file) = folder.load_form(path)
  nursery = choose_tables(own_tables, saved)

  // The folder is on the form before there's any history, so undo can't take it off.
  opened = Form { ..saved, tables_folder: options.tables?.text() }
  var state = State { app: App.new(opened, nursery), form_file }
  if folder.load_order(path) is some(text) { state.app.order_file = :holds(Frozen.of(text)) }
  state
}

// There's no later try, so a form that can't be saved is printed.
fn State.save_at_exit(edit self, path: Path) {
  if @form_file.due(@app.form) is not :save { return }
  @form_file.save(path, @app.form) catch failure {
    Console.print(json.encode(@app.form))
    fail Failure { message: "can't save form.json, so it's printed above: {failure.message}" }
  }
}

fn State.report_on_order(self) {
  if @app.order_file is :write_failed(reason) {
    fail Failure { message: "the order wasn't written: {reason}" }
  }

  if @app.is_written_order_stale() {
    Log.line("vine-order: order.txt is out of date, so write it again before it's sent")
  }
}

fn run(options: Options) -> ui.Ending {
  // The form that's opened names the folder that was given, if there was one.
  claim before App.new(opened, _) { opened.tables_folder == options.tables?.text() }

  // These are read first, so that no folder is made for an order if they're wrong.
  own_tables = load_own_tables(options)
  path = options.folder.path()
  _lock = folder.lock(path)
  var state = open_order(options, own_tables)
  ending = run_on_screen(edit state, path)
  state.save_at_exit(path)
  state.report_on_order()
  ending
}

fn main() -> u8 {
  options = cli.read<Options>("vine-order") catch e { return cli.report(e) }
  ending = run(options) catch failure {
    return io.report(1, "vine-order: {system.unquoted_line(failure.message)}")
  }

  match ending {
    :quit => 0
    :interrupted => 130  // as a shell reports Ctrl-C
  }
}
