// These tests run copies of the program on a simulated machine.
import io
import json
import tasks
import extra/tui
import server/scenarios {
  HostProcess, becomes_true, consistently, main_host, read_file, remove_file, run_command,
  start_command, write_file,
}
import ./form { Form, Plot }
import ./keys { down, type_example }
import ./main
import ./samples { finished_plot, order_for }
import ./sheet
import ./tables
import ./units

const changed_elsewhere = "The form isn't saved: form.json was changed elsewhere"

fn with_machine(scene: fn()) {
  scenarios.run(
    main.main,
    autostart: false,
    files: [
      (
        "own/rootstocks.csv",
        "rootstock,active lime,total lime,ipc,drought,vigour\nNemadex,20,30,30,high,low",
      ),
      ("own/grafts.csv", "grape,Nemadex\nTannat,good"),
      ("bad/rootstocks.csv", "rootstock\nNemadex"),
      ("bad/grafts.csv", ""),
    ],
    scene,
  )
}

fn screen(program: HostProcess) -> Text {
  var pane = tui.Pane.new(80, 24, 0)
  _ = pane.push(program.terminal_output().bytes)
  pane.frame(0).text()
}

fn press(program: HostProcess, keys: Str, expected: Str) {
  program.type_text(keys)
  expect becomes_true(1s, () => screen(program).contains(expected))
}

// Opens dupont, types README.md's example and these keys, and waits for that to be saved.
fn open_example(keys: Str = "") -> HostProcess {
  program = start_command("dupont", has_terminal: true)
  program.type_text("{type_example}{keys}")
  _ = tasks.sleep(1s)
  program
}

fn saved_files(folder: Str = "dupont") -> (Text?, Text?) {
  (read_file("{folder}/form.json"), read_file("{folder}/order.txt"))
}

fn saved_form() -> Form {
  json.decode_strict<Form>(saved_files().0 else panic("the form is lost"))
}

fn restored_form() -> Text {
  json.encode(Form { plots: [finished_plot(), finished_plot("Le Clos")] })
}

test "a second copy is kept out, and after a kill the work is still there" with scenarios {
  with_machine(() => {
    first = start_command("dupont", has_terminal: true)
    press(first, "aLe Clos\r", "three corners")
    expect run_command("dupont").stderr == "vine-order: this order is already open elsewhere\n"

    _ = tasks.sleep(1s)
    first.signal(:kill)
    _ = first.wait_for_exit(1s)
    press(start_command("dupont", has_terminal: true), "", "Le Clos")
  })
}

test "the nursery's own tables replace the sample, and bad ones stop the program" with scenarios {
  with_machine(() => {
    expect run_command("dupont --tables bad").stderr
      .starts_with("vine-order: rootstocks.csv, line 1: ")
    expect run_command("dupont --tables absent").stderr.contains("no such file")
    press(start_command("dupont --tables own", has_terminal: true), "aA\r4\r", "Tannat")
  })
}

test "an order remembers its tables as soon as it's on the screen" with scenarios {
  with_machine(() => {
    program = start_command("dupont --tables own", has_terminal: true)
    press(program, "", "no plots yet")
    program.signal(:kill)
    _ = program.wait_for_exit(1s)
    expect run_command("dupont").stderr
      == "vine-order: this order needs --tables. It was last opened with the tables in own\n"
  })
}

test "a copy that's kept out doesn't give the order its tables" with scenarios {
  with_machine(() => {
    first = start_command("dupont", has_terminal: true)
    press(first, "", "no plots yet")
    expect start_command("dupont --tables own", has_terminal: true).wait_for_exit(1s) == 1
    expect read_file("dupont/form.json") is none
  })
}

test "the Order page says whether order.txt is that of the form as it stands" with scenarios {
  with_machine(() => {
    write_file("dupont/form.json", json.encode(Form { plots: [finished_plot()] }))
    program = start_command("dupont", has_terminal: true)
    press(program, "6", "hasn't been written")
    press(program, "w", "written and up to date")
    press(program, "s10\r", "out of date")
    press(program, "u", "written and up to date")
    press(program, "1aLe Clos\r6", "out of date")
  })
}

test "whatever fails, the form and the order are each the old one or the new one" with scenarios {
  before = Form { plots: [finished_plot(), finished_plot("Le Clos")] }
  after = Form { plots: [finished_plot(), Plot { ..finished_plot("Le Clos"), active_lime: 30 }] }
  sheets = [before, after].map(entered => sheet.write(order_for(entered, tables.sample())))
  with_machine(() => {
    write_file("dupont/form.json", json.encode(before))
    write_file("dupont/order.txt", sheets[0])
    var is_success = false
    simulate(() => {
      program = start_command("dupont", has_terminal: true)
      program.type_text("{down}4{down}\r30\r6w")
      _ = tasks.sleep(1s)
      program.type_text("q")
      is_success = program.wait_for_exit(1m) == 0
    })

    saved = json.decode_strict<Form>(read_file("dupont/form.json") else panic("the form is lost"))
    expect saved == after or (saved == before and not is_success)
    expect read_file("dupont/order.txt") is some(written) and sheets.has(written)

    // The adviser can start again, and write the order for the form that was kept.
    again = start_command("dupont", has_terminal: true)
    again.type_text("6wq")
    expect again.wait_for_exit(1m) == 0
    expect read_file("dupont/order.txt") == sheets[if saved == before { 0 } else { 1 }]
  })
}

test "an order that's left open doesn't overwrite one that has taken its name" with scenarios {
  with_machine(() => {
    first = open_example()
    main_host().run_function(() => io.rename("dupont", "dupont-old") catch e { panic("{e}") })
    second = start_command("dupont", has_terminal: true)
    second.type_text("aLe Clos\rq")
    expect second.wait_for_exit(1s) == 0
    (renamed, replacement) = (saved_files("dupont-old"), saved_files())

    press(first, "6cDupont\rw", changed_elsewhere)
    first.type_text("q")
    expect first.wait_for_exit(1s) == 1
    printed = first.terminal_output()
    expect printed.contains(`"name":"Les Crais"`) and printed.contains(`"customer":"Dupont"`)
    expect saved_files("dupont-old") == renamed and saved_files() == replacement
    expect renamed is (some(_), none) and replacement is (some(_), none)
  })
}

test "nothing is written over a restored form.json, until the first is put back" with scenarios {
  with_machine(() => {
    program = open_example("6w")
    (some(first_form), first_order) = saved_files() else panic("the form wasn't saved")
    write_file("dupont/form.json", restored_form())
    press(program, "s10\rw", changed_elsewhere)
    expect consistently(12s, () => screen(program).contains(changed_elsewhere))
    expect saved_files() == (restored_form(), first_order)

    write_file("dupont/form.json", first_form)
    expect becomes_true(1s, () => not screen(program).contains("isn't saved"))
    program.type_text("wq")
    expect program.wait_for_exit(1s) == 0 and saved_form().spare_rate == 10
    expect saved_files().1 is some(written) and written.contains("Total: 75 bundles")
  })
}

test "w fails after form.json is replaced, even with no change to save" with scenarios {
  with_machine(() => {
    program = open_example()
    write_file("dupont/form.json", restored_form())
    press(program, "6w", changed_elsewhere)
    expect consistently(1s, () => screen(program).contains(changed_elsewhere))
    program.type_text("q")
    expect program.wait_for_exit(1s) == 1 and saved_files() == (restored_form(), none)
    expect program.terminal_output().contains("vine-order: the order wasn't written")
  })
}

test "once a save is refused, the form stays unsaved even if the change is undone" with scenarios {
  with_machine(() => {
    program = open_example("6w")
    (some(first_form), some(first_order)) = saved_files() else panic("a file wasn't saved")
    write_file("dupont/form.json", "{first_form}\n")
    press(program, "s10\r", changed_elsewhere)
    press(program, "u", "with 3% spares")
    expect consistently(1s, () => screen(program).contains(changed_elsewhere))

    program.type_text("q")
    expect program.wait_for_exit(1s) == 1
    expect program.terminal_output().contains(`"spare_rate":3.00`)
    expect saved_files() == ("{first_form}\n", first_order)
  })
}

test "a form.json that was deleted, or replaced by an exact copy, is saved again" with scenarios {
  is_deleted = each(true, false)
  with_machine(() => {
    program = open_example("6w")
    (some(first_form), _) = saved_files() else panic("the form wasn't saved")
    remove_file("dupont/form.json")
    if not is_deleted { write_file("dupont/form.json", first_form) }
    program.type_text("s10\rw")
    _ = tasks.sleep(1s)
    expect saved_form().spare_rate == 10
    expect saved_files().1 is some(written) and written.contains("Total: 75 bundles")
  })
}

// What the adviser does in an open order, or something else does to its form.json.
type Happening = change | write | replace(Replacement) | restore_first | put_back | delete
type Happenings = List<Happening> where it.size <= 7

table Replacement | text: Str {
  other_form      | `{"plots":[{"name":"Le Clos"}]}`
  blank_form      | "\{}"
  not_a_form      | "shopping list"
  empty           | ""
}

test "whatever happens to form.json, files are written just while it's this copy's or missing" (
  happenings: Happenings,
) with scenarios {
  first = json.encode(Form { plots: [finished_plot()] })
  with_machine(() => {
    write_file("dupont/form.json", first)
    program = start_command("dupont", has_terminal: true)
    press(program, "6", "hasn't been written")

    var own = first, spares = 3, is_unsaved = false, has_write_failed = false
    for happening in happenings {
      match happening {
        :replace(other) => write_file("dupont/form.json", other.text)
        :restore_first => write_file("dupont/form.json", first)
        :put_back => write_file("dupont/form.json", own)
        :delete => remove_file("dupont/form.json")
        :change => {
          (spares, is_unsaved) = (spares + 1, true)
          program.type_text("s{spares}\r")
        }
        :write => program.type_text("w")
      }

      // The program hasn't had time to do anything yet.
      (form_file, order_file) = saved_files()
      _ = tasks.sleep(600ms)
      is_free = form_file is none or form_file == own
      if happening is :write { has_write_failed = not is_free }
      if is_unsaved and is_free {
        expect saved_form().spare_rate == units.Figure(spares)
        (own, is_unsaved) = (saved_files().0 else "", false)
      } else {
        expect saved_files().0 == form_file
      }

      if happening is :write and is_free {
        expect saved_files().1 is some(written) and written.contains("with {spares}% spares")
      } else {
        expect saved_files().1 == order_file
      }

      if is_free or is_unsaved or happening is :write {
        expect screen(program).contains(changed_elsewhere) == not is_free
      }
    }

    before = saved_files()
    program.type_text("q")
    expect program.wait_for_exit(1s) == if is_unsaved or has_write_failed { 1 } else { 0 }
    expect program.terminal_output().contains(`"name":"Les Crais"`) == is_unsaved
    expect saved_files() == before
  })
}

test "of two copies that save in one folder at the same time, the second is refused"
    with scenarios {
  with_machine(() => {
    first = open_example()
    main_host().run_function(() => io.rename("dupont", "dupont-old") catch e { panic("{e}") })
    second = start_command("dupont", has_terminal: true)
    press(second, "", "no plots yet")

    var codes = List<Int?>()
    simulate(only: [:slow], () => {
      first.type_text("6cFirst\rq")
      second.type_text("6cSecond\rq")
      codes = [first, second].map(program => program.wait_for_exit(1m))
    })

    expect codes == if saved_form().customer == "First" { [0, 1] } else { [1, 0] }
  })
}
