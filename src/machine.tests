// These tests run copies of the program on a simulated machine.
import tasks
import extra/tui
import server/scenarios { HostProcess, becomes_true, run_command, start_command }
import ./main

fn with_machine(scene: fn()) {
  scenarios.run(
    main.main,
    autostart: false,
    files: [
      (
        "own/rootstocks.csv",
        "rootstock,active lime,total lime,ipc,drought,vigour\nNemadex,20,30,30,high,low",
      ),
      ("own/grafts.csv", "grape,Nemadex\nTannat,good"),
      ("bad/rootstocks.csv", "rootstock\nNemadex"),
      ("bad/grafts.csv", ""),
    ],
    scene,
  )
}

fn screen(program: HostProcess) -> Text {
  var pane = tui.Pane.new(80, 24, 0)
  _ = pane.push(program.terminal_output().bytes)
  pane.frame(0).text()
}

fn press(program: HostProcess, keys: Str, expected: Str) {
  program.type_text(keys)
  expect becomes_true(1s, () => screen(program).contains(expected))
}

test "a second copy is kept out, and after a kill the work is still there" with scenarios {
  with_machine(() => {
    first = start_command("dupont", has_terminal: true)
    press(first, "aLe Clos\r", "three corners")
    expect run_command("dupont").stderr == "vine-order: this order is already open elsewhere\n"

    _ = tasks.sleep(1s)
    first.signal(:kill)
    _ = first.wait_for_exit(1s)
    press(start_command("dupont", has_terminal: true), "", "Le Clos")
  })
}

test "the nursery's own tables replace the sample, and bad ones stop the program" with scenarios {
  with_machine(() => {
    expect run_command("dupont --tables bad").stderr
      .starts_with("vine-order: rootstocks.csv, line 1: ")
    expect run_command("dupont --tables absent").stderr.contains("no such file")
    press(start_command("dupont --tables own", has_terminal: true), "aA\r4\r", "Tannat")
  })
}
