// These tests run the real main on a fake terminal. Time is simulated, so waiting takes no time.
import sockets { FakeSignals }
import system { FakeDisk, FakeEnv, FakeLog, FakeStdin, FakeStdout }
import unix { FakeTerminal }
import ./form { Plot }
import ./keys {
  alt, ctrl_c, down, escape, home, open_placement, pause, type_example, type_obstacle, type_pond,
  type_soil, type_track, up,
}
import ./samples { finished_plot, order_for }
import ./sheet

with Env = FakeEnv { vars: Map(), arguments: ["dupont"] },
  Fs, Disk, FileInfo, FileControl = FakeDisk.new(),
  Log = FakeLog.new(),
  Signals = FakeSignals.new(),
  Stdin = FakeStdin { input: [], stays_open: true },
  Stdout, Console = FakeStdout.new(),
  Terminal = FakeTerminal.new()

// This is long enough for an Esc to stand alone.
const pause_time = 100ms

// Among the keys, this stops the typing for so long.
fn wait(time: Duration) -> Text { pause.repeat(time.ms() / pause_time.ms()) }

// Runs the program on the order in dupont, and returns its exit code. The log and the output are
// then just this run's. A start that's refused reads no keys, so they're dropped afterwards.
fn run_program(keys: Str, tables_folder: Text? = none) -> u8 {
  Env.arguments = ["dupont"]
  if tables_folder is some(name) { Env.arguments.append(["--tables", name]) }
  Log.lines.clear()
  Stdout.out.clear()
  for at, burst in keys.split_text(pause) {
    if not burst.is_empty() { Stdin.after(pause_time * at, burst) }
  }

  code = main()
  (Stdin.input, Stdin.scheduled) = ([], [])
  code
}

fn put_form(entered: Form) {
  io.make_folders("dupont")
  io.save("dupont/form.json", json.encode(entered))
}

fn saved_form() -> Form { folder.load_form("dupont").0 }

fn saved_names() -> List<Text> { saved_form().plots.map(plot => plot.name) }

fn written_words() -> Text { io.read_text("dupont/order.txt").words().list().join(" ") }

// README.md's example, as the program saved and wrote it before plots had obstacles.
const form_before_obstacles: [u8] = embed "../test/before_obstacles/form.json"
const order_before_obstacles: [u8] = embed "../test/before_obstacles/order.txt"

// The same with the vines 1.2 m apart and a track, from before they could be centred.
const form_before_centring: [u8] = embed "../test/before_centring/form.json"
const order_before_centring: [u8] = embed "../test/before_centring/order.txt"

// # The terminal and its keys

test "q quits, and the terminal is put back" {
  // If the q were lost, the program would rightly keep running.
  run_as_written()
  expect run_program("{wait(2s)}q") == 0 and Terminal.mode is :normal
  expect Stdout.out.contains("Grafted")
}

test "Ctrl-C isn't a success" {
  run_as_written()
  expect run_program(ctrl_c) == 130
}

test "the terminal is put back after SIGTERM" {
  run_as_written()  // If the signal were lost, the program would rightly keep running.
  Signals.after(1s, :term)
  _ = run_program("")
  expect Terminal.mode is :normal and Signals.exit_signal == :term
}

test "it says so if there's no terminal" {
  Terminal.attached = false
  expect run_program("") == 1 and Log.lines.any(line => line.contains("can't use the terminal"))
}

test "Alt-D in an entry deletes neither the corner nor the plot, and Esc still closes it" {
  run_as_written()
  opened = "{type_example}{each("2\r", "1r")}"

  // The first q would quit if the entry had closed.
  expect run_program("{opened}{home}{alt('d')}{wait(1s)}q{escape}6wq") == 0
  expect saved_form().plots is [plot] and plot.corners == finished_plot().corners
  expect written_words().contains("161-49 C 1691 51 70")
}

test "with no entry open, Alt-D deletes nothing and Alt-Q doesn't quit" {
  run_as_written()
  before = Form { plots: [Plot { ..finished_plot(), obstacles: [samples.track()] }] }
  put_form(before)
  expect run_program("{each("1", "2", "2o", "2o\r")}{alt('d')}{alt('q')}6wq") == 0
  expect saved_form() == before and io.exists("dupont/order.txt")
}

test "Alt-U leaves the list of grapes open, and undoes nothing" {
  run_as_written()
  expect run_program("{type_example}4\r{alt('u')}sy\r{ctrl_c}") == 130
  expect saved_form().plots == [Plot { ..finished_plot(), grape: "Syrah" }]
}

test "Alt-B goes back a word in the customer's name" {
  run_as_written()
  expect run_program("{type_example}6cDomaine Martin{alt('b')}Paul \rw{ctrl_c}") == 130
  expect saved_form().customer == "Domaine Paul Martin"
  expect written_words().contains("70 bundles of 25")
}

// # Saving the form and reopening it

test "the last change is saved however the program is left, and the form is reopened" {
  run_as_written()
  _ = run_program("aLe Clos\r{each("q", ctrl_c)}")
  expect run_program("aLe Pré\rq") == 0 and saved_names() == ["Le Clos", "Le Pré"]
}

test "a form that can't be saved says so, and is printed at the end" {
  run_as_written()
  io.make_folders("dupont")
  Fs.free_bytes = 0
  expect run_program("aLe Clos\r{wait(1s)}q") == 1
  expect Stdout.out.contains("isn't saved") and Stdout.out.contains(`"name":"Le Clos"`)
}

test "a save that the disk fails is tried again, even if it had replaced form.json" {
  run_as_written()
  put_form(Form { plots: [finished_plot()] })
  Fs.failing_changes = [each(0..14), each(3, 6, 99)]
  code = run_program("6s10\r{wait(400ms)}s20\r{wait(1600ms)}q")
  Disk.restart(0)  // A power cut loses whatever wasn't synced.

  // The first failures come as the folder is made, and stop the program from starting.
  expect (code, saved_form().spare_rate) == if Stdout.out.is_empty() { (1, 3) } else { (0, 20) }
  expect not Stdout.out.contains("elsewhere")
}

test "a file that isn't a form is left alone" {
  run_as_written()
  damaged = each("", "shopping list", `{"bundle_size":0}`, `{"plots":[{"name":"A","lime":40}]}`)
  io.make_folders("dupont")
  io.save("dupont/form.json", damaged)
  expect run_program("") == 1 and io.read_text("dupont/form.json") == damaged
  expect Log.lines.any(line => line.contains("isn't a valid form"))
}

test "a form from before obstacles gets the order that it always did, and so does a new one" {
  run_as_written()
  io.make_folders("dupont")
  io.save("dupont/form.json", form_before_obstacles)
  expect run_program("{each("", "d{type_example}")}6wq") == 0
  expect io.read("dupont/order.txt") == order_before_obstacles
}

test "a form from before centring gets the order that it always did" {
  run_as_written()
  io.make_folders("dupont")
  io.save("dupont/form.json", form_before_centring)
  expect run_program("6wq") == 0 and io.read("dupont/order.txt") == order_before_centring
  expect saved_form().plots[0].planting.placement is :from_start
}

// # Writing the order

test "a plot that's typed in becomes an order" {
  run_as_written()
  expect run_program("{type_example}6wq") == 0 and Log.lines.is_empty()
  expect io.read_text("dupont/order.txt")
    .contains("Gamay  161-49 C    1691      51       70    1750          8")
}

test "an order isn't written past a hard limit, and the old one is called out of date" {
  run_as_written()
  expect run_program("{type_example}6wq") == 0
  before = io.read_text("dupont/order.txt")

  expect run_program("4{down}\r45\r6wq") == 0 and io.read_text("dupont/order.txt") == before
  expect Log.lines.any(line => line.contains("order.txt is out of date"))
}

test "a plot that was copied in form.json has to be renamed before the order is written" {
  run_as_written()
  put_form(Form { plots: [finished_plot("Le Clos"), finished_plot("Le Clos")] })
  expect run_program("6w{wait(1s)}q") == 0 and not io.exists("dupont/order.txt")

  expect run_program("rLe Pré\r6wq") == 0 and io.exists("dupont/order.txt")
}

test "an order that can't be written says so" {
  run_as_written()
  expect run_program("{type_example}q") == 0

  Fs.free_bytes = 0
  expect run_program("6w{wait(1s)}q") == 1
    and Stdout.out.contains("wasn't written")
    and not io.exists("dupont/order.txt")
}

test "an order that can't be written isn't a success, even if q comes before the screen is drawn" {
  run_as_written()
  expect run_program("{type_example}q") == 0

  Fs.free_bytes = 0
  expect run_program("6wq") == 1 and Log.lines.any(line => line.contains("wasn't written"))
}

test "a write that fails after replacing order.txt doesn't leave the old order trusted" {
  run_as_written()
  expect run_program("{type_example}6wq") == 0

  // The first sync to fail is the one after the new file is renamed into place.
  Fs.syncs_before_failure = 2
  code = run_program("6s50\rwuq")
  expect io.read_text("dupont/order.txt").contains("50% spares")
  expect saved_form().spare_rate == 3
  expect code == 1 and Log.lines.any(line => line.contains("wasn't written"))
}

test "writing again makes up for a write that failed" {
  run_as_written()
  expect run_program("{type_example}q") == 0

  Fs.failing_changes = [1]
  expect run_program("6w{wait(1s)}wq") == 0
    and Stdout.out.contains("wasn't written")
    and io.exists("dupont/order.txt")
}

table Step    | keys: Str {
  write       | "w"
  few_spares  | "s1\r"
  many_spares | "s50\r"
  undo        | "u"
}

type Steps = List<Step> where it.size <= 8

// How many changes the disk lets through before each of its failures.
type Respite = Int where 0 <= it <= 15
type Respites = List<Respite> where it.size <= 3

test "after w, a quiet success means that order.txt is the saved form's order" (
  steps: Steps,
  respites: Respites,
) {
  run_as_written()  // The disk's failures are drawn above, so that no key is lost.
  put_form(Form { plots: [finished_plot()] })
  Fs.failing_changes = respites.map(respite => Int(respite))
  is_quiet_success =
    run_program("6w{steps.map(step => step.keys).join("")}q") == 0 and Log.lines.is_empty()

  if respites.is_empty() and steps.last() is none | some(:write) { expect is_quiet_success }
  if is_quiet_success {
    drawn = order_for(saved_form(), tables.sample())
    expect folder.load_order("dupont") == sheet.write(drawn)
  }
}

// # The row direction

test "a cleared row direction holds up the order, even after reopening" {
  run_as_written()
  expect run_program("{type_example}2{up.repeat(3)}d2a0 0\r\r6wq") == 0
  expect run_program("6wq") == 0 and not io.exists("dupont/order.txt")
  expect run_program("3\rside 4\r6wq") == 0
  expect io.read_text("dupont/order.txt").contains("Gamay  161-49 C    1691")
}

test "a side that's entered before the corners is followed, however they're then put in" {
  run_as_written()
  corners = each(
    "2a0 0\r10 0\r\rda100 0\r100 50\r0 50\r\r",
    "2a0 0\r100 50\r\r{up}a100 0\r\r{down}a0 50\r\r",
  )
  expect run_program("aLes Crais\r3\rside 2\r{corners}{type_soil}6wq") == 0
  expect written_words().contains("161-49 C 1521 46 63")
  expect written_words().contains("Rows 39, 2.50 m apart, bearing 180°")
}

const type_cut_triangle = "aLes Crais\r2a0 0\r100 0\r100 50\r\r{type_soil}2d"

test "a plot that's been cut to two corners keeps its rows, whether a side or a bearing is tried" {
  run_as_written()
  is_reopened = each(false, true)
  if is_reopened { expect run_program("{type_cut_triangle}q") == 0 }
  cut = if is_reopened { "" } else { type_cut_triangle }
  tried = each("\r", "\rside 2\r", "90\r")
  expect run_program("{cut}3\r{tried}{escape}2{up}a50 -60\r\r6wq") == 0
  expect written_words().contains("161-49 C 856 26 36")
  expect written_words().contains("Rows 20, 2.50 m apart, bearing 90°")
}

// # Obstacles

test "obstacles that are typed in are on the order, which is up to date after reopening" {
  run_as_written()
  type_reeds = type_obstacle("Reeds", ["45 15", "65 15", "65 25", "45 25"]) + "c0.5\rtp\r"
  expect run_program("{type_example}{type_pond}{type_reeds}{type_track}6wq") == 0
  for words in ["161-49 C 1256 38 52", "turns 306", "passes 0", "passes 30", "take 435 vines"] {
    expect written_words().contains(words)
  }

  // If order.txt were out of date, the log would say so.
  expect run_program("q") == 0 and Log.lines.is_empty()
  expect saved_form().plots[0].obstacles == [samples.pond(), samples.reeds(), samples.track()]
}

test "obstacles outside the plot don't hold up the order" {
  run_as_written()
  type_stream = type_obstacle("Stream", ["-20 -2", "120 -2"]) + "c5\r"
  expect run_program("{type_example}{type_stream}{type_obstacle("Well", ["900 900"])}6wq") == 0
  for words in [
    "161-49 C 1602 49 67",
    "Well 900.00 900.00 1.50 m turns 0",
    "north 1 89 88.00 94.00 4.00",
  ] {
    expect written_words().contains(words)
  }
}

test "an obstacle that's unfinished or leaves no vine holds up the order until it's deleted" {
  run_as_written()
  corners: List<Str> = each(
    [],
    ["10 10", "20 20", "20 10", "10 20"],
    ["843000 6665000"],
    ["-10 -10", "110 -10", "110 60", "-10 60"],
  )
  expect run_program("{type_example}{type_obstacle("Hut", corners)}6wq") == 0
  with_hut = saved_form()
  expect with_hut.plots[0].obstacles[0].corners.size == corners.size
  expect run_program("6w2odu6wq") == 0 and not io.exists("dupont/order.txt")
  expect saved_form() == with_hut

  expect run_program("2od6wq") == 0 and io.read("dupont/order.txt") == order_before_obstacles
}

// # Centring

const widen_spacing = "3{down.repeat(2)}\r1.2\r"
const centre_vines = "{open_placement}c\r"

// How many rows of the written order run from this far east to that.
fn rows_running(from: Str, to: Str) -> Size {
  io.read_text("dupont/order.txt")
    .lines()
    .count(
      line => line.words().list() is [_, _, _, first, _, last, _] and first == from and last == to
    )
}

test "centring moves the rows' ends and not the bundles, and one undo takes it back" {
  run_as_written()
  expect run_program("{type_example}{widen_spacing}6wq") == 0
    and rows_running("94.00", "6.40") == 19
  before = io.read_text("dupont/order.txt")
  expect written_words().contains("161-49 C 1406 43 58 1450 1 ")

  expect run_program("{centre_vines}6wu6q") == 0 and rows_running("93.80", "6.20") == 19
  expect written_words().contains("161-49 C 1406 43 58 1450 1 ")
  expect written_words().contains("Vines 1406, 1.20 m apart, centred Rows")
  expect run_program("6wq") == 0 and io.read_text("dupont/order.txt") == before
}

test "centring is saved for just its own plot, and puts the order out of date" {
  run_as_written()
  second_plot = "1" + type_example.replace("Les Crais", "Le Clos")
  keys = "{type_example}{widen_spacing}{second_plot}{widen_spacing}1{up}{centre_vines}6wq"
  expect run_program(keys) == 0
  written = written_words()
  expect written.contains("161-49 C 2812 85 116 2900 3 ")
  expect rows_running("93.80", "6.20") == 19 and rows_running("94.00", "6.40") == 19
  expect saved_form().plots.map(plot => plot.planting.placement) == [:centred, :from_start]

  // If order.txt were out of date, the log would say so.
  expect run_program("q") == 0 and Log.lines.is_empty()
  expect run_program("{down}{centre_vines}q") == 0 and written_words() == written
  expect Log.lines.any(line => line.contains("order.txt is out of date"))
}

// # The nursery's tables

const sample_rootstocks: [u8] = embed "../tables/rootstocks.csv"
const sample_grafts: [u8] = embed "../tables/grafts.csv"

// The sample, except that 161-49 C stands 15% active lime, and Viognier on Fercal is fair.
fn save_nursery_tables(path: Path) {
  io.make_folders(path)
  io.save("{path}/rootstocks.csv", sample_rootstocks.replace("161-49 C,25", "161-49 C,15"))
  io.save("{path}/grafts.csv", "{sample_grafts.utf8_lossy().trim_end().trim_suffix("good")}fair")
}

fn is_refused_for_lack_of(tables_folder: Str) -> Bool {
  before = copy Fs.files
  run_program("6wq") == 1
    and Log.lines.any(line => line.contains("--tables") and line.contains(tables_folder))
    and Fs.files == before
}

test "an order that was written with the nursery's tables doesn't open without them" {
  run_as_written()
  save_nursery_tables("nursery")
  expect run_program("{type_example}6wq", tables_folder: "nursery") == 0
  written = io.read_text("dupont/order.txt")
  expect written.contains("Gamay  41 B        1691      51       70")
    and not written.contains("SAMPLE")

  expect is_refused_for_lack_of("nursery")

  // If order.txt were out of date, the log would say so.
  expect run_program("q", tables_folder: "nursery") == 0 and Log.lines.is_empty()
}

// README.md's example, as it was saved before an order could remember its tables.
const older_form = `{"customer":"","spare_rate":3.00,"bundle_size":25,"plots":[{"name":"Les Crais",`
  + `"corners":[{"east":0.00,"north":0.00},{"east":100.00,"north":0.00},`
  + `{"east":100.00,"north":50.00},{"east":0.00,"north":50.00}],`
  + `"planting":{"direction":{"along_side":0},"row_spacing":2.50,"vine_spacing":1.00,`
  + `"turning_room":6.00,"side_margin":1.50},`
  + `"grape":"Gamay","active_lime":18.00,"drought":"moderate","vigour":"medium"}]}`

test "an older order opens on the sample, and just opening it with tables changes that" {
  run_as_written()
  save_nursery_tables("nursery")
  io.make_folders("dupont")
  io.save("dupont/form.json", older_form)
  expect run_program("q", tables_folder: "nowhere") == 1
  expect run_program("6wq") == 0 and io.read_text("dupont/form.json") == older_form
  expect io.read_text("dupont/order.txt").contains("Gamay on 161-49 C")

  expect run_program("q", tables_folder: "nursery") == 0 and is_refused_for_lack_of("nursery")
}

test "an order remembers its latest tables, however much is undone" {
  run_as_written()
  save_nursery_tables("nursery")
  save_nursery_tables("spring")
  expect run_program("{type_example}6wq", tables_folder: "nursery") == 0
  expect run_program("rLe Clos\ruuuq", tables_folder: "spring") == 0
    and saved_names() == ["Les Crais"]
  expect is_refused_for_lack_of("spring")
}

test "an order is screened against its tables as they stand" {
  run_as_written()
  save_nursery_tables("nursery")
  expect run_program("{type_example}6wq", tables_folder: "nursery") == 0
  io.save("nursery/rootstocks.csv", sample_rootstocks.replace("161-49 C,25", "161-49 C,30"))
  expect run_program("6wq", tables_folder: "nursery") == 0
  expect io.read_text("dupont/order.txt").contains("Gamay on 161-49 C")
}

test "an order that can't save the name of its tables says so" {
  run_as_written()
  save_nursery_tables("nursery")
  expect run_program("{type_example}q") == 0
  Fs.free_bytes = 0
  expect run_program("q", tables_folder: "nursery") == 1
    and Log.lines.any(line => line.contains("can't save form.json"))
}

table Given | tables_folder: Str?     | is_valid: Bool {
  no_option | none                    | true
  nursery   | "nursery"               | true
  spring    | "./printemps à Beaune/" | true
  missing   | "nowhere"               | false
  damaged   | "damaged"               | false
}

table Visit   | keys: Str {
  look        | "q"
  write       | "6wq"
  change      | "6s10\rq"
  undo_all    | "rLe Clos\rduuuq"
  no_terminal | ""
}

type Starts = List<(Given, Visit)> where it.size <= 6

test "an order opens on the sample just until it has been opened with a folder of tables" (
  starts: Starts,
) {
  run_as_written()
  save_nursery_tables("nursery")
  save_nursery_tables("printemps à Beaune")
  save_nursery_tables("damaged")
  io.save("damaged/grafts.csv", "")
  put_form(Form { plots: [finished_plot()] })

  var remembered: Text? = none
  for (given, visit) in starts {
    opens = given.is_valid
      and visit is not :no_terminal
      and (given.tables_folder is not none or remembered is none)
    before = copy Fs.files
    Terminal.attached = visit is not :no_terminal
    expect run_program(visit.keys, given.tables_folder) == if opens { 0 } else { 1 }
    if opens { remembered = given.tables_folder } else { expect Fs.files == before }

    Terminal.attached = true
    if remembered is some(name) {
      expect is_refused_for_lack_of(name)
    } else {
      expect run_program("q") == 0
    }
  }
}
