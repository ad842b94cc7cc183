// The list of a plot's obstacles, and the screen for one of them.
import ./desk { Desk, plots_after }
import ./form { Form, Plot }
import ./keys { down, escape, right, type_example, type_track, up }
import ./obstacles { Obstacle }
import ./samples { finished_plot, obstacle, plot_with, pond, reeds, track }

fn obstacles_after(keys: Str, listed: List<Obstacle> = []) -> List<Obstacle> {
  plots_after("2o{keys}", [plot_with(listed)])[0].obstacles
}

test "o opens the obstacles from the Corners and Rows pages alone, and Esc goes back" {
  page = each(1..=6)
  var desk = Desk([finished_plot()])
  before = desk.press("{page}{down.repeat(2)}{up}")
  expect desk.press("o").contains("This plot has no obstacles.") == (page == 2 or page == 3)
  expect desk.press(escape) == before
}

test "a page keeps its selection while an obstacle's corners are changed over it" {
  var desk = Desk([plot_with([pond()])])
  before = desk.press("rLe Clos\r{each(2, 3)}{down.repeat(2)}{up}")
  expect desk.press("o\r{up.repeat(3)}d{each("", "1")}u{escape}{escape}") == before
}

test "turning the page closes the obstacles" {
  var desk = Desk([finished_plot()])
  expect desk.press("2o{each("3", right)}").contains("Row direction")
}

test "obstacles are added, renamed and deleted, and each change can be undone" {
  (hut, well) = (obstacle("Hut", []), obstacle("Well", []))
  expect obstacles_after("aHut\raWell\r") == [hut, well]
  expect obstacles_after("aA\raWell\r{up}rHut\r") == [hut, well]
  expect obstacles_after("aHut\raA\raWell\r{up}d") == [hut, well]
  expect obstacles_after("aHut\raA{escape}aWell\rdduurB\ru") == [hut, well]
  expect obstacles_after(each("aHut\rddr\r", "aHut\rudr\r")).is_empty()
}

test "the list of obstacles has their costs, or none while one is unfinished" {
  var desk = Desk([plot_with([pond(), reeds(), track()])])
  screen = desk.read("3o")
  for words in ["Pond 306", "Reeds 0", "Track 30", "1256 vines in 19 rows on 0.5000 ha"] {
    expect screen.contains(words)
  }

  unfinished = desk.read("aHut\r")
  expect unfinished.contains("Pond –") and unfinished.contains("Hut –")
  expect unfinished.contains("Obstacle Hut: It needs") and not unfinished.contains("vines in")
}

test "an obstacle is typed in, and the count follows its tractor, the turning room and undo" {
  var desk = Desk([finished_plot()])
  passing = desk.read("{type_track}")
  expect desk.state.plot() == plot_with([track()])
  for words in ["Clearance 2 m", "Tractor passes", "Cost, in vines 57", "1634 vines in 19 rows"] {
    expect passing.contains(words)
  }

  expect desk.read("6").contains("161-49 C 1634 50 68 1700 16")
  turning = desk.read("2o\rtt\r{escape}")
  expect turning.contains("1406 vines") and turning.contains("Track 285")
  narrower = desk.read("3{down.repeat(3)}\r4\ro")
  expect narrower.contains("1558 vines") and narrower.contains("Track 209")
  undone = desk.read("1uu")
  expect undone.contains("1634 vines") and undone.contains("Tractor passes")
}

test "an obstacle's corner is inserted, changed or deleted where it's selected" {
  (keys, pairs): (Text, List<(Int, Int)>) = each(
    ("{up}a55 35\r\r", [(40, 10), (70, 10), (70, 30), (55, 35), (40, 30)]),
    ("\r35 30\r{up}d", [(40, 10), (70, 10), (35, 30)]),
    ("{up}\r\rduc\rt\r", [(40, 10), (70, 10), (70, 30), (40, 30)]),
    ("ddddd\r", []),
  )
  expect plots_after("2o{down}\r{keys}", [plot_with([track(), pond()])])
    == [plot_with([track(), obstacle("Pond", pairs)])]
}

test "an entry for an obstacle that's refused changes nothing" {
  var desk = Desk([plot_with([track()])])
  keys = each("atrack\r", "a\r", "r \r", "\rc0\r", "\ra50 ,60\r", "\r\r50 ,60\r", "\rtstops\r")
  expect desk.press("2o{keys}").contains("Not accepted.")
  expect desk.state.plot() == plot_with([track()]) and not desk.state.can_undo()
  expect desk.press(escape).contains("Track")
}

test "the Plots and Order pages name an unfinished obstacle and say why, however long the names" {
  name = each("Hut", "The old stone hut at the top of the slope, by the road")
  plot = plot_with([obstacle(name, [(843_000, 6_665_000)])], each("A", "Les Crais ".repeat(4)))
  var desk = Desk([finished_plot(), plot])
  expect desk.read(each("1", "6"))
    .contains("Obstacle {name}: Corner 1 is over 10 km from the plot's corner 1.")
}

test "a plot whose obstacles leave no vine is still screened, and that reason comes first" {
  var desk = Desk()
  screen = desk.read("{type_example}2oaHut\r\ra-10 -10\r110 -10\r110 60\r-10 60\r\r")
  expect screen.contains("0 vines in 0 rows on 0.5000 ha")
  expect screen.contains("Cost, in vines 1691")
  expect desk.read("5").contains("● 161-49 C ordered, best match")
  expect desk.read("4{down}{down}\r17\r").contains("The active lime can't be more than the total")
  expect desk.read(each("1", "6")).contains("The obstacles leave no room for a vine.")
}

test "each plot has its own obstacles" {
  var desk = Desk([finished_plot(), finished_plot("Le Clos")])
  list = desk.read("{type_track}1")
  expect list.contains("Les Crais 1634") and list.contains("Le Clos 1691")
  expect desk.read("6").contains("161-49 C 3325 100 137")

  _ = desk.press("1{down}{type_track.replace("2o", "3o")}")
  expect desk.state.form.plots == [plot_with([track()]), plot_with([track()], "Le Clos")]
}

table ObstacleKey | keys: Str {
  add             | "a"
  rename          | "r"
  delete          | "d"
  clearance       | "c"
  tractor         | "t"
  undo            | "u"
  enter           | "\r"
  up              | up
  down            | down
  escape          | escape
  number          | "7\r"
  corner          | "70 9\r"
  other_corner    | "88 -7\r\r"
}

type ObstacleKeys = List<ObstacleKey> where it.size <= 60

test "whatever is pressed in a plot's obstacles changes nothing else, and can all be undone" (
  pressed: ObstacleKeys,
) {
  plots: List<Plot> = [plot_with([pond()]), plot_with([track(), pond()], "Le Clos")]
  var desk = Desk(plots)
  _ = desk.press("{down}2o")
  for key in pressed {
    _ = desk.press(key.keys)
    if desk.state.place.layer is :page { _ = desk.press("o") }
    expect desk.state.form
      == Form { plots: [plots[0], plot_with(desk.state.plot().obstacles, "Le Clos")] }
  }

  _ = desk.press("{escape}{"u".repeat(pressed.size)}")
  expect desk.state.form == Form { plots }
}
