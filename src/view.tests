// What all the screens share: turning the pages, the selected plot, undo and notices. Each other
// topic has a view_*.tests of its own.
import ./desk { Desk, names_after, plots_after }
import ./form { Plot }
import ./keys { down, escape, left, right, type_example, up }
import ./samples { corners, finished_plot }

test "digits and arrows turn the pages" {
  var desk = Desk()
  expect desk.press("2").contains("Add a plot first")
  expect desk.press("{left}{left}").contains("Press a to add one")
  expect desk.press("aA\r{right}").contains("Corners, in order")
}

test "the pages show and change the selected plot, and the order has them all" {
  half = corners([(0, 0), (50, 0), (50, 50), (0, 50)])
  var desk = Desk([finished_plot(), Plot { ..finished_plot("Le Clos"), corners: half }])
  expect desk.press("{down}3").contains("741 vines in 19 rows on 0.2500 ha")

  soil = desk.press("4{down}\r30\r")
  expect soil.contains("30%") and soil.contains("✗ 161-49 C        active lime")
  expect desk.press("5{down}\r").contains("● Fercal          ordered, your choice")

  list = desk.read("1")
  expect list.contains("Les Crais 1691 Chardonnay on 161-49 C")
  expect list.contains("Le Clos 741 Chardonnay on Fercal")

  sheet = desk.press("6")
  expect sheet.contains("Chardonnay  161-49 C    1691      51       70    1750          8")
  expect sheet.contains("Chardonnay  Fercal       741      23       31     775         11")
}

test "an entry opens on the selected plot's own value, and undo goes back to that plot" {
  plots: List<Plot> = [
    finished_plot(),
    Plot {
      ..finished_plot("Le Clos"),
      corners: corners([(0, 0), (90, 0), (0, 70)]),
      active_lime: 30,
    },
  ]
  expect plots_after("{down}4{down}\r\r2\r\r", plots) == plots
  expect plots_after("{down}4{down}\r35\r1{up}u\r33\r", plots).map(plot => plot.active_lime)
    == [18, 33]
}

test "each change can be undone, and the results follow" {
  expect names_after("aA\raB\rdduu") == ["A", "B"]
  expect names_after("aA\ruu").is_empty()

  var desk = Desk([finished_plot()])
  expect not desk.press("d").contains("1691")
  expect desk.press("u").contains("1691")
}

test "the notice of an undo goes at the next key, even one that does nothing" {
  var desk = Desk([finished_plot()])
  expect desk.press("rLe Clos\ru").contains("The last change was undone.")
  expect desk.press("").contains("The last change was undone.")
  expect not desk.press(each("2", "r", "x", "u", down, escape)).contains("undone")
}

test "the key after an undo still works, and other notices outlast a key" {
  var desk = Desk([finished_plot()])
  expect desk.press("rA\rrB\ruu").contains("The last change was undone.")
  expect desk.press("2").contains("Corners, in order") and desk.state.plot() == finished_plot()
  expect desk.press("1d2").contains("Les Crais was deleted.")
}

test "the notice of a deletion goes by itself, and the plot can still be brought back" {
  var desk = Desk()
  expect desk.press("{type_example}1d").contains("Les Crais was deleted. Press u to bring it back.")
  desk.session.advance(6s)
  expect not desk.press("").contains("was deleted")
  expect desk.read("u").contains("Les Crais 1691")
}

// Each choice draws a frame, so their number is bounded.
type Choices = List<u8> where it.size <= 200

const answers: List<Text> = ["7\r", "45\r", "30 80\r", "side 3\r", "\r", down]

test "no keys leave the selection off the form, at any size of screen" (
  choices: Choices,
  columns: u8,
  rows: u8,
) {
  var desk = Desk([finished_plot()])
  desk.session.resize((Int(columns), Int(rows) / 4))
  _ = desk.render()
  for choice in choices {
    events = desk.session.active_events()
    at = Int(choice) % (events.size + answers.size)
    if at < events.size {
      desk.session.send_event(events[at])
    } else {
      desk.session.send_keys(answers[at - events.size])
    }

    _ = desk.render()
    expect desk.state.place.plot < max(desk.state.form.plots.size, 1)
  }
}
