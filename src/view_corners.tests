// The Corners page, and what its changes do to the row direction.
import ./desk { Desk, plots_after }
import ./keys { down, escape, type_example, type_pond, up }
import ./outline { Corner }
import ./samples { corners, finished_plot }
import ./units

fn rows_and_bearing(desk: Desk) -> (Size, units.Bearing) {
  :ready(laid_out) = desk.state.findings().layout else panic("the plot has no rows")
  (laid_out.rows.size, laid_out.axes.bearing())
}

test "corners are typed one after another, and the count follows" {
  var desk = Desk()
  screen = desk.press("aA\r\ra0 0\r100 0\r100 50\r0 50\r")
  expect screen.contains("1691 vines in 19 rows on 0.5000 ha") and screen.contains("New corner 5")
  expect not desk.press("\r").contains("New corner")
}

test "a corner is inserted, changed or deleted where it's selected" {
  expect plots_after("2{up}a50 70\r\r")[0].corners
    == corners([(0, 0), (100, 0), (100, 50), (50, 70), (0, 50)])
  expect plots_after("2\r0 60\r{up}d")[0].corners == corners([(0, 0), (100, 0), (0, 60)])
  expect plots_after("2ddddd\r")[0].corners.is_empty()
}

test "deleting a plot's corner or an obstacle's selects the one before it" {
  var desk = Desk()
  expect desk.press("{type_example}2{up}d\r").contains("Corner 2")
  expect desk.state.entry?.text == "100 0"
  expect desk.press("{escape}{type_pond}{up}d\r").contains("Corner 2")
  expect desk.state.entry?.text == "70 10"
}

test "a corner with a misplaced comma is refused, whether it's new or changed" {
  var desk = Desk([finished_plot()])
  expect desk.press("2{each("a", "\r")}120 ,48\r").contains("Not accepted.")
  expect desk.state.plot() == finished_plot()
}

test "in a corner, a comma after a sign is a decimal comma" {
  var desk = Desk()
  expect desk.press("{type_example}2\r-,48 50\r").contains("1691 vines in 19 rows on 0.5012 ha")
  expect desk.state.plot().corners[3] == Corner { east: -0.48, north: 50 }
}

test "crossed sides are reported, and nothing is counted" {
  var desk = Desk([finished_plot()])
  screen = desk.press("2\r120 20\r")
  expect screen.contains("The sides after corners 2 and 4") and not screen.contains("vines in")
}

test "retyping an end of the side that the rows follow asks for their direction" {
  var desk = Desk([finished_plot()])
  screen = desk.press("2{up.repeat(3)}d2a0 0\r\r")
  expect not screen.contains("vines in") and screen.contains("The row direction was cleared.")
  expect desk.press("3\rside 4\r").contains("1691 vines in 19 rows")
}

test "a plot whose direction was cleared is drawn without a count, and each page says why" {
  var desk = Desk([finished_plot()])
  expect desk.press("2{up.repeat(3)}d").contains("N ↑")
  expect desk.press(each("1", "2", "3", "6")).contains("The row direction was cleared.")
  expect desk.press("1").words().has("–") and not desk.press("6").contains("w write")
  expect desk.press("3\r\r").contains("Not accepted.")
}

test "a flaw in the outline doesn't hide that the direction was cleared" {
  var desk = Desk([finished_plot()])
  screen = desk.press("2d{up}d")
  expect screen.contains("The row direction was cleared.") and screen.contains("at least three")
}

test "one undo restores the corners and the direction, and other corners can be retyped freely" {
  var desk = Desk([finished_plot()])
  expect desk.press("2{up.repeat(3)}a50 -10\r\r").contains("The row direction was cleared.")
  expect desk.press("u").contains("1691 vines") and desk.state.plot() == finished_plot()
  expect not desk.press("2d").contains("cleared")
  expect desk.press("a0 50\r\r").contains("1691 vines") and desk.state.plot() == finished_plot()
}

test "a bearing is never cleared" {
  var desk = Desk([finished_plot()])
  expect desk.press("3\r90\r2{up.repeat(3)}d2a0 0\r\r").contains("1691 vines")
}

test "retyping a triangle's other corner doesn't turn its rows, wherever it's put" {
  var desk = Desk([finished_plot()])
  _ = desk.press("2d3\rside 2\r")
  before = rows_and_bearing(desk)
  _ = desk.press("2{up.repeat(2)}d{each("", down)}a0 0\r\r")
  expect rows_and_bearing(desk) == before
}

test "a side is refused, with the reason, while a plot that's been cut down remembers its rows" {
  var desk = Desk([finished_plot()])
  expect desk.read("2dd3").contains("Row direction side 1")
  for keys in ["\r\r", "side 2\r"] {
    expect desk.read(keys).contains("Not accepted. To follow a side, finish the corners first.")
  }

  expect not desk.read("{escape}\r90\r").contains("Not accepted.")
  expect desk.state.plot().planting.direction == :bearing(90)
}
