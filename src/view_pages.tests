// The pages in their order, apart from Corners, which is in view_corners.tests.
import extra/term_ui as ui
import ./app { App }
import ./desk { Desk, names_after }
import ./form { Form, Plot }
import ./keys { down, open_placement, type_example, type_soil, up }
import ./samples { finished_plot, obstacle }
import ./tables
import ./view

test "plots are added, renamed and deleted" {
  expect names_after("aLe Pré\raquadrant 2\r") == ["Le Pré", "quadrant 2"]
  expect names_after("aA\raB\r{up}rC\r") == ["C", "B"]
  expect names_after("aA\raB\raC\r{up}d") == ["A", "C"]
  expect names_after("aA\rddr").is_empty()
}

test "deleting a plot or an obstacle selects the one after it" {
  var desk = Desk()
  _ = desk.press("aA\raB\raC\r{up}d")
  expect desk.state.form.plots.map(plot => plot.name) == ["A", "C"]
  expect desk.state.plot().name == "C"

  _ = desk.press("2oaX\raY\raZ\r{up}dr")
  expect desk.state.plot().obstacles == [obstacle("X", []), obstacle("Z", [])]
  expect desk.state.entry?.text == "Z"
}

test "the list has each plot's plant, or what it lacks" {
  var desk = Desk([finished_plot(), Plot { name: "Le Clos" }])
  screen = desk.press("")
  expect screen.contains("Chardonnay on 161-49 C")
    and screen.contains("needs at least three corners")
}

test "the count follows the row direction, the spacing and the turning room" {
  var desk = Desk([finished_plot()])
  expect desk.press("3").contains("Turning strips: 2–3, 4–1")
  expect desk.press("\r0\r").contains("1521 vines in 39 rows")
  expect desk.press("").contains("Turning strips: 1–2, 3–4")
  expect desk.press("{down}\r2\r").contains("1911 vines in 49 rows")
  expect desk.press("{down}\r0,5\r").contains("3773 vines in 49 rows")
  expect desk.press("{down}\r10\r").contains("2989 vines in 49 rows")
  expect desk.press("{down}\r1\r").contains("3050 vines in 50 rows")
}

test "a plot whose sides all run nearly with its rows has no turning strip" {
  var desk = Desk()
  screen = desk.press("aLa Pointe\r2a0 0\r100 12\r200 0\r100 -12\r\r{type_soil}3\r90\r")
  expect screen.contains("736 vines in 8 rows on 0.2400 ha")
  expect screen.contains("Turning room at the row ends only")
  expect desk.press("6").contains("Total: 31 bundles")
}

test "the vines in a row are last on the Rows page, and are picked from a list" {
  var desk = Desk([finished_plot()])
  expect desk.read("3").contains("Vines in a row from start")
  expect desk.read("3{down.repeat(9)}\r{each("c", "Centred", down)}\r")
    .contains("Vines in a row centred")
  expect desk.read("\r{each("f", "from start", up)}\r").contains("Vines in a row from start")
  expect desk.state.plot() == finished_plot()
}

test "a placement that isn't in the list is refused" {
  var desk = Desk([finished_plot()])
  expect desk.press("{open_placement}x\r").contains("Not accepted.")
  expect desk.state.plot() == finished_plot() and not desk.state.can_undo()
}

test "the plan shows the vines where they stand once they're centred" {
  var desk = Desk([finished_plot()])
  expect desk.press("3{down.repeat(2)}\r60\r")
    .contains("⡇              ⠒⠒⠒⠒⠒⠒⠒⠒⠒⠒⠒⠒⠒⠒⠒⠒⠒⠒⠒⠒⠒⠒⠒⠒⠒⠒⠂ ⢸")
  expect desk.press("{open_placement}c\r").contains("⡇       ⠐⠒⠒⠒⠒⠒⠒⠒⠒⠒⠒⠒⠒⠒⠒⠒⠒⠒⠒⠒⠒⠒⠒⠒⠒⠒⠒⠂       ⢸")
}

test "rootstocks appear once the grape, the lime and the drought are in" {
  var desk = Desk([Plot { name: "A" }])
  expect desk.press("4").contains("The grape hasn't been chosen")
  expect desk.press("\rsss\r").contains("The active lime hasn't been entered")
  expect desk.press("{down}\r12,5\r").contains("The drought risk hasn't been entered")

  screen = desk.press("{down.repeat(3)}\r{down.repeat(3)}\r")
  expect screen.contains("Syrah") and screen.contains("12.5%") and screen.contains("severe")
  expect screen.contains("● 140 Ru") and screen.contains("✗ 110 R           graft")
}

test "the rootstocks' title says that they're from the sample" {
  var desk = Desk([finished_plot()])
  expect desk.press(each("4", "5")).contains("Rootstocks (sample tables)")
}

test "the adviser may choose among the recommended rootstocks, and no others" {
  var desk = Desk([finished_plot()])
  expect desk.press("5").contains("Why 161-49 C is recommended")
  expect desk.press("{down}\r").contains("● 41 B            ordered, your choice")
  expect desk.press("{down.repeat(20)}\r").contains("drought risk is over its limit of low")
  expect desk.state.plot().chosen_rootstock == "41 B"
  expect desk.press("b{up.repeat(20)}").contains("● 161-49 C        ordered, best match")
}

test "the reasons for a rootstock that's ruled out aren't headed as a recommendation" {
  var desk = Desk([finished_plot()])
  expect desk.press("5{down.repeat(20)}").contains("Why Kober 5 BB is ruled out")
}

test "a choice that a later soil result rules out is flagged" {
  var desk = Desk([finished_plot()])
  screen = desk.press("5\r4{down}\r30\r5")
  expect screen.contains("161-49 C was chosen, but is no longer recommended")
    and not screen.contains("●")
}

test "the order follows the customer, the spares and the bundle size, and scrolls" {
  var desk = Desk([finished_plot()])
  expect desk.press("6").contains("Total: 70 bundles of 25, with 3% spares.")
  screen = desk.press("cDupont\rs10\rb50\r")
  expect screen.contains("order for Dupont")
    and screen.contains("38 bundles of 50, with 10% spares")
  expect desk.press(down.repeat(100)).contains("19     89   88.00")
}

test "the Order page shows what's left over, even for the sample's longest names" {
  var desk = Desk([
    Plot {
      ..finished_plot(),
      grape: "Cabernet Sauvignon",
      active_lime: 3,
      drought: :low,
      chosen_rootstock: "Riparia Gloire",
    },
  ])
  expect desk.press("6").words().has("8")
}

type NameLength = Int where 1 <= it <= 40

test "the Order page has every word of the order at 80 columns, however long the names" (
  grape_length: NameLength,
  rootstock_length: NameLength,
) {
  (grape, rootstock) = ("G".repeat(grape_length), "R".repeat(rootstock_length))
  nursery = tables.parse(
    "rootstock,active lime,total lime,ipc,drought,vigour\n{rootstock},40,60,60,high,low",
    "grape,{rootstock}\n{grape},good",
  )
  entered = Form { plots: [Plot { ..finished_plot(), grape }] }

  // The screen is tall enough that nothing has to be scrolled.
  var desk = Desk {
    state: App.new(entered, nursery),
    session: ui.Session.new((80, 70), view.options.theme),
  }

  shown = desk.read("6")
  expect desk.state.results.sheet is :ready(sheet)
    and shown.contains(sheet.text.words().list().join(" "))
}

test "an unfinished plot holds up the order, and is named" {
  var desk = Desk([finished_plot(), Plot { ..finished_plot("Le Clos"), drought: none }])
  screen = desk.press("6")
  expect screen.contains("Le Clos: The drought risk") and not screen.contains("w write")
}

test "a side that the plot doesn't have holds up the order, until a new corner makes it" {
  var desk = Desk()
  held_up = desk.read("{type_example}3\rside 5\r6w")
  expect not desk.wants_order
  expect held_up.contains("Les Crais: The rows follow side 5, which the plot doesn't have.")
  expect held_up.contains("Spares: 3%") and held_up.contains("Bundle: 25 plants")

  ready = desk.read("2a0 25\r\r6w")
  expect desk.wants_order
  expect ready.contains("161-49 C 1521 46 63") and ready.contains("39, 2.50 m apart, bearing 0°")
}
