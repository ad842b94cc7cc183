import ./form { Plot }
import ./samples { finished_plot, order_for }

fn summary(plots: List<Plot>) -> List<Text> {
  order_for(Form { plots }, tables.sample()).lines.map(line => {
    Packing { vines, spares, bundles: count, left_over } = line.packing
    "{line.kind.grape}/{line.kind.rootstock}: {vines} + {spares} in {count}, {left_over} over"
  })
}

test "plots with the same plant share their bundles" {
  expect summary([finished_plot()]) == ["Chardonnay/161-49 C: 1691 + 51 in 70, 8 over"]

  // Packed plot by plot, these would take 280 bundles and leave 32 plants over.
  expect summary(List.filled_by(4, at => finished_plot("Plot {at}")))
    == ["Chardonnay/161-49 C: 6764 + 203 in 279, 8 over"]
}

test "another grape or another rootstock gets a line of its own" {
  expect summary([
    finished_plot("A"),
    Plot { ..finished_plot("B"), grape: "Gamay" },
    Plot { ..finished_plot("C"), chosen_rootstock: "Fercal" },
    finished_plot("D"),
  ])
    == [
      "Chardonnay/161-49 C: 3382 + 102 in 140, 16 over",
      "Gamay/161-49 C: 1691 + 51 in 70, 8 over",
      "Chardonnay/Fercal: 1691 + 51 in 70, 8 over",
    ]
}

test "there's no order while any plot is unfinished" {
  expect summary([]) fails :no_plots
  expect summary([finished_plot(), Plot { name: "Le Clos" }]) fails :plot("Le Clos", _)
}

test "there's no order while a plot lacks a name of its own" {
  plots = [finished_plot(), finished_plot(each("", " ", "LE PRÉ ")), finished_plot("Le Pré")]
  expect summary(plots) fails :unclear_name(1)
}
