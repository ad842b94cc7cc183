import ./samples { corners, finished_plot }

fn rootstock_for(plot: Plot) -> Text { settle(plot, tables.sample()).rootstock.name }

test "a plot gets the best recommendation, unless the adviser chose another" {
  expect rootstock_for(finished_plot()) == "161-49 C"
  expect rootstock_for(Plot { ..finished_plot(), chosen_rootstock: "Fercal" }) == "Fercal"
}

test "the best recommendation follows the vigour that the plot wants" {
  expect rootstock_for(Plot { ..finished_plot(), vigour: :high }) == "333 EM"
}

test "a choice can't get past a hard limit" {
  name = each("SO4", "not in the tables")
  expect rootstock_for(Plot { ..finished_plot(), chosen_rootstock: name }) fails :choice_ruled_out(
    _
  )
  expect rootstock_for(Plot {
    ..finished_plot(),
    active_lime: 41,
    chosen_rootstock: "Fercal",
  }) fails :nothing_suits
}

test "an unfinished plot says what it lacks" {
  plot = finished_plot()
  expect rootstock_for(Plot { ..plot, corners: [] }) fails :layout(_)
  expect rootstock_for(Plot { ..plot, corners: corners([(0, 0), (9, 0), (0, 9)]) }) fails :no_vines
  expect rootstock_for(Plot { ..plot, grape: none }) fails :no_grape
  expect rootstock_for(Plot { ..plot, grape: "Zinfandel" }) fails :unknown_grape(_)
  expect rootstock_for(Plot { ..plot, active_lime: none }) fails :no_active_lime
  expect rootstock_for(Plot { ..plot, drought: none }) fails :no_drought
  expect rootstock_for(Plot { ..plot, total_lime: 17 }) fails :active_over_total
}

test "only a graft that's known to take is recommended, though the files' orders differ" {
  nursery = tables.parse(
    """
      rootstock,active lime,total lime,ipc,drought,vigour
      41 B,40,60,60,high,medium
      333 EM,40,60,60,high,medium
      Fercal,40,60,60,high,medium
      """,
    "grape,Fercal,41 B\nChardonnay,good,no",
  )

  screened = screen(finished_plot(), nursery)
  expect screened.recommended.map(rootstock => rootstock.name) == ["Fercal"]
  expect screened.ruled_out.flat_map(rootstock => screened.needs.reasons(rootstock))
    == ["incompatible with Chardonnay", "no record of a graft with Chardonnay"]
}
