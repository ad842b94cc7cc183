import ./samples { corners, finished_plot, obstacle, track }

fn rootstock_for(plot: Plot) -> Text { settle(plot, assess(plot, tables.sample())).rootstock.name }

test "a plot gets the best recommendation, unless the adviser chose another" {
  expect rootstock_for(finished_plot()) == "161-49 C"
  expect rootstock_for(Plot { ..finished_plot(), chosen_rootstock: "Fercal" }) == "Fercal"
}

test "the best recommendation follows the vigour that the plot wants" {
  expect rootstock_for(Plot { ..finished_plot(), vigour: :high }) == "333 EM"
}

test "a choice can't get past a hard limit" {
  name = each("SO4", "not in the tables")
  expect rootstock_for(Plot { ..finished_plot(), chosen_rootstock: name }) fails :choice_ruled_out(
    _
  )
  expect rootstock_for(Plot {
    ..finished_plot(),
    active_lime: 41,
    chosen_rootstock: "Fercal",
  }) fails :nothing_suits
}

test "an unfinished plot says what it lacks" {
  plot = finished_plot()
  expect rootstock_for(Plot { ..plot, corners: [] }) fails :layout(_)
  expect rootstock_for(Plot { ..plot, corners: corners([(0, 0), (9, 0), (0, 9)]) }) fails :no_vines
  expect rootstock_for(Plot { ..plot, grape: none }) fails :no_grape
  expect rootstock_for(Plot { ..plot, grape: "Zinfandel" }) fails :unknown_grape(_)
  expect rootstock_for(Plot { ..plot, active_lime: none }) fails :no_active_lime
  expect rootstock_for(Plot { ..plot, drought: none }) fails :no_drought
  expect rootstock_for(Plot { ..plot, total_lime: 17 }) fails :active_over_total
}

fn rootstock_around(listed: List<obstacles.Obstacle>) -> Text {
  rootstock_for(Plot { ..finished_plot(), obstacles: listed })
}

test "a plot isn't settled if an obstacle is unfinished, leaves no vine or lacks its own name" {
  expect rootstock_around([obstacle("Hut", [])]) fails :layout(:unfinished_obstacle("Hut", _))
  everywhere = obstacle("Hut", [(-10, -10), (110, -10), (110, 60), (-10, 60)])
  expect rootstock_around([everywhere]) fails :no_vines_left
  unclear = obstacle(each("", " ", "TRACK "), [(5, 5)])
  expect rootstock_around([track(), unclear]) fails :unclear_obstacle_name(1)
}

test "only a graft that's known to take is recommended, though the files' orders differ" {
  nursery = tables.parse(
    """
      rootstock,active lime,total lime,ipc,drought,vigour
      41 B,40,60,60,high,medium
      333 EM,40,60,60,high,medium
      Fercal,40,60,60,high,medium
      """,
    "grape,Fercal,41 B\nChardonnay,good,no",
  )

  screened = screen(finished_plot(), nursery)
  expect screened.recommended.map(rootstock => rootstock.name) == ["Fercal"]
  expect screened.ruled_out.flat_map(rootstock => screened.needs.reasons(rootstock))
    == ["incompatible with Chardonnay", "no record of a graft with Chardonnay"]
}
