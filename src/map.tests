import ./obstacles { Obstacle }
import ./samples { corners, finished_plot, obstacle, pond, track, walnut }

fn picture(
  shape: [Corner],
  size: (Int, Int),
  listed: [Obstacle] = [],
  selected: Size? = none,
) -> Text {
  var frame = Frame.new(size)
  plot = Plot { name: "A", corners: shape, obstacles: listed }
  laid_out = some(layout.lay_out(shape, listed, plot.planting)) catch _ { none }
  draw(edit frame, plot, laid_out, selected)
  frame.text()
}

test "a plot is drawn with north at the top, and its rows short of the ends" {
  expect picture(corners([(0, 0), (60, 0), (60, 15), (30, 30), (0, 30)]), (24, 7)).trim_end() == """
    5⠉⠉⠉⠉⠉⠉⠉⠉⠉⠉⠉4⠢⢄⡀
    ⢸ ⢀⣀⣀⣀⣀⣀⣀⣀⣀⣀⣀⣀⣀⠈⠑⠢⢄⡀
    ⢸ ⠠⠤⠤⠤⠤⠤⠤⠤⠤⠤⠤⠤⠤⠤⠤⠤⠤⠈⠑⠢⢄⡀
    ⢸ ⠠⠤⠤⠤⠤⠤⠤⠤⠤⠤⠤⠤⠤⠤⠤⠤⠤⠤⠤⠄ 3
    ⢸ ⠠⠤⠤⠤⠤⠤⠤⠤⠤⠤⠤⠤⠤⠤⠤⠤⠤⠤⠤⠄ ⢸
    1⣀⣀⣀⣀⣀⣀⣀⣀⣀⣀⣀⣀⣀⣀⣀⣀⣀⣀⣀⣀⣀⣀2
    N ↑  1 row in 2 is drawn
    """
}

test "any corners can be drawn at any size" (shape: List<Corner>, columns: u8, rows: u8) {
  _ = picture(shape, (Int(columns), Int(rows)))
}

// At the size that the plan has on a screen of 80 by 24.
fn plan_with(listed: [Obstacle], selected: Size? = none) -> Text {
  picture(finished_plot().corners, (44, 17), listed, selected)
}

test "obstacles are drawn in the gaps that they leave, and the selected one stands out" {
  expect plan_with([pond(), track(), obstacle("Oak", [(18, 41)])], 1).trim_end() == """
                          █
                          █
    4⠤⠤⠤⠤⠤⠤⠤⠤⠤⠤⠤⠤⠤⠤⠤⠤⠤⠤⠤⠤⠤█⠤⠤⠤⠤⠤⠤⠤⠤⠤⠤⠤⠤⠤⠤⠤⠤⠤⠤⠤⠤3
    ⡇ ⠐⠒⠒⠒⠒⠒⠒⠒⠒⠒⠒⠒⠒⠒⠒⠒⠒⠒⠒⠂█⠒⠒⠒⠒⠒⠒⠒⠒⠒⠒⠒⠒⠒⠒⠒⠒⠒⠒⠂ ⢸
    ⡇  ⠒⠒   ▒  ⠐⠒⠒⠒⠒⠒⠒⠒⠒⠒⠂█⠒⠒⠒⠒⠒⠒⠒⠒⠒⠒⠒⠒⠒⠒⠒⠒⠒⠒⠂ ⢸
    ⡇ ⠐⠒⠒⠒⠒⠒⠒⠒⠒⠒⠒⠒⠒⠒⠒⠒⠒⠒⠒⠂█⠒⠒⠒⠒⠒⠒⠒⠒⠒⠒⠒⠒⠒⠒⠒⠒⠒⠒⠂ ⢸
    ⡇ ⠠⠤⠤⠤⠤⠤⠤⠤⠤⠤⠤⠤⠤⠤⠤▒▒▒▒▒█▒▒▒▒▒▒▒▒⠤⠤⠤⠤⠤⠤⠤⠤⠤⠤⠄ ⢸
    ⡇  ⠤⠤⠤⠤⠤⠤⠤⠤⠤⠤⠤⠄  ▒    █       ▒   ⠤⠤⠤⠤⠤⠤⠤⠄ ⢸
    ⡇  ⣀⣀⣀⣀⣀⣀⣀⣀⣀⣀⣀⡀  ▒    █       ▒   ⣀⣀⣀⣀⣀⣀⣀⡀ ⢸
    ⡇  ⣀⣀⣀⣀⣀⣀⣀⣀⣀⣀⣀⡀  ▒    █       ▒   ⣀⣀⣀⣀⣀⣀⣀⡀ ⢸
    ⡇  ⣀⣀⣀⣀⣀⣀⣀⣀⣀⣀⣀⡀  ▒    █       ▒   ⣀⣀⣀⣀⣀⣀⣀⡀ ⢸
    ⡇                ▒▒▒▒▒█▒▒▒▒▒▒▒▒            ⢸
    ⡇ ⠈⠉⠉⠉⠉⠉⠉⠉⠉⠉⠉⠉⠉⠉⠉⠉⠉⠉⠉⠁█⠉⠉⠉⠉⠉⠉⠉⠉⠉⠉⠉⠉⠉⠉⠉⠉⠉⠉⠁ ⢸
    1⠒⠒⠒⠒⠒⠒⠒⠒⠒⠒⠒⠒⠒⠒⠒⠒⠒⠒⠒⠒⠒█⠒⠒⠒⠒⠒⠒⠒⠒⠒⠒⠒⠒⠒⠒⠒⠒⠒⠒⠒⠒2
                          █
                          █
    N ↑  1 row in 2 is drawn  ▒ obstacle
    """
}

test "a tree's gap is drawn whichever row it cuts, though only one row in two is" {
  tree = Obstacle {
    name: "Oak",
    corners: [Corner { east: 30, north: Metres.units(150 + 250 * each(0..19)) }],
  }

  listed: List<Obstacle> = each([tree], [tree, track()])
  planted = layout.lay_out(finished_plot().corners, listed, layout.Planting {}).rows
  drawn = rows_to_draw(planted, 2)
  expect drawn.any(at => planted[at].stretches.size == listed.size + 1) and drawn.size >= 9
  for at in 1..drawn.size { expect drawn[at] - drawn[at - 1] >= 2 }
}

test "a distant obstacle neither shrinks the plot nor is drawn at the plan's edge" {
  far: List<(Int, Int)> = each([(900, 900)], [(-900, 300), (900, 300)], [(-300, 25), (50, 300)])
  expect plan_with([obstacle("Well", far)]).replace("  ▒ obstacle", "") == plan_with([])
}

test "a line keeps its slope, however far off the plan its ends are" {
  expect plan_with([obstacle("Ditch", [(-3950, -975), (4050, 1025)])])
    == plan_with([obstacle("Ditch", [(-30, 5), (130, 45)])])
}

test "an unfinished obstacle is drawn too" {
  expect plan_with([obstacle("Hut", [(10, 10), (20, 20), (20, 10), (10, 20)])], 0).contains("█")
}

test "any obstacle can be drawn at any size" (
  shape: List<Corner>,
  drawn: Obstacle,
  columns: u8,
  rows: u8,
) {
  for plot_corners in [shape, finished_plot().corners] {
    _ = picture(plot_corners, (Int(columns), Int(rows)), [drawn, walnut()], 0)
  }
}
