import ./layout { Planting }
import ./samples { corners }

fn picture(shape: [Corner], size: (Int, Int)) -> Text {
  var frame = Frame.new(size)
  laid_out = some(layout.lay_out(shape, [], Planting {})) catch _ { none }
  draw(edit frame, shape, laid_out, 2.5)
  frame.text()
}

test "a plot is drawn with north at the top, and its rows short of the ends" {
  expect picture(corners([(0, 0), (60, 0), (60, 15), (30, 30), (0, 30)]), (24, 7)).trim_end() == """
    5⠉⠉⠉⠉⠉⠉⠉⠉⠉⠉⠉4⠢⢄⡀
    ⢸ ⢀⣀⣀⣀⣀⣀⣀⣀⣀⣀⣀⣀⣀⠈⠑⠢⢄⡀
    ⢸ ⠠⠤⠤⠤⠤⠤⠤⠤⠤⠤⠤⠤⠤⠤⠤⠤⠤⠈⠑⠢⢄⡀
    ⢸ ⠠⠤⠤⠤⠤⠤⠤⠤⠤⠤⠤⠤⠤⠤⠤⠤⠤⠤⠤⠄ 3
    ⢸ ⠠⠤⠤⠤⠤⠤⠤⠤⠤⠤⠤⠤⠤⠤⠤⠤⠤⠤⠤⠄ ⢸
    1⣀⣀⣀⣀⣀⣀⣀⣀⣀⣀⣀⣀⣀⣀⣀⣀⣀⣀⣀⣀⣀⣀2
    N ↑  1 row in 2 is drawn
    """
}

test "any corners can be drawn at any size" (shape: List<Corner>, columns: u8, rows: u8) {
  _ = picture(shape, (Int(columns), Int(rows)))
}
