// Types generated tasks into several plots, and compares the form with a plain list of them. The
// model uses none of the code that it checks.
import ./desk { Desk }
import ./form { Form, Plot }
import ./keys { down, open_placement, up }
import ./layout
import ./outline { Corner }
import ./samples { corners, finished_plot }
import ./tables
import ./units { Figure, Metres }

// What an adviser does to one of several plots. The few figures lie on both sides of the limits.
type Task =
  | active_lime(Level)
  | total_lime(Level)
  | ipc(Level)
  | turning_room(Level)
  | placement(layout.Placement)
  | drought(tables.Drought)
  | next_grape_with_g
  | move_corner(Level)
  | add_corner
  | delete_corner
  | use_the_best
  | delete_plot
  | undo

type Level = Int where 1 <= it <= 4
type Tasks = List<(u8, Task)> where it.size <= 30

fn is_parallel(side: (Corner, Corner), rows: (Corner, Corner)) -> Bool {
  ((a, b), (c, d)) = (side, rows)
  a != b
    and c != d
    and F64(b.east - a.east) * F64(d.north - c.north)
      == F64(b.north - a.north) * F64(d.east - c.east)
}

// Does the task to a plain list of plots, and returns the keys that do it on the screen.
fn Task.model(self, edit plots: List<Plot>, at: Size) -> Text {
  edit plot = plots[at]
  match self {
    :active_lime(level) => {
      plot.active_lime = Figure(level * 11)
      "4{down}\r{level * 11}\r"
    }
    :total_lime(level) => {
      plot.total_lime = Figure(level * 16)
      "4{down.repeat(2)}\r{level * 16}\r"
    }
    :ipc(level) => {
      plot.ipc = Figure(level * 35)
      "4{down.repeat(3)}\r{level * 35}\r"
    }
    :turning_room(level) => {
      plot.planting.turning_room = Metres(level)
      "3{down.repeat(3)}\r{level}\r"
    }
    :placement(placement) => {
      plot.planting.placement = placement
      "{open_placement}{placement.title}\r"
    }
    :drought(risk) => {
      plot.drought = risk
      "4{down.repeat(4)}\r{risk.name[..1]}\r"
    }
    :next_grape_with_g => {
      plot.grape = if plot.grape == "Gamay" { "Grenache" } else { "Gamay" }
      "4\rg\r"
    }
    :move_corner(level) => {
      was = plot.corners.pop() else return "2\r"
      moved = Corner { east: Metres(-level), north: 60 }
      plot.corners.push(moved)
      match plot.planting.direction {
        :remembered(from, to) if from == was => plot.planting.direction = :remembered(moved, to)
        :remembered(from, to) if to == was => plot.planting.direction = :remembered(from, moved)
        else => {}
      }

      "2\r-{level} 60\r"
    }
    :add_corner => {
      plot.corners.append(corners([(-20, 25)]))
      if plot.corners is [a, b, c] and plot.planting.direction is :remembered(from, to) {
        parallel = [(a, b), (b, c), (c, a)].find_where(side => is_parallel(side, (from, to)))
        plot.planting.direction = if parallel is some(side) { :along_side(side) } else { :cleared }
      }

      "2a-20 25\r\r"
    }
    :delete_corner => {
      _ = plot.corners.pop()
      if plot.corners is [first, second] and plot.planting.direction is :along_side(_) {
        plot.planting.direction = :remembered(first, second)
      }

      "2d"
    }
    :use_the_best => {
      plot.chosen_rootstock = none
      "5b"
    }
    :delete_plot => {
      plots.remove(at)
      "d"
    }
    :undo => "u"
  }
}

test "with several plots, the form agrees with a plain list of them" (tasks: Tasks) {
  var plots: List<Plot> =
    ["A", "B", "C", "D"].map(name => Plot { ..finished_plot(name), chosen_rootstock: "Fercal" })
  var desk = Desk(plots), history = List<List<Plot>>()
  for (number, task) in tasks {
    if plots.is_empty() { return }
    at = Int(number) % plots.size
    before = copy plots
    _ = desk.press("1{up.repeat(3)}{down.repeat(at)}{task.model(edit plots, at)}")
    if task is :undo {
      plots = history.pop() else before
    } else if plots != before {
      history.push(before)
    }

    expect desk.state.form == Form { plots }
  }
}
