// Values that the tests of several modules share.
import ./form { Form, Plot }
import ./obstacles { Obstacle }
import ./order { Order }
import ./outline { Corner }
import ./plan
import ./tables { Tables }
import ./units { Metres }

// Each pair is (east, north) in whole metres.
pub fn corners(pairs: [(Int, Int)]) -> List<Corner> {
  pairs.map(((east, north)) => Corner { east: Metres(east), north: Metres(north) })
}

// Half a hectare, which takes 19 rows of 89 vines. Its best rootstock is 161-49 C.
pub fn finished_plot(name: Str = "Les Crais") -> Plot {
  Plot {
    name,
    corners: corners([(0, 0), (100, 0), (100, 50), (0, 50)]),
    grape: "Chardonnay",
    active_lime: 18,
    drought: :moderate,
  }
}

pub fn plot_with(listed: List<Obstacle>, name: Str = "Les Crais") -> Plot {
  Plot { ..finished_plot(name), obstacles: listed }
}

pub fn obstacle(name: Str, pairs: [(Int, Int)]) -> Obstacle {
  Obstacle { name, corners: corners(pairs) }
}

// It crosses every row of finished_plot.
pub fn track() -> Obstacle {
  Obstacle { ..obstacle("Track", [(50, -10), (50, 60)]), clearance: 2, tractor: :passes }
}

// It stands on row 10 of finished_plot, and its cleared ground touches rows 9 and 11.
pub fn walnut() -> Obstacle {
  Obstacle { ..obstacle("Walnut", [(30, 24)]), clearance: 2.5 }
}

pub fn pond() -> Obstacle { obstacle("Pond", [(40, 10), (70, 10), (70, 30), (40, 30)]) }

// They're inside the pond.
pub fn reeds() -> Obstacle {
  Obstacle {
    ..obstacle("Reeds", [(45, 15), (65, 15), (65, 25), (45, 25)]),
    clearance: 0.5,
    tractor: :passes,
  }
}

// It's outside finished_plot, but near enough to take its first row.
pub fn stream() -> Obstacle {
  Obstacle { ..obstacle("Stream", [(-20, -2), (120, -2)]), clearance: 5 }
}

pub fn order_for(entered: Form, nursery: Tables) -> Order {
  order.draw_up(entered, nursery, entered.plots.map(plot => plan.assess(plot, nursery)))
}
