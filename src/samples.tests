// Values that the tests of several modules share.
import ./form { Plot }
import ./obstacles { Obstacle }
import ./outline { Corner }
import ./units { Metres }

// Each pair is (east, north) in whole metres.
pub fn corners(pairs: [(Int, Int)]) -> List<Corner> {
  pairs.map(((east, north)) => Corner { east: Metres(east), north: Metres(north) })
}

// Half a hectare, which takes 19 rows of 89 vines. Its best rootstock is 161-49 C.
pub fn finished_plot(name: Str = "Les Crais") -> Plot {
  Plot {
    name,
    corners: corners([(0, 0), (100, 0), (100, 50), (0, 50)]),
    grape: "Chardonnay",
    active_lime: 18,
    drought: :moderate,
  }
}

pub fn obstacle(name: Str, pairs: [(Int, Int)]) -> Obstacle {
  Obstacle { name, corners: corners(pairs) }
}
