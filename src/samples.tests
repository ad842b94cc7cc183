// Values that the tests of several modules share.
import ./outline { Corner }
import ./units { Metres }

// Each pair is (east, north) in whole metres.
pub fn corners(pairs: [(Int, Int)]) -> List<Corner> {
  pairs.map(((east, north)) => Corner { east: Metres(east), north: Metres(north) })
}
