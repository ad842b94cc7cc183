// What's in the way of a plot's vines, such as a track or a pond, as the adviser enters it.
import unicode
import ./outline { Corner }
import ./units { Clearance }

pub type Tractor = turns | passes

// One corner makes a point, two a straight line, and three or more an area.
pub data Obstacle {
  name: Text,
  corners: List<Corner> = [],
  clearance: Clearance = 1.5,
  tractor: Tractor = :turns,
}

// Corners count from 0 here.
pub type Flaw = no_corner | outline(outline.Flaw) | far_from_plot(corner: Size, plot_corner: Size)

pub fn Flaw.message(self) -> Text {
  match self {
    :no_corner => "It needs at least one corner."
    :outline(flaw) => flaw.message()
    :far_from_plot(a, b) => "Corner {a + 1} is over 10 km from the plot's corner {b + 1}."
  }
}

pub fn Obstacle.find_flaw(self, plot_corners: [Corner]) -> Flaw? {
  if @corners.is_empty() { return :no_corner }
  own_flaw = if @corners.size < 3 {
    outline.find_flawed_pair(@corners)
  } else {
    outline.find_flaw(@corners)
  }

  if own_flaw is some(flaw) { return :outline(flaw) }
  for at, corner in @corners {
    if plot_corners.find_where(other => outline.are_too_far_apart(corner, other)) is some(far) {
      return :far_from_plot(at, far)
    }
  }

  none
}

// Finds a name that's blank or repeats an earlier one, as in a form that was edited by hand.
pub fn find_unclear_name(listed: [Obstacle]) -> Size? {
  var seen = Set<Text>()
  for at, obstacle in listed {
    if obstacle.name.is_blank() or not seen.add(unicode.name_key(obstacle.name)) { return at }
  }

  none
}
