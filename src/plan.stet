// What one plot is to be planted with, or why that can't be settled yet.
import ./form { Plot }
import ./layout { Layout }
import ./obstacles
import ./screening { Needs, Screening, Soil }
import ./tables { Rootstock, Tables }

pub data Plan {
  plot: Plot,
  layout: Layout,
  vines: Size,
  screening: Screening,
  rootstock: Rootstock,
}

pub type Gap =
  | layout(layout.Problem)
  | no_vines
  | no_vines_left
  | unclear_obstacle_name(at: Size)
  | no_grape
  | unknown_grape(Text)
  | no_active_lime
  | no_drought
  | active_over_total
  | nothing_suits
  | choice_ruled_out(Text)

pub fn Gap.message(self) -> Text {
  match self {
    :layout(problem) => problem.message()
    :no_vines => "No vine fits inside the turning strips and margins."
    :no_vines_left => "The obstacles leave no room for a vine."
    :unclear_obstacle_name(at) => "Obstacle {at + 1} in the list needs a name of its own."
    :no_grape => "The grape hasn't been chosen."
    :unknown_grape(name) => "{name} isn't in the nursery's tables."
    :no_active_lime => "The active lime hasn't been entered."
    :no_drought => "The drought risk hasn't been entered."
    :active_over_total => "The active lime can't be more than the total lime."
    :nothing_suits => "No rootstock suits both the soil and the grape."
    :choice_ruled_out(name) => "{name} was chosen, but is no longer recommended."
  }
}

// The needs are those on the plot's form, with its grape as the nursery's tables have it.
spec fn are_needs_of(needs: Needs, plot: Plot, nursery: Tables) -> Bool {
  plot.active_lime == some(needs.soil.active_lime)
    and plot.total_lime == needs.soil.total_lime
    and plot.ipc == needs.soil.ipc
    and plot.drought == some(needs.soil.drought)
    and nursery.grapes.has(needs.grape)
    and plot.grape == some(needs.grape.name)
}

// Of the nursery's rootstocks, just those that pass the plot's hard limits are recommended.
spec fn screens_for(screened: Screening, plot: Plot, nursery: Tables) -> Bool {
  needs = screened.needs
  are_needs_of(needs, plot, nursery)
    and (every rootstock in screened.recommended {
      nursery.rootstocks.has(rootstock)
        and screening.is_within_limits(rootstock, needs.soil, needs.grape)
    })
    and every rootstock in nursery.rootstocks {
      if screening.is_within_limits(rootstock, needs.soil, needs.grape) {
        screened.recommended.has(rootstock)
      }
    }
}

// The plan's rootstock is a recommended one, and the adviser's if they chose one.
pub spec fn suits_its_plot(plan: Plan, nursery: Tables) -> Bool {
  screens_for(plan.screening, plan.plot, nursery)
    and plan.screening.recommended.has(plan.rootstock)
    and if plan.plot.chosen_rootstock is some(name) { plan.rootstock.name == name }
}

// The plan's count is that of the vines in a sound layout of its plot.
pub spec fn counts_its_plot(plan: Plan) -> Bool {
  layout.follows(plan.layout, plan.plot.corners, plan.plot.obstacles, plan.plot.planting)
    and plan.vines == plan.layout.rows.sum(row => row.stretches.sum(stretch => stretch.vines))
}

// A part that can't be worked out yet holds the reason why.
pub type Outcome<T, Reason> = ready(T) | blocked(Reason)

// As much as can be worked out for a plot. The pages show each part that's ready, even if another
// isn't. `gap` is the first thing that keeps the plot off the order.
pub type Findings {
  pub readonly layout: Outcome<Layout, Gap>,
  pub readonly screening: Outcome<Screening, Gap>,
  pub readonly rootstock: Outcome<Rootstock, Gap>,
  pub readonly gap: Gap?,
}

// The pages show a plot before it has a plan, so they don't get these guarantees from one.
pub spec fn are_findings_of(found: Findings, plot: Plot, nursery: Tables) -> Bool {
  opaque
  (if found.layout is :ready(laid_out) {
    layout.follows(laid_out, plot.corners, plot.obstacles, plot.planting)
  })
    and (if found.screening is :ready(screened) { screens_for(screened, plot, nursery) })
    and if found.rootstock is :ready(rootstock) {
      found.screening is :ready(screened)
        and screened.recommended.has(rootstock)
        and if plot.chosen_rootstock is some(name) { rootstock.name == name }
    }
}

// This is the only place where a plot is laid out or screened.
pub fn assess(plot: Plot, nursery: Tables) -> Findings {
  claim are_findings_of(result, plot, nursery)

  laid_out: Outcome<Layout, Gap> = {
    :ready(layout.lay_out(plot.corners, plot.obstacles, plot.planting))
  } catch problem {
    :blocked(:layout(problem))
  }

  screened: Outcome<Screening, Gap> = { :ready(screen(plot, nursery)) } catch gap { :blocked(gap) }
  rootstock: Outcome<Rootstock, Gap> = match screened {
    :ready(ranked) => { :ready(pick(plot, ranked)) } catch gap { :blocked(gap) }
    :blocked(gap) => :blocked(gap)
  }

  gap = first_gap(plot, laid_out, rootstock)
  Findings { layout: laid_out, screening: screened, rootstock, gap }
}

fn first_gap(
  plot: Plot,
  laid_out: Outcome<Layout, Gap>,
  rootstock: Outcome<Rootstock, Gap>,
) -> Gap? {
  match laid_out {
    :blocked(gap) => return gap
    :ready(planted) => if planted.vines() == 0 {
      return if planted.costs.together > 0 { :no_vines_left } else { :no_vines }
    }
  }

  if obstacles.find_unclear_name(plot.obstacles) is some(at) { return :unclear_obstacle_name(at) }
  if rootstock is :blocked(gap) { gap } else { none }
}

pub fn settle(plot: Plot, found: Findings) -> Plan {
  claim every nursery: Tables {
    if succeeds and are_findings_of(found, plot, nursery) {
      result.plot == plot and counts_its_plot(result) and suits_its_plot(result, nursery)
    }
  }

  if found.gap is some(gap) { fail gap }
  :ready(laid_out) = found.layout else panic("a blocked layout is a gap")
  :ready(screened) = found.screening else panic("a blocked screening is a gap")
  :ready(rootstock) = found.rootstock else panic("a blocked rootstock is a gap")
  Plan { plot, layout: laid_out, vines: laid_out.vines(), screening: screened, rootstock }
}

fn screen(plot: Plot, nursery: Tables) -> Screening {
  claim if succeeds { screens_for(result, plot, nursery) }

  name = plot.grape else fail Gap.no_grape
  grape = nursery.grape(name) else fail Gap.unknown_grape(name)
  soil = Soil {
    active_lime: plot.active_lime else fail Gap.no_active_lime,
    total_lime: plot.total_lime,
    ipc: plot.ipc,
    drought: plot.drought else fail Gap.no_drought,
  }

  if soil.total_lime is some(total) and soil.active_lime > total { fail Gap.active_over_total }
  screening.screen(nursery.rootstocks, Needs { soil, grape, vigour: plot.vigour })
}

// A choice that has stopped being recommended isn't quietly replaced, as the grower may have agreed
// to it.
fn pick(plot: Plot, screened: Screening) -> Rootstock {
  best = screened.recommended.first() else fail Gap.nothing_suits
  name = plot.chosen_rootstock else return best
  screened.recommended.first_where(rootstock => rootstock.name == name)
    else fail Gap.choice_ruled_out(name)
}
