// Gathers the plots into an order, with one line of bundles for each kind of plant.
import unicode
import ./bundles { BundleSize, Packing }
import ./form { Form }
import ./plan { Findings, Gap, Plan }
import ./tables { Tables }
import ./units { Percent }

pub data Kind { grape: Text, rootstock: Text }
pub data Line { kind: Kind, packing: Packing }

// Only `draw_up` can make one, so its claims hold for any order that's written.
pub type Order {
  pub readonly customer: Text,
  pub readonly spare_rate: Percent,
  pub readonly bundle_size: BundleSize,
  pub readonly sample_files: List<Text>,
  pub readonly plans: List<Plan>,
  pub readonly lines: List<Line>,
}

pub type Unfinished = no_plots | unclear_name(at: Size) | plot(name: Text, gap: Gap)

pub fn Unfinished.message(self) -> Text {
  match self {
    :no_plots => "There are no plots yet."
    :unclear_name(at) => "Plot {at + 1} in the list needs a name that no other plot has."
    :plot(name, gap) => "{name}: {gap.message()}"
  }
}

// Each of the form's plots has its findings, in the same order.
pub spec fn assesses_every_plot(findings: [Findings], entered: Form, nursery: Tables) -> Bool {
  findings.size == entered.plots.size
    and every at, found in findings { plan.are_findings_of(found, entered.plots[at], nursery) }
}

pub fn draw_up(entered: Form, nursery: Tables, findings: [Findings]) -> Order {
  proved require assesses_every_plot(findings, entered, nursery)

  // Every plot is on the order, with its own count and a rootstock that suits it.
  claim if succeeds {
    result.plans.size == entered.plots.size and every at, settled in result.plans {
      settled.plot == entered.plots[at]
        and plan.counts_its_plot(settled)
        and plan.suits_its_plot(settled, nursery)
    }
  }

  claim if succeeds {
    covers(result.lines, result.plans, entered.spare_rate, entered.bundle_size)
      and result.spare_rate == entered.spare_rate
      and result.bundle_size == entered.bundle_size
  }

  // The grower can tell which plot each part of the order is for, wherever the form came from.
  claim if succeeds {
    every at, plot in entered.plots {
      not plot.name.is_blank() and every earlier in 0..at {
        unicode.name_key(entered.plots[earlier].name) != unicode.name_key(plot.name)
      }
    }
  }

  if entered.plots.is_empty() { fail Unfinished.no_plots }
  names = entered.plots.map(plot => plot.name)

  // Without this step, the proof that the names differ needs a long search.
  prove every at, plot in entered.plots { names[at] == plot.name }

  var plans = List<Plan>()
  for at, plot in entered.plots {
    if not form.is_free_name(names, at, plot.name) { fail Unfinished.unclear_name(at) }
    plans.push(plan.settle(plot, findings[at]) catch gap { fail Unfinished.plot(plot.name, gap) })
  }

  Order {
    customer: entered.customer,
    spare_rate: entered.spare_rate,
    bundle_size: entered.bundle_size,
    sample_files: nursery.sample_files,
    lines: lines_for(plans, entered.spare_rate, entered.bundle_size),
    plans,
  }
}

spec fn is_planted_with(settled: Plan, kind: Kind) -> Bool {
  settled.screening.needs.grape.name == kind.grape and settled.rootstock.name == kind.rootstock
}

// Each plot's kind of plant has just one line, whose bundles cover all the plots of that kind.
spec fn covers(lines: [Line], plans: [Plan], spare_rate: Percent, size: BundleSize) -> Bool {
  (every settled in plans {
    any line in lines { is_planted_with(settled, line.kind) }
  })
    and every at, line in lines {
      line.packing.vines == plans.sum(settled => if is_planted_with(settled, line.kind) {
        settled.vines
      } else {
        0
      })
        and bundles.is_packed_right(line.packing, spare_rate, size)
        and every earlier in 0..at { lines[earlier].kind != line.kind }
    }
}

fn lines_for(plans: [Plan], spare_rate: Percent, size: BundleSize) -> List<Line> {
  claim covers(result, plans, spare_rate, size)

  var kinds = List<Kind>()
  for at, settled in plans {
    invariant every done in plans[..at] { kinds.has(kind_of(done)) }
    invariant every later, kind in kinds {
      every earlier in 0..later { kinds[earlier] != kind }
    }

    kinds.push_unique(kind_of(settled))
  }

  kinds.map(kind => {
    vines = plans.sum(settled => if kind_of(settled) == kind { settled.vines } else { 0 })
    Line { kind, packing: bundles.pack(vines, spare_rate, size) }
  })
}

fn kind_of(settled: Plan) -> Kind {
  Kind { grape: settled.screening.needs.grape.name, rootstock: settled.rootstock.name }
}
