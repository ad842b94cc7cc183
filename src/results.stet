// What the screen shows of a form. It's worked out once for each change, and not for each frame.
import ./form { Form, Plot }
import ./layout { Layout }
import ./order
import ./plan
import ./screening { Screening }
import ./sheet
import ./tables { Tables }

// A part that can't be worked out yet holds the reason why.
pub type Outcome<T> = ready(T) | blocked(Text)

pub data PlotResults {
  layout: Outcome<Layout>,
  screening: Outcome<Screening>,
  rootstock: Outcome<Text>,
  gap: Text?,
}

// The order, whole for the file and in lines for the screen.
pub data Sheet { text: Text, lines: List<Text> }

pub data Results { plots: List<PlotResults>, sheet: Outcome<Sheet> }

// The pages show a plot before there's an order, so they don't get these guarantees from one.
spec fn are_results_of(found: PlotResults, plot: Plot, nursery: Tables) -> Bool {
  opaque
  (if found.layout is :ready(laid_out) {
    layout.follows(laid_out, plot.corners, plot.obstacles, plot.planting)
  })
    and (if found.screening is :ready(screened) { plan.screens_for(screened, plot, nursery) })
    and if found.rootstock is :ready(name) {
      found.screening is :ready(screened)
        and any passed in screened.recommended { passed.name == name }
    }
}

pub fn work_out(entered: Form, nursery: Tables) -> Results {
  claim result.plots.size == entered.plots.size
    and every at, found in result.plots { are_results_of(found, entered.plots[at], nursery) }
  claim if result.sheet is :ready(ready) {
    ready.text == sheet.write(order.draw_up(entered, nursery))
  }

  Results {
    plots: entered.plots.map(plot => work_out_plot(plot, nursery)),
    sheet: work_out_sheet(entered, nursery),
  }
}

fn work_out_sheet(entered: Form, nursery: Tables) -> Outcome<Sheet> {
  drawn = order.draw_up(entered, nursery) catch e { return :blocked(e.message()) }
  text = sheet.write(drawn)
  :ready(Sheet { lines: text.lines().map(line => Text(line)), text })
}

fn work_out_plot(plot: Plot, nursery: Tables) -> PlotResults {
  claim are_results_of(result, plot, nursery)

  PlotResults {
    layout: {
      :ready(layout.lay_out(plot.corners, plot.obstacles, plot.planting))
    } catch e {
      :blocked(e.message())
    },
    screening: { :ready(plan.screen(plot, nursery)) } catch e { :blocked(e.message()) },
    rootstock: {
      :ready(plan.pick(plot, plan.screen(plot, nursery)).name)
    } catch e {
      :blocked(e.message())
    },
    gap: first_gap(plot, nursery),
  }
}

fn first_gap(plot: Plot, nursery: Tables) -> Text? {
  _ = plan.settle(plot, nursery) catch gap { return gap.message() }
  none
}
