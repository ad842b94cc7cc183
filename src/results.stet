// What the screen shows of a form. It's worked out once for each change, and not for each frame.
import ./form { Form }
import ./order { Unfinished }
import ./plan { Findings, Outcome }
import ./sheet
import ./tables { Tables }

// The order, whole for the file and in lines for the screen.
pub data Sheet { text: Text, lines: List<Text> }

pub data Results { plots: List<Findings>, sheet: Outcome<Sheet, Unfinished> }

pub fn work_out(entered: Form, nursery: Tables) -> Results {
  claim order.assesses_every_plot(result.plots, entered, nursery)
  claim every at, found in result.plots {
    identical(found, plan.assess(entered.plots[at], nursery))
  }

  // The order is drawn up from the very findings that the pages show.
  claim if result.sheet is :ready(ready) {
    ready.text == sheet.write(order.draw_up(entered, nursery, result.plots))
  }

  plots = entered.plots.map(plot => plan.assess(plot, nursery))
  Results { sheet: work_out_sheet(entered, nursery, plots), plots }
}

fn work_out_sheet(
  entered: Form,
  nursery: Tables,
  findings: [Findings],
) -> Outcome<Sheet, Unfinished> {
  proved require order.assesses_every_plot(findings, entered, nursery)

  drawn = order.draw_up(entered, nursery, findings) catch unfinished { return :blocked(unfinished) }
  text = sheet.write(drawn)
  :ready(Sheet { lines: text.lines().map(line => Text(line)), text })
}
