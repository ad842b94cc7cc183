// The order as a page of plain text: the bundles, and then each plot's reasons and row list.
import printf { replace_control_chars }
import unicode
import ./layout { Layout }
import ./obstacles { Obstacle }
import ./order { Order }
import ./outline
import ./plan { Plan }
import ./rows { Costs }
import ./screening { Needs }
import ./tables { Rootstock }
import ./units { Spacing, number_text }

pub fn write(drawn: Order) -> Text {
  // Neither the bundles nor any plot is left off the page.
  claim result.contains(unicode.format_table(bundle_cells(drawn), bundle_alignments))
  claim every settled in drawn.plans { result.contains(plot_section(settled)) }

  var parts: List<Text> = [heading(title(drawn.customer), "=")]
  if tables.name_files(drawn.sample_files) is some(sampled) {
    parts.push("Screened against the SAMPLE {sampled}, and not a nursery's own.\n")
  }

  parts.push(bundle_table(drawn))
  parts.push(total_line(drawn))
  parts.append(drawn.plans.map(settled => plot_section(settled)))
  paragraphs(parts)
}

fn plot_section(settled: Plan) -> Text {
  var parts: List<Text> = [heading(settled.plot.name, "-"), plot_facts(settled)]
  if not settled.plot.obstacles.is_empty() {
    parts.push(obstacle_list(settled.plot.obstacles, settled.layout.costs))
  }

  parts.append(recommendations(settled))
  parts.push(row_list(settled.layout, settled.plot.planting.vine_spacing))
  paragraphs(parts)
}

fn paragraphs(parts: [Text]) -> Text {
  claim every part in parts { result.contains(part) }

  parts.join("\n")
}

fn title(customer: Str) -> Text {
  if customer.is_empty() { "Grafted vine order" } else { "Grafted vine order for {customer}" }
}

fn heading(text: Str, rule: Str) -> Text {
  line(text) + line(rule.repeat(unicode.display_width(text)))
}

// Names may come from a file, and mustn't be able to add lines of their own.
fn line(text: Str) -> Text { "{replace_control_chars(text)}\n" }

const bundle_alignments: List<unicode.Align> = [
  :left,
  :left,
  :right,
  :right,
  :right,
  :right,
  :right,
]

fn bundle_table(drawn: Order) -> Text {
  unicode.format_table(bundle_cells(drawn), bundle_alignments)
}

fn bundle_cells(drawn: Order) -> List<List<Text>> {
  // Below the titles, each kind of plant has a line with its own number of bundles.
  claim result.size == drawn.lines.size + 1 and every at, ordered in drawn.lines {
    result[at + 1] is [grape, rootstock, _, _, count, ..]
      and grape == ordered.kind.grape
      and rootstock == ordered.kind.rootstock
      and count.to_int() == some(ordered.packing.bundles)
  }

  var cells: List<List<Text>> = [
    ["Grape", "Rootstock", "Vines", "Spares", "Bundles", "Plants", "Left over"],
  ]
  for ordered in drawn.lines {
    packing = ordered.packing
    cells.push([
      ordered.kind.grape,
      ordered.kind.rootstock,
      "{packing.vines}",
      "{packing.spares}",
      "{packing.bundles}",
      "{packing.bundles * drawn.bundle_size}",
      "{packing.left_over}",
    ])
  }

  cells
}

fn total_line(drawn: Order) -> Text {
  total = drawn.lines.sum(ordered => ordered.packing.bundles)
  "Total: {units.count(total, "bundle")} of {drawn.bundle_size}, with {number_text(drawn.spare_rate)}% spares.\n"
}

fn plot_facts(settled: Plan) -> Text {
  planting = settled.plot.planting
  placement = if planting.placement is :centred { ", centred" } else { "" }
  facts: List<List<Text>> = [
    ["Plant", "{settled.screening.needs.grape.name} on {settled.rootstock.name}"],
    ["Area", "{outline.area(settled.plot.corners)} ha"],
    ["Vines", "{settled.vines}, {planting.vine_spacing} m apart{placement}"],
    [
      "Rows",
      "{settled.layout.rows.size}, {planting.row_spacing} m apart, bearing {number_text(settled.layout.axes.bearing())}°",
    ],
    ["Turning room", "{planting.turning_room} m"],
    ["Side margin", "{planting.side_margin} m"],
  ]
  unicode.format_table(facts, [])
}

// Each corner has a line, so that an obstacle with many still fits the page.
fn obstacle_list(listed: [Obstacle], costs: Costs) -> Text {
  var cells: List<List<Text>> = [
    ["Obstacle", "Corner east", "north", "Clearance", "Tractor", "Cost"],
  ]
  for at, obstacle in listed {
    first = obstacle.corners[0]
    cells.push([
      obstacle.name,
      "{first.east}",
      "{first.north}",
      "{obstacle.clearance} m",
      obstacle.tractor.name,
      "{costs.alone[at]}",
    ])
    for corner in obstacle.corners[1..] { cells.push(["", "{corner.east}", "{corner.north}"]) }
  }

  line("Obstacles, where a cost is the vines that deleting one alone would give back:")
    + unicode.format_table(cells, [:left, :right, :right, :right, :left, :right])
    + line("Together they take {units.count(costs.together, "vine")}.")
}

fn recommendations(settled: Plan) -> List<Text> {
  screened = settled.screening
  ordered = if settled.plot.chosen_rootstock is none {
    "the best match"
  } else {
    "the adviser's choice"
  }

  others = screened.recommended.filter(rootstock => rootstock != settled.rootstock)
  var parts: List<Text> = [
    with_reasons("Ordered, as {ordered}", [settled.rootstock], screened.needs),
  ]
  if not others.is_empty() {
    parts.push(with_reasons("Also recommended, best first", others, screened.needs))
  }

  if not screened.ruled_out.is_empty() {
    parts.push(with_reasons("Ruled out", screened.ruled_out, screened.needs))
  }

  parts
}

fn with_reasons(caption: Str, rootstocks: [Rootstock], needs: Needs) -> Text {
  var text = line("{caption}:")
  for rootstock in rootstocks {
    for at, reason in needs.reasons(rootstock) {
      text.add(line("  {unicode.pad_end(if at == 0 { rootstock.name } else { "" }, 15)} {reason}"))
    }
  }

  text
}

// A row that's in several stretches has a line for each, such as 12/1 and 12/2.
fn row_list(laid_out: Layout, spacing: Spacing) -> Text {
  var cells: List<List<Text>> = [
    ["Row", "Vines", "Length", "From east", "north", "To east", "north"],
  ]
  for at, row in laid_out.rows {
    for part, stretch in row.stretches {
      first = laid_out.axes.position(stretch.first, row.across)
      last = laid_out.axes.position(stretch.last, row.across)
      cells.push([
        if row.stretches.size == 1 { "{at + 1}" } else { "{at + 1}/{part + 1}" },
        "{stretch.vines}",
        "{spacing * (stretch.vines - 1)}",
        "{first.0}",
        "{first.1}",
        "{last.0}",
        "{last.1}",
      ])
    }
  }

  line("Row list, in metres from the first vine to the last:")
    + unicode.format_table(cells, [unicode.Align.right; 7])
}
