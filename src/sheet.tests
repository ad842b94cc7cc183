import ./bundles { BundleSize }
import ./form { Form, Plot }
import ./layout { Placement, Planting }
import ./samples { corners, finished_plot, obstacle, order_for, pond, reeds, track }
import ./units { Bearing, Metres, Percent }

const rootstocks_csv = """
  rootstock,active lime,total lime,ipc,drought,vigour
  SO4,17,35,30,moderate,high
  420 A,20,35,40,moderate,low
  Fercal,40,60,120,high,medium
  """

test "an order has its bundles, its reasons and its rows" {
  nursery = tables.parse(rootstocks_csv, "grape,SO4,420 A,Fercal\nChardonnay,no,fair,good")

  // The second row leaves the plot from 26.67 m to 33.33 m, and needs 6 m to turn on each side.
  notched = corners([(0, 0), (0, 60), (6, 60), (6, 40), (3, 30), (6, 20), (6, 0)])
  plot = Plot { ..finished_plot(), corners: notched }
  expect write(order_for(Form { customer: "Domaine Hélène", plots: [plot] }, nursery)) == """
    Grafted vine order for Domaine Hélène
    =====================================

    Grape       Rootstock  Vines  Spares  Bundles  Plants  Left over
    Chardonnay  Fercal        79       3        4     100         18

    Total: 4 bundles of 25, with 3% spares.

    Les Crais
    ---------

    Plant         Chardonnay on Fercal
    Area          0.0330 ha
    Vines         79, 1.00 m apart
    Rows          2, 2.50 m apart, bearing 0°
    Turning room  6.00 m
    Side margin   1.50 m

    Ordered, as the best match:
      Fercal          active lime 18% is within its limit of 40%
                      total lime wasn't given, so isn't checked
                      IPC wasn't given, so isn't checked
                      moderate drought risk is within its limit of high
                      grafts well with Chardonnay
                      medium vigour, as wanted

    Also recommended, best first:
      420 A           active lime 18% is near its limit of 20%
                      total lime wasn't given, so isn't checked
                      IPC wasn't given, so isn't checked
                      moderate drought risk is at its limit of moderate
                      grafts only fairly with Chardonnay
                      low vigour, where medium is wanted

    Ruled out:
      SO4             active lime 18% is over its limit of 17%
                      incompatible with Chardonnay

    Row list, in metres from the first vine to the last:
    Row  Vines  Length  From east  north  To east  north
      1     49   48.00       1.50   6.00     1.50  54.00
    2/1     15   14.00       4.00   6.00     4.00  20.00
    2/2     15   14.00       4.00  39.33     4.00  53.33

    """
}

test "an order says if it rests on the sample tables, or on the adviser's choice" {
  plot = Plot { ..finished_plot(), chosen_rootstock: "Fercal" }
  text = write(order_for(Form { plots: [plot] }, tables.sample()))
  expect text.contains("SAMPLE tables") and text.contains("the adviser's choice:\n  Fercal")
}

test "each plot's measurements are its own" {
  planting = Planting {
    direction: :bearing(0),
    row_spacing: 2,
    vine_spacing: 0.5,
    turning_room: 10,
    side_margin: 1,
  }

  entered = Form { plots: [finished_plot(), Plot { ..finished_plot("Le Clos"), planting }] }
  expect write(order_for(entered, tables.sample())).contains("""
    Vines         3050, 0.50 m apart
    Rows          50, 2.00 m apart, bearing 0°
    Turning room  10.00 m
    Side margin   1.00 m
    """)
}

test "a centred plot's Vines line says so, and its row list has the vines where they stand" {
  plot = Plot { ..finished_plot(), planting: Planting { vine_spacing: 1.2, placement: :centred } }
  text = write(order_for(Form { plots: [plot] }, tables.sample()))
  expect text.contains("\nVines         1406, 1.20 m apart, centred\n")
  expect table_after(text, "from the first vine to the last:\n").map(words => words.join(" "))
    == List.filled_by(19, at => {
      north = Metres.units(150 + 250 * at)
      "{at + 1} 74 87.60 93.80 {north} 6.20 {north}"
    })
}

test "a name can't add a line to the order" {
  plot = finished_plot("Clos\nTotal: 1 bundle")
  expect write(order_for(Form { plots: [plot] }, tables.sample())).count("\nTotal:") == 1
}

test "a plot's section lists its obstacles, and counts only the vines that they leave" {
  plot = Plot { ..finished_plot(), obstacles: [pond(), reeds(), track()] }
  text = write(order_for(Form { plots: [plot] }, tables.sample()))
  expect text.contains("""
    Side margin   1.50 m

    Obstacles, where a cost is the vines that deleting one alone would give back:
    Obstacle  Corner east   north  Clearance  Tractor  Cost
    Pond            40.00   10.00     1.50 m  turns     306
                    70.00   10.00
                    70.00   30.00
                    40.00   30.00
    Reeds           45.00   15.00     0.50 m  passes      0
                    65.00   15.00
                    65.00   25.00
                    45.00   25.00
    Track           50.00  -10.00     2.00 m  passes     30
                    50.00   60.00
    Together they take 435 vines.
    """)
  expect text.contains("Area          0.5000 ha\nVines         1256, ")
  expect listed_vines(text, 1) == 1256 and text.contains("Total: 52 bundles")
}

test "an obstacle's name can't add a line to the order" {
  plot = Plot { ..finished_plot(), obstacles: [obstacle("Hut\nTotal: 1 bundle", [(5, 5)])] }
  expect write(order_for(Form { plots: [plot] }, tables.sample())).count("\nTotal:") == 1
}

// What follows is a clerk's check of a written order, from its text and the form alone. There are
// few kinds of plant, so that plots often share their bundles.
table Plant    | grape: Str | rootstock: Str {
  gamay_so4    | "Gamay"    | "SO4"
  gamay_fercal | "Gamay"    | "Fercal"
  syrah_so4    | "Syrah"    | "SO4"
}

data Sketch { plant: Plant, length: u8, bearing: Bearing, spacing: u8, placement: Placement }
type Sketches = List<Sketch> where 1 <= it.size <= 6

// The notch cuts some of the rows in two.
fn Sketch.plot(self, name: Str) -> Plot {
  end = 60 + Int(@length)
  Plot {
    ..finished_plot(name),
    corners: corners([(0, 0), (end, 0), (end, 40), (40, 40), (30, 15), (20, 40), (0, 40)]),
    planting: Planting {
      direction: :bearing(@bearing),
      vine_spacing: Metres.units(80 + Int(@spacing)),
      placement: @placement,
    },
    grape: @plant.grape,
    active_lime: 10,
    chosen_rootstock: @plant.rootstock,
  }
}

// The words on each line of the table that follows this caption, without its titles.
fn table_after(text: Str, caption: Str) -> List<List<Text>> {
  rest = text.cut_text(caption).1 else panic("the order lacks {caption}")
  rest.cut_text("\n\n").0.lines()[1..].map(row => row.words().map(word => Text(word)))
}

fn figure(word: Str) -> F64 { word.to_float() else panic("{word} isn't a number") }

// Returns the vines on the row list, each of whose lines has to agree with itself.
fn listed_vines(section: Str, spacing: Spacing) -> Int {
  var total = 0
  for words in table_after(section, "from the first vine to the last:\n") {
    [_, count, length, east, north, to_east, to_north] = words else panic("{words} isn't a row")
    vines = count.to_int() else panic("{count} isn't a count")
    expect Metres.read(length) == spacing * (vines - 1)
    span = (figure(to_east) - figure(east)).hypot(figure(to_north) - figure(north))
    expect (span - figure(length)).abs() < 0.015  // Both ends are rounded to the centimetre.
    total += vines
  }

  total
}

fn audit(sketches: [Sketch], spare_rate: Percent, bundle_size: BundleSize) {
  plots = List.filled_by(sketches.size, at => sketches[at].plot("Plot {at}"))
  text = write(order_for(Form { spare_rate, bundle_size, plots }, tables.sample()))
  sections = text.split_text("\nPlot ").list()
  expect sections.size == plots.size + 1

  var needed = Map<Plant, Int>()
  for at, plot in plots {
    (section, plant) = (sections[at + 1], sketches[at].plant)
    vines = listed_vines(section, plot.planting.vine_spacing)
    expect vines == layout.lay_out(plot.corners, plot.obstacles, plot.planting).vines()
    expect section.contains(" m apart, centred\n") == (plot.planting.placement is :centred)
    expect section.starts_with("{at}\n------\n\nPlant         {plant.grape} on {plant.rootstock}\n")
    expect section.contains("\nVines         {vines}, ")
    expect section.contains("the adviser's choice:\n  {plant.rootstock} ")
    needed.get_or_insert(plant, 0) += vines
  }

  var expected = List<Text>(), total = 0
  for plant, vines in needed {
    var spares = 0, count = 0
    while spares * 10_000 < vines * spare_rate.units { spares += 1 }
    while count * bundle_size < vines + spares { count += 1 }
    plants = count * bundle_size
    expected.push(
      "{plant.grape} {plant.rootstock} {vines} {spares} {count} {plants} {plants - vines - spares}"
    )
    total += count
  }

  expect table_after(text, "a nursery's own.\n\n").map(words => words.join(" ")) == expected
  noun = if total == 1 { "bundle" } else { "bundles" }
  expect text.contains(
    "\nTotal: {total} {noun} of {bundle_size}, with {number_text(spare_rate)}% spares"
  )
}

test "a clerk finds every plot on the order, and bundles that cover its row list" (
  sketches: Sketches,
  spare_rate: Percent,
  bundle_size: BundleSize,
) {
  audit(sketches, spare_rate, bundle_size)
}

test "a clerk agrees with an order of four plots, where the first and the last share bundles" {
  audit(
    List.filled_by(4, at => Sketch {
      plant: Plant.all[at % 3],
      length: u8(at * 10),
      bearing: 90,
      spacing: 20,
      placement: Placement.all[at % 2],
    }),
    3,
    25,
  )
}
