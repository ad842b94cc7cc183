import ./form { Form, Plot }
import ./samples { corners, finished_plot }

const rootstocks_csv = """
  rootstock,active lime,total lime,ipc,drought,vigour
  SO4,17,35,30,moderate,high
  420 A,20,35,40,moderate,low
  Fercal,40,60,120,high,medium
  """

test "an order has its bundles, its reasons and its rows" {
  nursery = tables.parse(rootstocks_csv, "grape,SO4,420 A,Fercal\nChardonnay,no,fair,good")

  // The second row leaves the plot from 26.67 m to 33.33 m, and needs 6 m to turn on each side.
  notched = corners([(0, 0), (0, 60), (6, 60), (6, 40), (3, 30), (6, 20), (6, 0)])
  plot = Plot { ..finished_plot(), corners: notched }
  expect write(order.draw_up(Form { customer: "Domaine Hélène", plots: [plot] }, nursery)) == """
    Grafted vine order for Domaine Hélène
    =====================================

    Grape       Rootstock  Vines  Spares  Bundles  Plants  Left over
    Chardonnay  Fercal        79       3        4     100         18

    Total: 4 bundles of 25, with 3% spares.

    Les Crais
    ---------

    Plant         Chardonnay on Fercal
    Area          0.0330 ha
    Vines         79, 1.00 m apart
    Rows          2, 2.50 m apart, bearing 0°
    Turning room  6.00 m
    Side margin   1.50 m

    Ordered, as the best match:
      Fercal          active lime 18% is within its limit of 40%
                      total lime wasn't given, so isn't checked
                      IPC wasn't given, so isn't checked
                      moderate drought risk is within its limit of high
                      grafts well with Chardonnay
                      medium vigour, as wanted

    Also recommended, best first:
      420 A           active lime 18% is near its limit of 20%
                      total lime wasn't given, so isn't checked
                      IPC wasn't given, so isn't checked
                      moderate drought risk is at its limit of moderate
                      grafts only fairly with Chardonnay
                      low vigour, where medium is wanted

    Ruled out:
      SO4             active lime 18% is over its limit of 17%
                      incompatible with Chardonnay

    Row list, in metres from the first vine to the last:
    Row  Vines  Length  From east  north  To east  north
      1     49   48.00       1.50   6.00     1.50  54.00
    2/1     15   14.00       4.00   6.00     4.00  20.00
    2/2     15   14.00       4.00  39.33     4.00  53.33

    """
}

test "an order says if it rests on the sample tables, or on the adviser's choice" {
  plot = Plot { ..finished_plot(), chosen_rootstock: "Fercal" }
  text = write(order.draw_up(Form { plots: [plot] }, tables.sample()))
  expect text.contains("SAMPLE tables") and text.contains("the adviser's choice:\n  Fercal")
}

test "a name can't add a line to the order" {
  plot = finished_plot("Clos\nTotal: 1 bundle")
  expect write(order.draw_up(Form { plots: [plot] }, tables.sample())).count("\nTotal:") == 1
}
