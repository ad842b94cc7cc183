import ./form { Form, Plot }
import ./samples { finished_plot, order_for }
import ./sheet

const header = "rootstock,active lime,total lime,ipc,drought,vigour\n"
const so4 = "SO4,17,35,30,moderate,high\n"

fn mistake_in(rootstock_lines: Str, grafts: Str = "grape,SO4\nSyrah,good") -> Text {
  _ = parse("{header}{rootstock_lines}", grafts) catch e { return "{e}" }
  "none"
}

test "the sample tables can be read" {
  expect sample().rootstocks.size == 15 and sample().sample_files == [rootstocks_file, grafts_file]
  expect sample().grape("Mourvèdre") is some(grape) and grape.grafts["140 Ru"] == :incompatible
}

test "a French spreadsheet's export is read" {
  tables = parse(
    "\u{feff}Rootstock;Active lime;Total lime;IPC;Drought;Vigour\r\nSO4 ;17,5;35;30;Moderate;High\r\n;;;;;\r\n",
    "Cépage;so4\r\nSémillon;Fair\r\nSyrah;\r\n",
  )
  expect tables.rootstocks == [
    Rootstock {
      name: "SO4",
      active_lime: 17.5,
      total_lime: 35,
      ipc: 30,
      drought: :moderate,
      vigour: :high,
    },
  ]
  expect tables.grapes.map(grape => grape.grafts["SO4"]) == [:fair, :untried]
  expect tables.sample_files.is_empty()
}

test "a limit that's missing or wrong is refused, and never guessed" {
  expect mistake_in("SO4,,35,30,low,low")
    == `rootstocks.csv, line 2: "" isn't a number with at most two decimals`
  expect mistake_in("SO4,170,350,30,low,low").ends_with("active lime must be 0 to 100")
  expect mistake_in("SO4,35,17,30,low,low").ends_with("can't be more than total lime")
  expect mistake_in("SO4,17,350,30,low,low").ends_with("total lime must be 0 to 100")
  expect mistake_in(",17,35,30,low,low").ends_with("the name is missing")
  expect mistake_in("SO4,17,35,30,dry,low").contains("drought must be")
  expect mistake_in("SO4,17,35,30,low").ends_with("expected 6 cells")
  expect mistake_in("{so4}so4,40,60,60,low,low").ends_with(`line 3: "so4" is listed twice`)
  expect mistake_in("").ends_with("the table is empty")
}

test "columns in another order are refused" {
  expect parse("rootstock,total lime,active lime,ipc,drought,vigour\n{so4}", "") fails Mistake {
    file: "rootstocks.csv",
    line: 1,
    ..,
  }
}

test "a graft table that's unclear is refused" {
  expect mistake_in(so4, "grape,S04\nSyrah,good")
    == `grafts.csv, line 1: "S04" isn't in rootstocks.csv`
  expect mistake_in(so4, "grape,SO4,so4\nSyrah,no,good").ends_with("is listed twice")
  expect mistake_in(so4, "grape,SO4\nSyrah,no\nsyrah,good").ends_with("is listed twice")
  expect mistake_in(so4, "grape,SO4\nSyrah,non").ends_with("must be good, fair, no or blank")
}

test "any text is read or refused without a panic" (rootstock_lines: Text, grafts: Text) {
  _ = mistake_in(rootstock_lines)
  _ = mistake_in(so4, grafts)
}

test "an unchanged copy of the sample is still called the sample" {
  expect parse(sample_rootstocks.utf8_lossy(), sample_grafts.utf8_lossy()).sample_files
    == [rootstocks_file, grafts_file]
}

// The words are spelled out here as README.md gives them.
const graft_words: List<(Text, Graft)> = [
  ("good", :good),
  ("fair", :fair),
  ("no", :incompatible),
  ("", :untried),
]

test "a graft goes to the rootstock that heads its column, whatever order the files are in" {
  rootstock_lines = "{header}A,1,2,3,low,low\nB,1,2,3,low,low\nC,1,2,3,low,low\n"
  titles = each("A,B,C", "A,C,B", "B,A,C", "B,C,A", "C,A,B", "C,B,A", "C,A", "B")
  names = titles.split(',').list()

  // There's a grape for each way to fill three cells.
  var text = "grape,{titles}", expected = List<Grape>()
  for number in 0..64 {
    var grape = Grape { name: "Grape {number}", grafts: Map() }
    text.add("\n{grape.name}")
    for at, name in names {
      (word, graft) = graft_words[(number >> (2 * at)) % 4]
      text.add(",{word}")
      grape.grafts[name] = graft
    }

    expected.push(grape)
  }

  expect parse(rootstock_lines, text).grapes == expected
}

type Listed = List<Rootstock> where 1 <= it.size <= 20

test "every rootstock's limits are read back as they were written" (
  listed: Listed,
  is_french: Bool,
) {
  var text = copy header, expected = List<Rootstock>()
  for at, drawn in listed {
    rootstock = Rootstock {
      ..drawn,
      name: "R{at}",
      total_lime: max(drawn.active_lime, drawn.total_lime),
    }

    text.add("{rootstock.name},{rootstock.active_lime},{rootstock.total_lime},{rootstock.ipc},")
    text.add("{rootstock.drought.name},{rootstock.vigour.name}\n")
    expected.push(rootstock)
  }

  if is_french { text = text.replace(",", ";").replace(".", ",") }
  expect parse(text, "grape,R0\nSyrah,good").rootstocks == expected
}

// The line of an order that warns of the sample, if it has one.
fn sample_warning(rootstocks_csv: Str, grafts_csv: Str) -> Text? {
  nursery = parse(rootstocks_csv, grafts_csv)
  plot = Plot { ..finished_plot(), grape: nursery.grapes[0].name }
  drawn = order_for(Form { plots: [plot] }, nursery)
  sheet.write(drawn).lines().first_where(line => line.contains("SAMPLE")).map(line => Text(line))
}

test "an order warns of the sample when a spreadsheet has saved it again" {
  limits = sample_rootstocks.utf8_lossy().replace(",", ";").replace("\n", "\r\n")
  expect sample_warning(limits, sample_grafts.utf8_lossy())
    == "Screened against the SAMPLE tables, and not a nursery's own."
}

test "an order warns of the sample when only the other file has been filled in" {
  limits = sample_rootstocks.utf8_lossy()
  expect sample_warning(limits, "grape,161-49 C\nChardonnay,good")
    == "Screened against the SAMPLE rootstocks.csv, and not a nursery's own."
  expect sample_warning(limits.replace("SO4,17", "SO4,16"), sample_grafts.utf8_lossy())
    == "Screened against the SAMPLE grafts.csv, and not a nursery's own."
}

// How a spreadsheet might save a table, without a change to what it says.
data Export { is_french: Bool, is_quoted: Bool, in_capitals: Bool, has_decimals: Bool, turn: u8 }

fn Export.of(self, original: [u8]) -> Text {
  text = original.utf8_lossy()
  lines = text.lines()
  first = 1 + Int(@turn) % (lines.size - 1)
  (lines[..1] + lines[first..] + lines[1..first])
    .map(line => line.split(',').map(cell => @cell(cell)).join(if @is_french { ";" } else { "," }))
    .join(if @is_french { "\r\n" } else { "\n" })
}

fn Export.cell(self, original: Str) -> Text {
  var text = if @in_capitals { unicode.upper(original) } else { Text(original) }
  if @has_decimals and original.to_int() is not none {
    text.add(if @is_french { ",00" } else { ".00" })
  }

  if @is_quoted { "\"{text}\"" } else { text }
}

table warning_for(has_own_limits: Bool, has_own_grafts: Bool) -> Str? {
  false | false => "Screened against the SAMPLE tables, and not a nursery's own."
  false | true  => "Screened against the SAMPLE rootstocks.csv, and not a nursery's own."
  true  | false => "Screened against the SAMPLE grafts.csv, and not a nursery's own."
  true  | true  => none
}

test "an order names just the files that still say what the sample does, however they're saved" (
  export: Export,
) {
  (has_own_limits, has_own_grafts) = (each(false, true), each(false, true))
  limits = sample_rootstocks.replace("SO4,17", if has_own_limits { "SO4,16" } else { "SO4,17" })
  grafts =
    sample_grafts.replace("Syrah,good", if has_own_grafts { "Syrah,no" } else { "Syrah,good" })
  expect sample_warning(export.of(limits), export.of(grafts))
    == warning_for(has_own_limits, has_own_grafts)
}
