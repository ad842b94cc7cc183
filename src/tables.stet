// The nursery's tables: what each rootstock can stand, and how well each grape takes on it.
import csv
import unicode
import ./units { ChlorosisIndex, Figure, Percent }

pub table Drought | level: Int {
  low             | 1
  moderate        | 2
  high            | 3
  severe          | 4
}

pub table Vigour | level: Int {
  low            | 1
  medium         | 2
  high           | 3
}

pub table Graft | cell: Str {
  good          | "good"
  fair          | "fair"
  incompatible  | "no"
  untried       | ""
}

// The lime figures and the drought are the most that the rootstock can stand.
pub data Rootstock {
  name: Text,
  active_lime: Percent,
  total_lime: Percent,
  ipc: ChlorosisIndex,
  drought: Drought,
  vigour: Vigour,
}

// `grafts` goes by the rootstock's name.
pub data Grape { name: Text, grafts: Map<Text, Graft> }

// `sample_files` names the files that still say what the sample does.
pub data Tables { rootstocks: List<Rootstock>, grapes: List<Grape>, sample_files: List<Text> }

pub fn Tables.grape(self, name: Str) -> Grape? { @grapes.first_where(grape => grape.name == name) }

pub const rootstocks_file = "rootstocks.csv"
pub const grafts_file = "grafts.csv"

// What a warning calls these files, if there are any.
pub fn name_files(files: [Text]) -> Text? {
  match files {
    [] => none
    [file] => file
    else => "tables"
  }
}

const sample_rootstocks: [u8] = embed "../tables/rootstocks.csv"
const sample_grafts: [u8] = embed "../tables/grafts.csv"

pub fn sample() -> Tables {
  parse(sample_rootstocks.utf8_lossy(), sample_grafts.utf8_lossy()) catch e { panic("{e}") }
}

pub data Mistake { file: Text, line: Size, problem: Text }

pub Mistake is Shown {
  fn text(self) -> Text { "{@file}, line {@line}: {@problem}" }
}

// Each of the rootstock's hard limits is what the line says in that limit's own column.
spec fn is_rootstock_on(line: Line, rootstock: Rootstock) -> Bool {
  opaque
  line.cells is [name, active_lime, total_lime, ipc, drought, ..]
    and rootstock.name == name
    and units.read<Figure>(active_lime) == some(rootstock.active_lime)
    and units.read<Figure>(total_lime) == some(rootstock.total_lime)
    and units.read<Figure>(ipc) == some(rootstock.ipc)
    and rootstock.drought.name == drought.lower_ascii()
}

// Each line is a grape, with a graft for every column. Each graft is what the line says in a column
// that's headed by that rootstock, whatever order the two files are in.
spec fn are_grapes_on(lines: [Line], grapes: [Grape], header: Line) -> Bool {
  grapes.size == lines.size and every at, grape in grapes {
    cells = lines[at].cells
    cells.get(0) == some(grape.name)
      and grape.grafts.size == header.cells.size - 1
      and every name, graft in grape.grafts {
        any column in 1..min(header.cells.size, cells.size) {
          unicode.name_key(name) == unicode.name_key(header.cells[column])
            and graft.cell == cells[column].lower_ascii()
        }
      }
  }
}

pub fn parse(rootstocks_csv: Str, grafts_csv: Str) -> Tables {
  claim if succeeds and read_lines(rootstocks_file, rootstocks_csv) returns (_, lines) {
    result.rootstocks.size == lines.size
      and every at, rootstock in result.rootstocks { is_rootstock_on(lines[at], rootstock) }
  }

  claim if succeeds and read_lines(grafts_file, grafts_csv) returns (header, lines) {
    are_grapes_on(lines, result.grapes, header)
  }

  rootstocks = parse_rootstocks(rootstocks_csv)
  grapes = parse_grapes(grafts_csv, rootstocks)
  Tables { sample_files: find_sample_files(rootstocks, grapes), rootstocks, grapes }
}

// This goes by what the files say, since a spreadsheet changes their bytes just by saving them.
fn find_sample_files(rootstocks: [Rootstock], grapes: [Grape]) -> List<Text> {
  sampled = parse_rootstocks(sample_rootstocks.utf8_lossy())
  sampled_grapes = parse_grapes(sample_grafts.utf8_lossy(), sampled)
  var files = List<Text>()
  if limits_in(rootstocks) == limits_in(sampled) { files.push(rootstocks_file) }
  if grafts_in(grapes) == grafts_in(sampled_grapes) { files.push(grafts_file) }
  files
}

// This and `grafts_in` leave out the order of a table, and the case of its names.
fn limits_in(rootstocks: [Rootstock]) -> Set<Rootstock> {
  Set.of(rootstocks.map(known => Rootstock { ..known, name: unicode.name_key(known.name) }))
}

fn grafts_in(grapes: [Grape]) -> Set<(Text, Text, Graft)> {
  Set.of(grapes.flat_map(grape => grape.grafts.map((name, graft) => {
    (unicode.name_key(grape.name), unicode.name_key(name), graft)
  })))
}

const rootstock_columns: List<Text> = [
  "rootstock", "active lime", "total lime", "ipc", "drought", "vigour",
]

fn parse_rootstocks(text: Str) -> List<Rootstock> {
  (header, lines) = read_lines(rootstocks_file, text)
  if header.cells.map(cell => cell.lower_ascii()) != rootstock_columns {
    fail header.mistake("the columns must be {rootstock_columns.join(", ")}")
  }

  lines.map(line => parse_rootstock(line))
}

fn parse_rootstock(line: Line) -> Rootstock {
  claim if succeeds { is_rootstock_on(line, result) }

  // This would most likely mean that the two were swapped, which would let a weak rootstock pass.
  if line.figure(1) > line.figure(2) {
    fail line.mistake("active lime can't be more than total lime")
  }

  Rootstock {
    name: line.cells[0],
    active_lime: Percent.of(line.figure(1)) else fail line.mistake("active lime must be 0 to 100"),
    total_lime: Percent.of(line.figure(2)) else fail line.mistake("total lime must be 0 to 100"),
    ipc: ChlorosisIndex.of(line.figure(3)) else fail line.mistake("ipc can't be negative"),
    drought: Drought.from_name(line.cells[4].lower_ascii())
      else fail line.mistake("drought must be low, moderate, high or severe"),
    vigour: Vigour.from_name(line.cells[5].lower_ascii())
      else fail line.mistake("vigour must be low, medium or high"),
  }
}

fn parse_grapes(text: Str, rootstocks: [Rootstock]) -> List<Grape> {
  (header, lines) = read_lines(grafts_file, text)
  columns = parse_columns(header, rootstocks)
  lines.map(line => parse_grape(line, columns))
}

fn is_same_name(a: Str, b: Str) -> Bool { unicode.name_key(a) == unicode.name_key(b) }

// The rootstock that heads each column after the first, as its own table spells it.
fn parse_columns(header: Line, rootstocks: [Rootstock]) -> List<Text> {
  claim if succeeds {
    result.size == header.cells.size - 1 and every at, name in result {
      is_same_name(name, header.cells[at + 1]) and not result[..at].has(name)
    }
  }

  var columns = List<Text>()
  for title in header.cells[1..] {
    rootstock = rootstocks.first_where(known => is_same_name(known.name, title))
      else fail header.mistake("\"{title}\" isn't in {rootstocks_file}")
    if columns.has(rootstock.name) { fail header.mistake("\"{title}\" is listed twice") }
    columns.push(rootstock.name)
  }

  columns
}

fn parse_grape(line: Line, columns: [Text]) -> Grape {
  claim if succeeds {
    line.cells.get(0) == some(result.name) and every name, graft in result.grafts {
      any at in 1..min(columns.size + 1, line.cells.size) {
        name == columns[at - 1] and graft.cell == line.cells[at].lower_ascii()
      }
    }
  }

  claim if succeeds and (every at, name in columns { not columns[..at].has(name) }) {
    result.grafts.size == columns.size
  }

  var grafts = Map<Text, Graft>()
  for at, name in columns {
    word = line.cells[at + 1].lower_ascii()
    grafts[name] = Graft.all.first_where(graft => graft.cell == word)
      else fail line.mistake("the graft on {name} must be good, fair, no or blank")
  }

  Grape { name: line.cells[0], grafts }
}

type Line { file: Text, number: Size, cells: List<Text> }

fn Line.mistake(self, problem: Str) -> Mistake { Mistake { file: @file, line: @number, problem } }

fn Line.figure(self, column: Size) -> Figure {
  units.read<Figure>(@cells[column])
    else fail @mistake("\"{@cells[column]}\" isn't a number with at most two decimals")
}

// Returns the header and the lines below it. Each is as wide as the header, and begins with a name
// of its own.
fn read_lines(file: Str, text: Str) -> (Line, List<Line>) {
  var reader = csv.reader(text, csv.guess_separator(text)), lines = List<Line>()
  while reader.next() catch e {
    fail Mistake { file, line: e.line, problem: "{e.kind.message()}" }
  } {
    line = Line {
      file,
      number: reader.line,
      cells: reader.row.map(cell => Text(unicode.trim(cell))),
    }

    if line.cells.any(cell => not cell.is_empty()) { lines.push(line) }
  }

  if lines.size < 2 {
    fail Mistake { file, line: 1, problem: "the table is empty" }
  }

  header = lines.remove(0)
  var names = Set<Text>()
  for line in lines {
    name = line.cells[0]
    if line.cells.size != header.cells.size {
      fail line.mistake("expected {header.cells.size} cells")
    }

    if name.is_empty() { fail line.mistake("the name is missing") }
    if not names.add(unicode.name_key(name)) { fail line.mistake("\"{name}\" is listed twice") }
  }

  (header, lines)
}
