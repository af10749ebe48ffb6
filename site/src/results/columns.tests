// Reads a CSV or a table in a test. A row's cells go by the names that head their columns.

pub type Cells = Map<Text, Text>

// The lines after the header.
pub fn lines_of(csv: Str) -> List<Text> { csv.lines()[1..].map(line => "{line}") }

pub fn rows_of(csv: Str) -> List<Cells> {
  names = cells(csv.lines()[0].replace("\u{feff}", ""))
  lines_of(csv).map(line => named(names, cells(line)))
}

fn cells(line: Str) -> List<Text> { line.split(',').list().map(cell => "{cell}") }

pub fn named(names: [Text], row: [Text]) -> Cells {
  if row.size != names.size { panic("a row has one cell for each column") }
  var by_name = Cells()
  for i, name in names { by_name[name] = row[i] }
  by_name
}

pub fn pick(row: Cells, names: [Str]) -> List<Text> { names.map(name => row[name]) }
