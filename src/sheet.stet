// A table that was saved from a spreadsheet, with a heading above each column and a label beside
// each row.
import csv
import unicode

pub data Mistake { line: Size, message: Text }

pub data Row { line: Size, label: Text, cells: List<Text> }

pub type Sheet { pub readonly header: Row, pub readonly rows: List<Row>, has_decimal_commas: Bool }

// Cells are trimmed, and blank rows are left out. Every row has a cell under each heading.
// `keyword` is a heading or a label that the sheet should have, in lower case.
pub fn parse(text: Str, keyword: Str) -> Sheet {
  separator = separator_of(text, keyword)
  var rows = read_rows(text, separator)
  if rows.is_empty() { fail Mistake { line: 1, message: "the file is empty" } }

  header = rows.remove(0)
  var headings = Names {}
  for heading in header.cells { headings.add(heading, header) }
  for row in rows {
    if row.cells.size != header.cells.size {
      fail row.mistake("expected {header.cells.size + 1} cells, but found {row.cells.size + 1}")
    }
  }

  Sheet { header, rows, has_decimal_commas: separator == ';' }
}

// Names and numbers may be full of the other separator, so counting them can mislead. The right one
// is the one that gives the keyword a cell of its own.
fn separator_of(text: Str, keyword: Str) -> csv.Separator {
  if has_cell(text, ';', keyword) { return ';' }
  if has_cell(text, ',', keyword) { return ',' }

  // The sheet has a mistake, and a guess only decides how that's reported.
  guess = csv.guess_separator(text)
  if guess != ',' and guess != ';' {
    fail Mistake { line: 1, message: "the cells must be separated by commas or semicolons" }
  }

  guess
}

// Looks only as far as the text can be split with this separator.
fn has_cell(text: Str, separator: csv.Separator, keyword: Str) -> Bool {
  var reader = csv.reader(text, separator)
  while reader.next() catch _ { false } {
    if reader.row.any(cell => unicode.trim(cell).lower_ascii() == keyword) { return true }
  }

  false
}

fn read_rows(text: Str, separator: csv.Separator) -> List<Row> {
  var reader = csv.reader(text, separator), rows = List<Row>()
  loop {
    has_row = reader.next() catch e { fail Mistake { line: e.line, message: "{e.kind.message()}" } }
    if not has_row { return rows }

    var cells: List<Text> = reader.row.map(cell => copy unicode.trim(cell))
    if cells.all(cell => cell.is_empty()) { continue }
    label = cells.remove(0)
    rows.push(Row { line: reader.line, label, cells })
  }
}

pub fn Row.mistake(self, message: Str) -> Mistake { Mistake { line: @line, message } }

// Reads a number from `low` to `high`. It's never rounded.
pub fn Sheet.number<D: Decimal>(self, row: Row, column: Size, low: D, high: D) -> D {
  cell = row.cells[column]
  place = "{row.label}, {@header.cells[column]}"

  // In Danish 1.000 is a thousand, so guessing could put a limit out by that much.
  if @has_decimal_commas and cell.has('.') {
    fail row.mistake(
      "{place}: \"{cell}\" has a point, but a file with semicolons has decimal commas"
    )
  }

  if D.read(if @has_decimal_commas { cell.replace(",", ".") } else { cell }) is some(number)
      and low.units <= number.units <= high.units {
    return number
  }

  range = "from {low.text().without_trailing_zeros()} to {high.text().without_trailing_zeros()}"
  fail row.mistake(
    "{place}: expected a number {range} with at most {D.places} decimals, but found \"{cell}\""
  )
}

// The names of a sheet's rows or columns, which are compared without regard to case.
pub type Names { pub positions: Map<Text, Size> = Map() }

pub fn Names.add(edit self, name: Str, row: Row) {
  if name.is_empty() { fail row.mistake("a name is missing") }
  if name.chars.any(c => c.is_unsafe_to_print()) {
    fail row.mistake("a name has a line break or a control character")
  }

  if @find(name) is not none { fail row.mistake("\"{name}\" is listed twice") }

  position = @positions.size
  @positions[unicode.name_key(name)] = position
}

pub fn Names.find(self, name: Str) -> Size? { @positions.get(unicode.name_key(name)) }
