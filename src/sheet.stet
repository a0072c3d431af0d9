// Reads the layout of the storekeeper's file: tables under [headings], with | between the cells.
// It knows nothing of what the tables mean.
import unicode
import ./units { Count, Kg, Money, Price, Weight, max_count, max_kg, max_price }

// Something that the storekeeper has to mend. It has no line if the trouble is what's missing.
pub data Mistake { line: Int?, message: Text }

pub type Sheet { tables: Map<Text, Table> }
type Table { heading_line: Int, lines: List<Line> }
type Line { number: Int, cells: List<Text> }

// The cells of one row by their column's name. Blank cells are left out.
pub type Row { pub readonly line: Int, cells: Map<Text, Cell> }
type Cell { line: Int, text: Text }

// A name such as "#10 blades" isn't a comment, or its row would be dropped without a word.
fn is_comment(line: Str) -> Bool { line == "#" or line.starts_with("# ") }

pub fn Sheet.read(text: Str, headings: [Str]) -> Sheet {
  var tables = Map<Text, Table>(), current: Text? = none
  for index, raw_line in text.trim_prefix("\u{feff}").lines() {
    number = index + 1
    line = unicode.trim(raw_line)
    if line.is_empty() or is_comment(line) { continue }

    if line.starts_with("[") and line.ends_with("]") and not line.has('|') {
      heading = unicode.trim(line.trim_prefix("[").trim_suffix("]")).lower_ascii()
      check_name(heading, "table", headings, tables.has(heading), number)
      tables[heading] = Table { heading_line: number, lines: [] }
      current = heading
      continue
    }

    heading = current else fail Mistake { line: number, message: "expected a [heading] first" }
    var cells = List<Text>()
    for cell in line.split('|') { cells.push(unicode.trim(cell)) }
    if cells.any(cell => cell.chars.any(c => c.is_unsafe_to_print())) {
      fail Mistake { line: number, message: "a cell has a tab or another control character in it" }
    }

    tables[heading].lines.push(Line { number, cells })
  }

  Sheet { tables }
}

// A misspelled name is refused, since ignoring a column such as "chiled" could spoil a vaccine.
fn check_name(name: Str, kind: Str, known: [Str], is_repeated: Bool, line: Int) {
  if not known.has(name) {
    choices = known.join(", ")
    fail Mistake { line, message: "unknown {kind} \"{name}\" (expected one of: {choices})" }
  }

  if is_repeated {
    fail Mistake { line, message: "the {kind} \"{name}\" is given twice" }
  }
}

// Reads a table whose first line names its columns. A table that's missing has no rows.
pub fn Sheet.rows(self, heading: Str, columns: [Str]) -> List<Row> {
  found = @tables.get(heading) else return []
  header = found.lines.first() else return []
  names = header.cells.map(cell => cell.lower_ascii())
  for at, name in names {
    check_name(name, "column", columns, names[..at].has(name), header.number)
  }

  var rows = List<Row>()
  for line in found.lines[1..] {
    if line.cells.size != names.size {
      message = "expected {names.size.with_noun("cell")}, but found {line.cells.size}"
      fail Mistake { line: line.number, message }
    }

    var cells = Map<Text, Cell>()
    for at, text in line.cells {
      if not text.is_empty() { cells[names[at]] = Cell { line: line.number, text } }
    }

    rows.push(Row { line: line.number, cells })
  }

  rows
}

// Reads a table of `name | value` lines as a single row.
pub fn Sheet.settings(self, heading: Str, names: [Str]) -> Row {
  found = @tables.get(heading) else fail Mistake { line: none, message: "[{heading}] is missing" }
  var cells = Map<Text, Cell>()
  for line in found.lines {
    [written_name, text] = line.cells else fail Mistake {
      line: line.number,
      message: "expected a name and a value, with | between",
    }

    name = written_name.lower_ascii()
    check_name(name, "setting", names, cells.has(name), line.number)
    if not text.is_empty() { cells[name] = Cell { line: line.number, text } }
  }

  Row { line: found.heading_line, cells }
}

pub fn Row.has(self, column: Str) -> Bool { @cells.has(column) }

// Describes what's wrong with a cell, on the line where it was written.
pub fn Row.mistake(self, column: Str, problem: Str) -> Mistake {
  cell = @cells.get(column) else return Mistake { line: @line, message: "{column}: {problem}" }
  Mistake { line: cell.line, message: "{column} \"{cell.text}\": {problem}" }
}

pub fn Row.text(self, column: Str) -> Text {
  cell = @cells.get(column) else fail @mistake(column, "this is missing")
  cell.text
}

pub fn Row.yes_or_no(self, column: Str) -> Bool {
  match @text(column).lower_ascii() {
    "yes" => true
    "no" => false
    else => fail @mistake(column, "expected yes or no")
  }
}

pub fn Row.count(self, column: Str, at_least: Count) -> Count {
  if @text(column).to_int() is some(number) and at_least <= number <= max_count { return number }
  fail @mistake(column, "expected a whole number from {at_least} to {max_count}")
}

pub fn Row.weight(self, column: Str) -> Weight {
  if Kg.read(@text(column)) is some(kg) and Weight.of(kg) is some(weight) { return weight }
  fail @mistake(column, "expected kilograms from 0 to {max_kg}, with up to 3 decimal places")
}

pub fn Row.price(self, column: Str) -> Price {
  if Money.read(@text(column)) is some(money) and Price.of(money) is some(price) { return price }
  fail @mistake(column, "expected an amount from 0 to {max_price}, with up to 2 decimal places")
}
