// Reads the rows of a CSV file as records, without judging what they say.
import csv
import unicode

pub data Problem { line: Int, message: Text }

pub data Entry<Row> { line: Int, row: Row }

// The columns' names in lower case, the rows that could be read, and what's wrong with the rest of
// the file.
pub data Sheet<Row> { columns: List<Text>, entries: List<Entry<Row>>, problems: List<Problem> }

spec fn is_filled_in(cells: [List<u8>]) -> Bool {
  any cell in cells {
    not every n in utf8_chars(cell) { is_blank_char(n) }
  }
}

// The number of rows in some CSV that have a cell that isn't blank.
spec fn filled_row_count(text: [u8]) -> Int {
  csv.table_of(text, ',').count(cells => is_filled_in(cells))
}

fn missing_columns<Row: csv.Csv>(names: [Text], optional: [Str]) -> List<Text> {
  csv.column_names<Row>().filter(column => not names.has(column) and not optional.has(column))
}

fn spans_lines(cell: Str) -> Bool { cell.has('\n') or cell.has('\r') }

// Two stray quotes in one column, such as ditto marks, are valid CSV. They make one cell of all
// that's between them, which includes a line break and a whole row's commas.
fn may_hide_a_row(cells: [Text], column_count: Size) -> Bool {
  cells.any(cell => spans_lines(cell) and cell.count(",") >= column_count - 1)
}

// A stray quote in the header may be closed in an earlier column of a row. The rest of that row
// then counts as more columns, so `may_hide_a_row` can find too few commas.
fn may_end_in_a_row<Row: csv.Csv>(header: [Text], optional: [Str]) -> Bool {
  written = header.join(",")
  [first, second, ..] = written.lines() else return false
  names = first.split(',').map(name => unicode.name_key(name))
  missing_columns<Row>(names, optional).is_empty() and second.count(",") >= first.count(",")
}

fn stray_quotes(line: Int) -> Problem {
  Problem {
    line,
    message: "a quoted cell spans lines and could hide a row, so remove the stray quote marks,"
      + " or put the cell on one line",
  }
}

// The reader doesn't give the cells of a row that it refuses, such as one of the wrong length. So
// this reads that row again, in case stray quotes were the cause.
fn explain(text: Str, failure: csv.ParseError) -> Problem {
  var reader = csv.reader(text, ','), column_count = 0
  while (reader.next() catch _ { false }) {
    if column_count == 0 { column_count = reader.row.size }
    if reader.line == failure.line and may_hide_a_row(reader.row, column_count) {
      return stray_quotes(failure.line)
    }
  }

  Problem { line: failure.line, message: "{failure.kind.message()}" }
}

// The file needs a column for each of Row's fields, except for those in `optional`.
pub fn read<Row: csv.Csv + Owned>(text: Str, optional: [Str] = []) -> Sheet<Row> {
  spec below_header = csv.after_records(csv.without_bom(text, true), ',', false, 1)

  // No row is passed over in silence, unless it's blank.
  claim if result.problems.is_empty() { result.entries.size == filled_row_count(below_header) }

  cell_options = csv.RecordOptions { allow_missing: optional, trim_cells: true }
  var columns = List<Text>(), entries = List<Entry<Row>>(), problems = List<Problem>()
  {
    var reader = csv.named_reader(text, ',')
    header_line = reader.line
    if may_hide_a_row(reader.names, reader.names.size) {
      return Sheet { columns, entries, problems: [stray_quotes(header_line)] }
    }

    is_header_doubtful = may_end_in_a_row<Row>(reader.names, optional)
    reader.rename_columns(name => unicode.name_key(name))
    columns = reader.names
    for column in missing_columns<Row>(columns, optional) {
      problems.push(Problem { line: header_line, message: "there's no column named {column}" })
    }

    if not problems.is_empty() { return Sheet { columns, entries, problems } }
    while reader.next() {
      invariant reader.separator_byte() == ',' and not reader.is_exact()
      invariant if problems.is_empty() {
        entries.size + filled_row_count(reader.remaining()) == filled_row_count(below_header)
      }

      if reader.row.all(cell => cell.is_blank()) { continue }
      line = reader.line
      if may_hide_a_row(reader.row, reader.names.size) {
        problems.push(stray_quotes(line))
        continue
      }

      row = reader.decode<Row>(cell_options) catch e {
        problems.push(Problem { line, message: "{e.column}: {e.message}" })
        continue
      }

      entries.push(Entry { line, row })
    }

    // A row that has as many cells as the header shows that its columns are real.
    if is_header_doubtful and entries.is_empty() and problems.is_empty() {
      problems.push(stray_quotes(header_line))
    }
  } catch e {
    problems.push(explain(text, e))
  }

  Sheet { columns, entries, problems }
}
