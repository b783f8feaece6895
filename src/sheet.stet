// Reads the rows of a CSV file as records, without judging what they say.
import csv
import unicode

pub data Problem { line: Int, message: Text }

pub data Entry<Row> { line: Int, row: Row }

// The rows that could be read, and what's wrong with the rest of the file.
pub data Sheet<Row> { entries: List<Entry<Row>>, problems: List<Problem> }

// Only a column that has no bearing on the plan may be left out.
const cell_options = csv.RecordOptions { allow_missing: ["guest"], trim_cells: true }

spec fn is_filled_in(cells: [List<u8>]) -> Bool {
  any cell in cells {
    not every n in utf8_chars(cell) { is_blank_char(n) }
  }
}

// The number of rows in some CSV that have a cell that isn't blank.
spec fn filled_row_count(text: [u8]) -> Int {
  csv.table_of(text, ',').count(cells => is_filled_in(cells))
}

pub fn read<Row: csv.Csv + Owned>(text: Str) -> Sheet<Row> {
  spec below_header = csv.after_records(csv.without_bom(text, true), ',', false, 1)

  // No row is passed over in silence, unless it's blank.
  claim if result.problems.is_empty() { result.entries.size == filled_row_count(below_header) }

  var entries = List<Entry<Row>>(), problems = List<Problem>()
  {
    var reader = csv.named_reader(text, ',')
    reader.rename_columns(name => unicode.name_key(name))
    for column in csv.column_names<Row>() {
      if reader.names.has(column) or cell_options.allow_missing.has(column) { continue }
      problems.push(Problem { line: reader.line, message: "there's no column named {column}" })
    }

    if not problems.is_empty() { return Sheet { entries, problems } }
    while reader.next() {
      invariant reader.separator_byte() == ',' and not reader.is_exact()
      invariant if problems.is_empty() {
        entries.size + filled_row_count(reader.remaining()) == filled_row_count(below_header)
      }

      if reader.row.all(cell => cell.is_blank()) { continue }
      line = reader.line
      row = reader.decode<Row>(cell_options) catch e {
        problems.push(Problem { line, message: "{e.column}: {e.message}" })
        continue
      }

      entries.push(Entry { line, row })
    }
  } catch e {
    problems.push(Problem { line: e.line, message: "{e.kind.message()}" })
  }

  Sheet { entries, problems }
}
