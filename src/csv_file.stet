// Reads the rows of a CSV file as records. Columns are found by name, and others are ignored.
import csv
import system

pub data BadInput { message: Text }

pub fn each_row<Row: csv.Csv + Owned>(file: [u8], handle: fn(Row)) {
  text = file.utf8() else fail BadInput { message: "the file isn't UTF-8 text" }
  {
    // Only the reader that's given a line at a time lets a name be repeated.
    var reader = csv.named_line_reader_with(csv.Options {
      header_rules: csv.HeaderRules { duplicate_names: :first },
      max_row_bytes: system.no_limit,
    })

    var at: Size = 0
    while reader.names.is_empty() and at < text.size { _ = read_line(edit reader, text, edit at) }
    check_header(reader, csv.column_names<Row>())
    while at < text.size {
      if read_line(edit reader, text, edit at) { handle(reader.decode<Row>()) }
    }
  } catch e {
    fail match e {
      BadInput(problem) => problem
      csv.ParseError(problem) => BadInput { message: problem.text() }
      csv.RecordError(problem) => BadInput { message: problem.text() }
    }
  }
}

// Moves past one line, and returns whether it ends a row of cells.
fn read_line(edit reader: csv.LineReader, file: [u8], edit at: Size) -> Bool {
  end = min(at + file[at..].find_or_end('\n') + 1, file.size)
  var outcome = reader.add_line(file[at..end])
  at = end
  if at == file.size and reader.is_mid_row() { outcome = reader.end() }
  if outcome is :invalid(kind) { fail csv.ParseError { line: reader.error_line(), kind } }
  outcome is :row
}

// Each column that's read has to be there just once.
fn check_header(reader: csv.LineReader, columns: [Text]) {
  if columns.any(column => reader.names.count(name => name == column) > 1) {
    fail csv.ParseError { line: reader.line, kind: :duplicate_column }
  }

  if columns.first_where(column => not reader.names.has(column)) is some(missing) {
    fail BadInput { message: "the header has no column \"{missing}\"" }
  }
}
