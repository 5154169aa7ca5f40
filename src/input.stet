// Reads the two CSV files that describe a run. Columns are found by name, and others are ignored.
import csv
import system
import ./facing { Facing }
import ./outline { Outline }
import ./survey { have_own_names }
import ./track { Sample, Track }
import ./vector { Point }
import ./vehicle { Vehicle }

pub data BadInput { message: Text }

type Name = Text where not it.is_empty(), "can't be blank"

data CornerRow is csv.Csv { vehicle: Name, x: Int, y: Int }
data SampleRow is csv.Csv { vehicle: Name, time: Int, x: Int, y: Int }

data FacingRow is csv.Csv {
  vehicle: Name,
  time: Int,
  x: Int,
  y: Int,
  facing_x: Int?,
  facing_y: Int?,
}

fn each_row<Row: csv.Csv + Owned>(file: [u8], handle: fn(Row)) {
  text = file.utf8() else fail BadInput { message: "the file isn't UTF-8 text" }
  {
    // Only the reader that's given a line at a time lets a name be repeated.
    var reader = csv.named_line_reader_with(csv.Options {
      header_rules: csv.HeaderRules { duplicate_names: :first },
      max_row_bytes: system.no_limit,
    })

    var at: Size = 0
    while reader.names.is_empty() and at < text.size { _ = read_line(edit reader, text, edit at) }
    check_header(reader, csv.column_names<Row>())
    while at < text.size {
      if read_line(edit reader, text, edit at) { handle(reader.decode<Row>()) }
    }
  } catch e {
    fail match e {
      BadInput(problem) => problem
      csv.ParseError(problem) => BadInput { message: problem.text() }
      csv.RecordError(problem) => BadInput { message: problem.text() }
    }
  }
}

// Moves past one line, and returns whether it ends a row of cells.
fn read_line(edit reader: csv.LineReader, file: [u8], edit at: Size) -> Bool {
  end = min(at + file[at..].find_or_end('\n') + 1, file.size)
  var outcome = reader.add_line(file[at..end])
  at = end
  if at == file.size and reader.is_mid_row() { outcome = reader.end() }
  if outcome is :invalid(kind) { fail csv.ParseError { line: reader.error_line(), kind } }
  outcome is :row
}

// Each column that's read has to be there just once.
fn check_header(reader: csv.LineReader, columns: [Text]) {
  if columns.any(column => reader.names.count(name => name == column) > 1) {
    fail csv.ParseError { line: reader.line, kind: :duplicate_column }
  }

  if columns.first_where(column => not reader.names.has(column)) is some(missing) {
    fail BadInput { message: "the header has no column \"{missing}\"" }
  }
}

// Reads a row for each corner of each vehicle's outline.
pub fn outlines(file: [u8]) -> Map<Text, Outline> {
  var corners = Map<Text, List<Point>>()
  each_row<CornerRow>(file, row => {
    corners.get_or_insert(row.vehicle, []).push(Point { x: row.x, y: row.y })
  })

  // Going by name means that the same mistake is reported whatever the order of the rows.
  var by_name = Map<Text, Outline>()
  for name in corners.keys().sorted() {
    by_name[name] = Outline.drawn(corners[name]) catch problem {
      fail BadInput { message: "the outline of \"{name}\" {problem.message}" }
    }
  }

  by_name
}

// One vehicle's rows. Their facing cells are judged together, so that the same mistake is reported
// whatever their order.
data Rows {
  samples: List<Sample> = [],
  has_blank_cell: Bool = false,
  has_filled_cell: Bool = false,
  has_zero_facing: Bool = false,
}

fn Rows.add(edit self, row: FacingRow) {
  var facing: Facing? = none
  if (row.facing_x, row.facing_y) is (some(x), some(y)) {
    facing = Facing.toward(x, y)
    if facing is none { @has_zero_facing = true }
  }

  if row.facing_x is none or row.facing_y is none { @has_blank_cell = true }
  if row.facing_x is not none or row.facing_y is not none { @has_filled_cell = true }
  @samples.push(Sample { time: row.time, place: Point { x: row.x, y: row.y }, facing })
}

fn rows_by_vehicle(file: [u8], has_facings: Bool) -> Map<Text, Rows> {
  var rows = Map<Text, Rows>()
  if has_facings {
    each_row<FacingRow>(file, row => rows.get_or_insert(row.vehicle, Rows {}).add(row))
  } else {
    each_row<SampleRow>(file, row => {
      sample = Sample { time: row.time, place: Point { x: row.x, y: row.y } }
      rows.get_or_insert(row.vehicle, Rows {}).samples.push(sample)
    })
  }

  rows
}

// Reads a row for each sample, and returns the vehicles that have any.
pub fn vehicles(
  file: [u8],
  shapes: Map<Text, Outline>,
  has_facings: Bool = false,
) -> List<Vehicle> {
  claim if succeeds { have_own_names(result) }

  var rows = rows_by_vehicle(file, has_facings), found = List<Vehicle>()
  names = rows.keys().sorted()
  for at, name in names {
    invariant found.size == at and every done, listed in found { listed.name == names[done] }

    shape = shapes.get(name) else fail BadInput { message: "\"{name}\" has no outline" }
    found.push(checked(name, shape, rows.swap_remove(name) else panic("the name is a key")))
  }

  found
}

fn checked(name: Text, shape: Outline, take rows: Rows) -> Vehicle {
  claim if succeeds { result.name == name }

  if rows.has_zero_facing { fail BadInput { message: "\"{name}\" has a facing of 0,0" } }
  if rows.has_blank_cell and rows.has_filled_cell {
    fail BadInput {
      message: "\"{name}\" has some facing cells that are blank and some that aren't",
    }
  }

  Vehicle(name, shape, Track(take rows.samples)) catch e {
    message = match e {
      track.TwoPlacesAtOnce(clash) => "\"{name}\" is in two places at time {clash.time}"
      track.TwoFacingsAtOnce(clash) => "\"{name}\" has two facings at time {clash.time}"
      vehicle.BadTurn(turn) =>
        "the outline of \"{name}\" {turn.flaw.message} when it's turned at time {turn.time}"
    }

    fail BadInput { message }
  }
}
