// Makes outlines and vehicles from the rows of the two files, and refuses any that make no sense.
import csv
import ./csv_file { BadInput, each_row }
import ./facing { Facing }
import ./outline { Outline }
import ./survey { have_own_names }
import ./track { Sample, Track }
import ./vector { Point }
import ./vehicle { Vehicle }

type Name = Text where not it.is_empty(), "can't be blank"

data CornerRow is csv.Csv { vehicle: Name, x: Int, y: Int }
data SampleRow is csv.Csv { vehicle: Name, time: Int, x: Int, y: Int }

data FacingRow is csv.Csv {
  vehicle: Name,
  time: Int,
  x: Int,
  y: Int,
  facing_x: Int?,
  facing_y: Int?,
}

// Reads a row for each corner of each vehicle's outline.
pub fn outlines(file: [u8]) -> Map<Text, Outline> {
  var corners = Map<Text, List<Point>>()
  each_row<CornerRow>(file, row => {
    corners.get_or_insert(row.vehicle, []).push(Point { x: row.x, y: row.y })
  })

  // Going by name means that the same mistake is reported whatever the order of the rows.
  var by_name = Map<Text, Outline>()
  for name in corners.keys().sorted() {
    by_name[name] = Outline.drawn(corners[name]) catch problem {
      fail BadInput { message: "the outline of \"{name}\" {problem.message}" }
    }
  }

  by_name
}

// One vehicle's rows. Their facing cells are judged together, so that the same mistake is reported
// whatever their order.
data Rows {
  samples: List<Sample> = [],
  has_blank_cell: Bool = false,
  has_filled_cell: Bool = false,
  has_zero_facing: Bool = false,
}

fn Rows.add(edit self, time: Int, place: Point, facing_x: Int? = none, facing_y: Int? = none) {
  var facing: Facing? = none
  if facing_x is some(x) and facing_y is some(y) {
    facing = Facing.toward(x, y)
    if facing is none { @has_zero_facing = true }
  }

  if facing_x is none or facing_y is none { @has_blank_cell = true }
  if facing_x is not none or facing_y is not none { @has_filled_cell = true }
  @samples.push(Sample { time, place, facing })
}

fn rows_by_vehicle(file: [u8], reads_facings: Bool) -> Map<Text, Rows> {
  var rows = Map<Text, Rows>()
  if reads_facings {
    each_row<FacingRow>(file, row => {
      edit theirs = rows.get_or_insert(row.vehicle, Rows {})
      theirs.add(row.time, Point { x: row.x, y: row.y }, row.facing_x, row.facing_y)
    })
  } else {
    each_row<SampleRow>(file, row => {
      rows.get_or_insert(row.vehicle, Rows {}).add(row.time, Point { x: row.x, y: row.y })
    })
  }

  rows
}

// Reads a row for each sample, and returns the vehicles that have any. Unless it's told to read the
// facing columns, it takes them to be blank.
pub fn vehicles(
  file: [u8],
  shapes: Map<Text, Outline>,
  reads_facings: Bool = false,
) -> List<Vehicle> {
  claim if succeeds { have_own_names(result) }

  var rows = rows_by_vehicle(file, reads_facings), found = List<Vehicle>()
  names = rows.keys().sorted()
  for at, name in names {
    invariant found.size == at and every done, listed in found { listed.name == names[done] }

    shape = shapes.get(name) else fail BadInput { message: "\"{name}\" has no outline" }
    found.push(
      vehicle_from_rows(name, shape, rows.swap_remove(name) else panic("the name is a key"))
    )
  }

  found
}

// Refuses facing cells that make no sense, samples that clash, and an outline that a turn spoils.
fn vehicle_from_rows(name: Text, shape: Outline, take rows: Rows) -> Vehicle {
  claim if succeeds { result.name == name }

  if rows.has_zero_facing { fail BadInput { message: "\"{name}\" has a facing of 0,0" } }
  if rows.has_blank_cell and rows.has_filled_cell {
    fail BadInput {
      message: "\"{name}\" has some facing cells that are blank and some that aren't",
    }
  }

  Vehicle(name, shape, Track(take rows.samples)) catch e {
    message = match e {
      track.TwoPlacesAtOnce(clash) => "\"{name}\" is in two places at time {clash.time}"
      track.TwoFacingsAtOnce(clash) => "\"{name}\" has two facings at time {clash.time}"
      vehicle.BadTurn(turn) =>
        "the outline of \"{name}\" {turn.flaw.message} when it's turned at time {turn.time}"
    }

    fail BadInput { message }
  }
}
