// Reads the two CSV files that describe a run. Columns are found by name, and others are ignored.
import csv
import ./outline { Outline }
import ./survey { have_own_names }
import ./track { Sample, Track }
import ./vector { Point }
import ./vehicle { Vehicle }

pub data BadInput { message: Text }

type Name = Text where not it.is_empty(), "can't be blank"

data CornerRow is csv.Csv { vehicle: Name, x: Int, y: Int }
data SampleRow is csv.Csv { vehicle: Name, time: Int, x: Int, y: Int }

fn each_row<Row: csv.Csv + Owned>(file: [u8], handle: fn(Row)) {
  text = file.utf8() else fail BadInput { message: "the file isn't UTF-8 text" }
  {
    var reader = csv.named_reader(text, ',')
    for column in csv.column_names<Row>() {
      if not reader.names.has(column) {
        fail BadInput { message: "the header has no column \"{column}\"" }
      }
    }

    while reader.next() { handle(reader.decode<Row>()) }
  } catch e {
    fail match e {
      BadInput(problem) => problem
      csv.ParseError(problem) => BadInput { message: problem.text() }
      csv.RecordError(problem) => BadInput { message: problem.text() }
    }
  }
}

// Reads a row for each corner of each vehicle's outline.
pub fn outlines(file: [u8]) -> Map<Text, Outline> {
  var corners = Map<Text, List<Point>>()
  each_row<CornerRow>(file, row => {
    corners.get_or_insert(row.vehicle, []).push(Point { x: row.x, y: row.y })
  })

  // Going by name means that the same mistake is reported whatever the order of the rows.
  var by_name = Map<Text, Outline>()
  for name in corners.keys().sorted() {
    by_name[name] = Outline(corners[name]) catch problem {
      fail BadInput { message: "the outline of \"{name}\" {problem.message}" }
    }
  }

  by_name
}

// Reads a row for each sample, and returns the vehicles that have any.
pub fn vehicles(file: [u8], shapes: Map<Text, Outline>) -> List<Vehicle> {
  claim if succeeds { have_own_names(result) }

  var samples = Map<Text, List<Sample>>()
  each_row<SampleRow>(file, row => {
    sample = Sample { time: row.time, place: Point { x: row.x, y: row.y } }
    samples.get_or_insert(row.vehicle, []).push(sample)
  })

  var found = List<Vehicle>()
  names = samples.keys().sorted()
  for at, name in names {
    invariant found.size == at and every done, listed in found { listed.name == names[done] }

    shape = shapes.get(name) else fail BadInput { message: "\"{name}\" has no outline" }
    route = Track(samples.swap_remove(name) else panic("the name is a key")) catch clash {
      problem = match clash {
        track.TwoPlacesAtOnce(at_once) => "is in two places at time {at_once.time}"
        track.TwoFacingsAtOnce(at_once) => "has two facings at time {at_once.time}"
      }

      fail BadInput { message: "\"{name}\" {problem}" }
    }

    found.push(Vehicle(name, shape, route) catch turn {
      problem = "{turn.flaw.message} when it's turned at time {turn.time}"
      fail BadInput { message: "the outline of \"{name}\" {problem}" }
    })
  }

  found
}
