// The whole command against the model, on random runs.
import random
import server/scenarios { CommandResult, run_command }
import ../main { with_tool }
import ../model
import ../traffic

// A CSV file of these rows, with the rows and the columns in any order, and one row repeated.
fn jumbled(edit rng: random.Rng, names: [Str], take rows: List<List<Text>>) -> Text {
  rows.push(rows[rng.below(rows.size)])
  rng.shuffle(edit rows)
  rows.insert(0, names.map(name => Text(name)))
  var columns = List.filled_by(names.size, at => at)
  rng.shuffle(edit columns)
  rows.map(row => columns.map(at => row[at]).join(",") + "\n").join("")
}

// The last two are its facing, or blank.
fn sample_cells(car: model.Car, at: Size) -> List<Text> {
  (time, x, y) = car.rows[at]
  (east, north) = car.facings.get(at).map(facing => ("{facing.0}", "{facing.1}")) else ("", "")
  [car.name, "{time}", "{x}", "{y}", east, north]
}

test "both reports match the model, from the files to the output" (
  seed: u64,
  is_exact: Bool,
  is_turning: Bool,
) with scenarios {
  set_time_limit(120s)
  var rng = random.new(seed)
  var cars = traffic.procession(edit rng)
  (ttc, pet) = (rng.below(7), rng.below(7))
  var columns: List<Str> = ["vehicle", "time", "x", "y"]
  var command = "corners --ttc {ttc} --pet {pet}"
  if is_exact { command.add(" --exact") }
  if is_turning {
    traffic.give_facings(edit rng, edit cars)
    columns.append(["facing_x", "facing_y"])
    command.add(" --turn")
  }

  corners =
    cars.flat_map(car => car.corners.map(((x, y)) => List<Text>() + [car.name, "{x}", "{y}"]))
  samples = cars.flat_map(car => List.filled_by(car.rows.size, at => sample_cells(car, at)))
  (each_incident, each_pair) = model.reports(cars, ttc, pet, is_exact)

  // Many slides have just such a speed, so there are ties.
  speed = 500 * rng.below(13)
  (fast_incidents, fast_pairs) = model.reports(cars, ttc, pet, is_exact, min_speed: speed)
  cases: List<(Text, Text)> = [
    ("", each_incident),
    (" --pairs", each_pair),
    (" --min-speed {speed}", fast_incidents),
    (" --min-speed {speed} --pairs", fast_pairs),
  ]

  with_tool(() => {
    for (option, expected) in cases {
      scenarios.write_file("corners", jumbled(edit rng, ["vehicle", "x", "y"], corners))
      run = jumbled(edit rng, columns, samples)
      expect run_command(command + option, input: run) == CommandResult { stdout: expected }
    }
  })
}
