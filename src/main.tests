// These tests run the real main on a simulated machine.
import random
import server/scenarios { CommandResult, run_command, start_command }
import ./model
import ./traffic

const outlines: [u8] = embed "../example/outlines.csv"
const positions: [u8] = embed "../example/positions.csv"
const header = "first,second,kind,start,end,contact_at,ttc,ttc_at,pet,pet_at,leader\n"

fn with_tool(scene: fn()) {
  scenarios.run(main, autostart: false, files: [("outlines", outlines), ("run", positions)], scene)
}

fn printed(rows: [Str]) -> CommandResult {
  CommandResult { stdout: header + rows.map(row => "{row}\n").join("") }
}

fn refused(exit_code: u8, message: Str) -> CommandResult {
  CommandResult { exit_code, stderr: "near-misses: {message}\n" }
}

test "the example has a crash and a near miss of each kind" with scenarios {
  with_tool(() => {
    expect run_command("outlines run") == printed([
      "bike,van,crossing,1660,3580,3160,0,3160,0,3160,",
      "bike,car,crossing,1846.667,3153.334,,,,686.667,2153.334,car",
      "car,van,following,2300,6000,,,,766.667,3233.334,car",
      "car,truck,oncoming,4860,6000,,1360,5000,,,",
    ])
  })
}

test "the options set the limits, and ask for fractions" with scenarios {
  with_tool(() => {
    expect run_command("outlines run --ttc 0 --pet 700 --exact") == printed([
      "bike,car,crossing,2140,8560/3,,,,2060/3,6460/3,car",
      "bike,van,crossing,2820,3580,3160,0,3160,0,3160,",
    ])
  })
}

test "the order of the rows changes nothing" with scenarios {
  with_tool(() => {
    lines = positions.utf8_lossy().lines().map(line => Text(line))
    backwards = ([lines[0]] + lines[1..].reversed()).join("\n")
    expect run_command("outlines", input: backwards) == run_command("outlines run")
  })
}

test "a name is quoted when it has to be, and the second vehicle can lead" with scenarios {
  with_tool(() => {
    scenarios.write_file(
      "pair",
      "vehicle,x,y\na,0,0\na,1,0\na,0,1\n\"b,2\",0,0\n\"b,2\",1,0\n\"b,2\",0,1",
    )
    expect run_command("pair", input: "vehicle,time,x,y\na,5,0,0\n\"b,2\",-2,0,0")
      == printed([`a,"b,2",following,-2,5,,,,7,-2,"b,2"`])
  })
}

test "a pair's row has the narrowest margins of all its incidents" with scenarios {
  with_tool(() => {
    // The van and the car take turns on one spot, and later the bike stands under the truck.
    run = """
      vehicle,time,x,y
      van,0,0,0
      van,10,0,0
      van,11,0,9000
      van,99,0,9000
      van,100,0,0
      car,15,0,0
      car,16,0,-9000
      car,96,0,-9000
      car,97,0,0
      car,98,0,-9000
      truck,200,0,0
      bike,200,0,0
      """

    expect run_command("outlines --pairs --exact --ttc 0 --pet 10", input: run).stdout.lines() == [
      "first,second,incidents,contact_at,ttc,ttc_at,pet,pet_at,leader",
      "bike,truck,1,200,0,200,0,200,",
      "car,van,2,,,,251/90,97,car",
    ]
  })
}

// A CSV file of these rows, with the rows and the columns in any order, and one row repeated.
fn jumbled(edit rng: random.Rng, names: [Str], take rows: List<List<Text>>) -> Text {
  rows.push(rows[rng.below(rows.size)])
  rng.shuffle(edit rows)
  rows.insert(0, names.map(name => Text(name)))
  var columns = List.filled_by(names.size, at => at)
  rng.shuffle(edit columns)
  rows.map(row => columns.map(at => row[at]).join(",") + "\n").join("")
}

// The last two are its facing, or blank.
fn sample_cells(car: model.Car, at: Size) -> List<Text> {
  (time, x, y) = car.rows[at]
  (east, north) = car.facings.get(at).map(facing => ("{facing.0}", "{facing.1}")) else ("", "")
  [car.name, "{time}", "{x}", "{y}", east, north]
}

test "both reports match the model, from the files to the output" (
  seed: u64,
  is_exact: Bool,
  is_turning: Bool,
) with scenarios {
  set_time_limit(120s)
  var rng = random.new(seed)
  var cars = traffic.procession(edit rng)
  (ttc, pet) = (rng.below(7), rng.below(7))
  var columns: List<Str> = ["vehicle", "time", "x", "y"]
  var command = "corners --ttc {ttc} --pet {pet}"
  if is_exact { command.add(" --exact") }
  if is_turning {
    traffic.give_facings(edit rng, edit cars)
    columns.append(["facing_x", "facing_y"])
    command.add(" --turn")
  }

  corners =
    cars.flat_map(car => car.corners.map(((x, y)) => List<Text>() + [car.name, "{x}", "{y}"]))
  samples = cars.flat_map(car => List.filled_by(car.rows.size, at => sample_cells(car, at)))
  (each_incident, each_pair) = model.reports(cars, ttc, pet, is_exact)

  // Many slides have just such a speed, so there are ties.
  speed = 500 * rng.below(13)
  (fast_incidents, fast_pairs) = model.reports(cars, ttc, pet, is_exact, min_speed: speed)
  cases: List<(Text, Text)> = [
    ("", each_incident),
    (" --pairs", each_pair),
    (" --min-speed {speed}", fast_incidents),
    (" --min-speed {speed} --pairs", fast_pairs),
  ]

  with_tool(() => {
    for (option, expected) in cases {
      scenarios.write_file("corners", jumbled(edit rng, ["vehicle", "x", "y"], corners))
      run = jumbled(edit rng, columns, samples)
      expect run_command(command + option, input: run) == CommandResult { stdout: expected }
    }
  })
}

// A vehicle's corners and samples, as rows with spaces between them and without its name.
data Listed { name: Str, corners: Str, samples: Str }

// Each of these outlines has a stride of 400.
const along_x = "-2000,-900 2000,-900 2000,900 -2000,900"
const along_y = "-900,-2000 -900,2000 900,2000 900,-2000"
const diagonal = "2000,800 800,2000 -2000,-800 -800,-2000"

fn listed(name: Str, corners: Str, samples: Str) -> Listed { Listed { name, corners, samples } }

fn late_braker() -> Listed {
  listed("ego", along_x, "0,-30000,0 2000,-10000,0 3000,-6000,0 5000,-6000,0")
}

// Writes both files, and runs the command on them. `columns` are those that follow
// vehicle,time,x,y.
fn run_on(vehicles: [Listed], options: Str = "", columns: [Str] = []) -> CommandResult {
  var corners = "vehicle,x,y\n", samples = "vehicle,time,x,y"
  for column in columns { samples.add(",{column}") }
  samples.add("\n")
  for vehicle in vehicles {
    for row in vehicle.corners.words() { corners.add("{vehicle.name},{row}\n") }
    for row in vehicle.samples.words() { samples.add("{vehicle.name},{row}\n") }
  }

  scenarios.write_file("corners", corners)
  run_command("corners {options}", input: samples)
}

const facings: [Str] = ["facing_x", "facing_y"]

test "a car that stops with a last step of 1 mm is still followed" with scenarios {
  with_tool(() => {
    ego = listed(
      "ego",
      diagonal,
      "0,-20000,-20000 3000,7000,7000 4000,10000,10000 6000,10000,10000",
    )
    lead =
      listed("lead", diagonal, "0,10000,10000 2000,14000,14000 2020,14001,14000 6000,14001,14000")
    expect run_on([ego, lead]) == printed(["ego,lead,following,2000,4400.167,,400.167,4000,,,"])
  })
}

test "a car that settles back by 1 mm isn't oncoming" with scenarios {
  with_tool(() => {
    lead = listed("lead", along_x, "0,-3000,0 1000,0,0 1020,-1,0 5000,-1,0")
    expect run_on([late_braker(), lead])
      == printed(["ego,lead,following,1099.9,3499.75,,499.75,3000,,,"])
  })
}

test "a van that stops across the road is crossing, though it settles along it" with scenarios {
  with_tool(() => {
    van = listed("van", along_y, "0,-1000,-5000 1000,-1000,0 1020,-999,0 5000,-999,0")
    expect run_on([late_braker(), van])
      == printed(["ego,van,crossing,1110.1,3525.25,,525.25,3000,,,"])
  })
}

test "a car that backs up by just a stride is oncoming" with scenarios {
  with_tool(() => {
    lead = listed("lead", along_x, "0,-3000,0 1000,0,0 1500,-400,0 5000,-400,0")
    expect run_on([late_braker(), lead]) == printed(["ego,lead,oncoming,1000,3400,,400,3000,,,"])
  })
}

test "a car that backs up by less than a stride is still followed" with scenarios {
  with_tool(() => {
    lead = listed("lead", along_x, "0,-3000,0 1000,0,0 1500,-399,0 5000,-399,0")
    expect run_on([late_braker(), lead])
      == printed(["ego,lead,following,1000,3400.25,,400.25,3000,,,"])
  })
}

test "a van that hasn't gone a stride yet heads the way that it will" with scenarios {
  with_tool(() => {
    van = listed("van", along_y, "0,-1000,0 1000,-1002,0 4000,-1002,0 5000,-1002,3000")
    expect run_on([late_braker(), van])
      == printed(["ego,van,crossing,1109.8,3524.5,,524.5,3000,,,"])
  })
}

test "a parked car that only wavers has no heading" with scenarios {
  with_tool(() => {
    parked = listed("parked", along_x, "0,0,0 1000,0,2 2000,0,-1 5000,0,1")
    expect run_on([late_braker(), parked])
      == printed(["ego,parked,following,1100,3500,,500,3000,,,"])
  })
}

test "a delay counts from any moment on the ground, and not just from leaving it" with scenarios {
  with_tool(() => {
    // The ego touches the parked car at 5000 and at 6900.
    ego = listed("ego", along_x, "0,-4500,0 5000,-4000,0 5950,-4500,0 6900,-4000,0 9000,-4500,0")
    parked = listed("parked", along_x, "0,0,0 9000,0,0")
    expect run_on([ego, parked], "--ttc 0 --pet 950")
      == printed(["ego,parked,following,4050,7850,5000,0,5000,0,5000,"])
    expect run_on([ego, parked], "--ttc 0 --pet 949") == printed([
      "ego,parked,following,4051,5949,5000,0,5000,0,5000,",
      "ego,parked,following,5951,7849,6900,0,6900,0,6900,",
    ])
  })
}

test "a car that rounds a corner passes a waiting one, but only with --turn" with scenarios {
  with_tool(() => {
    run = [
      listed("ego", along_x, "0,-8500,0,1,0 1000,1500,0,0,1 3000,1500,20000,0,1"),
      listed("lead", along_x, "0,1500,27000,0,1 3000,1500,27000,0,1"),
      listed("waiting", along_x, "0,-1500,12000,0,-1 3000,-1500,12000,0,-1"),
    ]

    expect run_on(run, "--turn", columns: facings)
      == printed(["ego,lead,following,1800,3000,,300,3000,,,"])
    expect run_on(run, columns: facings) == printed([
      "ego,waiting,following,1000,3000,2020,0,2020,0,2020,",
      "ego,lead,following,2020,3000,,520,3000,,,",
    ])
  })
}

test "a facing is the heading of a parked or reversing car, and a walker needs none"
    with scenarios {
  with_tool(() => {
    run = [
      listed("ego", along_x, "0,-20000,0,1,0 2000,0,0,1,0"),
      listed("parked", along_x, "0,0,0,0,1 2000,0,0,0,1"),
      listed("reversing", along_x, "0,7000,50000,1,0 2000,5000,50000,1,0"),
      listed("behind", along_x, "0,0,50000,1,0 2000,0,50000,1,0"),
      listed("taxi", along_x, "0,-20000,90000,1,0 1500,-5000,90000,1,0"),
      listed("walker", "-250,-250 250,-250 250,250 -250,250", "0,0,88000,, 1500,0,89500,,"),
    ]

    expect run_on(run, "--turn --pet 0", columns: facings) == printed([
      "ego,parked,crossing,210,2000,1710,0,1710,0,1710,",
      "taxi,walker,crossing,275,1500,,275,1500,,,",
      "behind,reversing,following,1500,2000,,1000,2000,,,",
    ])
  })
}

test "a van that turns into its neighbor at its last sample makes contact" with scenarios {
  with_tool(() => {
    neighbor = listed("neighbor", along_x, "0,0,2500,1,0 2000,0,2500,1,0")
    van = listed("van", along_x, "0,0,0,1,0 1000,0,0,0,1")
    expect run_on([neighbor, van], "--turn --pet 200", columns: facings)
      == printed(["neighbor,van,crossing,800,1200,1000,0,1000,0,1000,"])
  })
}

test "turned corners are rounded, whatever the facing's length" with scenarios {
  with_tool(() => {
    askew = listed("askew", along_x, "0,0,0,1,1 1000,0,0,7,7 1000,0,0,1,1")
    ego = listed("ego", along_x, "0,-20000,0,1,0 500,-14000,0,1000,20 1000,-8000,0,1000,20")
    expect run_on([askew, ego], "--turn --exact", columns: facings)
      == printed(["askew,ego,crossing,0,1000,,8193/25,1000,,,"])
  })
}

test "a truck that swings out of the way leaves that ground as it turns" with scenarios {
  with_tool(() => {
    car = listed("car", along_x, "0,20000,5000,-1,0 3000,-10000,5000,-1,0")
    long = "-1000,-1200 7000,-1200 7000,1200 -1000,1200"
    truck = listed("truck", long, "0,0,0,0,1 1000,0,0,1,0 3000,0,0,1,0")
    expect run_on([car, truck], "--turn --pairs", columns: facings).stdout.lines() == [
      "first,second,incidents,contact_at,ttc,ttc_at,pet,pet_at,leader",
      "car,truck,1,,680,1000,680,1000,truck",
    ]
  })
}

test "a vehicle whose facings don't make sense is named" with scenarios {
  with_tool(() => {
    ego = listed("ego", along_x, "0,0,0,1,0 1000,9000,0,1,0")
    (samples, problem) = each(
      ("0,0,5000,1,0 1000,9000,5000,,", "some facing cells that are blank and some that aren't"),
      ("0,0,5000,1,0 1000,9000,5000,1,0 1000,9000,5000,-1,0", "two facings at time 1000"),
    )

    expect run_on([ego, listed("taxi", along_x, samples)], "--turn", columns: facings)
      == refused(1, "standard input: \"taxi\" has {problem}")
  })
}

test "--min-speed leaves out a car that creeps up on a queue, and not one that brakes hard"
    with scenarios {
  with_tool(() => {
    run = [
      listed("creeper", along_x, "0,-8500,0 4000,-4500,0 6000,-4500,0"),
      listed("queued", along_x, "0,0,0 6000,0,0"),
      listed("ego", along_x, "0,-44000,20000 3000,-14000,20000 6000,-14000,20000"),
      listed("lead", along_x, "0,0,20000 6000,0,20000"),
    ]

    scare = "ego,lead,following,2500,4000,,1000,3000,,,"
    expect run_on(run, "--min-speed 2000") == printed([scare])
    expect run_on(run, "--min-speed 0")
      == printed([scare, "creeper,queued,following,3000,4500,,500,4000,,,"])
  })
}

test "a speed equal to --min-speed isn't slower" with scenarios {
  with_tool(() => {
    ego = listed("ego", along_x, "0,-3000,-6200 5000,0,-2200 7000,0,-2200")
    parked = listed("parked", along_x, "0,0,0 7000,0,0")
    expect run_on([ego, parked], "--min-speed 1000")
      == printed(["ego,parked,following,4000,5500,,500,5000,,,"])
    expect run_on([ego, parked], "--min-speed 1001") == printed([])
  })
}

test "speed before or after an incident doesn't count" with scenarios {
  with_tool(() => {
    ego = listed(
      "ego",
      along_x,
      "0,-7400,-50000,1,0 5000,-7400,0,1,0 9000,-3400,0,1,0 12000,-3400,0,1,0 13000,-13400,0,1,0",
    )
    parked = listed("parked", along_x, "0,0,0,0,1 13000,0,0,0,1")
    expect run_on([ego, parked], "--min-speed 2000 --turn", columns: facings) == printed([])
  })
}

test "an incident that slows to a crawl is listed whole" with scenarios {
  with_tool(() => {
    van = listed(
      "van",
      along_x,
      "0,-25000,0 3000,-10000,0 4000,-7000,0 5000,-5500,0 6300,-4200,0 9000,-4200,0",
    )
    expect run_on([van, listed("parked", along_x, "0,0,0 9000,0,0")], "--min-speed 5000")
      == printed(["parked,van,following,2700,6500,,200,6300,,,"])
  })
}

test "a fast slide counts though it ends as the incident starts" with scenarios {
  with_tool(() => {
    ego = listed("ego", along_x, "0,-5000,-10000 2000,-5000,0 2500,-4500,0 5000,-4500,0")
    expect run_on([ego, listed("parked", along_x, "0,0,0 5000,0,0")], "--min-speed 5000")
      == printed(["ego,parked,following,2000,3000,,500,2500,,,"])
  })
}

test "--pairs sums up just the incidents that --min-speed leaves" with scenarios {
  with_tool(() => {
    run = [
      listed("ego", along_x, "0,-44000,0 3000,-14000,0 6000,-14000,0 15500,-4500,0 18000,-4500,0"),
      listed("lead", along_x, "0,0,0 18000,0,0"),
      listed("next", along_x, "0,8500,0 8000,8500,0 12000,4500,0 18000,4500,0"),
    ]

    expect run_on(run, "--min-speed 2000 --pairs") == CommandResult {
      stdout: "first,second,incidents,contact_at,ttc,ttc_at,pet,pet_at,leader\n"
        + "ego,lead,1,,1000,3000,,,\n",
    }
  })
}

test "contact is listed at any speed" with scenarios {
  with_tool(() => {
    (nudging, parked, incident) = each(
      ("0,-8000,0 4000,-4000,0 6000,-4000,0", "0,0,0 6000,0,0", "2500,6000,4000,0,4000,0,4000,"),
      ("0,0,0 1000,500,0 3000,500,0", "0,4500,0 3000,4500,0", "0,3000,1000,0,1000,0,1000,"),
    )

    run = [listed("ego", along_x, nudging), listed("parked", along_x, parked)]
    expect run_on(run, "--min-speed 2000") == printed(["ego,parked,following,{incident}"])
  })
}

test "at a vehicle's first sample, the other's earlier course doesn't count" with scenarios {
  with_tool(() => {
    stopping = listed("a", along_x, "0,0,0 1000,10000,0 2000,10000,0")
    expect run_on([stopping, listed("b", along_x, "1000,14500,0 2000,14500,0")]) == printed([])
    expect run_on([stopping, listed("b", along_x, "999,14500,0 2000,14500,0")])
      == printed(["a,b,following,999,1050,,50,1000,,,"])
  })
}

test "a parked car with no facing heads the way that a crash throws it" with scenarios {
  with_tool(() => {
    run = [
      listed("a", along_x, "0,0,0,1,0 1000,0,0,1,0 2000,1000,700,1,0"),
      listed("b", along_x, "0,-14000,0,1,0 1000,-4000,0,1,0 2000,-3500,0,1,0"),
    ]

    expect run_on(run, columns: facings).stdout.contains("a,b,crossing,")
    expect run_on(run, "--turn", columns: facings).stdout.contains("a,b,following,")
  })
}

// A sample for each step from 0 to 20.
fn twenty_steps(sample: fn(Int) -> Text) -> Text {
  List.filled_by(21, step => sample(step)).join(" ")
}

test "one swing is found among facings that flip on a diagonal" with scenarios {
  with_tool(() => {
    flip = ["-1,-1", "1,1"]
    a = twenty_steps(step => "{10 * step},0,0,{if step == 13 { "-1,1" } else { flip[step % 2] }}")
    b = twenty_steps(step => "{10 * step},-2000,2000,{flip[step % 2]}")
    expect run_on(
      [listed("a", along_x, a), listed("b", along_x, b)],
      "--turn --pet 20",
      columns: facings,
    ) == printed(["a,b,crossing,110,160,130,0,130,0,130,"])
  })
}

test "one touch is found among wavers on a diagonal" with scenarios {
  with_tool(() => {
    a = twenty_steps(step => "{step},{step % 2},{step % 2},1,1")
    b = twenty_steps(step => {
      if step == 13 {
        "13,-1272,1274,1,1"
      } else {
        "{step},{step % 2 - 1274},{step % 2 + 1274},1,1"
      }
    })

    expect run_on(
      [listed("a", along_x, a), listed("b", along_x, b)],
      "--turn --pet 2",
      columns: facings,
    ) == printed(["a,b,following,11,15,13,0,13,0,13,"])
  })
}

test "a column may be repeated unless it's read" with scenarios {
  with_tool(() => {
    lanes = [listed("a", along_x, "0,0,0,1,1"), listed("b", along_x, "0,3000,0,1,2")]
    expect run_on(lanes, columns: ["lane", "lane"]) == printed(["a,b,following,0,0,0,0,0,0,0,"])

    twice = refused(1, "standard input: two columns have the same name, on line 1")
    expect run_on(lanes, columns: ["lane", "x"]) == twice

    repeated: [Str] = ["facing_x", "facing_y", "facing_x"]
    run = [
      listed("a", along_x, "0,0,0,1,0,1 1000,10000,0,1,0,1"),
      listed("b", along_x, "0,14500,0,1,0,1 1000,14500,0,1,0,1"),
    ]

    expect run_on(run, columns: repeated) == printed(["a,b,following,0,1000,,50,1000,,,"])
    expect run_on(run, "--turn", columns: repeated) == twice
  })
}

test "a speed that's negative or isn't whole is a wrong option" with scenarios {
  with_tool(() => {
    expect run_command("outlines run --min-speed -1")
      == refused(2, "--min-speed: can't be negative (see --help)")
    expect run_command("outlines run --min-speed 1.5")
      == refused(2, "--min-speed has to be an integer (see --help)")
  })
}

test "a run with no samples has no incidents" with scenarios {
  with_tool(() => {
    expect run_command("outlines", input: "vehicle,time,x,y\n") == printed([])
  })
}

test "each mistake has its message and exit code" with scenarios {
  with_tool(() => {
    expect run_command("outlines", input: "vehicle,time,x,y\nbus,0,0,0")
      == refused(1, `standard input: "bus" has no outline`)
    expect run_command("outlines outlines")
      == refused(1, `outlines: the header has no column "time"`)
    expect run_command("outlines gone") == refused(2, "gone: no such file or folder")
    expect run_command("outlines run --pet -1")
      == refused(2, "--pet: can't be negative (see --help)")
  })
}

test "a reader that goes away ends the tool with 141" with scenarios {
  with_tool(() => {
    process = start_command("outlines run")
    process.close_output()
    expect process.wait_for_exit(1m) == 141
  })
}

// Changes one byte, or cuts the file off there.
fn damaged(file: [u8], position: u16, new_byte: u8?) -> List<u8> {
  var bytes = copy file
  at = Int(position) % bytes.size
  if new_byte is some(byte) { bytes[at] = byte } else { bytes.truncate(at) }
  bytes
}

test "damaged input is measured or refused, and never panics" (
  in_outlines: Bool,
  position: u16,
  new_byte: u8?,
) {
  outline_file = if in_outlines { damaged(outlines, position, new_byte) } else { copy outlines }
  position_file = if in_outlines { copy positions } else { damaged(positions, position, new_byte) }
  vehicles = input.vehicles(position_file, input.outlines(outline_file)) catch problem {
    expect not problem.message.is_empty()
    return
  }

  found = survey.incidents(vehicles, Limits { collision: 1500, delay: 1000 })
  expect report.incidents(found, :decimals).starts_with(header)
}
