// Runs the real main on a simulated machine. The tests in command/ do so too, by these helpers,
// with a file for each subject.
import server/scenarios { CommandResult, run_command }

pub const outlines: [u8] = embed "../example/outlines.csv"
pub const positions: [u8] = embed "../example/positions.csv"
pub const header = "first,second,kind,start,end,contact_at,ttc,ttc_at,pet,pet_at,leader\n"

pub fn with_tool(scene: fn()) {
  scenarios.run(main, autostart: false, files: [("outlines", outlines), ("run", positions)], scene)
}

pub fn printed(rows: [Str]) -> CommandResult {
  CommandResult { stdout: header + rows.map(row => "{row}\n").join("") }
}

pub fn refused(exit_code: u8, message: Str) -> CommandResult {
  CommandResult { exit_code, stderr: "near-misses: {message}\n" }
}

// A vehicle's corners and samples, as rows with spaces between them and without its name.
pub data Listed { name: Str, corners: Str, samples: Str }

// Each of these outlines has a stride of 400.
pub const along_x = "-2000,-900 2000,-900 2000,900 -2000,900"
pub const along_y = "-900,-2000 -900,2000 900,2000 900,-2000"
pub const diagonal = "2000,800 800,2000 -2000,-800 -800,-2000"

pub fn listed(name: Str, corners: Str, samples: Str) -> Listed { Listed { name, corners, samples } }

// Writes both files, and runs the command on them. `columns` are those that follow
// vehicle,time,x,y.
pub fn run_on(vehicles: [Listed], options: Str = "", columns: [Str] = []) -> CommandResult {
  var corners = "vehicle,x,y\n", samples = "vehicle,time,x,y"
  for column in columns { samples.add(",{column}") }
  samples.add("\n")
  for vehicle in vehicles {
    for row in vehicle.corners.words() { corners.add("{vehicle.name},{row}\n") }
    for row in vehicle.samples.words() { samples.add("{vehicle.name},{row}\n") }
  }

  scenarios.write_file("corners", corners)
  run_command("corners {options}", input: samples)
}

pub const facings: [Str] = ["facing_x", "facing_y"]

test "the example has a crash and a near miss of each kind" with scenarios {
  with_tool(() => {
    expect run_command("outlines run") == printed([
      "bike,van,crossing,1660,3580,3160,0,3160,0,3160,",
      "bike,car,crossing,1846.667,3153.334,,,,686.667,2153.334,car",
      "car,van,following,2300,6000,,,,766.667,3233.334,car",
      "car,truck,oncoming,4860,6000,,1360,5000,,,",
    ])
  })
}

test "the options set the limits, and ask for fractions" with scenarios {
  with_tool(() => {
    expect run_command("outlines run --ttc 0 --pet 700 --exact") == printed([
      "bike,car,crossing,2140,8560/3,,,,2060/3,6460/3,car",
      "bike,van,crossing,2820,3580,3160,0,3160,0,3160,",
    ])
  })
}
