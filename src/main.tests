// These tests run the real main on a simulated machine.
import server/scenarios { CommandResult, run_command, start_command }

const outlines: [u8] = embed "../example/outlines.csv"
const positions: [u8] = embed "../example/positions.csv"
const header = "first,second,kind,start,end,contact_at,ttc,ttc_at,pet,pet_at,leader\n"

fn with_tool(scene: fn()) {
  scenarios.run(main, autostart: false, files: [("outlines", outlines), ("run", positions)], scene)
}

fn printed(rows: [Str]) -> CommandResult {
  CommandResult { stdout: header + rows.map(row => "{row}\n").join("") }
}

fn refused(exit_code: u8, message: Str) -> CommandResult {
  CommandResult { exit_code, stderr: "near-misses: {message}\n" }
}

test "the example has a crash and a near miss of each kind" with scenarios {
  with_tool(() => {
    expect run_command("outlines run") == printed([
      "bike,van,crossing,1660,3580,3160,0,3160,0,3160,",
      "bike,car,crossing,1846.667,3153.334,,,,686.667,2153.334,car",
      "car,van,following,2300,6000,,,,766.667,3233.334,car",
      "car,truck,oncoming,4860,6000,,1360,5000,,,",
    ])
  })
}

test "the options set the limits, and ask for fractions" with scenarios {
  with_tool(() => {
    expect run_command("outlines run --ttc 0 --pet 700 --exact") == printed([
      "bike,car,crossing,2140,8560/3,,,,2060/3,6460/3,car",
      "bike,van,crossing,2820,3580,3160,0,3160,0,3160,",
    ])
  })
}

test "the order of the rows changes nothing" with scenarios {
  with_tool(() => {
    lines = positions.utf8_lossy().lines().map(line => Text(line))
    backwards = ([lines[0]] + lines[1..].reversed()).join("\n")
    expect run_command("outlines", input: backwards) == run_command("outlines run")
  })
}

test "a name is quoted when it has to be, and the second vehicle can lead" with scenarios {
  with_tool(() => {
    scenarios.write_file(
      "pair",
      "vehicle,x,y\na,0,0\na,1,0\na,0,1\n\"b,2\",0,0\n\"b,2\",1,0\n\"b,2\",0,1",
    )
    expect run_command("pair", input: "vehicle,time,x,y\na,5,0,0\n\"b,2\",-2,0,0")
      == printed([`a,"b,2",following,-2,5,,,,7,-2,"b,2"`])
  })
}

test "a pair's row has the narrowest margins of all its incidents" with scenarios {
  with_tool(() => {
    // The van and the car take turns on one spot, and later the bike stands under the truck.
    run = """
      vehicle,time,x,y
      van,0,0,0
      van,10,0,0
      van,11,0,9000
      van,99,0,9000
      van,100,0,0
      car,15,0,0
      car,16,0,-9000
      car,96,0,-9000
      car,97,0,0
      car,98,0,-9000
      truck,200,0,0
      bike,200,0,0
      """

    expect run_command("outlines --pairs --exact --ttc 0 --pet 10", input: run).stdout.lines() == [
      "first,second,incidents,contact_at,ttc,ttc_at,pet,pet_at,leader",
      "bike,truck,1,200,0,200,0,200,",
      "car,van,2,,,,251/90,97,car",
    ]
  })
}

test "a run with no samples has no incidents" with scenarios {
  with_tool(() => {
    expect run_command("outlines", input: "vehicle,time,x,y\n") == printed([])
  })
}

test "each mistake has its message and exit code" with scenarios {
  with_tool(() => {
    expect run_command("outlines", input: "vehicle,time,x,y\nbus,0,0,0")
      == refused(1, `standard input: "bus" has no outline`)
    expect run_command("outlines outlines")
      == refused(1, `outlines: the header has no column "time"`)
    expect run_command("outlines gone") == refused(2, "gone: no such file or folder")
    expect run_command("outlines run --pet -1")
      == refused(2, "--pet: can't be negative (see --help)")
  })
}

test "a reader that goes away ends the tool with 141" with scenarios {
  with_tool(() => {
    process = start_command("outlines run")
    process.close_output()
    expect process.wait_for_exit(1m) == 141
  })
}

// Changes one byte, or cuts the file off there.
fn damaged(file: [u8], position: u16, new_byte: u8?) -> List<u8> {
  var bytes = copy file
  at = Int(position) % bytes.size
  if new_byte is some(byte) { bytes[at] = byte } else { bytes.truncate(at) }
  bytes
}

test "damaged input is measured or refused, and never panics" (
  in_outlines: Bool,
  position: u16,
  new_byte: u8?,
) {
  outline_file = if in_outlines { damaged(outlines, position, new_byte) } else { copy outlines }
  position_file = if in_outlines { copy positions } else { damaged(positions, position, new_byte) }
  vehicles = input.vehicles(position_file, input.outlines(outline_file)) catch problem {
    expect not problem.message.is_empty()
    return
  }

  found = survey.incidents(vehicles, Limits { collision: 1500, delay: 1000 })
  expect report.incidents(found, :decimals).starts_with(header)
}
