// What the command says, and how it exits, when something is wrong.
import server/scenarios { run_command, start_command }
import ../input
import ../main { along_x, facings, header, listed, outlines, positions, refused, run_on, with_tool }
import ../report
import ../survey { Limits }

test "each mistake has its message and exit code" with scenarios {
  with_tool(() => {
    expect run_command("outlines", input: "vehicle,time,x,y\nbus,0,0,0")
      == refused(1, `standard input: "bus" has no outline`)
    expect run_command("outlines outlines")
      == refused(1, `outlines: the header has no column "time"`)
    expect run_command("outlines gone") == refused(2, "gone: no such file or folder")
    expect run_command("outlines run --pet -1")
      == refused(2, "--pet: can't be negative (see --help)")
  })
}

test "a vehicle whose facings don't make sense is named" with scenarios {
  with_tool(() => {
    ego = listed("ego", along_x, "0,0,0,1,0 1000,9000,0,1,0")
    (samples, problem) = each(
      ("0,0,5000,1,0 1000,9000,5000,,", "some facing cells that are blank and some that aren't"),
      ("0,0,5000,1,0 1000,9000,5000,1,0 1000,9000,5000,-1,0", "two facings at time 1000"),
    )

    expect run_on([ego, listed("taxi", along_x, samples)], "--turn", columns: facings)
      == refused(1, "standard input: \"taxi\" has {problem}")
  })
}

test "a speed that's negative or isn't whole is a wrong option" with scenarios {
  with_tool(() => {
    expect run_command("outlines run --min-speed -1")
      == refused(2, "--min-speed: can't be negative (see --help)")
    expect run_command("outlines run --min-speed 1.5")
      == refused(2, "--min-speed has to be an integer (see --help)")
  })
}

test "a reader that goes away ends the tool with 141" with scenarios {
  with_tool(() => {
    process = start_command("outlines run")
    process.close_output()
    expect process.wait_for_exit(1m) == 141
  })
}

test "a dented outline is refused, even if its vehicle has no positions" with scenarios {
  with_tool(() => {
    dented = listed("c", "0,0 4,0 3,2 4,4 0,4", "")
    expect run_on([listed("a", along_x, "0,0,0"), listed("b", along_x, "0,9000,0"), dented])
      == refused(1, `corners: the outline of "c" isn't convex`)
  })
}

test "a vehicle in two places at once is refused" with scenarios {
  with_tool(() => {
    expect run_on([listed("a", along_x, "0,0,0"), listed("b", along_x, "0,9000,0 0,9001,0")])
      == refused(1, `standard input: "b" is in two places at time 0`)
  })
}

// Changes one byte, or cuts the file off there.
fn damaged(file: [u8], position: u16, new_byte: u8?) -> List<u8> {
  var bytes = copy file
  at = Int(position) % bytes.size
  if new_byte is some(byte) { bytes[at] = byte } else { bytes.truncate(at) }
  bytes
}

test "damaged input is measured or refused, and never panics" (
  in_outlines: Bool,
  position: u16,
  new_byte: u8?,
) {
  outline_file = if in_outlines { damaged(outlines, position, new_byte) } else { copy outlines }
  position_file = if in_outlines { copy positions } else { damaged(positions, position, new_byte) }
  vehicles = input.vehicles(position_file, input.outlines(outline_file)) catch problem {
    expect not problem.message.is_empty()
    return
  }

  found = survey.incidents(vehicles, Limits { collision: 1500, delay: 1000 })
  expect report.incidents(found, :decimals).starts_with(header)
}
