// How the files may be laid out.
import server/scenarios { run_command }
import ../main { along_x, listed, positions, printed, refused, run_on, with_tool }

test "the order of the rows changes nothing" with scenarios {
  with_tool(() => {
    lines = positions.utf8_lossy().lines().map(line => Text(line))
    backwards = ([lines[0]] + lines[1..].reversed()).join("\n")
    expect run_command("outlines", input: backwards) == run_command("outlines run")
  })
}

test "a name is quoted when it has to be, and the second vehicle can lead" with scenarios {
  with_tool(() => {
    scenarios.write_file(
      "pair",
      "vehicle,x,y\na,0,0\na,1,0\na,0,1\n\"b,2\",0,0\n\"b,2\",1,0\n\"b,2\",0,1",
    )
    expect run_command("pair", input: "vehicle,time,x,y\na,5,0,0\n\"b,2\",-2,0,0")
      == printed([`a,"b,2",following,-2,5,,,,7,-2,"b,2"`])
  })
}

test "a column may be repeated unless it's read" with scenarios {
  with_tool(() => {
    lanes = [listed("a", along_x, "0,0,0,1,1"), listed("b", along_x, "0,3000,0,1,2")]
    expect run_on(lanes, columns: ["lane", "lane"]) == printed(["a,b,following,0,0,0,0,0,0,0,"])

    twice = refused(1, "standard input: two columns have the same name, on line 1")
    expect run_on(lanes, columns: ["lane", "x"]) == twice

    repeated: [Str] = ["facing_x", "facing_y", "facing_x"]
    run = [
      listed("a", along_x, "0,0,0,1,0,1 1000,10000,0,1,0,1"),
      listed("b", along_x, "0,14500,0,1,0,1 1000,14500,0,1,0,1"),
    ]

    expect run_on(run, columns: repeated) == printed(["a,b,following,0,1000,,50,1000,,,"])
    expect run_on(run, "--turn", columns: repeated) == twice
  })
}

test "a run with no samples has no incidents" with scenarios {
  with_tool(() => {
    expect run_command("outlines", input: "vehicle,time,x,y\n") == printed([])
  })
}

test "names are compared byte by byte, so 10 comes before 9" with scenarios {
  with_tool(() => {
    run = [
      listed("9", along_x, "0,0,0 3000,27000,0"),
      listed("10", along_x, "0,-10000,0 3000,17000,0"),
    ]
    expect run_on(run, "--exact") == printed(["10,9,following,0,3000,,,,2000/3,0,9"])
  })
}
