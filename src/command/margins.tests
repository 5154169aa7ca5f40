// What counts as close, and what the two reports say of it.
import server/scenarios { run_command }
import ../main { along_x, listed, printed, run_on, with_tool }

test "a delay counts from any moment on the ground, and not just from leaving it" with scenarios {
  with_tool(() => {
    // The ego touches the parked car at 5000 and at 6900.
    ego = listed("ego", along_x, "0,-4500,0 5000,-4000,0 5950,-4500,0 6900,-4000,0 9000,-4500,0")
    parked = listed("parked", along_x, "0,0,0 9000,0,0")
    expect run_on([ego, parked], "--ttc 0 --pet 950")
      == printed(["ego,parked,following,4050,7850,5000,0,5000,0,5000,"])
    expect run_on([ego, parked], "--ttc 0 --pet 949") == printed([
      "ego,parked,following,4051,5949,5000,0,5000,0,5000,",
      "ego,parked,following,5951,7849,6900,0,6900,0,6900,",
    ])

    // The pair's row counts both, and shows the earlier of their equal margins.
    expect run_on([ego, parked], "--ttc 0 --pet 949 --pairs").stdout.lines() == [
      "first,second,incidents,contact_at,ttc,ttc_at,pet,pet_at,leader",
      "ego,parked,2,5000,0,5000,0,5000,",
    ]
  })
}

test "at a vehicle's first sample, the other's earlier course doesn't count" with scenarios {
  with_tool(() => {
    stopping = listed("a", along_x, "0,0,0 1000,10000,0 2000,10000,0")
    expect run_on([stopping, listed("b", along_x, "1000,14500,0 2000,14500,0")]) == printed([])
    expect run_on([stopping, listed("b", along_x, "999,14500,0 2000,14500,0")])
      == printed(["a,b,following,999,1050,,50,1000,,,"])
  })
}

test "a pair's row has the narrowest margins of all its incidents" with scenarios {
  with_tool(() => {
    // The van and the car take turns on one spot, and later the bike stands under the truck.
    run = """
      vehicle,time,x,y
      van,0,0,0
      van,10,0,0
      van,11,0,9000
      van,99,0,9000
      van,100,0,0
      car,15,0,0
      car,16,0,-9000
      car,96,0,-9000
      car,97,0,0
      car,98,0,-9000
      truck,200,0,0
      bike,200,0,0
      """

    expect run_command("outlines --pairs --exact --ttc 0 --pet 10", input: run).stdout.lines() == [
      "first,second,incidents,contact_at,ttc,ttc_at,pet,pet_at,leader",
      "bike,truck,1,200,0,200,0,200,",
      "car,van,2,,,,251/90,97,car",
    ]
  })
}

test "a collision that's predicted for after the last sample doesn't lengthen its incident"
    with scenarios {
  with_tool(() => {
    run = [
      listed("a", along_x, "0,0,0 2000,20000,0"),
      listed("b", along_x, "0,54000,0 2000,34000,0"),
    ]
    expect run_on(run) == printed(["a,b,oncoming,1000,2000,,500,2000,,,"])
  })
}

test "times are exact from one end of the 64-bit range to the other" with scenarios {
  with_tool(() => {
    (least, most, speck) = (Int.min_value(), Int.max_value(), "0,0 1,0 0,1")
    (darting, standing) = ("0,{least},0 1,{most},0", "{least},0,0 {most},0,0")
    touch = "9223372036854775807/18446744073709551615"
    parting = "3074457345618258603/6148914691236517205"
    expect run_on(
      [listed("a", speck, darting), listed("b", speck, standing)],
      "--exact --ttc 0 --pet 0",
    ) == printed(["a,b,following,{touch},{parting},{touch},0,{touch},0,{touch},"])
  })
}
