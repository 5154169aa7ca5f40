// How the kind of an incident follows from positions, for vehicles that have no facing.
import server/scenarios
import ../main { Listed, along_x, along_y, diagonal, facings, listed, printed, run_on, with_tool }

fn late_braker() -> Listed {
  listed("ego", along_x, "0,-30000,0 2000,-10000,0 3000,-6000,0 5000,-6000,0")
}

test "a car that stops with a last step of 1 mm is still followed" with scenarios {
  with_tool(() => {
    ego = listed(
      "ego",
      diagonal,
      "0,-20000,-20000 3000,7000,7000 4000,10000,10000 6000,10000,10000",
    )
    lead =
      listed("lead", diagonal, "0,10000,10000 2000,14000,14000 2020,14001,14000 6000,14001,14000")
    expect run_on([ego, lead]) == printed(["ego,lead,following,2000,4400.167,,400.167,4000,,,"])
  })
}

test "a car that settles back by 1 mm isn't oncoming" with scenarios {
  with_tool(() => {
    lead = listed("lead", along_x, "0,-3000,0 1000,0,0 1020,-1,0 5000,-1,0")
    expect run_on([late_braker(), lead])
      == printed(["ego,lead,following,1099.9,3499.75,,499.75,3000,,,"])
  })
}

test "a van that stops across the road is crossing, though it settles along it" with scenarios {
  with_tool(() => {
    van = listed("van", along_y, "0,-1000,-5000 1000,-1000,0 1020,-999,0 5000,-999,0")
    expect run_on([late_braker(), van])
      == printed(["ego,van,crossing,1110.1,3525.25,,525.25,3000,,,"])
  })
}

test "a car that backs up by just a stride is oncoming" with scenarios {
  with_tool(() => {
    lead = listed("lead", along_x, "0,-3000,0 1000,0,0 1500,-400,0 5000,-400,0")
    expect run_on([late_braker(), lead]) == printed(["ego,lead,oncoming,1000,3400,,400,3000,,,"])
  })
}

test "a car that backs up by less than a stride is still followed" with scenarios {
  with_tool(() => {
    lead = listed("lead", along_x, "0,-3000,0 1000,0,0 1500,-399,0 5000,-399,0")
    expect run_on([late_braker(), lead])
      == printed(["ego,lead,following,1000,3400.25,,400.25,3000,,,"])
  })
}

test "a van that hasn't gone a stride yet heads the way that it will" with scenarios {
  with_tool(() => {
    van = listed("van", along_y, "0,-1000,0 1000,-1002,0 4000,-1002,0 5000,-1002,3000")
    expect run_on([late_braker(), van])
      == printed(["ego,van,crossing,1109.8,3524.5,,524.5,3000,,,"])
  })
}

test "a parked car that only wavers has no heading" with scenarios {
  with_tool(() => {
    parked = listed("parked", along_x, "0,0,0 1000,0,2 2000,0,-1 5000,0,1")
    expect run_on([late_braker(), parked])
      == printed(["ego,parked,following,1100,3500,,500,3000,,,"])
  })
}

test "a parked car with no facing heads the way that a crash throws it" with scenarios {
  with_tool(() => {
    run = [
      listed("a", along_x, "0,0,0,1,0 1000,0,0,1,0 2000,1000,700,1,0"),
      listed("b", along_x, "0,-14000,0,1,0 1000,-4000,0,1,0 2000,-3500,0,1,0"),
    ]

    expect run_on(run, columns: facings) == printed(["a,b,crossing,0,2000,1000,0,1000,0,1000,"])
    expect run_on(run, "--turn", columns: facings).stdout.contains("a,b,following,")
  })
}
