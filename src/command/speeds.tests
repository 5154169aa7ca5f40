// What --min-speed leaves out.
import server/scenarios { CommandResult }
import ../main { along_x, facings, listed, printed, run_on, with_tool }

test "--min-speed leaves out a car that creeps up on a queue, and not one that brakes hard"
    with scenarios {
  with_tool(() => {
    run = [
      listed("creeper", along_x, "0,-8500,0 4000,-4500,0 6000,-4500,0"),
      listed("queued", along_x, "0,0,0 6000,0,0"),
      listed("ego", along_x, "0,-44000,20000 3000,-14000,20000 6000,-14000,20000"),
      listed("lead", along_x, "0,0,20000 6000,0,20000"),
    ]

    scare = "ego,lead,following,2500,4000,,1000,3000,,,"
    expect run_on(run, "--min-speed 2000") == printed([scare])
    expect run_on(run, "--min-speed 0")
      == printed([scare, "creeper,queued,following,3000,4500,,500,4000,,,"])
  })
}

test "a speed equal to --min-speed isn't slower" with scenarios {
  with_tool(() => {
    ego = listed("ego", along_x, "0,-3000,-6200 5000,0,-2200 7000,0,-2200")
    parked = listed("parked", along_x, "0,0,0 7000,0,0")
    expect run_on([ego, parked], "--min-speed 1000")
      == printed(["ego,parked,following,4000,5500,,500,5000,,,"])
    expect run_on([ego, parked], "--min-speed 1001") == printed([])
  })
}

test "speed before or after an incident doesn't count" with scenarios {
  with_tool(() => {
    ego = listed(
      "ego",
      along_x,
      "0,-7400,-50000,1,0 5000,-7400,0,1,0 9000,-3400,0,1,0 12000,-3400,0,1,0 13000,-13400,0,1,0",
    )
    parked = listed("parked", along_x, "0,0,0,0,1 13000,0,0,0,1")
    expect run_on([ego, parked], "--min-speed 2000 --turn", columns: facings) == printed([])
  })
}

test "an incident that slows to a crawl is listed whole" with scenarios {
  with_tool(() => {
    van = listed(
      "van",
      along_x,
      "0,-25000,0 3000,-10000,0 4000,-7000,0 5000,-5500,0 6300,-4200,0 9000,-4200,0",
    )
    expect run_on([van, listed("parked", along_x, "0,0,0 9000,0,0")], "--min-speed 5000")
      == printed(["parked,van,following,2700,6500,,200,6300,,,"])
  })
}

test "a fast slide counts though it ends as the incident starts" with scenarios {
  with_tool(() => {
    ego = listed("ego", along_x, "0,-5000,-10000 2000,-5000,0 2500,-4500,0 5000,-4500,0")
    expect run_on([ego, listed("parked", along_x, "0,0,0 5000,0,0")], "--min-speed 5000")
      == printed(["ego,parked,following,2000,3000,,500,2500,,,"])
  })
}

test "--pairs sums up just the incidents that --min-speed leaves" with scenarios {
  with_tool(() => {
    run = [
      listed("ego", along_x, "0,-44000,0 3000,-14000,0 6000,-14000,0 15500,-4500,0 18000,-4500,0"),
      listed("lead", along_x, "0,0,0 18000,0,0"),
      listed("next", along_x, "0,8500,0 8000,8500,0 12000,4500,0 18000,4500,0"),
    ]

    expect run_on(run, "--min-speed 2000 --pairs") == CommandResult {
      stdout: "first,second,incidents,contact_at,ttc,ttc_at,pet,pet_at,leader\n"
        + "ego,lead,1,,1000,3000,,,\n",
    }
  })
}

test "contact is listed at any speed" with scenarios {
  with_tool(() => {
    (nudging, parked, incident) = each(
      ("0,-8000,0 4000,-4000,0 6000,-4000,0", "0,0,0 6000,0,0", "2500,6000,4000,0,4000,0,4000,"),
      ("0,0,0 1000,500,0 3000,500,0", "0,4500,0 3000,4500,0", "0,3000,1000,0,1000,0,1000,"),
    )

    run = [listed("ego", along_x, nudging), listed("parked", along_x, parked)]
    expect run_on(run, "--min-speed 2000") == printed(["ego,parked,following,{incident}"])
  })
}
