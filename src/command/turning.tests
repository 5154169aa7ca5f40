// What --turn does with outlines and headings.
import server/scenarios
import ../main { along_x, facings, listed, printed, run_on, with_tool }

test "a car that rounds a corner passes a waiting one, but only with --turn" with scenarios {
  with_tool(() => {
    run = [
      listed("ego", along_x, "0,-8500,0,1,0 1000,1500,0,0,1 3000,1500,20000,0,1"),
      listed("lead", along_x, "0,1500,27000,0,1 3000,1500,27000,0,1"),
      listed("waiting", along_x, "0,-1500,12000,0,-1 3000,-1500,12000,0,-1"),
    ]

    expect run_on(run, "--turn", columns: facings)
      == printed(["ego,lead,following,1800,3000,,300,3000,,,"])
    expect run_on(run, columns: facings) == printed([
      "ego,waiting,following,1000,3000,2020,0,2020,0,2020,",
      "ego,lead,following,2020,3000,,520,3000,,,",
    ])
  })
}

test "a facing is the heading of a parked or reversing car, and a walker needs none"
    with scenarios {
  with_tool(() => {
    run = [
      listed("ego", along_x, "0,-20000,0,1,0 2000,0,0,1,0"),
      listed("parked", along_x, "0,0,0,0,1 2000,0,0,0,1"),
      listed("reversing", along_x, "0,7000,50000,1,0 2000,5000,50000,1,0"),
      listed("behind", along_x, "0,0,50000,1,0 2000,0,50000,1,0"),
      listed("taxi", along_x, "0,-20000,90000,1,0 1500,-5000,90000,1,0"),
      listed("walker", "-250,-250 250,-250 250,250 -250,250", "0,0,88000,, 1500,0,89500,,"),
    ]

    expect run_on(run, "--turn --pet 0", columns: facings) == printed([
      "ego,parked,crossing,210,2000,1710,0,1710,0,1710,",
      "taxi,walker,crossing,275,1500,,275,1500,,,",
      "behind,reversing,following,1500,2000,,1000,2000,,,",
    ])
  })
}

test "a van that turns into its neighbor at its last sample makes contact" with scenarios {
  with_tool(() => {
    neighbor = listed("neighbor", along_x, "0,0,2500,1,0 2000,0,2500,1,0")
    van = listed("van", along_x, "0,0,0,1,0 1000,0,0,0,1")
    expect run_on([neighbor, van], "--turn --pet 200", columns: facings)
      == printed(["neighbor,van,crossing,800,1200,1000,0,1000,0,1000,"])
  })
}

test "turned corners are rounded, whatever the facing's length" with scenarios {
  with_tool(() => {
    askew = listed("askew", along_x, "0,0,0,1,1 1000,0,0,7,7 1000,0,0,1,1")
    ego = listed("ego", along_x, "0,-20000,0,1,0 500,-14000,0,1000,20 1000,-8000,0,1000,20")
    expect run_on([askew, ego], "--turn --exact", columns: facings)
      == printed(["askew,ego,crossing,0,1000,,8193/25,1000,,,"])
  })
}

test "a truck that swings out of the way leaves that ground as it turns" with scenarios {
  with_tool(() => {
    car = listed("car", along_x, "0,20000,5000,-1,0 3000,-10000,5000,-1,0")
    long = "-1000,-1200 7000,-1200 7000,1200 -1000,1200"
    truck = listed("truck", long, "0,0,0,0,1 1000,0,0,1,0 3000,0,0,1,0")
    expect run_on([car, truck], "--turn --pairs", columns: facings).stdout.lines() == [
      "first,second,incidents,contact_at,ttc,ttc_at,pet,pet_at,leader",
      "car,truck,1,,680,1000,680,1000,truck",
    ]
  })
}

// A sample for each step from 0 to 20.
fn twenty_steps(sample: fn(Int) -> Text) -> Text {
  List.filled_by(21, step => sample(step)).join(" ")
}

test "one swing is found among facings that flip on a diagonal" with scenarios {
  with_tool(() => {
    flip = ["-1,-1", "1,1"]
    a = twenty_steps(step => "{10 * step},0,0,{if step == 13 { "-1,1" } else { flip[step % 2] }}")
    b = twenty_steps(step => "{10 * step},-2000,2000,{flip[step % 2]}")
    expect run_on(
      [listed("a", along_x, a), listed("b", along_x, b)],
      "--turn --pet 20",
      columns: facings,
    ) == printed(["a,b,crossing,110,160,130,0,130,0,130,"])
  })
}

test "one touch is found among wavers on a diagonal" with scenarios {
  with_tool(() => {
    a = twenty_steps(step => "{step},{step % 2},{step % 2},1,1")
    b = twenty_steps(step => {
      if step == 13 {
        "13,-1272,1274,1,1"
      } else {
        "{step},{step % 2 - 1274},{step % 2 + 1274},1,1"
      }
    })

    expect run_on(
      [listed("a", along_x, a), listed("b", along_x, b)],
      "--turn --pet 2",
      columns: facings,
    ) == printed(["a,b,following,11,15,13,0,13,0,13,"])
  })
}
