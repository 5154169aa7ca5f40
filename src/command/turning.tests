// What --turn does with outlines and headings.
import server/scenarios
import ../main { along_x, facings, listed, printed, run_on, with_tool }

test "a car that rounds a corner passes a waiting one, but only with --turn" with scenarios {
  with_tool(() => {
    run = [
      listed("ego", along_x, "0,-8500,0,1,0 1000,1500,0,0,1 3000,1500,20000,0,1"),
      listed("lead", along_x, "0,1500,27000,0,1 3000,1500,27000,0,1"),
      listed("waiting", along_x, "0,-1500,12000,0,-1 3000,-1500,12000,0,-1"),
    ]

    expect run_on(run, "--turn", columns: facings)
      == printed(["ego,lead,following,1800,3000,,300,3000,,,"])
    expect run_on(run, columns: facings) == printed([
      "ego,waiting,following,1000,3000,2020,0,2020,0,2020,",
      "ego,lead,following,2020,3000,,520,3000,,,",
    ])
  })
}

test "a facing is the heading of a parked or reversing car, and a walker needs none"
    with scenarios {
  with_tool(() => {
    run = [
      listed("ego", along_x, "0,-20000,0,1,0 2000,0,0,1,0"),
      listed("parked", along_x, "0,0,0,0,1 2000,0,0,0,1"),
      listed("reversing", along_x, "0,7000,50000,1,0 2000,5000,50000,1,0"),
      listed("behind", along_x, "0,0,50000,1,0 2000,0,50000,1,0"),
      listed("taxi", along_x, "0,-20000,90000,1,0 1500,-5000,90000,1,0"),
      listed("walker", "-250,-250 250,-250 250,250 -250,250", "0,0,88000,, 1500,0,89500,,"),
    ]

    expect run_on(run, "--turn --pet 0", columns: facings) == printed([
      "ego,parked,crossing,210,2000,1710,0,1710,0,1710,",
      "taxi,walker,crossing,275,1500,,275,1500,,,",
      "behind,reversing,following,1500,2000,,1000,2000,,,",
    ])
  })
}

test "a van that turns into its neighbor at its last sample makes contact" with scenarios {
  with_tool(() => {
    neighbor = listed("neighbor", along_x, "0,0,2500,1,0 2000,0,2500,1,0")
    van = listed("van", along_x, "0,0,0,1,0 1000,0,0,0,1")
    expect run_on([neighbor, van], "--turn --pet 200", columns: facings)
      == printed(["neighbor,van,crossing,800,1200,1000,0,1000,0,1000,"])
  })
}

test "turned corners are rounded, whatever the facing's length" with scenarios {
  with_tool(() => {
    askew = listed("askew", along_x, "0,0,0,1,1 1000,0,0,7,7 1000,0,0,1,1")
    ego = listed("ego", along_x, "0,-20000,0,1,0 500,-14000,0,1000,20 1000,-8000,0,1000,20")
    expect run_on([askew, ego], "--turn --exact", columns: facings)
      == printed(["askew,ego,crossing,0,1000,,8193/25,1000,,,"])
  })
}

test "a truck that swings out of the way leaves that ground as it turns" with scenarios {
  with_tool(() => {
    car = listed("car", along_x, "0,20000,5000,-1,0 3000,-10000,5000,-1,0")
    long = "-1000,-1200 7000,-1200 7000,1200 -1000,1200"
    truck = listed("truck", long, "0,0,0,0,1 1000,0,0,1,0 3000,0,0,1,0")
    expect run_on([car, truck], "--turn --pairs", columns: facings).stdout.lines() == [
      "first,second,incidents,contact_at,ttc,ttc_at,pet,pet_at,leader",
      "car,truck,1,,680,1000,680,1000,truck",
    ]
  })
}

// A sample for each step from 0 to 20.
fn twenty_steps(sample: fn(Int) -> Text) -> Text {
  List.filled_by(21, step => sample(step)).join(" ")
}

test "one swing is found among facings that flip on a diagonal" with scenarios {
  with_tool(() => {
    flip = ["-1,-1", "1,1"]
    a = twenty_steps(step => "{10 * step},0,0,{if step == 13 { "-1,1" } else { flip[step % 2] }}")
    b = twenty_steps(step => "{10 * step},-2000,2000,{flip[step % 2]}")
    expect run_on(
      [listed("a", along_x, a), listed("b", along_x, b)],
      "--turn --pet 20",
      columns: facings,
    ) == printed(["a,b,crossing,110,160,130,0,130,0,130,"])
  })
}

test "one touch is found among wavers on a diagonal" with scenarios {
  with_tool(() => {
    a = twenty_steps(step => "{step},{step % 2},{step % 2},1,1")
    b = twenty_steps(step => {
      if step == 13 {
        "13,-1272,1274,1,1"
      } else {
        "{step},{step % 2 - 1274},{step % 2 + 1274},1,1"
      }
    })

    expect run_on(
      [listed("a", along_x, a), listed("b", along_x, b)],
      "--turn --pet 2",
      columns: facings,
    ) == printed(["a,b,following,11,15,13,0,13,0,13,"])
  })
}

test "one oval follows another round a bend" with scenarios {
  with_tool(() => {
    oval = """
      2000,0 1848,344 1414,636 765,831 0,900 -765,831 -1414,636 -1848,344 -2000,0 -1848,-344
      -1414,-636 -765,-831 0,-900 765,-831 1414,-636 1848,-344
      """

    ahead = """
      0,20000,0,0,1000 100,19975,1000,-50,999 200,19900,1997,-100,995 300,19775,2989,-149,989
      400,19601,3973,-199,980 500,19378,4948,-247,969 600,19107,5910,-296,955
      700,18787,6858,-343,939 800,18421,7788,-389,921 900,18009,8699,-435,900
      1000,17552,9589,-479,878 1100,17050,10454,-523,853 1200,16507,11293,-565,825
      1300,15922,12104,-605,796 1400,15297,12884,-644,765 1500,14634,13633,-682,732
      1600,13934,14347,-717,697 1700,13200,15026,-751,660 1800,12432,15667,-783,622
      1900,11634,16268,-813,582 2000,10806,16829,-841,540 2100,9951,17348,-867,498
      2200,9072,17824,-891,454 2300,8170,18255,-913,408 2400,7247,18641,-932,362
      """

    behind = """
      0,17552,-9589,479,878 100,18009,-8699,435,900 200,18421,-7788,389,921 300,18787,-6858,343,939
      400,19107,-5910,296,955 500,19378,-4948,247,969 600,19601,-3973,199,980
      700,19775,-2989,149,989 800,19900,-1997,100,995 900,19975,-1000,50,999 1000,20000,0,0,1000
      1100,19975,1000,-50,999 1200,19900,1997,-100,995 1300,19775,2989,-149,989
      1400,19601,3973,-199,980 1500,19378,4948,-247,969 1600,19107,5910,-296,955
      1700,18787,6858,-343,939 1800,18421,7788,-389,921 1900,18009,8699,-435,900
      2000,17552,9589,-479,878 2100,17050,10454,-523,853 2200,16507,11293,-565,825
      2300,15922,12104,-605,796 2400,15297,12884,-644,765
      """

    expect run_on([listed("a", oval, ahead), listed("b", oval, behind)], "--turn", columns: facings)
      == printed(["a,b,following,0,2400,,,,601.297,600.319,a"])
  })
}
