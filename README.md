# near-misses

near-misses is a command for driving researchers. It reads the vehicles of a simulated run, and
measures how narrowly they missed each other. For each pair of vehicles, it finds three things:

- **Contact** is when their outlines touch, even between two samples.
- The **time to collision** is how soon they would have touched if both had held their course.
- The **delay** is the time from one leaving some ground to the other arriving on it. Traffic research
  calls it the post-encroachment time.

It groups what it finds into incidents, and calls each one following, crossing or oncoming.

## A first run
The command reads two CSV files. The ones in example/ have a car, a van, a bike and a truck, in
millimetres and milliseconds. The first file gives the corners of each vehicle's outline, measured from
the vehicle's position. This car is 4 m long and 1.8 m wide:

    $ head -n 5 example/outlines.csv
    vehicle,x,y
    car,-2000,-900
    car,2000,-900
    car,2000,900
    car,-2000,900

The second file says where each vehicle was, and when. Each row is a *sample*, and a vehicle slides
steadily from one sample to the next. Here the car drives along the x axis at 15 m/s. The van catches
up at 20 m/s for four seconds, and then slows to the car's speed:

    $ grep -E '^(vehicle|car|van),' example/positions.csv
    vehicle,time,x,y
    car,0,-30000,0
    car,6000,60000,0
    van,0,-66000,0
    van,4000,14000,0
    van,6000,44000,0

Build the command with `stet build`, which writes tmp/main, and give it both files:

    $ tmp/main example/outlines.csv example/positions.csv
    first,second,kind,start,end,contact_at,ttc,ttc_at,pet,pet_at,leader
    bike,van,crossing,1660,3580,3160,0,3160,0,3160,
    bike,car,crossing,1846.667,3153.334,,,,686.667,2153.334,car
    car,van,following,2300,6000,,,,766.667,3233.334,car
    car,truck,oncoming,4860,6000,,1360,5000,,,

Each row is one incident. The third says that the `car` and the `van` were going the same way
(`following`), and were close from 2300 ms until 6000 ms. They never touched, and were never within
1500 ms of colliding, so `contact_at`, `ttc` and `ttc_at` are blank. At their closest, the van reached
some ground just 766.667 ms (`pet`) after the car (`leader`) had left it, which was at 3233.334 ms
(`pet_at`). The first row has a `contact_at`, so it's a crash: the bike and the van touched at 3160 ms.

## Options
| Option | What it does |
|-|-|
| `--ttc TIME` | The longest time to collision that counts as close. The default is 1500. |
| `--pet TIME` | The longest delay on the same ground that counts as close. The default is 1000. |
| `--min-speed SPEED` | Leaves out an incident if both vehicles stay slower than this throughout it, unless they touch. The default is 0, which leaves out nothing. See [Crawling](#crawling). |
| `--turn` | Turns each outline to the way that its vehicle faces. See [Turning](#turning). |
| `--exact` | Prints times as fractions. Otherwise they're rounded up to three places, so a miss never reads as 0. |
| `--pairs` | Prints one row for each pair that had any incident, with its narrowest margins. |

If you name only the outlines, the positions are read from standard input. This run sums up each pair
in exact fractions, with tighter limits:

    $ tmp/main example/outlines.csv --pairs --exact --ttc 0 --pet 700 < example/positions.csv
    first,second,incidents,contact_at,ttc,ttc_at,pet,pet_at,leader
    bike,car,1,,,,2060/3,6460/3,car
    bike,van,1,3160,0,3160,0,3160,

The command exits with 0 whether or not there were incidents, 1 for invalid input, 2 for a wrong option
or a file that can't be read, and 3 if the output couldn't be written.

## Input
There are two CSV files, each with a header. Rows and columns may be in any order, and other columns
are ignored, even if they share a name. A column that's read may only appear once. Numbers are whole
and fit in 64 bits. Lengths may be in any one unit, but whole metres are too coarse for a car's
heading. Times may too, but the default limits suit milliseconds.

- **Outlines** have `vehicle,x,y`, with a row for each corner, measured from the vehicle's position.
  An outline has to be convex. It slides with its vehicle, and only turns with `--turn`.
- **Positions** have `vehicle,time,x,y`. A vehicle exists from its first sample to its last, and
  slides steadily from each to the next. Vehicles needn't be sampled at the same times.

A file needn't end with a line break. So **a file that's cut off can't be told from a whole one**: if
the cut falls inside its last number, it's measured with that shorter number, and can show a close
call that never happened.

## Output
A pair is *close*:
- while its outlines touch,
- from any moment with a time to collision within `--ttc` until that predicted collision, and
- from any moment that one is on some ground until any moment, within `--pet`, that the other is on
  it. So an incident can start before the leader has left that ground, and outlast a contact.

Each unbroken stretch of that is one incident. They're listed by start, and then by name.

| Column | What it holds |
|-|-|
| `first`, `second` | The two vehicles, in the order of their names. |
| `kind` | `following` if their headings are under 30° apart, `oncoming` if over 150°, and otherwise `crossing`. |
| `start`, `end` | When the incident began and ended. |
| `contact_at` | When the outlines first touched, if they did. Then `ttc` and `pet` are 0. |
| `ttc`, `ttc_at` | The shortest time to collision if both had held their course and facing, and when that was. |
| `pet`, `pet_at`, `leader` | The shortest delay on the same ground (the post-encroachment time), when that ground was left, and by whom. |

A measure that was never within its limit is blank. NOTES.md has the finer rules.

## Turning
With `--turn`, positions need the columns `facing_x` and `facing_y` too. These whole numbers give the
direction that the vehicle faces, and their length doesn't matter. Draw each outline facing `1,0`, so
that `0,1` takes the corner (2000, 900) to (-900, 2000). A vehicle with both cells blank in all of its
rows has no facing, and is measured as it is without `--turn`.

To make a facing from an angle that runs counterclockwise from the x axis, scale its cosine and sine
up, and round them. So 30° is `866025,500000`:

    facing_x = round(1000000 * cos(angle))
    facing_y = round(1000000 * sin(angle))

For a compass bearing, which runs clockwise from the y axis, swap `cos` and `sin`.

Each corner is turned exactly, about the vehicle's position, and rounded to whole numbers. The turned
outline is the smallest convex shape around those points.

**Turning goes in steps, so a sharp turn needs close samples.** A vehicle slides from each sample to
the next with the facing of the earlier one, and turns at once on arriving, even at its last. At that
instant it's on the ground of both outlines, but of none between them. So whatever it would only have
hit partway through the turn is missed.

A facing of `0,0` is invalid input. So are a vehicle with only some of its facing cells blank, two
facings at one time, and a turned outline with no area or with a corner beyond 64 bits.

## Crawling
A car that creeps up on a queue gets as short a time to collision as a real scare. `--min-speed SPEED`
leaves out an incident if both vehicles stay slower than SPEED throughout it. SPEED is a whole number
of length units for each 1000 time units, so in a run of mm and ms, `--min-speed 2000` is 2 m/s.

A vehicle's speed on a slide is the straight distance between its two positions, over the time between
them. A speed equal to SPEED isn't slower. Turning adds no speed, and a vehicle with just one sample
has a speed of 0. Every slide that shares a moment with the incident counts, even one that only meets
its start or its end.

**An incident with contact is listed at any speed,** since contact is never missed. Whatever is listed
reads just as it does without the option. With `--pairs`, the count and the margins come from the
incidents that remain, and a pair with none has no row.

**Wavering positions count as speed.** A parked car that wavers by 1 mm in 1 ms is going at 1 m/s, and
one such slide keeps an incident in the list at `--min-speed 1000`.

## Headings
A vehicle that has a facing heads that way, whether it's moving, parked or reversing. At a sample,
that's the sample's own facing. The stride rule below is for vehicles with no facing.

Positions can't always tell a wobble from a move, so a heading is taken over a *stride*. That's
exactly a tenth of the outline's extent, in x or in y, whichever is greater, so an outline of 4000 by
1800 has a stride of 400. Two places are a stride apart when the greater of their differences in x
and in y is a stride.

A vehicle's heading points from where it last was a stride away, which may be between samples, to
where it is. If it hasn't yet been a stride away, the heading points to where it first will be. If it
never is, it has no heading, and the incident is `following`.

So rounding and wavering aren't taken for a turn while they're much less than a stride. But **wavering
that nears a stride can still mislead**, and give an incident the wrong kind. So can rounding.

**A parked vehicle with no facing takes its heading from where it first goes, even if a crash throws
it there.** So a straight hit from behind that knocks it aside can be `crossing`. To avoid that, give
it a facing, and use [`--turn`](#turning).

A time to collision has no stride. It goes by each slide from one sample to the next, so wavering by
1 mm in 1 ms counts as a course at 1 m/s.

## What's proved, and what's tested
A rule that's proved holds for every input, and one that's tested has held for those that were tried.
The proofs start from each vehicle's outline and samples, as they've been read, and end at the list of
incidents, before it's printed. They cover any run that finishes. They take motion as it's described
above: a vehicle slides steadily between samples, and turns only at a sample.

**Proved**
- Adding, subtracting and comparing times is exact, at any size.
- An outline that's accepted has all of its given points on its edges, and no corner that wasn't given.
- Turning never distorts a vehicle. Each turned corner is within half a unit of its exact place, in x
  and in y, at any size and after any number of turns. The turned outline is the smallest convex shape
  around those points, and it's the one that contact and margins are measured with.
- No contact is missed, and none is made up. If two outlines touch at any moment, an incident of that
  pair includes the moment, and shows contact then or earlier.
- Without `--min-speed`, no close call is lost. Every moment with a time to collision within `--ttc`,
  and the whole of every delay within `--pet`, is in an incident of that pair.
- An incident shows the shortest time to collision and the shortest delay that it had within the
  limits, with ties settled as NOTES.md says. Each really occurred during it.
- No incident ends before it starts, and two of the same pair never overlap or meet. So an unbroken
  stretch of contact, or of margins within their limits, is never split, even by a turn.
- The order of the vehicles changes nothing, and nor does that of one vehicle's samples or corners.
- A vehicle's samples are refused as clashing if they give it two places or two facings at once, and
  only then.
- `--min-speed` leaves out an incident if it has no contact and both vehicles are slower than SPEED on
  every slide that shares a moment with it, and only then. The rest are unchanged, and in the same
  order, and 0 leaves out nothing. Speeds are compared exactly, at any size.
- Three steps toward an incident's kind are proved, but **the kind that it shows is only tested**:
  - A vehicle with a facing heads as its latest sample faces.
  - A heading that's worked out from positions follows the stride rule above.
  - Two headings give the kind that their angle says. So two that are within 14° of one direction are
    `following`.

src/closeness.stet defines contact and the two margins. The main claims are in src/guarantees.stet,
src/survey.stet, src/vehicle.stet and src/crawl.stet.

**Checked on every run.** The proofs rest on these, and the command stops if one is false:
- Each outline that's measured is convex, as drawn or once turned, and so is each hull by which a
  stretch of samples is ruled out.
- A pair's close calls were sorted by their starts before they were joined.

**Only tested**
- An incident starts no sooner and ends no later than it should. So it's only tested that two close
  calls with a gap between them make two incidents.
- An incident lasts until a predicted collision, even one that a vehicle has turned away from.
- An incident's kind comes from its own two vehicles' headings, at the right moments, and wavering
  positions keep those near the road's direction.
- `1,1` and `7,7` are one facing.
- A sample on a steady slide, which faces as the one before it does, changes no start, end or kind.
- Every convex outline is accepted. A turned one is only refused if it has no area or a corner beyond
  64 bits.
- The options and the files are read correctly, other columns are ignored, and any other bad input is
  refused.
- The output is in order, and is rounded, printed and summed up by `--pairs` as described above.
- A run never panics, and the long runs in test/ finish within their time limits.

Random runs are compared with a plain model that shares no code with the program (src/model.tests):
a few vehicles in a huddle, two on drives of up to 160 samples, and a dozen that come and go, which
run through the whole command from jumbled files to both reports, with and without `--min-speed`.
Each sort is run with facings too. Others drive and stop on straight roads at any bearing, with
positions that are off by up to a twentieth of a stride, and have to get the kind that the roads make.

## Speed
These times are from four cores, and varied with the machine's load. The memory is the most that was
seen.

| Run | Without `--turn` | With it |
|-|-|-|
| A busy junction of 2,000 cars and 1.2 million samples, by how crowded it is | 1 to 5 s, 470 MB | 2 to 9 s, 850 MB |
| The more crowded junction, with 16 corners in place of 4 | | 12 to 23 s, 1.4 GB |
| Two cars that queue, follow or stand crashed for two minutes, with a sample every millisecond | 0.3 to 2 s | 1 to 3 s |
| Two that stand or drive side by side for as long, a few millimetres apart, at any bearing | under 1 s | 0.3 to 2 s |
| Two cars or walkers that stand for as long, with facings that flip or jump any way | | 1 to 3 s |
| Two circles of 360 corners that follow each other round a ring, with 6,001 samples each | 1.5 to 2.5 s | 5 to 8 s, 310 MB |

Two vehicles take about as long with `--pet 60000` as with the default, and a junction takes about as
long with `--min-speed` as without it. The time and memory of a turn grow about in step with an
outline's corners.

**It's still slow when two vehicles stay clear of each other, but no straight line parts the ground
that they cover over a few samples.** A car whose facing flips between `1,0` and `0,1` at each sample
covers a cross. With a restless walker in the crook of that cross, ten seconds of samples at 1 ms took
15 seconds. The time grows with the length of the run, and with `--pet`. It's also slower if a vehicle
only keeps clear by darting back for each of many quick swings. Neither depends on the bearing.

## Working on it
`stet test --scripts` runs the tests, and `stet prove` proves the claims.

- src/main.stet reads a run by src/input.stet, measures it by src/survey.stet, and prints it by
  src/report.stet.
- src/encounter.stet measures one pair. Its opening comment says which boxes and hulls rule out what.
- Each module's tests lie beside it, and the longer proofs are in src/proofs/. The tests in src/command/
  run the whole command, with a file for each subject.
- The scripts in test/ run the built command. test/scene.sh has their helpers.
