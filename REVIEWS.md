# Reviews

## 2027-01-09, at 9e04a44
No wrong answer or panic was found. There's one bug, which is slowness.

### What was tried
- 12,000 random runs, with 16,539 rows of output, against a new model in exact fractions, which isn't
  committed. They mixed every option, ties, lone and repeated samples, jumbled rows, facings and
  numbers up to 64 bits. Every row matched.
- Odd files: a byte-order mark, CR LF, blank lines, the same rows or header twice, names with commas,
  quotes and line breaks, numbers such as `1.0` and `1e3`, swapped files, a link, pipes, the program's
  own output, and a full disk. Wrong options too. Each was read rightly or refused with a message.
- Long runs of queues, crashes, rings and car parks, along an axis and on a diagonal. All took under 3
  seconds, but for those below. 10,000 vehicles at once, with 2 million samples, took 15 seconds.

### Bug: two cars that stand close on a diagonal take minutes
Both inputs are two minutes of two cars, side by side, with a sample every millisecond.

    (echo vehicle,x,y; for v in a b; do
      printf "$v,%s\n" 2000,900 -2000,900 -2000,-900 2000,-900; done) > outlines.csv

    # They're about 10 mm apart, and rock along the road by 1.4 mm a sample. Their facings waver.
    awk -v OFS=, 'BEGIN { print "vehicle,time,x,y,facing_x,facing_y"
      for (t = 0; t <= 120000; t++) { k = t % 40; if (k > 20) k = 40 - k
        print "a", t, k, k, 500, 500 + t % 2
        print "b", t, k - 1280, k + 1280, 500 + t % 2, 500 } }' > rock.csv

    # They're 1.4 mm apart, and waver along the road by as much.
    awk -v OFS=, 'BEGIN { print "vehicle,time,x,y,facing_x,facing_y"
      for (t = 0; t <= 120000; t++) { k = t % 2
        print "a", t, k, k, 1, 1; print "b", t, k - 1274, k + 1274, 1, 1 } }' > waver.csv

| Arguments | Time | A like scene along the x axis |
|-|-|-|
| `outlines.csv rock.csv --turn --pet 60000` | **369 s** | 0.3 s |
| `outlines.csv rock.csv --turn` | 8.5 s | |
| `outlines.csv waver.csv --turn` | **179 s** | 0.06 s |

**The right answer** is the header alone, in a second or two. README.md gives that time for "two
vehicles that stay near each other for two minutes, and turn every millisecond". **The program**
printed the header alone, after the times above.

README.md warns of diagonal outlines that "miss by no more than they move from one sample to the
next", at 9 seconds with `--pet 60000`. But rock.csv misses by several times what it moves, so that
warning doesn't cover it. It does cover waver.csv, but that takes three minutes at the default limits.
Random wavering is slow too: cars parked 10 mm apart at 34°, off by up to 2 mm and 0.06°, took 29 s with
`--turn`, and 280 s with `--pet 10000` as well. Along the x axis they took 0.4 s.

### For the owner to decide
README.md or NOTES.md names each of these gaps, and each showed when tried. Unless it says otherwise,
the cars are those of outlines.csv above.

1. **Contact at a crawl is listed in spite of `--min-speed`.** A car that closes a gap of 500 mm at
   0.5 m/s, and touches, is listed at `--min-speed 2000`. The ticket's words would leave it out. It's
   the open question in NOTES.md.
2. **Round outlines are slow with `--turn`.** Two of 360 corners, following each other round a ring
   with 6,001 samples each, took 71 s, against 1.4 s without it. With 64 corners they took 3 s.

The owner has already accepted these, in the tickets on turning and on `--min-speed`:

3. **A file that's cut off can show a crash, with exit code 0.** `a` stands at 0,0 and `b` at 0,25000
   from time 0 to 1000. Cut the last row, `b,1000,0,25000`, to `b,1000,0,250`, and they touch at 937.374.
4. **A hit partway through a turn is missed.** `a`, at 0,0, faces `1,0` at time 0 and `0,1` at 100,
   with `b` parked at 3100,2000. There's no incident. Add a sample facing `1,1` at 50, and they touch.
5. **One waver defeats `--min-speed`.** A car that's parked 500 mm behind another, and wavers once by
   1 mm in 1 ms, is listed at `--min-speed 1000`, with a time to collision of 499.
6. **Whole metres can give the wrong kind.** Two cars of 4 by 2 share the road y = 0.26x. `a` is at
   -8,-2, -6,-2 and -5,-1 at times 0, 600 and 1000. `b` waits at 0,0 from 0 to 2000, and is at 4,1 at
   3000. They're called `crossing`.

## 2027-01-09, at 1a684d2
This looked where the review above didn't. No wrong measure or panic was found. There are two more
bugs: one is slowness, and the other refuses a good file. The code hasn't changed since that review,
so its bug is still open.

### What was tried
- Four junctions of 250 vehicles, with 17,830 incidents, each with and without `--turn`. They were
  mirrored, turned by 90°, renamed, thinned to half the vehicles, given samples midway, given wider
  limits, moved to nanoseconds and to places near 2^62, and, for delays without `--turn`, run
  backward. Every answer changed just as it should. The order of the rows was right too.
- A junction of 2,000 vehicles with real clock times and map coordinates, down to ns and µm: under
  5 seconds. A day of 43,200 cars with `--pet 60000` took 38 s, for 1.3 million incidents. A drive past
  40,000 cones took 19 s.
- 232 timed runs, mostly of two vehicles that tow, creep, weave, spin, circle, jitter or have unlike
  sample rates. Besides the day and the cones, only those whose facings jitter or flip took over 12 s.
- 4.5 GB through a pipe, slow and non-blocking pipes, closed input and output, one core against four,
  odd extra columns, `NA` for a facing, NULs at the end, and more ways to write numbers and options.

### Bug 1: facings that jump take minutes, even a metre apart
Nobody moves in these inputs, and nobody is close. A facing jumps like this when it's worked out from
the velocity of something that's standing still.

    (echo vehicle,x,y; for v in a b; do
      printf "$v,%s\n" 2000,900 -2000,900 -2000,-900 2000,-900; done) > outlines.csv
    (echo vehicle,x,y; for v in a b; do
      printf "$v,%s\n" 250,0 177,177 0,250 -177,177 -250,0 -177,-177 0,-250 177,-177; done) > walkers.csv

    # Each takes b's x and y, and the time between samples.
    # Two cars are parked side by side, and their facings flip by 180° at each sample.
    flip() { awk -v OFS=, -v x=$1 -v y=$2 -v step=$3 'BEGIN { print "vehicle,time,x,y,facing_x,facing_y"
      for (k = 0; k <= 120000; k++) { s = k % 2 ? 1 : -1
        print "a", k * step, 0, 0, s * y, -s * x; print "b", k * step, x, y, s * y, -s * x } }'; }

    # Two walkers stand, and face any way at each sample.
    stand() { awk -v OFS=, -v x=$1 -v y=$2 -v step=$3 'BEGIN { print "vehicle,time,x,y,facing_x,facing_y"
      for (k = 0; k <= 120000; k++) {
        print "a", k * step, 0, 0, int(1e6 * cos(k * k)), int(1e6 * sin(k * k))
        print "b", k * step, x, y, int(1e6 * sin(k * k)), int(1e6 * cos(k * k)) } }'; }

    flip -2000 2000 10 | tmp/main outlines.csv --turn
    stand 450 450 10 | tmp/main walkers.csv --turn

| Positions | Clear space | Time, at the default limits | The same, lined up with an axis |
|-|-|-|-|
| `flip -2000 2000 1` | 1,028 mm | **stopped after 560 s** | 0.4 s for `flip 0 2828 1` |
| `stand 450 450 1` | 135 mm | **stopped after 560 s** | 0.9 s for `stand 636 0 1` |
| `stand 450 450 10` | 135 mm | **168 s** | 0.8 s for `stand 636 0 10` |
| `flip -2000 2000 10` | 1,028 mm | **68 s** | 0.4 s for `flip 0 2828 10` |

**The right answer** is the header alone, in a second or two. README.md gives that time for "two
vehicles that stay near each other for two minutes, and turn every millisecond", which is just what the
first two rows are. **The program** hadn't finished those two after nine minutes. For the others it
printed the header alone, after the times above.

The earlier review's bug needed a gap of millimetres and a sample every millisecond. This needs
neither, so try a cure for that one on these too. README.md's warning about diagonals doesn't cover
it, since nothing moves. A flip doesn't even change the ground that these cars cover. Parked at 20°
(`flip -967 2657 10`) they took 57 s, but with a flip only at every tenth sample, under a second.

### Bug 2: two ignored columns with one name are refused
    printf '%s\n' vehicle,time,x,y,lane,lane a,0,0,0,1,1 b,0,3000,0,1,1 | tmp/main outlines.csv

**The right answer** is `a,b,following,0,0,0,0,0,0,0,`, as it is with one `lane`, since README.md says
that "other columns are ignored". Joining two logs can give such a header. **The program** exits with
1, and says "two columns have the same name, on line 1". It's a small bug, since nothing is mismeasured.

### For the owner to decide
The cars are those of outlines.csv, and the samples are `vehicle,time,x,y`.

1. **A parked car with no facing gets its kind from how the crash throws it.** `b` runs straight into
   the back of `a`: `a,0,0,0 a,1000,0,0 a,2000,1000,700 b,0,-14000,0 b,1000,-4000,0 b,2000,-3500,0`.
   That's `crossing`. Make `a`'s last sample `a,2000,1000,0`, and it's `following`. It's the stride
   rule as you gave it ("where it first will be"), but what happens after a contact then decides its
   kind. A car that has waited since the run began, and is hit head-on and pushed back, is `following`.
2. **At a vehicle's first sample, the other's earlier course doesn't count.** `a` stops dead just as `b`
   appears 500 mm ahead: `a,0,0,0 a,1000,10000,0 a,2000,10000,0 b,1000,14500,0 b,2000,14500,0`. There's
   no incident. If `b` appears at 999, there's a time to collision of 50, at 1000. The claims leave this
   case out on purpose, but NOTES.md says that at a sample "the course that leads to it and the course
   that leaves it both count", and only excepts vehicles that exist together for an instant.
