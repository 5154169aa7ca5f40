# Reviews

## 2027-01-09, at 9e04a44
No wrong answer or panic was found. There's one bug, which is slowness.

### What was tried
- 12,000 random runs, with 16,539 rows of output, against a new model in exact fractions, which isn't
  committed. They mixed every option, ties, lone and repeated samples, jumbled rows, facings and
  numbers up to 64 bits. Every row matched.
- Odd files: a byte-order mark, CR LF, blank lines, the same rows or header twice, names with commas,
  quotes and line breaks, numbers such as `1.0` and `1e3`, swapped files, a link, pipes, the program's
  own output, and a full disk. Wrong options too. Each was read rightly or refused with a message.
- Long runs of queues, crashes, rings and car parks, along an axis and on a diagonal. All took under 3
  seconds, but for those below. 10,000 vehicles at once, with 2 million samples, took 15 seconds.

### Bug: two cars that stand close on a diagonal take minutes
Both inputs are two minutes of two cars, side by side, with a sample every millisecond.

    (echo vehicle,x,y; for v in a b; do
      printf "$v,%s\n" 2000,900 -2000,900 -2000,-900 2000,-900; done) > outlines.csv

    # They're about 10 mm apart, and rock along the road by 1.4 mm a sample. Their facings waver.
    awk -v OFS=, 'BEGIN { print "vehicle,time,x,y,facing_x,facing_y"
      for (t = 0; t <= 120000; t++) { k = t % 40; if (k > 20) k = 40 - k
        print "a", t, k, k, 500, 500 + t % 2
        print "b", t, k - 1280, k + 1280, 500 + t % 2, 500 } }' > rock.csv

    # They're 1.4 mm apart, and waver along the road by as much.
    awk -v OFS=, 'BEGIN { print "vehicle,time,x,y,facing_x,facing_y"
      for (t = 0; t <= 120000; t++) { k = t % 2
        print "a", t, k, k, 1, 1; print "b", t, k - 1274, k + 1274, 1, 1 } }' > waver.csv

| Arguments | Time | A like scene along the x axis |
|-|-|-|
| `outlines.csv rock.csv --turn --pet 60000` | **369 s** | 0.3 s |
| `outlines.csv rock.csv --turn` | 8.5 s | |
| `outlines.csv waver.csv --turn` | **179 s** | 0.06 s |

**The right answer** is the header alone, in a second or two. README.md gives that time for "two
vehicles that stay near each other for two minutes, and turn every millisecond". **The program**
printed the header alone, after the times above.

README.md warns of diagonal outlines that "miss by no more than they move from one sample to the
next", at 9 seconds with `--pet 60000`. But rock.csv misses by several times what it moves, so that
warning doesn't cover it. It does cover waver.csv, but that takes three minutes at the default limits.
Random wavering is slow too: cars parked 10 mm apart at 34°, off by up to 2 mm and 0.06°, took 29 s with
`--turn`, and 280 s with `--pet 10000` as well. Along the x axis they took 0.4 s.

### For the owner to decide
README.md or NOTES.md names each of these gaps, and each showed when tried. Unless it says otherwise,
the cars are those of outlines.csv above.

1. **Contact at a crawl is listed in spite of `--min-speed`.** A car that closes a gap of 500 mm at
   0.5 m/s, and touches, is listed at `--min-speed 2000`. The ticket's words would leave it out. It's
   the open question in NOTES.md.
2. **Round outlines are slow with `--turn`.** Two of 360 corners, following each other round a ring
   with 6,001 samples each, took 71 s, against 1.4 s without it. With 64 corners they took 3 s.

The owner has already accepted these, in the tickets on turning and on `--min-speed`:

3. **A file that's cut off can show a crash, with exit code 0.** `a` stands at 0,0 and `b` at 0,25000
   from time 0 to 1000. Cut the last row, `b,1000,0,25000`, to `b,1000,0,250`, and they touch at 937.374.
4. **A hit partway through a turn is missed.** `a`, at 0,0, faces `1,0` at time 0 and `0,1` at 100,
   with `b` parked at 3100,2000. There's no incident. Add a sample facing `1,1` at 50, and they touch.
5. **One waver defeats `--min-speed`.** A car that's parked 500 mm behind another, and wavers once by
   1 mm in 1 ms, is listed at `--min-speed 1000`, with a time to collision of 499.
6. **Whole metres can give the wrong kind.** Two cars of 4 by 2 share the road y = 0.26x. `a` is at
   -8,-2, -6,-2 and -5,-1 at times 0, 600 and 1000. `b` waits at 0,0 from 0 to 2000, and is at 4,1 at
   3000. They're called `crossing`.
