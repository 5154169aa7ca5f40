# Notes

## Open questions
None.

## Rules that must always hold
1. Contact between samples is never missed, however brief, and none is reported that didn't happen.
   With `--turn`, that's contact between the turned outlines. `--min-speed` leaves out no contact.
2. Times are exact. Nothing is rounded until it's printed, however large the numbers are.
3. One continuous close call makes one incident, whatever turns fall within it, and two with a gap
   between them make two. `--min-speed` lists or leaves out each incident whole.
4. The order in which vehicles are listed changes nothing.
5. An incident shows the shortest time to collision and the shortest delay that it had, if they
   were within the limits.
6. Input that doesn't make sense is refused, and never measured.
7. Two vehicles with no facing that go the same way along a straight road are `following`, at any
   bearing, moving or stopped, while their positions are off by much less than a stride (README.md
   defines it).
8. A sample that lies on the steady slide between its neighbors, and faces as the one before it does,
   changes nothing.
9. Turning never distorts a vehicle. Each turned corner is within half a unit of its exact place, in
   x and in y, however large the numbers and however often it has turned.
10. An incident in which either vehicle reaches `--min-speed` is never left out. Speeds are compared
    exactly, on every slide that shares a moment with the incident, even just its start or its end.
11. An incident that's listed with `--min-speed` reads just as it does without it.
12. Ignored columns change no answer, whatever their names. Without `--turn`, that includes the facing
    columns.
13. No contact or close call is lost to make a run faster, however brief it is in a long wait.

## Other rules
- Outlines that only touch at an edge or a corner are in contact, and a margin equal to its limit is
  close.
- Of equal margins, the earliest is shown. If both vehicles led by the same delay at the same moment,
  the leader is the first by name. Names are compared byte by byte, so 10 comes before 9.
- Two courses only give a time to collision if their slides share more than an instant. So at one
  vehicle's first sample, the other's earlier course doesn't count, and vehicles that exist together
  for only an instant can touch, but have no time to collision.
- A collision that's predicted for after either vehicle's last sample is still reported, but doesn't
  make its incident last beyond that sample.
- An incident's kind comes from the headings at its first contact, or else at its shortest time to
  collision, or else as each vehicle was on the ground with the shortest delay.
- A corner may be repeated or lie along an edge, and a sample may be repeated. An outline with no
  area, two places at one time, and positions with no outline are refused. An outline with no
  positions is checked, and then ignored.
- A vehicle that turns at a sample is on the ground of both outlines at that instant, and of none
  between them. If two turn at once, either outline of one can touch either of the other's.
- A time to collision holds the facing of a slide, as well as its course. The last sample's facing has
  no slide, so it counts for contact, delays and kinds, and predicts nothing.
- A facing is its vehicle's heading. At a sample, it's that sample's facing, even if the contact or
  the margin there was the earlier outline's.
- A point along an edge isn't a corner, so it isn't turned. A dent from rounding is no error.
- A facing of `0,0`, a mix of blank and filled facing cells, two facings at one time, and a turned
  outline with no area or with a corner beyond 64 bits are refused. `1,1` and `7,7` are one facing.
- `--min-speed` has to fit in 64 bits, as `--ttc` and `--pet` do.
