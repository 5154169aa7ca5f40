# Notes

## Rules that must always hold
1. No contact or close call is missed, however brief it is and however much time that would save, and
   none is reported that didn't happen. That includes contact between samples. With `--turn`, it's
   the turned outlines that count.
2. Times are exact. Nothing is rounded until it's printed, however large the numbers are.
3. One continuous close call makes one incident, whatever turns fall within it, and two with a gap
   between them make two.
4. An incident shows the shortest time to collision and the shortest delay that it had, if they
   were within the limits.
5. The answer depends on the motion, and not on how it's written down. These change nothing:
   - the order in which vehicles are listed,
   - a sample that lies on the steady slide between its neighbors, and faces as the one before it does,
   - ignored columns, whatever their names. Without `--turn`, the facing columns are among them.
6. Input that doesn't make sense is refused, and never measured.
7. Two vehicles with no facing that go the same way along a straight road are `following`, at any
   bearing, moving or stopped, while their positions are off by much less than a stride (README.md
   defines it).
8. Turning never distorts a vehicle. Each turned corner is within half a unit of its exact place, in
   x and in y, however large the numbers and however often it has turned.
9. `--min-speed` either leaves an incident out whole, or lists it just as it reads without the option.
   It never leaves out one with contact, or one in which either vehicle reaches the speed. Speeds are
   compared exactly, on every slide that shares a moment with the incident, even just its start or its
   end.

## Other rules
- Outlines that only touch at an edge or a corner are in contact, and a margin equal to its limit is
  close.
- Of equal margins, the earliest is shown. If both vehicles led by the same delay at the same moment,
  the leader is the first by name. Names are compared byte by byte, so 10 comes before 9.
- Two courses only give a time to collision if their slides share more than an instant. So at one
  vehicle's first sample, the other's earlier course doesn't count, and vehicles that exist together
  for only an instant can touch, but have no time to collision. Likewise the last sample's facing has
  no slide, so it counts for contact, delays and kinds, and predicts nothing.
- A collision that's predicted for after either vehicle's last sample is still reported, but doesn't
  make its incident last beyond that sample.
- An incident's kind comes from the headings at its first contact, or else at its shortest time to
  collision, or else as each vehicle was on the ground with the shortest delay. If a vehicle turns
  just then, its new facing counts, even if the contact or the margin was the earlier outline's.
- If two vehicles turn at once, either outline of one can touch either of the other's.
- A sample or a corner may be repeated. An outline may list a point along an edge, but that isn't a
  corner, so it isn't turned. A dent from rounding turned corners is no error.
- An outline with no area, two places at one time, and positions with no outline are refused. An
  outline with no positions is checked, and then ignored.
- `--ttc`, `--pet` and `--min-speed` can't be negative, and have to fit in 64 bits.
