# Notes

## Open questions
- **Should a delay's close call run only from leaving the ground to arriving on it?** SPEC.md speaks
  both of "occupying the same ground" and of "one leaving and another arriving". The shortest delay
  is the same either way. As built, any two moments on the same ground count, so two touches of a
  parked car 1.9 s apart are one incident with `--ttc 0 --pet 1000`. The alternative makes them two,
  and moves the start and end of most incidents that have a delay.
- **Should wavering count as a course?** As built it does, since motion is a steady slide between
  samples. A car that stands 500 mm behind another, and wavers by 1 mm in 1 ms, gets an incident with
  a time to collision of 499 ms. The alternative is to take a course over some least time.
- **Should a unit that's too coarse for headings be refused?** As built it's measured. With whole
  metres, braking behind a stopped car got the wrong kind at 28 of 90 bearings, and with decimetres at
  none. The alternative is to refuse, or warn of, an outline whose stride is under a few units.
- **Should a file have to end with a line break?** As built it needn't, which is usual for CSV. So a
  file that's cut off inside its last number is measured with that shorter number, and can show a
  close call that never happened. The alternative refuses it, along with some files written by hand.

## Rules that must always hold
1. Contact between samples is never missed, however brief, and none is reported that didn't happen.
2. Times are exact. Nothing is rounded until it's printed, however large the numbers are.
3. One continuous close call makes one incident, and two with a gap between them make two.
4. The order in which vehicles are listed changes nothing.
5. An incident shows the shortest time to collision and the shortest delay that it had, if they
   were within the limits.
6. Input that doesn't make sense is refused, and never measured.
7. Two vehicles going the same way along a straight road are `following`, at any bearing, moving or
   stopped, while their positions are off by much less than a stride (README.md defines it).
8. A sample that lies on the steady slide between its neighbors changes nothing.

## Other rules
- Outlines that only touch at an edge or a corner are in contact, and a margin equal to its limit is
  close.
- Of equal margins, the earliest is shown. If both vehicles led by the same delay at the same moment,
  the leader is the first by name. Names are compared byte by byte, so 10 comes before 9.
- At a sample, the course that leads to it and the course that leaves it both count.
- Vehicles that exist together for only an instant can touch, but have no time to collision.
- A collision that's predicted for after either vehicle's last sample is still reported, but doesn't
  make its incident last beyond that sample.
- An incident's kind comes from the headings at its first contact, or else at its shortest time to
  collision, or else as each vehicle was on the ground with the shortest delay.
- A corner may be repeated or lie along an edge, and a sample may be repeated. An outline with no
  area, two places at one time, and positions with no outline are refused. An outline with no
  positions is checked, and then ignored.
