# Notes

## Open questions
SPEC.md is a short brief, so these were decided without the owner.
- **Should an outline turn with its vehicle?** SPEC.md speaks only of positions and a steady slide,
  so each vehicle has one outline, which never rotates. A vehicle that turns a corner needs an
  outline that suits its whole route.
- **How close is a close call?** By default, a time to collision of at most 1500 ms, or a delay of
  at most 1000 ms between two vehicles on the same ground. Options change both.
- **Where do the three kinds divide?** At 30 and 150 degrees between the directions of travel.
- **When is a close call over?** A collision course counts until the collision that it predicts, so
  braking for a moment doesn't split it from the narrow pass that follows.

## Rules that must always hold
1. Contact between samples is never missed, however brief, and none is reported that didn't happen.
2. Times are exact. Nothing is rounded until it's printed, however large the numbers are.
3. One continuous close call makes one incident, and two with a gap between them make two.
4. The order in which vehicles are listed changes nothing.
5. An incident shows the shortest time to collision and the shortest delay that it had.
6. Input that doesn't make sense is refused, and never measured.
