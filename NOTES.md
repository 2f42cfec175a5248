# Notes

## Open questions about the spec
- **Which night is it?** The spec doesn't say, and without an answer a plan could win by observing
  at noon or all week. The target list gives the night's start and end, and a plan that observes
  outside them fails. The sun isn't looked at.
- **Can observations overlap?** We take it that there's one telescope, so a plan with an overlap
  fails. Otherwise it would be paid twice for the same minutes.
- **Is priority 1 high or low?** The spec weighs time by priority, so a larger number counts for
  more. A list that ranks its best target as 1 has to be turned around first.
- **Does the moon count once it has set?** The spec says "every observation", so it does.
- **Does airmass matter in the middle of an observation?** The spec asks only about the start and
  the end. So a long observation of a target that dips under the pole and climbs again can pass.
- **Does a plan fail if the scheduler's own airmass or moon numbers are wrong?** No. They're never
  read, and only the recomputed ones are held against the limits.

## Rules that must always hold
1. In the chosen plan, every target's recomputed airmass is below its limit, at both the start and
   the end of its observation.
2. In the chosen plan, every observation stays at least the required angle from the moon.
3. A run that was killed, crashed or failed rechecking is never chosen.
4. No plan that passes observes more priority-weighted time than the chosen one, and no plan gets
   credit for time that the night doesn't have.
5. Among equally good plans the smallest penalty wins, whichever run finishes first.
6. Every penalty gets one run, and a run that takes too long is killed with all that it started.
