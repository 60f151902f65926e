# Notes

## Open questions for the owner
- **Should a clump of touching grains ever be fired at?** A puff would take the good grains in it too, so
  today it never is. A bad grain in a clump, or a stone that's bigger than any grain, stays in the rice.
- **Is a blue backdrop all right?** The spec names no camera. The library expects RGB rows of white rice
  against bright blue, so that even a black grain has an outline.
- **Should a reject be spared when a good grain falls right beside it?** Today it's fired at, and the air may
  take its neighbor too. So is a bad grain that lies on a good one, if together they're the size of one.

## Rules that must always hold
1. A grain is judged once and as a whole, even if it first appears as pieces that join farther down.
2. A grain within my limits is never marked as a reject, even if it touches another good one, or the camera
   saw only part of it.
3. A lone grain that's seen whole and is outside my limits is rejected, and I'm told the true reason.
4. Every puff is timed for the grain that earned it, on the jets that this grain passes.
5. If it's too late to fire, nothing fires, and I see that counted as a miss.
6. A refused row disturbs no grain and fires nothing, and no row makes the sorter ask for memory.

## Other rules
- A grain that's right at a limit is within it. A puff that can start at the very last moment is fired.
- A verdict comes with the first row that has none of the grain. A row's verdicts are in the order that their
  grains came into view.
- The first row after `new` or `stop` counts as following a lost row, so whatever is in it is cut off.
- A grain that a lost row splits is counted once for each piece, and no piece is judged.
- Something that's unjudged for several reasons is dust first, then cut off, and then a clump.
- Row numbers and row times both have to rise, so the firmware has to widen a counter that wraps. A refused row
  whose number is then skipped counts as lost.
- `stop` keeps the tally. To change a limit or clear the tally, make a new sorter.
- A travel time that's too short for the rice isn't refused. Those rejects show up as misses.
- An obstruction is anything that has been in view for longer than the travel time.
- The sorter aborts when a count is full. One limit is 2.2 million km of fall with no lost row or `stop`, which is
  nearly 28 years at 2.5 m/s. Another is 2^56 pixels in one thing, which is 55 years of a fully blocked view of
  2,048 pixels, at 20,000 rows a second. The tally's counts go up to 2^63 - 1.
