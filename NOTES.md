# Notes

## Open questions for the owner
- **Should a clump of touching grains ever be fired at?** A puff would take the good grains in it too, so
  today it never is. A bad grain in a clump, or a stone that's bigger than any grain, stays in the rice.
- **Is a blue backdrop all right?** The spec names no camera. The library expects RGB rows of white rice
  against bright blue, so that even a black grain has an outline.
- **Should a reject be spared when a good grain falls right beside it?** Today it's fired at, and the air may
  take its neighbor too. So is a bad grain that lies on a good one, if together they're the size of one.
- **Is it all right that two good grains can be rejected when one lies on the other?** If together they're the size
  of one and both show a fleck, the flecks add up and the pixels don't. Two with 1.97% each read as one with 2.55%.
  Sparing them would take a test of shape that also spares some bad grains.
- **Should a stain get the benefit of the doubt, as a length does?** Today the limit counts pixels, and blur makes a
  dark fleck look bigger. In the mill's camera, with a limit of 2%, a black fleck on 1.8% of a grain gets it rejected
  about a third of the time, and one on 1.4% didn't. An allowance would pass some grains that are over the limit.
- **How much does the rice's speed vary, and how is it shaped?** Lengths assume ovals that fall `row_height` in each
  row. In the mill's camera, an upright grain right at `min_length` is called broken 3% of the time if it's 3% fast,
  and 69% if it's 5% fast. So is 1 in 300 of slim, pointed ones at the right speed. A blunt grain with straight sides,
  right at `max_width`, is called a clump a third of the time. Today the operator has to leave room in the limits.
  A setting for each could do that instead.

## Rules that must always hold
1. A grain is judged once and as a whole, even if it first appears as pieces that join farther down.
2. A grain within my limits is never marked as a reject, even if it touches another good one, or the camera
   saw only part of it. The open questions have the cases that the camera can't tell from a bad grain.
3. A lone grain that's seen whole, and is too short or too stained, is rejected, and I'm told the true reason. One
   that's short by less than about two pixels may pass. It's never let through as a clump if it's an oval within
   `max_length` and `max_width`.
4. Every puff is timed for the grain that earned it, on the jets that this grain passes.
5. If it's too late to fire, nothing fires, and I see that counted as a miss.
6. A refused row disturbs no grain and fires nothing, and no row makes the sorter ask for memory.
7. Dirt that stays in view is reported once it has been watched for longer than the travel time, and lost rows
   never clear that report.

## Other rules
- A grain that's right at a limit is within it. A puff that can start at the very last moment is fired.
- A verdict comes with the first row that has none of the grain. A row's verdicts are in the order that their
  grains came into view.
- The first row after `new` or `stop` counts as following a lost row, so whatever is in it is cut off.
- Only a skipped number says that a row was lost. A jump in the rows' times doesn't.
- Broken pieces that touch, and together are the size of one whole grain, are counted as one good grain.
- A grain that a lost row splits is counted once for each piece, and no piece is judged.
- Something that's unjudged for several reasons is dust first, then cut off, and then a clump.
- Row numbers and row times both have to rise, so the firmware has to widen a counter that wraps. A refused row
  whose number is then skipped counts as lost.
- `stop` keeps the tally. To change a limit or clear the tally, make a new sorter.
- A travel time that's too short for the rice isn't refused. Those rejects show up as misses.
- Even a speck that would count as dust can be an obstruction.
- The sorter aborts when a count is full. One limit is 2.2 million km of fall with no lost row or `stop`, which is
  nearly 28 years at 2.5 m/s. Another is 2^56 pixels in one thing, which is 55 years of a fully blocked view of
  2,048 pixels, at 20,000 rows a second. The tally's counts go up to 2^63 - 1.
