# Notes

## Open questions for the owner
There are none.

## Rules that must always hold
1. A grain is judged once and as a whole, even if it first appears as pieces that join farther down.
2. A grain within my limits is never marked as a reject, even if it touches another good one, or the camera
   saw only part of it. The exceptions are what the camera can't tell from a bad grain: two that lie on each other
   and pass for one, and one that's near a limit and falls fast, is pointed or has a blurred fleck. The reason
   "stained clump" marks a clump, and not the good grains in it. The sorter has to trust its pixels, so the firmware
   copies a neighbor over a dead one, and nothing makes up for too little light (rule 14 has its report). The promise about
   length holds where a pixel's longer side is at most the grain's width squared, over its length.
3. A lone grain that's seen whole, and is too short or too stained, is rejected, and I'm told the true reason. One
   that's short by less than about two pixels may pass, and so may one whose pale fleck is just over the limit. It's
   never let through as a clump if it's an oval within `max_length` and `max_width`.
4. Every puff is timed for the grain or the clump that earned it, on jets that it passes. A clump's puff covers every
   discolored pixel in it, and never uses a jet or a moment that a puff at the whole clump wouldn't.
5. If it's too late to fire, nothing fires, and I see that counted as a miss.
6. A refused row disturbs no grain and fires nothing, and no row makes the sorter ask for memory.
7. Dirt that stays in view is reported once it has been watched for longer than the wait, and lost rows never
   clear that report. The wait is the longer of the waiting time and the travel time.
8. A clump of touching grains that are each within my stain limit is never rejected, however many there are, so long
   as none lies on another. The exception is blurred flecks, which can darken a shared pixel where they touch, though each
   grain is good alone. The camera can't tell that from a stain, so I leave room for it in the stain limit.
9. With `fire_at_clumps` on, a clump that's seen whole, and is over my stain limit as a whole, is rejected as a stained
   clump, and is never called broken. With it off, no clump is rejected, and the reaches change nothing.
10. All of a grain or a clump is judged by one set of limits, which is the one in force when its first piece came into
    view. Those are "my limits" in the rules above, and they also say which of its pixels are discolored. So a clump
    that's in view when firing at clumps is turned off can still be fired at.
11. A change of limits is refused exactly when a new sorter with them would be, with the same error. A refused change
    changes nothing.
12. Setting the limits that are already in force changes no answer.
13. A change never makes the sorter ask for memory. It gives no verdicts, and disturbs none of the latest verdicts,
    the counts, the rows' order or the watched times.
14. A column is reported exactly when it has been dim for longer than the wait, and lost rows never clear that report.
15. Neither report, and no waiting time, changes a verdict or a count.
16. A refused row or a change of limits disturbs neither report.

## Other rules
- A grain that's right at a limit is within it. A puff that can start at the very last moment is fired.
- A verdict comes with the first row that has none of the grain. A row's verdicts are in the order that their
  grains came into view.
- The first row after `new` or `stop` counts as following a lost row, so whatever is in it is cut off.
- Only a skipped number says that a row was lost. A jump in the rows' times doesn't.
- A verdict and an obstruction say where their discolored pixels are, even with `fire_at_clumps` off.
- A reject is fired at even with a good grain beside it or under it.
- Two grains that lie on each other, and are the size of one, are judged as one. Their flecks add up and their pixels
  don't, so two good ones can be rejected.
- Broken pieces that touch, and together are the size of one whole grain, are counted as one good grain.
- A grain that a lost row splits is counted once for each piece, and no piece is judged.
- Something that's unjudged for several reasons is dust first, then cut off, and then a clump.
- Row numbers and row times both have to rise, so the firmware has to widen a counter that wraps. A refused row
  whose number is then skipped counts as lost.
- `stop` keeps the tally and the limits. To clear the tally, or change the camera or the jets, make a new sorter.
- Dirt keeps the limits that it came into view under, and rice that touches it is a part of it. After a lost row, each
  piece is new, and has the limits that are then in force.
- `new` may take about 9 MB for a row of 2,048 pixels, so that no change of limits ever has to wait or be refused.
- A travel time that's too short for the rice isn't refused. Those rejects show up as misses.
- A camera that's too coarse for the rice isn't refused, since the setup doesn't say how slim a grain can be.
- Even a speck that would count as dust can be an obstruction.
- The row after a gap is read like any other, so a pixel in it that isn't dim ends its column's dim time.
- The sorter aborts when a count is full. One limit is 2.2 million km of fall with no lost row or `stop`, which is
  nearly 28 years at 2.5 m/s. Another is 2^56 pixels in one thing, which is 55 years of a fully blocked view of
  2,048 pixels, at 20,000 rows a second. The tally's counts go up to 2^63 - 1.
