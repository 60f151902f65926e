# Notes

## Open questions for the owner
There are none.

## Rules that must always hold
1. A grain is judged once and as a whole, even if it first appears as pieces that join farther down. All of a grain or a
   clump is judged by the limits that were in force when its first piece came into view. Those are "my limits" below.
2. A grain within my limits is never marked as a reject, even if the camera saw only part of it. Nor is a clump of grains
   that are each within my stain limit, however many there are. The reason "stained clump" marks a clump, and not the good
   grains in it. The only exceptions are what the camera can't tell from a bad grain:
   - grains that lie on each other
   - a grain near a limit that falls fast, is pointed or has a blurred fleck, and flecks that touch and darken a shared pixel
   - a dead pixel, too little light, or bluish rice on a weak backdrop, since the sorter has to trust its pixels
   - for length, a pixel whose longer side is more than the grain's width squared, over its length
3. A lone grain that's seen whole, and is too short or too stained, is rejected, and I'm told the true reason. One
   that's short by less than about two pixels may pass, and so may a squarely snapped piece that's long enough to its
   corner, or one whose pale fleck is just over the limit. It's never let through as a clump if it's an oval within
   `max_length` and `max_width`.
4. With `fire_at_clumps` on, a clump that's seen whole, and is over my stain limit as a whole, is rejected as a stained
   clump, and is never called broken. With it off, no clump is rejected.
5. Every puff is timed for the grain or the clump that earned it, on jets that it passes. A clump's puff covers every
   discolored pixel in it, and never uses a jet or a moment that a puff at the whole clump wouldn't.
6. If it's too late to fire, nothing fires, and I see that counted as a miss.
7. Dirt that stays in view is reported once it has been watched for longer than the wait, and a column is reported exactly
   when it has been dim for longer than that. Lost rows never clear either report.
8. A change of limits is refused exactly when a new sorter with them would be, with the same error, and then changes nothing.
9. A refused row or a change of limits gives no verdicts, and doesn't disturb a grain, the counts, the rows' order or either
   report. A change also keeps the latest verdicts. No row and no change ever makes the sorter ask for memory.

## Other rules
- A grain that's right at a limit is within it. A puff that can start at the very last moment is fired.
- A row's verdicts are in the order that their grains came into view.
- A verdict and an obstruction say where their discolored pixels are, even with `fire_at_clumps` off.
- A reject is fired at even with a good grain beside it or under it.
- A grain that a lost row splits is counted once for each piece.
- Something that's unjudged for several reasons is dust first, then cut off, and then a clump.
- A setup with several problems is refused for the first in `BadSetup`, and a row for the first in `BadRow`.
- `stop` keeps the tally and the limits. To clear the tally, or change the camera or the jets, make a new sorter.
- A travel time that's too short for the rice isn't refused. Those rejects show up as misses.
- Even a speck that would count as dust can be an obstruction.
- The row after a gap is read like any other, so a pixel in it that isn't dim ends its column's dim time.
- The sorter aborts when a count is full. One limit is 2.2 million km of fall with no lost row or `stop`, which is
  nearly 28 years at 2.5 m/s. Another is 2^56 pixels in one thing, which is 55 years of a fully blocked view of
  2,048 pixels, at 20,000 rows a second. The tally's counts go up to 2^63 - 1.
