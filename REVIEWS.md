# Reviews

## 2027-01-06, at 9e1c4a3
There's one small bug, in measuring. None was found in changing the limits.

### What was tried
All of it went through the C library, from callers that aren't committed.
- **A separate model that keeps every pixel,** on 100,000 drawn sorters, with 5.6 million verdicts and 4.9 million
  changes, accepted or refused. It had joins across changes, ties, lost and refused rows, stops, widths of 1 to 140,
  and numbers, times and reaches near their tops. Every verdict, count, error and obstruction agreed. Only `new` allocated.
- **The mill from before `set_limits`,** on the old library and the new. Ten seeds print the same.
- **Ovals of known size,** right at the limits and at any angle, with pixels of 50 to 1,000 µm and two backdrops.
- **Memory and time,** with the benchmark's rows of up to 65,535 pixels. Both are near README.md's figures.

In the rows below, the setup, colors and times are those of TICKET.md's cases, except where one is named.

### Bug: a coarse camera can call a slim grain broken when it's long enough
- **Input.** Pixels are 1,000 µm square, `min_length` is 7,000 and `max_length` is 7,400. A clean white oval of 7,000 by
  1,600 µm falls at just the right speed. Its middle is 6,000 µm across and 6,500 down, and it lies at 109° to the rows.
  Each pixel is a blend, by how much of it the oval covers. These rows, as 4 to 8, give the same answer:
  ```text
  ......#.....
  .....##.....
  .....##.....
  .....##.....
  .....#......
  ```
- **Right answer.** Good. SPEC.md says that grains within the limits are never rejects, and NOTES.md that one right at
  a limit is within it. It's a lone, clean oval at the right speed, so none of rule 2's exceptions fits.
- **What it did.** It measured 6,970 µm, and gave a puff on jets 1 to 2, from 1,390 to 1,810, as broken.
- **How often.** In 137 of 20,000 drawn places and angles, and in 8 with pixels of 700 µm. This oval never read more
  than 45 µm short. Ovals of 5,000 by 1,300 and 6,000 by 1,600 fail too. None failed with pixels of 300 to 600 µm.

### For the owner to decide
Each of these follows from README.md or NOTES.md, so none is counted as a bug. Each was seen, and could hurt.
1. **Dirt keeps old limits for as long as it stays, and passes them to rice.** Start with firing at clumps on, a stain
   limit of 0, and a pale speck, `..#`. Turn firing off, and set the stain limit to 100. A minute later, a grain of 3 by 5
   pixels with one brown one takes the speck away. It's fired at as a stained clump, though it's good by itself. The
   speck was being reported as an obstruction. An ordinary clump that's in view when firing is turned off is fired at too.
2. **A new grain that touches an older one gets the old limits.** A white grain comes into view under a whiteness of 161,
   which is then changed to 150. A cream one comes in beside it on the next row (`...#`, four of `...#c`, `....c`). Each
   is within the limits that it came in under, and the pair is rejected as discolored.
3. **Dirt and nudges slow every row.** At 2,048 pixels, ordinary rice took 0.7 µs a row. It took 10 with 20 specks that
   each came under another whiteness, and 26 with 50. The benchmark's worst case took 3,700, and the mill has 50 for a row.
   `new` takes 9.2 MB at that width, even if the limits never change.
4. **A `max_width` that's far too small is accepted.** After a change to 0, a brown grain of 4 by 5 pixels is let
   through as a clump. Only the count of clumps shows it.
5. **One row with a time far in the future stops the sorting.** If `now` is as wrong, it's accepted, and the rows after it
   are refused as out of order until a `stop`.
6. **Rows that are dropped without skipping a number can reject a good grain.** One of five rows, with the middle three
   dropped, is fired at as broken, though the times show the gap.
7. **Two good grains that lie on each other can be rejected.** Two that are each right at the stain limit are fired at
   as discolored when they share a column (`...x#x`, four of `...###`).
8. **Some bad rice passes.** A brown grain does if it touches dirt, the side of the view or a lost row. So do two broken
   pieces that touch, and a brown grain that's a tenth of a clump. In the mill's camera, an oval that's 300 µm short
   passes 31% of the time, and one that's 350 short never did.

Fast, pointed and blunt grains, and blurred flecks, weren't measured again. README.md has the room to leave for them.

## 2027-01-07, at d72cbab
There's one more small bug, where blurred flecks meet. This review looked where the last one didn't.

### What was tried
All of it went through the C library, from callers that aren't committed.
- **Other rice:** fast, slow, pointed, blunt, snapped, flecked, streaked, touching, and hanging over a side of the view.
  README.md's room to leave held, apart from item 5 below and 1 of 800 grains with square ends.
- **Other cameras:** pixels up to ten times as tall as they're wide and the reverse, five backdrops, and noise.
- **The mill with faults:** smears on the glass, a dim lamp, a dead pixel, and up to 20,000 grains a second.
- **One thing changed at a time,** on 3,000 drawn sorters with 1.3 million verdicts. No answer changed that shouldn't with
  mirrored rows, another clock, other jets, other green levels, or refused rows in between.
- **The C side,** on the same sorters: rows that are unaligned, read-only or next to unmapped memory, a sorter that's
  moved at every row, junk in a struct's padding, other floating-point modes, and four sorters on threads with 32 KB
  stacks. None changed an answer, and dropping a sorter leaked nothing. The example works under six sets of compiler flags.
- **README.md's table for firing at clumps,** from seeds 1 to 100. All twelve figures are right.

### Bug: two good grains can be rejected for touching, with neither lying on the other
- **Input.** The setup, colors and times are those of TICKET.md's cases, with a stain limit of 40 and firing at clumps on.
  Two white grains, each 2,000 by 5,500 µm, meet tip to tip. Each has a brown tip that covers 0.3 of a pixel, which is 29
  in 1,000 of the grain. Rows 1 to 5 and 7 to 11 are `....##......`. Row 6 is backdrop, but for column 4, which both tips
  share. That's 60% brown, or (80, 72, 112).
- **Right answer.** An unjudged clump. NOTES.md's rule 8 says that a clump of grains that are each within the stain limit is
  never rejected, so long as none lies on another. Rule 2 has an exception for blurred flecks, but rule 8 has none, and
  these are within the limit as measured too. Either one alone, with (50, 66, 166) in row 6, is called good, with no stains.
- **What it did.** Row 12 gave a puff on jet 1, from 1,590 to 1,610, as a stained clump, with 1 of 21 pixels discolored.
- **How often.** It happens with the mill's camera and limits too, when flecks touch. Take ovals of 6,200 by 1,900 µm, each
  with a black fleck on under 1.8% of it. Of pairs that were both called good alone, 25 of 736 were rejected tip to tip, and
  9 of 704 side by side. In one, 14 of 739 and 14 of 747 pixels became 30 of 1,488. With README.md's room for blurred
  flecks, none of 3,000 pairs was rejected.

README.md's proved rule isn't false, since it needs the grains' pixels to add up. But it names only lying on another as a
way that they don't.

### For the owner to decide
Each of these follows from README.md or NOTES.md, so none is counted as a bug. Each was seen, and could hurt. The camera and
limits are the mill's. Items 1 to 3 are from five seconds of its rows, with well-spaced rice where there's any.
1. **A faint smear, or a dim lamp, throws out good rice with no warning.** A smear 5 pixels wide that passes 70% of the
   light had 955 of 17,759 good grains knocked out as discolored. With the whole lamp at 70%, all 17,759 were. No
   obstruction was reported. At 80%, none was lost.
2. **Dirt that passes about half of the light fires the jets at nothing, and may never be reported.** Noise makes it come
   and go, so each showing is a new grain with a new watched time. That same smear at 50%, with no rice at all, got 5,788
   puffs and no obstruction. At 48% it was reported, and got none. A smear with soft edges did much the same, at 48 to 50%.
3. **One dead pixel cuts good grains in two.** With one column's red level stuck at 0, 650 of 17,759 good grains were
   knocked out, and the count of broken ones rose from 1,555 to 2,777. Nothing was reported.
4. **Crowded rice is reported as dirt.** With clean glass and no lost rows, an obstruction came and went 15 times in five
   seconds at 7,000 grains a second, and 694 times at 20,000. There was none at 2,000. Firmware that tells the operator at
   each report, as ricesort.h says to, will raise false alarms.
5. **The room for blurred flecks only fits a round fleck, at a whiteness near 150.** README.md says that 28 lets through a
   black fleck on 2% of a grain. On an oval of 5,000 by 1,900 µm, that fleck was rejected 24% of the time at a whiteness of
   180, and 84% at 195. At 150, a black streak of 45 by 4,000 µm, on 1.95% of a larger grain, was rejected 95% of the time.
6. **Blur also hides pale flecks.** One with a blue level of 140, on 2.5% of a grain, passed a limit of 2% from 83 to 97% of
   the time. On 5% it never did. Rule 3 has no exception for that.
7. **A piece that has snapped squarely can be well short and pass,** since its length is measured to a corner. With a
   `min_length` of 5,000, one of 4,600 µm passed two times in three. One of 4,500 with both ends snapped always did. Tall
   pixels also let more through, at any angle. With pixels of 100 by 500 µm, an oval of 4,300 passed 89% of the time.
8. **The weakest backdrop that's accepted can shred bluish rice.** Against (156, 170, 220), with noise of 8 levels, a good
   grain of (200, 210, 230) came apart into several verdicts in 412 of 500 tries, and drew a puff in 68. The mill's white
   rice was always good against it.
