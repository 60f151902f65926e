# Reviews

## 2027-01-06, at 9e1c4a3
There's one small bug, in measuring. None was found in changing the limits.

### What was tried
All of it went through the C library, from callers that aren't committed.
- **A separate model that keeps every pixel,** on 100,000 drawn sorters, with 5.6 million verdicts and 4.9 million
  changes, accepted or refused. It had joins across changes, ties, lost and refused rows, stops, widths of 1 to 140,
  and numbers, times and reaches near their tops. Every verdict, count, error and obstruction agreed. Only `new` allocated.
- **The mill from before `set_limits`,** on the old library and the new. Ten seeds print the same.
- **Ovals of known size,** right at the limits and at any angle, with pixels of 50 to 1,000 µm and two backdrops.
- **Memory and time,** with the benchmark's rows of up to 65,535 pixels. Both are near README.md's figures.

In the rows below, the setup, colors and times are those of TICKET.md's cases, except where one is named.

### Bug: a coarse camera can call a slim grain broken when it's long enough
- **Input.** Pixels are 1,000 µm square, `min_length` is 7,000 and `max_length` is 7,400. A clean white oval of 7,000 by
  1,600 µm falls at just the right speed. Its middle is 6,000 µm across and 6,500 down, and it lies at 109° to the rows.
  Each pixel is a blend, by how much of it the oval covers. These rows, as 4 to 8, give the same answer:
  ```text
  ......#.....
  .....##.....
  .....##.....
  .....##.....
  .....#......
  ```
- **Right answer.** Good. SPEC.md says that grains within the limits are never rejects, and NOTES.md that one right at
  a limit is within it. It's a lone, clean oval at the right speed, so none of rule 2's exceptions fits.
- **What it did.** It measured 6,970 µm, and gave a puff on jets 1 to 2, from 1,390 to 1,810, as broken.
- **How often.** In 137 of 20,000 drawn places and angles, and in 8 with pixels of 700 µm. This oval never read more
  than 45 µm short. Ovals of 5,000 by 1,300 and 6,000 by 1,600 fail too. None failed with pixels of 300 to 600 µm.

### For the owner to decide
Each of these follows from README.md or NOTES.md, so none is counted as a bug. Each was seen, and could hurt.
1. **Dirt keeps old limits for as long as it stays, and passes them to rice.** Start with firing at clumps on, a stain
   limit of 0, and a pale speck, `..#`. Turn firing off, and set the stain limit to 100. A minute later, a grain of 3 by 5
   pixels with one brown one takes the speck away. It's fired at as a stained clump, though it's good by itself. The
   speck was being reported as an obstruction. An ordinary clump that's in view when firing is turned off is fired at too.
2. **A new grain that touches an older one gets the old limits.** A white grain comes into view under a whiteness of 161,
   which is then changed to 150. A cream one comes in beside it on the next row (`...#`, four of `...#c`, `....c`). Each
   is within the limits that it came in under, and the pair is rejected as discolored.
3. **Dirt and nudges slow every row.** At 2,048 pixels, ordinary rice took 0.7 µs a row. It took 10 with 20 specks that
   each came under another whiteness, and 26 with 50. The benchmark's worst case took 3,700, and the mill has 50 for a row.
   `new` takes 9.2 MB at that width, even if the limits never change.
4. **A `max_width` that's far too small is accepted.** After a change to 0, a brown grain of 4 by 5 pixels is let
   through as a clump. Only the count of clumps shows it.
5. **One row with a time far in the future stops the sorting.** If `now` is as wrong, it's accepted, and the rows after it
   are refused as out of order until a `stop`.
6. **Rows that are dropped without skipping a number can reject a good grain.** One of five rows, with the middle three
   dropped, is fired at as broken, though the times show the gap.
7. **Two good grains that lie on each other can be rejected.** Two that are each right at the stain limit are fired at
   as discolored when they share a column (`...x#x`, four of `...###`).
8. **Some bad rice passes.** A brown grain does if it touches dirt, the side of the view or a lost row. So do two broken
   pieces that touch, and a brown grain that's a tenth of a clump. In the mill's camera, an oval that's 300 µm short
   passes 31% of the time, and one that's 350 short never did.

Fast, pointed and blunt grains, and blurred flecks, weren't measured again. README.md has the room to leave for them.
