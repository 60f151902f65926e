# ricesort
This is a library for the C firmware of a rice sorter, where rice pours past a line camera and then past a row of air
jets. You push it one row of pixels at a time. It joins the rice in them into grains, judges each grain once, and says
which jets to fire, when, and why. The firmware keeps the camera, the clock and the valves.

## Sorting rice
Lengths are in micrometers, and times are in microseconds on your clock. This program shows the sorter a whole grain
and a broken one. Save it as sort.c, in this folder.
```c
#include <stdio.h>
#include "ricesort.h"

int main(void) {
  ricesort_Pixel blue = {20, 60, 220}, white = {230, 225, 210};
  ricesort_Setup setup = {
    .camera = {.width = 12, .pixel_width = 1000, .row_height = 1000, .backdrop = blue},
    .limits = {.min_length = 5500, .min_whiteness = 150, .max_discolored_per_mille = 20,
               .max_length = 7400, .max_width = 2300, .max_dust_pixels = 1},
    .jets = {.count = 4, .travel_time = 10000, .margin = 100, .lead_time = 800},
    .waiting_time = 100000,
  };
  ricesort_SorterOrBadSetup made = ricesort_Sorter_new(&setup);
  if (made.kind != ricesort_SorterOrBadSetup_ok) return 1;

  const char *picture[] = {"............", ".#####...##.", "............"};
  for (int number = 0; number < 3; number++) {
    ricesort_Pixel row[12];
    for (int x = 0; x < 12; x++) row[x] = picture[number][x] == '#' ? white : blue;

    int64_t seen_at = 250 * number, now = seen_at + 40;
    ricesort_NothingOrBadRow pushed =
      ricesort_Sorter_push_row(&made.ok, number, (ricesort_PixelSlice){row, 12}, seen_at, now);
    if (pushed.kind != ricesort_NothingOrBadRow_ok) return 1;

    ricesort_VerdictSlice verdicts = ricesort_Sorter_verdicts(&made.ok);
    for (size_t i = 0; i < verdicts.size; i++) {
      ricesort_Outcome outcome = verdicts.data[i].outcome;
      if (outcome.kind == ricesort_Outcome_good) puts("a good grain");
      if (outcome.kind != ricesort_Outcome_puff) continue;
      printf("fire jets %d to %d, from %lld to %lld us\n", outcome.puff.first_jet, outcome.puff.last_jet,
             (long long)outcome.puff.start, (long long)outcome.puff.end);
    }
  }
  ricesort_drop_Sorter(&made.ok);
}
```
Then build the library, and run the program.
```sh
stet release ricesort.stet --lib c -o dist/c
cc -O2 -iquote dist/c sort.c dist/c/libricesort.a -pthread -o dist/sort
dist/sort
```
```text
a good grain
fire jets 3 to 3, from 10150 to 10350 us
```
Start your own firmware from hosts/c/example.c, which builds the same way, and also prints reasons and counts.
dist/c/ricesort.h explains each setting.

| Call | What it does |
|-|-|
| `ricesort_Sorter_new` | Takes the camera's sizes, the operator's limits, the jets' timing and the waiting time. |
| `ricesort_Sorter_push_row` | Takes a row's number, its RGB pixels, when it was taken, and the time now. |
| `ricesort_Sorter_verdicts` | Gives the grains that the last row or stop finished. Each is good, a puff, a miss or unjudged. |
| `ricesort_Sorter_tally` | Gives the running counts, including the misses. |
| `ricesort_Sorter_obstruction` | Reports dirt or a stuck grain that stays in view. |
| `ricesort_Sorter_dim_columns` | Reports the columns that a dim lamp or a smear keeps short of light. |
| `ricesort_Sorter_set_limits` | Changes the operator's limits while the rice is running. |
| `ricesort_Sorter_stop` | Finishes what's in view when the camera stops. |

### What every firmware has to do
- **Use a sorter from one thread at a time,** and read its verdicts after each row.
- **Keep a jet open while any puff wants it,** since puffs can overlap, and don't come in order of their start.
- **Skip a number for each row that's lost.** A jump in the times doesn't say that one was. Numbers and times both have to
  rise, so widen a counter that wraps. A refused row that isn't sent again counts as lost.
- **Use a bright blue backdrop,** and measure it with clean glass and a good lamp.
- **Use a camera that's fine enough.** Neither `pixel_width` nor `row_height` should be more than your slimmest grain's width
  squared, over its length. For 7,000 by 1,600 µm, that's 365 µm. `new` can't check this for you.
- **Set `max_length` and `max_width` to the true size of your largest grain,** since the sorter allows for the camera.
- **Start with a `waiting_time` of 100,000, and show the operator both reports.** The sorter goes on firing whatever they say.

## How it judges
- **Rice** is any pixel that's less than half as blue as the backdrop. Pixels that touch, even at a corner, are one grain.
- **A broken grain** is shorter than `min_length`, measured as calipers would, at any angle. The doubt at each tip goes to
  the grain, so a length reads about two pixels high.
- **A discolored grain** has more than the allowed share of pixels whose blue level is under `min_whiteness`, as yellow,
  red, green and black rice do. Those pixels are its **stains,** and that share is the **stain limit.**
- **A puff** uses the jets that the grain passes, from its first row to its last plus the travel time, with a margin at both
  ends. One that can't start on time isn't fired at all, and is **a miss.**
- **A clump** of touching grains is anything that's surely longer than `max_length` or wider than `max_width`.
- **Unjudged** things are counted and never fired at. They're dust, whatever is cut off by the edge of the view or a lost
  row, and the clumps that are let through. That's every clump, unless you fire at clumps.

## Leaving room in the limits
The sorter takes grains to be ovals that fall `row_height` in each row, and has no setting for speed or shape. These
amounts were measured in the simulated mill, whose pixels are 100 by 125 µm.

| For | Move |
|-|-|
| Rice that falls fast | `min_length` down by as much as it's fast, so 5,000 becomes 4,750 for 5%. For slow rice, raise `max_length` and `max_width` by its share. |
| Pointed grains | `min_length` down by about 100 µm, or 200 for very sharp tips. |
| Blunt, straight-sided grains | `max_width` up by about 300 µm. For square ends, raise it by 400 and `max_length` by 200. |

Flecks need room too, since the camera can't tell blur from a stain. A black mark can darken every pixel that it touches,
and the higher the whiteness, the less of a pixel it takes. Flecks on two grains that touch can also share a pixel and darken
it, so that the pair is rejected though each is good alone. To let these marks through, alone or touching, set
`max_discolored_per_mille` from this table.

| One black mark | Whiteness up to 150 | Up to 180 | Up to 195 |
|-|-|-|-|
| A round fleck on 2% of a grain | 30 | 35 | 40 |
| A round fleck on 5% | 65 | 75 | 80 |
| A straight streak on 2%, of any length | 90 | 135 | 190 |

It's for grains of at least 5,000 by 1,900 µm. Smaller grains, larger pixels or several marks on one grain need more. For
those, pour rice that you'd accept, and stay above the highest share of `discolored_pixels` in its verdicts.

Any room also lets through some bad grains that are just past the old limit, or lets more close pairs pass for one grain.
The room for streaks costs the most, since a limit of 190 can let through a solid stain on about a sixth of a grain.

## Changing the limits
Give `ricesort_Sorter_set_limits` a whole set of limits, between any two rows, before the first, or after a stop. It refuses
what `new` would, and then changes nothing. Keep a copy of the last set that it accepted, for the next nudge to start from.
The camera, the jets, their reaches and the waiting time stay as they were set up.

The new limits judge the rice that comes into view from the next row on. **What's already in view keeps the limits that it
came in under,** for all of it, and pieces that join take those of the first. So a clump that's in view when you turn firing
at clumps off can still be fired at. Dirt keeps its limits until a row is lost, and passes them to rice that touches it.

## Firing at clumps
To knock stained grains and dark stones out of clumps, turn on `limits.fire_at_clumps`. Start with a `jets.side_reach` of
500 µm and a `jets.time_reach` of 200 µs, which is 500 µm of fall at 2.5 m/s. Set the reaches before `new`, even if you'll
only turn firing on later, since they change nothing while it's off.

A clump is then rejected, as a **stained clump,** if it's over the stain limit as a whole. It gets one puff, from its first
discolored column and row to its last. The side reach widens that by as many whole pixels as fit, and the time reach lengthens
it at both ends, but never past the clump's own edges. Dark dirt that comes off the glass is too late for its puff, so it's a
miss. The tally counts each as a puff or a miss, and in `stained_clumps`. `clumps` has only those that were let through.

With those reaches, the simulated mill does this on a chute 20 cm wide.

| Grains a second | Firing at clumps | Bad rice knocked out | Discolored rice knocked out | Good rice lost |
|-|-|-|-|-|
| 2,000 | off | 82% | 78% | 0.14% |
| 2,000 | on | 90% | 96% | 0.69% |
| 7,000 | off | 54% | 47% | 0.31% |
| 7,000 | on | 73% | 94% | 2.4% |

Those are the totals of seeds 1 to 100. Bad rice is broken (8% of the grains) or discolored (5%), and a grain counts as
knocked out if the air meets its middle. At 7,000 a second, reaches of 0 took about 91% of the discolored rice and 1.9% of
the good. Blowing away whole clumps took 93% and 5.4%, with more misses.

## Noticing faults
Nothing is reported until it has stayed for longer than **the wait,** which is the longer of the waiting time and the travel
time. A chain of touching grains can outstay the travel time. In two seconds of the simulated mill, with clean glass, a
waiting time of 0 gave 8 false alarms at 7,000 grains a second, and 271 at 20,000. At 100,000 µs there were none.

Both reports go by a time that starts at 0, and grows from each row to the next. A step across lost rows adds nothing and
ends nothing. `stop` forgets these times, and a refused row changes none.

### Dirt on the glass
Each thing in view has a **watched time.** The rows on either side of a gap are compared as if they were neighbors, and a
thing keeps the longest time of whatever it then touches, even at a corner. Things that join take the longest too. **An
obstruction** is a thing whose watched time is more than the wait. The one with the longest is reported, and a tie goes to
the one whose verdict would come first. The report describes only the piece that was seen since the latest gap.

### A dim lamp or a smear
Too little light makes good rice look discolored. A smear that passes about half of it can also fire the jets at nothing,
and never be an obstruction. A pixel is **dim** if its blue level is under nine tenths of the backdrop's, whether or not it's
rice, so dark dirt is in both reports. A column's **dim time** starts with a dim pixel, and any other pixel ends it. The
report gives the first column whose dim time is more than the wait, the last, and how many there are.

### A dead pixel
A pixel whose red is stuck at 0 shows white rice as backdrop, so it cuts each grain that crosses it in two, and the pieces are
fired at as broken. In the simulated mill, one such column cost 4% of the good rice. The sign is a rise in `broken`, with the
extra puffs all at one place. For column 1,042, their verdicts have a `last_column` of 1,041 or a `first_column` of 1,043. The
remedy is to copy a neighbor over it in every row, as `row[1042] = row[1041]` does. The mill then lost no good rice.

## What the sorter can't do
**Some bad rice passes,** besides what's unjudged and what your room lets through.
- A clean broken grain in a clump passes, since a clump is never called broken. With firing at clumps on, that's most of
  the bad rice that's left. A pale stone passes too, and so does a small fleck in a large clump.
- Broken pieces that touch, and together are the size of a whole grain, count as one good grain.
- A squarely snapped piece is measured to its corner, so it can be well short and pass. With a `min_length` of 5,000, one of
  4,600 µm passed two times in three.
- A pale fleck that's just over the limit can pass, since blur shrinks it. At a whiteness of 150 and a limit of 20, one with
  a blue level of 140 usually passes on 2.5% of a grain, and is rejected on 5%.
- A `max_width` that's far too small is accepted, and lets bad grains through as clumps. Only the count of clumps shows it.

**Some good rice is rejected.**
- Two grains that lie on each other, and are the size of one, are judged as one. Their flecks add up and their pixels don't,
  so even two good ones can be rejected. At 2,000 a second, 16 of 262,000 good grains were rejected with a bad one this way.
- A camera that's too coarse can call a whole grain broken, since a shorter one can give the very same picture. With pixels
  of 1,000 µm, an oval of 7,000 by 1,600 can measure 6,970.
- The weakest backdrop that's accepted, whose blue is 64 above its red, can break up bluish rice, and the pieces can be fired at.

**It has to trust the firmware and the camera.**
- One row with a time far in the future is accepted if `now` is as wrong, and later rows are then refused until a `stop`.
- Neither report shows a dead pixel, unless it makes the backdrop look like rice, or dim, as one whose blue is stuck at 0 does.
- It can't know what happened in a gap, so different grains on both sides of one can add up to an obstruction. While every
  second row is lost, no time is watched, so neither new dirt nor new dimming is reported.

**Some dimming isn't reported.**
- A loss of a tenth of the light or less is missed, and can still throw out all of the good rice if its blue level is within
  a tenth of your whiteness. The mill's white rice is safe at a whiteness of 150, and is all lost at 195.
- Noise hides a little more, since one pixel that isn't dim starts the time again. With the mill's noise of 8 levels, the
  light has to fall to 87%. Until then, a whiteness over about 175 can lose its good rice with no report.
- Dimming is missed if it keeps being interrupted, by a lamp that flickers, or by rice that's so much brighter in blue than
  the backdrop that it isn't dim when the backdrop is. The rice that's lost during the wait has no warning either.
- It misses a loss of only red or green, a loss of only the rice's light if the backdrop has its own, and any dimming that
  was there when the backdrop was measured.

## Time and memory
On one x86-64 core, a row of 2,048 pixels takes about 0.9 µs with ordinary rice, and averages 40 µs when every other row starts
1,024 rejects. A call of `dim_columns` adds about 0.1 µs, or 1.5 when every column is dim. With 1,024 specks of dirt and every
third row lost, a row and a call of `obstruction` take about 60 µs. hosts/c/bench.c times all of these.

Only `new` allocates, and it takes about 4,500 bytes for each pixel of a row, or 9 MB for 2,048. Nine tenths of that is room to
count stains by each earlier whiteness that's still in view, since a new piece may turn out to belong to any older one. That
only costs time while something from before a change is in view. Ordinary rice with a change at every row, among five
whitenesses, takes about 2 µs. The worst case is about 4 ms, for 1,024 specks that came in under 221 different whitenesses.

`new` aborts the process if it can't get its memory. After that, only a full count can, which is why ricesort.h says that
`push_row` and `stop` "may stop". The counts are the rows since the last gap, the pixels in one thing that stays in view, and
the tally's. They're checked on every call, and NOTES.md has their limits, which take years to reach.

## What's proved
These hold for every setup and every series of calls. They're proved of the Stet source, and not of the machine code or your
C. Here a grain is a patch of touching rice pixels, so grains that touch are one, along with any dirt that they touch. Its
limits are those that were in force at its first row. src/picture.stet and src/ledger.stet give the exact terms.

**Each grain is found once, and whole.**
- A pixel is rice, or discolored, exactly when your backdrop and its grain's `min_whiteness` say so.
- Each grain gets exactly one verdict, from the first call that has none of it in view. Pieces that join, however far down,
  share that verdict, and patches that never touch don't. There are no other verdicts.
- The verdict has the rows, columns, times, pixels and stains of the whole grain, and of no other. Its length and width are
  the greatest and least of the calipers' 16 readings of the whole grain.
- It's marked as cut off exactly when it touches a side of the view, any number of lost rows, the first row after `new` or
  `stop`, or the last row before a `stop`.

**Each grain is judged rightly, as it was measured.**
- Dust, whatever is cut off, and a grain that measures within the limits are never rejects. Whatever is unjudged is rightly
  labeled as dust, cut off or a clump. Any other lone grain is a reject, and its reason names just the limits that it's outside.
- A clump is a reject exactly when its limits say to fire at clumps, it's over the stain limit, and it's neither dust nor cut
  off. Its reason is then "stained clump", which nothing else gets.
- Good grains aren't rejected for touching, so long as their pixels add up, which they don't when one lies on another, and may
  not when their flecks touch. That covers a clump of any number that are each within the clump's stain limit. It also covers
  a pair that passes for one grain, if each is within the pair's limits and no longer than the pair.
- A lone grain's puff has exactly its jets and its times. A clump's has exactly those of its stains, widened by the reaches and
  cut back to the clump. Either covers every discolored pixel, and uses no jet or moment that a puff at all of it wouldn't.
- A puff leaves the firmware its lead time, and a reject is a miss exactly when its puff wouldn't.
- A grain gets the same outcome whatever the waiting time is.

**The calls do what they say.**
- The tally counts each verdict once. ricesort.h lists this as proved under `push_row` and `stop`, the only calls that give
  verdicts. The "not proved" above its Sorter type is about Stet code that edits a sorter directly, and there's none.
- A setup is refused exactly when it has one of the problems in `BadSetup`, and the error names one that it has.
- A change of limits is refused exactly when `new` would refuse them, and with the same error. One that's refused, or that sets
  the limits already in force, leaves the sorter exactly as it was. Any other puts its limits in force, and keeps the rest of
  the setup, the latest verdicts, the tally, the last row's number and time, all that's in view, and every watched or dim time.
- A row is refused exactly when its width, times or order is wrong, and the error names a true fault. It then has no verdicts,
  and changes nothing else.
- Watched times and dim times follow the rules in "Noticing faults". Each report comes exactly when one of its times is more
  than the wait. `obstruction` gives the thing with the longest, and a tie goes to the one that came into view first since the
  latest gap. `dim_columns` gives the true first column, last column and count.
- No number of lost rows clears a report. Until a `stop`, there's an obstruction while dirt that's past the wait covers one of
  the same columns in each row that arrives, and a reported column stays reported while its pixels are dim.
- Asking for either report changes nothing, and never allocates or aborts. `push_row`, `stop` and `set_limits` never allocate or
  loop forever, and `set_limits` never aborts. Once a sorter is made, no index is out of range and no buffer is too small.

## What's only tested
No real camera has been tried. hosts/c/mill.c is the simulated mill, which generates rice with blur, noise, stalls, lost rows
and touching grains, and checks what the air did to each. Where grains are well spaced, the sorter judges every one correctly.
```sh
cc -O2 -iquote dist/c hosts/c/mill.c hosts/c/rice.c dist/c/libricesort.a -pthread -lm -o dist/mill
dist/mill 1         # Ordinary shifts, with the seed 1
dist/mill 1 faults  # Crowded rice, a dim lamp, smears and a dead pixel
```
`stet test --scripts` runs that, and every other test. These things are tested, and not proved.
- **A grain that's long enough measures so.** The calipers are tested against exact distances, and on ovals at any angle, with
  pixels of 80 to 300 µm and with pixels that are only just fine enough.
- **The measures tell a lone grain from a clump.** Lone ovals are tested up to 12 times as long as they're wide, with pixels from
  4 to nearly 400 µm. Clumps are tested as pairs of the largest size, end to end and side by side.
- **The share of discolored pixels is near the grain's true share.** hosts/c/flecks.c tests each limit in the table for flecks,
  on 2,000 drawn grains and touching pairs.
- **Firing at clumps knocks out more discolored rice.** The mill has no stones, so those are only tested as drawn rows.
- **One row's verdicts come in order,** which is compared with a plain flood fill. A tie between obstructions follows that order.
- **An obstruction has the right lengths, widths and cut-off mark.**
- **Sorters with different waiting times give the same verdicts,** in the same order, and the same counts.
- **The advice on faults works in the mill.** 100,000 µs is long enough for crowded rice, a dim lamp or a smear makes columns
  dim, and copying a neighbor mends a dead pixel.
- **The counts of rows and pixels don't abort before their limits.**

Some figures were measured once, and no test keeps them true. They're the room for speed and shape, the table for firing at
clumps, and what's said of snapped pieces and of the weakest backdrop.
