# ricesort
A library for a rice sorter's C firmware. Push it one row of camera pixels at a time. It joins the rice in
them into grains, judges each grain once, and says which air jets to fire, when, and why. The firmware keeps
the camera, the clock and the valves.

## Try it
```sh
stet release ricesort.stet --lib c -o dist/c
cc -O2 -iquote dist/c hosts/c/example.c dist/c/libricesort.a -pthread -o dist/example
dist/example
```
```text
jets 2 to 2, from 10150 to 10350 us: broken
jets 3 to 3, from 10150 to 11100 us: discolored
1 good, 2 puffs, 0 misses
```
Start your firmware from hosts/c/example.c. dist/c/ricesort.h explains each setting. For a whole simulated
mill, which generates rice and checks what the air did to each grain:
```sh
cc -O2 -iquote dist/c hosts/c/mill.c hosts/c/rice.c dist/c/libricesort.a -pthread -lm -o dist/mill
dist/mill
dist/mill 1 faults  # Crowded rice, a dim lamp, smears and a dead pixel, with the seed 1
```

## Calling it
Lengths are in micrometers, and times are in microseconds on your clock. Use a sorter from one thread at a time.

| Call | What it does |
|-|-|
| `ricesort_Sorter_new` | Takes the camera's sizes, the operator's limits, the jets' timing and the waiting time. Only this call allocates, about 4,500 bytes for each pixel of a row. |
| `ricesort_Sorter_push_row` | Takes a row's number, its RGB pixels, when it was taken, and the time now. |
| `ricesort_Sorter_verdicts` | Gives the grains that the last call finished. Each is good, a puff, a miss or unjudged. |
| `ricesort_Sorter_tally` | Gives the running counts, including the misses. |
| `ricesort_Sorter_obstruction` | Reports dirt or a stuck grain that stays in view. |
| `ricesort_Sorter_dim_columns` | Reports the columns that a dim lamp or a smear keeps short of light. |
| `ricesort_Sorter_set_limits` | Changes the operator's limits while the rice is running. |
| `ricesort_Sorter_stop` | Finishes what's in view when the camera stops. |

Puffs can overlap, and don't come in order of their start, so keep a jet open while any puff wants it.

## How it judges
- **Outline.** The backdrop has to be bright blue. A pixel that's less than half as blue is rice, and pixels
  that touch, even at a corner, are one grain.
- **Broken** means shorter than `min_length`, measured as calipers would, at any angle. The doubt at each tip
  goes to the grain, so a length reads about two pixels high.
- **The camera has to be fine enough.** The promise that a grain which is long enough isn't called broken holds where a
  pixel's longer side is at most the grain's width squared, over its length. For 7,000 by 1,600 µm, that's 365 µm, for
  both `pixel_width` and `row_height`. Work it out for your slimmest rice, since `new` can't. With larger pixels, a
  shorter grain can give the very same picture.
- **Discolored** means that more than the allowed share of its pixels reflect too little blue light, as
  yellow, red, green and black rice do. It's a share of the pixels that the camera sees, with no allowance for blur.
- **A puff** uses the jets that the grain passes, from its first row to its last plus the travel time, with a
  margin at both ends. One that can't start on time isn't fired, and is **a miss**.
- **A clump** of touching grains is anything that's surely longer than `max_length` or wider than `max_width`. Set
  those to the true size of your largest grain, since the sorter allows for the camera.
- **Unjudged** things are counted and never fired at. They're dust, whatever is cut off by the edge of the view or
  a lost row, and the clumps that are let through. That's every clump, unless you fire at clumps.

## Changing the limits
Give the sorter a whole set of limits, between any two rows, before the first, or after a stop.
```c
ricesort_Limits limits = setup.limits;
limits.min_whiteness = 161;
ricesort_NothingOrBadSetup changed = ricesort_Sorter_set_limits(sorter, &limits);
if (changed.kind == ricesort_NothingOrBadSetup_ok) {
  setup.limits = limits;  // The next nudge starts from these.
} else {
  // Nothing has changed. changed.failed is the error that ricesort_Sorter_new would give.
}
```
Rice that comes into view from the next row on is judged by the new limits, until the next change. The camera, the jets,
their reaches and the waiting time stay as they were set up. The counts, the rows' order and both reports carry on, and the
latest verdicts can still be read.

**What's already in view keeps the limits that it came in under,** for all of it, however often they change. Pieces that
join take those of the first. So a change leaves no grain unjudged, and judges none by a mix of two sets. It also means
that a clump that's in view when you turn firing at clumps off can still be fired at.

A new piece may turn out to belong to any older one, so the sorter counts its stains by each earlier whiteness that's
still in view. The room for that is nine tenths of the memory that `new` takes. It only costs time while something from
before a change is in view, which for dirt is until it comes off or a row is lost.

## Firing at clumps
To knock stained grains and dark stones out of clumps, set these before `ricesort_Sorter_new`. Firmware that leaves
them at zero has it off, and while it's off the reaches change nothing. `set_limits` can turn it on or off later, but
can't change the reaches.
```c
setup.limits.fire_at_clumps = true;
setup.jets.side_reach = 500;  // Micrometers
setup.jets.time_reach = 200;  // Microseconds, which is 500 µm of fall at 2.5 m/s
```
A clump is then rejected, as a **stained clump**, if its share of discolored pixels is more than
`max_discolored_per_mille`. It gets one puff, from its first discolored column and row to its last. The side reach
widens that by as many whole pixels as fit, and the time reach lengthens it at both ends, but never past the clump's
own edges. If that puff can't start on time, none of it is fired, and it's a miss, as dark dirt is when it comes off the
glass. The tally counts it as a puff or a miss, and in `stained_clumps`. `clumps` has only those that were let through.

Start from the reaches above. With them, the simulated mill does this on a chute 20 cm wide:

| Grains a second | Firing at clumps | Bad rice knocked out | Discolored rice knocked out | Good rice lost |
|-|-|-|-|-|
| 2,000 | off | 82% | 78% | 0.14% |
| 2,000 | on | 90% | 96% | 0.69% |
| 7,000 | off | 54% | 47% | 0.31% |
| 7,000 | on | 73% | 94% | 2.4% |

Those are the totals of `dist/mill 1` to `dist/mill 100`. Bad rice is broken (8% of the grains) or discolored (5%), and
a grain counts as knocked out if the air meets its middle. At 7,000 a second, reaches of 0 took about 91% of the
discolored rice and 1.9% of the good. Blowing away whole clumps took 93% and 5.4%, with more misses.

These all still pass:
- **A clean broken grain in a clump,** since a clump is never called broken. That's most of the bad rice that's left.
- **A pale stone,** which has no discolored pixels.
- **A small fleck in a large clump,** since the share is of the whole clump.

## Leaving room in the limits
The sorter takes grains to be ovals that fall `row_height` in each row, and has no setting for speed or shape. These
amounts were measured in the simulated camera, whose pixels are 100 by 125 µm.

| For | Move |
|-|-|
| Rice that falls fast | `min_length` down by as much as it's fast, so 5,000 becomes 4,750 for 5%. For slow rice, raise `max_length` and `max_width` by its share. |
| Pointed grains | `min_length` down by about 100 µm, or 200 for very sharp tips. |
| Blunt, straight-sided grains | `max_width` up by about 300 µm. For square ends, raise it by 400 and `max_length` by 200. |

**Flecks need room too,** since the camera can't tell blur from a stain. A black mark can darken every pixel that it touches,
and the higher the whiteness, the less of a pixel it takes. Flecks on two grains that touch can also share a pixel and darken
it, so that the pair is rejected though each is good alone. To let these marks through, alone or touching, set
`max_discolored_per_mille` to:

| One black mark | Whiteness up to 150 | Up to 180 | Up to 195 |
|-|-|-|-|
| A round fleck on 2% of a grain | 30 | 35 | 40 |
| A round fleck on 5% | 65 | 75 | 80 |
| A straight streak on 2%, of any length | 90 | 135 | 190 |

Those are for the simulated camera, and grains of at least 5,000 by 1,900 µm. Smaller grains, larger pixels or several marks
on one grain need more. For those, pour rice that you'd accept, and stay above the highest share of `discolored_pixels` in
its verdicts.

**A pale fleck that's just over the limit can pass,** since blur shrinks it. At a whiteness of 150 and a limit of 20, one with
a blue level of 140 usually passes on 2.5% of a grain, and is rejected on 5%.

Any room also lets through some bad grains that are just past the old limit, or lets more close pairs pass for one grain.
The room for streaks costs the most, since a limit of 190 can let through a solid stain on about a sixth of a grain.

## The wait
Nothing is reported until it has stayed for longer than **the wait,** which is the longer of the setup's waiting time and
the travel time. Start from this, before `ricesort_Sorter_new`:
```c
setup.waiting_time = 100000;  // Microseconds
```
Firmware that leaves it at zero waits only for the travel time, and a chain of touching grains can stay in view for longer
than that. In two seconds of the simulated mill, with clean glass, that gave 8 false alarms at 7,000 grains a second, and
271 at 20,000. At 100,000 µs there were none.

## Dirt on the glass
Each thing in view has a **watched time**, which starts at 0 and grows by the time from each row to the next. A step
across lost rows adds nothing. The rows on either side are compared as if they were neighbors, and a thing keeps the
longest time of whatever it then touches, even at a corner. Things that join take the longest too. `stop` forgets
all watched time, and a refused row changes none.

**An obstruction** is a thing whose watched time is more than the wait. The one with the longest is reported,
and a tie goes to the one whose verdict would come first. The report describes only the piece seen since the latest
gap. The camera can't know what happened in a gap, so the rule has two limits:
- Different grains on both sides of a gap can add up, and be reported as one obstruction.
- If every second row is lost, no time is watched, so new dirt is never reported.

## A dim lamp or a smear
Too little light makes good rice look discolored. A smear that passes about half of it can also fire the jets at nothing,
and never be an obstruction. The sorter goes on firing, so check this report as well, and tell the operator.
```c
ricesort_DimColumnsOrNone dim = ricesort_Sorter_dim_columns(sorter);
if (dim.is_some) {
  // dim.value.count columns are dim. The first is dim.value.first_column, and the last is dim.value.last_column.
}
```
A pixel is **dim** if its blue level is under nine tenths of that of the setup's backdrop, whether or not it's rice. A
column's **dim time** starts at 0 with a dim pixel, and grows from row to row while its pixels stay dim. Any other pixel
ends it. A step across lost rows adds nothing and ends nothing, `stop` forgets it, and a refused row changes nothing. A
column is reported while its dim time is more than the wait. Dark dirt is in both reports.

**It misses these:**
- **A loss of a tenth of the light or less.** That can still throw out all of the good rice, if its blue level is within
  a tenth of your whiteness. The mill's white rice is safe at a whiteness of 150, and is all lost at 195.
- **A loss of a little more, with noise.** One pixel that isn't dim starts the time again. With the mill's noise of 8
  levels, the light has to fall to 87%. Until then, a whiteness over about 175 can lose its good rice with no report.
- **Dimming that keeps being interrupted,** by a lamp that flickers, or by rice that's so much brighter in blue than the
  backdrop that it isn't dim when the backdrop is. The rice that's lost during the wait has no warning either.
- **A loss of only red or green,** or of only the light that falls on the rice, if the backdrop has its own.
- **Dimming that was there when the setup's backdrop was measured.** Measure it with clean glass and a good lamp.
- **New dimming while every second row is lost,** since no time is watched.

## A dead pixel
**The sorter has to trust its pixels.** One whose red is stuck at 0 shows white rice as backdrop, so it cuts each grain that
crosses it in two, and the pieces are fired at as broken. In the simulated mill, one such column cost 4% of the good rice.

**The sign** is a rise in `broken`, with the extra puffs all at one place. Their verdicts end just beside the dead column, so
for column 1,042 they have a `last_column` of 1,041 or a `first_column` of 1,043. Neither report shows it. A dead pixel is
only reported if it makes the backdrop look like rice, or dim, as one whose blue is stuck at 0 does.

**The remedy** is for the firmware to copy a neighbor over it, in every row that it pushes. The mill then lost no good rice.
```c
row[1042] = row[1041];
```

## What's proved
These hold for every setup and every series of calls. They're proved of the Stet source, and not of the machine
code or your C. Here a grain is a patch of touching rice pixels, so grains that touch are one, along
with any dirt that they touch.

Finding grains:
- A grain's limits, here and below, are those that were in force at its first row, whatever changes came after. So
  rice that touches older rice or dirt gets the older limits.
- A pixel is rice, or stained, exactly when your backdrop and its grain's `min_whiteness` say so.
- Each grain gets exactly one verdict, from the first call that has none of it in view. Pieces that join, however
  far down, share that verdict, and patches that never touch don't. There are no other verdicts.
- The verdict has the rows, columns, times, pixels and stains of the whole grain. Its length and width are the
  greatest and least of the calipers' 16 readings of the whole grain. Its `stains` has the first and last columns and
  times of its own discolored pixels, and no other's.
- It's marked as cut off exactly when it touches a side of the view, any number of lost rows, the first row after
  `new` or `stop`, or the last row before a `stop`.

Judging. These rules are about a grain as it was measured. That the measures fit the real grain, and tell a lone
grain from a clump, is only tested.
- Dust, whatever is cut off, and a grain that measures within the limits are never rejects. Whatever is unjudged
  is rightly labeled as dust, cut off or a clump.
- Any other lone grain is a reject, and its reason names just the limits that it's outside.
- A clump is a reject exactly when its limits say to fire at clumps, it's over the stain limit, and it's neither dust
  nor cut off. Its reason is then "stained clump", which nothing else gets.
- Good grains aren't rejected for touching, so long as their pixels add up, which they don't when one lies on another,
  and may not when their flecks touch. That covers a clump of any number that are each within the clump's stain limit. It
  also covers a pair that passes for one grain, if each is within the pair's limits and no longer than the pair.
- A lone grain's puff has exactly its jets and its times. A clump's has exactly those of its stains, widened by the
  reaches and cut back to the clump.
- A puff covers every discolored pixel of what earned it, and uses no jet or moment that a puff at all of it wouldn't.
- A puff leaves the firmware its lead time. A reject is a miss exactly when its puff wouldn't.

The calls:
- The tally counts each verdict once. (ricesort.h lists this as proved under `push_row` and `stop`, the only calls
  that give verdicts. The "not proved" above its Sorter type is about Stet code that edits a sorter directly, and there's none.)
- A setup is refused exactly when it has one of the problems in `BadSetup`, and the error names one that it has.
- A change of limits is refused exactly when `new` would refuse them, and with the same error. One that's refused, or
  that sets the limits already in force, leaves the sorter exactly as it was.
- Any other change puts its limits in force. It keeps the camera, the jets, the latest verdicts, the tally, the last
  row's number and time, all that's in view, with its watched time, and each column's dim time.
- A row is refused exactly when its width, times or order is wrong, and the error names a true fault. It then has
  no verdicts, and changes nothing else.
- `obstruction` reports something exactly when a thing's watched time is more than the wait, whatever rows
  were lost. It gives the one with the longest. A tie goes to the one that came into view first since the latest gap.
- While dirt that has passed that time still covers one of the same columns in each row that arrives, there's always
  a report until a `stop`, however many rows are lost.
- Each column's dim time follows the rule in "A dim lamp or a smear". `dim_columns` reports something exactly when one is
  more than the wait, and gives the first such column, the last and their number. A reported column stays in the report
  while its pixels are dim, until a `stop`, however many rows are lost.
- Asking for either report changes nothing, and never allocates or aborts. A grain gets the same outcome whatever the
  waiting time is.
- `push_row`, `stop` and `set_limits` never allocate or loop forever, and `set_limits` never aborts. Once a sorter is
  made, no index is ever out of range and no buffer is too small.

src/picture.stet and src/ledger.stet say exactly what "a grain", "once and whole" and "watched time" mean. They
exist only for the proofs, and cost nothing at run time.

## What's checked at run time
`new` aborts the process if it can't get its memory. After that, only a full count can, which is why ricesort.h
says that `push_row` and `stop` "may stop". The counts are the rows since the last gap, the pixels in one thing
that stays in view, and the tally's. NOTES.md has their limits, which take years to reach. That the first two
don't abort before their limits is only tested.

## What's only tested
- That a grain which *is* long enough measures so. The calipers are tested against exact distances, and on ovals at any
  angle, with pixels of 80 to 300 µm and with pixels right at the limit in "How it judges". Past that limit it can fail:
  with pixels of 1,000 µm, an oval of 7,000 by 1,600 can measure 6,970.
- That the measures tell a lone grain from a clump. That an oval within `max_length` and `max_width` is never called
  a clump is tested on ovals up to 12 times as long as they're wide, with pixels from 4 to nearly 400 µm. That touching
  grains are called one is tested on pairs of the largest size, end to end and side by side.
- That the share of stained pixels is near the share of the grain that's stained. hosts/c/flecks.c tests each stain limit
  in the table for flecks, on 2,000 drawn grains and touching pairs. The room for speed and shape was measured once, and no
  test keeps it true.
- That firing at clumps knocks out more discolored rice. Its table was measured once too, and the mill has no stones,
  which are only tested as drawn rows.
- The order of one row's verdicts, which is compared with a plain flood fill, as the grains themselves are. So
  it's only tested that a tie between obstructions follows that order.
- The lengths, the widths and the cut-off mark of an obstruction.
- That two sorters with different waiting times give the same verdicts, in the same order, and the same counts.
- That 100,000 µs is long enough for crowded rice, that a dim lamp or a smear makes columns dim, and that copying a
  neighbor mends a dead pixel. Those are tested in the simulated mill.

test/hosts.sh runs the mill, with blur, noise, stalls, lost rows and touching grains. No real camera has been
tried. Where grains are well spaced, it judges every one correctly. "Firing at clumps" has the figures for rice
that falls anyhow. A bad grain that lies on a good one can pass for one stained grain, and then both are rejected,
which happened to 16 of 262,000 good grains, at 2,000 a second.

hosts/c/bench.c times it. On one x86-64 core, a row of 2,048 pixels takes about 0.9 µs with ordinary rice, and
averages 40 µs when every other row starts 1,024 rejects. A call of `dim_columns` adds about 0.1 µs, or 1.5 when every
column is dim. With 1,024 specks of dirt and every third row lost, a row and a call of `obstruction` take about 60 µs.
Ordinary rice with a change at every row, among five whitenesses, takes about 2 µs. The worst case is about 4 ms, for a
row of 1,024 specks that came into view under 221 different whitenesses.
