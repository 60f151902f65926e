// Why `find_runs` gives just the runs of rice. Positions past the row's end count as backdrop.

part of scan

spec fn are_masks_to(
  end: Int,
  rice: u32,
  discolored: u32,
  pixels: [Pixel],
  levels: Levels,
) -> Bool {
  every k in 0..block_size {
    has_bit32(rice, k) == (k < end and is_rice_at(pixels, levels, k))
      and has_bit32(discolored, k) == (k < end and is_discolored_at(pixels, levels, k))
  }
}

// ---- Edges ----

// A run starts or ends here.
spec fn is_edge(pixels: [Pixel], levels: Levels, x: Int) -> Bool {
  is_rice_at(pixels, levels, x) != is_rice_at(pixels, levels, x - 1)
}

// The mask has the edges of the block at `at`, apart from those in its first `done` pixels.
spec fn are_edges_from(done: Int, edges: u32, at: Int, pixels: [Pixel], levels: Levels) -> Bool {
  every k in 0..block_size {
    has_bit32(edges, k) == (k >= done and is_edge(pixels, levels, at + k))
  }
}

proof fn lowest_bit(mask: u32) {
  require mask != 0
  claim has_bit32(mask, mask.trailing_zeros()) by bits
  claim every k in 0..block_size {
    if k < mask.trailing_zeros() { not has_bit32(mask, k) }
  } by bits

  claim every k in 0..block_size {
    has_bit32(mask & (mask - 1), k) == (k != mask.trailing_zeros() and has_bit32(mask, k))
  } by bits
}

proof fn next_edge(done: Int, edges: u32, at: Int, pixels: [Pixel], levels: Levels) {
  require 0 <= done, edges != 0, are_edges_from(done, edges, at, pixels, levels)

  spec bit = edges.trailing_zeros()
  claim done <= bit < block_size and is_edge(pixels, levels, at + bit)
  claim every x in at + done..at + bit { not is_edge(pixels, levels, x) }
  claim are_edges_from(bit + 1, edges & (edges - 1), at, pixels, levels)

  lowest_bit(edges)
}

// ---- Discolored pixels ----

spec fn discolored_before(x: Int, pixels: [Pixel], levels: Levels) -> Int {
  discolored_in(pixels[..max(0, min(x, pixels.size))], levels)
}

proof fn discolored_between(start: Int, end: Int, pixels: [Pixel], levels: Levels) {
  require 0 <= start <= end <= pixels.size
  claim discolored_before(end, pixels, levels) - discolored_before(start, pixels, levels)
    == discolored_in(pixels[start..end], levels)
}

spec fn ones_below(n: Int, mask: u32) -> Int {
  require 0 <= n <= block_size

  if n == block_size { mask.count_ones() } else { (mask & ((u32(1) << n) - 1)).count_ones() }
}

proof fn one_more_bit(mask: u32, n: Int) {
  require 0 <= n < block_size
  claim ones_below(n + 1, mask) == ones_below(n, mask) + Int(has_bit32(mask, n))
}

proof fn counts_discolored(discolored: u32, n: Int, at: Int, pixels: [Pixel], levels: Levels) {
  require 0 <= n <= block_size, 0 <= at
  require every k in 0..block_size {
    has_bit32(discolored, k) == is_discolored_at(pixels, levels, at + k)
  }

  decreases n
  claim discolored_before(at + n, pixels, levels)
    == discolored_before(at, pixels, levels) + ones_below(n, discolored)

  if n > 0 {
    counts_discolored(discolored, n - 1, at, pixels, levels)
    one_more_bit(discolored, n - 1)
  }
}

// `counted` is the run, with the discolored pixels that these levels give it.
pub proof fn has_true_discoloration(
  run: Run,
  counted: Run,
  pixels: [Pixel],
  levels: Levels,
  seen_at: Micros,
) {
  require counted.start == run.start, counted.end == run.end, run.start < run.end <= pixels.size
  require counted.discolored == discolored_in(pixels[run.start..run.end], levels)
  require locates_discolored(counted, pixels, levels)
  claim counted.discoloration(seen_at)
    == discoloration_by(levels.min_whiteness, run, pixels, seen_at)
}

// ---- Runs ----

// The pixels before x are in `runs`, apart from a run from `start` that hasn't ended yet.
spec fn is_scanned_to(
  x: Int,
  runs: [Run],
  is_in_run: Bool,
  start: Int,
  pixels: [Pixel],
  levels: Levels,
) -> Bool {
  settled = if is_in_run { start } else { x }
  is_in_run == is_rice_at(pixels, levels, x - 1)
    and 0 <= 2 * runs.size <= settled
    and (not is_in_run or start < x)
    and are_apart(runs, pixels.size)
    and (every i in 0..runs.size {
      is_rice_run(runs[i], pixels, levels) and runs[i].end < settled
    })
    and (every k in 0..settled {
      if is_rice_at(pixels, levels, k) { covers(runs, k) }
    })
    and every k in settled..x { is_rice_at(pixels, levels, k) }
}

proof fn passes_level_pixels(
  from: Int,
  to: Int,
  runs: [Run],
  is_in_run: Bool,
  start: Int,
  pixels: [Pixel],
  levels: Levels,
) {
  require from <= to, is_scanned_to(from, runs, is_in_run, start, pixels, levels)
  require every x in from..to { not is_edge(pixels, levels, x) }
  claim is_scanned_to(to, runs, is_in_run, start, pixels, levels)

  prove every x in from - 1..to { is_rice_at(pixels, levels, x) == is_in_run }
}
