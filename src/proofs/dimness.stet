// Why the masks give just the dim columns.

part of dimness

spec fn is_marked(blocks: [u64], x: Int) -> Bool {
  0 <= x < block_size * blocks.size and has_bit(blocks[x / block_size], x % block_size)
}

spec fn DimTimes.count_before(self, end: Int, wait: Int) -> Int {
  range_list(0, end).count(x => @is_longer(x, wait))
}

// The report is of just those columns before `end` whose dim time is more than the wait.
pub spec fn DimTimes.has_report(
  self,
  first: Int,
  last: Int,
  count: Int,
  end: Int,
  wait: Int,
) -> Bool {
  count == @count_before(end, wait)
    and 0 <= count <= end
    and (count == 0
      or (0 <= first <= last < end and @is_longer(first, wait) and @is_longer(last, wait)))
    and every x in 0..end {
      if @is_longer(x, wait) { count > 0 and first <= x <= last }
    }
}

proof fn skips_columns(times: DimTimes, start: Int, end: Int, wait: Int) {
  require 0 <= start <= end, every x in start..end { not times.is_longer(x, wait) }
  decreases end - start
  claim times.count_before(end, wait) == times.count_before(start, wait)

  if end > start { skips_columns(times, start, end - 1, wait) }
}
