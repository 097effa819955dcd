// Why the guesses end at the right lanes, and why the products count the gaps.
part of packing

// The guess for lane k has at most k bytes before it, so it hasn't passed its byte.
spec fn never_overshoots(line: Line, sources: Line) -> Bool {
  every k in 0..bytes_before(line, 64) { sources[k] < 64 and bytes_before(line, sources[k]) <= k }
}

proof fn guess_stays_short(line: Line, counts: Line, k: Int, source: Int) {
  require counts_gaps(line, counts), 0 <= source < 64
  require bytes_before(line, source) <= k < bytes_before(line, 64)
  claim k + counts[source] < 64 and bytes_before(line, k + counts[source]) <= k

  next = min(k + counts[source], 64)
  if next <= source { more_lanes(line, next, source) } else { more_lanes(line, source + 1, next) }
}

pub proof fn more_lanes(line: Line, fewer: Int, more: Int) {
  require 0 <= fewer <= more <= 64
  claim 0 <= bytes_before(line, more) - bytes_before(line, fewer) <= more - fewer
}

// A mask of the bytes before `end`, or of the gaps there, has a bit for each.
pub proof fn mask_counts_lanes(line: Line, mask: u64, end: Int, is_gap: Bool) {
  require 0 <= end <= 64
  require every k in 0..64 { has_bit(mask, k) == (k < end and (line[k] == 0) == is_gap) }
  claim mask.count_ones()
    == if is_gap { end - bytes_before(line, end) } else { bytes_before(line, end) }

  tape.bits_are_counted(mask, line, end, byte => (byte == 0) == is_gap)
  prove every n in 0..=end {
    line[..n].count(byte => (byte == 0) == is_gap)
      == if is_gap { n - bytes_before(line, n) } else { bytes_before(line, n) }
  }
}
