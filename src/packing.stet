// Closes the gaps in a vector of bytes, with no branch for each gap.
import masks

pub type Line = [u8; 64]

// Returns the first `size` bytes that aren't 0. What comes after them means nothing. `counts` is
// the line's `gaps_up_to`.
//
// The byte for lane k comes from k plus the number of gaps up to that byte. Each lane guesses its
// source by counting the gaps up to its last guess, which never overshoots, until the guess stops
// changing. Prose seldom needs more than four guesses, so the first four take no branch.
pub inline fn pack(line: Line, counts: Line, size: Size) -> Line {
  var sources: Line = [0; 64], packed: Line = [0; 64]
  for k in 0..64 { sources[k] = u8(k) +% counts[k] }
  sources = next_guess(next_guess(next_guess(sources, counts), counts), counts)
  var next = next_guess(sources, counts)
  while masks.bitmask_x64(k => next[k] != sources[k]).trailing_zeros() < size {
    sources = next
    next = next_guess(sources, counts)
  }

  for k in 0..64 { packed[k] = line[sources[k] & 63] }
  packed
}

inline fn next_guess(sources: Line, counts: Line) -> Line {
  var next: Line = [0; 64]
  for k in 0..64 { next[k] = u8(k) +% counts[sources[k] & 63] }
  next
}

// Counts the gaps in each lane and the lanes before it. `gaps` has a bit for each 0.
pub inline fn gaps_up_to(line: Line, gaps: u64) -> Line {
  var counts: Line = [0; 64], sums = [u64(0); 8]
  for k in 0..64 { counts[k] = 1 - min(line[k], 1) }

  // The product adds each of a word's bytes to those above it.
  for word in 0..8 {
    earlier = (gaps & ((u64(1) << (word * 8)) - 1)).count_ones()
    sums[word] = (counts.load_le64(word * 8) +% u64(earlier)) *% 0x0101_0101_0101_0101
  }

  for word in 0..8 { counts.store_le64(word * 8, sums[word]) }
  counts
}
