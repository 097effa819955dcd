// Closes the gaps in a vector of bytes, with no branch for each gap.
part proofs/packing

import masks
import ./tape

pub type Line = [u8; 64]

// How many of the first `end` lanes aren't gaps.
pub spec fn bytes_before(line: Line, end: Int) -> Int {
  claim 0 <= result <= max(end, 0)

  if 0 < end <= 64 { bytes_before(line, end - 1) + Int(line[end - 1] != 0) } else { 0 }
}

pub spec fn counts_gaps(line: Line, counts: Line) -> Bool {
  every k in 0..64 { counts[k] == k + 1 - bytes_before(line, k + 1) }
}

// Each of the line's first `size` bytes has moved down past the gaps before it.
pub spec fn is_packed(line: Line, packed: Line, size: Int) -> Bool {
  every k in 0..64 {
    line[k] == 0 or bytes_before(line, k) >= size or packed[bytes_before(line, k)] == line[k]
  }
}

// Returns the first `size` bytes that aren't 0. What comes after them means nothing. `counts` is
// the line's `gaps_up_to`.
//
// The byte for lane k comes from k plus the number of gaps up to that byte. Each lane guesses its
// source by counting the gaps up to its last guess, which never overshoots, until the guess stops
// changing. Prose seldom needs more than four guesses, so the first four take no branch.
pub inline fn pack(line: Line, counts: Line, size: Size) -> Line {
  proved require counts_gaps(line, counts), size <= bytes_before(line, 64)
  claim is_packed(line, result, size)

  var sources: Line = [0; 64], packed: Line = [0; 64]
  for k in 0..64 { sources[k] = u8(k) +% counts[k] }
  prove never_overshoots(line, sources) by {
    prove every k in 0..bytes_before(line, 64) {
      sources[k] < 64 and bytes_before(line, sources[k]) <= k
    } by {
      guess_stays_short(line, counts, k, k)
    }
  }

  for _ in 0..3 {
    // A better guess still hasn't passed its byte.
    invariant never_overshoots(line, sources)

    sources = next_guess(sources, counts, proof_only(line))
  }

  var next = next_guess(sources, counts, proof_only(line))
  while masks.first_set_bit(masks.bitmask_x64(k => next[k] != sources[k])) < size {
    // Nor has either of the last two.
    invariant never_overshoots(line, sources) and never_overshoots(line, next)

    // So that the loop's test says that a guess no longer changes.
    invariant every k in 0..64 { next[k] == u8(k) +% counts[sources[k] & 63] }

    sources = next
    next = next_guess(sources, counts, proof_only(line))
  }

  // A guess that no longer changes has reached its byte.
  prove every k in 0..size { bytes_before(line, sources[k] + 1) == k + 1 }
  for k in 0..64 { packed[k] = line[sources[k] & 63] }
  packed
}

inline fn next_guess(sources: Line, counts: Line, line: ProofOnly<Line>) -> Line {
  proved require counts_gaps(line, counts), never_overshoots(line, sources)
  claim never_overshoots(line, result)
  claim every k in 0..64 { result[k] == u8(k) +% counts[sources[k] & 63] }

  var next: Line = [0; 64]
  for k in 0..64 { next[k] = u8(k) +% counts[sources[k] & 63] }
  prove every k in 0..bytes_before(line, 64) {
    next[k] < 64 and bytes_before(line, next[k]) <= k
  } by {
    guess_stays_short(line, counts, k, sources[k])
  }

  next
}

// Counts the gaps in each lane and the lanes before it. `gaps` has a bit for each 0.
pub inline fn gaps_up_to(line: Line, gaps: u64) -> Line {
  proved require every k in 0..64 { has_bit(gaps, k) == (line[k] == 0) }
  claim counts_gaps(line, result)

  var counts: Line = [0; 64], sums = [u64(0); 8]
  for k in 0..64 { counts[k] = 1 - min(line[k], 1) }

  prove every k in 0..64 { counts[k] == Int(line[k] == 0) }
  for word in 0..8 {
    invariant every k in 0..word * 8 {
      byte_of(sums[k / 8], k % 8) == k + 1 - bytes_before(line, k + 1)
    }

    earlier = gaps & tape.first_bits(word * 8)
    proof mask_counts_lanes(line, earlier, word * 8, true)
    proof loaded_word_has_bytes(counts, word * 8)
    sums[word] = running_sums(counts.load_le64(word * 8), earlier.count_ones())
    prove every j in 0..8 {
      byte_of(sums[word], j) == word * 8 + j + 1 - bytes_before(line, word * 8 + j + 1)
    }
  }

  for word in 0..8 { counts.store_le64(word * 8, sums[word]) }

  counts
}

// The product adds each of the word's bytes to those above it.
inline fn running_sums(word: u64, earlier: Size) -> u64 {
  proved require earlier <= 64, every j in 0..8 { byte_of(word, j) <= 1 }
  claim byte_of(result, 0) == earlier + byte_of(word, 0)
  claim every j in 1..8 {
    byte_of(result, j) == byte_of(result, j - 1) + byte_of(word, j)
  }

  (word +% u64(earlier)) *% 0x0101_0101_0101_0101
}
