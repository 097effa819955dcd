// Closes the gaps in a vector of bytes, with no branch for each gap.
import masks

pub type Line = [u8; 64]

// Returns the bytes that aren't 0, in order, from those of the line's first lanes that are
// `wanted`. What comes after them means nothing.
//
// Each byte has to move down by the number of gaps before it. The bytes move by 1, then 2, then 4
// and so on, each as the bits of its own distance say, and in that order no two ever meet. Only the
// distances are moved, and one shuffle at the end fetches the bytes.
pub inline fn pack(line: Line, wanted: u64) -> Line {
  gaps = masks.bitmask_x64(k => line[k] == 0)
  var distances = gaps_before(line, gaps)
  distances = moved(moved(moved(moved(distances, 1), 2), 4), 8)
  if (gaps & wanted).count_ones() >= 16 { distances = moved(moved(distances, 16), 32) }

  var packed: Line = [0; 64]
  for k in 0..64 { packed[k] = line[Int((u8(k) +% distances[k]) & 63)] }
  packed
}

// Counts the gaps before each byte. A gap's own lane gets 0, so that it never moves.
inline fn gaps_before(line: Line, gaps: u64) -> Line {
  var counts: Line = [0; 64], sums = [u64(0); 8]
  for k in 0..64 { counts[k] = 1 - min(line[k], 1) }

  // The product adds each of a word's bytes to those above it.
  for word in 0..8 {
    earlier = (gaps & ((u64(1) << (word * 8)) - 1)).count_ones()
    sums[word] = (counts.load_le64(word * 8) +% u64(earlier)) *% 0x0101_0101_0101_0101
  }

  for word in 0..8 { counts.store_le64(word * 8, sums[word]) }
  for k in 0..64 {
    counts[k] = if line[k] == 0 { 0 } else { counts[k] }
  }

  counts
}

// Moves down by `step`, a power of two, each distance that has that bit.
inline fn moved(distances: Line, step: u8) -> Line {
  var moving: Line = [0; 64], next: Line = [0; 64]
  for k in 0..64 {
    moving[k] = if (distances[k] & step) != 0 { distances[k] } else { 0 }
  }

  for k in 0..64 {
    next[k] = (distances[k] ^ moving[k]) | moving[(k + Int(step)) % 64]
  }

  next
}
