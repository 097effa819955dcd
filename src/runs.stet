// Goes through the runs of set bits in a mask, from the lowest.
import masks

// `starts` and `ends` have the edges of the runs that come after the bit `done`.
pub type Runs {
  pub readonly mask: ProofOnly<u64>,
  pub readonly done: ProofOnly<Int>,
  starts: u64,
  ends: u64,
}
  claim 0 <= @done < 64 and (@done == 0 or not has_bit(@mask, @done)) and not has_bit(@mask, 63)
  claim every k in 0..64 {
    has_bit(@starts, k) == (k >= @done and has_bit(@mask, k) and not has_bit(@mask, k - 1))
  }
  claim every k in 0..64 {
    has_bit(@ends, k) == (k > @done and not has_bit(@mask, k) and has_bit(@mask, k - 1))
  }

pub inline fn Runs.new(mask: u64) -> Runs {
  proved require not has_bit(mask, 63)
  claim result.mask == mask and result.done == 0

  Runs {
    mask: proof_only(mask),
    done: proof_only(0),
    starts: mask & ~(mask <<% 1),
    ends: ~mask & (mask <<% 1),
  }
}

// Returns the next run's first bit, and the one after its last.
pub inline fn Runs.next(edit self) -> (Size, Size)? {
  claim @mask == old @mask
  claim if result is some((start, end)) {
    old @done <= start < end
      and end == @done
      and not has_bit(@mask, start - 1)
      and every k in old @done..=end { has_bit(@mask, k) == (start <= k < end) }
  } else {
    every k in old @done..64 { not has_bit(@mask, k) }
  }

  (start, end) = (masks.first_set_bit(@starts), masks.first_set_bit(@ends))
  prove every k in @done..start { not has_bit(@mask, k) } by { prove not has_bit(@starts, k) }
  if @starts == 0 { return none }

  prove every k in start..end { has_bit(@mask, k) } by { prove not has_bit(@ends, k) }
  @starts = masks.clear_first_set_bit(@starts)
  @ends = masks.clear_first_set_bit(@ends)
  @done = proof_only(end)
  (start, end)
}
