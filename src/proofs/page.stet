// A word whose bytes are a number's digits has that number's decimal text.
part of page

// The number that the first `count` bytes stand for.
spec fn value_of(digits: u64, count: Int) -> Int {
  claim result >= 0

  if 0 < count <= 8 {
    10 * value_of(digits, count - 1) + byte_of(digits, count - 1)
  } else {
    0
  }
}

spec fn four_digits(digits: u64, first: Int) -> Int {
  require 0 <= first <= 4

  1000 * Int(byte_of(digits, first))
    + 100 * Int(byte_of(digits, first + 1))
    + 10 * Int(byte_of(digits, first + 2))
    + Int(byte_of(digits, first + 3))
}

proof fn without_zeros(digits: u64, zeros: Int, count: Int) {
  require 0 <= zeros < count <= 8, every k in 0..8 { byte_of(digits, k) < 10 }
  require every k in 0..zeros { byte_of(digits, k) == 0 }
  require zeros == 7 or byte_of(digits, zeros) != 0

  spec text = decimal(value_of(digits, count))
  claim zeros == 7 or value_of(digits, count) > 0
  claim text.size == count - zeros
    and every k in 0..text.size { text[k] == '0' + byte_of(digits, zeros + k) }

  prove every k in 0..=zeros { value_of(digits, k) == 0 }
  if count > zeros + 1 { without_zeros(digits, zeros, count - 1) }
}
