part proofs/page

// Text that's being put together. A writer may fill a whole vector past the end, and then keep only
// the bytes that it meant, which is quicker than copying an exact number.
pub type Page {
  bytes: List<u8>,
  pub readonly size: Size,
  printed: ProofOnly<List<u8>> = proof_only([]),  // What `offer` has handed over.
} where size <= bytes.size

// The page grows if it has to.
pub fn Page.new(capacity: Size = 0) -> Page { Page { bytes: List.filled(capacity, 0), size: 0 } }

pub fn Page.text(self) -> [u8] { @bytes[..@size] }

// All that has been added since the page was made or cleared.
pub spec fn Page.whole_text(self) -> [u8] { @printed + @text() }

// Lets `print` have the text so far. If it returns true, it has printed that, and the page drops
// it.
pub inline fn Page.offer<E>(edit self, print: fn([u8]) -> Bool fails E) {
  claim @whole_text() == (old self).whole_text()

  if not print(@text()) { return }
  @printed = proof_only(@whole_text())
  @size = 0
}

// Gives `fill` the next `room` bytes, and keeps as many as it returns.
pub inline fn Page.write(edit self, room: Size, fill: fn(edit [u8]) -> Size) {
  if @size + room > @bytes.size { @grow(room) }
  kept = fill(edit @bytes[@size..@size + room])
  @size += kept
}

// Gives `fill` all of the spare bytes, which are at least `room`, and keeps as many as it returns.
pub inline fn Page.write_some(edit self, room: Size, fill: fn(edit [u8]) -> Size) {
  if @size + room > @bytes.size { @grow(room) }
  kept = fill(edit @bytes[@size..])
  @size += kept
}

// The list doubles its own memory, so this only has to be enough to make growing rare.
fn Page.grow(edit self, room: Size) { @bytes.grow_to(@size + room + 4096, 0) }

pub inline fn Page.add(edit self, more: [u8]) {
  claim @text() == (old self).text() + more

  @write(more.size, (edit room) => {
    room.copy_from(more)
    more.size
  })
}

pub inline fn Page.add_number(edit self, number: Int) {
  claim @text() == (old self).text() + signed_decimal(number)

  if not (-100_000_000 < number < 100_000_000) { return @add_large_number(number) }

  digits = eight_digits(u64(number.abs()))
  zeros = (digits | (u64(1) << 56)).trailing_zeros() / 8
  sign_size = Int(number < 0)
  characters = as_characters(digits, zeros)
  prove (every k in 0..zeros { byte_of(digits, k) == 0 })
    and (zeros == 7 or byte_of(digits, zeros) != 0)
  proof without_zeros(digits, zeros, 8)
  @write(9, (edit room) => {
    room[0] = '-'
    room.store_le64(sign_size, characters)
    prove every k in 0..8 { room[sign_size + k] == byte_of(characters, k) }
    prove room[sign_size..sign_size + 8 - zeros] == decimal(number.abs())
    sign_size + 8 - zeros
  })
}

fn Page.add_large_number(edit self, number: Int) { @add("{number}") }

// Returns a byte for each decimal digit, with the first lowest.
inline fn eight_digits(number: u64) -> u64 {
  require number < 100_000_000
  claim every k in 0..8 { byte_of(result, k) < 10 }
  claim value_of(result, 8) == number

  two_fours(number / 10_000, number % 10_000)
}

// Each product divides all of the parts at once, by 100 and then by 10.
inline fn two_fours(high: u64, low: u64) -> u64 {
  require high < 10_000, low < 10_000
  claim every k in 0..8 { byte_of(result, k) < 10 } by bits
  claim four_digits(result, 0) == high and four_digits(result, 4) == low by bits

  fours = high | (low << 32)
  hundreds = ((fours *% 10_486) >> 20) & 0x0000_007f_0000_007f
  pairs = hundreds | ((fours -% hundreds *% 100) <<% 16)
  tens = ((pairs *% 103) >> 10) & 0x000f_000f_000f_000f
  tens | ((pairs -% tens *% 10) <<% 8)
}

// Drops the first `zeros` digits, and turns the others into ASCII.
inline fn as_characters(digits: u64, zeros: Size) -> u64 {
  require zeros < 8
  proved require every k in 0..8 { byte_of(digits, k) < 10 }
  claim every k in 0..8 {
    k >= 8 - zeros or byte_of(result, k) == '0' + byte_of(digits, zeros + k)
  }

  (digits | 0x3030_3030_3030_3030) >> (8 * zeros)
}

// Removes the spaces and line ends from both ends of the text that's after `start`.
pub inline fn Page.trim_from(edit self, start: Size) {
  require start <= @size
  claim @text() == (old self).text()[..start] + (old self).text()[start..].trim()

  spec untrimmed = @text()[start..]
  while @size > start and @bytes[@size - 1].is_space() {
    invariant every at in @size - start..untrimmed.size { untrimmed[at].is_space() }

    @size -= 1
  }

  var first = start
  while first < @size and @bytes[first].is_space() { first += 1 }

  if first > start {
    @bytes.copy_items(first, start, @size - first)
    @size -= first - start
  }
}

pub fn Page.truncate(edit self, size: Size) {
  require size <= @size

  @size = size
}

pub fn Page.clear(edit self) { (@size, @printed) = (0, proof_only([])) }
