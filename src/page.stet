// Text that's being put together. A writer may fill a whole vector past the end, and then keep only
// the bytes that it meant, which is quicker than copying an exact number.
pub type Page { bytes: List<u8>, pub readonly size: Size } where size <= bytes.size

// The page grows if it has to.
pub fn Page.new(capacity: Size = 0) -> Page { Page { bytes: List.filled(capacity, 0), size: 0 } }

pub fn Page.text(self) -> [u8] { @bytes[..@size] }

// Gives `fill` the next `room` bytes, and keeps as many as it returns.
pub inline fn Page.write(edit self, room: Size, fill: fn(edit [u8]) -> Size) {
  if @size + room > @bytes.size { @grow(room) }
  kept = fill(edit @bytes[@size..@size + room])
  @size += kept
}

// Gives `fill` all of the spare bytes, which are at least `room`, and keeps as many as it returns.
pub inline fn Page.write_some(edit self, room: Size, fill: fn(edit [u8]) -> Size) {
  if @size + room > @bytes.size { @grow(room) }
  kept = fill(edit @bytes[@size..])
  @size += kept
}

// The list doubles its own memory, so this only has to be enough to make growing rare.
fn Page.grow(edit self, room: Size) { @bytes.grow_to(@size + room + 4096, 0) }

pub inline fn Page.add(edit self, more: [u8]) {
  @write(more.size, (edit room) => {
    room.copy_from(more)
    more.size
  })
}

pub inline fn Page.add_number(edit self, number: Int) {
  if not (-100_000_000 < number < 100_000_000) { return @add_large_number(number) }

  digits = eight_digits(u64(number.abs()))
  zeros = (digits | (u64(1) << 56)).trailing_zeros() / 8
  sign_size = Int(number < 0)
  @write(9, (edit room) => {
    room[0] = '-'
    room.store_le64(sign_size, (digits | 0x3030_3030_3030_3030) >> (8 * zeros))
    sign_size + 8 - zeros
  })
}

fn Page.add_large_number(edit self, number: Int) { @add("{number}") }

// Returns a byte for each decimal digit, with the first lowest. Each product divides all of the
// parts at once, by 100 and then by 10.
inline fn eight_digits(number: u64) -> u64 {
  require number < 100_000_000

  fours = (number / 10_000) | ((number % 10_000) << 32)
  hundreds = ((fours *% 10_486) >> 20) & 0x0000_007f_0000_007f
  pairs = hundreds | ((fours -% hundreds *% 100) <<% 16)
  tens = ((pairs *% 103) >> 10) & 0x000f_000f_000f_000f
  tens | ((pairs -% tens *% 10) <<% 8)
}

// Removes the spaces and line ends from both ends of the text that's after `start`.
pub inline fn Page.trim_from(edit self, start: Size) {
  require start <= @size

  while @size > start and @bytes[@size - 1].is_space() { @size -= 1 }
  var first = start
  while first < @size and @bytes[first].is_space() { first += 1 }
  if first > start {
    @bytes.copy_items(first, start, @size - first)
    @size -= first - start
  }
}

pub fn Page.clear(edit self) { @size = 0 }
