// Text that's being put together. A writer may fill a whole vector past the end, and then keep only
// the bytes that it meant, which is quicker than copying an exact number.
pub type Page { bytes: List<u8>, pub readonly size: Size } where size <= bytes.size

// The page grows if it has to.
pub fn Page.new(capacity: Size = 0) -> Page { Page { bytes: List.filled(capacity, 0), size: 0 } }

pub fn Page.text(self) -> [u8] { @bytes[..@size] }

// Gives `fill` the next `room` bytes, and keeps as many as it returns.
pub inline fn Page.write(edit self, room: Size, fill: fn(edit [u8]) -> Size) {
  if @size + room > @bytes.size { @grow(room) }
  kept = fill(edit @bytes[@size..@size + room])
  @size += kept
}

// The list doubles its own memory, so this only has to be enough to make growing rare.
fn Page.grow(edit self, room: Size) { @bytes.grow_to(@size + room + 4096, 0) }

pub inline fn Page.add(edit self, more: [u8]) {
  @write(more.size, (edit room) => {
    room.copy_from(more)
    more.size
  })
}

pub fn Page.clear(edit self) { @size = 0 }
