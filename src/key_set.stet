// A hash set of numbers whose size is fixed when it's made, so a key never leaves its slot. A
// bucket fills one cache line, and is searched by a single vector comparison.
const bucket_size = 8

// Each bucket fills from its start, and then overflows into the next. An empty slot holds 0.
pub type KeySet { buckets: List<[u64; bucket_size]> } where buckets.size > 0

// At most two slots in three are filled, so nearly every search ends in its first bucket.
pub fn KeySet.new(max_keys: Size) -> KeySet {
  KeySet { buckets: List.filled(max_keys * 3 / (2 * bucket_size) + 1, [u64(0); bucket_size]) }
}

// Returns the key's slot.
pub inline fn KeySet.add(edit self, key: u64) -> Size {
  require key != 0

  index = @bucket_for(key)
  edit bucket = @buckets[index]
  place = (slots_with(bucket, key) | slots_with(bucket, 0)).trailing_zeros()
  bucket[place] = key
  index * bucket_size + place
}

// Returns the key's slot, if it has been added.
pub inline fn KeySet.find(self, key: u64) -> Size? {
  require key != 0
  claim never panics
  claim terminates

  index = @bucket_for(key)
  slots = slots_with(@buckets[index], key)
  if slots == 0 { none } else { index * bucket_size + slots.trailing_zeros() }
}

pub inline fn KeySet.has(self, key: u64) -> Bool {
  require key != 0
  claim result == (@find(key) is not none)

  slots_with(@buckets[@bucket_for(key)], key) != 0
}

pub inline fn KeySet.prefetch(self, key: u64) { @buckets.prefetch(@first_bucket(key)) }

inline fn KeySet.first_bucket(self, key: u64) -> Size {
  claim result < @buckets.size

  Int((key *% 0x9e37_79b9_7f4a_7c15).mul_high(u64(@buckets.size)))
}

// Returns the bucket that has the key, or else the one that it would go in. It tries each bucket at
// most once, so that a search is proved to end.
inline fn KeySet.bucket_for(self, key: u64) -> Size {
  claim result < @buckets.size

  var index = @first_bucket(key)
  for _ in 0..@buckets.size {
    invariant index < @buckets.size

    if (slots_with(@buckets[index], key) | slots_with(@buckets[index], 0)) != 0 { break }
    index = if index + 1 < @buckets.size { index + 1 } else { 0 }
  }

  index
}

inline fn slots_with(bucket: [u64; bucket_size], key: u64) -> u64 {
  var found: u64 = 0
  for k in 0..bucket_size {
    found |= if bucket[k] == key { u64(1) << k } else { 0 }
  }

  found
}
