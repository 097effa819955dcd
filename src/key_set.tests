type Key = u64 where it != 0

test "a set has just the keys that were added, and each keeps a slot of its own" (
  keys: List<Key>,
  other: Key,
) {
  var set = KeySet(keys.size), slots = Map<u64, Size>()
  for key in keys {
    slot = set.add(key)
    expect slots.get_or_insert(key, slot) == slot
  }

  expect Set.of(slots.values()).size == slots.size
  for key in keys + [other] {
    expect set.find(key) == slots.get(key) and set.has(key) == keys.has(key)
  }
}

test "the last bucket overflows into the first" {
  var set = KeySet(20)
  last = set.buckets.size - 1
  keys = List.filled_by(200, n => u64(n + 1)).filter(key => set.bucket_for(key) == last)
  for key in keys[..20] { _ = set.add(key) }
  expect set.find(keys[8]) == 0
  expect keys[..20].all(key => set.has(key)) and not set.has(keys[20])
}
