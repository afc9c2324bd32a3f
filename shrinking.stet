// When a map or a deque gives back its memory, which it would otherwise keep as it empties.

// A table with room for this few entries isn't worth shrinking.
pub const few_entries = 16

// `most` is how large the table has been since it last shrank. Waiting until three quarters have
// gone keeps the cost for each entry constant.
pub fn should_shrink(size: Size, most: Size) -> Bool { most > few_entries and size < most / 4 }

// Removes an entry, and keeps `most` up to date for `should_shrink`.
pub fn remove_and_shrink<K: Key, V: Owned>(edit map: Map<K, V>, edit most: Size, key: K) -> V? {
  size = map.size
  value = try map.swap_remove(key)
  most = max(most, size)
  if should_shrink(map.size, most) {
    map.shrink_to_fit()
    most = map.size
  }

  value
}
