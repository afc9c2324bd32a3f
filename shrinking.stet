// Removes entries from a Map in a way that gives their memory back.

// A table with room for this few entries isn't worth shrinking.
pub const few_entries = 16

// A map keeps its memory as it empties. `most` is how large it has been since it last shrank, and
// waiting until three quarters have gone keeps the cost for each entry constant.
pub fn remove_and_shrink<K: Key, V: Owned>(edit map: Map<K, V>, edit most: Size, key: K) -> V? {
  size = map.size
  value = try map.swap_remove(key)
  most = max(most, size)
  if most > few_entries and map.size < most / 4 {
    map.shrink_to_fit()
    most = map.size
  }

  value
}
