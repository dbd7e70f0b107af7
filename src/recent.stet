// Remembers the latest keys that were met, so that work which would only be repeated can be left
// out. Its memory is limited, so it suits only work that does no harm if it's done again.

pub type Recent<K: Key + Plain> { keys: Set<K> }

const most_keys = 4096

pub fn Recent.new<K: Key + Plain>() -> Recent<K> { Recent { keys: Set() } }

// Returns false if it has just met this key.
pub inline fn Recent.add(edit self, key: K) -> Bool {
  if @keys.size == most_keys { @keys.clear() }
  @keys.add(key)
}

test "a key is remembered until too many others have come" {
  var recent = Recent.new<Int>()
  expect recent.add(0) and not recent.add(0)
  for key in 1..=most_keys { expect recent.add(key) }
  expect recent.add(0)
}
