// How the desk's lists and maps grow. A start loads the records whether or not they fit, so the
// memory that they take may depend on what they are, and not on how the desk came by them. Left to
// itself, a collection doubles whatever room it has, and a loaded one has less than it had before.

// Makes room for one more item, and no spare. The items are boxed because a list moves as it grows,
// and leaves a hole that counts against the limit until its neighbors have moved too. A restart
// changes the neighbors, and so the holes. With boxes, only the pointers move.
pub fn reserve_one<T>(edit items: List<Box<T>>) { items.reserve_exact(1) }

// Makes room for one more entry, in steps of at most an eighth. A Map takes larger steps while
// memory is plentiful, so this moves the entries to a new one. That briefly takes their memory
// twice, which only suits a Map whose size has a limit.
pub fn reserve_by_eighths<K: Key, V>(edit entries: Map<K, V>) {
  claim entries == old entries

  step = max(power_of_two_above(entries.size) / 16, 1)
  if entries.size % step != 0 { return }

  var larger = Map<K, V>()
  larger.reserve(entries.size + step)
  for (key, value) in take replace(edit entries, Map()).into_list() { _ = larger.put(key, value) }
  entries = larger
}

// Makes room for one more entry, by doubling the Map in place however much memory is left.
pub fn reserve_by_doubling<K: Key, V>(edit entries: Map<K, V>) {
  entries.reserve(power_of_two_above(entries.size) - entries.size)
}

fn power_of_two_above(size: Size) -> Int {
  var power = 1
  while power <= size { power *= 2 }
  power
}
