// Which rows a change touched. A proof can't tell that `all_changes` misses no row if its closure
// counts by an index or has nested loops, so the invariants loop over these keys instead.
import server/store

pub fn changed_keys<K: store.SavedKey + Key + Copy, V: Copy + Owned + Equal, By: store.Indexes<K, V>>(
  before: store.Table<K, V, store.InMemory, By>,
  after: store.Table<K, V, store.InMemory, By>,
) -> List<K> {
  claim if identical(before, after) { result.is_empty() }
  claim every key in result { before.row(key) != after.row(key) }
  claim if after.has_same_origin(before) {
    every key: K { before.row(key) == after.row(key) or result.has(key) }
  }

  var keys = Set<K>()
  _ = after.all_changes(before, (key, _, _) => {
    keys.add(key)
    true
  })

  // A proof knows nothing of what was collected, so it's tested for keys too few and too many.
  if not after.all_changes(before, (key, _, _) => keys.has(key)) {
    panic("a changed row was missed")
  }

  keys.into_list().filter(key => before.get(key) != after.get(key))
}
