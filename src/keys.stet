// Drops these keys from a map whose order doesn't matter. Unlike `retain`, it visits no others.
pub fn remove_all<K: Key, V>(edit map: Map<K, V>, keys: [K]) {
  claim map.size <= (old map).size
  claim every key: K {
    identical(map.get(key), if keys.has(key) { none } else { (old map).get(key) })
  }

  for key in keys { _ = map.swap_remove(key) }
}
