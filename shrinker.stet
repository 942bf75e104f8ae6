// Decides when a Map gives back the room of removed keys, which it never does by itself.

// Shrinking visits every key, so it waits until the removals can share that cost. A size that goes
// up and down by one then stays fast.
const peak_ratio = 4

// Each one looks after a single Map.
pub type Shrinker {
  // The most keys that a removal has found since the Map was last shrunk.
  peak_size: Int,
}

pub fn Shrinker.new() -> Shrinker { Shrinker { peak_size: 0 } }

// Call this each time that a key has left the Map for good.
pub fn Shrinker.after_removal<K: Key, V>(edit self, edit map: Map<K, V>) {
  @peak_size = max(@peak_size, map.size + 1)
  if map.size < @peak_size / peak_ratio {
    map.shrink_to_fit()
    @peak_size = map.size
  }
}
