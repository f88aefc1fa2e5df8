// Finds listed names by their whole key, or by how it starts.

import ./spelling { Key }

pub data Entry<T> { key: Key, value: T }

// Several entries may have the same key, or the same value.
pub type Directory<T> { pub readonly entries: List<Entry<T>>, pub readonly longest_key: Size }
  claim every i in 0..@entries.size {
    every j in i..@entries.size { @entries[i].key <= @entries[j].key }
  }
  claim every entry in @entries { entry.key.size <= @longest_key }

pub fn Directory.new<T: Copy + Owned>(entries: [Entry<T>]) -> Directory<T> {
  claim is_permutation(result.entries, entries)

  Directory {
    entries: entries.sorted_by(entry => entry.key[..]),
    longest_key: entries.map(entry => entry.key.size).max() else 0,
  }
}

pub fn Directory.named(self, key: [u8]) -> [Entry<T>] {
  claim every entry in result { @entries.has(entry) and entry.key == key }
  claim every entry in @entries {
    if entry.key == key { result.has(entry) }
  }

  rest = @entries[@entries.partition_point(entry => entry.key[..] < key)..]
  rest[..rest.partition_point(entry => entry.key == key)]
}

pub fn Directory.starting_with(self, key: [u8]) -> [Entry<T>] {
  claim every entry in result { @entries.has(entry) and entry.key.starts_with(key) }
  claim every entry in @entries {
    if entry.key.starts_with(key) { result.has(entry) }
  }

  // In sorted order, the keys that start with `key` are together, and follow all that are less.
  rest = @entries[@entries.partition_point(entry => entry.key[..] < key)..]
  rest[..rest.partition_point(entry => entry.key.starts_with(key))]
}

pub fn Directory.fitting(self, key: [u8], may_be_cut: Bool) -> [Entry<T>] {
  if may_be_cut { @starting_with(key) } else { @named(key) }
}

// What several lookups found. It keeps their slices and copies no entry, since thousands of a
// chain's aliases may begin alike.
pub type Selection<T> { pub readonly slices: List<[Entry<T>]> }

pub spec fn Selection.entries(self) -> [Entry<T>] {
  opaque

  @slices.flat_map(slice => slice)
}

pub fn Selection.new<T>() -> Selection<T> {
  claim result.entries().size == 0

  Selection { slices: [] }
}

pub fn Selection.add(edit self, take found: [Entry<T>]) {
  claim identical(@entries(), (old self).entries() + found)

  if not found.is_empty() { @slices.push(found) }
}

pub fn Selection.append(edit self, take other: Selection<T>) {
  claim identical(@entries(), (old self).entries() + other.entries())

  @slices.extend(other.slices)
}

pub fn Selection.is_empty(self) -> Bool {
  claim result == (@entries().size == 0)

  @slices.all(slice => slice.is_empty())
}
