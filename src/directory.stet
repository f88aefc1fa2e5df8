// Finds listed names by their whole key, or by how it starts.

import ./spelling { Key }

part proofs/directory

pub data Entry<T> { key: Key, value: T }

// Several entries may have the same key, or the same value.
pub type Directory<T> { pub readonly entries: List<Entry<T>>, pub readonly longest_key: Size }
  claim every i in 0..@entries.size {
    every j in i..@entries.size { @entries[i].key <= @entries[j].key }
  }

pub fn Directory.new<T: Copy + Owned>(entries: [Entry<T>]) -> Directory<T> {
  claim is_permutation(result.entries, entries)

  Directory {
    entries: entries.sorted_by(entry => entry.key[..]),
    longest_key: entries.map(entry => entry.key.size).max() else 0,
  }
}

pub fn Directory.named(self, key: [u8]) -> [Entry<T>] {
  claim every entry in result { @entries.has(entry) and entry.key == key }
  claim every entry in @entries {
    if entry.key == key { result.has(entry) }
  }

  rest = @entries[@entries.partition_point(entry => entry.key[..] < key)..]
  rest[..rest.partition_point(entry => entry.key == key)]
}

pub fn Directory.starting_with(self, key: [u8]) -> [Entry<T>] {
  claim every entry in result { @entries.has(entry) and entry.key.starts_with(key) }
  claim every entry in @entries {
    if entry.key.starts_with(key) { result.has(entry) }
  }

  rest = @entries[@entries.partition_point(entry => entry.key[..] < key)..]
  prove every entry in @entries {
    if entry.key.starts_with(key) { key <= entry.key[..] }
  } by {
    start_sorts_first(key, entry.key)
  }

  prove every i in 0..rest.size {
    every j in i..rest.size {
      if rest[j].key.starts_with(key) { rest[i].key.starts_with(key) }
    }
  } by {
    between_shares_start(key, rest[i].key, rest[j].key)
  }

  rest[..rest.partition_point(entry => entry.key.starts_with(key))]
}
