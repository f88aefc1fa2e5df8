// Why the keys that share a start are next to each other in a sorted list.
part of directory

proof fn start_sorts_first(start: [u8], key: [u8]) {
  claim if key.starts_with(start) { start <= key }

  if key.starts_with(start) { less_past(key, start, start.size) }
}

proof fn between_shares_start(start: [u8], middle: [u8], last: [u8]) {
  claim if start <= middle and middle <= last and last.starts_with(start) {
    middle.starts_with(start)
  }

  if last.starts_with(start) {
    shared_size = min(start.size, middle.size)
    if middle[..shared_size] == start[..shared_size] {
      less_past(middle, start, shared_size)
    } else {
      less_before(middle, start, shared_size)
      less_before(last, middle, shared_size)
    }
  }
}
