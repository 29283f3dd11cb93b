// Lemmas about applying patches.

part of mirrors

// A patch does the same to some items when it's moved to where they are in a longer list.
proof fn replayed_moved<T: Owned + Copy>(
  items: [T],
  done: [Replacement<T>],
  more: [Replacement<T>],
  patch: [Replacement<T>],
  left: [T],
  middle: [T],
  right: [T],
) {
  require identical(replayed(items, done), left + middle + right)
  require is_moved(more, patch, left.size)
  decreases patch.size

  claim if replayed(middle, patch) is some(patched) {
    identical(replayed(items, done + more), left + patched + right)
  }

  if patch.size > 0 {
    last = patch.size - 1
    replayed_moved(items, done, more[..last], patch[..last], left, middle, right)
  }
}

proof fn spelled_shares<T: Owned + Copy>(
  now: [List<T>],
  was: [List<T>],
  whole: Run,
  parts: [Run],
  count: Int,
) {
  require 0 <= count <= parts.size
  require every run in parts { identical(run_at(now, run), share(was, whole, parts, run)) }
  decreases parts.size - count

  claim identical(spelled(now, parts[count..]), shares_from(was, whole, parts, count))

  if count < parts.size { spelled_shares(now, was, whole, parts, count + 1) }
}
