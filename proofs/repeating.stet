// Lemmas about repeating a field.

part of mirrors

// Two cuts and some new fields that aren't locked change no link or lock.
proof fn marking_only_adds<T: Owned + Copy + Equal>(
  now: Sequence<T>,
  cut_twice: Sequence<T>,
  cut_once: Sequence<T>,
  earlier: Sequence<T>,
) {
  require cut_once.only_adds_fields(earlier) and cut_twice.only_adds_fields(cut_once)
  require now.layout.extends(cut_twice.layout) and now.layout.adds_no_lock(cut_twice.layout)

  claim now.only_adds_fields(earlier)
}
