// Lemmas about cutting a run in two, and joining two.

part of mirrors

// Whether a piece of an earlier sequence has been cut `at` items in. `moved` has the new index of
// each old piece.
spec fn Sequence.follows_cut(
  self,
  earlier: Sequence<T>,
  piece: Int,
  at: Int,
  moved: [Size],
) -> Bool {
  if not 0 <= piece < earlier.layout.pieces.size { return false }
  run = earlier.layout.pieces[piece]

  // The pieces keep their order and their positions, and the fields go along with them.
  @layout.has_moved_fields(earlier.layout, moved)
    and (every j in 0..moved.size {
      every i in 0..j { moved[i] < moved[j] }
    })
    and (every i, it in moved {
      it <= @layout.pieces.size and @offset_of(it) == earlier.offset_of(i)
    })
    // The piece has become two, which meet at the cut.
    and moved[piece + 1] == moved[piece] + 2
    and moved[piece] < @layout.pieces.size
    and @offset_of(moved[piece] + 1) == earlier.offset_of(piece) + at
    // Those have the old run and a new one, which only the fields that had it get.
    and @layout.pieces.get(moved[piece]) == run
    and @layout.pieces.get(moved[piece] + 1) == earlier.store.runs.size
    and @keeps_runs_without(run, earlier)
    // Locks and edits reach the same places as before.
    and @keeps_pieces_open(earlier, moved)
    and @keeps_starts(earlier, run, at, 0, 0)
}

// Whether each field that didn't show a run still shows just the ones that it did.
spec fn Sequence.keeps_runs_without(self, run: Run, earlier: Sequence<T>) -> Bool {
  every field, _ in earlier.layout.entries {
    @has(field) and (earlier.runs_in(field).has(run) or @runs_in(field) == earlier.runs_in(field))
  }
}

// Whether each piece that no lock protected has become pieces that none does.
spec fn Sequence.keeps_pieces_open(self, earlier: Sequence<T>, moved: [Size]) -> Bool {
  opaque
  moved.size == earlier.layout.pieces.size + 1 and every i in 0..earlier.layout.pieces.size {
    if not earlier.is_protected(i) {
      every k in moved[i]..moved[i + 1] { k < @layout.pieces.size and not @is_protected(k) }
    }
  }
}

// Cutting a run puts no piece under a lock.
proof fn cut_keeps_protection<T: Owned + Copy + Equal>(
  now: Sequence<T>,
  was: Sequence<T>,
  run: Run,
  moved: [Size],
) {
  require now.layout.is_substitution(was.layout, run, [run, was.store.runs.size], moved)
  require every field, entry in was.layout.entries { now.is_locked(field) == entry.is_locked }

  claim now.keeps_pieces_open(was, moved)

  unfold now.layout.is_substitution(was.layout, run, [run, was.store.runs.size], moved)
  prove every k, shown in now.layout.pieces {
    if now.is_protected(k) { was.is_protected(origin(moved, k)) }
  } by {
    i = origin(moved, k)
    prove every field, entry in now.layout.entries {
      every l in entry.extent.first..entry.extent.end {
        if now.layout.pieces[l] == shown { was.runs_in(field).has(was.layout.pieces[i]) }
      }
    } by {
      j = origin(moved, l)
      prove was.layout.pieces[j] == was.layout.pieces[i]
      prove was.layout.entries[field].extent.first <= j < was.layout.entries[field].extent.end
    }
  }

  prove every i in 0..was.layout.pieces.size {
    every k in moved[i]..moved[i + 1] { k < now.layout.pieces.size and origin(moved, k) == i }
  }
}

// Whether the two halves of a run that's been cut are shown just where they were. This looks at the
// pieces from `from` on, which was `earlier_from`.
spec fn Sequence.keeps_starts(
  self,
  earlier: Sequence<T>,
  run: Run,
  at: Int,
  from: Int,
  earlier_from: Int,
) -> Bool {
  (runs, pieces) = (@store.runs, @layout.pieces)
  (was, before) = (earlier.store.runs, earlier.layout.pieces)
  starts_in(runs, pieces, was.size, 0, from) == starts_in(was, before, run, at, earlier_from)
    and every distance: Int {
      starts_in(runs, pieces, run, distance, from)
        == starts_in(was, before, run, distance, earlier_from)
    }
}

proof fn cut_keeps_starts<T: Owned + Copy + Equal>(
  now: Sequence<T>,
  was: Sequence<T>,
  run: Run,
  at: Int,
  moved: [Size],
  from: Int,
) {
  spec parts = [run, was.store.runs.size]

  require now.layout.is_substitution(was.layout, run, parts, moved)
  require run < was.store.runs.size and run_at(now.store.runs, run).size == at
  require moved.size == was.layout.pieces.size + 1 and 0 <= from < moved.size
  require every i, it in moved {
    it <= now.layout.pieces.size and now.offset_of(it) == was.offset_of(i)
  }

  decreases moved.size - from

  claim now.keeps_starts(was, run, at, moved[from], from)

  if from < was.layout.pieces.size { cut_keeps_starts(now, was, run, at, moved, from + 1) }
}

// Cutting a run in the store, and showing both halves in its place, add up to a cut.
proof fn steps_make_cut<T: Owned + Copy + Equal>(
  now: Sequence<T>,
  was: Sequence<T>,
  piece: Int,
  at: Int,
  moved: [Size],
) {
  require 0 <= piece < was.layout.pieces.size

  spec (runs, pieces) = (was.store.runs, was.layout.pieces)
  spec run = pieces[piece]
  spec parts = [run, runs.size]

  require 0 <= at <= runs[run].size
  require identical(now.store.runs, runs.with_item_at(run, runs[run][..at]) + [runs[run][at..]])
  require now.shows_instead(was, run, parts)
  require now.layout.is_substitution(was.layout, run, parts, moved)
  require moved.size == pieces.size + 1
  require every i, it in moved { it == substituted(pieces[..i], run, parts).size }

  claim now.keeps_everything(was) and now.has_same_fields(was) and now.only_adds_fields(was)
  claim now.follows_cut(was, piece, at, moved)

  unfold now.layout.is_substitution(was.layout, run, parts, moved)
  substitution_keeps_items(now, was, run, parts)
  cut_keeps_starts(now, was, run, at, moved, 0)
  cut_keeps_protection(now, was, run, moved)
  prove now.layout.pieces.get(moved[piece]) == run
    and now.layout.pieces.get(moved[piece] + 1) == runs.size
  prove every field, entry in was.layout.entries {
    was.runs_in(field).has(run) or now.runs_in(field) == was.runs_in(field)
  } by {
    substituted_slice(pieces, run, parts, entry.extent.first, entry.extent.end)
    if not was.runs_in(field).has(run) { substituted_nowhere(was.runs_in(field), run, parts) }
  }
}

// Emptying a run into the one before it changes nothing else, if there's no edge between them.
proof fn pouring_keeps_items<T: Owned + Copy + Equal>(
  now: Sequence<T>,
  was: Sequence<T>,
  piece: Int,
) {
  require was.layout.can_join(piece) and identical(now.layout, was.layout)

  spec (before, after, pieces) = (was.store.runs, now.store.runs, was.layout.pieces)
  spec (left, right) = (pieces[piece - 1], pieces[piece])

  require identical(
    after,
    before.with_item_at(right, []).with_item_at(left, before[left] + before[right]),
  )

  claim now.keeps_the_rest(was) and now.has_same_fields(was)

  joined_runs_go_together(was.layout, piece)
  spelled_joined(before, after, pieces, left, right, 0, pieces.size)
  prove every field, entry in was.layout.entries {
    now.keeps(field, was) and now.keeps_span(field, was)
  } by {
    Extent { first, end } = entry.extent
    spelled_joined(before, after, pieces, left, right, first, end)
    spelled_joined(before, after, pieces, left, right, 0, first)
  }
}
