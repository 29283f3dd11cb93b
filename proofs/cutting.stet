// Lemmas about cutting a run in two, and joining two.

part of mirrors

// Whether each piece that no lock protected has become pieces that none does.
spec fn Sequence.keeps_pieces_open(self, earlier: Sequence<T>, moved: [Size]) -> Bool {
  opaque
  moved.size == earlier.layout.pieces.size + 1 and every i in 0..earlier.layout.pieces.size {
    if not earlier.is_protected(i) {
      every k in moved[i]..moved[i + 1] { k < @layout.pieces.size and not @is_protected(k) }
    }
  }
}

// Cutting a run puts no piece under a lock.
proof fn cut_keeps_protection<T: Owned + Copy + Equal>(
  now: Sequence<T>,
  was: Sequence<T>,
  run: Run,
  moved: [Size],
) {
  require now.layout.is_substitution(was.layout, run, [run, was.store.runs.size], moved)
  require every field, entry in was.layout.entries { now.is_locked(field) == entry.is_locked }

  claim now.keeps_pieces_open(was, moved)

  unfold now.layout.is_substitution(was.layout, run, [run, was.store.runs.size], moved)
  prove every k, shown in now.layout.pieces {
    if now.is_protected(k) { was.is_protected(origin(moved, k)) }
  } by {
    i = origin(moved, k)
    prove every field, entry in now.layout.entries {
      every l in entry.extent.first..entry.extent.end {
        if now.layout.pieces[l] == shown { was.runs_in(field).has(was.layout.pieces[i]) }
      }
    } by {
      j = origin(moved, l)
      prove was.layout.pieces[j] == was.layout.pieces[i]
      prove was.layout.entries[field].extent.first <= j < was.layout.entries[field].extent.end
    }
  }

  prove every i in 0..was.layout.pieces.size {
    every k in moved[i]..moved[i + 1] { k < now.layout.pieces.size and origin(moved, k) == i }
  }
}

// Whether the two halves of a run that's been cut are shown just where they were. This looks at the
// pieces from `from` on, which was `earlier_from`.
spec fn Sequence.keeps_starts(
  self,
  earlier: Sequence<T>,
  run: Run,
  at: Int,
  from: Int,
  earlier_from: Int,
) -> Bool {
  (runs, pieces) = (@store.runs, @layout.pieces)
  (was, before) = (earlier.store.runs, earlier.layout.pieces)
  starts_in(runs, pieces, was.size, 0, from) == starts_in(was, before, run, at, earlier_from)
    and every distance: Int {
      starts_in(runs, pieces, run, distance, from)
        == starts_in(was, before, run, distance, earlier_from)
    }
}

proof fn cut_keeps_starts<T: Owned + Copy + Equal>(
  now: Sequence<T>,
  was: Sequence<T>,
  run: Run,
  at: Int,
  moved: [Size],
  from: Int,
) {
  spec parts = [run, was.store.runs.size]

  require now.layout.is_substitution(was.layout, run, parts, moved)
  require run < was.store.runs.size and run_at(now.store.runs, run).size == at
  require moved.size == was.layout.pieces.size + 1 and 0 <= from < moved.size
  require every i, it in moved {
    it <= now.layout.pieces.size and now.offset_of(it) == was.offset_of(i)
  }

  decreases moved.size - from

  claim now.keeps_starts(was, run, at, moved[from], from)

  if from < was.layout.pieces.size {
    cut_keeps_starts(now, was, run, at, moved, from + 1)
    if was.layout.pieces[from] == run {
      prove now.offset_of(moved[from] + 1) == was.offset_of(from) + at
    }
  }
}
