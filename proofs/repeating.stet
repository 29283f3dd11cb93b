// Lemmas about repeating a field.

part of mirrors

// Two cuts and some new fields that aren't locked change no link or lock.
proof fn marking_only_adds<T: Owned + Copy + Equal>(
  now: Sequence<T>,
  cut_twice: Sequence<T>,
  cut_once: Sequence<T>,
  earlier: Sequence<T>,
) {
  require cut_once.only_adds_fields(earlier) and cut_twice.only_adds_fields(cut_once)
  require now.layout.extends(cut_twice.layout) and now.layout.adds_no_lock(cut_twice.layout)

  claim now.only_adds_fields(earlier)
}

// Whether the two halves of a run that's been cut are shown just where they were. This looks at the
// pieces from `from` on, which was `earlier_from`.
spec fn Sequence.keeps_starts(
  self,
  earlier: Sequence<T>,
  run: Run,
  at: Int,
  from: Int,
  earlier_from: Int,
) -> Bool {
  (runs, pieces) = (@store.runs, @layout.pieces)
  (was, before) = (earlier.store.runs, earlier.layout.pieces)
  starts_in(runs, pieces, was.size, 0, from) == starts_in(was, before, run, at, earlier_from)
    and every distance: Int {
      starts_in(runs, pieces, run, distance, from)
        == starts_in(was, before, run, distance, earlier_from)
    }
}

proof fn cut_keeps_starts<T: Owned + Copy + Equal>(
  now: Sequence<T>,
  was: Sequence<T>,
  run: Run,
  at: Int,
  moved: [Size],
  from: Int,
) {
  spec parts = [run, was.store.runs.size]

  require now.layout.is_substitution(was.layout, run, parts, moved)
  require run < was.store.runs.size and run_at(now.store.runs, run).size == at
  require moved.size == was.layout.pieces.size + 1 and 0 <= from < moved.size
  require every i, it in moved {
    it <= now.layout.pieces.size and now.offset_of(it) == was.offset_of(i)
  }

  decreases moved.size - from

  claim now.keeps_starts(was, run, at, moved[from], from)

  if from < was.layout.pieces.size {
    cut_keeps_starts(now, was, run, at, moved, from + 1)
    if was.layout.pieces[from] == run {
      prove now.offset_of(moved[from] + 1) == was.offset_of(from) + at
    }
  }
}

// Marking an empty field, typing a field's contents in it and linking the two add up to a repeat.
proof fn steps_make_repeat<T: Owned + Copy + Equal>(
  now: Sequence<T>,
  typed: Sequence<T>,
  marked: Sequence<T>,
  was: Sequence<T>,
  field: Field,
  at: Int,
  added: Field,
  change: Change<T>,
) {
  require was.has(field) and not was.has(added)
  require marked.keeps_everything(was) and was.carries_to_mirrors(at, at, change.replacements)
  require typed.follows_edit(marked, at, at, was.items_in(field), change)
  require typed.keeps(field, marked) and change.removed.size == 0
  require typed.has(added) and identical(typed.items_in(added), was.items_in(field))
  require change.cursor == typed.end_of(added) == typed.start_of(added) + was.items_in(field).size
  require now.keeps_everything(typed) and now.keeps_span(added, typed)
  require now.are_linked(field, added)

  claim now.follows_repeat(was, field, at, added, change)
}

proof fn repeat_only_adds<T: Owned + Copy + Equal>(
  now: Sequence<T>,
  typed: Sequence<T>,
  marked: Sequence<T>,
  was: Sequence<T>,
  added: Field,
) {
  require marked.only_adds_fields(was) and marked.keeps_everything(was)
  require every field, _ in was.layout.entries { not marked.are_linked(field, added) }
  require identical(typed.layout, marked.layout) and typed.keeps_locked_fields(marked)
  require now.keeps_everything(typed) and now.layout.adds_no_lock(typed.layout)
  require every a, _ in typed.layout.entries {
    every b, _ in typed.layout.entries {
      typed.are_linked(a, added)
        or typed.are_linked(b, added)
        or now.are_linked(a, b) == typed.are_linked(a, b)
    }
  }

  claim now.only_adds_fields(was) and now.keeps_locked_fields(was)
}
