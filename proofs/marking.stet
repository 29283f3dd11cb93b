// Lemmas about marking a field.

part of mirrors

// Two cuts and some new fields that aren't locked leave the items and the old fields as they were.
proof fn marking_keeps_fields<T: Owned + Copy + Equal>(
  now: Sequence<T>,
  cut_twice: Sequence<T>,
  cut_once: Sequence<T>,
  earlier: Sequence<T>,
) {
  require cut_once.keeps_everything(earlier) and cut_twice.keeps_everything(cut_once)
  require cut_once.has_same_fields(earlier) and cut_twice.has_same_fields(cut_once)
  require cut_once.only_adds_fields(earlier) and cut_twice.only_adds_fields(cut_once)
  require identical(now.store.runs, cut_twice.store.runs) and now.layout.extends(cut_twice.layout)
  require now.layout.adds_no_lock(cut_twice.layout)

  claim now.keeps_everything(earlier) and now.only_adds_fields(earlier)
  claim every field, _ in earlier.layout.entries { now.keeps_span(field, earlier) }

  prove every field, _ in earlier.layout.entries { now.keeps(field, earlier) } by {
    prove cut_twice.keeps(field, earlier)
    prove now.runs_in(field) == cut_twice.runs_in(field)
  }
}

// Two cuts in one run leave the runs of a field as they were, unless it showed that one.
proof fn marking_spares_other_fields<T: Owned + Copy + Equal>(
  now: Sequence<T>,
  cut_twice: Sequence<T>,
  cut_once: Sequence<T>,
  earlier: Sequence<T>,
  run: Run,
) {
  require cut_once.keeps_runs_without(run, earlier) and cut_twice.keeps_runs_without(run, cut_once)
  require now.layout.extends(cut_twice.layout)

  claim now.keeps_runs_without(run, earlier)
}
