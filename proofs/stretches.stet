// Lemmas about what a link leaves of its source.

part of mirrors

// A field keeps its stretches if each has the items that were where `shape` puts it.
proof fn stretches_are_kept<T: Owned + Copy + Equal>(
  now: Sequence<T>,
  earlier: Sequence<T>,
  field: Field,
  shape: [Run],
) {
  require now.has(field) and earlier.has(field)

  spec pieces = now.runs_in(field)
  spec was = earlier.items_in(field)

  require pieces.size == shape.size and spelled(earlier.store.runs, shape).size == was.size
  require every i, run in shape {
    run_at(now.store.runs, pieces[i]).size == run_at(earlier.store.runs, run).size
  }

  require every i, run in pieces {
    now.is_newly_mirrored(field, i, earlier)
      or identical(run_at(now.store.runs, run), items_at(was, earlier.store.runs, shape, i))
  }

  claim now.keeps_stretches(field, earlier)

  prove every i in 0..=shape.size {
    spelled(now.store.runs, pieces[..i]).size == spelled(earlier.store.runs, shape[..i]).size
  } by {
    spelled_as_long(earlier.store.runs, shape[..i], now.store.runs, pieces[..i])
  }
}

// A part that appears for the first time has the field's items, and any other is newly mirrored.
proof fn shares_keep_stretches<T: Owned + Copy + Equal>(
  now: Sequence<T>,
  earlier: Sequence<T>,
  field: Field,
  whole: Run,
  parts: [Run],
) {
  require now.has(field) and earlier.has(field) and earlier.runs_in(field) == [whole]

  spec pieces = now.runs_in(field)
  spec was = earlier.items_in(field)

  require pieces.size == parts.size and spelled(earlier.store.runs, parts).size == was.size
  require every i, run in parts {
    identical(run_at(now.store.runs, pieces[i]), share(earlier.store.runs, whole, parts, run))
  }

  require every j in 0..parts.size {
    every i in 0..j { parts[i] != parts[j] or pieces[i] == pieces[j] }
  }

  claim now.keeps_stretches(field, earlier)

  prove every i, run in parts {
    run_at(now.store.runs, pieces[i]).size == run_at(earlier.store.runs, run).size
      and (now.is_newly_mirrored(field, i, earlier)
        or identical(
          run_at(now.store.runs, pieces[i]),
          items_at(was, earlier.store.runs, parts, i),
        ))
  }

  stretches_are_kept(now, earlier, field, parts)
}

// A stretch whose run has won keeps its items, and any other is newly mirrored.
proof fn winners_keep_stretches<T: Owned + Copy + Equal>(
  now: Sequence<T>,
  earlier: Sequence<T>,
  field: Field,
  winners: [Run],
) {
  require now.has(field) and earlier.has(field)

  spec pieces = now.runs_in(field)
  spec before = earlier.runs_in(field)

  require pieces.size == before.size
  require every i, run in before {
    run < winners.size
      and identical(run_at(now.store.runs, pieces[i]), run_at(earlier.store.runs, winners[run]))
      and run_at(earlier.store.runs, winners[run]).size == run_at(earlier.store.runs, run).size
  }

  require every i, run in before {
    any first in 0..=i { before[first] == winners[run] and pieces[first] == pieces[i] }
  }

  claim now.keeps_stretches(field, earlier)

  spelled_items_at(earlier.store.runs, before)
  stretches_are_kept(now, earlier, field, before)
}

proof fn kept_field_keeps_stretches<T: Owned + Copy + Equal>(
  now: Sequence<T>,
  earlier: Sequence<T>,
  field: Field,
) {
  require now.keeps(field, earlier)

  claim now.keeps_stretches(field, earlier)

  spelled_items_at(now.store.runs, now.runs_in(field))
}

proof fn kept_stretches_keep_field<T: Owned + Copy + Equal>(
  now: Sequence<T>,
  earlier: Sequence<T>,
  field: Field,
) {
  require now.keeps_stretches(field, earlier) and now.is_locked(field) == earlier.is_locked(field)

  claim now.keeps(field, earlier) or now.has_newly_mirrored_stretch(field, earlier)

  if not now.has_newly_mirrored_stretch(field, earlier) {
    pieces = now.runs_in(field)
    items_at_spell(earlier.items_in(field), now.store.runs, pieces, pieces.size)
  }
}
