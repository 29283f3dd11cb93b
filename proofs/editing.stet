// Lemmas about where an edit is made, and the replacements that it lists.

part of mirrors

// Lists the position that's `distance` items into each piece from `from` on that shows a run, last
// first.
spec fn starts_in<T: Exact>(
  runs: [List<T>],
  pieces: [Run],
  run: Run,
  distance: Int,
  from: Int,
) -> [Int] {
  decreases pieces.size - from

  if not 0 <= from < pieces.size { return [] }
  later = starts_in(runs, pieces, run, distance, from + 1)
  if pieces[from] == run { later + [spelled(runs, pieces[..from]).size + distance] } else { later }
}

proof fn reached_starts_show_run<T: Owned + Copy + Equal>(
  sequence: Sequence<T>,
  edited: Int,
  distance: Int,
  from: Int,
) {
  spec pieces = sequence.layout.pieces

  require 0 <= edited < pieces.size and 0 <= from <= pieces.size
  decreases pieces.size - from

  claim sequence.reached_starts(edited, distance, from)
    == starts_in(sequence.store.runs, pieces, pieces[edited], distance, from)

  runs_are_shared_by_mirrors(sequence.layout, edited)
  if from < pieces.size {
    reached_starts_show_run(sequence, edited, distance, from + 1)
  }
}

// Whether a part of one run has been replaced, and the others that some pieces show are as they
// were.
spec fn is_run_edit<T: Exact>(
  now: [List<T>],
  was: [List<T>],
  pieces: [Run],
  run: Run,
  part: Span,
  items: [T],
) -> Bool {
  before = run_at(was, run)
  0 <= part.start <= part.end <= before.size
    and identical(run_at(now, run), before[..part.start] + items + before[part.end..])
    and every shown in pieces {
      shown == run or identical(run_at(now, shown), run_at(was, shown))
    }
}

// One replacement in each piece from `from` on that shows a run does to those what editing it does.
// The run is taken to have had the items of all those that are `merged`.
proof fn replacements_edit_run<T: Owned + Copy + Equal>(
  now: [List<T>],
  earlier: Sequence<T>,
  merged: [Run],
  pieces: [Run],
  run: Run,
  part: Span,
  items: [T],
  replacements: [Replacement<T>],
  from: Int,
) {
  require run < earlier.store.runs.size

  spec stored = earlier.store.runs
  spec was = stored.with_item_at(run, spelled(stored, merged))

  require identical(spelled(was, pieces), earlier.all_items())
  require 0 <= from <= pieces.size and is_run_edit(now, was, pieces, run, part, items)
  require replacements.map(it => it.start) == starts_in(was, pieces, run, part.start, from)
  require every it in replacements {
    it.end - it.start == part.end - part.start and identical(it.items, items)
  }

  decreases pieces.size - from

  claim identical(
    replayed(earlier.all_items(), replacements),
    spelled(was, pieces[..from]) + spelled(now, pieces[from..]),
  )

  claim every it in replacements { is_within_a_piece(was, pieces, it.start, it.end) }
  claim replacements.size == pieces[from..].count_of(run)
  claim every piece in from..pieces.size {
    if pieces[piece] == run {
      i = pieces[piece + 1..].count_of(run)
      i < replacements.size
        and replacements[i].start == spelled(was, pieces[..piece]).size + part.start
        and growth(replacements[i + 1..])
          == spelled(now, pieces[from..piece]).size - spelled(was, pieces[from..piece]).size
    }
  }

  if from < pieces.size {
    later = if pieces[from] == run { replacements[..replacements.size - 1] } else { replacements }
    replacements_edit_run(now, earlier, merged, pieces, run, part, items, later, from + 1)
  }
}

proof fn no_edge_within_a_piece<T: Owned + Copy + Equal>(
  sequence: Sequence<T>,
  start: Int,
  end: Int,
) {
  require is_within_a_piece(sequence.store.runs, sequence.layout.pieces, start, end)

  claim not sequence.has_edge_between(start, end)
}

proof fn reached_starts_are_mirrors<T: Owned + Copy + Equal>(
  sequence: Sequence<T>,
  edited: Int,
  last: Int,
  start: Int,
  end: Int,
  from: Int,
) {
  require sequence.has_in_range(edited, last, start, end)
    and 0 <= from <= sequence.layout.pieces.size
  decreases sequence.layout.pieces.size - from

  spec distance = start - sequence.offset_of(edited)

  claim every position in sequence.reached_starts(edited, distance, from) {
    position == start or sequence.is_mirror_of(position, start, end)
  }

  pieces = sequence.layout.pieces
  if from < pieces.size {
    reached_starts_are_mirrors(sequence, edited, last, start, end, from + 1)
    if from != edited
        and sequence.layout.reaches(edited, from)
        and owner(sequence.layout.entries, edited) is some(a)
        and owner(sequence.layout.entries, from) is some(b) {
      one = sequence.layout.entries[a].extent
      other = sequence.layout.entries[b].extent
      prove pieces[one.first..edited] == pieces[other.first..from]
      spelled_slice(sequence.store.runs, pieces, last + 1, one.end)
      prove sequence.are_linked(a, b)
        and sequence.start_of(a) <= start
        and end <= sequence.end_of(a)
    }
  }
}

// If one piece has all of a field's items and has a mirror in it, the field is empty. Its first
// piece never has a mirror in it, and a lock on that would be on all of it.
proof fn piece_to_fill<T: Owned + Copy + Equal>(
  sequence: Sequence<T>,
  field: Field,
  best: Int,
  piece: Int,
) {
  require sequence.has(field)

  spec extent = sequence.layout.entries[field].extent
  spec (first, end) = (extent.first, extent.end)
  spec all = sequence.layout.pieces
  spec pieces = all[first..end]

  require first <= best < end and not sequence.is_protected(best)
  require sequence.has_in_piece(best, sequence.start_of(field), sequence.end_of(field))
  require piece == if pieces.count(run => run == all[best]) > 1 { first } else { best }

  claim not sequence.is_protected(piece)
  claim sequence.offset_of(piece) == sequence.start_of(field) == sequence.offset_of(best)
  claim sequence.store.runs[all[piece]].size == sequence.end_of(field) - sequence.start_of(field)
  claim every i, run in pieces {
    first + i == piece or (run != all[piece] and sequence.store.runs[run].size == 0)
  }

  spelled_slice(sequence.store.runs, all[..best], first, best)
  spelled_slice(sequence.store.runs, all[..end], best + 1, end)
  prove every i in first..end { i == best or sequence.store.runs[all[i]].size == 0 } by {
    spelled_slice(sequence.store.runs, all[..i], first, i)
    spelled_slice(sequence.store.runs, all[..end], i + 1, end)
    if i < best { spelled_slice(sequence.store.runs, all[..best], i + 1, best) }
  }

  prove every i in first + 1..end { all[i] != all[first] } by {
    if all[i] == all[first] { shared_first_run(sequence.layout, field, i) }
  }

  prove every _, entry in sequence.layout.entries {
    if sequence.layout.pieces_of(entry.extent).has(all[first]) {
      sequence.layout.pieces_of(entry.extent).has(all[best])
    }
  }
}

// A locked field that shows the run in which an edit starts is in that edit's way.
proof fn lock_on_place<T: Owned + Copy + Equal>(
  sequence: Sequence<T>,
  field: Field,
  first: Int,
  last: Int,
  start: Int,
  end: Int,
) {
  require sequence.has_in_range(first, last, start, end)
  require (first == last) == sequence.is_in_one_stretch(start, end)
  require sequence.is_locked(field) and sequence.runs_in(field).has(sequence.layout.pieces[first])

  claim sequence.is_lock_on_edit(field, start, end)

  runs_are_shared_by_mirrors(sequence.layout, first)
}
