// Lemmas about the replacements that an edit lists.

part of mirrors

// Lists the position that's `distance` items into each piece from `from` on that shows a run, last
// first.
spec fn starts_in<T: Exact>(
  runs: [List<T>],
  pieces: [Run],
  run: Run,
  distance: Int,
  from: Int,
) -> [Int] {
  decreases pieces.size - from

  if not 0 <= from < pieces.size { return [] }
  later = starts_in(runs, pieces, run, distance, from + 1)
  if pieces[from] == run { later + [spelled(runs, pieces[..from]).size + distance] } else { later }
}

proof fn reached_starts_show_run<T: Owned + Copy + Equal>(
  sequence: Sequence<T>,
  edited: Int,
  distance: Int,
  from: Int,
) {
  spec pieces = sequence.layout.pieces

  require 0 <= edited < pieces.size and 0 <= from <= pieces.size
  decreases pieces.size - from

  claim sequence.reached_starts(edited, distance, from)
    == starts_in(sequence.store.runs, pieces, pieces[edited], distance, from)

  runs_are_shared_by_mirrors(sequence.layout, edited)
  if from < pieces.size {
    reached_starts_show_run(sequence, edited, distance, from + 1)
  }
}

// Whether a part of one run has been replaced, and the others that some pieces show are as they
// were.
spec fn is_run_edit<T: Exact>(
  now: [List<T>],
  was: [List<T>],
  pieces: [Run],
  run: Run,
  part: Span,
  items: [T],
) -> Bool {
  before = run_at(was, run)
  0 <= part.start <= part.end <= before.size
    and identical(run_at(now, run), before[..part.start] + items + before[part.end..])
    and every shown in pieces {
      shown == run or identical(run_at(now, shown), run_at(was, shown))
    }
}

// One replacement in each piece from `from` on that shows a run does to those what editing it does.
// The run is taken to have had the items of all those that are `merged`.
proof fn replacements_edit_run<T: Owned + Copy + Equal>(
  now: [List<T>],
  earlier: Sequence<T>,
  merged: [Run],
  pieces: [Run],
  run: Run,
  part: Span,
  items: [T],
  replacements: [Replacement<T>],
  from: Int,
) {
  require run < earlier.store.runs.size

  spec stored = earlier.store.runs
  spec was = stored.with_item_at(run, spelled(stored, merged))

  require identical(spelled(was, pieces), earlier.all_items())
  require 0 <= from <= pieces.size and is_run_edit(now, was, pieces, run, part, items)
  require replacements.map(it => it.start) == starts_in(was, pieces, run, part.start, from)
  require every it in replacements {
    it.end - it.start == part.end - part.start and identical(it.items, items)
  }

  decreases pieces.size - from

  claim identical(
    replayed(earlier.all_items(), replacements),
    spelled(was, pieces[..from]) + spelled(now, pieces[from..]),
  )

  claim every it in replacements { is_within_a_piece(was, pieces, it.start, it.end) }
  claim replacements.size == pieces[from..].count_of(run)
  claim every piece in from..pieces.size {
    if pieces[piece] == run {
      i = pieces[piece + 1..].count_of(run)
      i < replacements.size
        and replacements[i].start == spelled(was, pieces[..piece]).size + part.start
        and growth(replacements[i + 1..])
          == spelled(now, pieces[from..piece]).size - spelled(was, pieces[from..piece]).size
    }
  }

  if from < pieces.size {
    later = if pieces[from] == run { replacements[..replacements.size - 1] } else { replacements }
    replacements_edit_run(now, earlier, merged, pieces, run, part, items, later, from + 1)
  }
}
