// Lemmas about steps that change how the items are stored, and keep them as they are.

part of mirrors

// Whether each piece has the items that it had, and each field has the same pieces and lock.
spec fn Sequence.has_same_pieces(self, earlier: Sequence<T>) -> Bool {
  @layout.pieces.size == earlier.layout.pieces.size
    and (every i, run in earlier.layout.pieces {
      identical(@store.runs[@layout.pieces[i]], earlier.store.runs[run])
    })
    and every field, was in earlier.layout.entries {
      @layout.entries.get(field) is some(entry)
        and entry.extent == was.extent
        and entry.is_locked == was.is_locked
    }
}

// Whether the only change is to the runs' numbers, and pieces that shared a run still do.
spec fn Sequence.only_renumbers(self, earlier: Sequence<T>) -> Bool {
  identical(@layout.entries, earlier.layout.entries)
    and @has_same_pieces(earlier)
    and every i, a in earlier.layout.pieces {
      every j, b in earlier.layout.pieces { a != b or @layout.pieces[i] == @layout.pieces[j] }
    }
}

proof fn same_pieces_keep_everything<T: Owned + Copy + Equal>(
  now: Sequence<T>,
  earlier: Sequence<T>,
) {
  require now.has_same_pieces(earlier)

  claim now.keeps_everything(earlier)
  claim every i in 0..=earlier.layout.pieces.size { now.offset_of(i) == earlier.offset_of(i) }

  spelled_alike(earlier.store.runs, earlier.layout.pieces, now.store.runs, now.layout.pieces)
  prove every field, entry in earlier.layout.entries { now.keeps(field, earlier) } by {
    spelled_alike(
      earlier.store.runs,
      earlier.layout.pieces_of(entry.extent),
      now.store.runs,
      now.layout.pieces_of(entry.extent),
    )
  }
}

// Whether some runs are shown wherever one was, and each field has kept its lock and its place
// among the others.
spec fn Sequence.shows_instead(self, earlier: Sequence<T>, run: Run, parts: [Run]) -> Bool {
  pieces = earlier.layout.pieces
  @layout.pieces == substituted(pieces, run, parts) and every field, was in earlier.layout.entries {
    @layout.entries.get(field) is some(entry)
      and entry.is_locked == was.is_locked
      and entry.extent.first == substituted(pieces[..was.extent.first], run, parts).size
      and entry.extent.end == substituted(pieces[..was.extent.end], run, parts).size
  }
}

// Showing some runs in the place of one that they spell out changes no item, and no field's
// contents or span. A cut, a join and a link each do that.
proof fn substitution_keeps_items<T: Owned + Copy + Equal>(
  now: Sequence<T>,
  was: Sequence<T>,
  run: Run,
  parts: [Run],
) {
  spec (before, after, pieces) = (was.store.runs, now.store.runs, was.layout.pieces)

  require now.shows_instead(was, run, parts)
  require identical(spelled(after, parts), run_at(before, run))
  require every shown in pieces {
    shown == run or identical(run_at(after, shown), run_at(before, shown))
  }

  claim now.keeps_everything(was)
  claim every field, _ in was.layout.entries { now.keeps_span(field, was) }
  claim every i in 0..=pieces.size {
    moved = substituted(pieces[..i], run, parts).size
    moved <= now.layout.pieces.size and now.offset_of(moved) == was.offset_of(i)
  } by {
    spelled_substituted(before, after, pieces[..i], run, parts)
    substituted_slice(pieces, run, parts, 0, i)
  }

  spelled_substituted(before, after, pieces, run, parts)
  prove every field, entry in was.layout.entries {
    now.keeps(field, was) and now.keeps_span(field, was)
  } by {
    Extent { first, end } = entry.extent

    // The field's contents are the same, and so are the items ahead of it. Its end follows.
    spelled_substituted(before, after, pieces[first..end], run, parts)
    substituted_slice(pieces, run, parts, first, end)
    spelled_substituted(before, after, pieces[..first], run, parts)
    substituted_slice(pieces, run, parts, 0, first)
  }
}

proof fn keeps_the_rest_of<T: Owned + Copy + Equal>(
  now: Sequence<T>,
  between: Sequence<T>,
  earlier: Sequence<T>,
) {
  require now.keeps_the_rest(between) and between.keeps_the_rest(earlier)

  claim now.keeps_the_rest(earlier)
}
