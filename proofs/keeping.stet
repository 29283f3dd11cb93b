// Lemmas about steps that change how the items are stored, and keep them as they are.

part of mirrors

// Whether each piece has the items that it had, and each field has the same pieces and lock.
spec fn Sequence.has_same_pieces(self, earlier: Sequence<T>) -> Bool {
  @layout.pieces.size == earlier.layout.pieces.size
    and (every i, run in earlier.layout.pieces {
      identical(@store.runs[@layout.pieces[i]], earlier.store.runs[run])
    })
    and every field, was in earlier.layout.entries {
      @layout.entries.get(field) is some(entry)
        and entry.extent == was.extent
        and entry.is_locked == was.is_locked
    }
}

// Whether the only change is to the runs' numbers, and pieces that shared a run still do.
spec fn Sequence.only_renumbers(self, earlier: Sequence<T>) -> Bool {
  identical(@layout.entries, earlier.layout.entries)
    and @has_same_pieces(earlier)
    and every i, a in earlier.layout.pieces {
      every j, b in earlier.layout.pieces { a != b or @layout.pieces[i] == @layout.pieces[j] }
    }
}

proof fn same_pieces_keep_everything<T: Owned + Copy + Equal>(
  now: Sequence<T>,
  earlier: Sequence<T>,
) {
  require now.has_same_pieces(earlier)

  claim now.keeps_everything(earlier)
  claim every i in 0..=earlier.layout.pieces.size { now.offset_of(i) == earlier.offset_of(i) }

  spelled_alike(earlier.store.runs, earlier.layout.pieces, now.store.runs, now.layout.pieces)
  prove every field, entry in earlier.layout.entries { now.keeps(field, earlier) } by {
    spelled_alike(
      earlier.store.runs,
      earlier.layout.pieces_of(entry.extent),
      now.store.runs,
      now.layout.pieces_of(entry.extent),
    )
  }
}

proof fn keeps_the_rest_of<T: Owned + Copy + Equal>(
  now: Sequence<T>,
  between: Sequence<T>,
  earlier: Sequence<T>,
) {
  require now.keeps_the_rest(between) and between.keeps_the_rest(earlier)

  claim now.keeps_the_rest(earlier)
}
