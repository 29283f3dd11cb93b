// Cutting a run in two to make room for an edge, and joining two once the edge between them is
// gone.

part of mirrors

// Cuts a piece's run in two, wherever it's shown. Returns the new index of each old piece.
fn Sequence.cut(edit self, piece: Size, at: Int) -> List<Size> {
  claim @keeps_everything(old self) and @keeps_links(old self)
  claim result.size == old @layout.pieces.size + 1
  claim @layout.has_moved_fields(old @layout, result)
  claim every j in 0..result.size {
    every i in 0..j { result[i] < result[j] }
  }

  claim 0 <= piece < result.size - 1 and result[piece + 1] == result[piece] + 2
  claim every i, moved in result {
    moved <= @layout.pieces.size and @offset_of(moved) == (old self).offset_of(i)
  }

  claim 0 <= piece < result.size - 1
    and result[piece] < @layout.pieces.size
    and @offset_of(result[piece] + 1) == (old self).offset_of(piece) + at

  claim @keeps_pieces_open(old self, result) and @has_same_fields(old self)
  claim @only_adds_fields(old self)

  // The two halves have the old run and a new one, which only the fields that had it get.
  claim 0 <= piece < result.size - 1
    and @layout.pieces.get(result[piece]) == (old @layout.pieces)[piece]
    and @layout.pieces.get(result[piece] + 1) == old @store.runs.size
  claim every field, _ in old @layout.entries {
    (old self).runs_in(field).has((old @layout.pieces)[piece])
      or @runs_in(field) == (old self).runs_in(field)
  }

  claim 0 <= piece < result.size - 1
    and @keeps_starts(old self, (old @layout.pieces)[piece], at, 0, 0)

  run = @layout.pieces[piece]
  @store.cut(run, at)
  moved = @layout.substitute(run, [run, @store.runs.size - 1])
  proof cut_keeps_form(@layout, old @layout, run, @store.runs.size - 1, moved)
  proof spelled_substituted(old @store.runs, @store.runs, old @layout.pieces, run, [
    run,
    @store.runs.size - 1,
  ])
  prove every field, entry in old @layout.entries { @keeps(field, old self) } by {
    spelled_substituted(old @store.runs, @store.runs, (old @layout).pieces_of(entry.extent), run, [
      run,
      @store.runs.size - 1,
    ])
  }

  proof cut_keeps_starts(self, old self, run, at, moved, 0)
  proof cut_keeps_protection(self, old self, run, moved)
  prove @layout.pieces.get(moved[piece]) == run
      and @layout.pieces.get(moved[piece] + 1) == @store.runs.size - 1 by {
    unfold @layout.is_substitution(old @layout, run, [run, @store.runs.size - 1], moved)
  }

  prove every field, _ in old @layout.entries {
    (old self).runs_in(field).has(run) or @runs_in(field) == (old self).runs_in(field)
  } by {
    if not (old self).runs_in(field).has(run) {
      substituted_nowhere((old self).runs_in(field), run, [run, @store.runs.size - 1])
    }
  }

  moved
}

// Undoes a cut, by adding a piece's run to the one before it. Returns the new index of each old
// piece.
fn Sequence.join(edit self, piece: Size) -> ignorable List<Size> {
  proved require @layout.can_join(piece)

  claim @keeps_the_rest(old self) and @has_same_fields(old self)
  claim result.size == old @layout.pieces.size + 1
  claim every i, run in old @layout.pieces {
    if (old @layout).can_join(i) and run != (old @layout.pieces)[piece] {
      @layout.can_join(result[i])
    }
  }

  run = @layout.pieces[piece]
  @pour_left(piece)
  spec poured = self
  moved = @layout.substitute(run, [])
  proof join_keeps_form(@layout, old @layout, piece, moved)
  proof {
    unfold @layout.is_substitution(old @layout, run, [], moved)
    spelled_substituted(@store.runs, @store.runs, old @layout.pieces, run, [])
  }

  prove every field, entry in old @layout.entries {
    @keeps(field, poured) and @keeps_span(field, poured)
  } by {
    spec (runs, pieces) = (@store.runs, old @layout.pieces)
    Extent { first, end } = entry.extent
    spelled_substituted(runs, runs, pieces[first..end], run, [])
    spelled_substituted(runs, runs, pieces[..first], run, [])
    spelled_substituted(runs, runs, pieces[..end], run, [])
    substituted_slice(pieces, run, [], 0, first)
    substituted_slice(pieces, run, [], 0, end)
  }

  @discard(run)
  moved
}

// Empties a piece's run into the one before it.
fn Sequence.pour_left(edit self, piece: Size) {
  proved require @layout.can_join(piece)

  claim identical(@layout, old @layout) and @store.runs[@layout.pieces[piece]].size == 0
  claim @keeps_the_rest(old self) and @has_same_fields(old self)

  (left, run) = (@layout.pieces[piece - 1], @layout.pieces[piece])
  @store.join(left, run)
  spec (was, now, pieces) = (old @store.runs, @store.runs, @layout.pieces)
  proof {
    joined_runs_go_together(@layout, piece)
    spelled_joined(was, now, pieces, left, run, 0, pieces.size)
  }

  prove every field, entry in @layout.entries {
    @keeps(field, old self) and @keeps_span(field, old self)
  } by {
    Extent { first, end } = entry.extent
    spelled_joined(was, now, pieces, left, run, first, end)
    spelled_joined(was, now, pieces, left, run, 0, first)
    spelled_joined(was, now, pieces, left, run, 0, end)
  }
}
