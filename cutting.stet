// Cutting a run in two to make room for an edge, and joining two once the edge between them is
// gone.

part of mirrors

// Cuts a piece's run in two, wherever it's shown. Returns the new index of each old piece.
fn Sequence.cut(edit self, piece: Size, at: Int) -> List<Size> {
  claim @keeps_everything(old self) and @has_same_fields(old self) and @only_adds_fields(old self)
  claim @follows_cut(old self, piece, at, result)

  run = @layout.pieces[piece]
  @store.cut(run, at)
  moved = @layout.substitute(run, [run, @store.runs.size - 1])
  proof cut_keeps_form(@layout, old @layout, run, @store.runs.size - 1, moved)
  proof steps_make_cut(self, old self, piece, at, moved)
  moved
}

// Undoes a cut, by adding a piece's run to the one before it. Returns the new index of each old
// piece.
fn Sequence.join(edit self, piece: Size) -> ignorable List<Size> {
  proved require @layout.can_join(piece)

  claim @keeps_the_rest(old self) and @has_same_fields(old self)
  claim result.size == old @layout.pieces.size + 1
  claim every i, run in old @layout.pieces {
    if (old @layout).can_join(i) and run != (old @layout.pieces)[piece] {
      @layout.can_join(result[i])
    }
  }

  run = @layout.pieces[piece]
  @pour_left(piece)
  spec poured = self
  moved = @layout.substitute(run, [])
  proof join_keeps_form(@layout, old @layout, piece, moved)
  proof substitution_keeps_items(self, poured, run, [])
  @discard(run)
  moved
}

// Empties a piece's run into the one before it.
fn Sequence.pour_left(edit self, piece: Size) {
  proved require @layout.can_join(piece)

  claim identical(@layout, old @layout) and @store.runs[@layout.pieces[piece]].size == 0
  claim @keeps_the_rest(old self) and @has_same_fields(old self)

  (left, run) = (@layout.pieces[piece - 1], @layout.pieces[piece])
  @store.join(left, run)
  proof pouring_keeps_items(self, old self, piece)
}
