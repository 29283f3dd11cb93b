// Freeing the runs that no piece shows any more. That renumbers others, and the numbers decide
// which lock a refused link names (see `Run`). So `discard` and `discard_unshown`, which number
// them differently, can't stand in for each other.

part of mirrors

// Frees a run that no piece shows. The last run takes its number.
fn Sequence.discard(edit self, run: Run) {
  proved require not @layout.pieces.has(run)

  claim @only_renumbers(old self)
  claim @keeps_everything(old self) and @has_same_fields(old self)

  @store.discard(run)
  @layout.renumber(@store.runs.size, run)
  proof same_pieces_keep_everything(self, old self)
}

// Frees each run that has lost to another. Freeing a run renumbers the last, so this goes backward.
fn Sequence.discard_losers(edit self, winners: [Run]) {
  proved require every run in @layout.pieces { winners.get(run) == run }

  claim @only_renumbers(old self)

  for run, winner in reverse winners {
    invariant every shown in @layout.pieces { shown >= run or winners[shown] == shown }

    if winner != run { @discard(run) }
  }
}

// Frees all the runs that no piece shows, and renumbers the rest.
fn Sequence.discard_unshown(edit self) {
  claim identical(@layout.entries, old @layout.entries)
  claim @keeps_everything(old self) and @has_same_fields(old self)

  @layout.renumber_all(@store.keep_only(@layout.pieces))
  proof same_pieces_keep_everything(self, old self)
}
