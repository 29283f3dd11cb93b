// Joining fields into groups, and taking them out again.

part of mirrors

// Lists the other fields that are linked to this one, from left to right.
pub fn Sequence.mirrors(self, field: Field) -> List<Field> fails Refusal {
  claim succeeds == @has(field)
  claim if succeeds {
    every other: Field {
      result.has(other) == (other != field and @are_linked(field, other))
    }
  }

  group = @entry(field).group
  @layout.fields_where(entry => entry.group == group).filter(other => other != field)
}

// Links two fields, along with the mirrors that they already have. The target and its mirrors take
// the source's contents, and each gets a linked copy of every field inside the source.
//
// A target that has fields inside it can't be overwritten, since that would straddle their edges.
// So its contents have to equal the source's already. If the source has fields inside it too, they
// have to be in the same places, and each is linked to its counterpart.
//
// Returns the replacements in the order that an edit does, and none if the contents were equal.
pub fn Sequence.link(edit self, source: Field, target: Field) -> List<Replacement<T>>
    fails Refusal {
  claim if succeeds { @are_linked(source, target) }
  claim if succeeds {
    identical(replayed((old self).all_items(), result), @all_items())
  }

  // The source stays, apart from any stretch that has come to mirror an earlier one in it.
  claim if succeeds { @keeps_stretches(source, old self) }
  claim if succeeds {
    @keeps(source, old self) or @has_new_repeat(source, old self)
  }

  claim if succeeds {
    result.is_empty() or (old self).overwrites(target, (old self).items_in(source), result)
  }

  claim if fails :locked(field) {
    (old self).has(target)
      and (old self).is_lock_on(field, (old self).start_of(target), (old self).end_of(target))
  }

  claim if (old self).encloses(source, target) or (old self).encloses(target, source) {
    fails :contains_itself
  }

  from = @entry(source)
  to = @entry(target)
  if from.group == to.group { return [] }
  if @layout.holds_copy(from.extent, to.extent) or @layout.holds_copy(to.extent, from.extent) {
    fail :contains_itself
  }

  if to.extent.size() == 1 { return @overwrite(source, target) }
  if @contents(source) != @contents(target) { fail :straddles_edge }
  if from.extent.size() == 1 {
    @adopt_runs(target, source)
  } else {
    @link_counterparts(source, target)
  }

  []
}

// Takes a field out of its group, and leaves its contents as they are. The fields inside it keep
// their links. If it's inside a linked field, its counterparts in that field's mirrors go with it,
// and stay linked to it.
pub fn Sequence.unlink(edit self, field: Field) fails Refusal {
  claim succeeds == (old self).has(field)
  claim @keeps_everything(old self) and @has_same_fields(old self)

  // The only links to break are those between a counterpart and a field that isn't one.
  claim every a, _ in old @layout.entries {
    every b, _ in old @layout.entries {
      @are_linked(a, b)
        == ((old self).are_linked(a, b)
          and (old self).are_counterparts(field, a) == (old self).are_counterparts(field, b))
    }
  }

  claim if succeeds { @layout.is_unlinked(field) }

  _ = @entry(field)
  copies = @layout.split_group(field, @runs.size).map(run => @runs[run])
  @runs.append(copies)
  proof split_unlinks(@layout, old @layout, field)
  proof same_pieces_keep_everything(self, old self)
}

// Links a source to a target that has no fields inside it.
fn Sequence.overwrite(edit self, source: Field, target: Field) -> List<Replacement<T>>
    fails Refusal {
  proved require @layout.entries.has(source) and @layout.entries.has(target)
  proved require @layout.entries[target].extent.size() == 1
  proved require not @layout.holds_copy(
    @layout.entries[source].extent,
    @layout.entries[target].extent,
  )

  claim if fails { identical(self, old self) }
  claim @keeps_links(old self) and if succeeds { @are_linked(source, target) }
  claim if succeeds and has_no_lookalikes<T>() {
    identical(replayed((old self).all_items(), result), @all_items())
      and @keeps(source, old self)
      and @keeps_locked_fields(old self)
  }

  claim if succeeds {
    result.is_empty() or (old self).overwrites(target, (old self).items_in(source), result)
  }

  claim if fails :locked(field) {
    (old self).has(target)
      and (old self).is_lock_on(field, (old self).start_of(target), (old self).end_of(target))
  }

  piece = @entry(target).extent.first
  run = @layout.pieces[piece]
  contents = @contents(source)
  var replacements = List<Replacement<T>>()
  proof runs_are_shared_by_mirrors(@layout, piece)
  prove @has_in_piece(piece, @start_of(target), @end_of(target))
  if @runs[run] != contents {
    if @locks()[run] is some(field) { fail :locked(field) }
    replacements = @rewrite(piece, Span { start: 0, end: @runs[run].size }, contents)
  }

  @adopt_runs(source, target)
  replacements
}

// Links a source to a target that has the same contents in one run, by showing the source's runs
// in place of that one.
fn Sequence.adopt_runs(edit self, source: Field, target: Field) {
  proved require @has(source) and @has(target)
  proved require @layout.entries[target].extent.size() == 1
  proved require not @layout.holds_copy(
    @layout.entries[source].extent,
    @layout.entries[target].extent,
  )

  spec is_same = identical((old self).items_in(source), (old self).items_in(target))

  claim @keeps_links(old self) and @are_linked(source, target)
  claim if is_same { @keeps_everything(old self) }

  run = @layout.pieces[@layout.entries[target].extent.first]
  spec parts = @layout.pieces_of(@layout.entries[source].extent)
  @layout.adopt(source, target)
  proof if is_same {
    spelled_substituted(@runs, @runs, old @layout.pieces, run, parts)
    prove every field, entry in old @layout.entries { @keeps(field, old self) } by {
      spelled_substituted(@runs, @runs, (old @layout).pieces_of(entry.extent), run, parts)
    }
  }

  proof substituted_runs(old @layout.pieces, run, parts)
  @discard(run)
}

// Links two fields that match piece by piece, and each pair of fields inside them.
fn Sequence.link_counterparts(edit self, source: Field, target: Field) fails Refusal {
  claim if fails { identical(self, old self) }
  claim if succeeds { @are_linked(source, target) }
  claim if has_no_lookalikes<T>() { @keeps_everything(old self) }
  claim @keeps_links(old self) and not fails :locked(_)

  from = @entry(source).extent
  to = @entry(target).extent
  pairs = @layout.pair_up(source, target) else fail :inner_fields_differ
  distance = to.first - from.first
  for piece in from.first..from.end {
    invariant if has_no_lookalikes<T>() {
      every i in from.first..piece {
        identical(@runs[@layout.pieces[i]], @runs[@layout.pieces[i + distance]])
      }
    }

    if @runs[@layout.pieces[piece]] != @runs[@layout.pieces[piece + distance]] {
      fail :inner_fields_differ
    }
  }

  proof mirrors_stay_mirrors(@layout, pairs)
  for piece in from.first..from.end {
    invariant if has_no_lookalikes<T>() {
      show_same_items(@runs, @layout.pieces, old @runs, old @layout.pieces)
    }

    invariant every i in from.first..piece { @layout.pieces[i] == @layout.pieces[i + distance] }

    // Runs are shared before their fields are linked, and `merge_pairs` then catches up.
    invariant only_future_mirrors_share(@layout.pieces, old @layout.entries, pairs)

    spec before = @layout.pieces
    merge_runs(edit @runs, edit @layout, @layout.pieces[piece], @layout.pieces[piece + distance])
    proof paired_runs_can_merge(old @layout, source, target, pairs, @layout.pieces, before, piece)
  }

  spec unlinked = @layout
  @layout.merge_pairs(pairs)
  proof {
    pairs_are_merged(old @layout.entries, pairs)
    pairing_restores_form(@layout, unlinked, pairs)
    if has_no_lookalikes<T>() { same_pieces_keep_everything(self, old self) }
  }
}

// Shows one run wherever another that has the same items was shown. This is only a part of a link,
// and leaves the layout ill formed, so it can't be a method.
fn merge_runs<T: Owned + Copy + Equal>(
  edit runs: List<List<T>>,
  edit layout: Layout,
  kept: Run,
  dropped: Run,
) {
  proved require kept < runs.size and dropped < runs.size
  proved require every run in layout.pieces { run < runs.size }

  claim identical(layout.entries, old layout.entries)
  claim every run in layout.pieces { run < runs.size }
  claim if identical((old runs)[kept], (old runs)[dropped]) {
    show_same_items(runs, layout.pieces, old runs, old layout.pieces)
  }

  claim merges_only(layout.pieces, old layout.pieces, kept, dropped)

  if kept == dropped { return }
  layout.renumber(dropped, kept)
  free_run(edit runs, edit layout, dropped)
}

// Frees a run that no piece shows.
fn Sequence.discard(edit self, run: Run) {
  proved require not @layout.pieces.has(run)

  claim identical(@layout.entries, old @layout.entries) and @has_same_pieces(old self)
  claim @keeps_everything(old self) and @has_same_fields(old self)

  free_run(edit @runs, edit @layout, run)
  proof same_pieces_keep_everything(self, old self)
}

// The last run takes the number of the one that's freed.
fn free_run<T: Owned + Copy + Equal>(edit runs: List<List<T>>, edit layout: Layout, run: Run) {
  proved require every shown in layout.pieces { shown != run and shown < runs.size }

  claim identical(layout.entries, old layout.entries)
  claim show_same_items(runs, layout.pieces, old runs, old layout.pieces)
  claim every i, was in old layout.pieces {
    layout.pieces[i] == if was == runs.size { run } else { was }
  }

  runs.swap_remove(run)
  layout.renumber(runs.size, run)
}
