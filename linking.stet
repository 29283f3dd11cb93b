// Joining fields into groups, and taking them out again.

part of mirrors

// Lists the other fields that are linked to this one, from left to right.
pub fn Sequence.mirrors(self, field: Field) -> List<Field> fails Refusal {
  claim if not @has(field) { fails :unknown_field }
  claim succeeds == @has(field)
  claim if succeeds {
    every other: Field {
      result.has(other) == (other != field and @are_linked(field, other))
    }
  }

  group = @entry(field).group
  @layout.fields_where(entry => entry.group == group).filter(other => other != field)
}

// Links two fields, along with the mirrors that they already have. The target and its mirrors take
// the source's contents, and each gets a linked copy of every field inside the source.
//
// A target that has fields inside it keeps them, so its contents have to equal the source's
// already. If the source has fields inside it too, they have to be in the same places, and each is
// linked to its counterpart. Each stretch from one edge to the next then takes the source's items,
// unless it's empty or mirrors them already. If several of the source's stretches come to mirror
// each other, they all take the items of the leftmost.
//
// Items that are `==` may still differ, so they're replaced like any others, and a lock refuses
// that. Returns the replacements in the order that an edit does.
pub fn Sequence.link(edit self, source: Field, target: Field) -> List<Replacement<T>>
    fails Refusal {
  claim if not ((old self).has(source) and (old self).has(target)) { fails :unknown_field }
  claim if succeeds { @are_linked(source, target) }
  claim if succeeds {
    identical(replayed((old self).all_items(), result), @all_items())
  }

  // The source stays, apart from any stretch that has come to mirror an earlier one in it.
  claim if succeeds { @keeps_stretches(source, old self) }
  claim if succeeds {
    @keeps(source, old self) or @has_newly_mirrored_stretch(source, old self)
  }

  // A target with no fields inside it is replaced whole, and then all of the source stays.
  claim if succeeds and (old self).is_undivided(target) {
    @keeps(source, old self)
      and if (old self).needs_overwriting(source, target) {
        (old self).overwrites(target, (old self).items_in(source), result)
      } else {
        result.is_empty()
      }
  }

  claim if succeeds and not (old self).is_undivided(target) {
    (old self).are_in_open_stretches(result)
  }

  claim if (old self).are_linked(source, target) {
    succeeds and result.is_empty() and identical(self, old self)
  }

  claim if fails :locked(field) { (old self).is_lock_on_link(field, source, target) }

  claim if (old self).encloses(source, target) or (old self).encloses(target, source) {
    fails :contains_itself
  }

  from = @entry(source)
  to = @entry(target)
  proof kept_field_keeps_stretches(self, self, source)
  if from.group == to.group { return [] }
  if @layout.holds_copy(from.extent, to.extent) or @layout.holds_copy(to.extent, from.extent) {
    fail :contains_itself
  }

  if to.extent.size() == 1 { return @overwrite(source, target) }
  if @contents(source) != @contents(target) { fail :straddles_edge }
  if from.extent.size() == 1 { return @divide_source(source, target) }
  @link_counterparts(source, target)
}

// Takes a field out of its group, and leaves its contents as they are. The fields inside it keep
// their links. If it's inside a linked field, its counterparts in that field's mirrors go with it,
// and stay linked to it.
pub fn Sequence.unlink(edit self, field: Field) fails Refusal {
  claim if not (old self).has(field) { fails :unknown_field }
  claim succeeds == (old self).has(field)
  claim @keeps_everything(old self) and @has_same_fields(old self)

  // The only links to break are those between a counterpart and a field that isn't one.
  claim every a, _ in old @layout.entries {
    every b, _ in old @layout.entries {
      @are_linked(a, b)
        == ((old self).are_linked(a, b)
          and (old self).are_counterparts(field, a) == (old self).are_counterparts(field, b))
    }
  }

  claim if succeeds { @layout.is_unlinked(field) }

  _ = @entry(field)
  copies = @layout.split_group(field, @store.runs.size).map(run => @store.runs[run])
  @store.add(copies)
  proof split_unlinks(@layout, old @layout, field)
  proof same_pieces_keep_everything(self, old self)
}

// Links a source to a target that has no fields inside it.
fn Sequence.overwrite(edit self, source: Field, target: Field) -> List<Replacement<T>>
    fails Refusal {
  proved require @has(source) and @has(target) and not @are_linked(source, target)
  proved require @layout.entries[target].extent.size() == 1
  proved require not @layout.holds_copy(
    @layout.entries[source].extent,
    @layout.entries[target].extent,
  )

  claim if fails { identical(self, old self) }
  claim @keeps_links(old self) and if succeeds { @are_linked(source, target) }
  claim @keeps_locked_fields(old self) and @keeps(source, old self)
  claim if succeeds { @keeps_stretches(source, old self) }
  claim if succeeds {
    identical(replayed((old self).all_items(), result), @all_items())
  }

  claim if succeeds {
    if (old self).needs_overwriting(source, target) {
      (old self).overwrites(target, (old self).items_in(source), result)
    } else {
      result.is_empty()
    }
  }

  claim if fails :locked(field) { (old self).is_lock_on_link(field, source, target) }

  piece = @entry(target).extent.first
  run = @layout.pieces[piece]
  contents = @contents(source)
  var replacements = List<Replacement<T>>()
  proof runs_are_shared_by_mirrors(@layout, piece)
  prove @has_in_piece(piece, @start_of(target), @end_of(target))
  if not (contents.is_empty() and @store.runs[run].is_empty()) {
    if @locks()[run] is some(field) { fail :locked(field) }
    replacements = @rewrite(piece, Span { start: 0, end: @store.runs[run].size }, contents)
  }

  @adopt_runs(source, target)
  proof kept_field_keeps_stretches(self, old self, source)
  replacements
}

// Links a source that has no fields inside it to an equal target that has some.
fn Sequence.divide_source(edit self, source: Field, target: Field) -> List<Replacement<T>>
    fails Refusal {
  proved require @is_undivided(source) and @has(target) and not @is_undivided(target)
  proved require @items_in(source).size == @items_in(target).size
  proved require not @layout.holds_copy(
    @layout.entries[target].extent,
    @layout.entries[source].extent,
  )

  claim if succeeds { @follows_matching_link(old self, source, target, result) }
  claim if fails { identical(self, old self) }
  claim if fails :locked(field) { (old self).is_lock_on_link(field, source, target) }

  whole = @layout.pieces[@layout.entries[source].extent.first]
  parts = @layout.pieces_of(@layout.entries[target].extent)
  prove @runs_in(source) == [whole] and identical(@items_in(source), @store.runs[whole])
  replacements = @apply(patches_to_divide(@store.runs, whole, parts))
  proof spelled_shares(@store.runs, old @store.runs, whole, (old self).runs_in(target), 0)
  prove identical(@items_in(source), @items_in(target))
  @adopt_runs(target, source)
  proof {
    shares_keep_stretches(self, old self, source, whole, (old self).runs_in(target))
    kept_stretches_keep_field(self, old self, source)
  }

  replacements
}

// Links a source to a target that has the same contents in one run, by showing the source's runs
// in place of that one.
fn Sequence.adopt_runs(edit self, source: Field, target: Field) {
  proved require @has(source) and @has(target)
  proved require @layout.entries[target].extent.size() == 1
  proved require not @layout.holds_copy(
    @layout.entries[source].extent,
    @layout.entries[target].extent,
  )

  spec is_same = identical((old self).items_in(source), (old self).items_in(target))

  claim @keeps_links(old self) and @are_linked(source, target)
  claim if is_same { @keeps_everything(old self) }
  claim if is_same { @keeps_span(target, old self) }
  claim @layout.adds_no_lock(old @layout)
  claim every a, _ in old @layout.entries {
    every b, _ in old @layout.entries {
      (old self).are_linked(a, target)
        or (old self).are_linked(b, target)
        or @are_linked(a, b) == (old self).are_linked(a, b)
    }
  }

  claim show_same_items(@store.runs, @runs_in(target), old @store.runs, (old self).runs_in(source))
  claim every j in 0..@runs_in(target).size {
    every i in 0..j {
      if (old self).stretches_mirror(source, i, j) { @stretches_mirror(target, i, j) }
    }
  }

  run = @layout.pieces[@layout.entries[target].extent.first]
  spec parts = @layout.pieces_of(@layout.entries[source].extent)
  @layout.adopt(source, target)
  proof if is_same { substitution_keeps_items(self, old self, run, parts) }
  proof substituted_runs(old @layout.pieces, run, parts)
  proof substituted_nowhere(parts, run, parts)
  prove @runs_in(source) == parts and @runs_in(target) == parts
  @discard(run)
}

// Links two fields that match piece by piece, and each pair of fields inside them.
fn Sequence.link_counterparts(edit self, source: Field, target: Field) -> List<Replacement<T>>
    fails Refusal {
  proved require @has(source) and @has(target) and not @is_undivided(target)

  claim if succeeds { @follows_matching_link(old self, source, target, result) }
  claim if fails { identical(self, old self) }
  claim if fails :locked(field) { (old self).is_lock_on_link(field, source, target) }

  pairs = @layout.pair_up(source, target) else fail :inner_fields_differ
  sources = @layout.pieces_of(@layout.entries[source].extent)
  targets = @layout.pieces_of(@layout.entries[target].extent)
  for i, run in sources {
    invariant every j in 0..i { @store.runs[sources[j]].size == @store.runs[targets[j]].size }

    if @store.runs[run] != @store.runs[targets[i]] { fail :inner_fields_differ }
  }

  winners = winners_of(sources, targets, @store.runs.size)
  proof merging_keeps_sizes(@store.runs, sources, targets, sources.size)
  replacements = @apply(patches_to_merge(@store.runs, winners))
  prove every run, winner in winners { identical(@store.runs[run], (old @store.runs)[winner]) }
  spec patched = self

  // Runs are shared before their fields are linked, and `merge_pairs` then catches up.
  @layout.renumber_all(winners)
  spec unlinked = @layout
  proof winners_will_mirror(unlinked, old @layout, source, target, pairs, winners)
  @layout.merge_pairs(pairs)
  proof {
    pairs_are_merged(old @layout.entries, pairs)
    pairing_restores_form(@layout, unlinked, pairs)
  }

  prove @has_same_pieces(patched)
  @discard_losers(winners)
  proof {
    same_pieces_keep_everything(self, patched)
    winners_keep_stretches(self, old self, source, winners)
    kept_stretches_keep_field(self, old self, source)
  }

  replacements
}
