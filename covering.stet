// Edits that cover whole fields. Those fields are dissolved first, which leaves an edit to one run.

part of mirrors

// Deletes a field with its items and the fields inside it. If it's inside a linked field, its
// counterparts go too, and its other mirrors stay as they are. Each one that goes has a
// replacement, even if it's empty, and the cursor is where this one was.
//
// It's refused if the place around the field is locked, or if any of the fields to remove is.
pub fn Sequence.remove(edit self, field: Field) -> Change<T> fails Refusal {
  claim if not (old self).has(field) { fails :unknown_field }
  claim if succeeds {
    (old self).has(field)
      and @follows_edit(old self, (old self).start_of(field), (old self).end_of(field), [], result)
  }

  claim if succeeds {
    every other: Field {
      result.removed.has(other) == (old self).takes_along(field, other)
    }
  }

  claim if fails and (old self).has(field) { fails :locked(_) }
  claim if fails :locked(other) {
    (old self).is_locked(other)
      and ((old self).takes_along(field, other) or (old self).is_lock_around(other, field))
  }

  Extent { first, end } = @entry(field).extent
  proof runs_are_shared_by_mirrors(@layout, first - 1)
  proof taken_along_is_between(self, field)
  if @locks()[@layout.pieces[first - 1]] is some(locked) { fail :locked(locked) }
  offsets = @offsets()
  part = Span { start: offsets[first] - offsets[first - 1], end: offsets[end] - offsets[first - 1] }
  @edit_across(first - 1, end, part, [])
}

// Replaces some items that start in one piece and end in a later one, and removes the fields
// between those. `part` counts from the start of the first.
fn Sequence.edit_across(edit self, first: Size, last: Size, part: Span, items: [T]) -> Change<T>
    fails Refusal {
  spec start = (old self).offset_of(first) + part.start
  spec end = (old self).offset_of(first) + part.end
  proved require first < last < @layout.pieces.size and not @is_protected(first)
  proved require @has_in_range(first, last, start, end)

  claim if fails { identical(self, old self) and fails :locked(_) }
  claim if fails :locked(field) { @is_locked(field) and @is_between(field, first, last) }
  claim @keeps_locked_fields(old self)
  claim if succeeds { @follows_edit(old self, start, end, items, result) }
  claim if succeeds {
    every field: Field {
      result.removed.has(field) == (old self).is_between(field, first, last)
    }
  }

  claim if succeeds {
    @types_into_fields(old self, first, start, end, items, result)
  }

  range = @layout.range(first, last)
  proof fields_between(self, range)
  removed = @layout.fields_in(range)
  if removed.first_where(it => @layout.entries[it].is_locked) is some(locked) {
    fail :locked(locked)
  }

  moved = @dissolve(range)
  spec dissolved = self
  var change = @edit_piece(moved[first], part, items)
  spec (edited, typed) = (self, change)
  @discard_unshown()
  change.removed = removed
  proof {
    typed_into_fields(edited, dissolved, moved[first], start, end, items, typed)
    edit_after_dissolving(
      self,
      edited,
      dissolved,
      old self,
      range,
      moved,
      start,
      end,
      items,
      typed,
      change,
    )
  }

  change
}

// Makes one run of a range of pieces, wherever it's shown, and removes the fields between its ends.
// Returns the new index of each old piece.
fn Sequence.dissolve(edit self, range: Range) -> List<Size> {
  proved require @layout.has_range(range) and @layout.is_level(range.first, range.last)

  spec pieces = old @layout.pieces
  spec run = pieces[range.first]

  claim @is_dissolved(old self, range, result)
  claim result[range.first] < @layout.pieces.size and @layout.pieces[result[range.first]] == run
  claim @store.runs[run].size
    == (old self).offset_of(range.last + 1) - (old self).offset_of(range.first)
  claim if @is_protected(result[range.first]) { (old self).is_protected(range.first) }

  rest = items_of(@store.runs, @layout.pieces[range.first + 1..range.last + 1])
  size = @store.runs[@layout.pieces[range.first]].size
  @store.replace(@layout.pieces[range.first], size, size, rest)
  moved = @layout.collapse(range, @store.runs.size)
  spec blanked = blanked_out(pieces, range.steps, @store.runs.size)
  proof substituted_runs(blanked, @store.runs.size, [])
  prove identical(@store.runs[run], spelled(old @store.runs, pieces[range.first..range.last + 1]))
  prove every i in 0..=pieces.size {
    if is_outside(range, i) {
      moved[i] <= @layout.pieces.size and @offset_of(moved[i]) == (old self).offset_of(i)
    }
  } by {
    spelled_collapsed(old self, @store.runs, range, 0, i)
    substituted_slice(blanked, @store.runs.size, [], 0, i)
  }

  proof spelled_collapsed(old self, @store.runs, range, 0, pieces.size)
  prove every field, _ in @layout.entries {
    @keeps(field, old self) and @keeps_span(field, old self)
  } by {
    Extent { first, end } = (old @layout).entries[field].extent
    spelled_collapsed(old self, @store.runs, range, first, end)
  }

  prove every field, _ in @layout.entries {
    if @runs_in(field).has(run) { (old self).runs_in(field).has(run) }
  } by {
    Extent { first, end } = (old @layout).entries[field].extent
    substituted_runs(blanked[first..end], @store.runs.size, [])
  }

  moved
}

// Frees all the runs that no piece shows, and renumbers the rest.
fn Sequence.discard_unshown(edit self) {
  claim identical(@layout.entries, old @layout.entries)
  claim @keeps_everything(old self) and @has_same_fields(old self)

  @layout.renumber_all(@store.keep_only(@layout.pieces))
  proof same_pieces_keep_everything(self, old self)
}

// Whether the fields in a range and its copies are gone, and all else is where it was.
spec fn Sequence.is_dissolved(self, earlier: Sequence<T>, range: Range, moved: [Size]) -> Bool {
  @layout.is_collapse(earlier.layout, range, moved)
    and @keeps_the_rest(earlier)
    and every i in 0..=earlier.layout.pieces.size {
      if is_outside(range, i) { @offset_of(moved[i]) == earlier.offset_of(i) }
    }
}
