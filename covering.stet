// Edits that cover whole fields. What's left on the two sides of those becomes one run.

part of mirrors

// Deletes a field with its items and the fields inside it. If it's inside a linked field, its
// counterparts go too, and its other mirrors stay as they are. Each one that goes has a
// replacement, even if it's empty, and the cursor is where this one was.
//
// It's refused if the place around the field is locked, or if any of the fields to remove is.
pub fn Sequence.remove(edit self, field: Field) -> Change<T> fails Refusal {
  claim if not (old self).has(field) { fails :unknown_field }
  claim if succeeds {
    (old self).has(field)
      and @follows_edit(old self, (old self).start_of(field), (old self).end_of(field), [], result)
  }

  claim if succeeds {
    every other: Field {
      result.removed.has(other) == (old self).takes_along(field, other)
    }
  }

  claim if fails and (old self).has(field) { fails :locked(_) }
  claim if fails :locked(other) {
    (old self).is_locked(other)
      and ((old self).takes_along(field, other) or (old self).is_lock_around(other, field))
  }

  Extent { first, end } = @entry(field).extent
  proof runs_are_shared_by_mirrors(@layout, first - 1)
  proof taken_along_is_between(self, field)
  if @locks()[@layout.pieces[first - 1]] is some(locked) { fail :locked(locked) }
  offsets = @offsets()
  part = Span { start: offsets[first] - offsets[first - 1], end: offsets[end] - offsets[first - 1] }
  @edit_across(first - 1, end, part, [])
}

// Replaces some items that start in one piece and end in a later one, and removes the fields
// between those. `part` counts from the start of the first.
fn Sequence.edit_across(edit self, first: Size, last: Size, part: Span, items: [T]) -> Change<T>
    fails Refusal {
  spec start = (old self).offset_of(first) + part.start
  spec end = (old self).offset_of(first) + part.end
  proved require first < last < @layout.pieces.size and not @is_protected(first)
  proved require @has_in_range(first, last, start, end)

  claim if fails { identical(self, old self) and fails :locked(_) }
  claim if fails :locked(field) { @is_locked(field) and @is_between(field, first, last) }
  claim @keeps_locked_fields(old self)
  claim if succeeds { @follows_edit(old self, start, end, items, result) }
  claim if succeeds {
    every field: Field {
      result.removed.has(field) == (old self).is_between(field, first, last)
    }
  }

  claim if succeeds {
    @types_into_fields(old self, first, start, end, items, result)
  }

  range = @layout.range(first, last)
  proof fields_between(self, range)
  removed = @layout.fields_in(range)
  if removed.first_where(it => @layout.entries[it].is_locked) is some(locked) {
    fail :locked(locked)
  }

  replacements = @replacements_for(first, part, items)
  moved = @rewrite_range(range, part, items)
  cursor = @offsets()[moved[first]] + part.start + items.size
  @discard_unshown()
  Change { replacements, cursor, removed }
}

// Replaces a part of a range of pieces, wherever it's shown. The first run takes what's left of the
// last, and the fields between them go. Returns the new index of each old piece.
fn Sequence.rewrite_range(edit self, range: Range, part: Span, items: [T]) -> List<Size> {
  proved require @layout.has_range(range) and @layout.is_level(range.first, range.last)

  Range { first, last, .. } = range
  (left, right) = (@layout.pieces[first], @layout.pieces[last])
  offsets = @offsets()
  @store.replace(left, part.start, @store.runs[left].size, items.list())
  @store.join(left, right, offsets[first] + part.end - offsets[last])
  @layout.collapse(range, @store.runs.size)
}

// Frees all the runs that no piece shows, and renumbers the rest.
fn Sequence.discard_unshown(edit self) {
  claim identical(@layout.entries, old @layout.entries)
  claim @keeps_everything(old self) and @has_same_fields(old self)

  @layout.renumber_all(@store.keep_only(@layout.pieces))
  proof same_pieces_keep_everything(self, old self)
}
