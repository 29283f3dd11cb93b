// Edits that cover whole fields. What's left on the two sides of those becomes one run.

part of mirrors

// Deletes a field with its items and the fields inside it. If it's inside a linked field, its
// counterparts go too, and its other mirrors stay as they are. Each one that goes has a
// replacement, even if it's empty, and the cursor is where this one was.
//
// It's refused if the place around the field is locked, or if any of the fields to remove is.
pub fn Sequence.remove(edit self, field: Field) -> Change<T> fails Refusal {
  claim if not (old self).has(field) { fails :unknown_field }
  claim if succeeds {
    (old self).has(field)
      and @follows_edit(old self, (old self).start_of(field), (old self).end_of(field), [], result)
  }

  claim if succeeds {
    every other: Field {
      result.removed.has(other) == (old self).takes_along(field, other)
    }
  }

  claim if fails and (old self).has(field) { fails :locked(_) }
  claim if fails :locked(other) {
    (old self).is_locked(other)
      and ((old self).takes_along(field, other) or (old self).is_lock_around(other, field))
  }

  Extent { first, end } = @entry(field).extent
  proof runs_are_shared_by_mirrors(@layout, first - 1)
  proof taken_along_is_between(self, field)
  if @locks()[@layout.pieces[first - 1]] is some(locked) { fail :locked(locked) }
  part = Span { start: @size_between(first - 1, first), end: @size_between(first - 1, end) }
  @edit_across(first - 1, end, part, [])
}

// Replaces some items that start in one piece and end in a later one, and removes the fields
// between those. `part` counts from the start of the first.
fn Sequence.edit_across(edit self, first: Size, last: Size, part: Span, items: [T]) -> Change<T>
    fails Refusal {
  spec start = (old self).offset_of(first) + part.start
  spec end = (old self).offset_of(first) + part.end
  proved require first < last < @layout.pieces.size and not @is_protected(first)
  proved require @has_in_range(first, last, start, end)

  claim if fails { identical(self, old self) and fails :locked(_) }
  claim if fails :locked(field) { @is_locked(field) and @is_between(field, first, last) }
  claim @keeps_locked_fields(old self)
  claim if succeeds { @follows_edit(old self, start, end, items, result) }
  claim if succeeds {
    every field: Field {
      result.removed.has(field) == (old self).is_between(field, first, last)
    }
  }

  claim if succeeds {
    @types_into_fields(old self, first, start, end, items, result)
  }

  range = @layout.range(first, last)
  proof fields_between(self, range)
  removed = @layout.fields_in(range)
  if removed.first_where(it => @layout.entries[it].is_locked) is some(locked) {
    fail :locked(locked)
  }

  replacements = @replacements_for(first, part, items)
  moved = @rewrite_range(range, part, items)
  cursor = @size_between(0, moved[first]) + part.start + items.size
  change = Change { replacements, cursor, removed }
  spec edited = self
  proof edit_of_range(edited, old self, range, moved, part, items, change)
  @discard_unshown()
  proof edit_before_discarding(self, edited, old self, first, start, end, items, change)
  change
}

// Replaces a part of a range of pieces, wherever it's shown. The first run takes what's left of the
// last, and the fields between them go. Returns the new index of each old piece.
fn Sequence.rewrite_range(edit self, range: Range, part: Span, items: [T]) -> List<Size> {
  proved require @layout.has_range(range) and @layout.is_level(range.first, range.last)
  proved require @has_in_range(
    range.first,
    range.last,
    @offset_of(range.first) + part.start,
    @offset_of(range.first) + part.end,
  )

  claim @has_rewritten_range(old self, range, result, part, items)

  Range { first, last, .. } = range
  (left, right) = (@layout.pieces[first], @layout.pieces[last])
  deleted = part.end - @size_between(first, last)
  proof last_run_stays_in_range(@layout, range)
  @store.replace(left, part.start, @store.runs[left].size, items.list())
  @store.join(left, right, deleted)
  moved = @layout.collapse(range, @store.runs.size)
  proof {
    substituted_runs(
      blanked_out(old @layout.pieces, range.steps, @store.runs.size),
      @store.runs.size,
      [],
    )
    collapse_dissolves(@layout, old self, range, moved)
    spelled_in_thirds(old @store.runs, old @layout.pieces, first, first + 1, last)
    spelled_in_thirds(old @store.runs, old @layout.pieces, first, last, last + 1)
  }

  moved
}
