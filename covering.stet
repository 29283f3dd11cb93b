// Edits that cover whole fields. Those fields are dissolved first, which leaves an edit to one run.

part of mirrors

// Deletes a field with its items and the fields inside it. If it's inside a linked field, its
// counterparts go too, and its other mirrors stay as they are. Each one that goes has a
// replacement, even if it's empty, and the cursor is where this one was.
//
// It's refused if the place around the field is locked, or if any of the fields to remove is.
pub fn Sequence.remove(edit self, field: Field) -> Change<T> fails Refusal {
  Extent { first, end } = @entry(field).extent
  if @locks()[@layout.pieces[first - 1]] is some(locked) { fail :locked(locked) }
  offsets = @offsets()
  part = Span { start: offsets[first] - offsets[first - 1], end: offsets[end] - offsets[first - 1] }
  @edit_across(first - 1, end, part, [])
}

// Replaces some items that start in one piece and end in a later one, and removes the fields
// between those. `part` counts from the start of the first.
fn Sequence.edit_across(edit self, first: Size, last: Size, part: Span, items: [T]) -> Change<T>
    fails Refusal {
  removed = @layout.fields_between(first, last)
  if removed.first_where(it => @layout.entries[it].is_locked) is some(locked) {
    fail :locked(locked)
  }

  moved = @dissolve(first, last)
  change = @edit_piece(moved[first], part, items)
  Change { ..change, removed }
}

// Makes one run of a range of pieces, wherever it's shown, and removes the fields between its ends.
// Returns the new index of each old piece.
fn Sequence.dissolve(edit self, first: Size, last: Size) -> List<Size> {
  rest = items_of(@runs, @layout.pieces[first + 1..last + 1])
  @runs[@layout.pieces[first]].append(rest)
  moved = @layout.collapse(first, last, @runs.size)
  @discard_unshown()
  moved
}

// Frees all the runs that no piece shows, and renumbers the rest.
fn Sequence.discard_unshown(edit self) {
  firsts = first_pieces(@layout.pieces, @runs.size)
  var kept = List<List<T>>(), numbers = List<Run>()
  for run, items in @runs.take() {
    numbers.push(kept.size)
    if firsts[run] < @layout.pieces.size { kept.push(items) }
  }

  @runs = kept
  @layout.renumber_all(numbers)
}
