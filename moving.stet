// Moving a field, with all that's inside it.

part of mirrors

// Moves a field to where `mark` would put an empty one at `to`, which is a position before the
// move. It keeps its handle, contents, inner fields, links and locks. Inside a linked field, each
// counterpart moves the same way. Each gives two replacements, one that deletes and one that
// inserts, and the cursor is at this field's new end.
//
// It's refused if it would land inside itself, or enter or leave a field that has mirrors. It may
// be locked, but the places that it leaves and lands in may not.
pub fn Sequence.move(edit self, field: Field, to: Int, place: Place = :anywhere) -> Change<T>
    fails Refusal {
  extent = @entry(field).extent
  offsets = @offsets()
  allowed = @pieces_in(place, Span { start: to, end: to }, offsets)
  (source, target) = (extent.first - 1, outermost_piece_at(@layout, offsets, allowed, to))
  if extent.has(target) { fail :contains_itself }
  if @layout.crosses_a_mirror(source, target) { fail :straddles_edge }
  locks = @locks()
  if (locks[@layout.pieces[source]] else locks[@layout.pieces[target]]) is some(locked) {
    fail :locked(locked)
  }

  moved = @cut(target, to - offsets[target])
  replacements = @relocate(field, moved[target] + 1)
  Change { replacements, cursor: @span(field).end }
}

// Puts a field between the piece at `gap` and the one before it, and closes the gap that it leaves.
fn Sequence.relocate(edit self, field: Field, gap: Size) -> List<Replacement<T>> {
  extent = @layout.entries[field].extent
  (first, middle, last) = if gap < extent.first {
    (gap - 1, extent.first, extent.end)
  } else {
    (extent.first - 1, extent.end, gap)
  }

  replacements = @replacements_to_move(extent, gap, first)
  moved = @layout.rotate(@layout.range(first, last), middle)
  @join(moved[extent.end])
  replacements
}

// Lists what a move does to the items, in each copy of the range that starts at `first`.
fn Sequence.replacements_to_move(
  self,
  extent: Extent,
  gap: Size,
  first: Size,
) -> List<Replacement<T>> {
  offsets = @offsets()
  contents = items_of(@runs, @layout.pieces_of(extent))
  var replacements = List<Replacement<T>>()
  for piece, run in reverse @layout.pieces {
    if run != @layout.pieces[first] { continue }
    Span { start, end } = span_of(extent.moved_by(piece - first), offsets)
    to = offsets[gap + piece - first]
    deletion = Replacement<T> { start, end, items: [] }
    insertion = Replacement { start: to, end: to, items: contents }
    replacements.append(
      if gap < extent.first { [deletion, insertion] } else { [insertion, deletion] }
    )
  }

  replacements
}
