// Putting a field in once more. Its contents are typed in, marked, and linked to it.

part of mirrors

// Puts a new mirror of a field where `mark` would put an empty one at `at`, which is a position
// before the call. It has the field's contents and a linked copy of each field inside it, but none
// of their locks. Inside a linked field, each mirror gets one too.
//
// Returns the new field and a change. Each place that gets the field gives one replacement, even if
// it's empty, and the cursor is at the end of the one that's returned.
//
// It's refused if the field would then contain a copy of itself. It may be locked, but the place
// where it lands may not.
pub fn Sequence.repeat(
  edit self,
  field: Field,
  at: Int,
  place: Place = :anywhere,
) -> (Field, Change<T>) fails Refusal {
  extent = @entry(field).extent
  offsets = @offsets()
  allowed = @pieces_in(place, Span { start: at, end: at }, offsets)
  piece = outermost_piece_at(@layout, offsets, allowed, at)
  if @layout.holds_copy(extent, Extent.of_piece(piece)) { fail :contains_itself }
  if @locks()[@layout.pieces[piece]] is some(locked) { fail :locked(locked) }

  contents = items_of(@runs, @layout.pieces_of(extent))
  start = at - offsets[piece]
  change = @edit_piece(piece, Span { start, end: start }, contents)
  added = @enclose(piece, start, piece, start + contents.size)
  @adopt_runs(field, added)
  (added, change)
}
