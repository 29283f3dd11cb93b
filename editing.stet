// Changing the items.

part of mirrors

// The items from `start` up to `end` were replaced by `items`.
pub data Replacement<T: Owned> { start: Int, end: Int, items: List<T> }

// What an edit did. The replacements go from the end of the sequence to its start, so their
// positions are those of the old sequence, and stay right as you apply them in order. The cursor is
// a position in the new sequence, just past the new items in the place that you edited.
pub data Change<T: Owned> { replacements: List<Replacement<T>>, cursor: Int }

// Replaces the items from `start` up to `end`, there and in each mirror of each field that encloses
// them. It's refused if a field has an edge between `start` and `end`, or if any of those
// places is locked.
//
// An insertion at an edge goes into the most deeply nested field that it touches, and the earliest
// of those if several tie. It passes over the places that a lock protects, if there's any other.
// To choose for yourself, give it a place.
pub fn Sequence.replace(
  edit self,
  start: Int,
  end: Int,
  items: [T],
  place: Place = :anywhere,
) -> Change<T> fails Refusal {
  offsets = @offsets()
  span = Span { start, end }
  allowed = @pieces_in(place, span, offsets)
  locks = @locks()
  piece = piece_to_edit(@layout, offsets, locks, allowed, span) else fail :straddles_edge
  run = @layout.pieces[piece]
  if locks[run] is some(field) { fail :locked(field) }

  within_run = Span { start: start - offsets[piece], end: end - offsets[piece] }
  replacements = @rewrite(run, within_run, items)
  Change { replacements, cursor: @offsets()[piece] + within_run.start + items.size }
}

pub fn Sequence.insert(edit self, at: Int, items: [T], place: Place = :anywhere) -> Change<T>
    fails Refusal {
  @replace(at, at, items, place)
}

pub fn Sequence.delete(edit self, start: Int, end: Int) -> Change<T> fails Refusal {
  @replace(start, end, [])
}

// Replaces all of a field's contents.
pub fn Sequence.fill(edit self, field: Field, items: [T]) -> Change<T> fails Refusal {
  Span { start, end } = @span(field)
  @replace(start, end, items, :inside(field))
}

// Returns the best of the pieces that hold all of a span. Only an empty span can have several.
fn piece_to_edit(
  layout: Layout,
  offsets: [Int],
  locks: [Field?],
  allowed: Extent,
  span: Span,
) -> Size? {
  depths = layout.depths()
  var best: Size? = none, best_rank = (false, 0)
  for piece in allowed.first..allowed.end {
    if span.start < offsets[piece] or offsets[piece + 1] < span.end { continue }
    rank = (locks[layout.pieces[piece]] is none, depths[piece])
    if best is none or rank > best_rank { (best, best_rank) = (piece, rank) }
  }

  best
}

// Replaces a part of a run, and returns what that does to each piece that shows it.
fn Sequence.rewrite(edit self, run: Run, part: Span, items: [T]) -> List<Replacement<T>> {
  offsets = @offsets()
  var replacements = List<Replacement<T>>()
  for piece in reverse 0..@layout.pieces.size {
    if @layout.pieces[piece] != run { continue }
    replacements.push(Replacement {
      start: offsets[piece] + part.start,
      end: offsets[piece] + part.end,
      items: items.list(),
    })
  }

  @runs[run].replace_range(part.start, part.end, items.list())
  replacements
}
