// Finding the pieces that a caller means by a span and a place.

part of mirrors

// Returns the piece in which an empty field at a position lands, and how many items into it. That's
// the last of the least nested pieces that touch the position.
fn Sequence.landing(self, position: Int, place: Place) -> (Size, Int) fails Refusal {
  claim if succeeds {
    (piece, at) = result
    @has_in_piece(piece, position, position) and at == position - @offset_of(piece)
  }

  offsets = @offsets()
  allowed = @pieces_in(place, Span { start: position, end: position }, offsets)
  depths = @layout.depths()
  piece = best_piece_at(position, offsets, allowed, (it, best) => depths[it] <= depths[best])
  (piece, position - offsets[piece])
}

// Returns the pieces in which an edit starts and ends, and its span from the start of the first.
fn Sequence.locate(self, span: Span, place: Place) -> (Size, Size, Span) fails Refusal {
  claim if succeeds {
    (piece, last, part) = result
    @has_in_range(piece, last, span.start, span.end)
      and (piece == last) == @is_in_one_stretch(span.start, span.end)
      and part.start == span.start - @offset_of(piece)
      and part.end == span.end - @offset_of(piece)
      and not @is_protected(piece)
      and if place is :inside(field) { @has(field) and @layout.entries[field].extent.has(piece) }
  }

  claim if fails :locked(field) { @is_lock_on_edit(field, span.start, span.end) }

  offsets = @offsets()
  allowed = @pieces_in(place, span, offsets)
  locks = @locks()
  (piece, last) = if span.start == span.end {
    // An insertion prefers a piece that no lock protects, then the deepest, and then the earliest.
    depths = @layout.depths()
    only = best_piece_at(span.start, offsets, allowed, (it, best) => {
      (locks[@layout.pieces[it]] is none, depths[it])
        > (locks[@layout.pieces[best]] is none, depths[best])
    })

    (only, only)
  } else {
    pieces_around(@layout, offsets, span)
  }

  if locks[@layout.pieces[piece]] is some(field) {
    proof lock_on_place(self, field, piece, last, span.start, span.end)
    fail :locked(field)
  }

  (piece, last, Span { start: span.start - offsets[piece], end: span.end - offsets[piece] })
}

// Returns the pieces of a place, once it has checked that a span lies within them.
fn Sequence.pieces_in(self, place: Place, span: Span, offsets: [Int]) -> Extent fails Refusal {
  extent = match place {
    :anywhere => Extent { first: 0, end: @layout.pieces.size }
    :inside(field) => @entry(field).extent
    :before(field) => Extent.of_piece(@entry(field).extent.first - 1)
    :after(field) => Extent.of_piece(@entry(field).extent.end)
  }

  if not offsets[extent.first] <= span.start <= span.end <= offsets[extent.end] {
    fail :out_of_range
  }

  extent
}

// Returns the best of the pieces that touch a position. They're compared from left to right, each
// with the best one so far.
fn best_piece_at(
  position: Int,
  offsets: [Int],
  allowed: Extent,
  is_better: fn(Size, Size) -> Bool,
) -> Size {
  proved require are_ascending(offsets) and allowed.first <= allowed.end < offsets.size
  proved require offsets[allowed.first] <= position <= offsets[allowed.end]
  require allowed.size() > 0  // Every place has a piece, even in an empty sequence.

  claim allowed.has(result) and offsets[result] <= position <= offsets[result + 1]

  first = max(allowed.first, offsets.partition_point(offset => offset < position) - 1)
  end = min(allowed.end, offsets.partition_point(offset => offset <= position))
  var best = first
  for piece in first + 1..end {
    if is_better(piece, best) { best = piece }
  }

  best
}

// Returns the pieces in which a new field would start and end. Its span can't be empty.
fn pieces_around(layout: Layout, offsets: [Int], span: Span) -> (Size, Size) fails Refusal {
  proved require are_nested(layout.entries, layout.pieces.size)
  proved require offsets.size == layout.pieces.size + 1 and are_ascending(offsets)
  proved require offsets[0] <= span.start < span.end <= offsets[layout.pieces.size]

  claim if fails { fails :straddles_edge }
  claim if succeeds { layout.is_level(result.0, result.1) }
  claim if succeeds {
    (from, to) = result
    from <= to < layout.pieces.size
      and offsets[from] <= span.start <= offsets[from + 1]
      and offsets[to] <= span.end <= offsets[to + 1]
  }

  // The new field goes inside any piece or field that has all of its items.
  claim if succeeds {
    every piece in 0..layout.pieces.size {
      if offsets[piece] <= span.start and span.end <= offsets[piece + 1] { result.0 == result.1 }
    }
  }

  claim if succeeds {
    every _, entry in layout.entries {
      if offsets[entry.extent.first] <= span.start and span.end <= offsets[entry.extent.end] {
        entry.extent.has(result.0)
      }
    }
  }

  has_first_item = offsets.partition_point(offset => offset <= span.start) - 1
  has_last_item = offsets.partition_point(offset => offset < span.end) - 1

  // A field that has only one of those two items has to fit inside the new one.
  var first = has_first_item, last = has_last_item
  for _, Entry { extent, .. } in layout.entries {
    invariant first <= has_first_item and has_last_item <= last < layout.pieces.size
    invariant every field, entry in layout.entries {
      it = entry.extent
      if it.has(has_first_item) == it.has(has_last_item) {
        it.has(first) == it.has(has_first_item) and it.has(last) == it.has(has_last_item)
      } else {
        _rest.has(field) or (first < it.first and it.end <= last)
      }
    }

    if extent.has(has_first_item) == extent.has(has_last_item) { continue }
    first = min(first, extent.first - 1)
    last = max(last, extent.end)
  }

  if offsets[first + 1] < span.start or offsets[last] > span.end { fail :straddles_edge }
  (first, last)
}
