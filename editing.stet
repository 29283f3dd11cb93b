// Changing the items.

part of mirrors

// The items from `start` up to `end` were replaced by `items`.
pub data Replacement<T: Owned> { start: Int, end: Int, items: List<T> }

// What an edit did. The replacements go from the end of the sequence to its start, so their
// positions are those of the old sequence, and stay right as you apply them in order. The cursor is
// a position in the new sequence, just past the new items in the place that you edited.
// `removed` has the fields that went, in the order that `fields` listed them.
pub data Change<T: Owned> {
  replacements: List<Replacement<T>>,
  cursor: Int,
  removed: List<Field> = [],
}

// Replaces the items from `start` up to `end`, there and in each mirror of each field that encloses
// them. It removes the fields that a new one with this span would enclose, and their counterparts.
// It's refused if the span has part of a field and something outside it, or if any of those places
// or fields is locked.
//
// An insertion at an edge goes into the most deeply nested field that it touches, and the earliest
// of those if several tie. It passes over the places that a lock protects, if there's any other.
// To choose for yourself, give it a place.
pub fn Sequence.replace(
  edit self,
  start: Int,
  end: Int,
  items: [T],
  place: Place = :anywhere,
) -> Change<T> fails Refusal {
  claim if not (old self).has_place(place) { fails :unknown_field }
  claim if succeeds { @follows_edit(old self, start, end, items, result) }
  claim if succeeds and (old self).is_in_one_stretch(start, end) {
    @changes_only_items(old self, result)
  }

  claim if succeeds and place is :inside(field) { @holds_typed(field, items, result) }
  claim if fails :locked(field) { (old self).is_lock_on_edit(field, start, end) }

  (piece, last, part) = @locate(Span { start, end }, place)
  if piece < last { return @edit_across(piece, last, part, items) }
  change = @edit_piece(piece, part, items)
  proof if place is :inside(field) {
    extent = @layout.entries[field].extent
    spelled_slice(@store.runs, @layout.pieces[..extent.end], piece, piece + 1)
  }

  change
}

pub fn Sequence.insert(edit self, at: Int, items: [T], place: Place = :anywhere) -> Change<T>
    fails Refusal {
  claim if not (old self).has_place(place) { fails :unknown_field }
  claim if succeeds {
    @follows_edit(old self, at, at, items, result) and @changes_only_items(old self, result)
  }

  claim if succeeds and place is :inside(field) { @holds_typed(field, items, result) }
  claim if fails :locked(field) { (old self).is_lock_on(field, at, at) }

  @replace(at, at, items, place)
}

pub fn Sequence.delete(edit self, start: Int, end: Int) -> Change<T> fails Refusal {
  claim if succeeds { @follows_edit(old self, start, end, [], result) }
  claim if succeeds and (old self).is_in_one_stretch(start, end) {
    @changes_only_items(old self, result)
  }

  claim if fails :locked(field) { (old self).is_lock_on_edit(field, start, end) }

  @replace(start, end, [])
}

// Replaces a field's span, inside that field. If it's empty, the items go where an insertion would,
// unless that place has a mirror in the same field. Then they go directly in the field, at its
// start.
pub fn Sequence.fill(edit self, field: Field, items: [T]) -> Change<T> fails Refusal {
  claim if not (old self).has(field) { fails :unknown_field }
  claim if succeeds { @has(field) and identical(@items_in(field), items) }
  claim if succeeds {
    (old self).has(field)
      and @follows_edit(
        old self,
        (old self).start_of(field),
        (old self).end_of(field),
        items,
        result,
      )
      and @holds_typed(field, items, result)
  }

  claim if succeeds
      and (old self).is_in_one_stretch((old self).start_of(field), (old self).end_of(field)) {
    @changes_only_items(old self, result)
  }

  claim if fails :locked(other) {
    (old self).has(field)
      and (old self).is_lock_on_edit(other, (old self).start_of(field), (old self).end_of(field))
  }

  extent = @entry(field).extent
  (best, last, part) = @locate(@span(field), :inside(field))
  if best < last { return @edit_across(best, last, part, items) }
  is_mirrored = @layout.pieces_of(extent).count(run => run == @layout.pieces[best]) > 1
  piece = if is_mirrored { extent.first } else { best }
  proof piece_to_fill(self, field, best, piece)
  change = @edit_piece(piece, part, items)
  proof {
    spelled_filled(@store.runs, @layout.pieces_of(extent), piece - extent.first, items)
    spelled_slice(@store.runs, @layout.pieces[..piece], extent.first, piece)
    spelled_slice(@store.runs, @layout.pieces[..extent.end], piece, piece + 1)
  }

  change
}

// Replaces a part of a piece's run, and leaves the cursor in that piece.
fn Sequence.edit_piece(edit self, piece: Size, part: Span, items: [T]) -> Change<T> {
  proved require piece < @layout.pieces.size and not @is_protected(piece)
  proved require 0 <= part.start <= part.end <= @store.runs[@layout.pieces[piece]].size
  spec run = (old @layout.pieces)[piece]
  spec was = (old @store.runs)[run]
  spec start = (old self).offset_of(piece) + part.start
  spec end = (old self).offset_of(piece) + part.end

  claim @follows_edit(old self, start, end, items, result) and @keeps_locked_fields(old self)
  claim @changes_only_items(old self, result)
  claim result.replacements.map(it => it.start) == (old self).reached_starts(piece, part.start, 0)
  claim identical(
    @store.runs,
    (old @store.runs).with_item_at(run, was[..part.start] + items + was[part.end..]),
  )
  claim result.cursor == @offset_of(piece) + part.start + items.size <= @offset_of(piece + 1)

  replacements = @rewrite(piece, part, items)
  cursor = @offsets()[piece] + part.start + items.size
  proof typed_in_piece(@store.runs, @layout.pieces, piece, part.start, items)
  prove every it in replacements { not (old self).has_edge_between(it.start, it.end) } by {
    no_edge_within_a_piece(old self, it.start, it.end)
  }

  proof reached_starts_are_mirrors(old self, piece, piece, start, end, 0)
  Change { replacements, cursor }
}

// Replaces a part of a piece's run, and returns what that does to each piece that shows it.
fn Sequence.rewrite(edit self, edited: Size, part: Span, items: [T]) -> List<Replacement<T>> {
  require edited < @layout.pieces.size
  require 0 <= part.start <= part.end <= @store.runs[@layout.pieces[edited]].size
  spec pieces = old @layout.pieces
  spec was = old @store.runs
  spec changed = pieces[edited]
  spec now =
    was.with_item_at(changed, was[changed][..part.start] + items + was[changed][part.end..])

  claim identical(@layout, old @layout) and identical(@store.runs, now)
  claim every field, entry in @layout.entries {
    if not @layout.pieces_of(entry.extent).has(changed) { @keeps(field, old self) }
  }

  claim result.map(it => it.start) == (old self).reached_starts(edited, part.start, 0)
  claim identical(replayed(spelled(was, pieces), result), spelled(now, pieces))
  claim every it in result {
    it.end - it.start == part.end - part.start and identical(it.items, items)
  }

  claim every it in result { is_within_a_piece(was, pieces, it.start, it.end) }
  claim every piece, shown in pieces {
    if shown == changed {
      i = pieces[piece + 1..].count_of(changed)
      i < result.size
        and result[i].start == spelled(was, pieces[..piece]).size + part.start
        and growth(result[i + 1..])
          == spelled(now, pieces[..piece]).size - spelled(was, pieces[..piece]).size
    }
  }

  run = @layout.pieces[edited]
  replacements = @replacements_for(edited, part, items)
  @store.replace(run, part.start, part.end, items.list())
  proof {
    reached_starts_show_run(old self, edited, part.start, 0)
    prove identical(was.with_item_at(run, spelled(was, [run])), was)
    replacements_edit_run(@store.runs, old self, [run], pieces, run, part, items, replacements, 0)
  }

  prove every field, entry in @layout.entries {
    if not @layout.pieces_of(entry.extent).has(run) { @keeps(field, old self) }
  } by {
    spelled_alike(was, @layout.pieces_of(entry.extent), now, @layout.pieces_of(entry.extent))
  }

  replacements
}

// Lists an edit once for each piece that shows its run. `part` counts from the start of the piece.
fn Sequence.replacements_for(self, edited: Size, part: Span, items: [T]) -> List<Replacement<T>> {
  require edited < @layout.pieces.size

  claim result.map(it => it.start) == @reached_starts(edited, part.start, 0)
  claim every it in result {
    it.end - it.start == part.end - part.start and identical(it.items, items)
  }

  proof runs_are_shared_by_mirrors(@layout, edited)
  offsets = @offsets()
  var replacements = List<Replacement<T>>()
  for piece, run in reverse @layout.pieces {
    invariant replacements.map(it => it.start) == @reached_starts(edited, part.start, piece)

    if run != @layout.pieces[edited] { continue }
    replacements.push(Replacement {
      start: offsets[piece] + part.start,
      end: offsets[piece] + part.end,
      items: items.list(),
    })
  }

  replacements
}
