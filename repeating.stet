// Putting a field in once more. An empty one is marked, given its contents, and linked to it.

part of mirrors

// Puts a new mirror of a field where `mark` would put an empty one at `at`, which is a position
// before the call. It has the field's contents and a linked copy of each field inside it, but none
// of their locks. Inside a linked field, each mirror gets one too.
//
// Returns the new field and a change. Each place that gets the field gives one replacement, even if
// it's empty, and the cursor is at the end of the one that's returned.
//
// It's refused if the field would then contain a copy of itself. It may be locked, but the place
// where it lands may not.
pub fn Sequence.repeat(
  edit self,
  field: Field,
  at: Int,
  place: Place = :anywhere,
) -> (Field, Change<T>) fails Refusal {
  claim if not ((old self).has(field) and (old self).has_place(place)) { fails :unknown_field }
  claim if succeeds { @only_adds_fields(old self) }
  claim if succeeds { @follows_repeat(old self, field, at, result.0, result.1) }
  claim if fails :locked(other) { (old self).is_lock_on(other, at, at) }
  claim if fails :contains_itself { (old self).can_reach(at, field) }
  claim if (old self).has(field) and place is :anywhere {
    if 0 <= at <= (old self).all_items().size {
      succeeds or fails :locked(_) or fails :contains_itself
    } else {
      fails :out_of_range
    }
  }

  extent = @entry(field).extent
  (piece, start) = @landing(at, place)
  proof runs_are_shared_by_mirrors(@layout, piece)
  if @layout.holds_copy(extent, Extent.of_piece(piece)) { fail :contains_itself }
  if @locks()[@layout.pieces[piece]] is some(locked) { fail :locked(locked) }

  @insert_mirror(field, piece, start)
}

// Puts a new mirror of a field so many items into a piece's run.
fn Sequence.insert_mirror(edit self, field: Field, piece: Size, start: Int) -> (Field, Change<T>) {
  proved require @has(field) and piece < @layout.pieces.size and not @is_protected(piece)
  proved require 0 <= start <= @store.runs[@layout.pieces[piece]].size
  proved require not @runs_in(field).has(@layout.pieces[piece])

  claim @only_adds_fields(old self) and @keeps_locked_fields(old self)
  claim @follows_repeat(old self, field, (old self).offset_of(piece) + start, result.0, result.1)

  // Marking comes first, since typing in the piece would shift the rest of its items once more.
  added = @enclose(piece, start, piece, start)
  spec marked = self
  inside = @layout.entries[added].extent.first
  contents = items_of(@store.runs, @layout.pieces_of(@layout.entries[field].extent))
  prove @runs_in(added) == [@layout.pieces[inside]]
    and @store.runs[@layout.pieces[inside]].size == 0
  prove not @runs_in(field).has(@layout.pieces[inside])
  prove every other, entry in @layout.entries {
    if entry.is_locked { not @runs_in(other).has(@layout.pieces[inside]) }
  } by {
    prove (old self).is_locked(other)
    prove not (old self).runs_in(other).has((old @layout.pieces)[piece])
  }

  change = @edit_piece(inside, Span { start: 0, end: 0 }, contents)
  spec typed = self
  proof spelled_alike(marked.store.runs, @runs_in(field), @store.runs, @runs_in(field))
  prove @keeps(field, marked) and identical(@items_in(added), contents)

  @adopt_runs(field, added)
  proof {
    at = (old self).offset_of(piece) + start
    prove (old self).has_in_range(piece, piece, at, at)
    steps_make_repeat(self, typed, marked, old self, field, at, added, change)
    repeat_only_adds(self, typed, marked, old self, added)
  }

  (added, change)
}
