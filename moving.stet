// Moving a field, with all that's inside it.

part of mirrors

// Moves a field to where `mark` would put an empty one at `to`, which is a position before the
// move. It keeps its handle, contents, inner fields, links and locks. Inside a linked field, each
// counterpart moves the same way. Each gives two replacements, one that deletes and one that
// inserts, and the cursor is at this field's new end.
//
// It's refused if it would land inside itself, or enter or leave a field that has mirrors. It may
// be locked, but the places that it leaves and lands in may not.
pub fn Sequence.move(edit self, field: Field, to: Int, place: Place = :anywhere) -> Change<T>
    fails Refusal {
  claim if not ((old self).has(field) and (old self).has_place(place)) { fails :unknown_field }
  claim if succeeds { @has_moved(old self, field, to) }
  claim if succeeds {
    identical(replayed((old self).all_items(), result.replacements), @all_items())
  }

  claim if succeeds { result.cursor == @end_of(field) and result.removed.size == 0 }
  claim if fails :locked(other) {
    (old self).is_lock_around(other, field) or (old self).is_lock_on(other, to, to)
  }

  extent = @entry(field).extent
  source = extent.first - 1
  (target, at) = @landing(to, place)
  if extent.has(target) { fail :contains_itself }
  if @layout.crosses_a_mirror(source, target) { fail :straddles_edge }
  locks = @locks()
  proof {
    runs_are_shared_by_mirrors(@layout, source)
    runs_are_shared_by_mirrors(@layout, target)
  }

  if locks[@layout.pieces[source]] is some(locked) { fail :locked(locked) }
  if locks[@layout.pieces[target]] is some(locked) { fail :locked(locked) }

  moved = @cut(target, at)
  spec ready = self
  proof cut_makes_gap(ready, old self, field, target, moved)
  replacements = @relocate(field, moved[target] + 1)
  proof move_after_cut(self, ready, old self, field, to, moved)
  Change { replacements, cursor: @span(field).end }
}

// Puts a field between the piece at `gap` and the one before it, and closes the gap that it leaves.
fn Sequence.relocate(edit self, field: Field, gap: Size) -> List<Replacement<T>> {
  proved require @can_take(field, gap)

  claim @has_moved(old self, field, (old self).offset_of(gap)) and @keeps_locked_fields(old self)
  claim identical(replayed((old self).all_items(), result), @all_items())

  extent = @layout.entries[field].extent
  is_forward = extent.end < gap
  (first, middle, last) = if is_forward {
    (extent.first - 1, extent.end, gap)
  } else {
    (gap - 1, extent.first, extent.end)
  }

  proof taken_along_is_between(self, field)
  prove @layout.is_level(gap - 1, gap)
  range = @layout.range(first, last)
  prove @layout.can_rotate(range, middle)
  replacements = @replacements_to_rotate(range, middle, is_forward)
  moved = @layout.rotate(range, middle)
  prove every run in @layout.pieces { run < @store.runs.size }
  spec turned = self
  proof rotation_moves_field(turned, old self, range, middle, field, gap)
  @join(moved[extent.end])
  proof move_before_join(self, turned, old self, field, (old self).offset_of(gap))
  replacements
}

// Lists what a rotation does to the items. Going forward, those ahead of `middle` are deleted and
// inserted again, and going backward, the others are.
fn Sequence.replacements_to_rotate(
  self,
  range: Range,
  middle: Size,
  is_forward: Bool,
) -> List<Replacement<T>> {
  proved require @layout.can_rotate(range, middle)

  spec was = @layout.pieces
  spec now = rotated(was, range, middle)

  claim identical(replayed(@all_items(), result), spelled(@store.runs, now))

  Range { first, last, .. } = range
  offsets = @offsets()
  carried = if is_forward {
    @layout.pieces[first + 1..middle]
  } else {
    @layout.pieces[middle..last]
  }

  items = items_of(@store.runs, carried)
  var replacements = List<Replacement<T>>()
  spec var done = was.size
  for piece, run in reverse @layout.pieces {
    invariant piece <= done <= was.size and is_outside(range, done)
    invariant every i in piece..done { was[i] != was[first] }
    invariant identical(
      replayed(@all_items(), replacements),
      spelled(@store.runs, was[..done]) + spelled(@store.runs, now[done..]),
    )

    if run != @layout.pieces[first] { continue }
    (start, turn, end) =
      (offsets[piece + 1], offsets[piece + middle - first], offsets[piece + last - first])
    pair: List<Replacement<T>> = if is_forward {
      [Replacement { start: end, end, items }, Replacement { start, end: turn, items: [] }]
    } else {
      [Replacement { start: turn, end, items: [] }, Replacement { start, end: start, items }]
    }

    proof copy_is_replayed(self, range, middle, is_forward, piece, done, replacements, pair)
    replacements.append(pair)
    spec done = piece
  }

  prove every i in 0..done { now[i] == was[i] }
  prove now == was[..done] + now[done..]
  replacements
}

// Whether there's a gap outside a field, and nothing forbids moving the field there.
spec fn Sequence.can_take(self, field: Field, gap: Int) -> Bool {
  @layout.entries.get(field) is some(entry)
    and @layout.can_join(gap)
    and (gap < entry.extent.first or entry.extent.end < gap)
    and @layout.share_mirrors(entry.extent.first - 1, gap - 1)
    and not @is_protected(entry.extent.first - 1)
    and not @is_protected(gap - 1)
}
