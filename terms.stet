// The terms in which the claims and the laws are written. None of this is compiled.

part of mirrors

pub spec fn Sequence.all_items(self) -> [T] { spelled(@store.runs, @layout.pieces) }

pub spec fn Sequence.has(self, field: Field) -> Bool { @layout.entries.has(field) }

// Whether the field that a place names, if any, is in the sequence.
pub spec fn Sequence.has_place(self, place: Place) -> Bool {
  match place {
    :anywhere => true
    :inside(field) | :before(field) | :after(field) => @has(field)
  }
}

pub spec fn Sequence.is_locked(self, field: Field) -> Bool {
  @has(field) and @layout.entries[field].is_locked
}

pub spec fn Sequence.are_linked(self, a: Field, b: Field) -> Bool {
  @has(a) and @has(b) and @layout.entries[a].group == @layout.entries[b].group
}

// Whether `unlink` and `unmark` take one field along with the other. Each is its own counterpart.
pub spec fn Sequence.are_counterparts(self, a: Field, b: Field) -> Bool {
  @layout.are_counterparts(a, b)
}

pub spec fn Sequence.encloses(self, outer: Field, inner: Field) -> Bool {
  @has(outer)
    and @has(inner)
    and @layout.entries[outer].extent.encloses(@layout.entries[inner].extent)
}

spec fn Sequence.offset_of(self, piece: Int) -> Int {
  require 0 <= piece <= @layout.pieces.size

  spelled(@store.runs, @layout.pieces[..piece]).size
}

pub spec fn Sequence.start_of(self, field: Field) -> Int {
  require @has(field)

  @offset_of(@layout.entries[field].extent.first)
}

pub spec fn Sequence.end_of(self, field: Field) -> Int {
  require @has(field)

  @offset_of(@layout.entries[field].extent.end)
}

pub spec fn Sequence.items_in(self, field: Field) -> [T] {
  require @has(field)

  spelled(@store.runs, @layout.pieces_of(@layout.entries[field].extent))
}

// The run of each stretch in a field, from one edge to the next.
spec fn Sequence.runs_in(self, field: Field) -> [Run] {
  require @has(field)

  @layout.pieces_of(@layout.entries[field].extent)
}

pub spec fn Sequence.has_edge_between(self, start: Int, end: Int) -> Bool {
  any field, _ in @layout.entries {
    start < @start_of(field) < end or start < @end_of(field) < end
  }
}

// Whether each field that was locked still is, and has the contents that it had.
pub spec fn Sequence.keeps_locked_fields(self, earlier: Sequence<T>) -> Bool {
  every field, entry in earlier.layout.entries {
    if entry.is_locked { @keeps(field, earlier) }
  }
}

pub spec fn Sequence.keeps_links(self, earlier: Sequence<T>) -> Bool {
  every a, _ in earlier.layout.entries {
    every b, _ in earlier.layout.entries {
      if earlier.are_linked(a, b) { @are_linked(a, b) }
    }
  }
}

// Whether all the items are as they were, and so are each field's contents and lock.
pub spec fn Sequence.keeps_everything(self, earlier: Sequence<T>) -> Bool {
  identical(@all_items(), earlier.all_items())
    and every field, _ in earlier.layout.entries { @keeps(field, earlier) }
}

pub spec fn Sequence.keeps(self, field: Field, earlier: Sequence<T>) -> Bool {
  @has(field)
    and earlier.has(field)
    and identical(@items_in(field), earlier.items_in(field))
    and @layout.entries[field].is_locked == earlier.layout.entries[field].is_locked
}

// Whether a field has two stretches with these numbers, in this order, that mirror each other.
spec fn Sequence.stretches_mirror(self, field: Field, first: Int, later: Int) -> Bool {
  require @has(field)

  pieces = @runs_in(field)
  0 <= first < later < pieces.size and pieces[first] == pieces[later]
}

// Whether a stretch of a field mirrors one to its left in that field, which it didn't use to.
spec fn Sequence.is_newly_mirrored(self, field: Field, stretch: Int, earlier: Sequence<T>) -> Bool {
  require @has(field) and earlier.has(field)

  any first in 0..stretch {
    @stretches_mirror(field, first, stretch) and not earlier.stretches_mirror(field, first, stretch)
  }
}

// Whether that's so of some stretch that isn't empty.
pub spec fn Sequence.has_newly_mirrored_stretch(self, field: Field, earlier: Sequence<T>) -> Bool {
  @has(field) and earlier.has(field) and any i, run in @runs_in(field) {
    run_at(@store.runs, run).size > 0 and @is_newly_mirrored(field, i, earlier)
  }
}

// Whether each stretch of a field has the items that were at its offsets, unless it's newly
// mirrored.
pub spec fn Sequence.keeps_stretches(self, field: Field, earlier: Sequence<T>) -> Bool {
  if not (@has(field) and earlier.has(field)) { return false }
  pieces = @runs_in(field)
  was = earlier.items_in(field)
  @items_in(field).size == was.size and every i, run in pieces {
    @is_newly_mirrored(field, i, earlier)
      or identical(run_at(@store.runs, run), items_at(was, @store.runs, pieces, i))
  }
}

pub spec fn Sequence.keeps_span(self, field: Field, earlier: Sequence<T>) -> Bool {
  @has(field)
    and earlier.has(field)
    and @start_of(field) == earlier.start_of(field)
    and @end_of(field) == earlier.end_of(field)
}

// Whether no field has been added, removed or moved.
pub spec fn Sequence.has_same_fields(self, earlier: Sequence<T>) -> Bool {
  (every field: Field { @has(field) == earlier.has(field) })
    and every field, _ in earlier.layout.entries { @keeps_span(field, earlier) }
}

// Whether the items are as they were, and so is everything about each field that's left.
pub spec fn Sequence.keeps_the_rest(self, earlier: Sequence<T>) -> Bool {
  identical(@all_items(), earlier.all_items()) and every a, _ in @layout.entries {
    @keeps(a, earlier)
      and @keeps_span(a, earlier)
      and every b, _ in @layout.entries { @are_linked(a, b) == earlier.are_linked(a, b) }
  }
}

// Whether the items, the fields, their links and all their locks but one are as they were.
pub spec fn Sequence.differs_only_in_lock(self, field: Field, earlier: Sequence<T>) -> Bool {
  identical(@all_items(), earlier.all_items())
    and @has_same_fields(earlier)
    and every a, _ in earlier.layout.entries {
      identical(@items_in(a), earlier.items_in(a))
        and (a == field or @is_locked(a) == earlier.is_locked(a))
        and every b, _ in earlier.layout.entries { @are_linked(a, b) == earlier.are_linked(a, b) }
    }
}

// Whether just these fields are gone, none of them was locked, and the rest keep their locks and
// their links to each other.
pub spec fn Sequence.loses_only(self, removed: [Field], earlier: Sequence<T>) -> Bool {
  (every field: Field {
    @has(field) == (earlier.has(field) and not removed.has(field))
  })
    and (every field in removed { earlier.has(field) and not earlier.is_locked(field) })
    and every a, _ in @layout.entries {
      @is_locked(a) == earlier.is_locked(a)
        and every b, _ in @layout.entries { @are_linked(a, b) == earlier.are_linked(a, b) }
    }
}

// Whether this sequence and a change are what an edit to an earlier sequence should give.
pub spec fn Sequence.follows_edit(
  self,
  earlier: Sequence<T>,
  start: Int,
  end: Int,
  items: [T],
  change: Change<T>,
) -> Bool {
  Change { replacements, cursor, removed } = change
  @loses_only(removed, earlier)
    // The replacements are all of the change, and each one is a copy of the edit.
    and identical(replayed(earlier.all_items(), replacements), @all_items())
    and (every it in replacements {
      it.end - it.start == end - start and identical(it.items, items)
    })
    // They're in the edit's mirrors, and nowhere else. The second line says less than the first,
    // but it's in terms of positions alone.
    and earlier.carries_to_mirrors(start, end, replacements)
    and (every it in replacements {
      it.start == start or earlier.is_mirror_of(it.start, start, end)
    })
    // No edit straddles a field's edge, where it's made or in any mirror. A field that goes is
    // wholly in a replacement, and one that stays has no edge within any.
    and (every field, _ in earlier.layout.entries {
      (from, to) = (earlier.start_of(field), earlier.end_of(field))
      if @has(field) {
        every it in replacements { not it.start < from < it.end and not it.start < to < it.end }
      } else {
        any it in replacements { it.start <= from and to <= it.end }
      }
    })
    // One of the replacements is the one that was asked for. The cursor is just past its items,
    // which have moved by as much as the replacements to their left have grown the sequence.
    and (any i, it in replacements {
      it.start == start and cursor == start + items.size + growth(replacements[i + 1..])
    })
    and items.size <= cursor <= @all_items().size
    and identical(@all_items()[cursor - items.size..cursor], items)
}

// Whether this sequence is an earlier one with a field moved to a position.
pub spec fn Sequence.has_moved(self, earlier: Sequence<T>, field: Field, to: Int) -> Bool {
  // No item, field, link or lock is lost or added.
  is_permutation(@all_items(), earlier.all_items())
    and @loses_only([], earlier)
    // The field and those inside it keep their contents.
    and @keeps(field, earlier)
    and (every inner, _ in earlier.layout.entries {
      if earlier.encloses(field, inner) { @keeps(inner, earlier) }
    })
    // It starts at `to` if it went left, and ends there if it went right.
    and if to <= earlier.start_of(field) { @start_of(field) == to } else { @end_of(field) == to }
}

// Whether each earlier field is still there, with its lock and just its links to the others, and no
// new field is locked.
pub spec fn Sequence.only_adds_fields(self, earlier: Sequence<T>) -> Bool {
  (every field, _ in @layout.entries { @is_locked(field) == earlier.is_locked(field) })
    and every a, _ in earlier.layout.entries {
      @has(a)
        and every b, _ in earlier.layout.entries { @are_linked(a, b) == earlier.are_linked(a, b) }
    }
}

// Whether this sequence, a new field and a change are what repeating a field should give.
pub spec fn Sequence.follows_repeat(
  self,
  earlier: Sequence<T>,
  field: Field,
  at: Int,
  added: Field,
  change: Change<T>,
) -> Bool {
  Change { replacements, cursor, removed } = change

  // The new field is linked to the old one, and both have the items that it had.
  not earlier.has(added)
    and @are_linked(field, added)
    and @keeps(field, earlier)
    and identical(@items_in(added), earlier.items_in(field))
    // The replacements are all of the change, and they only insert. So every item stays, in order.
    and identical(replayed(earlier.all_items(), replacements), @all_items())
    and (every it in replacements {
      it.end == it.start and identical(it.items, earlier.items_in(field))
    })
    and earlier.carries_to_mirrors(at, at, replacements)
    // The new field is at `at`, moved along by the replacements to its left.
    and (any i, it in replacements {
      it.start == at and @start_of(added) == at + growth(replacements[i + 1..])
    })
    and cursor == @end_of(added)
    and removed.size == 0
}

// Whether a span is empty, or lies within one stretch from an edge to the next.
pub spec fn Sequence.is_in_one_stretch(self, start: Int, end: Int) -> Bool {
  start == end or any piece in 0..@layout.pieces.size { @has_in_piece(piece, start, end) }
}

// Whether an edit has added or removed no field, link or lock.
pub spec fn Sequence.changes_only_items(self, earlier: Sequence<T>, change: Change<T>) -> Bool {
  identical(@layout, earlier.layout) and change.removed.size == 0
}

// Whether a span starts in one piece, and ends in that or a later one that's in the same fields.
spec fn Sequence.has_in_range(self, first: Int, last: Int, start: Int, end: Int) -> Bool {
  first <= last
    and start <= end
    and @has_in_piece(first, start, start)
    and @has_in_piece(last, end, end)
    and @layout.is_level(first, last)
}

// Whether a field lies between two pieces, or between the two that mirror them somewhere else.
spec fn Sequence.is_between(self, field: Field, first: Int, last: Int) -> Bool {
  @has(field) and any piece in 0..@layout.pieces.size {
    extent = @layout.entries[field].extent
    @layout.reaches(first, piece) and piece < extent.first and extent.end <= piece + last - first
  }
}

// Whether removing one field takes another along, as a counterpart or as a field inside one.
pub spec fn Sequence.takes_along(self, field: Field, other: Field) -> Bool {
  any each, _ in @layout.entries {
    @are_counterparts(field, each) and (each == other or @encloses(each, other))
  }
}

// Whether an edit to a piece is in a field, or is carried into it from a mirror.
spec fn Sequence.is_carried_into(self, edited: Int, field: Field) -> Bool {
  @has(field) and any piece in 0..@layout.pieces.size {
    @layout.entries[field].extent.has(piece) and @layout.reaches(edited, piece)
  }
}

// Whether a field is locked, and an edit to a piece would be carried into it.
spec fn Sequence.is_lock_on_piece(self, field: Field, piece: Int) -> Bool {
  @is_locked(field) and @is_carried_into(piece, field)
}

// Whether an insertion at a position could be in a field, or be carried into it.
pub spec fn Sequence.can_reach(self, at: Int, field: Field) -> Bool {
  any piece in 0..@layout.pieces.size {
    @has_in_piece(piece, at, at) and @is_carried_into(piece, field)
  }
}

// Whether a field is locked, and an edit to a span would be carried into it.
pub spec fn Sequence.is_lock_on(self, field: Field, start: Int, end: Int) -> Bool {
  any piece in 0..@layout.pieces.size {
    @has_in_piece(piece, start, end) and @is_lock_on_piece(field, piece)
  }
}

// Whether a field is locked, and an edit just outside another would be carried into it.
pub spec fn Sequence.is_lock_around(self, field: Field, inner: Field) -> Bool {
  @has(inner) and @is_lock_on_piece(field, @layout.entries[inner].extent.first - 1)
}

// Whether a field is locked, and an edit to a span would be carried into it or would remove it.
pub spec fn Sequence.is_lock_on_edit(self, field: Field, start: Int, end: Int) -> Bool {
  if @is_in_one_stretch(start, end) { return @is_lock_on(field, start, end) }
  @is_locked(field) and any first in 0..@layout.pieces.size {
    any last in 0..@layout.pieces.size {
      @has_in_range(first, last, start, end)
        and (@is_lock_on_piece(field, first) or @is_between(field, first, last))
    }
  }
}

spec fn Sequence.has_in_piece(self, piece: Int, start: Int, end: Int) -> Bool {
  0 <= piece < @layout.pieces.size and @offset_of(piece) <= start <= end <= @offset_of(piece + 1)
}

// Whether a locked field shows the same run as a piece.
spec fn Sequence.is_protected(self, piece: Int) -> Bool {
  require 0 <= piece < @layout.pieces.size

  any _, entry in @layout.entries {
    entry.is_locked and @layout.pieces_of(entry.extent).has(@layout.pieces[piece])
  }
}

// Lists the positions that an edit is carried to, last first, if it's `distance` items into a
// piece. There's one for each piece from `from` on that it should reach.
spec fn Sequence.reached_starts(self, edited: Int, distance: Int, from: Int) -> [Int] {
  decreases @layout.pieces.size - from

  if not 0 <= from < @layout.pieces.size { return [] }
  later = @reached_starts(edited, distance, from + 1)
  if @layout.reaches(edited, from) { later + [@offset_of(from) + distance] } else { later }
}

// Whether there's one replacement for an edit, one for each of its mirrors, and no others.
pub spec fn Sequence.carries_to_mirrors(
  self,
  start: Int,
  end: Int,
  replacements: [Replacement<T>],
) -> Bool {
  any first in 0..@layout.pieces.size {
    any last in 0..@layout.pieces.size {
      @has_in_range(first, last, start, end)
        and replacements.map(it => it.start) == @reached_starts(first, start - @offset_of(first), 0)
    }
  }
}

// Whether a position is as far into one field as a span is into another that's linked to it.
pub spec fn Sequence.is_mirror_of(self, position: Int, start: Int, end: Int) -> Bool {
  any a, _ in @layout.entries {
    any b, _ in @layout.entries {
      @are_linked(a, b)
        and @start_of(a) <= start
        and end <= @end_of(a)
        and position - @start_of(b) == start - @start_of(a)
    }
  }
}

// Whether a field is locked, and is in the way of a link. If the target has inner fields, this only
// says that it has or mirrors some items of the source or the target.
pub spec fn Sequence.is_lock_on_link(self, field: Field, source: Field, target: Field) -> Bool {
  @is_locked(field)
    and @has(source)
    and @has(target)
    and if @is_undivided(target) {
      @needs_overwriting(source, target) and @is_lock_on(field, @start_of(target), @end_of(target))
    } else {
      any run in @runs_in(field) {
        run_at(@store.runs, run).size > 0
          and (@runs_in(source).has(run) or @runs_in(target).has(run))
      }
    }
}

// Whether each replacement puts as many items in the place of some, which have no edge among them
// and no lock on them.
pub spec fn Sequence.are_in_open_stretches(self, replacements: [Replacement<T>]) -> Bool {
  every it in replacements {
    0 < it.items.size == it.end - it.start and any piece in 0..@layout.pieces.size {
      @has_in_piece(piece, it.start, it.end) and not @is_protected(piece)
    }
  }
}

// What `link` claims of a call that succeeds, if the target has fields inside it.
spec fn Sequence.follows_matching_link(
  self,
  earlier: Sequence<T>,
  source: Field,
  target: Field,
  replacements: [Replacement<T>],
) -> Bool {
  @are_linked(source, target)
    and @keeps_links(earlier)
    and @keeps_locked_fields(earlier)
    and identical(replayed(earlier.all_items(), replacements), @all_items())
    and earlier.are_in_open_stretches(replacements)
    and @keeps_stretches(source, earlier)
    and (@keeps(source, earlier) or @has_newly_mirrored_stretch(source, earlier))
}

// Whether a field has no fields inside it.
pub spec fn Sequence.is_undivided(self, field: Field) -> Bool {
  @has(field) and @runs_in(field).size == 1
}

// Whether two fields are neither linked nor both empty.
pub spec fn Sequence.needs_overwriting(self, source: Field, target: Field) -> Bool {
  @has(source)
    and @has(target)
    and not @are_linked(source, target)
    and (@items_in(source).size > 0 or @items_in(target).size > 0)
}

// Whether there's one replacement for a field and one for each of its mirrors, and each puts some
// items in the place of all its contents, which no lock protects.
pub spec fn Sequence.overwrites(
  self,
  field: Field,
  items: [T],
  replacements: [Replacement<T>],
) -> Bool {
  @has(field)
    and not @is_protected(@layout.entries[field].extent.first)
    and replacements.map(it => it.start)
      == @reached_starts(@layout.entries[field].extent.first, 0, 0)
    and every it in replacements {
      it.end - it.start == @items_in(field).size and identical(it.items, items)
    }
}

// Whether the new items before the cursor are in a field. Several mirrors may be at one position,
// and this says which of them has the cursor.
pub spec fn Sequence.holds_typed(self, field: Field, items: [T], change: Change<T>) -> Bool {
  @has(field) and @start_of(field) <= change.cursor - items.size and change.cursor <= @end_of(field)
}

// Applies some replacements in order. It's none if one of them is out of range when its turn comes.
pub spec fn replayed<T: Owned + Copy>(items: [T], replacements: [Replacement<T>]) -> List<T>? {
  last = replacements.last() else return items.list()
  before = try replayed(items, replacements[..replacements.size - 1])
  if not 0 <= last.start <= last.end <= before.size { return none }
  before[..last.start] + last.items + before[last.end..]
}

// The number of items that some replacements add, less those that they remove.
pub spec fn growth<T: Owned + Copy>(replacements: [Replacement<T>]) -> Int {
  replacements.sum(it => it.items.size - (it.end - it.start))
}
