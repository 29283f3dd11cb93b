// Lemmas about edits that cover whole fields.

part of mirrors

// The runs as they'd be if a range's first one had all of its items. An edit that covers the range
// is then an edit of that run.
spec fn Sequence.dissolved_runs(self, range: Range) -> [List<T>] {
  require range.first <= range.last < @layout.pieces.size

  items = spelled(@store.runs, @layout.pieces[range.first..range.last + 1])
  @store.runs.with_item_at(@layout.pieces[range.first], items)
}

// Whether a layout lacks the fields in a range and its copies, and with the dissolved runs it would
// have all else where it was.
spec fn Sequence.dissolves_to(self, layout: Layout, range: Range, moved: [Size]) -> Bool {
  require @layout.has_range(range)

  runs = @dissolved_runs(range)
  run = @layout.pieces[range.first]
  layout.is_collapse(@layout, range, moved)
    and identical(spelled(runs, layout.pieces), @all_items())
    and (every field, entry in layout.entries {
      identical(spelled(runs, layout.pieces_of(entry.extent)), @items_in(field))
        and (@runs_in(field).has(run) or not layout.pieces_of(entry.extent).has(run))
    })
    and every i in 0..=@layout.pieces.size {
      if is_outside(range, i) {
        spelled(runs, layout.pieces[..moved[i]]).size == @offset_of(i)
      }
    }
}

spec fn Sequence.has_rewritten_range(
  self,
  earlier: Sequence<T>,
  range: Range,
  moved: [Size],
  part: Span,
  items: [T],
) -> Bool {
  require earlier.layout.has_range(range)

  run = earlier.layout.pieces[range.first]
  earlier.dissolves_to(@layout, range, moved)
    and is_run_edit(@store.runs, earlier.dissolved_runs(range), @layout.pieces, run, part, items)
}

// Whether each field that had a piece holds what was typed, and one that had just the span has just
// the items.
spec fn Sequence.types_into_fields(
  self,
  earlier: Sequence<T>,
  piece: Int,
  start: Int,
  end: Int,
  items: [T],
  change: Change<T>,
) -> Bool {
  every field, entry in earlier.layout.entries {
    if entry.extent.first <= piece < entry.extent.end {
      @holds_typed(field, items, change)
        and if earlier.start_of(field) == start < end == earlier.end_of(field) {
          identical(@items_in(field), items)
        }
    }
  }
}

// The fields that start within a level range or a copy are those between its ends.
proof fn fields_between<T: Owned + Copy + Equal>(sequence: Sequence<T>, range: Range) {
  spec layout = sequence.layout

  require layout.has_range(range) and layout.is_level(range.first, range.last)

  claim every field, entry in layout.entries {
    sequence.is_between(field, range.first, range.last) == (range.steps[entry.extent.first] > 0)
  } by {
    runs_are_shared_by_mirrors(layout, range.first)
    field_and_range(layout, range, field)
  }
}

// The pieces on the two sides of a field are level, and between them is what it takes along.
proof fn taken_along_is_between<T: Owned + Copy + Equal>(sequence: Sequence<T>, field: Field) {
  require sequence.has(field)

  spec layout = sequence.layout
  spec extent = layout.entries[field].extent

  claim layout.is_level(extent.first - 1, extent.end)
  claim every other: Field {
    sequence.takes_along(field, other) == sequence.is_between(other, extent.first - 1, extent.end)
  }

  runs_are_shared_by_mirrors(layout, extent.first - 1)
  prove every each, entry in layout.entries {
    every other, _ in layout.entries {
      if sequence.are_counterparts(field, each)
          and (each == other or sequence.encloses(each, other)) {
        sequence.is_between(other, extent.first - 1, extent.end)
      }
    }
  } by {
    counterpart_is_copy(layout, field, each)
    prove layout.reaches(extent.first - 1, entry.extent.first - 1)
  }

  prove every piece in 0..layout.pieces.size {
    every other, entry in layout.entries {
      if layout.reaches(extent.first - 1, piece)
          and piece < entry.extent.first
          and entry.extent.end <= piece + 1 + extent.end - extent.first {
        sequence.takes_along(field, other)
      }
    }
  } by {
    counterpart_after(layout, field, piece)
    if owner(layout.entries, piece + 1) is some(each) {
      prove each == other or sequence.encloses(each, other)
    }
  }
}

// Once a range's first run has all of its items, the rest of the range can go from any slice that
// has each copy whole.
proof fn spelled_collapsed<T: Owned + Copy + Equal>(
  was: Sequence<T>,
  range: Range,
  from: Int,
  end: Int,
) {
  require was.layout.has_range(range)

  spec pieces = was.layout.pieces
  spec run = pieces[range.first]
  spec now = was.dissolved_runs(range)
  spec blanked = blanked_out(pieces, range.steps, now.size)

  require 0 <= from <= end <= pieces.size and is_outside(range, from) and is_outside(range, end)
  decreases end - from

  claim identical(
    spelled(now, substituted(blanked[from..end], now.size, [])),
    spelled(was.store.runs, pieces[from..end]),
  )

  if from < end {
    next = from + 1 + if pieces[from] == run { range.last - range.first } else { 0 }
    prove next <= end and is_outside(range, next)
    spelled_collapsed(was, range, next, end)
    prove substituted(blanked[from + 1..next], now.size, []) == []
    prove substituted(blanked[from..next], now.size, []) == [pieces[from]]
    if pieces[from] == run { range_copy(was.layout, range.first, range.last, from) }
    prove blanked[from..end] == blanked[from..next] + blanked[next..end]
    prove pieces[from..end] == pieces[from..next] + pieces[next..end]
  }
}

proof fn collapse_dissolves<T: Owned + Copy + Equal>(
  now: Layout,
  was: Sequence<T>,
  range: Range,
  moved: [Size],
) {
  spec (pieces, unused) = (was.layout.pieces, was.store.runs.size)
  spec blanked = blanked_out(pieces, range.steps, unused)

  require was.layout.has_range(range) and now.is_collapse(was.layout, range, moved)
  require now.pieces == substituted(blanked, unused, [])
  require every i, it in moved { it == substituted(blanked[..i], unused, []).size }
  require every field, entry in now.entries {
    extent = was.layout.entries[field].extent
    now.pieces_of(entry.extent) == substituted(blanked[extent.first..extent.end], unused, [])
  }

  claim was.dissolves_to(now, range, moved)

  runs = was.dissolved_runs(range)
  run = pieces[range.first]
  prove every i in 0..=pieces.size {
    if is_outside(range, i) {
      spelled(runs, now.pieces[..moved[i]]).size == was.offset_of(i)
    }
  } by {
    spelled_collapsed(was, range, 0, i)
    substituted_slice(blanked, unused, [], 0, i)
  }

  spelled_collapsed(was, range, 0, pieces.size)
  prove every field, entry in now.entries {
    identical(spelled(runs, now.pieces_of(entry.extent)), was.items_in(field))
  } by {
    Extent { first, end } = was.layout.entries[field].extent
    spelled_collapsed(was, range, first, end)
  }

  prove every field, entry in now.entries {
    if now.pieces_of(entry.extent).has(run) { was.runs_in(field).has(run) }
  } by {
    Extent { first, end } = was.layout.entries[field].extent
    substituted_runs(blanked[first..end], unused, [])
  }
}

// Dissolving a range doesn't change where an edit to its first piece is carried.
proof fn dissolving_keeps_reach<T: Owned + Copy + Equal>(
  now: Layout,
  was: Sequence<T>,
  range: Range,
  moved: [Size],
  distance: Int,
  from: Int,
) {
  require was.layout.has_range(range) and was.dissolves_to(now, range, moved)
  require 0 <= from <= was.layout.pieces.size
  decreases was.layout.pieces.size - from

  spec run = was.layout.pieces[range.first]

  claim starts_in(was.dissolved_runs(range), now.pieces, run, distance, moved[from])
    == was.reached_starts(range.first, distance, from)

  if from < was.layout.pieces.size {
    dissolving_keeps_reach(now, was, range, moved, distance, from + 1)
    runs_are_shared_by_mirrors(was.layout, range.first)
  }
}

proof fn reached_starts_have<T: Owned + Copy + Equal>(
  sequence: Sequence<T>,
  edited: Int,
  distance: Int,
  piece: Int,
  from: Int,
) {
  require 0 <= from <= piece < sequence.layout.pieces.size
    and sequence.layout.reaches(edited, piece)
  decreases piece - from

  claim sequence.reached_starts(edited, distance, from).has(sequence.offset_of(piece) + distance)

  if from < piece {
    reached_starts_have(sequence, edited, distance, piece, from + 1)
  }
}

// Each field that an edit removes is wholly in one of its replacements.
proof fn covered_field_is_replaced<T: Owned + Copy + Equal>(
  sequence: Sequence<T>,
  range: Range,
  start: Int,
  end: Int,
  replacements: [Replacement<T>],
  field: Field,
) {
  spec (first, last) = (range.first, range.last)
  spec pieces = sequence.layout.pieces

  require sequence.layout.has_range(range) and sequence.has_in_range(first, last, start, end)
  require sequence.has(field) and range.steps[sequence.layout.entries[field].extent.first] > 0
  require every it in replacements { it.end - it.start == end - start }
  require replacements.map(it => it.start)
    == sequence.reached_starts(first, start - sequence.offset_of(first), 0)

  claim any it in replacements {
    it.start <= sequence.start_of(field) and sequence.end_of(field) <= it.end
  }

  extent = sequence.layout.entries[field].extent
  piece = extent.first - range.steps[extent.first]
  distance = start - sequence.offset_of(first)
  range_copy(sequence.layout, first, last, piece)
  runs_are_shared_by_mirrors(sequence.layout, first)
  reached_starts_have(sequence, first, distance, piece, 0)
  prove pieces[piece..piece + last - first] == pieces[first..last]
  spelled_slice(sequence.store.runs, pieces, first, last)
  spelled_slice(sequence.store.runs, pieces, piece + 1, extent.first)
  spelled_slice(sequence.store.runs, pieces, extent.end, piece + last - first)
}

// An edit to a piece's run is in each field that has the piece, and is all of one that it spanned.
proof fn typed_into_extent<T: Exact>(
  now: [List<T>],
  was: [List<T>],
  pieces: [Run],
  extent: Extent,
  piece: Int,
  part: Span,
  items: [T],
) {
  require extent.first <= piece < extent.end <= pieces.size
  require is_run_edit(now, was, pieces, pieces[piece], part, items)

  spec was_at = spelled(was, pieces[..piece]).size
  spec now_at = spelled(now, pieces[..piece]).size

  claim spelled(now, pieces[..extent.first]).size <= now_at
  claim now_at + part.start + items.size <= spelled(now, pieces[..extent.end]).size
  claim if spelled(was, pieces[..extent.first]).size
      == was_at + part.start
      < was_at + part.end
      == spelled(was, pieces[..extent.end]).size {
    identical(spelled(now, pieces[extent.first..extent.end]), items)
  }

  spelled_slice(now, pieces, piece + 1, extent.end)
  if spelled(was, pieces[..extent.first]).size
      == was_at + part.start
      < was_at + part.end
      == spelled(was, pieces[..extent.end]).size {
    spelled_slice(was, pieces, extent.first, piece)
    prove part.start == 0 and part.end == run_at(was, pieces[piece]).size
    prove every i in extent.first..extent.end {
      i == piece or run_at(was, pieces[i]).size == 0
    } by {
      spelled_slice(was, pieces, extent.first, i)
      spelled_slice(was, pieces, i + 1, extent.end)
      if i < piece { spelled_slice(was, pieces, i + 1, piece) }
    }

    spelled_filled(now, pieces[extent.first..extent.end], piece - extent.first, items)
  }
}

// Editing the run that a range dissolves to is an edit of the range.
proof fn edit_of_range<T: Owned + Copy + Equal>(
  now: Sequence<T>,
  was: Sequence<T>,
  range: Range,
  moved: [Size],
  part: Span,
  items: [T],
  change: Change<T>,
) {
  require was.layout.has_range(range)

  spec first = range.first
  spec (start, end) = (was.offset_of(first) + part.start, was.offset_of(first) + part.end)
  spec replacements = change.replacements

  require was.has_in_range(first, range.last, start, end) and not was.is_protected(first)
  require now.has_rewritten_range(was, range, moved, part, items)
  require replacements.map(it => it.start) == was.reached_starts(first, part.start, 0)
  require every it in replacements {
    it.end - it.start == end - start and identical(it.items, items)
  }

  require change.cursor == now.offset_of(moved[first]) + part.start + items.size
  require every field: Field {
    change.removed.has(field) == (was.has(field) and not now.has(field))
  }

  require every field in change.removed { not was.is_locked(field) }

  claim now.follows_edit(was, start, end, items, change) and now.keeps_locked_fields(was)
  claim now.types_into_fields(was, first, start, end, items, change)

  (runs, pieces, piece) = (was.dissolved_runs(range), now.layout.pieces, moved[first])
  run = was.layout.pieces[first]
  prove range.steps[first] == 0
  prove piece < pieces.size and pieces[piece] == run
  prove spelled(runs, pieces[..piece]).size == was.offset_of(first)
  dissolving_keeps_reach(now.layout, was, range, moved, part.start, 0)
  replacements_edit_run(
    now.store.runs,
    was,
    was.layout.pieces[first..range.last + 1],
    pieces,
    run,
    part,
    items,
    replacements,
    0,
  )
  typed_in_piece(now.store.runs, pieces, piece, part.start, items)
  reached_starts_are_mirrors(was, first, range.last, start, end, 0)
  prove was.carries_to_mirrors(start, end, replacements)
  prove now.loses_only(change.removed, was)
  prove every field, entry in now.layout.entries {
    spelled(runs, pieces[..entry.extent.first]).size == was.start_of(field)
      and spelled(runs, pieces[..entry.extent.end]).size == was.end_of(field)
  }

  prove every field, _ in was.layout.entries {
    if not now.has(field) {
      any it in replacements {
        it.start <= was.start_of(field) and was.end_of(field) <= it.end
      }
    }
  } by {
    covered_field_is_replaced(was, range, start, end, replacements, field)
  }

  prove every field, entry in was.layout.entries {
    if entry.is_locked { now.keeps(field, was) }
  } by {
    spelled_alike(runs, now.runs_in(field), now.store.runs, now.runs_in(field))
  }

  prove every field, entry in was.layout.entries {
    if entry.extent.first <= first < entry.extent.end {
      now.holds_typed(field, items, change)
        and if was.start_of(field) == start < end == was.end_of(field) {
          identical(now.items_in(field), items)
        }
    }
  } by {
    field_and_range(was.layout, range, field)
    prove now.has(field) and now.layout.entries[field].extent.has(piece)
    typed_into_extent(
      now.store.runs,
      runs,
      pieces,
      now.layout.entries[field].extent,
      piece,
      part,
      items,
    )
  }
}

// Freeing runs afterward changes nothing about an edit.
proof fn edit_before_discarding<T: Owned + Copy + Equal>(
  now: Sequence<T>,
  edited: Sequence<T>,
  was: Sequence<T>,
  first: Int,
  start: Int,
  end: Int,
  items: [T],
  change: Change<T>,
) {
  require edited.follows_edit(was, start, end, items, change) and edited.keeps_locked_fields(was)
  require edited.types_into_fields(was, first, start, end, items, change)
  require identical(now.layout.entries, edited.layout.entries)
  require now.keeps_everything(edited) and now.has_same_fields(edited)

  claim now.follows_edit(was, start, end, items, change) and now.keeps_locked_fields(was)
  claim now.types_into_fields(was, first, start, end, items, change)
}
