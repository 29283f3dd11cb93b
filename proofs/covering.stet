// Lemmas about edits that cover whole fields.

part of mirrors

// The fields that start within a level range or a copy are those between its ends.
proof fn fields_between<T: Owned + Copy + Equal>(sequence: Sequence<T>, range: Range) {
  spec layout = sequence.layout

  require layout.has_range(range) and layout.is_level(range.first, range.last)

  claim every field, entry in layout.entries {
    sequence.is_between(field, range.first, range.last) == (range.steps[entry.extent.first] > 0)
  } by {
    runs_are_shared_by_mirrors(layout, range.first)
    field_and_range(layout, range, field)
  }
}

// The pieces on the two sides of a field are level, and between them is what it takes along.
proof fn taken_along_is_between<T: Owned + Copy + Equal>(sequence: Sequence<T>, field: Field) {
  require sequence.has(field)

  spec layout = sequence.layout
  spec extent = layout.entries[field].extent

  claim layout.is_level(extent.first - 1, extent.end)
  claim every other: Field {
    sequence.takes_along(field, other) == sequence.is_between(other, extent.first - 1, extent.end)
  }

  runs_are_shared_by_mirrors(layout, extent.first - 1)
  prove every each, entry in layout.entries {
    every other, _ in layout.entries {
      if sequence.are_counterparts(field, each)
          and (each == other or sequence.encloses(each, other)) {
        sequence.is_between(other, extent.first - 1, extent.end)
      }
    }
  } by {
    counterpart_is_copy(layout, field, each)
    prove layout.reaches(extent.first - 1, entry.extent.first - 1)
  }

  prove every piece in 0..layout.pieces.size {
    every other, entry in layout.entries {
      if layout.reaches(extent.first - 1, piece)
          and piece < entry.extent.first
          and entry.extent.end <= piece + 1 + extent.end - extent.first {
        sequence.takes_along(field, other)
      }
    }
  } by {
    counterpart_after(layout, field, piece)
    if owner(layout.entries, piece + 1) is some(each) {
      prove each == other or sequence.encloses(each, other)
    }
  }
}

// Once a range's first run has all of its items, the rest of the range can go from any slice that
// has each copy whole.
proof fn spelled_collapsed<T: Owned + Copy + Equal>(
  was: Sequence<T>,
  now: [List<T>],
  range: Range,
  from: Int,
  end: Int,
) {
  spec pieces = was.layout.pieces
  spec run = pieces[range.first]
  spec blanked = blanked_out(pieces, range.steps, now.size)

  require was.layout.has_range(range) and 0 <= from <= end <= pieces.size
  require is_outside(range, from) and is_outside(range, end)
  require identical(
    now,
    was.store.runs.with_item_at(run, spelled(was.store.runs, pieces[range.first..range.last + 1])),
  )
  decreases end - from

  claim identical(
    spelled(now, substituted(blanked[from..end], now.size, [])),
    spelled(was.store.runs, pieces[from..end]),
  )

  if from < end {
    next = from + 1 + if pieces[from] == run { range.last - range.first } else { 0 }
    prove next <= end and is_outside(range, next)
    spelled_collapsed(was, now, range, next, end)
    prove substituted(blanked[from + 1..next], now.size, []) == []
    prove substituted(blanked[from..next], now.size, []) == [pieces[from]]
    if pieces[from] == run { range_copy(was.layout, range.first, range.last, from) }
    prove blanked[from..end] == blanked[from..next] + blanked[next..end]
    prove pieces[from..end] == pieces[from..next] + pieces[next..end]
  }
}

proof fn reached_starts_have<T: Owned + Copy + Equal>(
  sequence: Sequence<T>,
  edited: Int,
  distance: Int,
  piece: Int,
  from: Int,
) {
  require 0 <= from <= piece < sequence.layout.pieces.size
    and sequence.layout.reaches(edited, piece)
  decreases piece - from

  claim sequence.reached_starts(edited, distance, from).has(sequence.offset_of(piece) + distance)

  if from < piece {
    reached_starts_have(sequence, edited, distance, piece, from + 1)
  }
}

// Each field that an edit removes is wholly in one of its replacements.
proof fn covered_field_is_replaced<T: Owned + Copy + Equal>(
  sequence: Sequence<T>,
  range: Range,
  start: Int,
  end: Int,
  replacements: [Replacement<T>],
  field: Field,
) {
  spec (first, last) = (range.first, range.last)
  spec pieces = sequence.layout.pieces

  require sequence.layout.has_range(range) and sequence.has_in_range(first, last, start, end)
  require sequence.has(field) and range.steps[sequence.layout.entries[field].extent.first] > 0
  require every it in replacements { it.end - it.start == end - start }
  require replacements.map(it => it.start)
    == sequence.reached_starts(first, start - sequence.offset_of(first), 0)

  claim any it in replacements {
    it.start <= sequence.start_of(field) and sequence.end_of(field) <= it.end
  }

  extent = sequence.layout.entries[field].extent
  piece = extent.first - range.steps[extent.first]
  distance = start - sequence.offset_of(first)
  range_copy(sequence.layout, first, last, piece)
  runs_are_shared_by_mirrors(sequence.layout, first)
  reached_starts_have(sequence, first, distance, piece, 0)
  prove pieces[piece..piece + last - first] == pieces[first..last]
  spelled_slice(sequence.store.runs, pieces, first, last)
  spelled_slice(sequence.store.runs, pieces, piece + 1, extent.first)
  spelled_slice(sequence.store.runs, pieces, extent.end, piece + last - first)
}

// A locked field that shows the run in which an edit starts is in that edit's way.
proof fn lock_on_place<T: Owned + Copy + Equal>(
  sequence: Sequence<T>,
  field: Field,
  first: Int,
  last: Int,
  start: Int,
  end: Int,
) {
  require sequence.has_in_range(first, last, start, end)
  require (first == last) == sequence.is_in_one_stretch(start, end)
  require sequence.is_locked(field) and sequence.runs_in(field).has(sequence.layout.pieces[first])

  claim sequence.is_lock_on_edit(field, start, end)

  runs_are_shared_by_mirrors(sequence.layout, first)
}
