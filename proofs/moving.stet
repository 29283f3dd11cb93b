// Lemmas about moving a field.

part of mirrors

// Cutting a piece that a field may move to leaves a gap that can take it.
proof fn cut_makes_gap<T: Owned + Copy + Equal>(
  now: Sequence<T>,
  was: Sequence<T>,
  field: Field,
  target: Int,
  moved: [Size],
) {
  require was.has(field) and 0 <= target < was.layout.pieces.size

  spec extent = was.layout.entries[field].extent

  require not extent.first <= target < extent.end
    and was.layout.share_mirrors(extent.first - 1, target)
  require now.layout.has_moved_fields(was.layout, moved) and moved[target + 1] == moved[target] + 2
  require every j in 0..moved.size {
    every i in 0..j { moved[i] < moved[j] }
  }

  require now.keeps_pieces_open(was, moved)
  require not was.is_protected(target) and not was.is_protected(extent.first - 1)

  claim now.can_take(field, moved[target] + 1)

  unfold now.keeps_pieces_open(was, moved)
  prove moved[extent.first - 1] < moved[extent.first]
  prove every other, entry in now.layout.entries {
    before = was.layout.entries[other].extent
    (entry.extent.first <= moved[target] < entry.extent.end)
        == (before.first <= target < before.end)
      and (entry.extent.first <= moved[extent.first] - 1 < entry.extent.end)
        == (before.first <= extent.first - 1 < before.end)
      and entry.extent.first != moved[target] + 1
      and entry.extent.end != moved[target] + 1
  }
}

// A pair of replacements rotates the items in the next copy of a range, going from right to left.
proof fn copy_is_replayed<T: Owned + Copy + Equal>(
  sequence: Sequence<T>,
  range: Range,
  middle: Int,
  is_forward: Bool,
  piece: Int,
  done: Int,
  replacements: [Replacement<T>],
  pair: [Replacement<T>],
) {
  spec (runs, was) = (sequence.store.runs, sequence.layout.pieces)
  spec now = rotated(was, range, middle)
  spec (turn, last) = (piece + middle - range.first, piece + range.last - range.first)

  require sequence.layout.can_rotate(range, middle)
  require 0 <= piece < done <= was.size
    and was[piece] == was[range.first]
    and is_outside(range, done)
  require every i in piece + 1..done { was[i] != was[range.first] }
  require identical(
    replayed(sequence.all_items(), replacements),
    spelled(runs, was[..done]) + spelled(runs, now[done..]),
  )

  require pair.size == 2
    and if is_forward {
      pair[0].start == pair[0].end == sequence.offset_of(last)
        and identical(pair[0].items, spelled(runs, was[range.first + 1..middle]))
        and pair[1].start == sequence.offset_of(piece + 1)
        and pair[1].end == sequence.offset_of(turn)
        and pair[1].items.size == 0
    } else {
      pair[0].start == sequence.offset_of(turn)
        and pair[0].end == sequence.offset_of(last)
        and pair[0].items.size == 0
        and pair[1].start == pair[1].end == sequence.offset_of(piece + 1)
        and identical(pair[1].items, spelled(runs, was[middle..range.last]))
    }

  claim identical(
    replayed(sequence.all_items(), replacements + pair),
    spelled(runs, was[..piece]) + spelled(runs, now[piece..]),
  )

  copy_is_rotated(sequence.layout, range, middle, piece)
  range_copy(sequence.layout, range.first, range.last, piece)
  prove last < done
  prove was[piece + 1..turn] == was[range.first + 1..middle]
    and was[turn..last] == was[middle..range.last]
  prove every i in last + 1..done { now[i] == was[i] } by { prove range.steps[i] == 0 }
  prove now[last..done] == was[last..done]
  (ahead, behind) = (spelled(runs, was[piece + 1..turn]), spelled(runs, was[turn..last]))
  (left, right) = (spelled(runs, was[..piece + 1]), spelled(runs, now[last..]))
  spelled_in_thirds(runs, was, piece + 1, turn, last)
  prove identical(
    spelled(runs, was[..done]) + spelled(runs, now[done..]),
    left + ahead + behind + right,
  ) by {
    spelled_in_thirds(runs, was, 0, last, done)
    spelled_in_thirds(runs, now, last, done, now.size)
    spelled_in_thirds(runs, now, 0, last, now.size)
  }

  prove identical(
    spelled(runs, was[..piece]) + spelled(runs, now[piece..]),
    left + behind + ahead + right,
  ) by {
    prove was[..piece] + now[piece..]
      == was[..piece + 1] + was[turn..last] + was[piece + 1..turn] + now[last..]
  }

  prove sequence.offset_of(turn) == left.size + ahead.size
  prove sequence.offset_of(last) == left.size + ahead.size + behind.size
  prove identical(
    replayed(sequence.all_items(), replacements + [pair[0]]),
    if is_forward { left + ahead + behind + ahead + right } else { left + ahead + right },
  )

  prove identical(replacements + pair, replacements + [pair[0]] + [pair[1]])
}

// Rotating the range between a field and a gap moves the field there, and leaves a gap where it
// was.
proof fn rotation_moves_field<T: Owned + Copy + Equal>(
  now: Sequence<T>,
  was: Sequence<T>,
  range: Range,
  middle: Int,
  field: Field,
  gap: Int,
) {
  require was.can_take(field, gap) and was.layout.can_rotate(range, middle)

  spec extent = was.layout.entries[field].extent
  spec (first, last) = (range.first, range.last)

  require if extent.end < gap {
    first == extent.first - 1 and middle == extent.end and last == gap
  } else {
    first == gap - 1 and middle == extent.first and last == extent.end
  }

  require identical(now.store.runs, was.store.runs)
  require is_rotation(now.layout.pieces, now.layout.entries, was.layout, range, middle)

  claim now.layout.can_join(rotated_index(range, middle, extent.end))
  claim now.keeps_locked_fields(was) and now.has_moved(was, field, was.offset_of(gap))

  (runs, before, after) = (was.store.runs, was.layout.pieces, now.layout.pieces)
  prove every i in first..=last { range.steps[i] == i - first }
  rotation_leaves_gap(now.layout, was.layout, range, middle, field)

  // A locked field shows the run of neither end of the range.
  taken_along_is_between(was, field)
  prove was.layout.is_level(gap, gap - 1)
  level_runs_go_together(was.layout, gap, gap - 1)
  level_runs_go_together(was.layout, extent.end, extent.first - 1)
  prove not was.is_protected(first) and not was.is_protected(last)
  prove every other, entry in was.layout.entries {
    if entry.is_locked or other == field or was.encloses(field, other) { now.keeps(other, was) }
  } by {
    prove every i in entry.extent.first..entry.extent.end {
      before[i] != before[first] and range.steps[i] != last - first
    } by {
      if range.steps[i] == last - first {
        range_copy(was.layout, first, last, i - range.steps[i])
        prove before[i] == before[last]
      }

      if before[i] == before[first] { prove range.steps[i] == 0 }
    }

    rotated_whole(was.layout, range, middle, other)
  }

  rotation_permutes(was.layout, range, middle, before.size)
  spelled_permuted(runs, after, before)
  prove is_permutation(now.all_items(), was.all_items())

  // The range starts where it did, since the copies to its left keep their sizes.
  rotation_permutes(was.layout, range, middle, first)
  spelled_permuted(runs, after[..first], before[..first])
  copy_is_rotated(was.layout, range, middle, first)
  prove now.offset_of(first) == was.offset_of(first)
  prove now.offset_of(first + 1) == was.offset_of(first + 1)
  prove after[..last] == after[..first + 1] + before[middle..last] + before[first + 1..middle]
  prove before[..last] == before[..first + 1] + before[first + 1..middle] + before[middle..last]
  prove now.offset_of(last) == was.offset_of(last) by {
    prove is_permutation(after[..last], before[..last])
    spelled_permuted(runs, after[..last], before[..last])
  }

  prove if extent.end < gap {
    now.end_of(field) == was.offset_of(gap) >= was.end_of(field)
  } else {
    now.start_of(field) == was.offset_of(gap) <= was.start_of(field)
  }

  spelled_slice(runs, before, extent.first, extent.end)
  spelled_slice(
    runs,
    after,
    now.layout.entries[field].extent.first,
    now.layout.entries[field].extent.end,
  )
}

proof fn move_before_join<T: Owned + Copy + Equal>(
  now: Sequence<T>,
  turned: Sequence<T>,
  was: Sequence<T>,
  field: Field,
  to: Int,
) {
  require turned.has_moved(was, field, to) and turned.keeps_locked_fields(was)
  require now.keeps_the_rest(turned) and now.has_same_fields(turned)

  claim now.has_moved(was, field, to) and now.keeps_locked_fields(was)
}

proof fn move_after_cut<T: Owned + Copy + Equal>(
  now: Sequence<T>,
  ready: Sequence<T>,
  was: Sequence<T>,
  field: Field,
  to: Int,
  moved: [Size],
) {
  require now.has_moved(ready, field, to) and now.keeps_locked_fields(ready)
  require ready.keeps_everything(was) and ready.layout.has_moved_fields(was.layout, moved)
  require every j in 0..moved.size {
    every i in 0..j { moved[i] < moved[j] }
  }

  require ready.keeps_span(field, was)

  claim now.has_moved(was, field, to) and now.keeps_locked_fields(was) and now.keeps_links(was)
}
