// Lemmas about rotating a range, which takes a field from one end of it to the other.

part of layout

// Whether the field that a rotation carries is at the start of the range, and not at its end.
spec fn Layout.goes_forward(self, range: Range, middle: Int) -> Bool {
  opaque
  @has_field_at(range.first + 1, middle) and @can_join(range.last)
}

// The steps at which that field starts and ends, and the step of the gap that it goes to.
spec data Marks { from: Int, to: Int, gap: Int }

spec fn Layout.marks(self, range: Range, middle: Int) -> Marks {
  (turn, most) = (middle - range.first, range.last - range.first)
  if @goes_forward(range, middle) {
    Marks { from: 1, to: turn, gap: most }
  } else {
    Marks { from: turn, to: most, gap: 1 }
  }
}

// Each copy of the range has such a field and such a gap.
proof fn copy_can_rotate(layout: Layout, range: Range, middle: Int, start: Int) {
  require layout.is_well_formed() and layout.can_rotate(range, middle)
  require 0 <= start < layout.pieces.size and layout.pieces[start] == layout.pieces[range.first]

  spec marks = layout.marks(range, middle)

  claim layout.has_field_at(start + marks.from, start + marks.to)
    and not layout.has_edge_before(start + marks.gap)

  first = range.first
  prove layout.has_field_at(first + marks.from, first + marks.to)
    and not layout.has_edge_before(first + marks.gap)
  if start != first {
    shared_run(layout, first, start)
    if owner(layout.entries, first) is some(a) and owner(layout.entries, start) is some(b) {
      prove a != b and range.last < layout.entries[a].extent.end
      prove every field, entry in layout.entries {
        if entry.extent.first == first + marks.from and entry.extent.end == first + marks.to {
          layout.has_field_at(start + marks.from, start + marks.to)
        }
      } by {
        inner_copy(layout, a, b, field)
      }

      prove every field, entry in layout.entries {
        entry.extent.first != start + marks.gap and entry.extent.end != start + marks.gap
      } by {
        if layout.entries[b].extent.encloses(entry.extent) { inner_copy(layout, b, a, field) }
      }
    }
  }
}

// Whether an extent is that of a carried field, or is inside one.
spec fn is_carried(extent: Extent, steps: [Size], marks: Marks) -> Bool {
  steps.get(extent.first) is some(step)
    and marks.from <= step
    and step + extent.end - extent.first <= marks.to
    and steps.get(extent.end) == step + extent.end - extent.first
    and steps.get(extent.end - 1) == step + extent.end - extent.first - 1
}

// Whether an edge is clear of each carried field and each gap.
spec fn is_clear(edge: Int, steps: [Size], marks: Marks) -> Bool {
  steps.get(edge) is some(step) and not marks.from <= step <= marks.to and step != marks.gap
}

// Whether two pieces agree on the start of any copy that has both.
spec fn are_in_step(range: Range, i: Int, j: Int) -> Bool {
  most = range.last - range.first
  range.steps.get(i) is some(one)
    and range.steps.get(j) is some(other)
    and one <= most
    and other <= most
    and (one == 0 or not i - one <= j <= i - one + most or j - other == i - one)
    and (other == 0 or not j - other <= i <= j - other + most or j - other == i - one)
    and (one == 0
      or other == 0
      or j - other == i - one
      or i - one + most < j - other
      or j - other + most < i - one)
}

proof fn pieces_are_in_step(layout: Layout, range: Range, i: Int, j: Int) {
  require layout.has_range(range) and 0 <= i < layout.pieces.size and 0 <= j < layout.pieces.size

  claim are_in_step(range, i, j)
}

// A field is either carried, or has both edges clear.
proof fn field_in_rotation(layout: Layout, range: Range, middle: Int, field: Field) {
  require layout.is_well_formed() and layout.can_rotate(range, middle) and layout.entries.has(field)

  spec marks = layout.marks(range, middle)
  spec extent = layout.entries[field].extent
  spec steps = range.steps

  claim is_carried(extent, steps, marks)
    or (is_clear(extent.first, steps, marks) and is_clear(extent.end, steps, marks))

  if not is_clear(extent.first, steps, marks) {
    start = extent.first - steps[extent.first]
    copy_can_rotate(layout, range, middle, start)
  } else if not is_clear(extent.end, steps, marks) {
    start = extent.end - steps[extent.end]
    copy_can_rotate(layout, range, middle, start)
  }
}

// A rotation can be undone.
proof fn rotated_back(layout: Layout, range: Range, middle: Int, piece: Int) {
  require layout.has_range(range) and range.first + 1 < middle < range.last
  require 0 <= piece < layout.pieces.size

  spec (to, from) = (rotated_index(range, middle, piece), unrotated_index(range, middle, piece))

  claim 0 <= to < layout.pieces.size and unrotated_index(range, middle, to) == piece
  claim 0 <= from < layout.pieces.size and rotated_index(range, middle, from) == piece
  claim (to == 0) == (piece == 0)
    and (to == layout.pieces.size - 1) == (piece == layout.pieces.size - 1)
}

// An edge that's clear goes where the piece after it does, and so does a carried field's start.
proof fn rotated_edges(layout: Layout, range: Range, middle: Int, field: Field) {
  require layout.is_well_formed() and layout.can_rotate(range, middle) and layout.entries.has(field)

  spec marks = layout.marks(range, middle)
  spec extent = layout.entries[field].extent
  spec (first, end) =
    (rotated_index(range, middle, extent.first), rotated_index(range, middle, extent.end - 1) + 1)

  claim end
    == if is_carried(extent, range.steps, marks) {
      first + extent.end - extent.first
    } else {
      rotated_index(range, middle, extent.end)
    }

  claim 0 < first < end < layout.pieces.size

  field_in_rotation(layout, range, middle, field)
}

// Two pieces keep their order, unless just one of them is carried.
proof fn rotated_order(layout: Layout, range: Range, middle: Int, i: Int, j: Int) {
  require layout.can_rotate(range, middle)
    and 0 <= i < layout.pieces.size
    and 0 <= j < layout.pieces.size

  spec marks = layout.marks(range, middle)
  spec (a, b) = (rotated_index(range, middle, i), rotated_index(range, middle, j))

  claim if (marks.from <= range.steps[i] < marks.to) == (marks.from <= range.steps[j] < marks.to) {
    (i < j) == (a < b) and (j < i) == (b < a)
  }
}

// A clear edge ends up wholly to one side of a carried field.
proof fn clear_of_carried(layout: Layout, range: Range, middle: Int, extent: Extent, edge: Int) {
  spec marks = layout.marks(range, middle)
  spec first = rotated_index(range, middle, extent.first)

  require layout.can_rotate(range, middle) and extent.first < extent.end
  require is_carried(extent, range.steps, marks) and is_clear(edge, range.steps, marks)

  claim not first <= rotated_index(range, middle, edge) <= first + extent.end - extent.first
}

proof fn rotated_fields_nest(
  entries: Map<Field, Entry>,
  was: Layout,
  range: Range,
  middle: Int,
  a: Field,
  b: Field,
) {
  require was.is_well_formed() and was.can_rotate(range, middle)
  require is_rotation(rotated(was.pieces, range, middle), entries, was, range, middle)
  require was.entries.has(a) and was.entries.has(b) and a != b

  claim entries[a].extent.nests_with(entries[b].extent)

  marks = was.marks(range, middle)
  (one, other) = (was.entries[a].extent, was.entries[b].extent)
  prove one.nests_with(other)
  field_in_rotation(was, range, middle, a)
  field_in_rotation(was, range, middle, b)
  rotated_edges(was, range, middle, a)
  rotated_edges(was, range, middle, b)

  // Two fields keep their order unless just one is carried, and that lands clear of the other's
  // edges.
  if is_carried(one, range.steps, marks) == is_carried(other, range.steps, marks) {
    rotated_order(was, range, middle, one.first, other.end)
    rotated_order(was, range, middle, one.end, other.first)
  } else {
    (carried, rest) = if is_carried(one, range.steps, marks) { (one, other) } else { (other, one) }
    clear_of_carried(was, range, middle, carried, rest.first)
    clear_of_carried(was, range, middle, carried, rest.end)
  }
}

// A field has the same pieces afterward, but for carried ones if it isn't carried itself.
proof fn rotated_field_has(
  entries: Map<Field, Entry>,
  was: Layout,
  range: Range,
  middle: Int,
  field: Field,
  piece: Int,
) {
  require was.is_well_formed() and was.can_rotate(range, middle)
  require is_rotation(rotated(was.pieces, range, middle), entries, was, range, middle)
  require was.entries.has(field) and 0 <= piece < was.pieces.size

  spec marks = was.marks(range, middle)
  spec (before, after) = (was.entries[field].extent, entries[field].extent)

  claim if is_carried(before, range.steps, marks)
      or not marks.from <= range.steps[piece] < marks.to {
    (after.first <= rotated_index(range, middle, piece) < after.end)
      == (before.first <= piece < before.end)
  }

  field_in_rotation(was, range, middle, field)
  if is_carried(before, range.steps, marks) { pieces_are_in_step(was, range, before.first, piece) }
}

// Each piece stays directly inside the same field.
proof fn rotated_owner(
  entries: Map<Field, Entry>,
  was: Layout,
  range: Range,
  middle: Int,
  piece: Int,
  field: Field,
) {
  require was.is_well_formed() and was.can_rotate(range, middle)
  require is_rotation(rotated(was.pieces, range, middle), entries, was, range, middle)
  require are_nested(entries, was.pieces.size)
  require 0 <= piece < was.pieces.size and owner(was.entries, piece) == field

  spec moved = rotated_index(range, middle, piece)

  claim owner(entries, moved) == field

  marks = was.marks(range, middle)
  (steps, one) = (range.steps, was.entries[field].extent)
  field_in_rotation(was, range, middle, field)
  pieces_are_in_step(was, range, one.first, piece)
  prove is_carried(one, steps, marks) == (marks.from <= steps[piece] < marks.to) by {
    if marks.from <= steps[piece] < marks.to {
      start = piece - steps[piece]
      copy_can_rotate(was, range, middle, start)
    }
  }

  rotated_field_has(entries, was, range, middle, field, piece)
  prove entries[field].extent.first <= moved < entries[field].extent.end
  if owner(entries, moved) is some(inner) and inner != field {
    other = was.entries[inner].extent
    prove entries[field].extent.encloses(entries[inner].extent)
    field_in_rotation(was, range, middle, inner)
    prove is_carried(one, steps, marks) == is_carried(other, steps, marks) by {
      if is_carried(other, steps, marks) {
        rotated_field_has(entries, was, range, middle, inner, piece)
      } else if is_carried(one, steps, marks) {
        clear_of_carried(was, range, middle, one, other.first)
      }
    }

    rotated_field_has(entries, was, range, middle, inner, piece)
  }
}

proof fn rotation_keeps_form(
  pieces: [Run],
  entries: Map<Field, Entry>,
  was: Layout,
  range: Range,
  middle: Int,
) {
  require was.is_well_formed() and was.can_rotate(range, middle)
  require is_rotation(pieces, entries, was, range, middle)

  claim are_nested(entries, pieces.size) and only_mirrors_share(pieces, entries)

  prove every field, entry in entries {
    0 < entry.extent.first < entry.extent.end < pieces.size
  } by {
    rotated_edges(was, range, middle, field)
  }

  prove every a, one in entries {
    every b, other in entries { a == b or one.extent.nests_with(other.extent) }
  } by {
    if a != b { rotated_fields_nest(entries, was, range, middle, a, b) }
  }

  prove every k in 0..pieces.size {
    every l in 0..pieces.size {
      if k != l and pieces[k] == pieces[l] { are_in_mirrors(entries, k, l) }
    }
  } by {
    (i, j) = (unrotated_index(range, middle, k), unrotated_index(range, middle, l))
    rotated_back(was, range, middle, k)
    if owner(was.entries, i) is some(a) and owner(was.entries, j) is some(b) {
      rotated_owner(entries, was, range, middle, i, a)
      rotated_owner(entries, was, range, middle, j, b)
    }
  }
}

// A field that has neither end of any copy of the range shows the same runs afterward.
pub proof fn rotated_whole(layout: Layout, range: Range, middle: Int, field: Field) {
  require layout.is_well_formed() and layout.can_rotate(range, middle) and layout.entries.has(field)

  spec extent = layout.entries[field].extent
  spec first = rotated_index(range, middle, extent.first)
  spec end = rotated_index(range, middle, extent.end - 1) + 1
  spec now = rotated(layout.pieces, range, middle)

  require every i in extent.first..extent.end {
    layout.pieces[i] != layout.pieces[range.first] and range.steps[i] != range.last - range.first
  }

  claim 0 <= first <= end <= now.size and now[first..end] == layout.pieces_of(extent)

  steps = range.steps
  rotated_edges(layout, range, middle, field)
  field_in_rotation(layout, range, middle, field)
  prove every i in extent.first..extent.end {
    steps[i] == if steps[extent.first] == 0 { 0 } else { steps[extent.first] + i - extent.first }
  } by {
    pieces_are_in_step(layout, range, extent.first, i)
  }
}

// A field that has a mirror has each copy of the range whole, or is between the ends of one.
proof fn mirror_in_rotation(layout: Layout, range: Range, a: Field, b: Field, piece: Int) {
  require layout.is_well_formed() and layout.has_range(range)
  require layout.entries.has(a) and layout.entries.has(b) and a != b
  require layout.entries[a].group == layout.entries[b].group

  spec extent = layout.entries[a].extent
  spec start = piece - range.steps[piece]
  spec last = start + range.last - range.first

  require extent.first <= piece < extent.end and range.steps[piece] > 0

  claim if layout.pieces_of(extent).has(layout.pieces[range.first]) {
    extent.first <= start and last < extent.end
  } else {
    piece != last
  }

  range_copy(layout, range.first, range.last, start)
}

proof fn rotated_mirrors(was: Layout, range: Range, middle: Int, a: Field, b: Field) {
  require was.is_well_formed() and was.can_rotate(range, middle)
  require was.entries.has(a) and was.entries.has(b) and a != b
  require was.entries[a].group == was.entries[b].group

  spec (one, other) = (was.entries[a].extent, was.entries[b].extent)
  spec now = rotated(was.pieces, range, middle)
  spec (one_first, one_end) =
    (rotated_index(range, middle, one.first), rotated_index(range, middle, one.end - 1) + 1)
  spec (other_first, other_end) =
    (rotated_index(range, middle, other.first), rotated_index(range, middle, other.end - 1) + 1)

  claim 0 <= one_first <= one_end <= now.size
    and 0 <= other_first <= other_end <= now.size
    and now[one_first..one_end] == now[other_first..other_end]

  (steps, distance) = (range.steps, other.first - one.first)
  prove was.pieces_of(one) == was.pieces_of(other)
  if was.pieces_of(one).has(was.pieces[range.first]) {
    prove every i in one.first..one.end {
      steps[i] == 0
        or (one.first <= i - steps[i] and i - steps[i] + range.last - range.first < one.end)
    } by {
      if steps[i] > 0 { mirror_in_rotation(was, range, a, b, i) }
    }

    prove every i in one.first..one.end { steps[i + distance] == steps[i] } by {
      mirrored_piece(was, a, b, i - steps[i])
      if steps[i + distance] > 0 { mirror_in_rotation(was, range, b, a, i + distance) }
    }
  } else {
    prove every i in one.first..one.end { steps[i] != range.last - range.first } by {
      if steps[i] > 0 { mirror_in_rotation(was, range, a, b, i) }
    }

    prove every i in other.first..other.end { steps[i] != range.last - range.first } by {
      if steps[i] > 0 { mirror_in_rotation(was, range, b, a, i) }
    }

    rotated_whole(was, range, middle, a)
  }
}

proof fn rotation_keeps_mirrors(
  pieces: [Run],
  entries: Map<Field, Entry>,
  was: Layout,
  range: Range,
  middle: Int,
) {
  require was.is_well_formed() and was.can_rotate(range, middle)
  require is_rotation(pieces, entries, was, range, middle)

  claim mirrors_agree(pieces, entries)

  prove every field, entry in entries { entry.extent.first <= entry.extent.end <= pieces.size } by {
    rotated_edges(was, range, middle, field)
  }

  prove every a, one in entries {
    every b, other in entries {
      if one.group == other.group {
        pieces[one.extent.first..one.extent.end] == pieces[other.extent.first..other.extent.end]
      }
    }
  } by {
    if a != b { rotated_mirrors(was, range, middle, a, b) }
  }
}

// In each copy of the range, the pieces before the middle trade places with the rest.
pub proof fn copy_is_rotated(layout: Layout, range: Range, middle: Int, start: Int) {
  require layout.has_range(range) and range.first + 1 < middle < range.last
  require 0 <= start < layout.pieces.size and layout.pieces[start] == layout.pieces[range.first]

  spec (was, now) = (layout.pieces, rotated(layout.pieces, range, middle))
  spec (turn, last) = (start + middle - range.first, start + range.last - range.first)

  claim last < was.size and is_outside(range, last + 1)
  claim now[start] == was[start] and now[last] == was[last]
  claim now[start + 1..last] == was[turn..last] + was[start + 1..turn]
}

// A rotation only reorders the pieces ahead of any that's outside the copies.
pub proof fn rotation_permutes(layout: Layout, range: Range, middle: Int, end: Int) {
  require layout.has_range(range) and range.first + 1 < middle < range.last
  require 0 <= end <= layout.pieces.size and is_outside(range, end)
  decreases end

  spec (was, now) = (layout.pieces, rotated(layout.pieces, range, middle))

  claim is_permutation(now[..end], was[..end])

  if end > 0 {
    start = end - 1 - range.steps[end - 1]
    rotation_permutes(layout, range, middle, start)
    prove is_permutation(now[start..end], was[start..end]) by {
      if start < end - 1 {
        turn = start + middle - range.first
        prove now[start..end]
          == [was[start]] + was[turn..end - 1] + was[start + 1..turn] + [was[end - 1]]
      }
    }
  }
}

// The pieces that were on the two sides of the carried field have no edge between them afterward.
pub proof fn rotation_leaves_gap(
  now: Layout,
  was: Layout,
  range: Range,
  middle: Int,
  field: Field,
) {
  require was.is_well_formed() and was.can_rotate(range, middle) and was.entries.has(field)
  require is_rotation(now.pieces, now.entries, was, range, middle)

  spec extent = was.entries[field].extent

  require (extent.first == range.first + 1 and extent.end == middle and was.can_join(range.last))
    or (extent.first == middle and extent.end == range.last and was.can_join(range.first + 1))

  claim now.can_join(rotated_index(range, middle, extent.end))

  marks = was.marks(range, middle)
  prove extent.first == range.first + marks.from and extent.end == range.first + marks.to
  gap = rotated_index(range, middle, extent.end)
  prove every other, entry in now.entries {
    entry.extent.first != gap and entry.extent.end != gap
  } by {
    field_in_rotation(was, range, middle, other)
  }
}
