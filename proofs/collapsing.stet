// Lemmas about removing all of a range but its first piece.

part of layout

// A field is either between the ends of one copy of a level range, or has each copy whole or not at
// all.
pub proof fn field_and_range(layout: Layout, range: Range, field: Field) {
  require layout.is_well_formed() and layout.has_range(range) and layout.entries.has(field)
  require layout.is_level(range.first, range.last)

  spec extent = layout.entries[field].extent
  spec steps = range.steps
  spec most = range.last - range.first

  claim if steps[extent.first] > 0 { extent.end <= extent.first - steps[extent.first] + most }
  claim if steps[extent.first] == 0 {
    steps[extent.end] == 0 and every i in extent.first..extent.end { i - steps[i] >= extent.first }
  }

  if steps[extent.first] > 0 {
    range_copy(layout, range.first, range.last, extent.first - steps[extent.first])
  } else if steps[extent.end] > 0 {
    range_copy(layout, range.first, range.last, extent.end - steps[extent.end])
  }
}

proof fn blanking_keeps_mirrors(layout: Layout, range: Range, unused: Run) {
  require layout.is_well_formed() and layout.has_range(range)
  require layout.is_level(range.first, range.last)

  spec steps = range.steps
  spec blanked = blanked_out(layout.pieces, steps, unused)

  claim every a, one in layout.entries {
    every b, other in layout.entries {
      if one.group == other.group
          and steps[one.extent.first] == 0
          and steps[other.extent.first] == 0 {
        blanked[one.extent.first..one.extent.end] == blanked[other.extent.first..other.extent.end]
      }
    }
  } by {
    distance = other.extent.first - one.extent.first
    prove every i in one.extent.first..one.extent.end { blanked[i + distance] == blanked[i] } by {
      mirrored_piece(layout, a, b, i - steps[i])
    }
  }
}

proof fn collapse_keeps_form(
  now: Layout,
  between: Layout,
  was: Layout,
  range: Range,
  unused: Run,
  moved: [Size],
) {
  spec steps = range.steps

  require was.is_well_formed() and was.has_range(range) and was.is_level(range.first, range.last)
  require not was.pieces.has(unused) and between.pieces == blanked_out(was.pieces, steps, unused)
  require every field, entry in between.entries { was.entries.get(field) == entry }
  require every field, entry in was.entries {
    between.entries.has(field) == (steps[entry.extent.first] == 0)
  }

  require now.is_substitution(between, unused, [], moved)
  require every field, entry in between.entries {
    now.entries.get(field) is some(it) and it.is_locked == entry.is_locked
  }

  claim now.is_well_formed() and now.is_collapse(was, range, moved)

  unfold now.is_substitution(between, unused, [], moved)
  prove every field, entry in between.entries { steps[entry.extent.end] == 0 } by {
    field_and_range(was, range, field)
  }

  prove every i, run in between.pieces { (run == unused) == (steps[i] > 0) }
  prove are_nested(between.entries, between.pieces.size)
  substitution_keeps_nesting(now, between, unused, [], moved)
  prove every i, step in steps {
    if step == 0 and owner(was.entries, i) is some(field) { owner(between.entries, i) == field }
  } by {
    if owner(was.entries, i) is some(field) {
      field_and_range(was, range, field)
      prove between.entries.has(field)
    }
  }

  prove every k in 0..now.pieces.size {
    every l in 0..now.pieces.size {
      if k != l and now.pieces[k] == now.pieces[l] { are_in_mirrors(now.entries, k, l) }
    }
  } by {
    i = origin(moved, k)
    j = origin(moved, l)
    prove steps[i] == 0 and steps[j] == 0
    prove i != j and was.pieces[i] == was.pieces[j]
    prove are_in_mirrors(was.entries, i, j)
  }
}

// The last run of a level range is shown only at the end of the range or of a copy.
pub proof fn last_run_stays_in_range(layout: Layout, range: Range) {
  require layout.is_well_formed() and layout.has_range(range)
  require layout.is_level(range.first, range.last)

  claim every i, run in layout.pieces {
    if run == layout.pieces[range.last] { range.steps[i] > 0 }
  } by {
    // Such a piece is in a mirror of the field around the range, which has the range's start too.
    if i != range.last and run == layout.pieces[range.last] {
      shared_run(layout, range.last, i)
      if owner(layout.entries, range.last) is some(a) and owner(layout.entries, i) is some(b) {
        mirrored_piece(layout, a, b, range.first)
      }
    }
  }
}
