// Changes to a range of pieces, which are made in each copy of that range at once.

part of layout

// The pieces from `first` up to and including `last`. They have a copy wherever else the first
// one's run is shown. `steps` has how far each piece is into the range or a copy, or 0 if it's in
// none.
pub data Range { first: Size, last: Size, steps: List<Size> }

pub fn Layout.range(self, first: Size, last: Size) -> Range {
  proved require @is_well_formed() and @can_be_range(first, last)

  claim result.first == first and result.last == last and @has_range(result)

  proof copies_are_apart(self, first, last)
  var steps = List<Size>.filled(@pieces.size, 0)
  for start, run in @pieces {
    if run != @pieces[first] { continue }
    for step in 0..last - first + 1 { steps[start + step] = step }
  }

  Range { first, last, steps }
}

// Lists the fields that lie between the ends of a range or of a copy, from left to right.
pub fn Layout.fields_in(self, range: Range) -> List<Field> {
  proved require @is_well_formed() and @has_range(range)

  claim every field: Field {
    result.has(field) == (@entries.has(field) and range.steps[@entries[field].extent.first] > 0)
  }

  @fields_where(entry => range.steps[entry.extent.first] > 0)
}

// Leaves only the first piece of a range and of each copy, and removes the fields that were in the
// others. Returns the new index of each old piece.
pub fn Layout.collapse(edit self, range: Range, unused: Run) -> List<Size> {
  proved require @is_well_formed() and @has_range(range) and @is_level(range.first, range.last)
  proved require not @pieces.has(unused)

  spec blanked = blanked_out(old @pieces, range.steps, unused)

  claim @is_well_formed() and @is_collapse(old self, range, result)
  claim @pieces == substituted(blanked, unused, [])
  claim every i, moved in result { moved == substituted(blanked[..i], unused, []).size }
  claim every field, entry in @entries {
    was = (old @entries)[field].extent
    @pieces_of(entry.extent) == substituted(blanked[was.first..was.end], unused, [])
  }

  proof blanking_keeps_mirrors(self, range, unused)
  @remove_fields(entry => range.steps[entry.extent.first] > 0)

  // The runs themselves can't be substituted, since mirrors that stay may show them too.
  for piece, edit run in @pieces {
    if range.steps[piece] > 0 { run = unused }
  }

  prove @pieces == blanked
  spec between = self
  moved = @substitute(unused, [])
  proof collapse_keeps_form(self, between, old self, range, unused, moved)
  moved
}

// Whether the way from one piece to another enters or leaves a field that has mirrors. Each field
// inside such a field has mirrors too, and a piece is in one just if its run is shown again.
pub fn Layout.crosses_a_mirror(self, from: Size, to: Size) -> Bool {
  proved require @is_well_formed() and from < @pieces.size and to < @pieces.size

  claim result == not @share_mirrors(from, to)

  proof crossing_is_seen_in_runs(self, from, to)
  @entries.any((_, entry) => entry.extent.has(from) != entry.extent.has(to))
    and (@is_shown_again(from) or @is_shown_again(to))
}

fn Layout.is_shown_again(self, piece: Size) -> Bool {
  claim piece < @pieces.size and result == @has_mirror_piece(piece)

  @pieces[..piece].has(@pieces[piece]) or @pieces[piece + 1..].has(@pieces[piece])
}

// Rotates the pieces between the ends of a range and of each copy, so that `middle` comes first
// among them. Each edge goes with the piece on its inner side. Returns the new index of each piece.
pub fn Layout.rotate(edit self, range: Range, middle: Size) -> List<Size> {
  proved require @is_well_formed() and @can_rotate(range, middle)

  claim @is_well_formed() and is_rotation(@pieces, @entries, old self, range, middle)
  claim result.size == old @pieces.size
  claim every piece, moved in result { moved == rotated_index(range, middle, piece) }

  Range { first, last, steps } = range
  (ahead, behind) = (middle - first - 1, last - middle)
  moved = List<Size>.filled_by(steps.size, piece => piece + shift(steps[piece], ahead, behind))
  @pieces = List.filled_by(steps.size, piece => @pieces[piece + shift(steps[piece], behind, ahead)])
  for _, edit entry in @entries {
    entry.extent = Extent { first: moved[entry.extent.first], end: moved[entry.extent.end - 1] + 1 }
  }

  prove @pieces == rotated(old @pieces, range, middle)
  proof rotation_keeps_mirrors(@pieces, @entries, old self, range, middle)
  proof rotation_keeps_form(@pieces, @entries, old self, range, middle)
  moved
}

// How far a piece moves when so many at the start of its range trade places with so many after
// them.
fn shift(step: Size, ahead: Int, behind: Int) -> Int {
  if 0 < step <= ahead { behind } else if ahead < step <= ahead + behind { -ahead } else { 0 }
}

// The claims above are written in these terms.

// Whether two pieces are in the same fields.
pub spec fn Layout.is_level(self, a: Int, b: Int) -> Bool {
  every _, entry in @entries {
    (entry.extent.first <= a < entry.extent.end) == (entry.extent.first <= b < entry.extent.end)
  }
}

// Whether two pieces are in the same fields, of those that have mirrors.
pub spec fn Layout.share_mirrors(self, a: Int, b: Int) -> Bool {
  every field, entry in @entries {
    every mirror, other in @entries {
      if field != mirror and entry.group == other.group {
        (entry.extent.first <= a < entry.extent.end) == (entry.extent.first <= b < entry.extent.end)
      }
    }
  }
}

pub spec fn Layout.can_be_range(self, first: Int, last: Int) -> Bool {
  0 <= first < last < @pieces.size and @share_mirrors(first, last)
}

pub spec fn Layout.has_range(self, range: Range) -> Bool {
  @can_be_range(range.first, range.last)
    and are_steps(
      range.steps,
      @pieces,
      @pieces[range.first],
      range.last - range.first,
      @pieces.size,
    )
}

// Whether the steps count up to `most` from each piece before `done` that shows a run.
pub spec fn are_steps(steps: [Size], pieces: [Run], run: Run, most: Int, done: Int) -> Bool {
  steps.size == pieces.size
    and (every i, step in steps {
      step <= most and (step == 0 or (0 <= i - step < done and pieces[i - step] == run))
    })
    and every start, shown in pieces {
      if start < done and shown == run {
        start + most < steps.size and every i in start..=start + most { steps[i] == i - start }
      }
    }
}

// Whether an index is past the end, or of a piece that's in no copy of a range unless it starts
// one.
pub spec fn is_outside(range: Range, piece: Int) -> Bool {
  piece == range.steps.size or range.steps.get(piece) == 0
}

pub spec fn blanked_out(pieces: [Run], steps: [Size], unused: Run) -> [Run] {
  opaque

  claim result.size == pieces.size
  claim every i, run in result {
    run == if steps.get(i) == 0 { pieces[i] } else { unused }
  }

  range_list(0, pieces.size).map(i => if steps.get(i) == 0 { pieces[i] } else { unused })
}

// Whether just the pieces and fields in a range and its copies are gone, apart from each first
// piece.
pub spec fn Layout.is_collapse(self, earlier: Layout, range: Range, moved: [Size]) -> Bool {
  steps = range.steps
  steps.size == earlier.pieces.size
    and moved.size == steps.size + 1
    and moved[0] == 0
    and moved[steps.size] == @pieces.size
    and (every j in 0..moved.size {
      every i in 0..=j { moved[i] <= moved[j] }
    })
    and (every i, step in steps {
      moved[i + 1] == moved[i] + (if step == 0 { 1 } else { 0 })
        and (step > 0 or @pieces.get(moved[i]) == earlier.pieces[i])
    })
    and (every field, _ in @entries { earlier.entries.has(field) })
    and every field, was in earlier.entries {
      @entries.has(field) == (steps.get(was.extent.first) == 0)
        and if @entries.get(field) is some(entry) {
          entry.group == was.group
            and entry.is_locked == was.is_locked
            and entry.extent.first == moved[was.extent.first]
            and entry.extent.end == moved[was.extent.end]
            and steps.get(was.extent.end) == 0
        }
    }
}

// Whether another piece shows the same run as this one.
spec fn Layout.has_mirror_piece(self, piece: Int) -> Bool {
  any other, run in @pieces { other != piece and @pieces.get(piece) == run }
}

pub spec fn Layout.has_field_at(self, first: Int, end: Int) -> Bool {
  any _, entry in @entries { entry.extent.first == first and entry.extent.end == end }
}

// Whether rotating a range takes a field from one end of it to a gap at the other.
pub spec fn Layout.can_rotate(self, range: Range, middle: Int) -> Bool {
  @has_range(range) and @has_field_and_gap(range.first, middle, range.last)
}

pub spec fn Layout.has_field_and_gap(self, first: Int, middle: Int, last: Int) -> Bool {
  first + 1 < middle < last
    and ((@has_field_at(first + 1, middle) and @can_join(last))
      or (@has_field_at(middle, last) and @can_join(first + 1)))
}

pub spec fn shift_of(step: Int, ahead: Int, behind: Int) -> Int {
  if 0 < step <= ahead { behind } else if ahead < step <= ahead + behind { -ahead } else { 0 }
}

// Where a piece goes in a rotation.
pub spec fn rotated_index(range: Range, middle: Int, piece: Int) -> Int {
  piece + shift_of(range.steps.get(piece) else 0, middle - range.first - 1, range.last - middle)
}

// Where a piece came from.
pub spec fn unrotated_index(range: Range, middle: Int, piece: Int) -> Int {
  piece + shift_of(range.steps.get(piece) else 0, range.last - middle, middle - range.first - 1)
}

pub spec fn rotated(pieces: [Run], range: Range, middle: Int) -> [Run] {
  opaque

  claim result.size == pieces.size
  claim every i, run in result {
    run == (pieces.get(unrotated_index(range, middle, i)) else 0)
  }

  range_list(0, pieces.size).map(i => pieces.get(unrotated_index(range, middle, i)) else 0)
}

// Whether some pieces are rotated, and the same fields have gone along with them.
pub spec fn is_rotation(
  pieces: [Run],
  entries: Map<Field, Entry>,
  was: Layout,
  range: Range,
  middle: Int,
) -> Bool {
  pieces == rotated(was.pieces, range, middle)
    and (every field: Field { entries.has(field) == was.entries.has(field) })
    and every field, entry in was.entries {
      entries[field].group == entry.group
        and entries[field].is_locked == entry.is_locked
        and entries[field].extent.first == rotated_index(range, middle, entry.extent.first)
        and entries[field].extent.end == rotated_index(range, middle, entry.extent.end - 1) + 1
    }
}
