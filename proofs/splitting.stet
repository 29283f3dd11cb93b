// Lemmas about moving a field and its counterparts to a group of their own.

part of layout

spec fn depth_of(entries: Map<Field, Entry>, piece: Int) -> Int {
  entries.values().count(entry => entry.extent.first <= piece < entry.extent.end)
}

spec fn Layout.is_own_run(self, field: Field, run: Run) -> Bool {
  require @entries.has(field)

  extent = @entries[field].extent
  any i in extent.first..extent.end { owner(@entries, i) == field and @pieces[i] == run }
}

// A field's own pieces are those that are no deeper than its first.
proof fn own_depth(layout: Layout, field: Field, piece: Int) {
  require are_nested(layout.entries, layout.pieces.size) and layout.entries.has(field)

  spec extent = layout.entries[field].extent

  require extent.first <= piece < extent.end

  claim (depth_of(layout.entries, piece) == depth_of(layout.entries, extent.first))
    == (owner(layout.entries, piece) == field)
}

// A field's counterparts are linked to it, and come before the same run too.
pub proof fn counterpart_is_copy(layout: Layout, a: Field, b: Field) {
  require layout.is_well_formed() and layout.are_counterparts(a, b)

  spec from = layout.entries[a].extent
  spec to = layout.entries[b].extent

  claim layout.is_copy(a, b, to.first - from.first)
    and layout.pieces[from.end] == layout.pieces[to.end]

  if a != b {
    shared_run(layout, from.first - 1, to.first - 1)
    if owner(layout.entries, from.first - 1) is some(x)
        and owner(layout.entries, to.first - 1) is some(y) {
      inner_copy(layout, x, y, a)
    }
  }
}

pub proof fn counterparts_are_linked(layout: Layout, field: Field) {
  require layout.is_well_formed() and layout.entries.has(field)

  claim every other, entry in layout.entries {
    if layout.are_counterparts(field, other) { entry.group == layout.entries[field].group }
  } by {
    counterpart_is_copy(layout, field, other)
  }
}

// Whether a piece is directly inside a field or one of its counterparts.
pub spec fn Layout.is_in_counterpart(self, field: Field, piece: Int) -> Bool {
  owner(@entries, piece) is some(other) and @are_counterparts(field, other)
}

pub spec fn is_split(pieces: [Run], entries: Map<Field, Entry>, was: Layout, field: Field) -> Bool {
  are_groups_split(entries, was, field) and are_runs_split(pieces, was, field)
}

// Whether a field and its counterparts have lost their links to all other fields, and no other link
// has changed.
pub spec fn are_groups_split(entries: Map<Field, Entry>, was: Layout, field: Field) -> Bool {
  opaque
  (every other: Field { entries.has(other) == was.entries.has(other) })
    and every a, one in was.entries {
      entries[a].extent == one.extent and every b, other in was.entries {
        (entries[a].group == entries[b].group)
          == (one.group == other.group
            and was.are_counterparts(field, a) == was.are_counterparts(field, b))
      }
    }
}

// The same, for the runs that their own pieces share.
pub spec fn are_runs_split(pieces: [Run], was: Layout, field: Field) -> Bool {
  opaque
  pieces.size == was.pieces.size and every i in 0..pieces.size {
    every j in 0..pieces.size {
      (pieces[i] == pieces[j])
        == (was.pieces[i] == was.pieces[j]
          and was.is_in_counterpart(field, i) == was.is_in_counterpart(field, j))
    }
  }
}

proof fn whole_group_is_split(layout: Layout, field: Field) {
  require layout.is_well_formed() and layout.is_unlinked(field)

  claim is_split(layout.pieces, layout.entries, layout, field)
}

// A piece is directly inside a counterpart if it's anywhere in one, and shows one of the field's
// own runs.
proof fn own_pieces(layout: Layout, field: Field, piece: Int) {
  require layout.is_well_formed() and layout.entries.has(field) and 0 <= piece < layout.pieces.size

  spec extent = layout.entries[field].extent

  claim if layout.is_in_counterpart(field, piece) { layout.is_own_run(field, layout.pieces[piece]) }
  claim every other, entry in layout.entries {
    every i in extent.first..extent.end {
      if layout.are_counterparts(field, other)
          and entry.extent.has(piece)
          and owner(layout.entries, i) == field
          and layout.pieces[i] == layout.pieces[piece] {
        layout.is_in_counterpart(field, piece)
      }
    }
  } by {
    counterpart_is_copy(layout, field, other)
  }

  if owner(layout.entries, piece) is some(other) and layout.are_counterparts(field, other) {
    mirrored_owner(layout, other, field, piece)
  }
}

// Fields that are still linked after a split still show the same runs.
proof fn split_keeps_mirrors(pieces: [Run], entries: Map<Field, Entry>, was: Layout, field: Field) {
  require was.is_well_formed() and is_split(pieces, entries, was, field)

  claim mirrors_agree(pieces, entries)

  prove every a, one in entries {
    every b, other in entries {
      if one.group == other.group {
        pieces[one.extent.first..one.extent.end] == pieces[other.extent.first..other.extent.end]
      }
    }
  } by {
    mirrored_piece(was, a, b, one.extent.first)
    prove every i in one.extent.first..one.extent.end {
      pieces[i + other.extent.first - one.extent.first] == pieces[i]
    } by {
      mirrored_owner(was, a, b, i)
      if owner(was.entries, i) is some(inner) and inner != a {
        mirrored_piece(was, a, b, was.entries[inner].extent.first - 1)
      }
    }
  }
}

proof fn split_keeps_form(now: Layout, was: Layout, field: Field) {
  require was.is_well_formed() and is_split(now.pieces, now.entries, was, field)

  claim now.is_well_formed()

  same_extents_same_owners(now, was)
}
