// Lemmas about what mirrors have in common, in a layout that's well formed.

part of layout

// Linked fields show the same run at the same distance from their starts.
pub proof fn mirrored_piece(layout: Layout, a: Field, b: Field, piece: Int) {
  require layout.entries.has(a) and layout.entries.has(b)
  require layout.entries[a].group == layout.entries[b].group

  spec from = layout.entries[a].extent
  spec to = layout.entries[b].extent

  require from.first <= piece < from.end

  claim to.end - to.first == from.end - from.first
  claim layout.pieces[piece + to.first - from.first] == layout.pieces[piece]
}

// Pieces that show one run are equally far into two linked fields.
pub proof fn shared_run(layout: Layout, i: Int, j: Int) {
  require layout.is_well_formed()
  require 0 <= i < layout.pieces.size and 0 <= j < layout.pieces.size
  require i != j and layout.pieces[i] == layout.pieces[j]

  claim owner(layout.entries, i) is some(a)
    and owner(layout.entries, j) is some(b)
    and layout.is_copy(a, b, j - i)

  // The piece of b that's as far in as i shows this run too. If that weren't j, its owner would be
  // a mirror of b that's inside b, and mirrors are all the same size.
  if owner(layout.entries, i) is some(a) and owner(layout.entries, j) is some(b) {
    mirrored_piece(layout, a, b, i)
    k = i + layout.entries[b].extent.first - layout.entries[a].extent.first
    prove k == j or are_in_mirrors(layout.entries, k, j)
  }
}

// The pieces that show one run are exactly those that an edit should reach.
pub proof fn runs_are_shared_by_mirrors(layout: Layout, edited: Int) {
  require layout.is_well_formed() and 0 <= edited < layout.pieces.size

  claim every piece, run in layout.pieces {
    (run == layout.pieces[edited]) == layout.reaches(edited, piece)
  }
}

// A field's first run is shown only at the start of a field in its group.
pub proof fn shared_first_run(layout: Layout, field: Field, piece: Int) {
  require layout.is_well_formed() and layout.entries.has(field) and 0 <= piece < layout.pieces.size

  spec first = layout.entries[field].extent.first

  require layout.pieces[piece] == layout.pieces[first]

  claim owner(layout.entries, piece) is some(other) and layout.is_copy(field, other, piece - first)
}

// Each field that's inside another has a copy inside each of that one's mirrors.
pub proof fn inner_copy(layout: Layout, a: Field, b: Field, inner: Field) {
  require layout.is_well_formed()
  require layout.entries.has(a) and layout.entries.has(b) and layout.entries.has(inner)
  require layout.entries[a].group == layout.entries[b].group
  require layout.entries[a].extent.encloses(layout.entries[inner].extent)

  spec first = layout.entries[inner].extent.first
  spec distance = layout.entries[b].extent.first - layout.entries[a].extent.first

  claim owner(layout.entries, first + distance) is some(other)
    and layout.is_copy(inner, other, distance)

  shared_first_run(layout, inner, first + distance)
}

// The piece that's as far into a mirror shows the same run, and is in a copy of the same field.
pub proof fn mirrored_owner(layout: Layout, a: Field, b: Field, piece: Int) {
  require layout.is_well_formed() and layout.entries.has(a) and layout.entries.has(b)
  require layout.entries[a].group == layout.entries[b].group

  spec from = layout.entries[a].extent
  spec distance = layout.entries[b].extent.first - from.first

  require from.first <= piece < from.end

  claim layout.is_copy(a, b, distance) and layout.pieces[piece + distance] == layout.pieces[piece]
  claim owner(layout.entries, piece) is some(inner)
    and owner(layout.entries, piece + distance) is some(other)
    and layout.is_copy(inner, other, distance)
    and ((inner == a and other == b) or from.encloses(layout.entries[inner].extent))
}

// Owners depend only on the fields' extents.
pub proof fn same_extents_same_owners(now: Layout, was: Layout) {
  require are_nested(was.entries, was.pieces.size) and now.has_same_extents(was)

  claim are_nested(now.entries, now.pieces.size)
  claim every piece in 0..was.pieces.size { owner(now.entries, piece) == owner(was.entries, piece) }
}

// A layout stays well formed if no field moves or changes its group, and no more runs are shared.
pub proof fn renaming_keeps_form(now: Layout, was: Layout) {
  require was.is_well_formed() and now.has_same_extents(was)
  require every field, entry in was.entries { now.entries[field].group == entry.group }
  require every i in 0..was.pieces.size {
    every j in 0..was.pieces.size {
      now.pieces[i] != now.pieces[j] or was.pieces[i] == was.pieces[j]
    }
  }

  claim now.is_well_formed()

  same_extents_same_owners(now, was)
}
