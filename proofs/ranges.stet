// Lemmas about a range of pieces and its copies.

part of layout

// If a range has a copy, both are directly inside two linked fields.
pub proof fn range_copy(layout: Layout, first: Int, last: Int, start: Int) {
  require layout.is_well_formed() and layout.can_be_range(first, last)
  require 0 <= start < layout.pieces.size and layout.pieces[start] == layout.pieces[first]

  spec end = start + last - first

  claim layout.can_be_range(start, end)
  claim start == first or end < first or last < start
  claim start == first or (layout.is_level(first, last) and layout.is_level(start, end))
  claim layout.pieces[start..end + 1] == layout.pieces[first..last + 1]

  if start != first {
    shared_run(layout, first, start)
    if owner(layout.entries, first) is some(a) and owner(layout.entries, start) is some(b) {
      (from, to) = (layout.entries[a].extent, layout.entries[b].extent)
      mirrored_piece_is_level(layout, first, last, start)
      prove every field, entry in layout.entries {
        entry.extent.has(start) == entry.extent.has(end)
      } by {
        if to.encloses(entry.extent) { inner_copy(layout, b, a, field) }
      }
    }
  }
}

proof fn copies_are_apart(layout: Layout, first: Int, last: Int) {
  require layout.is_well_formed() and layout.can_be_range(first, last)

  spec pieces = layout.pieces

  claim every j, run in pieces {
    if run == pieces[first] { j + last - first < pieces.size }
  } by {
    range_copy(layout, first, last, j)
  }

  claim every j, run in pieces {
    every i in 0..j {
      if run == pieces[first] and pieces[i] == run { i + last - first < j }
    }
  } by {
    range_copy(layout, first, last, i)
  }
}

// A field that shows the run of one piece shows that of any other that's in the same fields.
pub proof fn level_runs_go_together(layout: Layout, a: Int, b: Int) {
  require layout.is_well_formed() and layout.is_level(a, b)
  require 0 <= a < layout.pieces.size and 0 <= b < layout.pieces.size

  claim every _, entry in layout.entries {
    if layout.pieces_of(entry.extent).has(layout.pieces[a]) {
      layout.pieces_of(entry.extent).has(layout.pieces[b])
    }
  }
}

// Wherever the run before a field is shown, a copy of the field comes next.
pub proof fn counterpart_after(layout: Layout, field: Field, piece: Int) {
  require layout.is_well_formed() and layout.entries.has(field) and 0 <= piece < layout.pieces.size

  spec before = layout.entries[field].extent.first - 1

  require layout.pieces[piece] == layout.pieces[before]

  claim owner(layout.entries, piece + 1) is some(other)
    and layout.is_copy(field, other, piece - before)

  if piece != before { shared_run(layout, before, piece) }
}

// Two pieces differ in a field that has mirrors just if they aren't level, and one is mirrored.
proof fn crossing_is_seen_in_runs(layout: Layout, a: Int, b: Int) {
  require layout.is_well_formed() and 0 <= a < layout.pieces.size and 0 <= b < layout.pieces.size

  claim layout.share_mirrors(a, b)
    == (layout.is_level(a, b) or not (layout.has_mirror_piece(a) or layout.has_mirror_piece(b)))

  if layout.share_mirrors(a, b) {
    prove every i, run in layout.pieces {
      if i != a and run == layout.pieces[a] { layout.is_level(a, b) }
    } by {
      mirrored_piece_is_level(layout, a, b, i)
    }
  }
}

// Each field inside one that has mirrors has mirrors too.
proof fn mirrored_piece_is_level(layout: Layout, piece: Int, other: Int, mirror: Int) {
  require layout.is_well_formed() and layout.share_mirrors(piece, other)
  require 0 <= piece < layout.pieces.size and 0 <= mirror < layout.pieces.size
  require mirror != piece and layout.pieces[mirror] == layout.pieces[piece]

  claim layout.is_level(piece, other)

  if owner(layout.entries, piece) is some(a) and owner(layout.entries, mirror) is some(b) {
    from = layout.entries[a].extent
    prove every field, entry in layout.entries {
      (entry.extent.first <= piece < entry.extent.end)
        == (entry.extent.first <= other < entry.extent.end)
    } by {
      if from.encloses(entry.extent) { inner_copy(layout, a, b, field) }
    }
  }
}
