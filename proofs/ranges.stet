// Lemmas about a range of pieces and its copies.

part of layout

// If a range has a copy, both are directly inside two linked fields.
pub proof fn range_copy(layout: Layout, first: Int, last: Int, start: Int) {
  require layout.is_well_formed() and layout.can_be_range(first, last)
  require 0 <= start < layout.pieces.size and layout.pieces[start] == layout.pieces[first]

  spec end = start + last - first

  claim layout.can_be_range(start, end)
  claim start == first or end < first or last < start
  claim start == first or (layout.is_level(first, last) and layout.is_level(start, end))
  claim layout.pieces[start..end + 1] == layout.pieces[first..last + 1]

  if start != first {
    shared_run(layout, first, start)
    if owner(layout.entries, first) is some(a) and owner(layout.entries, start) is some(b) {
      (from, to) = (layout.entries[a].extent, layout.entries[b].extent)
      prove a != b and last < from.end and from.nests_with(to)
      prove every field, entry in layout.entries {
        entry.extent.has(first) == entry.extent.has(last)
      } by {
        prove field == a or entry.extent.nests_with(from)
        if from.encloses(entry.extent) { inner_copy(layout, a, b, field) }
      }

      prove every field, entry in layout.entries {
        entry.extent.has(start) == entry.extent.has(end)
      } by {
        prove field == b or entry.extent.nests_with(to)
        if to.encloses(entry.extent) { inner_copy(layout, b, a, field) }
      }

      prove every i in first..=last { layout.pieces[i + start - first] == layout.pieces[i] } by {
        mirrored_piece(layout, a, b, i)
      }
    }
  }
}

proof fn copies_are_apart(layout: Layout, first: Int, last: Int) {
  require layout.is_well_formed() and layout.can_be_range(first, last)

  spec pieces = layout.pieces

  claim every j, run in pieces {
    if run == pieces[first] { j + last - first < pieces.size }
  } by {
    range_copy(layout, first, last, j)
  }

  claim every j, run in pieces {
    every i in 0..j {
      if run == pieces[first] and pieces[i] == run { i + last - first < j }
    }
  } by {
    range_copy(layout, first, last, i)
    range_copy(layout, i, i + last - first, j)
  }
}

// A field that shows the run of one piece shows that of any other that's in the same fields.
pub proof fn level_runs_go_together(layout: Layout, a: Int, b: Int) {
  require layout.is_well_formed() and layout.is_level(a, b)
  require 0 <= a < layout.pieces.size and 0 <= b < layout.pieces.size

  claim every _, entry in layout.entries {
    if layout.pieces_of(entry.extent).has(layout.pieces[a]) {
      layout.pieces_of(entry.extent).has(layout.pieces[b])
    }
  }

  prove every field, entry in layout.entries {
    every i in entry.extent.first..entry.extent.end {
      if layout.pieces[i] == layout.pieces[a] {
        entry.extent.has(i + b - a) and layout.pieces[i + b - a] == layout.pieces[b]
      }
    }
  } by {
    if i != a {
      shared_run(layout, a, i)
      if owner(layout.entries, a) is some(x) and owner(layout.entries, i) is some(y) {
        mirrored_piece(layout, x, y, b)
        prove field == y or entry.extent.nests_with(layout.entries[y].extent)
      }
    }
  }
}

// Wherever the run before a field is shown, a copy of the field comes next.
pub proof fn counterpart_after(layout: Layout, field: Field, piece: Int) {
  require layout.is_well_formed() and layout.entries.has(field) and 0 <= piece < layout.pieces.size

  spec before = layout.entries[field].extent.first - 1

  require layout.pieces[piece] == layout.pieces[before]

  claim owner(layout.entries, piece + 1) is some(other)
    and layout.is_copy(field, other, piece - before)

  if piece != before {
    shared_run(layout, before, piece)
    if owner(layout.entries, before) is some(a) and owner(layout.entries, piece) is some(b) {
      inner_copy(layout, a, b, field)
    }
  }
}
