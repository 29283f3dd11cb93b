// Lemmas about adding a field, and a copy of it wherever its runs are shown.

part of layout

// Whether the new fields are one group with no locks, which has a field at `extent` and one at each
// other place before `done` that shows the same runs.
spec fn Layout.adds_copies(self, earlier: Layout, extent: Extent, group: Group, done: Int) -> Bool {
  require extent.first <= extent.end <= @pieces.size

  size = extent.end - extent.first
  (every field, entry in @entries {
    if not earlier.entries.has(field) {
      entry.group == group
        and not entry.is_locked
        and entry.extent.end == entry.extent.first + size
        and (entry.extent == extent
          or (entry.extent.first < done
            and @pieces.get(entry.extent.first) == @pieces.get(extent.first)))
    }
  })
    and @new_fields_start_apart(earlier)
    and every first in 0..done {
      if first + size <= @pieces.size
          and @pieces[first..first + size] == @pieces[extent.first..extent.end] {
        any field, entry in @entries {
          not earlier.entries.has(field) and entry.extent.first == first
        }
      }
    }
}

// If there's room for a field, there's room for a copy wherever else its first run is shown.
proof fn room_for_copy(layout: Layout, extent: Extent, first: Int) {
  require layout.is_well_formed() and layout.has_room_for(extent)
  require 0 <= first < layout.pieces.size and first != extent.first
  require layout.pieces[first] == layout.pieces[extent.first]

  spec end = first + extent.end - extent.first

  claim end < layout.pieces.size and layout.has_room_for(Extent { first, end })
  claim end < extent.first or extent.end < first
  claim layout.pieces[first..end] == layout.pieces[extent.first..extent.end]

  shared_run(layout, extent.first, first)
  if owner(layout.entries, extent.first) is some(a) and owner(layout.entries, first) is some(b) {
    prove layout.entries[a].extent.encloses(extent)
    prove layout.entries[a].extent.nests_with(layout.entries[b].extent)
    prove every field, entry in layout.entries {
      entry.extent.nests_with(Extent { first, end })
    } by {
      if layout.entries[b].extent.encloses(entry.extent) {
        inner_copy(layout, b, a, field)
        if owner(layout.entries, entry.extent.first + extent.first - first) is some(original) {
          prove layout.entries[original].extent.nests_with(extent)
        }
      } else {
        prove field == b or entry.extent.nests_with(layout.entries[b].extent)
      }
    }

    prove every i in extent.first..extent.end {
      layout.pieces[i + first - extent.first] == layout.pieces[i]
    } by {
      mirrored_piece(layout, a, b, i)
    }
  }
}

proof fn copies_keep_form(now: Layout, was: Layout, extent: Extent, group: Group) {
  require was.is_well_formed() and was.has_room_for(extent) and now.extends(was)
  require now.adds_copies(was, extent, group, was.pieces.size - (extent.end - extent.first) + 1)

  claim now.is_well_formed()

  prove every field, entry in now.entries {
    was.entries.has(field) or was.has_room_for(entry.extent)
  } by {
    if entry.extent != extent { room_for_copy(was, extent, entry.extent.first) }
  }

  prove every a, one in now.entries {
    every b, other in now.entries { a == b or one.extent.nests_with(other.extent) }
  }

  prove are_nested(now.entries, now.pieces.size)

  // A piece that's directly inside a new field has mirrors that are, too.
  prove every i in 0..was.pieces.size {
    every j in 0..was.pieces.size {
      if i != j
          and was.pieces[i] == was.pieces[j]
          and owner(now.entries, i) is some(x)
          and not was.entries.has(x) {
        owner(now.entries, j) is some(y) and not was.entries.has(y) and x != y
      }
    }
  } by {
    shared_run(was, i, j)
    if owner(was.entries, i) is some(a)
        and owner(was.entries, j) is some(b)
        and owner(now.entries, i) is some(x) {
      added = now.entries[x].extent
      first = added.first + j - i
      prove was.entries[a].extent.encloses(added)
      if first != extent.first { room_for_copy(was, extent, first) }
    }
  }

  prove every i in 0..was.pieces.size {
    every j in 0..was.pieces.size {
      if i != j and now.pieces[i] == now.pieces[j] { are_in_mirrors(now.entries, i, j) }
    }
  } by {
    same_owner(now, was, i)
  }
}

// Adding fields changes a piece's owner only to one of them.
proof fn same_owner(now: Layout, was: Layout, piece: Int) {
  require now.extends(was) and are_nested(now.entries, now.pieces.size)

  claim owner(now.entries, piece) == owner(was.entries, piece)
    or (owner(now.entries, piece) is some(field) and not was.entries.has(field))
}
