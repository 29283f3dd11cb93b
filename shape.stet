// What it means for a layout to be well formed. None of this is compiled.

part of layout

pub spec fn Layout.is_well_formed(self) -> Bool {
  are_nested(@entries, @pieces.size) and only_mirrors_share(@pieces, @entries)
}

// Each field has a piece inside it and one on each side. No two overlap in part, or share an edge.
pub spec fn are_nested(entries: Map<Field, Entry>, size: Int) -> Bool {
  (every _, entry in entries { 0 < entry.extent.first < entry.extent.end < size })
    and every a, one in entries {
      every b, other in entries { a == b or one.extent.nests_with(other.extent) }
    }
}

pub spec fn Extent.nests_with(self, other: Extent) -> Bool {
  @end < other.first or other.end < @first or @encloses(other) or other.encloses(self)
}

// Two pieces show the same run only if they're directly inside two fields that are linked.
pub spec fn only_mirrors_share(pieces: [Run], entries: Map<Field, Entry>) -> Bool {
  every i in 0..pieces.size {
    every j in 0..pieces.size {
      if i != j and pieces[i] == pieces[j] { are_in_mirrors(entries, i, j) }
    }
  }
}

pub spec fn are_in_mirrors(entries: Map<Field, Entry>, i: Int, j: Int) -> Bool {
  owner(entries, i) is some(a)
    and owner(entries, j) is some(b)
    and a != b
    and entries[a].group == entries[b].group
}

// Whether an edit to one piece should be carried to another: they're the same piece, or are equally
// far into two linked fields that each has one directly inside it. This doesn't look at the runs.
pub spec fn Layout.reaches(self, edited: Int, piece: Int) -> Bool {
  edited == piece
    or (owner(@entries, edited) is some(a)
      and owner(@entries, piece) is some(b)
      and @is_copy(a, b, piece - edited))
}

// The innermost field that has a piece, if any does.
pub spec fn owner(entries: Map<Field, Entry>, piece: Int) -> Field? {
  opaque

  claim if result is none {
    every _, entry in entries { not entry.extent.first <= piece < entry.extent.end }
  }

  claim if result is some(field) {
    entries.has(field)
      and entries[field].extent.first <= piece < entries[field].extent.end
      and every _, entry in entries {
        if entry.extent.first <= piece < entry.extent.end {
          entry.extent.first <= entries[field].extent.first
        }
      }
  }

  entries.keys()
    .filter(field => entries[field].extent.first <= piece < entries[field].extent.end)
    .max_by(field => entries[field].extent.first)
}

// Whether two fields are linked, and the second is so many pieces past the first.
pub spec fn Layout.is_copy(self, a: Field, b: Field, distance: Int) -> Bool {
  @entries.has(a)
    and @entries.has(b)
    and @entries[b].group == @entries[a].group
    and @entries[b].extent.first == @entries[a].extent.first + distance
    and @entries[b].extent.end == @entries[a].extent.end + distance
}

// Whether the fields are those of an earlier layout, with their edges moved as `moved` says.
pub spec fn Layout.has_moved_fields(self, earlier: Layout, moved: [Size]) -> Bool {
  moved.size == earlier.pieces.size + 1
    and (every field: Field { @entries.has(field) == earlier.entries.has(field) })
    and every field, was in earlier.entries {
      @entries[field].group == was.group
        and @entries[field].extent.first == moved[was.extent.first]
        and @entries[field].extent.end == moved[was.extent.end]
    }
}

pub spec fn Layout.is_substitution(
  self,
  earlier: Layout,
  run: Run,
  parts: [Run],
  moved: [Size],
) -> Bool {
  opaque
  are_moved(earlier.pieces, @pieces, run, parts, moved) and @has_moved_fields(earlier, moved)
}

pub spec fn Layout.has_edge_before(self, piece: Int) -> Bool {
  any _, entry in @entries { entry.extent.first == piece or entry.extent.end == piece }
}

// Whether a new field could cover an extent, and still nest with all the others.
pub spec fn Layout.has_room_for(self, extent: Extent) -> Bool {
  0 < extent.first < extent.end < @pieces.size
    and every _, entry in @entries { entry.extent.nests_with(extent) }
}

pub spec fn Layout.has_same_extents(self, earlier: Layout) -> Bool {
  @pieces.size == earlier.pieces.size
    and (every field: Field { @entries.has(field) == earlier.entries.has(field) })
    and every field, was in earlier.entries { @entries[field].extent == was.extent }
}

// Whether the only change since an earlier layout is that the target's group joined the source's.
pub spec fn Layout.has_merged(self, earlier: Layout, source: Field, target: Field) -> Bool {
  earlier.entries.has(source)
    and earlier.entries.has(target)
    and @pieces == earlier.pieces
    and @has_same_extents(earlier)
    and every field, was in earlier.entries {
      @entries[field].group
        == if was.group == earlier.entries[target].group {
          earlier.entries[source].group
        } else {
          was.group
        }
    }
}

// Whether two fields come after the same run. `counterpart_is_copy` says what that means.
pub spec fn Layout.are_counterparts(self, a: Field, b: Field) -> Bool {
  @entries.has(a)
    and @entries.has(b)
    and @pieces.get(@entries[a].extent.first - 1) == @pieces.get(@entries[b].extent.first - 1)
}

// Whether the only change since an earlier layout is that a field and its mirrors are gone.
pub spec fn Layout.has_removed_group(self, earlier: Layout, field: Field) -> Bool {
  earlier.entries.get(field) is some(removed)
    and @pieces == earlier.pieces
    and (every other, entry in @entries { earlier.entries.get(other) == entry })
    and every other, was in earlier.entries { @entries.has(other) == (was.group != removed.group) }
}

// Whether a field's only mirrors are its counterparts.
pub spec fn Layout.is_unlinked(self, field: Field) -> Bool {
  @entries.has(field) and every other, entry in @entries {
    (entry.group == @entries[field].group) == @are_counterparts(field, other)
  }
}

// Whether a piece and the one before it have no field's edge between them.
pub spec fn Layout.can_join(self, piece: Int) -> Bool {
  0 < piece < @pieces.size and not @has_edge_before(piece)
}
