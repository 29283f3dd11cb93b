// Lemmas about linking a source to a target that has no fields inside it. That takes three steps:
// the target's group shows the source's runs, gets copies of its inner fields, and joins its group.

part of layout

// Whether the fields in the target's group have none inside them, and are all outside the source.
spec fn Layout.can_take_copies(self, source: Field, target: Field) -> Bool {
  are_nested(@entries, @pieces.size)
    and @shows_same_runs(source, target)
    and @entries[source].group != @entries[target].group
    and every _, outer in @entries {
      if outer.group == @entries[target].group {
        not @entries[source].extent.encloses(outer.extent)
          and every _, entry in @entries { not outer.extent.encloses(entry.extent) }
      }
    }
}

spec fn is_copy_in(entry: Entry, outer: Entry, inner: Entry, from: Extent) -> Bool {
  entry.group == inner.group
    and not entry.is_locked
    and entry.extent.first == inner.extent.first + outer.extent.first - from.first
    and entry.extent.end == inner.extent.end + outer.extent.first - from.first
}

spec fn Layout.new_fields_start_apart(self, earlier: Layout) -> Bool {
  every a, one in @entries {
    every b, other in @entries {
      a == b
        or earlier.entries.has(a)
        or earlier.entries.has(b)
        or one.extent.first != other.extent.first
    }
  }
}

// Whether the new fields are one copy of each field inside the source, for each in the target's
// group.
spec fn Layout.has_inner_copies(self, earlier: Layout, source: Field, target: Field) -> Bool {
  require earlier.entries.has(source) and earlier.entries.has(target)

  from = earlier.entries[source].extent
  group = earlier.entries[target].group
  @new_fields_start_apart(earlier)
    and (every field, entry in @entries {
      earlier.entries.has(field) or any _, outer in earlier.entries {
        any _, inner in earlier.entries {
          outer.group == group
            and from.encloses(inner.extent)
            and is_copy_in(entry, outer, inner, from)
        }
      }
    })
    and every _, outer in earlier.entries {
      every _, inner in earlier.entries {
        if outer.group == group and from.encloses(inner.extent) {
          any _, entry in @entries { is_copy_in(entry, outer, inner, from) }
        }
      }
    }
}

// The same, for the copies that come before that of `inners[j]` in `outers[i]`.
spec fn Layout.has_copies_up_to(
  self,
  earlier: Layout,
  from: Extent,
  outers: [Entry],
  inners: [Entry],
  i: Int,
  j: Int,
) -> Bool {
  @new_fields_start_apart(earlier)
    and (every field, entry in @entries {
      earlier.entries.has(field) or any m, outer in outers {
        any n, inner in inners {
          (m < i or (m == i and n < j)) and is_copy_in(entry, outer, inner, from)
        }
      }
    })
    and every m, outer in outers {
      every n, inner in inners {
        if m < i or (m == i and n < j) {
          any _, entry in @entries { is_copy_in(entry, outer, inner, from) }
        }
      }
    }
}

spec fn are_apart(entries: [Entry]) -> Bool {
  every j in 0..entries.size {
    every i in 0..j { entries[i].extent.nests_with(entries[j].extent) }
  }
}

// Whether a copy of each inner field would have a start of its own, in each of the outer ones.
spec fn have_room(from: Extent, outers: [Entry], inners: [Entry]) -> Bool {
  are_apart(outers)
    and are_apart(inners)
    and (every outer in outers {
      outer.extent.end - outer.extent.first == from.end - from.first
    })
    and every inner in inners {
      from.first < inner.extent.first < inner.extent.end < from.end
    }
}

proof fn next_copy_is_new(
  now: Layout,
  was: Layout,
  from: Extent,
  outers: [Entry],
  inners: [Entry],
  i: Int,
  j: Int,
) {
  require have_room(from, outers, inners) and 0 <= i < outers.size and 0 <= j < inners.size
  require now.has_copies_up_to(was, from, outers, inners, i, j)

  claim every field, entry in now.entries {
    was.entries.has(field)
      or entry.extent.first != inners[j].extent.first + outers[i].extent.first - from.first
  }
}

spec fn Layout.is_directly_in_group(self, piece: Int, group: Group) -> Bool {
  owner(@entries, piece) is some(field) and @entries[field].group == group
}

// Whether the layout is well formed, apart from the pieces in the target's group.
spec fn Layout.is_adopting(self, source: Field, target: Field) -> Bool {
  opaque
  @can_take_copies(source, target) and every i in 0..@pieces.size {
    every j in 0..@pieces.size {
      group = @entries[target].group
      if i != j and @pieces[i] == @pieces[j] {
        @is_directly_in_group(i, group)
          or @is_directly_in_group(j, group)
          or are_in_mirrors(@entries, i, j)
      }
    }
  }
}

proof fn substitution_starts_adopting(
  now: Layout,
  was: Layout,
  source: Field,
  target: Field,
  parts: [Run],
  moved: [Size],
) {
  require was.is_well_formed() and was.entries.has(source) and was.entries.has(target)
  require was.entries[target].extent.end == was.entries[target].extent.first + 1

  spec run = was.pieces[was.entries[target].extent.first]
  spec group = was.entries[target].group

  require not was.pieces_of(was.entries[source].extent).has(run) and parts.size > 0
  require now.is_substitution(was, run, parts, moved) and now.shows_same_runs(source, target)

  claim now.is_adopting(source, target) and now.can_take_copies(source, target)

  unfold now.is_substitution(was, run, parts, moved)
  substitution_keeps_nesting(now, was, run, parts, moved)
  prove every field, entry in was.entries {
    if entry.group == group {
      entry.extent.end == entry.extent.first + 1 and was.pieces[entry.extent.first] == run
    }
  } by {
    mirrored_piece(was, target, field, was.entries[target].extent.first)
  }

  prove every i in was.entries[source].extent.first..was.entries[source].extent.end {
    was.pieces[i] != run
  }

  prove now.can_take_copies(source, target)
  prove every k in 0..now.pieces.size {
    was.pieces[origin(moved, k)] != run or now.is_directly_in_group(k, group)
  } by {
    shared_first_run(was, target, origin(moved, k))
  }

  prove every k in 0..now.pieces.size {
    every l in 0..now.pieces.size {
      if k != l and now.pieces[k] == now.pieces[l] {
        now.is_directly_in_group(k, group)
          or now.is_directly_in_group(l, group)
          or are_in_mirrors(now.entries, k, l)
      }
    }
  } by {
    i = origin(moved, k)
    j = origin(moved, l)
    prove i != j and was.pieces[i] == was.pieces[j]
    prove are_in_mirrors(was.entries, i, j)
  }

  unfold now.is_adopting(source, target)
}

// Two fields of the target's group are the same size, and don't overlap.
proof fn targets_are_apart(layout: Layout, source: Field, target: Field) {
  require layout.can_take_copies(source, target)

  spec from = layout.entries[source].extent

  claim every a, one in layout.entries {
    if one.group == layout.entries[target].group {
      one.extent.end - one.extent.first == from.end - from.first
        and every b, other in layout.entries {
          a == b
            or other.extent.encloses(one.extent)
            or one.extent.end < other.extent.first
            or other.extent.end < one.extent.first
        }
    }
  }
}

proof fn inner_copies_nest(now: Layout, was: Layout, source: Field, target: Field) {
  require was.can_take_copies(source, target) and now.extends(was)
  require now.has_inner_copies(was, source, target)

  claim are_nested(now.entries, now.pieces.size)

  targets_are_apart(was, source, target)
}

// The piece of the source that one in the target's group shows. Any other piece is its own.
spec fn Layout.original(self, source: Field, target: Field, piece: Int) -> Int {
  require @entries.has(source) and @entries.has(target)

  if owner(@entries, piece) is some(field) and @entries[field].group == @entries[target].group {
    piece - @entries[field].extent.first + @entries[source].extent.first
  } else {
    piece
  }
}

// Once the copies are made, each piece is as far into its owner as its original is.
proof fn owner_of_copy(now: Layout, was: Layout, source: Field, target: Field, piece: Int) {
  require was.can_take_copies(source, target) and now.extends(was)
  require now.has_inner_copies(was, source, target) and 0 <= piece < was.pieces.size

  spec group = was.entries[target].group
  spec original = was.original(source, target, piece)

  claim 0 <= original < was.pieces.size and was.pieces[original] == was.pieces[piece]
  claim not was.is_directly_in_group(original, group)
  claim if original == piece { owner(now.entries, piece) == owner(was.entries, piece) }
  claim if original != piece {
    owner(now.entries, piece) is some(a)
      and owner(was.entries, original) is some(b)
      and piece - now.entries[a].extent.first == original - was.entries[b].extent.first
      and (now.entries[a].group == was.entries[b].group
        or (now.entries[a].group == group and b == source))
  }

  targets_are_apart(was, source, target)
  inner_copies_nest(now, was, source, target)
  same_owner(now, was, piece)
  if owner(was.entries, piece) is some(outer) and was.entries[outer].group == group {
    from = was.entries[source].extent
    mirrored_piece(was, outer, target, piece)
    prove from.first <= original < from.end
    prove was.pieces_of(from)[original - from.first] == was.pieces[original]
    if owner(was.entries, original) is some(b) and owner(now.entries, piece) is some(a) {
      prove b == source or from.encloses(was.entries[b].extent)
      prove piece - now.entries[a].extent.first <= original - was.entries[b].extent.first
      prove piece - now.entries[a].extent.first >= original - was.entries[b].extent.first
    }
  } else {
    prove owner(now.entries, piece) == owner(was.entries, piece)
  }
}

proof fn adopting_restores_form(
  now: Layout,
  copied: Layout,
  was: Layout,
  source: Field,
  target: Field,
) {
  require was.is_adopting(source, target) and was.can_take_copies(source, target)
  require copied.extends(was) and copied.has_inner_copies(was, source, target)
  require now.has_merged(copied, source, target)

  claim now.is_well_formed()

  unfold was.is_adopting(source, target)
  inner_copies_nest(copied, was, source, target)
  same_extents_same_owners(now, copied)
  prove every k in 0..now.pieces.size {
    every l in 0..now.pieces.size {
      if k != l and now.pieces[k] == now.pieces[l] { are_in_mirrors(now.entries, k, l) }
    }
  } by {
    owner_of_copy(copied, was, source, target, k)
    owner_of_copy(copied, was, source, target, l)
    i = was.original(source, target, k)
    j = was.original(source, target, l)
    prove i == j or are_in_mirrors(was.entries, i, j)
  }
}
