// Lemmas about removing a field, and joining the runs on the two sides of each of its edges.

part of layout

// A split leaves a field with the same counterparts, and no other mirrors.
pub proof fn split_unlinks(now: Layout, was: Layout, field: Field) {
  require was.is_well_formed()
    and was.entries.has(field)
    and is_split(now.pieces, now.entries, was, field)

  claim now.is_unlinked(field)

  counterparts_are_linked(was, field)
  prove every other, entry in was.entries {
    if was.are_counterparts(field, other) {
      not was.is_in_counterpart(field, entry.extent.first - 1)
    }
  }
}

// When a field is removed, its pieces go to the owner of the piece before it.
proof fn owner_after_removal(now: Layout, was: Layout, field: Field, piece: Int) {
  require was.is_well_formed() and now.has_removed_group(was, field)

  claim if owner(was.entries, piece) is some(inner) {
    owner(now.entries, piece)
      == if now.entries.has(inner) {
        inner
      } else {
        owner(was.entries, was.entries[inner].extent.first - 1)
      }
  }
}

pub proof fn removal_keeps_form(now: Layout, was: Layout, field: Field) {
  require was.is_well_formed() and was.is_unlinked(field) and now.has_removed_group(was, field)

  spec extent = was.entries[field].extent

  claim now.is_well_formed() and now.can_join(extent.first) and now.can_join(extent.end)

  prove every i in 0..now.pieces.size {
    every j in 0..now.pieces.size {
      if i != j and now.pieces[i] == now.pieces[j] { are_in_mirrors(now.entries, i, j) }
    }
  } by {
    owner_after_removal(now, was, field, i)
    owner_after_removal(now, was, field, j)
  }
}

proof fn joined_pieces_have_one_owner(layout: Layout, piece: Int) {
  require are_nested(layout.entries, layout.pieces.size)

  claim layout.has_edge_before(piece)
    == (owner(layout.entries, piece - 1) != owner(layout.entries, piece))
}

// Two runs that have no edge between them in one place are only ever shown that way.
pub proof fn joined_runs_go_together(layout: Layout, piece: Int) {
  require layout.is_well_formed() and layout.can_join(piece)

  spec left = layout.pieces[piece - 1]
  spec right = layout.pieces[piece]

  claim left != right and are_paired(layout.pieces, left, right)
  claim every i, run in layout.pieces { run != right or layout.can_join(i) }

  joined_pieces_have_one_owner(layout, piece)
  prove every i, run in layout.pieces {
    run != right or (layout.can_join(i) and layout.pieces[i - 1] == left)
  } by {
    if i != piece { shared_run(layout, piece, i) }
  }

  prove every i, run in layout.pieces { run != left or layout.pieces.get(i + 1) == right } by {
    if i != piece - 1 { shared_run(layout, piece - 1, i) }
  }
}

pub proof fn join_keeps_form(now: Layout, was: Layout, piece: Int, moved: [Size]) {
  require was.is_well_formed() and was.can_join(piece)

  spec run = was.pieces[piece]

  require now.is_substitution(was, run, [], moved)

  claim now.is_well_formed()
  claim every i in 0..was.pieces.size {
    if was.can_join(i) and was.pieces[i] != run { now.can_join(moved[i]) }
  }

  unfold now.is_substitution(was, run, [], moved)
  joined_runs_go_together(was, piece)
  substitution_keeps_nesting(now, was, run, [], moved)
  prove every k in 0..now.pieces.size {
    every l in 0..now.pieces.size {
      if k != l and now.pieces[k] == now.pieces[l] { are_in_mirrors(now.entries, k, l) }
    }
  } by {
    i = origin(moved, k)
    j = origin(moved, l)
    prove are_in_mirrors(was.entries, i, j)
  }

  prove moved[0] < moved[1]

  prove every i, shown in was.pieces {
    every field, entry in now.entries {
      if was.can_join(i) and shown != run {
        entry.extent.first != moved[i] and entry.extent.end != moved[i]
      }
    }
  } by {
    extent = was.entries[field].extent
    prove extent.first != i and extent.end != i and moved[i] < moved[i + 1]
  }
}

// A field's first run isn't the one that comes after it.
pub proof fn first_run_stays_inside(layout: Layout, field: Field) {
  require layout.is_well_formed() and layout.entries.has(field)

  spec extent = layout.entries[field].extent

  claim layout.pieces[extent.first] != layout.pieces[extent.end]
}
