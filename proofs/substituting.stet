// Lemmas about putting some runs in the place of another.

part of layout

// Fields still nest after a substitution, unless it removes a piece that comes first or just after
// an edge. And each piece is in the field that it came from.
pub proof fn substitution_keeps_nesting(
  now: Layout,
  was: Layout,
  run: Run,
  parts: [Run],
  moved: [Size],
) {
  require are_nested(was.entries, was.pieces.size) and now.is_substitution(was, run, parts, moved)
  require parts.size > 0
    or every i, shown in was.pieces { shown != run or (i > 0 and not was.has_edge_before(i)) }

  claim are_nested(now.entries, now.pieces.size)
  claim every k in 0..now.pieces.size {
    owner(now.entries, k) == owner(was.entries, origin(moved, k))
  }

  unfold now.is_substitution(was, run, parts, moved)
  prove every _, entry in was.entries {
    moved[0] < moved[1]
      and moved[entry.extent.first] < moved[entry.extent.first + 1]
      and moved[entry.extent.end] < moved[entry.extent.end + 1]
  }

  prove every _, entry in was.entries {
    every i in 0..moved.size {
      (entry.extent.first < i) == (moved[entry.extent.first] < moved[i])
        and (entry.extent.end < i) == (moved[entry.extent.end] < moved[i])
    }
  }

  prove every a, one in now.entries {
    every b, other in now.entries { a == b or one.extent.nests_with(other.extent) }
  } by {
    prove a == b or was.entries[a].extent.nests_with(was.entries[b].extent)
  }

  prove are_nested(now.entries, now.pieces.size)
  prove every k in 0..now.pieces.size {
    owner(now.entries, k) == owner(was.entries, origin(moved, k))
  } by {
    i = origin(moved, k)
    prove every field, entry in was.entries {
      (entry.extent.first <= i < entry.extent.end)
        == (now.entries[field].extent.first <= k < now.entries[field].extent.end)
    }

    if owner(now.entries, k) is some(a) and owner(was.entries, i) is some(b) {
      prove a == b or now.entries[a].extent.nests_with(now.entries[b].extent)
    }
  }
}

// Cutting a run in two leaves a layout well formed.
pub proof fn cut_keeps_form(now: Layout, was: Layout, run: Run, rest: Run, moved: [Size]) {
  require was.is_well_formed() and now.is_substitution(was, run, [run, rest], moved)
  require rest != run and not was.pieces.has(rest)

  claim now.is_well_formed()

  unfold now.is_substitution(was, run, [run, rest], moved)
  substitution_keeps_nesting(now, was, run, [run, rest], moved)
  prove every k in 0..now.pieces.size {
    every l in 0..now.pieces.size {
      if k != l and now.pieces[k] == now.pieces[l] { are_in_mirrors(now.entries, k, l) }
    }
  } by {
    i = origin(moved, k)
    j = origin(moved, l)
    prove i != j and was.pieces[i] == was.pieces[j]
  }
}
