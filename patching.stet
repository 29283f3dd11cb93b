// Changing several runs at once, as a link does when its target has fields inside it.

part of mirrors

// The replacements to make in one run, last first. Their positions count from the run's start.
type Patch<T: Owned> = List<Replacement<T>>

// Applies each run's patch, and returns what that does to the sequence.
fn Sequence.apply(edit self, patches: [Patch<T>]) -> List<Replacement<T>> fails Refusal {
  proved require are_patches(patches, @store.runs)

  claim identical(@layout, old @layout) and @keeps_locked_fields(old self)
  claim if fails { identical(self, old self) }
  claim if fails :locked(field) {
    @is_locked(field)
      and any run in @runs_in(field) { run < patches.size and patches[run].size > 0 }
  }

  claim if succeeds { are_patched(@store.runs, old @store.runs, patches) }
  claim if succeeds {
    identical(replayed((old self).all_items(), result), @all_items())
  }

  claim if succeeds { (old self).are_in_open_stretches(result) }

  // Of several locks, this names the one on the lowest-numbered run, which needn't be the leftmost.
  // So the answer depends on how earlier calls numbered the runs, and locking.tests pins it.
  for run, lock in @locks() {
    if lock is some(field) and not patches[run].is_empty() { fail :locked(field) }
  }

  spec (was, pieces) = (@store.runs, @layout.pieces)
  prove every piece, run in pieces { patches[run].size == 0 or not @is_protected(piece) }
  offsets = @offsets()
  patch_runs(edit @store, patches)
  var replacements = List<Replacement<T>>()
  for piece, run in reverse @layout.pieces {
    invariant (old self).are_in_open_stretches(replacements)
    invariant identical(
      replayed(spelled(was, pieces), replacements),
      spelled(was, pieces[..piece]) + spelled(@store.runs, pieces[piece..]),
    )

    more = moved_patch(patches[run], offsets[piece])
    prove every it in more { (old self).has_in_piece(piece, it.start, it.end) }
    proof {
      (left, right) = (spelled(was, pieces[..piece]), spelled(@store.runs, pieces[piece + 1..]))
      replayed_moved(spelled(was, pieces), replacements, more, patches[run], left, was[run], right)
    }

    replacements.append(more)
  }

  prove every field, entry in @layout.entries {
    if entry.is_locked { @keeps(field, old self) }
  } by {
    if entry.is_locked {
      spelled_alike(was, @runs_in(field), @store.runs, @runs_in(field))
    }
  }

  replacements
}

fn patch_runs<T: Owned + Copy>(edit store: Store<T>, patches: [Patch<T>]) {
  proved require patches.size == store.runs.size

  claim are_patched(store.runs, old store.runs, patches)

  for run, patch in patches { patch_run(edit store, run, patch) }
}

fn patch_run<T: Owned + Copy>(edit store: Store<T>, run: Run, patch: [Replacement<T>]) {
  proved require run < store.runs.size

  claim store.runs.size == old store.runs.size
  claim identical(store.runs, (old store.runs).with_item_at(run, store.runs[run]))
  claim identical(replayed((old store.runs)[run], patch), store.runs[run])

  for it in patch { store.replace(run, it.start, it.end, it.items) }
}

fn moved_patch<T: Owned + Copy>(patch: [Replacement<T>], distance: Int) -> Patch<T> {
  claim is_moved(result, patch, distance)

  patch.map(it => Replacement {
    start: it.start + distance,
    end: it.end + distance,
    items: it.items,
  })
}

// Returns the patch that puts as many new items in the place of all of a run's, if it has any.
fn whole_patch<T: Owned + Copy>(was: [T], items: [T]) -> Patch<T> {
  proved require items.size == was.size

  claim is_patch(result, was.size) and identical(replayed(was, result), items.list())

  if was.is_empty() {
    []
  } else {
    [Replacement { start: 0, end: was.size, items: items.list() }]
  }
}

// Returns the patches that give each run its winner's items.
fn patches_to_merge<T: Owned + Copy>(runs: [List<T>], winners: [Run]) -> List<Patch<T>> {
  proved require winners.size == runs.size
  proved require every run, winner in winners {
    winner < runs.size and runs[winner].size == runs[run].size
  }

  claim are_patches(result, runs)
  claim every run, patch in result {
    identical(replayed(runs[run], patch), runs[winners[run]])
      and (winners[run] != run or patch.size == 0)
  }

  List.filled_by(runs.size, run => if winners[run] == run {
    []
  } else {
    whole_patch(runs[run], runs[winners[run]])
  })
}

// Returns the patches after which some parts spell out the very items of one whole run. Each part
// takes the whole's items from where it first appears. Where it appears again, the whole takes
// them.
fn patches_to_divide<T: Owned + Copy>(runs: [List<T>], whole: Run, parts: [Run]) -> List<Patch<T>> {
  proved require whole < runs.size and every run in parts { run != whole and run < runs.size }
  proved require spelled(runs, parts).size == runs[whole].size

  claim are_patches(result, runs)
  claim identical(replayed(runs[whole], result[whole]), shares_from(runs, whole, parts, 0))
  claim every run in parts {
    identical(replayed(runs[run], result[run]), share(runs, whole, parts, run))
  }

  claim every run, patch in result { patch.size == 0 or run == whole or parts.has(run) }

  offsets = offsets_of(runs, parts)
  firsts = first_pieces(parts, runs.size)
  var patches = List<Patch<T>>.filled(runs.size, []), patch_of_whole = List<Replacement<T>>()
  for piece, run in reverse parts {
    invariant are_patches(patches, runs) and is_patch(patch_of_whole, runs[whole].size)
    invariant every other, patch in patches { patch.size == 0 or parts.has(other) }
    invariant every other in parts {
      if firsts[other] >= piece {
        identical(replayed(runs[other], patches[other]), share(runs, whole, parts, other))
      }
    }

    invariant 0 <= offsets[piece] <= runs[whole].size
      and identical(
        replayed(runs[whole], patch_of_whole),
        runs[whole][..offsets[piece]] + shares_from(runs, whole, parts, piece),
      )

    first = firsts[run]
    items = runs[whole][offsets[first]..offsets[first + 1]]
    prove parts.find(run) == first
    prove identical(items, share(runs, whole, parts, run))
    prove items.size == runs[run].size == offsets[piece + 1] - offsets[piece]
    if piece == first {
      patches[run] = whole_patch(runs[run], items)
    } else if not items.is_empty() {
      patch_of_whole.push(Replacement {
        start: offsets[piece],
        end: offsets[piece + 1],
        items: items.list(),
      })
    }
  }

  patches[whole] = patch_of_whole
  patches
}

// The claims above are written in these terms.

// Whether each replacement puts as many items in the place of some of a run's.
spec fn is_patch<T: Owned + Copy>(patch: [Replacement<T>], size: Int) -> Bool {
  every it in patch {
    0 <= it.start < it.end <= size and it.items.size == it.end - it.start
  }
}

spec fn are_patches<T: Owned + Copy>(patches: [Patch<T>], runs: [List<T>]) -> Bool {
  patches.size == runs.size and every run, patch in patches { is_patch(patch, runs[run].size) }
}

spec fn are_patched<T: Owned + Copy>(now: [List<T>], was: [List<T>], patches: [Patch<T>]) -> Bool {
  now.size == was.size == patches.size
    and every run, patch in patches { identical(replayed(was[run], patch), now[run]) }
}

spec fn is_moved<T: Owned + Copy>(
  now: [Replacement<T>],
  was: [Replacement<T>],
  distance: Int,
) -> Bool {
  now.size == was.size and every i, it in now {
    it.start == was[i].start + distance
      and it.end == was[i].end + distance
      and identical(it.items, was[i].items)
  }
}

// The items of a whole run that are where one of its parts first appears.
spec fn share<T: Exact>(runs: [List<T>], whole: Run, parts: [Run], run: Run) -> [T] {
  opaque

  first = parts.find(run) else return []
  items_at(run_at(runs, whole), runs, parts, first)
}

spec fn shares_from<T: Exact>(runs: [List<T>], whole: Run, parts: [Run], from: Int) -> [T] {
  decreases parts.size - from

  if not 0 <= from < parts.size { return [] }
  share(runs, whole, parts, parts[from]) + shares_from(runs, whole, parts, from + 1)
}
