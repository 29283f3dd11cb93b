// Changing several runs at once, as a link does when its target has fields inside it.

part of mirrors

// The replacements to make in one run, last first. Their positions count from the run's start.
type Patch<T: Owned> = List<Replacement<T>>

// Applies each run's patch, and returns what that does to the sequence.
fn Sequence.apply(edit self, patches: [Patch<T>]) -> List<Replacement<T>> fails Refusal {
  for run, lock in @locks() {
    if lock is some(field) and not patches[run].is_empty() { fail :locked(field) }
  }

  replacements = carried(@runs, @layout.pieces, patches)
  for run, edit items in @runs { apply_patch(edit items, patches[run]) }
  replacements
}

fn apply_patch<T: Owned + Copy>(edit items: List<T>, patch: [Replacement<T>]) {
  for it in patch { items.replace_range(it.start, it.end, it.items) }
}

// Carries each run's patch to every piece that shows the run.
fn carried<T: Owned + Copy>(
  runs: [List<T>],
  pieces: [Run],
  patches: [Patch<T>],
) -> List<Replacement<T>> {
  offsets = offsets_of(runs, pieces)
  var replacements = List<Replacement<T>>()
  for piece, run in reverse pieces {
    for it in patches[run] {
      replacements.push(Replacement {
        start: offsets[piece] + it.start,
        end: offsets[piece] + it.end,
        items: it.items,
      })
    }
  }

  replacements
}

// Returns the patches that give each run its winner's items.
fn patches_to_merge<T: Owned + Copy>(runs: [List<T>], winners: [Run]) -> List<Patch<T>> {
  var patches = List<Patch<T>>.filled(runs.size, [])
  for run, winner in winners {
    if winner == run or runs[run].is_empty() { continue }
    patches[run] = [Replacement { start: 0, end: runs[run].size, items: runs[winner] }]
  }

  patches
}

// Returns the patches after which some parts spell out the very items of one whole run. Each part
// takes the whole's items from where it first appears. Where it appears again, the whole takes
// them.
fn patches_to_divide<T: Owned + Copy>(runs: [List<T>], whole: Run, parts: [Run]) -> List<Patch<T>> {
  offsets = offsets_of(runs, parts)
  firsts = first_pieces(parts, runs.size)
  var patches = List<Patch<T>>.filled(runs.size, []), repeats = List<Replacement<T>>()
  for piece, run in reverse parts {
    if runs[run].is_empty() { continue }
    items = runs[whole][offsets[firsts[run]]..offsets[firsts[run] + 1]].list()
    if piece == firsts[run] {
      patches[run] = [Replacement { start: 0, end: runs[run].size, items }]
    } else {
      repeats.push(Replacement { start: offsets[piece], end: offsets[piece + 1], items })
    }
  }

  patches[whole] = repeats
  patches
}
