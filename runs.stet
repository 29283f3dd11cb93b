// A run is the items between one field edge and the next. Each run is stored once, however many
// mirrors show it. A piece is one appearance of a run, so a list of pieces spells out a sequence.

part proofs/runs

// An index into the list of runs. These numbers show in one answer: if a link meets several locks,
// `apply` names the one on the lowest run. So a change to how runs are numbered, or to the order in
// which a call cuts, joins or frees them, can change which lock a caller is told about.
pub type Run = Size

// Returns the items that some pieces spell out.
pub fn items_of<T: Owned + Copy>(runs: [List<T>], pieces: [Run]) -> List<T> {
  claim identical(result, spelled(runs, pieces))

  var items = List<T>()
  for run in pieces { items.extend(runs[run]) }
  items
}

// Returns the position at which each piece starts, and then the one at which the last piece ends.
pub fn offsets_of<T: Owned>(runs: [List<T>], pieces: [Run]) -> List<Int> {
  claim are_offsets(result, runs, pieces) and are_ascending(result)

  var offsets = List.filled(pieces.size + 1, 0)
  for piece, run in pieces { offsets[piece + 1] = offsets[piece] + runs[run].size }

  offsets
}

// Returns, for each run, the first of some pieces that shows it, or their number if none does.
pub fn first_pieces(pieces: [Run], run_count: Size) -> List<Size> {
  claim result.size == run_count
  claim every run, first in result { first == pieces.size or pieces.get(first) == run }
  claim every piece, run in pieces { run < run_count and result[run] <= piece }

  var firsts = List<Size>.filled(run_count, pieces.size)
  for piece, run in reverse pieces { firsts[run] = piece }
  firsts
}

// The claims are written in terms of these definitions, which are never compiled.

pub spec fn run_at<T: Exact>(runs: [List<T>], run: Run) -> [T] {
  if run < runs.size { runs[run] } else { [] }
}

pub spec fn spelled<T: Exact>(runs: [List<T>], pieces: [Run]) -> [T] {
  pieces.flat_map(run => run_at(runs, run))
}

pub spec fn are_offsets<T: Exact>(offsets: [Int], runs: [List<T>], pieces: [Run]) -> Bool {
  offsets.size == pieces.size + 1
    and every i in 0..=pieces.size { offsets[i] == spelled(runs, pieces[..i]).size }
}

pub spec fn are_ascending(offsets: [Int]) -> Bool {
  every j in 0..offsets.size {
    every i in 0..=j { offsets[i] <= offsets[j] }
  }
}

// The items of another list that are at the same offsets as one of some pieces.
pub spec fn items_at<T: Exact>(items: [T], runs: [List<T>], pieces: [Run], piece: Int) -> [T] {
  require 0 <= piece < pieces.size

  (start, end) = (spelled(runs, pieces[..piece]).size, spelled(runs, pieces[..piece + 1]).size)
  if start <= end <= items.size { items[start..end] } else { [] }
}

pub spec fn substituted(pieces: [Run], run: Run, parts: [Run]) -> [Run] {
  pieces.flat_map(shown => if shown == run { parts } else { [shown] })
}

// What a substitution does piece by piece. `moved` has the new index of each old piece, and then
// the new number of pieces.
pub spec fn are_moved(before: [Run], after: [Run], run: Run, parts: [Run], moved: [Size]) -> Bool {
  moved.size == before.size + 1
    and moved[0] == 0
    and moved[before.size] == after.size
    and (every j in 0..moved.size {
      every i in 0..=j { moved[i] <= moved[j] }
    })
    and (every i, shown in before {
      moved[i + 1] == moved[i] + if shown == run { parts.size } else { 1 }
    })
    and every i, shown in before {
      every k in moved[i]..moved[i + 1] {
        after.get(k) == if shown == run { parts.get(k - moved[i]) } else { shown }
      }
    }
}

// The old piece that a new one came from.
pub spec fn origin(moved: [Size], piece: Int) -> Int {
  opaque

  claim if moved.size > 0 and moved[0] <= piece < moved[moved.size - 1] {
    0 <= result < moved.size - 1 and moved[result] <= piece < moved[result + 1]
  }

  (moved.find_where(first => first > piece) else 0) - 1
}

// Whether each piece shows the same items as the one that was in its place.
pub spec fn show_same_items<T: Exact>(
  now: [List<T>],
  after: [Run],
  was: [List<T>],
  before: [Run],
) -> Bool {
  after.size == before.size and every i, run in before {
    run < was.size and after[i] < now.size and identical(now[after[i]], was[run])
  }
}

// Whether each piece that shows one of two runs is next to one that shows the other, in that order.
pub spec fn are_paired(pieces: [Run], left: Run, right: Run) -> Bool {
  every i, run in pieces {
    (run != left or pieces.get(i + 1) == right) and (run != right or pieces.get(i - 1) == left)
  }
}

pub spec fn is_within_a_piece<T: Exact>(
  runs: [List<T>],
  pieces: [Run],
  start: Int,
  end: Int,
) -> Bool {
  every i in 0..=pieces.size { not start < spelled(runs, pieces[..i]).size < end }
}
