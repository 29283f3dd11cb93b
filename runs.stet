// A run is the items between one field edge and the next. Each run is stored once, however many
// mirrors show it. A piece is one appearance of a run, so a list of pieces spells out a sequence.

part proofs/runs

// An index into the list of runs.
pub type Run = Size

// Returns the items that some pieces spell out.
pub fn items_of<T: Owned + Copy>(runs: [List<T>], pieces: [Run]) -> List<T> {
  claim result == spelled(runs, pieces)

  var items = List<T>()
  for run in pieces { items.extend(runs[run]) }
  items
}

// Returns the position at which each piece starts, and then the one at which the last piece ends.
pub fn offsets_of<T: Owned>(runs: [List<T>], pieces: [Run]) -> List<Int> {
  claim are_offsets(result, runs, pieces)

  var offsets = List.filled(pieces.size + 1, 0)
  for piece, run in pieces { offsets[piece + 1] = offsets[piece] + runs[run].size }

  offsets
}

// The claims are written in terms of these definitions, which are never compiled.

pub spec fn run_at<T: Exact>(runs: [List<T>], run: Run) -> [T] {
  if run < runs.size { runs[run] } else { [] }
}

pub spec fn spelled<T: Exact>(runs: [List<T>], pieces: [Run]) -> [T] {
  pieces.flat_map(run => run_at(runs, run))
}

pub spec fn are_offsets<T: Exact>(offsets: [Int], runs: [List<T>], pieces: [Run]) -> Bool {
  offsets.size == pieces.size + 1
    and every i in 0..=pieces.size { offsets[i] == spelled(runs, pieces[..i]).size }
}

pub spec fn substituted(pieces: [Run], run: Run, parts: [Run]) -> [Run] {
  pieces.flat_map(shown => if shown == run { parts } else { [shown] })
}

pub spec fn is_within_a_piece<T: Exact>(
  runs: [List<T>],
  pieces: [Run],
  start: Int,
  end: Int,
) -> Bool {
  every i in 0..=pieces.size { not start < spelled(runs, pieces[..i]).size < end }
}
