// A run is the items between one field edge and the next. Each run is stored once, however many
// mirrors show it. A piece is one appearance of a run, so a list of pieces spells out a sequence.

// An index into the list of runs.
pub type Run = Size

// Returns the items that some pieces spell out.
pub fn items_of<T: Owned + Copy>(runs: [List<T>], pieces: [Run]) -> List<T> {
  var items = List<T>()
  for run in pieces { items.extend(runs[run]) }
  items
}

// Returns the position at which each piece starts, and then the one at which the last piece ends.
pub fn offsets_of<T: Owned>(runs: [List<T>], pieces: [Run]) -> List<Int> {
  var offsets = List.filled(pieces.size + 1, 0)
  for piece, run in pieces { offsets[piece + 1] = offsets[piece] + runs[run].size }
  offsets
}
