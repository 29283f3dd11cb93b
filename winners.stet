// When a link makes several runs into one, this decides whose items that one has.

import ./runs { Run }

// Returns, for each run, the first of some pieces that shows it, or their number if none does.
pub fn first_pieces(pieces: [Run], run_count: Size) -> List<Size> {
  var firsts = List<Size>.filled(run_count, pieces.size)
  for piece, run in reverse pieces { firsts[run] = piece }
  firsts
}

// Returns the run that each run becomes, if each of the sources is made one with the target that
// has its index. Of the runs that become one, the winner is the one that's first among the sources.
pub fn winners_of(sources: [Run], targets: [Run], run_count: Size) -> List<Run> {
  firsts = first_pieces(sources, run_count)
  var winners = List<Run>.filled_by(run_count, run => run)
  for i, source in sources {
    (a, b) = (winners[source], winners[targets[i]])
    if a == b { continue }
    (kept, dropped) = if firsts[a] <= firsts[b] { (a, b) } else { (b, a) }
    for edit winner in winners {
      if winner == dropped { winner = kept }
    }
  }

  winners
}
