// When a link makes several runs into one, this decides whose items that one has.

import ./runs { Run, first_pieces, run_at }

// Returns the run that each run becomes, if each of the sources is made one with the target that
// has its index. Of the runs that become one, the winner is the one that's first among the sources.
pub fn winners_of(sources: [Run], targets: [Run], run_count: Size) -> List<Run> {
  proved require sources.size == targets.size and every run in targets { run < run_count }

  claim result.size == run_count and are_winners(result, sources, targets, sources.size)
  claim every i, source in sources {
    any first in 0..=i { result.get(source) == sources[first] }
  }

  firsts = first_pieces(sources, run_count)
  var winners = List<Run>.filled_by(run_count, run => run)
  for i, source in sources {
    // The pairs before this one are merged.
    invariant winners.size == run_count and are_winners(winners, sources, targets, i)

    // No run is further left among the sources than its winner.
    invariant every run, winner in winners { firsts[winner] <= firsts[run] }

    (a, b) = (winners[source], winners[targets[i]])
    if a == b { continue }
    (kept, dropped) = if firsts[a] <= firsts[b] { (a, b) } else { (b, a) }
    for edit winner in winners {
      if winner == dropped { winner = kept }
    }
  }

  winners
}

// Whether two runs have the same winner just if the first `count` pairs make them one.
pub spec fn are_winners(winners: [Run], sources: [Run], targets: [Run], count: Int) -> Bool {
  0 <= count <= sources.size == targets.size
    and (every i in 0..count {
      sources[i] < winners.size
        and targets[i] < winners.size
        and winners[sources[i]] == winners[targets[i]]
    })
    and every run, winner in winners {
      winners.get(winner) == winner
        and (winner == run
          or ((sources.has(run) or targets.has(run))
            and (sources.has(winner) or targets.has(winner))))
        and merged_run(sources, targets, count, winner) == merged_run(sources, targets, count, run)
    }
}

// A number that two runs share just if the first `count` pairs make them one.
pub spec fn merged_run(sources: [Run], targets: [Run], count: Int, run: Run) -> Run {
  decreases count

  if not 0 < count <= min(sources.size, targets.size) { return run }
  last = count - 1
  if merged_run(sources, targets, last, run) == merged_run(sources, targets, last, targets[last]) {
    merged_run(sources, targets, last, sources[last])
  } else {
    merged_run(sources, targets, last, run)
  }
}

// If each pair is of one size, so are all the runs that become one.
pub proof fn merging_keeps_sizes<T: Exact>(
  runs: [List<T>],
  sources: [Run],
  targets: [Run],
  count: Int,
) {
  require 0 <= count <= sources.size == targets.size
  require every i, run in sources { run_at(runs, run).size == run_at(runs, targets[i]).size }
  decreases count

  claim every run: Run {
    run_at(runs, merged_run(sources, targets, count, run)).size == run_at(runs, run).size
  }

  if count > 0 { merging_keeps_sizes(runs, sources, targets, count - 1) }
}
