// The items of each run. Only this module changes them.

import ./runs { Run }
import ./winners { first_pieces }

pub type Store<T: Owned + Copy> { pub readonly runs: List<List<T>> }

// Returns a store that has only run 0.
pub fn Store.new(items: [T]) -> Store<T> {
  claim result.runs.size == 1 and identical(result.runs[0], items.list())

  Store { runs: [items.list()] }
}

// Adds some runs, with the next numbers.
pub fn Store.add(edit self, take more: List<List<T>>) {
  claim identical(@runs, old @runs + old more)

  @runs.append(more)
}

pub fn Store.replace(edit self, run: Run, start: Int, end: Int, take items: List<T>) {
  require run < @runs.size and 0 <= start <= end <= @runs[run].size
  spec was = (old @runs)[run]

  claim identical(@runs, (old @runs).with_item_at(run, was[..start] + old items + was[end..]))

  @runs[run].replace_range(start, end, items)
}

// Makes a new run of the items from `at` on.
pub fn Store.cut(edit self, run: Run, at: Int) {
  require run < @runs.size and 0 <= at <= @runs[run].size
  spec was = (old @runs)[run]

  claim identical(@runs, (old @runs).with_item_at(run, was[..at]) + [was[at..]])

  rest = @runs[run].split_off(at)

  // Otherwise each cut of a long run would leave a buffer as large as the run was.
  @runs[run].shrink_to_fit()
  @runs.push(rest)
}

// Moves all the items of one run to the end of another.
pub fn Store.join(edit self, left: Run, right: Run) {
  require left < @runs.size and right < @runs.size and left != right
  spec was = old @runs

  claim identical(@runs, was.with_item_at(right, []).with_item_at(left, was[left] + was[right]))

  items = @runs[right].take()
  @runs[left].append(items)
}

// Frees a run. The last one takes its number.
pub fn Store.discard(edit self, run: Run) {
  require run < @runs.size

  claim @runs.size == old @runs.size - 1
  claim every i, items in @runs {
    identical(items, (old @runs)[if i == run { @runs.size } else { i }])
  }

  @runs.swap_remove(run)
}

// Frees all the runs that aren't among some pieces. Returns the new number of each one that is.
pub fn Store.keep_only(edit self, pieces: [Run]) -> List<Run> {
  claim result.size == old @runs.size
  claim every run in pieces {
    run < result.size
      and result[run] < @runs.size
      and identical(@runs[result[run]], (old @runs)[run])
  }

  claim every a in pieces {
    every b in pieces { a == b or result.get(a) != result.get(b) }
  }

  firsts = first_pieces(pieces, @runs.size)
  var kept = List<List<T>>(), numbers = List<Run>()
  for run, items in @runs.take() {
    invariant every done, number in numbers {
      if firsts[done] < pieces.size {
        number < kept.size and identical(kept[number], (old @runs)[done])
      }
    }

    invariant every j, number in numbers {
      every i in 0..j {
        if firsts[i] < pieces.size { numbers[i] < number }
      }
    }

    numbers.push(kept.size)
    if firsts[run] < pieces.size { kept.push(items) }
  }

  @runs = kept
  numbers
}
