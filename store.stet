// The items of each run. Only this module changes them, and it frees the room that they no longer
// need.

import ./room { can_run_keep_room, can_table_keep_room, spare_items }
import ./runs { Run, first_pieces }

// A list keeps its room when it gets shorter, and doesn't say how much that is. So `peaks` has the
// most items that each run has held since its list was last an exact fit.
pub type Store<T: Owned + Copy> { pub readonly runs: List<List<T>>, peaks: List<Size> }
  claim @peaks.size == @runs.size
    and every run, items in @runs { items.size <= @peaks[run] <= 2 * items.size + spare_items }

// Returns a store that has only run 0.
pub fn Store.new(items: [T]) -> Store<T> {
  claim result.runs.size == 1 and identical(result.runs[0], items.list())

  Store { runs: [items.list()], peaks: [items.size] }
}

// Adds some runs, with the next numbers.
pub fn Store.add(edit self, take more: List<List<T>>) {
  claim identical(@runs, old @runs + old more)

  @peaks.append(more.map(items => items.size))
  @runs.append(more)
}

pub fn Store.replace(edit self, run: Run, start: Int, end: Int, take items: List<T>) {
  require run < @runs.size and 0 <= start <= end <= @runs[run].size
  spec was = (old @runs)[run]

  claim identical(@runs, (old @runs).with_item_at(run, was[..start] + old items + was[end..]))

  @runs[run].replace_range(start, end, items)
  refit(edit @runs[run], edit @peaks[run])
}

// Makes a new run of the items from `at` on.
pub fn Store.cut(edit self, run: Run, at: Int) {
  require run < @runs.size and 0 <= at <= @runs[run].size
  spec was = (old @runs)[run]

  claim identical(@runs, (old @runs).with_item_at(run, was[..at]) + [was[at..]])

  if is_worth_shifting(at, @runs[run].size - at) {
    @add([copy @runs[run][..at]])
    @replace(run, 0, at, [])
    @swap(run, @runs.size - 1)
  } else {
    rest = @runs[run].split_off(at)
    refit(edit @runs[run], edit @peaks[run])
    @add([rest])
  }
}

// Empties one run, and puts its items from `start` on at the end of another.
pub fn Store.join(edit self, left: Run, right: Run, start: Int = 0) {
  require left < @runs.size and right < @runs.size and left != right
  require 0 <= start <= @runs[right].size
  spec was = old @runs
  spec joined = was[left] + was[right][start..]

  claim identical(@runs, was.with_item_at(right, []).with_item_at(left, joined))

  if is_worth_shifting(@runs[left].size, @runs[right].size - start) {
    @swap(left, right)
    @replace(left, 0, start, @take_items(right))
  } else {
    var items = @take_items(right)
    items.remove_range(0, start)
    @replace(left, @runs[left].size, @runs[left].size, items)
  }
}

// Frees a run. The last one takes its number, which a refused link can show (see `Run`).
pub fn Store.discard(edit self, run: Run) {
  require run < @runs.size and @runs.size > 1

  claim @runs.size == old @runs.size - 1
  claim every i, items in @runs {
    identical(items, (old @runs)[if i == run { @runs.size } else { i }])
  }

  @runs.swap_remove(run)
  @peaks.swap_remove(run)

  // One run is there even with no fields, so it isn't counted.
  if not can_table_keep_room(@runs.size - 1, @runs.size) {
    @runs.shrink_to_fit()
    @peaks.shrink_to_fit()
  }
}

// Frees all the runs that aren't among some pieces. Returns the new number of each one that is.
// They stay in order, which a refused link can show (see `Run`).
pub fn Store.keep_only(edit self, pieces: [Run]) -> List<Run> {
  claim result.size == old @runs.size
  claim every run in pieces {
    run < result.size
      and result[run] < @runs.size
      and identical(@runs[result[run]], (old @runs)[run])
  }

  claim every a in pieces {
    every b in pieces { a == b or result.get(a) != result.get(b) }
  }

  firsts = first_pieces(pieces, @runs.size)
  var kept = List<List<T>>(), peaks = List<Size>(), numbers = List<Run>()
  for run, items in take @runs.take() {
    invariant every done, number in numbers {
      if firsts[done] < pieces.size {
        number < kept.size and identical(kept[number], (old @runs)[done])
      }
    }

    invariant every j, number in numbers {
      every i in 0..j {
        if firsts[i] < pieces.size { numbers[i] < number }
      }
    }

    numbers.push(kept.size)
    if firsts[run] == pieces.size { continue }
    kept.push(items)
    peaks.push(@peaks[run])
  }

  (@runs, @peaks) = (kept, peaks)
  numbers
}

// Whether the later items should stay in their list, as those ahead of them are cut off or joined
// on. Shifting them along it takes half as long as moving them to another. But a cut then has to
// copy the items ahead, and a join may have to grow the list, so it only pays if those are few.
fn is_worth_shifting(ahead: Int, later: Int) -> Bool { ahead < later / 32 }

fn Store.take_items(edit self, run: Run) -> List<T> {
  @peaks[run] = 0
  @runs[run].take()
}

fn Store.swap(edit self, a: Run, b: Run) {
  @runs.swap(a, b)
  @peaks.swap(a, b)
}

// Follows each change to a run's size. It keeps the peak up to date, and frees room when it's time.
fn refit<T: Owned>(edit items: List<T>, edit peak: Size) {
  claim identical(items, old items) and items.size <= peak <= 2 * items.size + spare_items

  peak = max(peak, items.size)
  if not can_run_keep_room(items.size, peak) {
    items.shrink_to_fit()
    peak = items.size
  }
}
