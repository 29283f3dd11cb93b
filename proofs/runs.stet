// Lemmas about lists of pieces.

part of runs

// The pieces between two indexes spell out the items between their offsets.
pub proof fn spelled_slice<T: Exact>(runs: [List<T>], pieces: [Run], first: Int, end: Int) {
  require 0 <= first <= end <= pieces.size

  spec start = spelled(runs, pieces[..first]).size
  spec stop = spelled(runs, pieces[..end]).size

  claim start <= stop <= spelled(runs, pieces).size
  claim identical(spelled(runs, pieces)[start..stop], spelled(runs, pieces[first..end]))
}

// Substituting in a slice gives a slice of what substituting in the whole gives.
pub proof fn substituted_slice(pieces: [Run], run: Run, parts: [Run], first: Int, end: Int) {
  require 0 <= first <= end <= pieces.size

  spec start = substituted(pieces[..first], run, parts).size
  spec stop = substituted(pieces[..end], run, parts).size

  claim start <= stop <= substituted(pieces, run, parts).size
  claim substituted(pieces, run, parts)[start..stop] == substituted(pieces[first..end], run, parts)
}

// Pieces that have the same items, one by one, spell out the same items.
pub proof fn spelled_alike<T: Exact>(was: [List<T>], before: [Run], now: [List<T>], after: [Run]) {
  require before.size == after.size
  require every i, run in before { identical(run_at(now, after[i]), run_at(was, run)) }

  claim identical(spelled(now, after), spelled(was, before))
}

// A substitution changes no items if the parts spell out what the run did.
pub proof fn spelled_substituted<T: Exact>(
  was: [List<T>],
  now: [List<T>],
  pieces: [Run],
  run: Run,
  parts: [Run],
) {
  require identical(spelled(now, parts), run_at(was, run))
  require every shown in pieces {
    shown == run or identical(run_at(now, shown), run_at(was, shown))
  }

  claim identical(spelled(now, substituted(pieces, run, parts)), spelled(was, pieces))
}

// Items that are in a piece's run are in the sequence, as far past that piece's offset.
pub proof fn typed_in_piece<T: Exact>(
  runs: [List<T>],
  pieces: [Run],
  piece: Int,
  at: Int,
  items: [T],
) {
  require 0 <= piece < pieces.size
    and 0 <= at
    and at + items.size <= run_at(runs, pieces[piece]).size
  require identical(run_at(runs, pieces[piece])[at..at + items.size], items)

  spec start = spelled(runs, pieces[..piece]).size + at

  claim start + items.size <= spelled(runs, pieces).size
  claim identical(spelled(runs, pieces)[start..start + items.size], items)
}

// If all the pieces but one are empty, they spell out that one's items.
pub proof fn spelled_filled<T: Exact>(now: [List<T>], pieces: [Run], piece: Int, items: [T]) {
  require 0 <= piece < pieces.size and identical(run_at(now, pieces[piece]), items)
  require every i, run in pieces { i == piece or run_at(now, run).size == 0 }

  claim identical(spelled(now, pieces), items)
}

pub proof fn substituted_pieces(pieces: [Run], run: Run, parts: [Run], moved: [Size]) {
  require moved.size == pieces.size + 1
  require every i in 0..moved.size { moved[i] == substituted(pieces[..i], run, parts).size }

  spec after = substituted(pieces, run, parts)

  claim are_moved(pieces, after, run, parts, moved)
}

pub proof fn substituted_nowhere(pieces: [Run], run: Run, parts: [Run]) {
  require not pieces.has(run)

  claim substituted(pieces, run, parts) == pieces
}

pub proof fn substituted_runs(pieces: [Run], run: Run, parts: [Run]) {
  claim every shown in substituted(pieces, run, parts) {
    parts.has(shown) or (shown != run and pieces.has(shown))
  }
}

// Emptying one run into the one that it always follows changes the items in no slice that keeps
// each such pair together.
pub proof fn spelled_joined<T: Exact>(
  was: [List<T>],
  now: [List<T>],
  pieces: [Run],
  left: Run,
  right: Run,
  first: Int,
  end: Int,
) {
  require left != right and are_paired(pieces, left, right) and 0 <= first <= end <= pieces.size
  require pieces.get(first) != right and pieces.get(end) != right
  require identical(run_at(now, left), run_at(was, left) + run_at(was, right))
  require run_at(now, right).size == 0
  require every run in pieces {
    run == left or run == right or identical(run_at(now, run), run_at(was, run))
  }

  decreases end - first

  claim identical(spelled(now, pieces[first..end]), spelled(was, pieces[first..end]))

  if first < end {
    if pieces[end - 1] == right {
      spelled_joined(was, now, pieces, left, right, first, end - 2)
    } else {
      spelled_joined(was, now, pieces, left, right, first, end - 1)
    }
  }
}

pub proof fn spelled_as_long<T: Exact>(
  was: [List<T>],
  before: [Run],
  now: [List<T>],
  after: [Run],
) {
  require before.size == after.size
  require every i, run in before { run_at(now, after[i]).size == run_at(was, run).size }

  claim spelled(now, after).size == spelled(was, before).size
}

pub proof fn spelled_items_at<T: Exact>(runs: [List<T>], pieces: [Run]) {
  claim every i, run in pieces {
    identical(run_at(runs, run), items_at(spelled(runs, pieces), runs, pieces, i))
  }
}

// Pieces spell out a list if each has the items that the list has there.
pub proof fn items_at_spell<T: Exact>(items: [T], runs: [List<T>], pieces: [Run], count: Int) {
  require 0 <= count <= pieces.size
  require every i, run in pieces {
    run_at(runs, run).size == 0 or identical(run_at(runs, run), items_at(items, runs, pieces, i))
  }

  decreases count

  spec done = spelled(runs, pieces[..count])

  claim done.size <= items.size and identical(done, items[..done.size])

  if count > 0 { items_at_spell(items, runs, pieces, count - 1) }
}

// Reordering pieces only reorders their items.
pub proof fn spelled_permuted<T: Exact>(runs: [List<T>], after: [Run], before: [Run]) {
  require is_permutation(after, before)

  spec (now, was) = (spelled(runs, after), spelled(runs, before))

  claim is_permutation(now, was) and now.size == was.size

  prove every item in now + was { now.count_of(item) == was.count_of(item) } by {
    spelled_count(runs, after, item)
  }
}

proof fn spelled_count<T: Exact>(runs: [List<T>], pieces: [Run], item: T) {
  claim spelled(runs, pieces).count_of(item) == pieces.sum(run => run_at(runs, run).count_of(item))
}

pub proof fn spelled_in_thirds<T: Exact>(runs: [List<T>], pieces: [Run], a: Int, b: Int, end: Int) {
  require 0 <= a <= b <= end <= pieces.size

  spec rest = spelled(runs, pieces[a..b]) + spelled(runs, pieces[b..end])

  claim identical(spelled(runs, pieces[a..end]), rest)
  claim identical(spelled(runs, pieces[..end]), spelled(runs, pieces[..a]) + rest)
}
