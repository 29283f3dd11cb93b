import ./helpers { draw, expect_unknown, linked, nth, parse, plain }

test "unmarking leaves the items and the inner fields, and lets an edit cross the old edges" {
  var sequence = parse("a[b[c]d]e")
  sequence.unmark(nth(sequence, 0))
  expect draw(sequence) == "ab[c]de"
  sequence.unmark(nth(sequence, 0))
  _ = sequence.replace(1, 5, ['X'])
  expect draw(sequence) == "aX"
}

test "the items of an unmarked field are no longer mirrored" {
  var sequence = linked("[ab][][]", [(0, 1), (0, 2)])
  sequence.unmark(nth(sequence, 0))
  _ = sequence.delete(0, 1)
  _ = sequence.delete(2, 3)
  expect draw(sequence) == "b[a][a]"
}

test "a field that's unmarked in one mirror is gone from the others" {
  var sequence = linked("[a] [<[]>] []", [(0, 2), (1, 3)])
  sequence.unmark(nth(sequence, 4))
  _ = sequence.replace(2, 4, ['X'])
  expect draw(sequence) == "[a] [X>] [X>]"
}

test "unmarking never removes a lock" {
  var sequence = linked("[a[b]] []", [(0, 2)])
  locked = nth(sequence, 1)
  sequence.lock(locked)
  expect sequence.unmark(nth(sequence, each(1, 3))) fails :locked(field) and field == locked
  expect draw(sequence) == "[a[b]] [a[b]]"
}

test "a field that has been unmarked is unknown, even after others are marked" {
  var sequence = parse("[a]")
  gone = nth(sequence, 0)
  sequence.unmark(gone)
  _ = sequence.mark(0, 1)
  expect_unknown(edit sequence, gone)
  expect draw(sequence) == "[a]"
}

test "fields are marked and unmarked from right to left" {
  var sequence = plain("abcdef")
  (e, b) = (sequence.mark(4, 5), sequence.mark(1, 2))
  expect draw(sequence) == "a[b]cd[e]f"
  sequence.unmark(e)
  expect draw(sequence) == "a[b]cdef"
  sequence.unmark(b)
  expect draw(sequence) == "abcdef"
}
