// What a link replaces when the two fields' contents are `==`.

import ../mirrors { Sequence }
import ./helpers { draw, letters, nth, parse, written }

// Links two fields by their numbers, and writes the replacements.
fn link<T: Owned + Copy + Equal + Shown>(
  edit sequence: Sequence<T>,
  source: Int,
  target: Int,
) -> Text {
  written(sequence.link(nth(sequence, source), nth(sequence, target)))
}

// Expects that locking a field would have a link refused in its name, with nothing changed.
fn expect_lock_refuses<T: Owned + Copy + Equal + Shown>(
  take sequence: Sequence<T>,
  locked: Int,
  source: Int,
  target: Int,
) {
  sequence.lock(nth(sequence, locked))
  before = copy sequence
  expect link(edit sequence, source, target) fails :locked(field) and field == nth(before, locked)
  expect draw(sequence) == draw(before) and sequence.fields() == before.fields()
  for info in before.fields() {
    expect sequence.mirrors(info.field) == before.mirrors(info.field)
  }
}

test "a link overwrites a target that's equal, and says so" {
  var sequence = letters("[ab] [AB]")
  expect link(edit sequence, 0, 1) == "3..5=ab"
  expect draw(sequence) == "[ab] [ab]"
  expect link(edit sequence, 0, 1) == ""

  var same = parse("[ab] [ab]")
  expect link(edit same, 0, 1) == "3..5=ab"
}

test "a locked field can be a link's source, but not its target" {
  var sequence = letters("[ab] [AB]")
  expect_lock_refuses(sequence, locked: 1, source: 0, target: 1)
  expect_lock_refuses(parse("[ab] [ab]"), locked: 1, source: 0, target: 1)

  sequence.lock(nth(sequence, 1))
  expect link(edit sequence, 1, 0) == "0..2=AB"
  expect draw(sequence) == "[AB] [AB]"
}

test "an empty stretch that stays empty isn't replaced, so it may be locked" {
  (drawing, locked, target, expected) =
    each(("[][]", 1, 1, ""), ("[a] [A[]]", 2, 1, "2..3=a"), ("[a[]] [A[]]", 3, 2, "2..3=a"))

  var sequence = letters(drawing)
  sequence.lock(nth(sequence, locked))
  expect link(edit sequence, 0, target) == expected
  expect sequence.mirrors(nth(sequence, 0)).size == 1
}

test "each stretch of a target takes the source's items, and so do its mirrors" {
  var sequence = letters("[ab] [[A]B] [A]")
  _ = link(edit sequence, 2, 3)
  sequence.lock(nth(sequence, 0))
  expect_lock_refuses(sequence, locked: 3, source: 0, target: 1)
  expect link(edit sequence, 0, 1) == "6..7=a 4..5=b 3..4=a"
  expect draw(sequence) == "[[a]b] [[a]b] [a]"
}

test "a stretch that already mirrors the source's isn't replaced, so it may be locked" {
  var sequence = letters("[[a]b] [[a]B]")
  _ = link(edit sequence, 1, 3)
  sequence.lock(nth(sequence, 3))
  expect link(edit sequence, 0, 2) == "4..5=b"
  expect draw(sequence) == "[[a]b] [[a]b]"
}

test "the leftmost wins among the source's stretches that come to mirror each other" {
  var sequence = letters("[[a][A]] [[A][A]]")
  _ = link(edit sequence, 4, 5)
  expect_lock_refuses(sequence, locked: 2, source: 0, target: 3)
  expect link(edit sequence, 0, 3) == "4..5=a 3..4=a 1..2=a"
  expect draw(sequence) == "[[a][a]] [[a][a]]"
}

test "the leftmost wins in a source that had no inner fields, and in its mirrors" {
  var sequence = letters("[abA] [[A]B[A]] []")
  _ = link(edit sequence, 2, 3)
  _ = link(edit sequence, 0, 4)
  expect_lock_refuses(sequence, locked: each(0, 4), source: 0, target: 1)
  expect link(edit sequence, 0, 1) == "10..11=a 6..7=a 5..6=b 4..5=a 2..3=a"
  expect draw(sequence) == "[[a]b[a]] [[a]b[a]] [[a]b[a]]"
}

test "a stretch that mirrors the winner isn't replaced, wherever it is in the target" {
  var sequence = letters("[[a][A]] [[A][a]]")
  _ = link(edit sequence, 1, 5)
  _ = link(edit sequence, 2, 4)
  sequence.lock(nth(sequence, 5))
  expect link(edit sequence, 0, 3) == "3..4=a 1..2=a"
  expect draw(sequence) == "[[a][a]] [[a][a]]"
}
