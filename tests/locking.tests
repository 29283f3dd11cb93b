import ./helpers { draw, handles, linked, nth, parse }

test "a locked field can't be edited until it's unlocked" {
  var sequence = parse("a[b[c]d]e")
  outer = nth(sequence, 0)
  sequence.lock(outer)
  expect sequence.fields().map(info => info.is_locked) == [true, false]
  (start, end) = each((1, 2), (2, 2), (2, 3), (3, 4))
  expect sequence.replace(start, end, ['X']) fails :locked(field) and field == outer
  expect draw(sequence) == "a[b[c]d]e"

  sequence.unlock(outer)
  expect sequence.replace(start, end, ['X']) succeeds
}

test "an edit can't reach a lock through a mirror" {
  var sequence = linked("[x] [a[]b] [] [<[]>]", [(0, 2), (1, 3), (1, 5)])
  drawing = "[x] [a[x]b] [a[x]b] [<[a[x]b]>]"
  expect draw(sequence) == drawing
  locked = nth(sequence, each(1..8))
  sequence.lock(locked)
  expect sequence.delete(0, 1) fails :locked(field) and field == locked
  expect draw(sequence) == drawing
}

test "a lock inside a mirror protects only its own part of the others" {
  var sequence = linked("[a[b]c] []", [(0, 2)])
  sequence.lock(nth(sequence, 3))
  expect sequence.delete(1, 2) fails :locked(_)
  _ = sequence.delete(0, 1)
  expect draw(sequence) == "[[b]c] [[b]c]"
}

test "typing at the edge of a locked field or its mirror goes beside it" {
  var sequence = linked("[a][]", [(0, 1)])
  sequence.lock(nth(sequence, 0))
  for at in [2, 1, 0] { _ = sequence.insert(at, ['X']) }
  expect draw(sequence) == "X[a]X[a]X"
  expect sequence.insert(2, ['X'], :inside(nth(sequence, 0))) fails :locked(_)
}

test "a link can't overwrite what's locked, but it can copy it" {
  var sequence = linked("[a][b][<[]>]", [(1, 3)])
  sequence.lock(nth(sequence, 2))
  expect sequence.link(nth(sequence, 0), nth(sequence, 1)) fails :locked(_)
  expect draw(sequence) == "[a][b][<[b]>]" and sequence.mirrors(nth(sequence, 0)) == []

  _ = sequence.link(nth(sequence, 1), nth(sequence, 0))
  expect draw(sequence) == "[b][b][<[b]>]"
}

test "a locked field can't be the target of a link, even if its contents are equal" {
  var sequence = parse("[a][a]")
  sequence.lock(nth(sequence, 1))
  expect sequence.link(nth(sequence, 0), nth(sequence, 1)) fails :locked(_)
  _ = sequence.link(nth(sequence, 1), nth(sequence, 0))
  expect sequence.delete(0, 1) fails :locked(_)
}

test "the copy of a locked field is freed with the original" {
  var sequence = parse("[a[b]][]")
  sequence.lock(nth(sequence, 1))
  _ = sequence.link(nth(sequence, 0), nth(sequence, 2))
  expect sequence.delete(3, 4) fails :locked(_)
  sequence.unlock(nth(sequence, 1))
  expect sequence.delete(3, 4) succeeds
}

type Renumbering = unmark | remove | move | link

// Either lock is in the way. Which one is named depends on how the runs have been numbered.
test "a link that meets two locks names a certain one, after each call that renumbers runs" {
  (renumbering, is_inner) = each(
    (Renumbering.unmark, true),
    (Renumbering.remove, false),
    (Renumbering.move, false),
    (Renumbering.link, true),
  )

  var sequence = parse("[x][ab][[a]b]")
  [spare, source, target, inner] = handles(sequence) else panic("there are four")
  sequence.lock(target)
  sequence.lock(inner)
  match renumbering {
    :unmark => sequence.unmark(spare)
    :remove => _ = sequence.remove(spare)
    :move => _ = sequence.move(spare, 3)
    :link => _ = sequence.link(source, spare)
  }

  expect sequence.link(source, target) fails refusal
    and refusal == :locked(if is_inner { inner } else { target })
}
