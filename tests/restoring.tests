import ./helpers { draw, linked, nth, parse, plain, summary, text_in }

test "a handle from a step that was undone is refused" {
  var sequence = plain("name price")
  blank = copy sequence
  name = sequence.mark(0, 4)
  sequence.restore(blank)
  price = sequence.mark(5, 10)
  expect sequence.fill(name, "Ann".char_list()) fails :unknown_field
  expect sequence.lock(name) fails :unknown_field
  expect sequence.insert(5, ['X'], :inside(name)) fails :unknown_field
  expect name != price and draw(sequence) == "name [price]"
}

test "a handle works again once its step is redone" {
  var sequence = plain("name price")
  blank = copy sequence
  name = sequence.mark(0, 4)
  named = copy sequence
  sequence.restore(blank)
  price = sequence.mark(5, 10)
  sequence.restore(named)
  _ = sequence.fill(name, "Ann".char_list())
  expect draw(sequence) == "[Ann] price"
  expect sequence.span(price) fails :unknown_field
  expect not [name, price].has(sequence.mark(4, 9))
}

test "restoring undoes a link and a lock, and the copy in a mirror gets a new handle" {
  var sequence = parse("[a[b]] []")
  before = copy sequence
  (source, inner, target) = (nth(before, 0), nth(before, 1), nth(before, 2))
  _ = sequence.link(source, target)
  undone = nth(sequence, 3)
  sequence.lock(target)

  sequence.restore(before)
  expect draw(sequence) == "[a[b]] []" and sequence.fields() == before.fields()
  for field in [source, inner, target] {
    expect sequence.mirrors(field) == [] and sequence.span(field) == before.span(field)
  }

  _ = sequence.link(source, target)
  expect nth(sequence, 3) != undone
  expect sequence.contents(undone) fails :unknown_field
}

test "a copy brings back its links and locks, and can be restored again" {
  var sequence = parse("[a][]")
  (first, second) = (nth(sequence, 0), nth(sequence, 1))
  _ = sequence.link(first, second)
  sequence.lock(second)
  saved = copy sequence
  for _ in 0..2 {
    sequence.unmark(first)
    _ = sequence.delete(0, 1)
    sequence.restore(saved)
    sequence.restore(sequence)
    expect draw(sequence) == "[a][a]" and sequence.mirrors(first) == [second]
    expect sequence.delete(0, 1) fails :locked(field) and field == second
  }
}

test "the handles that a copy made for itself aren't used again" {
  var sequence = plain("ab"), draft = copy sequence
  (kept, removed) = (draft.mark(0, 1), draft.mark(1, 2))
  draft.unmark(removed)
  sequence.restore(draft)
  expect not [kept, removed].has(sequence.mark(1, 2))
}

test "a copy is a snapshot, and the same handles work with it" {
  var sequence = plain("ab")
  field = sequence.mark(0, 1)
  snapshot = copy sequence
  _ = sequence.fill(field, "xyz".char_list())
  expect snapshot.contents(field) == ['a'] and sequence.contents(field) == ['x', 'y', 'z']
}

test "a copy keeps the items that a shorter fill gives up" {
  var sequence = linked("[a] [a]", [(0, 1)])
  left = nth(sequence, 0)
  _ = sequence.fill(left, "WXYZ".char_list())
  saved = copy sequence
  expect summary(sequence.fill(left, ['b'])) == "5..9=b 0..4=b, cursor 1"
  expect draw(sequence) == "[b] [b]"
  sequence.restore(saved)
  expect draw(sequence) == "[WXYZ] [WXYZ]"
}

test "a handle can name another field after a copy that was edited on its own is restored" {
  var sequence = plain("name price"), draft = copy sequence
  (name, price) = (sequence.mark(0, 4), draft.mark(5, 10))
  sequence.restore(draft)
  expect name == price and text_in(sequence, name) == "price"
}
