import ./helpers { draw, linked, nth }

test "an unlinked field keeps its contents, and goes its own way" {
  var sequence = linked("[a][][]", [(0, 1), (0, 2)])
  sequence.unlink(nth(sequence, 1))
  expect draw(sequence) == "[a][a][a]" and sequence.mirrors(nth(sequence, 1)) == []
  _ = sequence.fill(nth(sequence, 1), ['X'])
  _ = sequence.fill(nth(sequence, 0), ['Y'])
  expect draw(sequence) == "[Y][X][Y]"
}

test "the fields inside an unlinked field keep their links" {
  var sequence = linked("[a[b]c] []", [(0, 2)])
  sequence.unlink(nth(sequence, 2))
  _ = sequence.replace(4, 5, ['X'])
  _ = sequence.replace(5, 6, ['Y'])
  expect draw(sequence) == "[a[Y]c] [X[Y]c]"
}

test "a field inside a mirror takes its counterparts with it" {
  var sequence = linked("[a] [[][]] []", [(0, 2), (0, 3), (1, 4)])
  sequence.unlink(nth(sequence, 5))
  expect sequence.mirrors(nth(sequence, 5)) == [nth(sequence, 2)]
  _ = sequence.fill(nth(sequence, 2), ['X'])
  expect draw(sequence) == "[a] [[X][a]] [[X][a]]"
}

test "unlinking frees a field from its mirror's lock" {
  var sequence = linked("[a][]", [(0, 1)])
  sequence.lock(nth(sequence, 0))
  sequence.unlink(nth(sequence, each(0, 1)))
  expect sequence.delete(0, 1) fails :locked(_)
  _ = sequence.delete(1, 2)
  expect draw(sequence) == "[a][]"
}
