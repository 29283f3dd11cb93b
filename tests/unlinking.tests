import ./helpers { draw, handles, linked, nth, parse, written }

test "an unlinked field keeps its contents, and goes its own way" {
  var sequence = linked("[a][][]", [(0, 1), (0, 2)])
  sequence.unlink(nth(sequence, 1))
  expect draw(sequence) == "[a][a][a]" and sequence.mirrors(nth(sequence, 1)) == []
  _ = sequence.fill(nth(sequence, 1), ['X'])
  _ = sequence.fill(nth(sequence, 0), ['Y'])
  expect draw(sequence) == "[Y][X][Y]"
}

test "the fields inside an unlinked field keep their links" {
  var sequence = linked("[a[b]c] []", [(0, 2)])
  sequence.unlink(nth(sequence, 2))
  _ = sequence.replace(4, 5, ['X'])
  _ = sequence.replace(5, 6, ['Y'])
  expect draw(sequence) == "[a[Y]c] [X[Y]c]"
}

test "a field inside a mirror takes its counterparts with it" {
  var sequence = linked("[a] [[][]] []", [(0, 2), (0, 3), (1, 4)])
  sequence.unlink(nth(sequence, 5))
  expect sequence.mirrors(nth(sequence, 5)) == [nth(sequence, 2)]
  _ = sequence.fill(nth(sequence, 2), ['X'])
  expect draw(sequence) == "[a] [[X][a]] [[X][a]]"
}

test "unlinking frees a field from its mirror's lock" {
  var sequence = linked("[a][]", [(0, 1)])
  sequence.lock(nth(sequence, 0))
  sequence.unlink(nth(sequence, each(0, 1)))
  expect sequence.delete(0, 1) fails :locked(_)
  _ = sequence.delete(1, 2)
  expect draw(sequence) == "[a][]"
}

test "an unlinked repeat shares its inner fields, and can be linked again once it's equal" {
  var sequence = parse("[a[b]c] ")
  sequence.unlink(sequence.repeat(nth(sequence, 0), 4).0)
  [left, _, right, inner] = handles(sequence) else panic("there are four")
  _ = sequence.replace(4, 5, ['Z'])
  expect draw(sequence) == "[a[b]c] [Z[b]c]"

  var freed = copy sequence
  freed.unlink(inner)
  _ = freed.fill(inner, ['X'])
  expect draw(freed) == "[a[b]c] [Z[X]c]"

  _ = sequence.fill(inner, ['X'])
  expect draw(sequence) == "[a[X]c] [Z[X]c]"
  expect sequence.link(left, right) fails :straddles_edge
  _ = sequence.replace(4, 5, ['a'])
  expect written(sequence.link(left, right)) == "6..7=c 4..5=a"
}
