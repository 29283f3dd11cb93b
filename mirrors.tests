// Tests that look at a sequence's private fields. All the others are in tests/.

test "no storage is left behind by fields that are gone" {
  var sequence = Sequence.new("abcabc".char_list())
  fields = [sequence.mark(0, 3), sequence.mark(1, 2), sequence.mark(3, 6), sequence.mark(4, 5)]
  spare = sequence.mark(6, 6)
  _ = sequence.link(fields[0], fields[2])
  _ = sequence.link(fields[1], spare)
  sequence.unlink(fields[2])
  for field in fields { sequence.unmark(field) }
  sequence.unmark(spare)
  expect sequence.store.runs == ["abcabcb".char_list()] and sequence.layout.pieces == [0]
}

test "no storage is left behind by fields that are typed over" {
  var sequence = Sequence.new("a(b)(c)d".char_list())
  _ = sequence.link(sequence.mark(2, 3), sequence.mark(5, 6))
  _ = sequence.delete(1, 4)
  expect sequence.store.runs.size == 3
  _ = sequence.delete(1, 4)
  expect sequence.store.runs == ["ad".char_list()] and sequence.layout.pieces == [0]
}

test "no storage is left behind by a move" {
  var sequence = Sequence.new("abcd".char_list())
  field = sequence.mark(1, 2)
  _ = sequence.move(field, each(0..=4))
  expect sequence.store.runs.size == 3 and sequence.layout.pieces.size == 3
}

test "a repeat's items aren't stored again" {
  var sequence = Sequence.new("abcd".char_list())
  _ = sequence.repeat(sequence.mark(1, 3), each(0, 1, 3, 4))
  expect sequence.store.runs.size == 4 and sequence.store.runs.sum(run => run.size) == 4
}
