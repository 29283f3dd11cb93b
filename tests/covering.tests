import ./helpers { draw, handles, linked, nth, parse, summary }

test "filling a field removes the one inside it, until a copy is restored" {
  var sequence = linked("[f([x])] [x]", [(1, 2)])
  [call, inner, last] = handles(sequence) else panic("there are three")
  if each(false, true) { sequence.lock(last) }
  saved = copy sequence
  change = sequence.fill(call, ['y'])
  expect draw(sequence) == "[y] [x]"
  expect summary(change) == "0..4=y, cursor 1" and change.removed == [inner]
  expect sequence.span(inner) fails :unknown_field
  expect sequence.mirrors(last).is_empty()

  sequence.restore(saved)
  expect draw(sequence) == "[f([x])] [x]" and sequence.mirrors(inner) == [last]
}

test "an edit can't remove a locked field, even an empty one" {
  drawing = each("[f([x])] [x]", "[f([])] []")
  var sequence = linked(drawing, [(1, 2)])
  inner = nth(sequence, 1)
  sequence.lock(inner)
  expect sequence.fill(nth(sequence, 0), ['y']) fails refusal and refusal == :locked(inner)
  expect draw(sequence) == drawing
}

test "an edit that covers a field removes its counterparts too" {
  var sequence = linked("[a[b]c] [a[b]c]", [(0, 2)])
  fields = handles(sequence)
  change = sequence.replace(4, 6, "XYZ".char_list())
  expect draw(sequence) == "[XYZc] [XYZc]"
  expect summary(change) == "4..6=XYZ 0..2=XYZ, cursor 8"
  expect change.removed == [fields[1], fields[3]]
}

test "a lock on a counterpart, or on a mirror of the place, refuses a covering edit" {
  var sequence = linked("[a[b]c] [a[b]c]", [(0, 2)])
  locked = nth(sequence, each(0, 1))
  sequence.lock(locked)
  before = sequence.fields()
  expect sequence.replace(4, 6, "XYZ".char_list()) fails refusal and refusal == :locked(locked)
  expect draw(sequence) == "[a[b]c] [a[b]c]" and sequence.fields() == before
}

test "a span with part of a field and something outside it straddles, whatever is locked" {
  var sequence = linked("[a[b]c] [a[b]c]", [(0, 2)])
  if each(false, true) { sequence.lock(nth(sequence, 1)) }
  expect sequence.delete(1, 5) fails :straddles_edge
}

test "deleting everything removes each outer field ahead of its inner one" {
  var sequence = linked("[a[b]c] [a[b]c]", [(0, 2)])
  fields = handles(sequence)
  change = sequence.delete(0, 7)
  expect draw(sequence) == ""
  expect summary(change) == "0..7=, cursor 0" and change.removed == fields
}

test "empty fields at either end stay, and so does a field with exactly the span" {
  (drawing, left, first, end) = each(("[][a][][b][]", "[][]", 1, 4), ("[[a][b]]", "[]", 1, 3))
  var sequence = parse(drawing)
  fields = handles(sequence)
  expect sequence.delete(0, 2).removed == fields[first..end]
  expect draw(sequence) == left
}

test "filling a field types into an inner one that has the same span" {
  var sequence = parse("[[ab]]")
  expect sequence.fill(nth(sequence, 0), ['X']).removed.is_empty()
  expect draw(sequence) == "[[X]]"
}

test "the other mirrors of a removed field keep their contents and stay linked" {
  var sequence = linked("<[a[b]]> [a[b]] [a[b]]", [(0, 2), (0, 4)])
  fields = handles(sequence)
  expect sequence.delete(0, 4).removed == fields[..2]
  expect summary(sequence.fill(fields[3], ['X'])) == "5..6=X 2..3=X, cursor 3"
  expect draw(sequence) == " [a[X]] [a[X]]"
}

test "filling a clause removes the name in it, but types into one that's all of the clause" {
  var whole = linked("[[Jo] pays] [Jo]", [(1, 2)])
  [clause, name, _] = handles(whole) else panic("there are three")
  var shortened = copy whole
  change = whole.fill(clause, "Void".char_list())
  expect draw(whole) == "[Void] [Jo]" and change.removed == [name] and change.cursor == 4

  _ = shortened.delete(2, 7)
  var cleared = copy shortened
  typed = shortened.fill(clause, "Void".char_list())
  expect draw(shortened) == "[[Void]] [Void]" and typed.removed.is_empty()
  expect summary(typed) == "3..5=Void 0..2=Void, cursor 4"

  _ = cleared.remove(name)
  _ = cleared.fill(clause, "Void".char_list())
  expect draw(cleared) == "[Void] [Jo]"
}
