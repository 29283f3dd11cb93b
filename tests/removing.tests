import ./helpers { draw, handles, linked, nth, parse, summary }

test "removing one repeat leaves the others linked, even if one is locked" {
  var sequence = linked("[ab] [ab] [ab]", [(0, 1), (0, 2)])
  [first, second, third] = handles(sequence) else panic("there are three")
  sequence.lock(first)
  expect sequence.remove(first) fails refusal and refusal == :locked(first)

  change = sequence.remove(second)
  expect draw(sequence) == "[ab]  [ab]"
  expect summary(change) == "3..5=, cursor 3" and change.removed == [second]
  expect sequence.mirrors(first) == [third]
  expect sequence.remove(second) fails :unknown_field
}

test "an empty field and its counterpart each give a replacement" {
  var sequence = linked("[a[]b] [a[]b]", [(0, 2)])
  fields = handles(sequence)
  change = sequence.remove(fields[3])
  expect draw(sequence) == "[ab] [ab]"
  expect summary(change) == "4..4= 1..1=, cursor 4" and change.removed == [fields[1], fields[3]]
}

test "a field goes with those inside it, and not with those that touch it or share its span" {
  var sequence = parse("[[][[a][]][]]")
  fields = handles(sequence)
  expect sequence.remove(fields[2]).removed == fields[2..5]
  expect draw(sequence) == "[[][]]"
}

test "the cursor follows the counterparts that went from its left" {
  var sequence = linked("[a[bc]] [a[bc]]", [(0, 2)])
  expect summary(sequence.remove(nth(sequence, 3))) == "5..7= 1..3=, cursor 3"
}

test "a lock around the field, on a counterpart or inside one refuses its removal" {
  var sequence = linked("[a[[]]] [a[[]]]", [(0, 3)])
  locked = nth(sequence, each(0..6))
  sequence.lock(locked)
  expect sequence.remove(nth(sequence, 4)) fails refusal and refusal == :locked(locked)
  expect draw(sequence) == "[a[[]]] [a[[]]]"
}

test "fields are removed from left to right" {
  var sequence = parse("a[bc]d[e]f")
  [bc, e] = handles(sequence) else panic("there are two")
  first = sequence.remove(bc)
  expect draw(sequence) == "ad[e]f" and summary(first) == "1..3=, cursor 1"
  second = sequence.remove(e)
  expect draw(sequence) == "adf" and summary(second) == "2..3=, cursor 2"
  expect first.removed == [bc] and second.removed == [e]
}

test "a field is removed from between the items of two mirrors" {
  var sequence = linked("[a[b]c] [a[b]c]", [(0, 2)])
  fields = handles(sequence)
  change = sequence.remove(fields[1])
  expect draw(sequence) == "[ac] [ac]" and summary(change) == "5..6= 1..2=, cursor 1"
  expect change.removed == [fields[1], fields[3]]
}
