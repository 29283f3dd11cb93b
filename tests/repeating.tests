import ../mirrors { Span }
import ./helpers { draw, handles, linked, nth, parse, plain, summary }

test "a repeat is linked to its field, and can be undone" {
  var sequence = parse("[Jo], ")
  name = nth(sequence, 0)
  before = copy sequence
  (added, change) = sequence.repeat(name, 4)
  expect draw(sequence) == "[Jo], [Jo]" and handles(sequence) == [name, added]
  expect summary(change) == "4..4=Jo, cursor 6" and change.removed.is_empty()

  _ = sequence.fill(added, "Ann".char_list())
  expect draw(sequence) == "[Ann], [Ann]"
  sequence.restore(before)
  expect sequence.span(added) fails :unknown_field
  expect sequence.repeat(added, 0) fails :unknown_field
}

test "a field is repeated twice among unmarked items" {
  var sequence = plain("abcdef")
  field = sequence.mark(0, 2)
  expect summary(sequence.repeat(field, 3).1) == "3..3=ab, cursor 5"
  expect draw(sequence) == "[ab]c[ab]def"
  expect summary(sequence.repeat(field, 7).1) == "7..7=ab, cursor 9"
  expect draw(sequence) == "[ab]c[ab]de[ab]f"
  _ = sequence.fill(field, ['X'])
  expect draw(sequence) == "[X]c[X]de[X]f"
}

test "a repeat has a linked copy of each inner field" {
  var sequence = parse("[a[b]c] ")
  expect summary(sequence.repeat(nth(sequence, 0), 4).1) == "4..4=abc, cursor 7"
  expect draw(sequence) == "[a[b]c] [a[b]c]"
  _ = sequence.fill(nth(sequence, 1), "XY".char_list())
  expect draw(sequence) == "[a[XY]c] [a[XY]c]"
}

test "each mirror of the place gets a repeat too" {
  var sequence = linked("[N] [a,] [a,]", [(1, 2)])
  (added, change) = sequence.repeat(nth(sequence, 0), 6)
  expect draw(sequence) == "[N] [a[N],] [a[N],]"
  expect summary(change) == "6..6=N 3..3=N, cursor 8"
  expect sequence.span(added) == Span { start: 7, end: 8 }
  _ = sequence.fill(nth(sequence, 0), "Jo".char_list())
  expect draw(sequence) == "[Jo] [a[Jo],] [a[Jo],]"
}

test "a repeat lands outside a field that it touches, unless it's given a place" {
  var outside = parse("[N] [ab]")
  [name, ab] = handles(outside) else panic("there are two")
  expect outside.repeat(name, each(Int.min_value(), -1, 5, Int.max_value())) fails :out_of_range
  expect outside.repeat(name, 0, :inside(ab)) fails :out_of_range

  var inside = copy outside
  expect summary(outside.repeat(name, 4).1) == "4..4=N, cursor 5"
  expect draw(outside) == "[N] [ab][N]"
  expect summary(inside.repeat(name, 4, :inside(ab)).1) == "4..4=N, cursor 5"
  expect draw(inside) == "[N] [ab[N]]"
}

test "a locked field can be repeated, and its lock protects the repeat" {
  var sequence = parse("[ab] ")
  left = nth(sequence, 0)
  sequence.lock(left)
  (right, change) = sequence.repeat(left, 3)
  expect draw(sequence) == "[ab] [ab]" and summary(change) == "3..3=ab, cursor 5"
  expect sequence.fields().map(it => it.is_locked) == [true, false]
  expect sequence.fill(right, ['x']) fails refusal and refusal == :locked(left)
}

test "the copy of a locked inner field has no lock of its own" {
  var sequence = parse("[a[b]]")
  sequence.lock(nth(sequence, 1))
  _ = sequence.repeat(nth(sequence, 0), 0)
  expect sequence.fields().map(it => it.is_locked) == [false, false, false, true]
}

test "a repeat can land beside a place that's locked through a mirror, but not in it" {
  var sequence = linked("[N] [ab] [ab]", [(1, 2)])
  [name, _, right] = handles(sequence) else panic("there are three")
  sequence.lock(right)
  expect sequence.repeat(name, 3) fails refusal and refusal == :locked(right)
  expect summary(sequence.repeat(name, 4).1) == "4..4=N, cursor 5"
  expect draw(sequence) == "[N] [ab][N] [ab]"
}

test "an empty field gives a replacement too" {
  var sequence = parse("[]ab")
  expect summary(sequence.repeat(nth(sequence, 0), 1).1) == "1..1=, cursor 1"
  expect draw(sequence) == "[]a[]b"
  _ = sequence.fill(nth(sequence, 0), ['X'])
  expect draw(sequence) == "[X]a[X]b"
}

test "an empty field can't land in a locked place either" {
  var sequence = parse("[][ab]")
  [empty, ab] = handles(sequence) else panic("there are two")
  sequence.lock(ab)
  expect sequence.repeat(empty, 1) fails refusal and refusal == :locked(ab)
}

test "a field can't be repeated where it would contain a copy of itself" {
  var sequence = linked("[a[bc]] [a[bc]] [bc] []", [(0, 2), (1, 4)])
  [outer, inner, _, _, _, empty] = handles(sequence) else panic("there are six")
  if each(false, true) { sequence.lock(outer) }
  before = sequence.fields()

  // These are in the field, its inner field, its mirror, and a mirror of just the inner field.
  expect sequence.repeat(outer, each(1, 2, 5, 9)) fails :contains_itself
  expect sequence.repeat(empty, 11, :inside(empty)) fails :contains_itself
  expect sequence.repeat(outer, 0, :inside(inner)) fails :out_of_range
  expect draw(sequence) == "[a[bc]] [a[bc]] [bc] []" and sequence.fields() == before
}

test "a field can be repeated in the linked field that encloses it" {
  var sequence = linked("[[x],] [[x],]", [(0, 2)])
  (added, change) = sequence.repeat(nth(sequence, 1), 3, :before(nth(sequence, 3)))
  expect draw(sequence) == "[[x][x],] [[x][x],]" and added == nth(sequence, 4)
  expect summary(change) == "3..3=x 0..0=x, cursor 5"
  expect sequence.mirrors(added).size == 3
}

test "typing at a repeat's cursor goes into every mirror, unless it's placed after the field" {
  var inside = linked("[Jo] [Jo]", [(0, 1)])
  (added, change) = inside.repeat(nth(inside, 0), 5)
  expect draw(inside) == "[Jo] [Jo][Jo]" and change.cursor == 7

  var after = copy inside
  expect inside.insert(7, [',']).cursor == 10
  expect draw(inside) == "[Jo,] [Jo,][Jo,]"
  expect summary(after.insert(7, [','], :after(added))) == "7..7=,, cursor 8"
  expect draw(after) == "[Jo] [Jo][Jo],"
}

test "a mark and a link can put an empty mirror in a locked place, where a repeat can't" {
  var sequence = linked("[] [ab] [ab]", [(1, 2)])
  [empty, _, locked] = handles(sequence) else panic("there are three")
  sequence.lock(locked)
  expect sequence.repeat(empty, 2) fails refusal and refusal == :locked(locked)
  expect sequence.link(empty, sequence.mark(2, 2)) == []
  expect draw(sequence) == "[] [a[]b] [a[]b]"
  expect sequence.fill(empty, ['X']) fails refusal and refusal == :locked(locked)
}
