import ./helpers { draw, handles, linked, nth, parse, plain, summary }

test "clauses keep their handles, links and locks when they're reordered" {
  var sequence = linked("[a[N]][b[N]][c]", [(1, 3)])
  [a, _, _, name, c] = handles(sequence) else panic("there are five")
  sequence.lock(c)
  change = sequence.move(c, 0)
  expect summary(change) == "4..5= 0..0=c, cursor 1" and change.removed.is_empty()
  expect draw(sequence) == "[c][a[N]][b[N]]"
  expect sequence.fields()[0].field == c and sequence.fields()[0].is_locked

  expect summary(sequence.move(a, 5)) == "5..5=aN 1..3=, cursor 5"
  expect draw(sequence) == "[c][b[N]][a[N]]"
  _ = sequence.fill(name, "Jo".char_list())
  expect draw(sequence) == "[c][b[Jo]][a[Jo]]"
}

test "within a linked field, each counterpart moves the same way" {
  var sequence = linked("[[x],[y]] [[x],[y]]", [(0, 3)])
  fields = handles(sequence)
  expect summary(sequence.move(fields[5], 4, :inside(fields[3])))
    == "6..7= 4..4=y 2..3= 0..0=y, cursor 5"
  expect draw(sequence) == "[[y][x],] [[y][x],]"
  expect handles(sequence) == [0, 2, 1, 3, 5, 4].map(i => fields[i])
  expect sequence.span(fields[2]).start == 0 and sequence.span(fields[2]).end == 1
}

test "a move that's refused gives the first reason, and changes nothing" {
  var sequence = linked("[[x],[y]] [[x],[y]]", [(0, 3)])
  [left, _, _, right, x, y] = handles(sequence) else panic("there are six")
  if each(false, true) { sequence.lock(left) }
  before = sequence.fields()
  expect sequence.move(left, 8) fails :out_of_range
  expect sequence.move(
    left,
    each(Int.min_value(), 4, Int.max_value()),
    :inside(left),
  ) fails :out_of_range
  expect sequence.move(left, 1) fails :contains_itself
  expect sequence.move(y, 7, :inside(y)) fails :contains_itself
  expect sequence.move(y, 4) fails :straddles_edge

  // These would land in a mirror of the place, in a mirror of the field, and in a linked neighbor.
  expect sequence.move(y, 0, :inside(left)) fails :straddles_edge
  expect sequence.move(right, 1) fails :straddles_edge
  expect sequence.move(y, 4, :inside(x)) fails :straddles_edge
  expect draw(sequence) == "[[x],[y]] [[x],[y]]" and sequence.fields() == before
}

test "a lock on a mirror of the place refuses a move" {
  var sequence = linked("[[x],[y]] [[x],[y]]", [(0, 3)])
  fields = handles(sequence)
  sequence.lock(fields[0])
  expect sequence.move(fields[5], 4, :inside(fields[3])) fails refusal
    and refusal == :locked(fields[0])
}

test "a field can move into one that has no mirrors, and out again" {
  var sequence = parse("[ab] [c]")
  c = nth(sequence, 1)
  expect summary(sequence.move(c, 1)) == "3..4= 1..1=c, cursor 2"
  expect draw(sequence) == "[a[c]b] "
  expect summary(sequence.move(c, 4)) == "4..4=c 1..2=, cursor 4"
  expect draw(sequence) == "[ab] [c]"
}

test "a field can land beside a locked one, but can't enter or leave it" {
  var sequence = parse("[ab] [c]")
  (ab, c) = (nth(sequence, 0), nth(sequence, 1))
  sequence.lock(ab)
  expect sequence.move(c, 1) fails refusal and refusal == :locked(ab)
  expect sequence.move(c, 2).cursor == 3
  expect draw(sequence) == "[ab][c] "
  expect sequence.move(sequence.mark(0, 1), 4) fails refusal and refusal == :locked(ab)
}

test "a field that lands where it was, or is empty, still gives two replacements" {
  (drawing, to, expected) = each(
    ("[ab] [c]", 0, "0..2= 0..0=ab, cursor 2"),
    ("[ab] [c]", 2, "2..2=ab 0..2=, cursor 2"),
    ("a[]b", 1, "1..1= 1..1=, cursor 1"),
  )

  var sequence = parse(drawing)
  before = sequence.fields()
  expect summary(sequence.move(nth(sequence, 0), to)) == expected
  expect draw(sequence) == drawing and sequence.fields() == before
}

test "a field lands after any empty ones, unless it's given a place" {
  var sequence = parse("[][][a]")
  [first, second, a] = handles(sequence) else panic("there are three")
  _ = sequence.move(first, 0)
  expect handles(sequence) == [second, first, a]
  _ = sequence.move(a, 0, :before(first))
  expect handles(sequence) == [second, a, first] and draw(sequence) == "[][a][]"
}

test "a field moves past one item and back" {
  var sequence = plain("abcdef")
  field = sequence.mark(1, 3)
  expect summary(sequence.move(field, 4)) == "4..4=bc 1..3=, cursor 4"
  expect draw(sequence) == "ad[bc]ef"
  expect summary(sequence.move(field, 1)) == "2..4= 1..1=bc, cursor 3"
  expect draw(sequence) == "a[bc]def"
}

// A short stretch is cut from a long one, and joined to it, in a way of its own.
test "a field is moved, repeated, removed and unmarked just before a long stretch" {
  dots = ".".repeat(99)
  var sequence = parse("a[b]c.{dots}")
  field = nth(sequence, 0)
  expect summary(sequence.move(field, 3)) == "3..3=b 1..2=, cursor 3"
  expect draw(sequence) == "ac[b].{dots}"

  (added, change) = sequence.repeat(field, 4)
  expect draw(sequence) == "ac[b].[b]{dots}" and change.cursor == 5
  _ = sequence.remove(field)
  sequence.unmark(added)
  expect draw(sequence) == "ac.b{dots}"
}
