import ../mirrors { Place }
import ./helpers { draw, linked, nth, parse }

test "an insertion can go in each place at one position" {
  var sequence = parse("[a][][b]")
  (place, expected) = each(
    (Place.inside(nth(sequence, 0)), "[aX][][b]"),
    (Place.after(nth(sequence, 0)), "[a]X[][b]"),
    (Place.inside(nth(sequence, 1)), "[a][X][b]"),
    (Place.before(nth(sequence, 2)), "[a][]X[b]"),
    (Place.inside(nth(sequence, 2)), "[a][][Xb]"),
  )

  expect sequence.insert(1, ['X'], place).cursor == 2
  expect draw(sequence) == expected
}

test "an empty field can be marked at the edge of another, inside it" {
  var sequence = parse("[a]")
  _ = sequence.mark(1, 1, :inside(nth(sequence, 0)))
  _ = sequence.mark(1, 1, :before(nth(sequence, 1)))
  expect draw(sequence) == "[a[][]]"
}

test "a span has to be in the place that's given" {
  var sequence = parse("a[b]c[d]e")
  field = nth(sequence, 0)
  place = each(Place.inside(field), Place.before(field), Place.after(field))
  expect sequence.insert(5, ['X'], place) fails :out_of_range
  expect sequence.mark(5, 5, place) fails :out_of_range
  expect draw(sequence) == "a[b]c[d]e"
}

test "fill replaces a field's contents, even beside another field" {
  var sequence = parse("[a][]")
  expect sequence.fill(nth(sequence, 1), "XY".char_list()).cursor == 3
  expect sequence.fill(nth(sequence, 0), []).cursor == 0
  expect draw(sequence) == "[][XY]"
}

test "fill types over an inner field" {
  var sequence = parse("[a[b]]")
  expect sequence.fill(nth(sequence, 0), ['X']).cursor == 1 and draw(sequence) == "[X]"
}

test "filling an empty field types into the deepest one inside it, and so into that one's mirrors" {
  var sequence = linked("[[]] []", [(1, 2)])
  expect sequence.fill(nth(sequence, 0), ['X']).cursor == 1
  expect draw(sequence) == "[[X]] [X]"
}

test "an empty field that holds two mirrors gets the items once, ahead of them" {
  var sequence = linked("[[][]]", [(1, 2)])
  expect sequence.fill(nth(sequence, 0), ['X']).cursor == 1
  expect draw(sequence) == "[X[][]]"
}

// The random steps seldom leave this many fields empty.
test "a blank field holds just what it's filled with, whatever is linked or locked in it" {
  var sequence = parse(each("[[][][]]", "[[[]][]]", "[[][[]]]", "[[[][]]]"))
  fields = sequence.fields().map(info => info.field)
  _ = sequence.link(fields[each(1..4)], fields[each(1..4)]) catch :contains_itself { return }
  if each(true, false) { sequence.lock(fields[each(1..4)]) }
  _ = sequence.fill(fields[0], ['X'])
  expect sequence.contents(fields[0]) == ['X']
}

test "typing where a name was deleted goes into the field before it, unless it's given a place" {
  var before = linked("[Mr][Jo] [Jo]", [(1, 2)])
  expect before.delete(2, 4).cursor == 2 and draw(before) == "[Mr][] []"

  var inside = copy before
  expect before.insert(2, "Al".char_list()).cursor == 4
  expect draw(before) == "[MrAl][] []"
  expect inside.insert(2, "Al".char_list(), :inside(nth(inside, 1))).cursor == 4
  expect draw(inside) == "[Mr][Al] [Al]"
}

test "an edit that's placed before a field can't cover another" {
  var sequence = parse("a[b]c[d]e")
  (b, d) = (nth(sequence, 0), nth(sequence, 1))
  expect sequence.replace(0, 3, ['X'], :before(d)) fails :out_of_range
  change = sequence.replace(0, 3, ['X'])
  expect draw(sequence) == "X[d]e" and change.cursor == 1 and change.removed == [b]
}
