import ../mirrors { Replacement, Sequence }
import ./helpers { draw, linked, nth, parse }

test "the target takes the source's contents" {
  var sequence = parse("[Ann] and [?]")
  replacements = sequence.link(nth(sequence, 0), nth(sequence, 1))
  expect replacements == [Replacement { start: 8, end: 9, items: "Ann".char_list() }]
  expect draw(sequence) == "[Ann] and [Ann]"
}

test "linking fields that are already linked replaces nothing" {
  var sequence = parse("[a][a]")
  expect sequence.link(nth(sequence, 0), nth(sequence, 0)) == []
  expect sequence.link(nth(sequence, 0), nth(sequence, 1))
    == [Replacement { start: 1, end: 2, items: ['a'] }]
  expect sequence.link(nth(sequence, 1), nth(sequence, 0)) == []
  expect sequence.mirrors(nth(sequence, 0)) == [nth(sequence, 1)]
}

test "a link joins two whole groups" {
  sequence = linked("[a][b][c][d]", [(0, 2), (1, 3), (3, 0)])
  expect draw(sequence) == "[b][b][b][b]"
  expect sequence.mirrors(nth(sequence, 2)) == [0, 1, 3].map(number => nth(sequence, number))
}

test "an edit reaches each mirror, and the cursor stays in the one that was edited" {
  var sequence = linked("[ab]-[]-[]", [(0, 1), (0, 2)])
  change = sequence.replace(3, 4, "XYZ".char_list())
  expect draw(sequence) == "[XYZb]-[XYZb]-[XYZb]"
  expect change.replacements.map(it => (it.start, it.end)) == [(6, 7), (3, 4), (0, 1)]
  expect change.cursor == 8
}

test "empty mirrors at one position each get the insertion" {
  var sequence = linked("[][]", [(0, 1)])
  expect sequence.insert(0, ['X'], :inside(nth(sequence, 1))).cursor == 2
  expect draw(sequence) == "[X][X]"
}

test "an edit reaches the mirrors of the fields that enclose it, and of those that enclose those" {
  var sequence = linked("[x] [a[]b] [] [<[]>] []", [(0, 2), (1, 3), (1, 5), (4, 6)])
  expect draw(sequence) == "[x] [a[x]b] [a[x]b] [<[a[x]b]>] [<[a[x]b]>]"
  expect sequence.replace(18, 19, ['Y']).replacements.size == 5
  expect draw(sequence) == "[Y] [a[Y]b] [a[Y]b] [<[a[Y]b]>] [<[a[Y]b]>]"
}

test "a field that's marked in one mirror appears in the others" {
  var sequence = linked("[abc] []", [(0, 1)])
  field = sequence.mark(5, 6)
  expect draw(sequence) == "[a[b]c] [a[b]c]"
  expect field == nth(sequence, 3) and sequence.mirrors(field) == [nth(sequence, 1)]
  expect sequence.delete(0, 2).removed.size == 2 and draw(sequence) == "[c] [c]"
}

test "a field can't be linked to one that it encloses" {
  var sequence = parse("[[[a]]]")
  (source, target) = each((0, 1), (1, 0), (0, 2), (2, 0))
  expect sequence.link(nth(sequence, source), nth(sequence, target)) fails :contains_itself
  expect draw(sequence) == "[[[a]]]"
}

test "a field can't be linked to one that it encloses by way of mirrors" {
  var sequence = linked("[a[]] [b[]] [c[]]", [(2, 1), (4, 3)])
  expect draw(sequence) == "[a[b[c[]]]] [b[c[]]] [c[]]"
  (source, target) = each((0, 8), (8, 0))
  expect sequence.link(nth(sequence, source), nth(sequence, target)) fails :contains_itself
}

test "equal fields are linked along with the fields inside them" {
  var sequence = linked("[a[b]c] [a[b]c] []", [(3, 4)])
  fields = sequence.fields()
  replacements = sequence.link(nth(sequence, 0), nth(sequence, 2))
  expect replacements.map(it => (it.start, it.end)) == [(8, 9), (6, 7), (5, 6), (4, 5)]
  expect sequence.fields() == fields
  expect sequence.mirrors(nth(sequence, 1)) == [nth(sequence, 3), nth(sequence, 4)]
  _ = sequence.fill(nth(sequence, 4), ['X'])
  _ = sequence.delete(0, 1)
  expect draw(sequence) == "[[X]c] [[X]c] [X]"
}

test "links inside one field are carried into the other" {
  var sequence = linked("[[a][a][a]] [[a][a][a]]", [(1, 2), (6, 7), (0, 4)])
  _ = sequence.replace(0, 1, ['X'])
  expect draw(sequence) == "[[X][X][X]] [[X][X][X]]"
}

test "a target keeps its inner fields, and an equal source that has none gets copies" {
  expect draw(linked("[abc] [a[b]c]", [(0, 1)])) == "[a[b]c] [a[b]c]"
}

test "a link can't overwrite a target's inner fields" {
  drawing = each("[a[b]] [xy]", "[a[b]] [a[y]]", "[a[b]] [x[b]]")
  var sequence = parse(drawing)
  expect sequence.link(nth(sequence, 2), nth(sequence, 0)) fails :straddles_edge
  expect draw(sequence) == drawing
}

test "equal fields can't be linked if their inner fields are in different places" {
  drawing = each("[a[b]] [[a]b]", "[a[b]] [[a][b]]", "[[][]] [[[]]]", "[[a][bc]] [[ab][c]]")
  var sequence = parse(drawing)
  outer = sequence.fields().filter(info => info.depth == 0)
  expect sequence.link(outer[0].field, outer[1].field) fails :inner_fields_differ
  expect draw(sequence) == drawing
}

test "the items can be of any type" {
  var tune = Sequence<Int>.new([60, 62, 0])
  _ = tune.link(tune.mark(0, 2), tune.mark(3, 3))
  _ = tune.insert(4, [61])
  expect tune.items() == [60, 61, 62, 0, 60, 61, 62]
}

test "a link that puts 0.0 in the place of -0.0 says so" {
  var sequence = Sequence<F64>.new([0.0, -0.0])
  replacements = sequence.link(sequence.mark(0, 1), sequence.mark(1, 2))
  expect replacements.map(it => (it.start, it.end, it.items[0].bits())) == [(1, 2, 0)]
  expect sequence.items().map(it => it.bits()) == [0, 0]
}

test "an item that doesn't equal itself is copied by a link" {
  var sequence = Sequence<F64>.new([0.0 / 0.0, 1.0])
  replacements = sequence.link(sequence.mark(0, 1), sequence.mark(1, 2))
  expect replacements.map(it => (it.start, it.end)) == [(1, 2)]
  expect sequence.size() == 2 and sequence.items().all(it => it.is_nan())
}
