import ../mirrors { Span }
import ./helpers { draw, plain, text_in }

test "a field has the span and the contents that were marked" {
  var sequence = plain("Dear Ann,")
  name = sequence.mark(5, 8)
  expect draw(sequence) == "Dear [Ann],"
  expect sequence.span(name) == Span { start: 5, end: 8 }
  expect text_in(sequence, name) == "Ann" and sequence.size() == 9
}

// Marks each span of "abcdef" in turn.
fn marked(spans: [(Int, Int)]) -> Text {
  var sequence = plain("abcdef")
  for (start, end) in spans { _ = sequence.mark(start, end) }
  draw(sequence)
}

test "fields nest in whichever order they're marked" {
  expect marked([(1, 5), (2, 3)]) == "a[b[c]de]f"
  expect marked([(2, 3), (1, 5)]) == "a[b[c]de]f"
  expect marked([(0, 3), (3, 6), (0, 6)]) == "[[abc][def]]"
  expect marked([(0, 6), (3, 6), (0, 3)]) == "[[abc][def]]"
  expect marked([(0, 1), (0, 2), (5, 6), (4, 6), (0, 6)]) == "[[[a]b]cd[e[f]]]"
}

test "a field with the same items as another goes inside it" {
  var sequence = plain("abc")
  outer = sequence.mark(1, 2)
  inner = sequence.mark(1, 2)
  expect draw(sequence) == "a[[b]]c"
  expect sequence.fields().map(info => info.field) == [outer, inner]
}

test "an empty field stays outside the fields that it touches" {
  expect marked([(1, 3), (1, 1), (3, 3)]) == "a[][bc][]def"
  expect marked([(1, 1), (3, 3), (1, 3)]) == "a[][bc][]def"
  expect marked([(1, 3), (2, 2)]) == "a[b[]c]def"
}

test "empty fields at one position keep the order in which they were marked" {
  var sequence = plain("")
  first = sequence.mark(0, 0)
  second = sequence.mark(0, 0)
  expect draw(sequence) == "[][]"
  expect sequence.fields().map(info => info.field) == [first, second]
}

test "a field can't overlap just a part of another" {
  var sequence = plain("abcdef")
  _ = sequence.mark(2, 4)
  (start, end) = each((1, 3), (3, 5), (0, 3), (3, 6))
  expect sequence.mark(start, end) fails :straddles_edge
  expect draw(sequence) == "ab[cd]ef"
}

test "a span that's backward or out of range can't be marked" {
  var sequence = plain("abc")
  (start, end) = each((-1, 1), (2, 1), (0, 4), (4, 4), (Int.min_value(), Int.max_value()))
  expect sequence.mark(start, end) fails :out_of_range
  expect draw(sequence) == "abc"
}
