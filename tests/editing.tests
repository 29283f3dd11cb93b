import ../mirrors { Change, Refusal, Replacement }
import ./helpers { draw, nth, parse, plain }

test "an edit returns its replacement and the cursor" {
  var sequence = plain("a cat sat")
  change = sequence.replace(2, 5, "tiger".char_list())
  expect draw(sequence) == "a tiger sat"
  expect change == Change {
    replacements: [Replacement { start: 2, end: 5, items: "tiger".char_list() }],
    cursor: 7,
  }
}

fn edited(drawing: Str, start: Int, end: Int, text: Str) -> Text {
  var sequence = parse(drawing)
  _ = sequence.replace(start, end, text.char_list())
  draw(sequence)
}

test "fields move, grow and shrink with their items" {
  expect edited("ab[c[de]f]g", 0, 1, "XYZ") == "XYZb[c[de]f]g"
  expect edited("ab[c[de]f]g", 4, 4, "XY") == "ab[c[dXYe]f]g"
  expect edited("ab[c[de]f]g", 2, 3, "") == "ab[[de]f]g"
  expect edited("ab[c[de]f]g", 6, 7, "XY") == "ab[c[de]f]XY"
}

test "a field outlives its contents, and can be typed in again" {
  var sequence = parse("a[bc]d")
  expect sequence.delete(1, 3).cursor == 1
  expect draw(sequence) == "a[]d"
  expect sequence.insert(1, ['X']).cursor == 2
  expect draw(sequence) == "a[X]d"
}

test "an insertion at an edge goes into the deepest field, and then the earliest" {
  expect edited("a[b]c", 1, 1, "X") == "a[Xb]c"
  expect edited("a[b]c", 2, 2, "X") == "a[bX]c"
  expect edited("[a[b]]", 2, 2, "X") == "[a[bX]]"
  expect edited("[a][b]", 1, 1, "X") == "[aX][b]"
  expect edited("[a][[b]]", 1, 1, "X") == "[a][[Xb]]"
}

test "an edit that straddles an edge changes nothing" {
  drawing = "ab[cd][ef]g[]h"
  var sequence = parse(drawing)
  (start, end) = each((1, 3), (3, 5), (5, 7), (1, 5), (3, 8))
  expect sequence.delete(start, end) fails :straddles_edge
  expect draw(sequence) == drawing
}

test "an edit that covers whole fields removes them" {
  expect edited("ab[cd][ef]g[]h", 1, 4, "") == "a[ef]g[]h"
  expect edited("ab[cd][ef]g[]h", 2, 6, "") == "abg[]h"
  expect edited("ab[cd][ef]g[]h", 6, 8, "") == "ab[cd][ef]"
  expect edited("ab[cd][ef]g[]h", 0, 8, "") == ""
}

test "an edit that's backward or out of range changes nothing" {
  var sequence = parse("a[b]c")
  (start, end) = each((-1, 1), (2, 1), (3, 4), (4, 4), (Int.min_value(), Int.max_value()))
  expect sequence.replace(start, end, ['X']) fails :out_of_range
  expect draw(sequence) == "a[b]c"
}

test "each refusal says what was wrong" {
  (refusal, words) = each(
    (Refusal.out_of_range, "isn't within"),
    (Refusal.unknown_field, "no such field"),
    (Refusal.straddles_edge, "straddles"),
    (Refusal.locked(nth(parse("[]"), 0)), "locked"),
    (Refusal.contains_itself, "a copy of itself"),
    (Refusal.inner_fields_differ, "inner fields"),
  )

  expect "{refusal}".contains(words)
}
