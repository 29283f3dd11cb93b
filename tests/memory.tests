import random
import ../mirrors { Sequence, Span }
import ./call_helpers { Call }
import ./cost_helpers { bytes_held, bytes_left, counting_bytes, words }

// An Int takes 8 bytes, and a list may have room for four times its items.
fn byte_limit(sequence: Sequence<Int>) -> Int {
  4 * 8 * sequence.size() + 1_000 * (sequence.fields().size + 1)
}

test "after any calls, memory follows the items and fields that are left" (seed: u32) {
  counting_bytes(() => {
    var rng = random.new(seed)
    before = bytes_left()
    var sequence = Sequence<Int>.new([])
    for _ in 0..rng.below(100) { _ = sequence.mark(0, 0) }
    for _ in 0..100 {
      // Links and repeats can double the size.
      if sequence.size() > 100_000 or sequence.fields().size > 300 { break }
      call = Call.all[rng.below(Call.all.size)]
      zone = Span { start: 0, end: sequence.size() }
      call.make(edit sequence, zone, List.filled([0, 1, 100, 3_000][rng.below(4)], 0), edit rng)
      held = before - bytes_left()
      expect held <= byte_limit(sequence)
    }
  })
}

fn marked_words(count: Int) -> Sequence<Text> {
  var sequence = Sequence.new(words(count))
  for at in 0..count { _ = sequence.mark(at, at + 1) }
  sequence
}

test "fields that were each filled with many words take no more memory than before" {
  held = bytes_held(() => {
    var sequence = marked_words(20)
    for info in sequence.fields() {
      _ = sequence.fill(info.field, words(1_000))
      _ = sequence.fill(info.field, words(1))
    }

    sequence
  })

  expect held <= 2 * bytes_held(() => marked_words(20))
}

test "words that were pasted between fields take no memory once they're deleted" {
  held = bytes_held(() => {
    var sequence = marked_words(20)
    for info in sequence.fields() {
      _ = sequence.insert(info.span.end, words(1_000), :after(info.field))
      _ = sequence.delete(info.span.end, info.span.end + 1_000)
    }

    sequence
  })

  expect held <= 2 * bytes_held(() => marked_words(20))
}

test "fields that are gone take no memory" {
  is_at_once = each(false, true)
  held = bytes_held(() => {
    var sequence = marked_words(200)
    if is_at_once { _ = sequence.delete(1, 200) }
    for info in sequence.fields()[1..] { sequence.unmark(info.field) }
    _ = sequence.delete(1, sequence.size())
    sequence
  })

  expect held <= 2 * bytes_held(() => marked_words(1))
}
