import random
import ../mirrors { Sequence, Span }
import ./call_helpers { Call }
import ./cost_helpers { steps_of, words }

const long = 1_000_000
const starts: List<Int> = List.filled_by(200, i => i * long / 200)

fn long_text() -> Sequence<Int> { Sequence.new(List.filled(long, 0)) }

// The most steps that are about as many as some others.
fn about(steps: Int) -> Int { steps + steps / 4 }

fn in_either_order<T: Copy>(items: [T]) -> List<T> {
  if each(false, true) { items.reversed() } else { items.list() }
}

fn steps_to_type(positions: [Int]) -> Int {
  var text = long_text()
  steps_of(() => {
    for at in positions { _ = text.insert(at, [1]) }
  })
}

// Where a long stretch is from the calls. If it's `:apart`, there's a field's edge in between.
type Side = before | after | apart

test "a call shifts only a long stretch that's just after it, and only once" (seed: u32) {
  side = each(Side.all)
  var rng = random.new(seed), text = Sequence.new(List.filled(long + 20, 0))
  if side == :apart { text.lock(text.mark(20, long + 20)) }

  // A list grows by doubling, so only the first insertion into a long one needs more room.
  _ = text.insert(10, [1])
  for _ in 0..60 {
    // Links and repeats can double the size.
    if text.size() > long + 200 or text.fields().size > 50 { break }
    start = if side == :before { long } else { 0 }
    zone = Span { start, end: start + text.size() - long }
    call = Call.all[rng.below(Call.all.size)]
    steps = steps_of(() => call.make(edit text, zone, List.filled(rng.below(4), 1), edit rng))
    expect steps <= long / 10 + if side == :after { long } else { 0 }
  }
}

test "marking takes no longer than typing, in either order" {
  var text = long_text()
  positions = in_either_order(starts)
  steps = steps_of(() => {
    for at in positions { _ = text.mark(at, at + 5) }
  })

  expect steps <= about(steps_to_type(positions))
}

test "unmarking takes no longer than typing, in either order" {
  var text = long_text()
  fields = in_either_order(starts.map(at => text.mark(at, at + 5)))
  steps = steps_of(() => {
    for field in fields { text.unmark(field) }
  })

  expect steps <= about(steps_to_type(starts))
}

test "moving a field past one item takes no longer than typing there" {
  var text = long_text()
  field = text.mark(10, 15)
  steps = steps_of(() => {
    for to in [16, 10].repeat(10) { _ = text.move(field, to) }
  })

  expect steps <= about(steps_to_type([16].repeat(20)))
}

test "a repeat takes no longer than a mark and a link" {
  positions = starts.map(at => at + 50)
  var repeated = long_text()
  field = repeated.mark(0, 5)
  var by_hand = copy repeated
  steps = steps_of(() => {
    for at in positions { _ = repeated.repeat(field, at) }
  })

  baseline = steps_of(() => {
    for at in positions { _ = by_hand.link(field, by_hand.mark(at, at)) }
  })

  expect steps <= about(baseline)
}

test "removing a field takes no longer than emptying and unmarking it, in either order" {
  is_deleted = each(false, true)
  var removed = long_text()
  fields = in_either_order(starts.map(at => removed.mark(at + 1, at + 6)))
  var by_hand = copy removed
  steps = steps_of(() => {
    for field in fields {
      Span { start, end } = removed.span(field)
      _ = if is_deleted { removed.delete(start - 1, end + 1) } else { removed.remove(field) }
    }
  })

  baseline = steps_of(() => {
    for field in fields {
      _ = by_hand.fill(field, [])
      by_hand.unmark(field)
    }
  })

  expect steps <= about(baseline)
}

test "removing a long field takes no longer than emptying and unmarking it" {
  var removed = Sequence.new(words(10_000))
  field = removed.mark(1, 9_999)
  var by_hand = copy removed
  baseline = steps_of(() => {
    _ = by_hand.fill(field, [])
    by_hand.unmark(field)
  })

  expect steps_of(() => { _ = removed.remove(field) }) <= about(baseline)
}
