// Times small calls in a million words in the built program, and measures its peak memory.
// tests/speed.tests and tests/memory.tests have tighter limits, in steps and bytes.

import mirrors { Field, Sequence, Span }
import unix { Process }
import ./helpers { check }

const calls = 1_000
const starts: List<Int> = List.filled_by(calls, i => i * 1_000)

fn words(count: Int) -> List<Text> { List.filled_by(count, i => "word{i % 1000}") }

fn long_text() -> Sequence<Text> { Sequence.new(words(1_000_000)) }

data Usage { cpu_micros: Int, peak_bytes: Int }

fn usage() -> Usage {
  :ok(user, system, peak_bytes) = Process.resource_usage() else panic("usage can be read")
  Usage { cpu_micros: user + system, peak_bytes }
}

// Expects some calls to take about as long as some others. They're made in turn, so that a busy
// machine slows both.
fn compare<E>(what: Str, call: fn(Int) fails E, baseline: fn(Int) fails E) {
  var taken = 0, allowed = 0
  for i in 0..calls {
    started = usage().cpu_micros
    call(i)
    between = usage().cpu_micros
    baseline(i)
    taken += between - started
    allowed += usage().cpu_micros - between
  }

  Console.print("{what}: {taken / 1000} ms, against {allowed / 1000} ms")
  check(taken <= 2 * allowed + 50_000, "the time to {what}")
}

fn refilling() {
  pasted = words(100_000)
  var text = Sequence.new(words(1_000))
  for at in 0..1_000 {
    field = text.mark(at, at + 1)
    _ = text.fill(field, pasted)
    _ = text.fill(field, pasted[at..at + 1])
    _ = text.insert(at + 1, pasted, :after(field))
    _ = text.delete(at + 1, at + 100_001)
  }

  Console.print("refill 1,000 fields: a peak of {usage().peak_bytes / 1_000_000} MB")
  check(text.items() == words(1_000), "the refilled words")
  check(usage().peak_bytes < 100_000_000, "the peak memory")
}

fn marking(direction: Str, positions: [Int]) {
  var marked = long_text(), typed = long_text(), fields = List<Field>()
  compare(
    "mark going {direction}",
    i => fields.push(marked.mark(positions[i], positions[i] + 5)),
    i => { _ = typed.insert(positions[i], ["new"]) },
  )

  var removed = copy marked, emptied = copy marked
  compare(
    "remove going {direction}",
    i => { _ = removed.remove(fields[i]) },
    i => {
      _ = emptied.fill(fields[i], [])
      emptied.unmark(fields[i])
    },
  )

  check(removed.items() == emptied.items(), "the words that are left")
  compare(
    "unmark going {direction}",
    i => marked.unmark(fields[i]),
    i => { _ = typed.insert(positions[i], ["new"]) },
  )

  check(marked.items() == words(1_000_000), "the unmarked words")
}

fn repeating() {
  var repeated = long_text()
  field = repeated.mark(0, 5)
  var linked = copy repeated
  compare(
    "repeat",
    i => { _ = repeated.repeat(field, starts[i] + 50) },
    i => {
      _ = linked.link(field, linked.mark(starts[i] + 50, starts[i] + 50))
    },
  )

  check(repeated.items() == linked.items(), "the repeated words")
}

fn moving() {
  var moved = long_text(), typed = long_text()
  field = moved.mark(10, 15)
  compare(
    "move past one word",
    i => { _ = moved.move(field, [16, 10][i % 2]) },
    i => {
      _ = if i % 2 == 0 { typed.insert(16, ["new"]) } else { typed.delete(16, 17) }
    },
  )

  check(moved.items() == typed.items(), "the moved words")
}

fn main() {
  refilling()  // This is first, since it looks at the peak so far.
  marking("right", starts)
  marking("left", starts.reversed())
  repeating()
  moving()
}
