// Builds and edits large sequences in the built program, checks them, and prints how long it took.

import mirrors { Field, Sequence }
import ./helpers { check }

fn timed<E>(what: Str, work: fn() fails E) {
  started = Clock.monotonic()
  work()
  Console.print("{what}: {(Clock.monotonic() - started).ms()} ms")
}

// A million items, with a field in each hundred, in groups of ten.
fn long_contract() {
  var contract = Sequence.new(List.filled(1_000_000, '.')), fields = List<Field>()
  timed("mark 10,000 fields in a million items", () => {
    for i in 0..10_000 { fields.push(contract.mark(i * 100, i * 100 + 5)) }
  })

  timed("link 9,000 of them", () => {
    for i in 1_000..10_000 { _ = contract.link(fields[i % 1_000], fields[i]) }
  })

  timed("type 1,000 items, each in 10 mirrors", () => {
    var cursor = contract.span(fields[5_000]).end
    for _ in 0..1_000 { cursor = contract.insert(cursor, ['x']).cursor }
  })

  check(contract.size() == 1_010_000, "the contract's size")
  check(contract.contents(fields[0]).size == 1_005, "the first mirror")

  positions = List.filled_by(1_000, i => contract.span(fields[9_999 - i * 10]).end + 50)
  var by_hand = copy contract
  timed("mark and link 1,000 more", () => {
    for at in positions { _ = by_hand.link(fields[1], by_hand.mark(at, at)) }
  })

  timed("repeat a field 1,000 times instead", () => {
    for at in positions { _ = contract.repeat(fields[1], at) }
  })

  check(contract.items() == by_hand.items(), "the repeated items")
}

fn matching_halves() {
  var sequence = Sequence.new(List.filled(1_000_000, '.'))
  halves = [sequence.mark(0, 500_000), sequence.mark(500_000, 1_000_000)]
  for i in 0..10_000 { _ = sequence.mark(i * 100, i * 100 + 5) }
  timed("link two fields that each hold 5,000", () => { _ = sequence.link(halves[0], halves[1]) })
  check(sequence.delete(0, 1).replacements.size == 2, "the mirrored inner field")
}

fn deep_nesting() {
  var sequence = Sequence.new(['a'])
  timed("nest 5,000 locked fields", () => {
    for _ in 0..5_000 { sequence.lock(sequence.mark(0, 1)) }
  })

  timed("type 10 items beside them", () => {
    for at in 1..=10 { _ = sequence.insert(at, ['x']) }
  })

  check(sequence.fields().all(info => info.span.end == 1), "the locked spans")
}

// Adds fields that each hold two mirrors of the one before, and returns the last.
fn double(edit sequence: Sequence<Char>, first: Field, times: Int) -> Field {
  var field = first
  for _ in 0..times {
    end = sequence.size()
    outer = sequence.mark(end, end)
    halves = [sequence.mark(end, end, :inside(outer)), sequence.mark(end, end, :inside(outer))]
    for half in halves { _ = sequence.link(field, half) }
    field = outer
  }

  field
}

fn doubling() {
  var sequence = Sequence.new(['a'])
  field = sequence.mark(0, 1)
  timed("double a field 17 times", () => { _ = double(edit sequence, field, 17) })
  timed("replace an item that has 262,143 mirrors", () => {
    check(sequence.replace(0, 1, ['b']).replacements.size == 262_143, "the replacements")
  })

  check(sequence.items().all(item => item == 'b'), "the doubled items")
}

// Expects one call to look at each field just a few times. Among some 200,000 fields that takes
// milliseconds, and looking at each pair takes many seconds.
fn quickly<E>(what: Str, call: fn() fails E) { in_time(3s, what, call) }

fn in_time<E>(limit: Duration, what: Str, call: fn() fails E) {
  started = Clock.monotonic()
  timed(what, call)
  check(Clock.monotonic() - started < limit, "the time to {what}")
}

// Each call takes a few milliseconds. The limit leaves room for a slow or busy machine.
fn whole_clauses() {
  var contract = Sequence.new(List.filled(1_000_002, '.'))
  clause = contract.mark(1, 1_000_001)
  for i in 0..10_000 { _ = contract.mark(i * 100 + 1, i * 100 + 6) }
  in_time(500ms, "move 10,000 fields in a million items", () => {
    check(contract.move(clause, 1_000_002).cursor == 1_000_002, "the moved clause")
  })

  in_time(500ms, "move a field past them", () => {
    _ = contract.move(contract.mark(0, 1), 1_000_002)
  })

  saved = copy contract
  in_time(500ms, "repeat them", () => {
    check(contract.repeat(clause, 0).1.cursor == 1_000_000, "the repeated clause")
  })

  check(contract.fields().size == 20_003, "the repeated fields")
  contract.restore(saved)
  in_time(500ms, "type over them", () => {
    check(contract.fill(clause, ['x']).removed.size == 10_000, "the fields that were typed over")
  })

  contract.restore(saved)
  in_time(500ms, "remove them", () => {
    check(contract.remove(clause).removed.size == 10_001, "the removed fields")
  })

  contract.restore(saved)
  in_time(500ms, "delete everything", () => { _ = contract.delete(0, contract.size()) })
  check(contract.size() == 0 and contract.fields().is_empty(), "the cleared contract")
}

fn single_calls() {
  var sequence = Sequence.new(['a'])
  first = sequence.mark(0, 1)
  source = double(edit sequence, first, 15)
  target = sequence.mark(sequence.size(), sequence.size())
  quickly("link to an empty field", () => { _ = sequence.link(source, target) })
  quickly("unlink", () => sequence.unlink(target))
  quickly("link two fields again", () => { _ = sequence.link(source, target) })
  saved = copy sequence
  quickly("list the fields", () => { _ = sequence.fields() })
  quickly("list the mirrors", () => { _ = sequence.mirrors(first) })
  quickly("fill", () => { _ = sequence.fill(first, ['a', 'b']) })
  quickly("insert", () => { _ = sequence.insert(1, ['c']) })
  quickly("delete", () => { _ = sequence.delete(1, 3) })
  quickly("lock", () => sequence.lock(source))
  quickly("unlock", () => sequence.unlock(source))
  quickly("mark", () => { _ = sequence.mark(0, 1) })
  quickly("unmark", () => sequence.unmark(sequence.fields()[1].field))
  quickly("repeat a field that's full of mirrors", () => { _ = sequence.repeat(source, 0) })
  quickly("repeat a field in each mirror of another", () => {
    end = sequence.size()
    (_, change) = sequence.repeat(sequence.mark(end, end), sequence.span(first).end, :inside(first))
    check(change.replacements.size == 131_071, "the repeat's replacements")
  })

  quickly("restore", () => sequence.restore(saved))
  check(sequence.items() == saved.items(), "the restored items")
}

// The innermost pair of fields has 65,534 counterparts.
fn reworking_mirrors() {
  var sequence = Sequence.new(['a', 'b', 'c'])
  (first, a, b) = (sequence.mark(0, 3), sequence.mark(0, 1), sequence.mark(1, 2))
  last = double(edit sequence, first, 15)
  quickly("move a field and its counterparts", () => {
    check(
      sequence.move(a, 3, :inside(first)).replacements.size == 131_070,
      "the move's replacements",
    )
  })

  quickly("move a field that's full of mirrors", () => { _ = sequence.move(last, 0) })
  quickly("remove a field and its counterparts", () => {
    check(sequence.remove(b).removed.size == 65_535, "the removed counterparts")
  })

  quickly("type over a field and its counterparts", () => { _ = sequence.fill(first, ['x']) })
  check(sequence.items() == List.filled(65_535, 'x'), "the reworked items")
  quickly("delete all the mirrors", () => { _ = sequence.delete(0, sequence.size()) })
}

// The two fields are built alike, but nothing in one is linked to anything in the other.
fn matching_doubles() {
  var sequence = Sequence.new(['a', 'a'])
  (first, second) = (sequence.mark(0, 1), sequence.mark(1, 2))
  source = double(edit sequence, first, 15)
  target = double(edit sequence, second, 15)
  quickly("link two fields that match", () => { _ = sequence.link(source, target) })
  check(sequence.mirrors(first).has(second), "the innermost link")
}

// Each of the target's items is a mirror of the others, so all but one of the source's is replaced.
fn undivided_source() {
  var sequence = Sequence.new(List.filled(32 + 32 * 65_536, 'a'))
  (first, source) = (sequence.mark(0, 32), sequence.mark(32, sequence.size()))
  target = double(edit sequence, first, 16)
  quickly("link a field that holds none to one that's full of mirrors", () => {
    check(sequence.link(source, target).size == 65_535 + 131_071, "the link's replacements")
  })
}

fn main() {
  long_contract()
  matching_halves()
  deep_nesting()
  doubling()
  whole_clauses()
  single_calls()
  reworking_mirrors()
  matching_doubles()
  undivided_source()
}
