// Takes the same random steps in a Sequence and in the model, and compares them after each one.

import random
import ../mirrors { Change, Field, Place, Refusal, Replacement, Sequence, Span }
import ./helpers { expect_unknown }
import ./model { Edited, Model, Refused, Replaced, Token, Where, pitch_of }

// The sequence's `==` sees only a note's pitch, and these tests compare the whole number.
type Note { number: Int }

Note is Equal {
  fn equals(self, other: Note) -> Bool { pitch_of(@number) == pitch_of(other.number) }
}

fn notes(items: [Int]) -> List<Note> { items.map(number => Note { number }) }
fn numbers(items: [Note]) -> List<Int> { items.map(note => note.number) }

fn in_numbers(replacements: [Replacement<Note>]) -> List<Replaced> {
  replacements.map(it => Replaced { start: it.start, end: it.end, items: numbers(it.items) })
}

// `handles` has the Field for each of the model's fields, as it was when that first appeared.
data Pair {
  sequence: Sequence<Note>,
  model: Model,
  handles: Map<Int, Field> = Map(),
  copies: List<(Sequence<Note>, Model)> = [],
}

fn Pair.new(items: [Int]) -> Pair {
  Pair {
    sequence: Sequence.new(notes(items)),
    model: Model { tokens: items.map(item => Token.item(item)) },
  }
}

// The steps that build structure come up most often, so that deep structures are reached.
table Step | weight: Int {
  replace  | 3
  insert   | 1
  delete   | 1
  fill     | 1
  remove   | 1
  move     | 3
  repeat   | 2
  mark     | 4
  link     | 4
  unlink   | 2
  unmark   | 1
  lock     | 1
  unlock   | 2
  save     | 2
  restore  | 1
}

const steps: List<Step> = Step.all.flat_map(step => List.filled(step.weight, step))

test "a sequence agrees with the model" (seed: u32) {
  var rng = random.new(seed)
  for _ in 0..4 {
    var pair = Pair.new(random_items(edit rng, 10))

    // Links and repeats can double the size, and the model is too slow for a large one.
    for _ in 0..100 {
      if pair.model.tokens.size > 100 { break }
      pair.take_step(steps[rng.below(steps.size)], edit rng)
      pair.compare()
    }
  }
}

// Random steps seldom build two fields that match and have several links inside them.
test "a link between matching fields agrees with the model" (seed: u32) {
  var rng = random.new(seed)
  for _ in 0..4 {
    // The notes are all equal and all different, in three phrases of six.
    var pair = Pair.new(List.filled_by(18, i => 2 * i))
    phrases = [0, 6, 12].map(start => pair.mark_span(start, start + 6))
    divided = [0, 6, 12].filter(_ => rng.below(4) > 0)
    for _ in 0..6 {
      (at, size) = (rng.below(5), [0, 1, 1, 1, 2][rng.below(5)])
      for start in divided {
        _ = pair.mark_span(start + at, start + at + size) catch Refused.straddles_edge { continue }
      }
    }

    for _ in 0..rng.below(10) {
      source = pair.random_field(edit rng)
      alike = pair.model.fields().filter(it => pair.size_of(it) == pair.size_of(source))
      pair.link(source, alike[rng.below(alike.size)])
      pair.compare()
    }

    for _ in 0..rng.below(3) { pair.take_step(:lock, edit rng) }
    pair.link(phrases[rng.below(3)], phrases[rng.below(3)])
    pair.compare()
  }
}

// Random steps seldom rework the inside of a field that has mirrors, some of them inside others.
test "reworking a linked field agrees with the model" (seed: u32) {
  var rng = random.new(seed)
  for _ in 0..4 {
    var pair = Pair.new(List.filled_by(8, i => i))
    outer = pair.mark_span(0, 6)
    for _ in 0..5 {
      start = rng.below(8)
      _ = pair.mark_span(start, min(8, start + rng.below(4))) catch Refused.straddles_edge {
        continue
      }
    }

    for source in [pair.random_field(edit rng), outer, pair.random_field(edit rng)] {
      at = rng.below(pair.sequence.size() + 1)
      if pair.model.tokens.size < 50 { pair.link(source, pair.mark_span(at, at)) }
      pair.compare()
    }

    for _ in 0..12 {
      if pair.model.fields().is_empty() or pair.model.tokens.size > 100 { break }
      field = pair.random_field(edit rng)
      if rng.below(3) > 0
          and pair.model.enclosing(pair.model.first_gap(field) - 1).last() is some(parent) {
        to = pair.span_of(parent).start + rng.below(pair.size_of(parent) + 1)
        pair.move(field, to, :inside(parent), :inside(pair.handles[parent]))
      } else {
        step = [Step.replace, :fill, :remove, :move, :repeat, :lock][rng.below(6)]
        pair.take_step(step, edit rng)
      }

      pair.compare()
    }
  }
}

// There are only two different pitches, so fields that aren't linked are often equal.
fn random_items(edit rng: random.Rng, most: Int) -> List<Int> {
  List.filled_by(rng.below(most + 1), _ => rng.below(100))
}

fn Pair.random_field(self, edit rng: random.Rng) -> Int {
  fields = @model.fields()
  fields[rng.below(fields.size)]
}

fn Pair.take_step(edit self, step: Step, edit rng: random.Rng) {
  if @model.fields().is_empty() { return @mark(edit rng) }
  field = @random_field(edit rng)
  handle = @handles[field]
  match step {
    :replace => {
      (span, near, place) = @random_span(edit rng, [2, 6][rng.below(2)])
      items = random_items(edit rng, 3)
      @check_change(
        (edit model) => model.replace(span.start, span.end, items, near),
        (edit it) => it.replace(span.start, span.end, notes(items), place),
      )
    }
    :insert => {
      (span, near, place) = @random_span(edit rng, 0)
      at = span.start
      items = random_items(edit rng, 3)
      @check_change(
        (edit model) => model.replace(at, at, items, near),
        (edit it) => it.insert(at, notes(items), place),
      )
    }
    :delete => {
      (span, _, _) = @random_span(edit rng, [2, 6][rng.below(2)])
      @check_change(
        (edit model) => model.replace(span.start, span.end, [], :anywhere),
        (edit it) => it.delete(span.start, span.end),
      )
    }
    :fill => @fill(field, random_items(edit rng, 3))
    :remove => @check_change((edit model) => model.remove(field), (edit it) => it.remove(handle))
    :move => {
      (Span { start, .. }, near, place) = @random_span(edit rng, 0)
      @move(field, start, near, place)
    }
    :repeat => {
      (Span { start, .. }, near, place) = @random_span(edit rng, 0)
      @repeat(field, start, near, place)
    }
    :mark => @mark(edit rng)
    :link => @link(field, @random_field(edit rng))
    :unlink => {
      @model.unlink(field)
      @sequence.unlink(handle)
    }
    :unmark => _ = @call_both((edit model) => model.unmark(field), (edit it) => it.unmark(handle))
    :lock => {
      @model.locked.add(field)
      @sequence.lock(handle)
    }
    :unlock => {
      _ = @model.locked.swap_remove(field)
      @sequence.unlock(handle)
    }
    :save => @copies.push((@sequence, @model))
    :restore => {
      // Going far back would keep the structures small.
      (sequence, model) = rng.choice(@copies.last_items(3)) else return
      @sequence.restore(sequence)
      @model.restore(model)
    }
  }
}

// Makes a call in the model and in the sequence, and returns the two answers. If the model refuses
// it, this expects the sequence to do so for the same reason, and returns none.
fn Pair.call_both<Modeled: Owned, Answer: Owned>(
  edit self,
  modeled: fn(edit Model) -> Modeled fails Refused,
  call: fn(edit Sequence<Note>) -> Answer fails Refusal,
) -> (Modeled, Answer)? {
  answer = modeled(edit @model) catch expected {
    expect call(edit @sequence) fails refusal and @is_refusal(refusal, expected)
    return none
  }

  (answer, call(edit @sequence))
}

// Expects an edit or a move to do what another does in the model.
fn Pair.check_change(
  edit self,
  modeled: fn(edit Model) -> Edited fails Refused,
  call: fn(edit Sequence<Note>) -> Change<Note> fails Refusal,
) {
  before = @model.items()
  (edited, change) = @call_both(modeled, call) else return
  @compare_change(before, change, edited)
}

fn Pair.compare_change(self, before: [Int], change: Change<Note>, edited: Edited) {
  expect change.cursor == edited.cursor
  expect in_numbers(change.replacements) == edited.replacements
  expect change.removed == edited.removed.map(field => @handles[field])
  expect replayed(before, change.replacements) == @model.items()
}

fn Pair.fill(edit self, field: Int, items: [Int]) {
  handle = @handles[field]
  span = @span_of(field)
  near = @model.place_to_fill(field)
  @check_change(
    (edit model) => model.replace(span.start, span.end, items, near),
    (edit it) => {
      change = it.fill(handle, notes(items))
      expect numbers(it.contents(handle)) == items
      change
    },
  )
}

fn Pair.move(edit self, field: Int, to: Int, near: Where, place: Place) {
  handle = @handles[field]
  @check_change(
    (edit model) => model.move(field, to, near),
    (edit it) => it.move(handle, to, place),
  )
}

fn Pair.repeat(edit self, field: Int, at: Int, near: Where, place: Place) {
  (before, handle) = (@model.items(), @handles[field])
  ((added, edited), (added_handle, change)) = @call_both(
    (edit model) => model.repeat(field, at, near),
    (edit it) => it.repeat(handle, at, place),
  ) else return

  @handles[added] = added_handle
  @compare_change(before, change, edited)
}

fn Pair.mark(edit self, edit rng: random.Rng) {
  (Span { start, end }, near, place) = @random_span(edit rng, 6)
  (field, handle) = @call_both(
    (edit model) => model.mark(start, end, near),
    (edit it) => it.mark(start, end, place),
  ) else return

  @handles[field] = handle
}

fn Pair.mark_span(edit self, start: Int, end: Int) -> Int {
  field = @model.mark(start, end, :anywhere)
  @handles[field] = @sequence.mark(start, end)
  field
}

fn Pair.link(edit self, source: Int, target: Int) {
  before = @model.items()
  (from, to) = (@handles[source], @handles[target])
  (replaced, replacements) = @call_both(
    (edit model) => model.link(source, target),
    (edit it) => it.link(from, to),
  ) else return

  expect replayed(before, replacements) == @model.items()
  expect in_numbers(replacements) == replaced
}

// Returns a span that's sometimes invalid, and a place for it as each side writes it.
fn Pair.random_span(self, edit rng: random.Rng, longest: Int) -> (Span, Where, Place) {
  size = rng.below(longest + 1) * rng.below(2) - if rng.below(30) == 0 { 1 } else { 0 }
  fields = @model.fields()
  if fields.is_empty() or rng.below(2) == 0 {
    start = rng.below(@sequence.size() + 2)
    return (Span { start, end: start + size }, :anywhere, :anywhere)
  }

  field = fields[rng.below(fields.size)]
  handle = @handles[field]
  Span { start, end } = @sequence.span(handle)
  at = start + rng.below(end - start + 1)
  match rng.below(4) {
    0 => (Span { start: start - size, end: start }, :before(field), :before(handle))
    1 => (Span { start: end, end: end + size }, :after(field), :after(handle))
    else => (Span { start: at, end: at + size }, :inside(field), :inside(handle))
  }
}

fn Pair.span_of(self, field: Int) -> Span {
  Span {
    start: @model.position(@model.first_gap(field)),
    end: @model.position(@model.last_gap(field)),
  }
}

fn Pair.size_of(self, field: Int) -> Int { @span_of(field).end - @span_of(field).start }

fn Pair.compare(edit self) {
  items = @model.items()
  expect numbers(@sequence.items()) == items and @sequence.size() == items.size
  fields = @model.fields()
  infos = @sequence.fields()
  expect infos.size == fields.size
  for i, field in fields {
    expect @handles.get_or_insert(field, infos[i].field) == infos[i].field
  }

  expect Set.of(@handles.values()).size == @handles.size
  for field, handle in @handles {
    if not fields.has(field) { expect_unknown(edit @sequence, handle) }
  }

  for i, info in infos {
    field = fields[i]
    Span { start, end } = @span_of(field)
    expect info.span == Span { start, end } and @sequence.span(info.field) == info.span
    expect info.depth == @model.enclosing(@model.first_gap(field) - 1).size
    expect info.is_locked == @model.locked.has(field)

    mirrors = @sequence.mirrors(info.field)
    expect mirrors == @model.group(field).filter(it => it != field).map(it => @handles[it])
    expect numbers(@sequence.contents(info.field)) == items[start..end]
    if mirrors.first() is some(mirror) {
      expect numbers(@sequence.contents(mirror)) == items[start..end]
    }
  }
}

fn replayed(items: [Int], replacements: [Replacement<Note>]) -> List<Int> {
  var result = copy items
  for it in replacements { result.replace_range(it.start, it.end, numbers(it.items)) }
  result
}

// If several locks are in the way, a refusal may name any one of them.
fn Pair.is_refusal(self, refusal: Refusal, expected: Refused) -> Bool {
  match expected {
    :out_of_range => refusal == :out_of_range
    :straddles_edge => refusal == :straddles_edge
    :locked(fields) => fields.any(field => refusal == :locked(@handles[field]))
    :contains_itself => refusal == :contains_itself
    :inner_fields_differ => refusal == :inner_fields_differ
  }
}
