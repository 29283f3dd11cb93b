// Helpers that build and check sequences. In a drawing, brackets stand for the edges of fields.

import ../mirrors { Change, Field, Place, Replacement, Sequence }

pub fn plain(text: Str) -> Sequence<Char> { Sequence.new(text.char_list()) }

// A character whose `==` ignores case, so two that are equal can still be told apart.
pub type Letter { char: Char }

Letter is Equal {
  fn equals(self, other: Letter) -> Bool { @char.lower_ascii() == other.char.lower_ascii() }
}

Letter is Shown {
  fn text(self) -> Text { "{@char}" }
}

data Bracket { start: Int, end: Int, parent: Int? }

pub fn parse(drawing: Str) -> Sequence<Char> { parse_as(drawing, char => char) }

pub fn letters(drawing: Str) -> Sequence<Letter> { parse_as(drawing, char => Letter { char }) }

fn parse_as<T: Owned + Copy + Equal + Shown>(drawing: Str, item_of: fn(Char) -> T) -> Sequence<T> {
  var items = List<T>(), brackets = List<Bracket>(), open = List<Int>()
  for char in drawing.chars {
    match char {
      '[' => {
        brackets.push(Bracket { start: items.size, end: items.size, parent: open.last() })
        open.push(brackets.size - 1)
      }
      ']' => brackets[open.pop() else panic("the brackets match")].end = items.size
      else => items.push(item_of(char))
    }
  }

  var sequence = Sequence.new(items), fields = List<Field>()
  for Bracket { start, end, parent } in brackets {
    place: Place = if parent is some(index) { :inside(fields[index]) } else { :anywhere }
    fields.push(sequence.mark(start, end, place))
  }

  expect draw(sequence) == drawing
  sequence
}

pub fn text_of<T: Shown>(items: [T]) -> Text { items.map(item => "{item}").join("") }

pub fn draw<T: Owned + Copy + Equal + Shown>(sequence: Sequence<T>) -> Text {
  items = sequence.items()
  var text = "", drawn = 0, open_ends = List<Int>()
  for info in sequence.fields() {
    while open_ends.size > info.depth and open_ends.pop() is some(end) {
      text.add("{text_of(items[drawn..end])}]")
      drawn = end
    }

    text.add("{text_of(items[drawn..info.span.start])}[")
    drawn = info.span.start
    open_ends.push(info.span.end)
  }

  for end in reverse open_ends {
    text.add("{text_of(items[drawn..end])}]")
    drawn = end
  }

  text + text_of(items[drawn..])
}

// Returns the field whose opening bracket has this number, counting from 0.
pub fn nth<T: Owned + Copy + Equal>(sequence: Sequence<T>, number: Int) -> Field {
  sequence.fields()[number].field
}

pub fn text_in(sequence: Sequence<Char>, field: Field) -> Text {
  Text.from_chars(sequence.contents(field))
}

// Parses a drawing, and then links fields by their numbers in it, each as a source and a target.
pub fn linked(drawing: Str, links: [(Int, Int)]) -> Sequence<Char> {
  var sequence = parse(drawing)
  fields = sequence.fields().map(info => info.field)
  for (source, target) in links { _ = sequence.link(fields[source], fields[target]) }
  sequence
}

// Lists the handles of all the fields, in the order of their opening brackets.
pub fn handles(sequence: Sequence<Char>) -> List<Field> { sequence.fields().map(it => it.field) }

// Writes some replacements, as in "4..6=XY 0..2=XY".
pub fn written<T: Owned + Shown>(replacements: [Replacement<T>]) -> Text {
  replacements.map(it => "{it.start}..{it.end}={text_of(it.items)}").join(" ")
}

// Writes a change's replacements and cursor, as in "4..6=XY 0..2=XY, cursor 6".
pub fn summary(change: Change<Char>) -> Text {
  "{written(change.replacements)}, cursor {change.cursor}"
}

// Expects every call to refuse a handle.
pub fn expect_unknown<T: Owned + Copy + Equal>(edit sequence: Sequence<T>, handle: Field) {
  expect sequence.span(handle) fails :unknown_field
  expect sequence.contents(handle) fails :unknown_field
  expect sequence.mirrors(handle) fails :unknown_field
  expect sequence.fill(handle, []) fails :unknown_field
  expect sequence.remove(handle) fails :unknown_field
  expect sequence.move(handle, -1) fails :unknown_field
  expect sequence.repeat(handle, -1) fails :unknown_field
  expect sequence.lock(handle) fails :unknown_field
  expect sequence.unlock(handle) fails :unknown_field
  expect sequence.unlink(handle) fails :unknown_field
  expect sequence.unmark(handle) fails :unknown_field

  other = sequence.fields().first()?.field else handle
  expect sequence.link(handle, other) fails :unknown_field
  expect sequence.link(other, handle) fails :unknown_field
  for place in [Place.inside(handle), Place.before(handle), Place.after(handle)] {
    expect sequence.insert(0, [], place) fails :unknown_field
    expect sequence.replace(0, 1, [], place) fails :unknown_field
    expect sequence.mark(0, 0, place) fails :unknown_field
    expect sequence.move(other, -1, place) fails :unknown_field
    expect sequence.repeat(other, -1, place) fails :unknown_field
  }
}
