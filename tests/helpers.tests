// Sequences of characters, written as text in which brackets stand for the edges of fields.

import ../mirrors { Field, Place, Sequence }

pub fn plain(text: Str) -> Sequence<Char> { Sequence.new(text.char_list()) }

data Bracket { start: Int, end: Int, parent: Int? }

pub fn parse(drawing: Str) -> Sequence<Char> {
  var items = List<Char>(), brackets = List<Bracket>(), open = List<Int>()
  for char in drawing.chars {
    match char {
      '[' => {
        brackets.push(Bracket { start: items.size, end: items.size, parent: open.last() })
        open.push(brackets.size - 1)
      }
      ']' => brackets[open.pop() else panic("the brackets match")].end = items.size
      else => items.push(char)
    }
  }

  var sequence = Sequence.new(items), fields = List<Field>()
  for Bracket { start, end, parent } in brackets {
    place: Place = if parent is some(index) { :inside(fields[index]) } else { :anywhere }
    fields.push(sequence.mark(start, end, place))
  }

  expect draw(sequence) == drawing
  sequence
}

pub fn draw(sequence: Sequence<Char>) -> Text {
  items = sequence.items()
  var text = "", drawn = 0, open_ends = List<Int>()
  for info in sequence.fields() {
    while open_ends.size > info.depth and open_ends.pop() is some(end) {
      text.add("{Text.from_chars(items[drawn..end])}]")
      drawn = end
    }

    text.add("{Text.from_chars(items[drawn..info.span.start])}[")
    drawn = info.span.start
    open_ends.push(info.span.end)
  }

  for end in reverse open_ends {
    text.add("{Text.from_chars(items[drawn..end])}]")
    drawn = end
  }

  text + Text.from_chars(items[drawn..])
}

// Returns the field whose opening bracket has this number, counting from 0.
pub fn nth(sequence: Sequence<Char>, number: Int) -> Field { sequence.fields()[number].field }

pub fn text_in(sequence: Sequence<Char>, field: Field) -> Text {
  Text.from_chars(sequence.contents(field))
}

// Parses a drawing, and then links fields by their numbers in it, each as a source and a target.
pub fn linked(drawing: Str, links: [(Int, Int)]) -> Sequence<Char> {
  var sequence = parse(drawing)
  fields = sequence.fields().map(info => info.field)
  for (source, target) in links { _ = sequence.link(fields[source], fields[target]) }
  sequence
}
