// Sequences of characters, written as text in which brackets stand for the edges of fields.

import ../mirrors { Field, Sequence }

pub fn plain(text: Str) -> Sequence<Char> { Sequence.new(text.char_list()) }

pub fn parse(drawing: Str) -> Sequence<Char> {
  var items = List<Char>(), spans = List<(Int, Int)>(), open = List<Int>()
  for char in drawing.chars {
    match char {
      '[' => {
        open.push(spans.size)
        spans.push((items.size, items.size))
      }
      ']' => spans[open.pop() else panic("the brackets match")].1 = items.size
      else => items.push(char)
    }
  }

  var sequence = Sequence.new(items)
  for (start, end) in spans { _ = sequence.mark(start, end) }
  expect draw(sequence) == drawing
  sequence
}

pub fn draw(sequence: Sequence<Char>) -> Text {
  items = sequence.items()
  var text = "", drawn = 0, open_ends = List<Int>()
  for info in sequence.fields() {
    while open_ends.size > info.depth and open_ends.pop() is some(end) {
      text.add("{Text.from_chars(items[drawn..end])}]")
      drawn = end
    }

    text.add("{Text.from_chars(items[drawn..info.span.start])}[")
    drawn = info.span.start
    open_ends.push(info.span.end)
  }

  for end in reverse open_ends {
    text.add("{Text.from_chars(items[drawn..end])}]")
    drawn = end
  }

  text + Text.from_chars(items[drawn..])
}

pub fn text_in(sequence: Sequence<Char>, field: Field) -> Text {
  Text.from_chars(sequence.contents(field))
}
