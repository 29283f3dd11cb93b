// A generic claim is only proved for the item types that this package's own code uses, and a
// program that imports it takes the claims as given. So this has them proved for the most awkward
// kind of item.

import ./mirrors { Sequence }

// A note may not equal itself, since its length may be NaN, and two that differ may be equal.
pub type Note { beats: F64, lyric: Text }

Note is Equal {
  fn equals(self, other: Note) -> Bool { @beats == other.beats }
}

pub fn use_every_call(notes: [Note], start: Int, end: Int) {
  var tune = Sequence.new(notes)
  (a, b) = (tune.mark(start, end), tune.mark(end, tune.size()))
  saved = copy tune
  _ = tune.link(a, b)
  _ = tune.replace(start, end, tune.items())
  _ = tune.insert(start, tune.contents(a))
  _ = tune.delete(start, tune.span(a).end)
  _ = tune.fill(a, notes)
  for info in tune.fields() { tune.lock(info.field) }
  for field in tune.mirrors(a) { tune.unlock(field) }
  tune.unlink(a)
  tune.unmark(b)
  _ = tune.move(a, end)
  _ = tune.repeat(a, start)
  _ = tune.remove(a)
  tune.restore(saved)
}
