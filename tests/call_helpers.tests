// Random calls, for the tests of what calls cost. random_steps.tests checks their answers.

import random
import ../mirrors { Sequence, Span }

pub type Call =
  | insert
  | replace
  | delete
  | fill
  | remove
  | move
  | repeat
  | mark
  | unmark
  | link
  | unlink

// Makes a call whose positions are all in a zone, on fields that aren't locked. It may be refused.
pub fn Call.make(
  self,
  edit sequence: Sequence<Int>,
  zone: Span,
  items: [Int],
  edit rng: random.Rng,
) {
  [a, b] = [0, 1].map(_ => zone.start + rng.below(zone.end - zone.start + 1)) else panic("two")
  (start, end) = (min(a, b), max(a, b))
  fields = sequence.fields().filter(it => not it.is_locked).map(it => it.field)
  {
    match self {
      :insert => _ = sequence.insert(a, items)
      :replace => _ = sequence.replace(start, end, items)
      :delete => _ = sequence.delete(start, end)
      :fill => _ = sequence.fill(rng.choice(fields) else return, items)
      :remove => _ = sequence.remove(rng.choice(fields) else return)
      :move => _ = sequence.move(rng.choice(fields) else return, a)
      :repeat => _ = sequence.repeat(rng.choice(fields) else return, a)
      :mark => _ = sequence.mark(start, end)
      :unmark => sequence.unmark(rng.choice(fields) else return)
      :link => _ = sequence.link(rng.choice(fields) else return, rng.choice(fields) else return)
      :unlink => sequence.unlink(rng.choice(fields) else return)
    }
  } catch _ {}
}
