// Helpers that measure what calls cost. They count work and bytes, so a busy machine doesn't
// matter.

import runtime
import sim
import tasks
import ../mirrors { Sequence }

pub fn words(count: Int) -> List<Text> { List.filled_by(count, i => "word{i % 1000}") }

// Returns the bytes that a sequence holds once it's built.
pub fn bytes_held<T: Owned + Copy + Equal, E: Copy>(build: fn() -> Sequence<T> fails E) -> Int {
  counting_bytes(() => {
    before = bytes_left()
    sequence = build()
    held = before - bytes_left()
    _ = sequence.size()  // This keeps it alive until it's been measured.
    held
  })
}

// Bytes are only counted under a limit.
pub fn counting_bytes<R: Owned + Copy, E: Copy>(work: fn() -> R fails E) -> R {
  tasks.isolated(limits: tasks.Limits { memory: 1 << 30 }, () => work())
}

pub fn bytes_left() -> Int {
  runtime.read(:memory_left) else panic("bytes are being counted")
}

// Returns the steps that some work takes. Shifting an item along a list is one step. Moving it to a
// new list takes twice as long, so each Int's worth of new memory counts as another.
pub fn steps_of<E>(work: fn() fails E) -> Int {
  before = steps_so_far()
  bytes = sim.bytes_allocated(work)
  steps_so_far() - before + bytes / 8
}

fn steps_so_far() -> Int {
  runtime.read(:test_steps) else panic("a test counts its steps")
}
