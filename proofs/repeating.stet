// Lemmas about repeating a field.

part of mirrors

// Marking an empty field, typing a field's contents in it and linking the two add up to a repeat.
proof fn steps_make_repeat<T: Owned + Copy + Equal>(
  now: Sequence<T>,
  typed: Sequence<T>,
  marked: Sequence<T>,
  was: Sequence<T>,
  field: Field,
  at: Int,
  added: Field,
  change: Change<T>,
) {
  require was.has(field) and not was.has(added)
  require marked.keeps_everything(was) and was.carries_to_mirrors(at, at, change.replacements)
  require typed.follows_edit(marked, at, at, was.items_in(field), change)
  require typed.keeps(field, marked) and change.removed.size == 0
  require typed.has(added) and identical(typed.items_in(added), was.items_in(field))
  require change.cursor == typed.end_of(added) == typed.start_of(added) + was.items_in(field).size
  require now.keeps_everything(typed) and now.keeps_span(added, typed)
  require now.are_linked(field, added)

  claim now.follows_repeat(was, field, at, added, change)
}

proof fn repeat_only_adds<T: Owned + Copy + Equal>(
  now: Sequence<T>,
  typed: Sequence<T>,
  marked: Sequence<T>,
  was: Sequence<T>,
  added: Field,
) {
  require marked.only_adds_fields(was) and marked.keeps_everything(was)
  require every field, _ in was.layout.entries { not marked.are_linked(field, added) }
  require identical(typed.layout, marked.layout) and typed.keeps_locked_fields(marked)
  require now.keeps_everything(typed) and now.layout.adds_no_lock(typed.layout)
  require every a, _ in typed.layout.entries {
    every b, _ in typed.layout.entries {
      typed.are_linked(a, added)
        or typed.are_linked(b, added)
        or now.are_linked(a, b) == typed.are_linked(a, b)
    }
  }

  claim now.only_adds_fields(was) and now.keeps_locked_fields(was)
}
