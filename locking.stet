// Protecting fields from edits.

part of mirrors

// Refuses any change to a field's contents until it's unlocked. That protects its mirrors too, and
// any field that's linked to one inside it. It can still be marked in, and be a link's source.
pub fn Sequence.lock(edit self, field: Field) fails Refusal {
  claim if not (old self).has(field) { fails :unknown_field }
  claim succeeds == (old self).has(field) and succeeds == @is_locked(field)
  claim @differs_only_in_lock(field, old self)

  _ = @entry(field)
  @layout.set_locked(field, true)
  proof renaming_keeps_form(@layout, old @layout)
}

// Removes this field's own lock. A lock on a mirror or on an enclosing field still protects it.
pub fn Sequence.unlock(edit self, field: Field) fails Refusal {
  claim if not (old self).has(field) { fails :unknown_field }
  claim succeeds == (old self).has(field) and not @is_locked(field)
  claim @differs_only_in_lock(field, old self)

  _ = @entry(field)
  @layout.set_locked(field, false)
  proof renaming_keeps_form(@layout, old @layout)
}

// Returns, for each run, a locked field that shows it, if there is one.
fn Sequence.locks(self) -> List<Field?> {
  claim result.size == @store.runs.size
  claim every _, entry in @layout.entries {
    if entry.is_locked {
      every run in @layout.pieces_of(entry.extent) { result[run] is not none }
    }
  }

  claim every run, lock in result {
    if lock is some(field) {
      @is_locked(field) and @layout.pieces_of(@layout.entries[field].extent).has(run)
    }
  }

  var locks = List<Field?>.filled(@store.runs.size, none)
  for field, entry in @layout.entries {
    if not entry.is_locked { continue }
    for run in @layout.pieces_of(entry.extent) { locks[run] = field }
  }

  locks
}
