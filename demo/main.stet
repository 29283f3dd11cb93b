// A contract template. The tenant's name appears three times, twice inside a clause that's
// repeated, and the rent is locked.

import mirrors { Change, Field, Sequence }

// Marks the first occurrence of a phrase. The template is ASCII, so its bytes count characters.
fn mark_phrase(edit lease: Sequence<Char>, phrase: Str) -> Field {
  start = Text.from_chars(lease.items()).find_bytes(phrase) else panic("the template has it")
  lease.mark(start, start + phrase.size)
}

fn show(title: Str, lease: Sequence<Char>) {
  Console.print("{title}\n  {Text.from_chars(lease.items())}")
}

// An editor would apply these replacements to its own buffer, in order, and then move its cursor.
fn show_change(change: Change<Char>) {
  for it in change.replacements {
    Console.print("  replace {it.start}..{it.end} with \"{Text.from_chars(it.items)}\"")
  }

  Console.print("  move the cursor to {change.cursor}")
}

fn main() {
  var lease = Sequence.new("Tenant: NAME. WHO pays $900. To repeat: AGAIN.".char_list())
  name = mark_phrase(edit lease, "NAME")
  payer = mark_phrase(edit lease, "WHO")
  rent = mark_phrase(edit lease, "$900")
  clause = mark_phrase(edit lease, "WHO pays $900")
  reminder = mark_phrase(edit lease, "AGAIN")
  _ = lease.link(name, payer)
  _ = lease.link(clause, reminder)
  lease.lock(rent)
  show("The template:", lease)

  change = lease.fill(name, "Ann".char_list())
  show("Fill in the name:", lease)
  show_change(change)

  typed = lease.insert(lease.span(reminder).start + 3, " Lee".char_list())
  show("Add to it in the reminder:", lease)
  show_change(typed)

  end = lease.span(reminder).end
  _ = lease.delete(end - 1, end) catch refusal {
    show("Lower the rent in the reminder? No, {refusal}.", lease)
  }
}
