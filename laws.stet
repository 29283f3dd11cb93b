// The laws that hold of every sequence. What a call guarantees is claimed at the top of that call,
// and terms.stet defines the words that both use. None of this is compiled.

part of mirrors

// A field's contents are the items of the sequence that are in its span.
pub proof fn contents_are_in_span(sequence: Sequence<Int>, field: Field) {
  require sequence.has(field)

  spec start = sequence.start_of(field)
  spec end = sequence.end_of(field)

  claim start <= end <= sequence.all_items().size
  claim sequence.items_in(field) == sequence.all_items()[start..end]
}

// Linked fields always hold equal contents.
pub proof fn mirrors_are_equal(sequence: Sequence<Int>, a: Field, b: Field) {
  require sequence.are_linked(a, b)

  claim sequence.items_in(a) == sequence.items_in(b)
}

// No field ever contains a copy of itself.
pub proof fn no_field_encloses_its_mirror(sequence: Sequence<Int>, a: Field, b: Field) {
  require sequence.are_linked(a, b)

  claim not sequence.encloses(a, b)
}

// Two fields are either apart, or one is inside the other.
pub proof fn fields_nest(sequence: Sequence<Int>, a: Field, b: Field) {
  require sequence.has(a) and sequence.has(b)

  spec (a_start, a_end) = (sequence.start_of(a), sequence.end_of(a))
  spec (b_start, b_end) = (sequence.start_of(b), sequence.end_of(b))

  claim a_end <= b_start
    or b_end <= a_start
    or (a_start <= b_start and b_end <= a_end)
    or (b_start <= a_start and a_end <= b_end)
}

// Each field that's inside another has a counterpart in each of that one's mirrors, and is linked
// to it.
pub proof fn mirrors_have_the_same_fields(
  sequence: Sequence<Int>,
  a: Field,
  b: Field,
  inner: Field,
) {
  require sequence.are_linked(a, b) and sequence.encloses(a, inner)

  claim any other, _ in sequence.layout.entries {
    sequence.encloses(b, other)
      and sequence.are_linked(inner, other)
      and sequence.are_counterparts(inner, other)
  }

  inner_copy(sequence.layout, a, b, inner)
}

// A field has no other counterparts: each is a copy of it, in a mirror of a field that encloses it.
pub proof fn counterparts_are_in_mirrors(sequence: Sequence<Int>, field: Field, other: Field) {
  require sequence.are_counterparts(field, other) and field != other

  spec entries = sequence.layout.entries
  spec distance = entries[other].extent.first - entries[field].extent.first

  claim sequence.are_linked(field, other)
  claim any a, _ in entries {
    any b, _ in entries {
      a != b and sequence.encloses(a, field) and sequence.layout.is_copy(a, b, distance)
    }
  }

  counterpart_is_copy(sequence.layout, field, other)
  shared_run(sequence.layout, entries[field].extent.first - 1, entries[other].extent.first - 1)
}
