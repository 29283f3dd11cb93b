// An editable sequence with nested fields. A change inside one field appears in all of its mirrors,
// which are the fields that are linked to it.

pub module

// The calls.
part marking, editing, covering, moving, repeating, linking, patching, locking

// The steps that several calls share.
part locating, cutting, freeing

// What's proved, and the lemmas that prove it.
part laws, terms
part proofs/marking, proofs/editing, proofs/covering, proofs/moving, proofs/repeating
part proofs/patching, proofs/stretches, proofs/cutting, proofs/keeping

import ./layout {
  Entry, Extent, Layout, Range, are_nested, blanked_out, copy_is_rotated, counterpart_after,
  counterpart_is_copy, counterparts_are_linked, cut_keeps_form, field_and_range,
  first_run_stays_inside, inner_copy, is_outside, is_rotation, join_keeps_form,
  last_run_stays_in_range, joined_runs_go_together, level_runs_go_together, owner,
  pairing_restores_form, pairs_are_merged, range_copy, removal_keeps_form, renaming_keeps_form,
  rotated, rotated_index, rotated_whole, rotation_leaves_gap, rotation_permutes,
  runs_are_shared_by_mirrors, shared_first_run, shared_run, split_unlinks, winners_will_mirror,
}
import ./runs {
  Run, are_ascending, first_pieces, is_within_a_piece, items_at, items_at_spell, items_of,
  offsets_of, origin, run_at, show_same_items, spelled, spelled_alike, spelled_as_long,
  spelled_filled, spelled_in_thirds, spelled_items_at, spelled_joined, spelled_permuted,
  spelled_slice, spelled_substituted, substituted, substituted_nowhere, substituted_runs,
  substituted_slice, typed_in_piece,
}
import ./store { Store }
import ./winners { merging_keeps_sizes, winners_of }

// A handle, which refers to one field. Nothing ties it to its sequence, so use it only with the one
// that it came from, or with a later copy of that one. Undoing and redoing with `restore` never
// makes it name another field. But a copy that's edited on its own may give the same handle to a
// new field, and it names that field there, and wherever that copy is restored.
//
// Handles can be compared, and be keys of a Map or a Set.
pub type Field = layout.Field

// The items from `start` up to `end`, which isn't included.
pub data Span { start: Int, end: Int }

// Where a span lies, for when its position alone doesn't say, as between two fields that touch.
// `before` and `after` mean next to the field, with no other edge in between.
pub type Place = anywhere | inside(Field) | before(Field) | after(Field)

// A field as it is now. Its depth is the number of fields that enclose it. `is_locked` is about
// its own lock, and not those that protect it from elsewhere.
pub data FieldInfo { field: Field, span: Span, depth: Int, is_locked: Bool }

// Why a call changed nothing. `locked` names a locked field that the change would have reached.
pub type Refusal =
  | out_of_range
  | unknown_field
  | straddles_edge
  | locked(Field)
  | contains_itself
  | inner_fields_differ

Refusal is Shown {
  fn text(self) -> Text {
    match self {
      :out_of_range => "the span is backward, or isn't within the sequence or the given place"
      :unknown_field => "the sequence has no such field"
      :straddles_edge => "the span straddles a field's edge"
      :locked(_) => "the change would reach a locked field"
      :contains_itself => "the change would make a field contain itself, or a copy of itself"
      :inner_fields_differ => "the fields to link have inner fields in different places"
    }
  }
}

pub type Sequence<T: Owned + Copy + Equal> { store: Store<T>, layout: Layout }
  // A call that's refused changes nothing.
  claim every pub method {
    if fails { identical(self, old self) }
  }
  // What's locked never changes. `unlock` and `restore` have claims of their own.
  claim every pub method except [unlock, restore] { @keeps_locked_fields(old self) }
  // No link is lost. The other calls each say which ones they break, or which fields they remove.
  claim every pub method except [unlink, unmark, restore, replace, delete, fill, remove] {
    @keeps_links(old self)
  }
  // A handle stays used for good, and a new field never gets one that's used.
  claim every method { @layout.remembers_handles(old @layout) }
  claim every method except [restore] { @layout.reuses_no_handle(old @layout) }
  claim every run in @layout.pieces { run < @store.runs.size }
  claim @layout.is_well_formed()

// Returns a sequence that has no fields yet.
pub fn Sequence.new(items: [T]) -> Sequence<T> {
  claim identical(result.all_items(), items)

  Sequence { store: Store.new(items), layout: Layout.new() }
}

// Goes back to a copy of this sequence, or forward again. It takes exactly the copy's items,
// fields, handles, links and locks, whatever has been locked or linked since. A handle whose field
// isn't in the copy is refused until a copy that has it is restored, and no new field ever gets it.
pub fn Sequence.restore(edit self, take saved: Sequence<T>) {
  claim identical(@store.runs, old saved.store.runs)
    and @layout.has_same_structure(old saved.layout)
  claim @layout.remembers_handles(old saved.layout)

  @store = take saved.store
  @layout.restore(take saved.layout)
}

pub fn Sequence.size(self) -> Int {
  claim result == @all_items().size

  @offsets()[@layout.pieces.size]
}

pub fn Sequence.items(self) -> List<T> {
  claim identical(result, @all_items())

  items_of(@store.runs, @layout.pieces)
}

// Returns where a field is now.
pub fn Sequence.span(self, field: Field) -> Span fails Refusal {
  claim if not @has(field) { fails :unknown_field }
  claim succeeds == @has(field)
  claim if succeeds {
    result.start == @start_of(field) and result.end == @end_of(field)
  }

  span_of(@entry(field).extent, @offsets())
}

// Returns the items in a field, including those in the fields that it encloses.
pub fn Sequence.contents(self, field: Field) -> List<T> fails Refusal {
  claim if not @has(field) { fails :unknown_field }
  claim succeeds == @has(field)
  claim if succeeds { identical(result, @items_in(field)) }

  items_of(@store.runs, @layout.pieces_of(@entry(field).extent))
}

// Lists all the fields from left to right, with each one ahead of those that it encloses.
pub fn Sequence.fields(self) -> List<FieldInfo> {
  claim every field, _ in @layout.entries {
    any info in result { info.field == field }
  }

  claim every info in result {
    @has(info.field)
      and info.span.start == @start_of(info.field)
      and info.span.end == @end_of(info.field)
      and info.is_locked == @is_locked(info.field)
  }

  offsets = @offsets()
  depths = @layout.depths()
  @layout.fields_where(_ => true).map(field => {
    Entry { extent, is_locked, .. } = @layout.entries[field]
    FieldInfo { field, span: span_of(extent, offsets), depth: depths[extent.first] - 1, is_locked }
  })
}

fn Sequence.entry(self, field: Field) -> Entry fails Refusal {
  @layout.entries.get(field) else fail :unknown_field
}

fn Sequence.offsets(self) -> List<Int> { offsets_of(@store.runs, @layout.pieces) }

// Returns the number of items in the pieces from `first` up to `end`, and looks at no others.
fn Sequence.size_between(self, first: Size, end: Size) -> Int {
  require first <= end <= @layout.pieces.size

  claim result == @offset_of(end) - @offset_of(first)

  offsets_of(@store.runs, @layout.pieces[first..end])[end - first]
}

fn span_of(extent: Extent, offsets: [Int]) -> Span {
  Span { start: offsets[extent.first], end: offsets[extent.end] }
}
