// Joining fields into groups.

part of mirrors

// Lists the other fields that are linked to this one, from left to right.
pub fn Sequence.mirrors(self, field: Field) -> List<Field> fails Refusal {
  group = @entry(field).group
  @layout.entries
    .filter_map((other, entry) => if other != field and entry.group == group {
      other
    } else {
      none
    })
    .sorted_by(other => @layout.entries[other].extent.first)
}

// Links two fields, along with the mirrors that they already have. The target and its mirrors take
// the source's contents, and each gets a linked copy of every field inside the source.
//
// Returns the replacements in the order that an edit does, and none if the contents were equal.
pub fn Sequence.link(edit self, source: Field, target: Field) -> List<Replacement<T>>
    fails Refusal {
  from = @entry(source)
  to = @entry(target)
  if from.group == to.group { return [] }
  if @layout.holds_copy(from.extent, to.extent) or @layout.holds_copy(to.extent, from.extent) {
    fail :contains_itself
  }

  if to.extent.size() > 1 { fail :straddles_edge }

  run = @layout.pieces[to.extent.first]
  contents = @contents(source)
  var replacements = List<Replacement<T>>()
  if @runs[run] != contents {
    if @locks()[run] is some(field) { fail :locked(field) }
    replacements = @rewrite(run, Span { start: 0, end: @runs[run].size }, contents)
  }

  @layout.substitute(run, copy @layout.pieces_of(from.extent))
  @layout.copy_inner_fields(source, target)
  @layout.merge_groups(source, target)
  @discard(run)
  replacements
}

// Frees a run that no piece shows. The last run takes its number.
fn Sequence.discard(edit self, run: Run) {
  @runs.swap_remove(run)
  @layout.substitute(@runs.size, [run])
}
