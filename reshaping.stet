// Changes to a range of pieces, which are made in each copy of that range at once. A range goes
// from its first piece up to and including its last, and has a copy wherever its first run is
// shown.

part of layout

// Lists the fields that lie between the ends of a range or of a copy of it, from left to right.
pub fn Layout.fields_between(self, first: Size, last: Size) -> List<Field> {
  steps = @steps_into(first, last)
  @fields_where(entry => steps[entry.extent.first] > 0)
}

// Leaves only the first piece of a range and of each copy, and removes the fields that were in the
// others. No piece may show `unused`. Returns the new index of each old piece.
pub fn Layout.collapse(edit self, first: Size, last: Size, unused: Run) -> List<Size> {
  steps = @steps_into(first, last)
  @entries.retain((_, entry) => steps[entry.extent.first] == 0)

  // The runs themselves can't be substituted, since mirrors that stay may show them too.
  for piece, edit run in @pieces {
    if steps[piece] > 0 { run = unused }
  }

  @substitute(unused, [])
}

// Returns how far each piece is past the start of a range or of a copy, or 0 if it's in none.
fn Layout.steps_into(self, first: Size, last: Size) -> List<Size> {
  var steps = List<Size>.filled(@pieces.size, 0)
  for start, run in @pieces {
    if run != @pieces[first] { continue }
    for piece in start..start + last - first + 1 { steps[piece] = piece - start }
  }

  steps
}
