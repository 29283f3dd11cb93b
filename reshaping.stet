// Changes to a range of pieces, which are made in each copy of that range at once. A range goes
// from its first piece up to and including its last, and has a copy wherever its first run is
// shown.

part of layout

// Lists the fields that lie between the ends of a range or of a copy of it, from left to right.
pub fn Layout.fields_between(self, first: Size, last: Size) -> List<Field> {
  steps = @steps_into(first, last)
  @fields_where(entry => steps[entry.extent.first] > 0)
}

// Leaves only the first piece of a range and of each copy, and removes the fields that were in the
// others. No piece may show `unused`. Returns the new index of each old piece.
pub fn Layout.collapse(edit self, first: Size, last: Size, unused: Run) -> List<Size> {
  steps = @steps_into(first, last)
  @entries.retain((_, entry) => steps[entry.extent.first] == 0)

  // The runs themselves can't be substituted, since mirrors that stay may show them too.
  for piece, edit run in @pieces {
    if steps[piece] > 0 { run = unused }
  }

  @substitute(unused, [])
}

// Whether the way from one piece to another enters or leaves a field that has mirrors. Each field
// inside such a field has mirrors too, and a piece is in one just if its run is shown again.
pub fn Layout.crosses_a_mirror(self, from: Size, to: Size) -> Bool {
  @entries.any((_, entry) => entry.extent.has(from) != entry.extent.has(to))
    and (@is_shown_again(from) or @is_shown_again(to))
}

fn Layout.is_shown_again(self, piece: Size) -> Bool {
  @pieces[..piece].has(@pieces[piece]) or @pieces[piece + 1..].has(@pieces[piece])
}

// Rotates the pieces between the ends of a range and of each copy, so that `middle` comes first
// among them. Each edge goes with the piece on its inner side. Returns the new index of each piece.
pub fn Layout.rotate(edit self, first: Size, middle: Size, last: Size) -> List<Size> {
  steps = @steps_into(first, last)
  (ahead, behind) = (middle - first - 1, last - middle)
  moved = List<Size>.filled_by(steps.size, piece => piece + shift(steps[piece], ahead, behind))
  @pieces = List.filled_by(steps.size, piece => @pieces[piece + shift(steps[piece], behind, ahead)])
  for _, edit entry in @entries {
    entry.extent = Extent { first: moved[entry.extent.first], end: moved[entry.extent.end - 1] + 1 }
  }

  moved
}

// How far a piece moves when so many at the start of its range trade places with so many after
// them.
fn shift(step: Size, ahead: Int, behind: Int) -> Int {
  if step == 0 or step > ahead + behind { 0 } else if step <= ahead { behind } else { -ahead }
}

// Returns how far each piece is past the start of a range or of a copy, or 0 if it's in none.
fn Layout.steps_into(self, first: Size, last: Size) -> List<Size> {
  var steps = List<Size>.filled(@pieces.size, 0)
  for start, run in @pieces {
    if run != @pieces[first] { continue }
    for piece in start..start + last - first + 1 { steps[piece] = piece - start }
  }

  steps
}
