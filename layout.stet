// The structure of a sequence, apart from its items: which run each piece shows, and which pieces
// each field covers.
//
// There's exactly one field edge between each piece and the next, and a piece may be empty. So
// edges that are at the same position in the sequence still have a definite order, and an edit to
// the items never changes the layout.

import ./runs { Run }

pub type Field { id: Size }

// The pieces from `first` up to `end`, which isn't included.
pub data Extent { first: Size, end: Size }

pub fn Extent.of_piece(piece: Size) -> Extent { Extent { first: piece, end: piece + 1 } }

pub fn Extent.has(self, piece: Int) -> Bool { @first <= piece < @end }

pub data Entry { extent: Extent }

pub type Layout {
  pub readonly pieces: List<Run>,
  pub readonly entries: Map<Field, Entry>,
  next_id: Size,
}

// Returns a layout with no fields, whose only piece shows run 0.
pub fn Layout.new() -> Layout { Layout { pieces: [0], entries: Map(), next_id: 0 } }

// Returns the number of fields that enclose each piece.
pub fn Layout.depths(self) -> List<Int> {
  var depths = List.filled(@pieces.size + 1, 0)
  for _, entry in @entries {
    depths[entry.extent.first] += 1
    depths[entry.extent.end] -= 1
  }

  for piece in 1..depths.size { depths[piece] += depths[piece - 1] }
  depths.pop()
  depths
}

// Puts some runs in the place of every piece that shows `run`. Returns the new index of each old
// piece, and then the new number of pieces.
pub fn Layout.substitute(edit self, run: Run, parts: [Run]) -> ignorable List<Size> {
  var pieces = List<Run>(), moved: List<Size> = [0]
  for shown in @pieces {
    if shown == run { pieces.extend(parts) } else { pieces.push(shown) }
    moved.push(pieces.size)
  }

  @pieces = pieces
  for _, edit entry in @entries {
    entry.extent = Extent { first: moved[entry.extent.first], end: moved[entry.extent.end] }
  }

  moved
}

// Adds a field that covers an extent.
pub fn Layout.add_field(edit self, extent: Extent) -> Field {
  field = Field { id: @next_id }
  @next_id += 1
  @entries[field] = Entry { extent }
  field
}
