// The structure of a sequence, apart from its items: which run each piece shows, and which pieces
// each field covers.
//
// There's exactly one field edge between each piece and the next, and a piece may be empty. So
// edges that are at the same position in the sequence still have a definite order. An edit within
// one piece leaves the layout alone, and one that covers fields removes them and their pieces.
//
// Linked fields show the same runs, and that's all that keeps their contents equal. They also have
// the same inner fields, so every piece that shows a run is directly inside a field of one group.
// shape.stet states that for the proofs.

part shape, reshaping
part proofs/mirrors
part proofs/substituting
part proofs/adding
part proofs/adopting
part proofs/pairing
part proofs/splitting, proofs/removing
part proofs/ranges, proofs/collapsing, proofs/rotating

import ./room { can_table_keep_room }
import ./runs {
  Run, are_moved, are_paired, origin, substituted, substituted_nowhere, substituted_pieces,
  substituted_slice,
}
import ./winners { are_winners, merged_run }

pub type Field { id: Size }

// Without this, other packages couldn't compare handles or use them as keys.
Field is Equal

// The pieces from `first` up to `end`, which isn't included.
pub data Extent { first: Size, end: Size }

pub fn Extent.of_piece(piece: Size) -> Extent { Extent { first: piece, end: piece + 1 } }

pub fn Extent.has(self, piece: Int) -> Bool { @first <= piece < @end }

pub fn Extent.size(self) -> Int { @end - @first }

// The edges of two fields never coincide, so this is false of a field and itself.
pub fn Extent.encloses(self, inner: Extent) -> Bool { @first < inner.first and inner.end < @end }

pub fn Extent.moved_by(self, distance: Int) -> Extent {
  Extent { first: @first + distance, end: @end + distance }
}

// Fields are linked if they're in the same group.
pub type Group = Size

pub data Entry { extent: Extent, group: Group, is_locked: Bool = false }

pub type Layout {
  pub readonly pieces: List<Run>,
  pub readonly entries: Map<Field, Entry>,
  next_id: Size,
  next_group: Group,
}
  claim mirrors_agree(@pieces, @entries)
  claim every field, entry in @entries { field.id < @next_id and entry.group < @next_group }
  claim every method except [restore] { @next_id >= old @next_id and @reuses_no_handle(old self) }

// Each field is within the pieces, and linked fields show the same runs.
spec fn mirrors_agree(pieces: [Run], entries: Map<Field, Entry>) -> Bool {
  (every _, entry in entries { entry.extent.first <= entry.extent.end <= pieces.size })
    and every _, a in entries {
      every _, b in entries {
        if a.group == b.group {
          pieces[a.extent.first..a.extent.end] == pieces[b.extent.first..b.extent.end]
        }
      }
    }
}

// Returns a layout with no fields, whose only piece shows run 0.
pub fn Layout.new() -> Layout {
  Layout { pieces: [0], entries: Map(), next_id: 0, next_group: 0 }
}

// Becomes a copy of another layout, but doesn't free the handles that this one has used.
pub fn Layout.restore(edit self, take saved: Layout) {
  next_id = max(@next_id, saved.next_id)
  self = Layout { ..saved, next_id }
}

pub fn Layout.pieces_of(self, extent: Extent) -> [Run] { @pieces[extent.first..extent.end] }

// Whether one field is, or encloses, the other or one of its mirrors.
pub fn Layout.holds_copy(self, outer: Extent, inner: Extent) -> Bool {
  @pieces_of(outer).has(@pieces[inner.first])
}

// Lists the fields that pass a test from left to right, with each ahead of those that it encloses.
pub fn Layout.fields_where(self, is_wanted: fn(Entry) -> Bool) -> List<Field> {
  claim every field in result { @entries.has(field) and is_wanted(@entries[field]) }
  claim every field, entry in @entries {
    if is_wanted(entry) { result.has(field) }
  }

  @entries.filter((_, entry) => is_wanted(entry)).keys().sorted_by(it => @entries[it].extent.first)
}

// Lists a field along with its counterparts in the mirrors of the fields that enclose it. They're
// the ones that come after the same run.
pub fn Layout.counterparts(self, field: Field) -> List<Field> {
  claim every other: Field { result.has(other) == @are_counterparts(field, other) }

  run_before = @pieces[@entries[field].extent.first - 1]
  @fields_where(entry => @pieces[entry.extent.first - 1] == run_before)
}

// Pairs each field inside the source with the one that covers the same pieces of the target, and
// lastly the source with the target. Returns none if they don't line up.
pub fn Layout.pair_up(self, source: Field, target: Field) -> List<(Field, Field)>? {
  spec outer = @entries[source].extent
  spec offset = @entries[target].extent.first - outer.first
  require @entries.has(source) and @entries.has(target)

  claim if result is some(pairs) {
    pairs.last() == (source, target) and every pair in pairs {
      @entries.get(pair.0) is some(a)
        and @entries.get(pair.1) is some(b)
        and outer.first <= a.extent.first
        and a.extent.end <= outer.end
        and b.extent.first == a.extent.first + offset
        and b.extent.end == a.extent.end + offset
    }
  }

  claim if result is some(pairs) { @pairs_all(source, target, pairs) }

  from = @entries[source].extent
  to = @entries[target].extent
  sources = @fields_where(entry => from.encloses(entry.extent)) + [source]
  targets = @fields_where(entry => to.encloses(entry.extent)) + [target]
  if sources.size != targets.size { return none }

  pairs = List.filled_by(sources.size, i => (sources[i], targets[i]))
  distance = to.first - from.first
  if pairs.all(((a, b)) => @entries[a].extent.moved_by(distance) == @entries[b].extent) {
    pairs
  } else {
    none
  }
}

// Returns the number of fields that enclose each piece.
pub fn Layout.depths(self) -> List<Int> {
  claim result.size == @pieces.size
  claim every piece, depth in result { depth == depth_of(@entries, piece) }

  var depths = List.filled(@pieces.size + 1, 0)
  for _, entry in @entries {
    depths[entry.extent.first] += 1
    depths[entry.extent.end] -= 1
  }

  for piece in 1..depths.size {
    invariant every i, depth in depths {
      depth == depth_of(@entries, i) - if i < piece { 0 } else { depth_of(@entries, i - 1) }
    }

    depths[piece] += depths[piece - 1]
  }

  depths.pop()
  depths
}

// Puts some runs in the place of every piece that shows `run`. Returns the new index of each old
// piece, and then the new number of pieces.
pub fn Layout.substitute(edit self, run: Run, parts: [Run]) -> ignorable List<Size> {
  claim @pieces == substituted(old @pieces, run, parts)
  claim @is_substitution(old self, run, parts, result)
  claim result.size == old @pieces.size + 1
  claim every i in 0..result.size {
    result[i] == substituted((old @pieces)[..i], run, parts).size
  }

  claim every field: Field { @entries.has(field) == (old @entries).has(field) }
  claim every field, was in old @entries {
    @entries[field] == Entry {
      ..was,
      extent: Extent { first: result[was.extent.first], end: result[was.extent.end] },
    }
  }

  claim every field, was in old @entries {
    @pieces_of(@entries[field].extent) == substituted((old self).pieces_of(was.extent), run, parts)
  }

  var pieces = List<Run>(), moved: List<Size> = [0]
  for piece, shown in @pieces {
    invariant pieces == substituted(@pieces[..piece], run, parts) and moved.size == piece + 1
    invariant every i in 0..=piece { moved[i] == substituted(@pieces[..i], run, parts).size }

    if shown == run { pieces.extend(parts) } else { pieces.push(shown) }
    moved.push(pieces.size)
  }

  prove every _, entry in @entries {
    extent = entry.extent
    moved[extent.first] <= moved[extent.end] <= pieces.size
      and pieces[moved[extent.first]..moved[extent.end]]
        == substituted(@pieces[extent.first..extent.end], run, parts)
  } by {
    substituted_slice(@pieces, run, parts, entry.extent.first, entry.extent.end)
  }

  proof substituted_pieces(@pieces, run, parts, moved)
  @pieces = pieces
  for _, edit entry in @entries {
    entry.extent = Extent { first: moved[entry.extent.first], end: moved[entry.extent.end] }
  }

  moved
}

// Gives a run another number. Unlike a substitution, that moves no piece.
pub fn Layout.renumber(edit self, run: Run, number: Run) {
  claim identical(@entries, old @entries) and @pieces.size == old @pieces.size
  claim every piece, was in old @pieces {
    @pieces[piece] == if was == run { number } else { was }
  }

  for edit shown in @pieces {
    if shown == run { shown = number }
  }
}

// Gives every run the number that's listed for it. Several may get the same one.
pub fn Layout.renumber_all(edit self, numbers: [Run]) {
  claim identical(@entries, old @entries) and @pieces.size == old @pieces.size
  claim every piece, was in old @pieces { numbers.get(was) == @pieces[piece] }

  for edit run in @pieces { run = numbers[run] }
}

// Adds a field that covers an extent, and a mirror of it wherever else the same runs are shown.
pub fn Layout.add_group(edit self, extent: Extent) -> Field {
  require extent.first <= extent.end <= @pieces.size
  proved require @is_well_formed() and @has_room_for(extent)

  claim @extends(old self) and not (old @entries).has(result)
  claim @entries.has(result) and @entries[result].extent == extent
  claim @adds_no_lock(old self)
  claim every _, was in old @entries { was.group != @entries[result].group }
  claim @is_well_formed()

  group = @next_group
  @next_group += 1
  field = @add_field(Entry { extent, group })
  for first in 0..@pieces.size - extent.size() + 1 {
    invariant @extends(old self) and @entries.get(field) == Entry { extent, group }
    invariant @adds_copies(old self, extent, group, first)

    if first == extent.first or @pieces[first] != @pieces[extent.first] { continue }
    other = Extent { first, end: first + extent.size() }
    if @pieces_of(other) == @pieces_of(extent) { _ = @add_field(Entry { extent: other, group }) }
  }

  proof copies_keep_form(self, old self, extent, group)
  field
}

// Links a source to a target that's one piece, by showing the source's runs in place of that one.
pub fn Layout.adopt(edit self, source: Field, target: Field) {
  proved require @is_well_formed() and @entries.has(source) and @entries.has(target)
  proved require @entries[target].extent.size() == 1
  proved require not @holds_copy(@entries[source].extent, @entries[target].extent)

  spec replaced = (old @pieces)[(old @entries)[target].extent.first]
  spec adopted = (old self).pieces_of((old @entries)[source].extent)

  claim @is_well_formed() and @pieces == substituted(old @pieces, replaced, adopted)
  claim @adds_no_lock(old self)
  claim every field, was in old @entries {
    @entries.get(field) is some(entry)
      and entry.extent.first
        == substituted((old @pieces)[..was.extent.first], replaced, adopted).size
      and entry.extent.end == substituted((old @pieces)[..was.extent.end], replaced, adopted).size
  }

  claim every field, was in old @entries {
    is_moved = was.group == (old @entries)[target].group
    @entries.get(field) is some(entry)
      and @pieces_of(entry.extent)
        == substituted((old self).pieces_of(was.extent), replaced, adopted)
      and entry.is_locked == was.is_locked
      and entry.group == if is_moved { (old @entries)[source].group } else { was.group }
  }

  run = @pieces[@entries[target].extent.first]
  parts = copy @pieces_of(@entries[source].extent)
  moved = @substitute(run, parts)
  spec adopting = self
  proof substituted_nowhere(parts, run, parts)
  prove @pieces_of(@entries[source].extent) == parts
    and @pieces_of(@entries[target].extent) == parts
  proof substitution_starts_adopting(adopting, old self, source, target, parts, moved)
  @copy_inner_fields(source, target)
  spec copied = self
  @merge_groups(source, target)
  proof adopting_restores_form(self, copied, adopting, source, target)
}

// Gives each field in the target's group a mirror of each field inside the source. They have to
// show the source's runs already.
fn Layout.copy_inner_fields(edit self, source: Field, target: Field) {
  proved require @can_take_copies(source, target)

  claim @extends(old self)
  claim @has_inner_copies(old self, source, target)

  from = @entries[source].extent
  group = @entries[target].group
  entries = @entries.values()
  inner_entries = entries.filter(entry => from.encloses(entry.extent))
  outer_entries = entries.filter(entry => entry.group == group)
  prove are_apart(entries)
  prove have_room(from, outer_entries, inner_entries) by { targets_are_apart(self, source, target) }

  for i, outer in outer_entries {
    invariant @extends(old self)
    invariant @has_copies_up_to(old self, from, outer_entries, inner_entries, i, 0)

    for j, inner in inner_entries {
      invariant @extends(old self)
      invariant @has_copies_up_to(old self, from, outer_entries, inner_entries, i, j)

      extent = inner.extent.moved_by(outer.extent.first - from.first)
      proof next_copy_is_new(self, old self, from, outer_entries, inner_entries, i, j)

      // The copy shows the same runs as the group that it joins.
      prove @pieces_of(extent) == @pieces_of(inner.extent)
      _ = @add_field(Entry { extent, group: inner.group })
    }
  }
}

// Moves the target's whole group into the source's. They have to show the same runs already.
fn Layout.merge_groups(edit self, source: Field, target: Field) {
  proved require @shows_same_runs(source, target)

  claim @pieces == old @pieces
  claim every field: Field { @entries.has(field) == (old @entries).has(field) }
  claim every field, was in old @entries {
    is_moved = was.group == (old @entries)[target].group
    @entries[field]
      == if is_moved { Entry { ..was, group: (old @entries)[source].group } } else { was }
  }

  into = @entries[source].group
  emptied = @entries[target].group
  if emptied == into { return }
  for _, edit entry in @entries {
    if entry.group == emptied { entry.group = into }
  }
}

// Merges the groups of each pair of fields.
pub fn Layout.merge_pairs(edit self, pairs: [(Field, Field)]) {
  proved require every pair in pairs { @shows_same_runs(pair.0, pair.1) }

  claim @has_merged_pairs(old self, pairs)

  for i, (a, b) in pairs {
    invariant @has_merged_pairs(old self, pairs[..i])

    @merge_groups(a, b)
  }
}

// Moves a field and its counterparts to a new group, unless they're all of their group already.
// Their own pieces then show new runs, numbered from `first_new`. Returns the old run for each.
pub fn Layout.split_group(edit self, field: Field, first_new: Run) -> List<Run> {
  proved require @is_well_formed() and @entries.has(field)
  proved require every run in @pieces { run < first_new }

  claim @is_well_formed() and is_split(@pieces, @entries, old self, field)
  claim @has_same_extents(old self) and every run in result { (old @pieces).has(run) }
  claim every other, was in old @entries { @entries[other].is_locked == was.is_locked }
  claim every i, was in old @pieces {
    @pieces[i] == was or result.get(@pieces[i] - first_new) == was
  }

  group = @entries[field].group
  leaving = @counterparts(field)
  proof counterparts_are_linked(self, field)
  if leaving.size == @entries.count((_, entry) => entry.group == group) {
    prove every other, entry in @entries { entry.group != group or leaving.has(other) }
    proof whole_group_is_split(self, field)
    return []
  }

  old_runs = @own_runs(field)
  var numbers = Map<Run, Run>()
  for i, run in old_runs {
    invariant every was, number in numbers { old_runs.get(number - first_new) == was }
    invariant every was in old_runs[..i] { numbers.has(was) }

    numbers[run] = first_new + i
  }

  is_leaving = @covered_by(leaving)
  prove every i, run in @pieces {
    (is_leaving[i] and numbers.has(run)) == @is_in_counterpart(field, i)
  } by {
    own_pieces(self, field, i)
    prove numbers.has(run) == old_runs.has(run)
  }

  for piece, edit run in @pieces {
    if is_leaving[piece] and numbers.get(run) is some(number) { run = number }
  }

  prove every i, was in old @pieces {
    @pieces[i] == if is_leaving[i] and numbers.get(was) is some(number) { number } else { was }
  }

  prove are_runs_split(@pieces, old self, field)
  for done, each in leaving {
    invariant every other: Field { @entries.has(other) == (old @entries).has(other) }
    invariant every other, was in old @entries {
      @entries[other]
        == if leaving[..done].has(other) { Entry { ..was, group: @next_group } } else { was }
    }

    @entries[each].group = @next_group
  }

  @next_group += 1
  prove are_groups_split(@entries, old self, field)
  proof split_keeps_mirrors(@pieces, @entries, old self, field)
  proof split_keeps_form(self, old self, field)
  old_runs
}

// Removes a field and its mirrors, and leaves the pieces as they are.
pub fn Layout.remove_group(edit self, field: Field) {
  claim @has_removed_group(old self, field)

  group = @entries[field].group
  @remove_fields(entry => entry.group == group)
}

// Removes the fields that pass a test, and frees their room when it's time.
fn Layout.remove_fields(edit self, is_removed: fn(Entry) -> Bool) {
  claim @pieces == old @pieces
  claim every field, entry in @entries { (old @entries).get(field) == entry }
  claim every field, was in old @entries { @entries.has(field) == not is_removed(was) }

  earlier_count = @entries.size
  @entries.retain((_, entry) => not is_removed(entry))
  if not can_table_keep_room(@entries.size, earlier_count) { @entries.shrink_to_fit() }
}

pub fn Layout.set_locked(edit self, field: Field, is_locked: Bool) {
  @entries[field].is_locked = is_locked
}

fn Layout.add_field(edit self, entry: Entry) -> Field {
  proved require entry.extent.first <= entry.extent.end <= @pieces.size
    and entry.group < @next_group
  proved require every _, other in @entries {
    if other.group == entry.group { @pieces_of(other.extent) == @pieces_of(entry.extent) }
  }

  claim @extends(old self) and not (old @entries).has(result) and @entries.get(result) == entry
  claim every other, _ in @entries { other == result or (old @entries).has(other) }

  field = Field { id: @next_id }
  @next_id += 1
  @entries[field] = entry
  field
}

// Lists the runs of the pieces that are directly inside a field.
fn Layout.own_runs(self, field: Field) -> List<Run> {
  proved require @is_well_formed() and @entries.has(field)

  claim every run: Run { result.has(run) == @is_own_run(field, run) }

  Extent { first, end } = @entries[field].extent
  depths = @depths()
  var runs = List<Run>()
  for piece in first..end {
    invariant every run: Run {
      runs.has(run) == any i in first..piece { owner(@entries, i) == field and @pieces[i] == run }
    }

    proof own_depth(self, field, piece)
    if depths[piece] == depths[first] { runs.push(@pieces[piece]) }
  }

  runs
}

// Returns whether each piece is in one of the fields, at any depth.
fn Layout.covered_by(self, fields: [Field]) -> List<Bool> {
  proved require every field in fields { @entries.has(field) }

  claim result.size == @pieces.size
  claim every piece, is_in in result {
    is_in == any field in fields { @entries[field].extent.has(piece) }
  }

  var is_covered = List.filled(@pieces.size, false)
  for each in fields {
    Extent { first, end } = @entries[each].extent
    is_covered[first..end].fill(true)
  }

  is_covered
}

// Whether a handle has been given to a field, which may since have been unmarked or undone.
pub spec fn Layout.has_used(self, field: Field) -> Bool {
  claim if @entries.has(field) { result }

  field.id < @next_id
}

pub spec fn Layout.remembers_handles(self, earlier: Layout) -> Bool {
  every field: Field {
    if earlier.has_used(field) { @has_used(field) }
  }
}

// Whether each field that an earlier layout lacks has a handle that it had never used.
pub spec fn Layout.reuses_no_handle(self, earlier: Layout) -> Bool {
  every field, _ in @entries { earlier.entries.has(field) or not earlier.has_used(field) }
}

// Whether two layouts have the same pieces, and the same fields, handles, links and locks.
pub spec fn Layout.has_same_structure(self, other: Layout) -> Bool {
  @pieces == other.pieces and identical(@entries, other.entries)
}

pub spec fn Layout.shows_same_runs(self, a: Field, b: Field) -> Bool {
  @entries.has(a)
    and @entries.has(b)
    and @pieces_of(@entries[a].extent) == @pieces_of(@entries[b].extent)
}

// Whether none of the fields that an earlier layout lacks is locked.
pub spec fn Layout.adds_no_lock(self, earlier: Layout) -> Bool {
  every field, entry in @entries { earlier.entries.has(field) or not entry.is_locked }
}

// Whether the only change since an earlier layout is that fields were added.
pub spec fn Layout.extends(self, earlier: Layout) -> Bool {
  @pieces == earlier.pieces
    and every field, entry in earlier.entries { @entries.get(field) == entry }
}
