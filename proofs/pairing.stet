// Lemmas about linking two fields whose inner fields match. Their runs are merged first, and then
// their groups, so the layout isn't well formed in between.

part of layout

// Whether the pairs match each field in the source with one in the target, and leave none out.
pub spec fn Layout.pairs_all(self, source: Field, target: Field, pairs: [(Field, Field)]) -> Bool {
  require @entries.has(source) and @entries.has(target)

  from = @entries[source].extent
  to = @entries[target].extent
  pairs.has((source, target))
    and (every pair in pairs {
      @entries.get(pair.0) is some(a)
        and @entries.get(pair.1) is some(b)
        and b.extent.first == a.extent.first + to.first - from.first
        and b.extent.end == a.extent.end + to.first - from.first
    })
    and every field, entry in @entries {
      (if from.encloses(entry.extent) {
        any pair in pairs { pair.0 == field }
      })
        and if to.encloses(entry.extent) {
          any pair in pairs { pair.1 == field }
        }
    }
}

spec fn group_of(entries: Map<Field, Entry>, field: Field) -> Int {
  if entries.get(field) is some(entry) { entry.group } else { -1 }
}

// What a group becomes once each pair's groups have been merged.
pub spec fn merged_group(entries: Map<Field, Entry>, pairs: [(Field, Field)], group: Int) -> Int {
  (a, b) = pairs.last() else return group
  earlier = pairs[..pairs.size - 1]
  if merged_group(entries, earlier, group) == merged_group(entries, earlier, group_of(entries, b)) {
    merged_group(entries, earlier, group_of(entries, a))
  } else {
    merged_group(entries, earlier, group)
  }
}

pub spec fn Layout.has_merged_pairs(self, earlier: Layout, pairs: [(Field, Field)]) -> Bool {
  @pieces == earlier.pieces and @has_same_extents(earlier) and every field, was in earlier.entries {
    @entries[field].is_locked == was.is_locked
      and @entries[field].group == merged_group(earlier.entries, pairs, was.group)
  }
}

pub proof fn pairs_are_merged(entries: Map<Field, Entry>, pairs: [(Field, Field)]) {
  claim every pair in pairs {
    merged_group(entries, pairs, group_of(entries, pair.0))
      == merged_group(entries, pairs, group_of(entries, pair.1))
  }

  if pairs.size > 0 { pairs_are_merged(entries, pairs[..pairs.size - 1]) }
}

// Whether two pieces are equally far into fields that will be linked.
spec fn will_mirror(entries: Map<Field, Entry>, pairs: [(Field, Field)], i: Int, j: Int) -> Bool {
  owner(entries, i) is some(a)
    and owner(entries, j) is some(b)
    and i - entries[a].extent.first == j - entries[b].extent.first
    and merged_group(entries, pairs, entries[a].group)
      == merged_group(entries, pairs, entries[b].group)
}

spec fn only_future_mirrors_share(
  pieces: [Run],
  entries: Map<Field, Entry>,
  pairs: [(Field, Field)],
) -> Bool {
  opaque
  every i in 0..pieces.size {
    every j in 0..pieces.size {
      if i != j and pieces[i] == pieces[j] { will_mirror(entries, pairs, i, j) }
    }
  }
}

// Whether the only runs that have become one are the two that are given.
spec fn merges_only(now: [Run], was: [Run], kept: Run, dropped: Run) -> Bool {
  now.size == was.size and every i, a in was {
    every j, b in was {
      (now[i] == now[j]) == (a == b or (a == kept and b == dropped) or (a == dropped and b == kept))
    }
  }
}

proof fn mirrors_stay_mirrors(layout: Layout, pairs: [(Field, Field)]) {
  require layout.is_well_formed()

  claim only_future_mirrors_share(layout.pieces, layout.entries, pairs)
}

proof fn paired_runs_can_merge(
  layout: Layout,
  source: Field,
  target: Field,
  pairs: [(Field, Field)],
  now: [Run],
  was: [Run],
  piece: Int,
) {
  require layout.entries.has(source) and layout.entries.has(target)
  require are_nested(layout.entries, was.size) and layout.pairs_all(source, target, pairs)

  spec entries = layout.entries
  spec paired = piece + entries[target].extent.first - entries[source].extent.first

  require entries[source].extent.first <= piece < entries[source].extent.end and paired < was.size
  require only_future_mirrors_share(was, entries, pairs)
    and merges_only(now, was, was[piece], was[paired])

  claim only_future_mirrors_share(now, entries, pairs)

  pairs_are_merged(entries, pairs)
  prove entries[target].extent.first <= paired < entries[target].extent.end
  if owner(entries, piece) is some(a) and owner(entries, paired) is some(b) {
    prove a == source or entries[source].extent.encloses(entries[a].extent)
    prove b == target or entries[target].extent.encloses(entries[b].extent)
    prove piece - entries[a].extent.first <= paired - entries[b].extent.first
    prove piece - entries[a].extent.first >= paired - entries[b].extent.first
    prove any pair in pairs { pair.0 == a and pair.1 == b }
  }

  prove will_mirror(entries, pairs, piece, paired)
}

// The pieces, once the first `count` of the source's runs have been merged with the target's.
spec fn Layout.merged_pieces(self, sources: [Run], targets: [Run], count: Int) -> [Run] {
  @pieces.map(run => merged_run(sources, targets, count, run))
}

proof fn merged_runs_will_mirror(
  layout: Layout,
  source: Field,
  target: Field,
  pairs: [(Field, Field)],
  count: Int,
) {
  require layout.entries.has(source) and layout.entries.has(target)
  require layout.is_well_formed() and layout.pairs_all(source, target, pairs)

  spec sources = layout.pieces_of(layout.entries[source].extent)
  spec targets = layout.pieces_of(layout.entries[target].extent)
  spec now = layout.merged_pieces(sources, targets, count)

  require 0 <= count <= sources.size
  decreases count

  claim only_future_mirrors_share(now, layout.entries, pairs)

  if count == 0 {
    mirrors_stay_mirrors(layout, pairs)
  } else {
    merged_runs_will_mirror(layout, source, target, pairs, count - 1)
    was = layout.merged_pieces(sources, targets, count - 1)
    piece = layout.entries[source].extent.first + count - 1
    paired_runs_can_merge(layout, source, target, pairs, now, was, piece)
  }
}

pub proof fn winners_will_mirror(
  now: Layout,
  was: Layout,
  source: Field,
  target: Field,
  pairs: [(Field, Field)],
  winners: [Run],
) {
  require was.entries.has(source) and was.entries.has(target)
  require was.is_well_formed() and was.pairs_all(source, target, pairs)

  spec sources = was.pieces_of(was.entries[source].extent)
  spec targets = was.pieces_of(was.entries[target].extent)

  require are_winners(winners, sources, targets, sources.size)
    and now.pieces.size == was.pieces.size
  require every i, run in was.pieces { winners.get(run) == now.pieces[i] }

  claim only_future_mirrors_share(now.pieces, was.entries, pairs)

  merged_runs_will_mirror(was, source, target, pairs, sources.size)
}

pub proof fn pairing_restores_form(now: Layout, was: Layout, pairs: [(Field, Field)]) {
  require are_nested(was.entries, was.pieces.size) and now.has_merged_pairs(was, pairs)
  require only_future_mirrors_share(was.pieces, was.entries, pairs)

  claim now.is_well_formed()

  same_extents_same_owners(now, was)
}
