// Adding and removing fields.

part of mirrors

// Makes a field of the items from `start` up to `end`. It may be empty, and may enclose other
// fields or be inside them, but it can't overlap just a part of one. Inside a linked field, each
// mirror gets a linked copy of the new one.
//
// If a field already has exactly these items, the new one goes inside it. An empty field goes
// outside the fields that it touches, and after any empty ones, unless you give it a place.
pub fn Sequence.mark(edit self, start: Int, end: Int, place: Place = :anywhere) -> Field
    fails Refusal {
  claim if not (old self).has_place(place) { fails :unknown_field }
  claim @keeps_everything(old self)
  claim every field, _ in old @layout.entries { @keeps_span(field, old self) }
  claim if succeeds {
    not (old self).has(result)
      and @has(result)
      and @start_of(result) == start
      and @end_of(result) == end
  }

  if start == end {
    (piece, at) = @landing(start, place)
    return @enclose(piece, at, piece, at)
  }

  offsets = @offsets()
  span = Span { start, end }
  _ = @pieces_in(place, span, offsets)
  (first, last) = pieces_around(@layout, offsets, span)
  @enclose(first, start - offsets[first], last, end - offsets[last])
}

// Adds a field that starts `from` items into one piece, and ends `to` items into that or a later
// one. Each mirror of that place gets a copy.
fn Sequence.enclose(edit self, first: Size, from: Int, last: Size, to: Int) -> Field {
  spec start = (old self).offset_of(first) + from
  spec end = (old self).offset_of(last) + to
  proved require first <= last < @layout.pieces.size and @has_in_range(first, last, start, end)

  claim @keeps_everything(old self) and @only_adds_fields(old self)
  claim every field, _ in old @layout.entries { @keeps_span(field, old self) }
  claim not (old self).has(result)
    and @has(result)
    and @start_of(result) == start
    and @end_of(result) == end

  claim every field, _ in old @layout.entries { not @are_linked(field, result) }

  // Within one piece, the new field has a run that's shown only where that piece's was.
  claim if first == last {
    @is_undivided(result) and every field, _ in old @layout.entries {
      (old self).runs_in(field).has((old @layout.pieces)[first])
        or not @runs_in(field).has(@runs_in(result)[0])
    }
  }

  // An edit to it is then carried to the same places as one to that piece was.
  claim if first == last {
    @reached_starts(@layout.entries[result].extent.first, 0, 0)
      == (old self).reached_starts(first, from, 0)
  }

  // The end is cut first, since both cuts may be in one run.
  moved_once = @cut(last, to)
  spec cut_once = self
  moved_twice = @cut(moved_once[first], from)
  spec cut_twice = self
  field = @layout.add_group(Extent {
    first: moved_twice[moved_once[first]] + 1,
    end: moved_twice[moved_once[last] + 1],
  })

  proof marking_keeps_fields(self, cut_twice, cut_once, old self)
  proof if first == last {
    // The new field shows the run that the second cut made.
    prove @is_undivided(field) and @runs_in(field)[0] == cut_once.store.runs.size
    reached_starts_show_run(old self, first, from, 0)
    marking_spares_other_fields(self, cut_twice, cut_once, old self, (old @layout.pieces)[first])
  }

  field
}

// Removes a field, and leaves its items and the fields inside it where they are. If it's inside a
// linked field, its counterparts in that field's mirrors are removed too. Its other mirrors stay.
//
// It's refused if one of the fields to remove is locked, so that no lock is lost unnoticed.
pub fn Sequence.unmark(edit self, field: Field) fails Refusal {
  claim if not (old self).has(field) { fails :unknown_field }
  claim succeeds
    == ((old self).has(field) and every other, entry in old @layout.entries {
      not (entry.is_locked and (old self).are_counterparts(field, other))
    })

  claim if fails :locked(other) {
    (old self).is_locked(other) and (old self).are_counterparts(field, other)
  }

  claim if succeeds {
    every other: Field {
      @has(other) == ((old self).has(other) and not (old self).are_counterparts(field, other))
    }
  }

  claim @keeps_the_rest(old self)

  _ = @entry(field)
  counterparts = @layout.counterparts(field)
  if counterparts.first_where(it => @layout.entries[it].is_locked) is some(locked) {
    fail :locked(locked)
  }

  proof counterparts_are_linked(@layout, field)
  @unlink(field)
  spec unlinked = @layout
  Extent { first, end } = @layout.entries[field].extent
  @layout.remove_group(field)
  proof {
    removal_keeps_form(@layout, unlinked, field)
    first_run_stays_inside(unlinked, field)
  }

  spec removed = self

  // The only links that were broken were those of the fields that are gone.
  prove every other, _ in @layout.entries {
    (old self).has(other) and not (old self).are_counterparts(field, other)
  }

  prove @keeps_the_rest(old self)

  // This is so that only one of the two joins has to shift the items after the field. Joining the
  // start first would do that too, but would number the runs differently, and so change which lock
  // a refused link names (see `Run`).
  @pour_left(first)
  spec poured = self
  proof keeps_the_rest_of(poured, removed, old self)
  moved = @join(end)
  spec joined = self
  proof keeps_the_rest_of(joined, poured, old self)
  @join(moved[first])
}
