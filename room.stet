// When to free spare room. A list or a map keeps its room as it gets shorter, and freeing that
// moves all that's left in it. There's one rule for a run's items, and one for the tables of runs
// and fields.

// With this much room to spare, typing and deleting in a short run needn't allocate.
pub const spare_items = 8

// Whether a run may keep the room for the most items that it has held. It may until it has lost
// half of them, since moving its items any sooner would slow down typing and deleting.
pub fn can_run_keep_room(size: Size, peak: Size) -> Bool { peak <= 2 * size + spare_items }

// Whether a table may keep its room as it shrinks. It may until its count falls below a power of
// two. That can be sooner than for a run, as each call goes through all the fields anyway.
pub fn can_table_keep_room(count: Size, earlier_count: Size) -> Bool {
  count.bit_width() == earlier_count.bit_width()
}
