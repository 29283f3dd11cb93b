# Notes

## Open questions about the spec
None.

## Rules that must always hold
1. Linked fields always hold equal contents, and have the same fields inside them.
2. No field ever contains a copy of itself.
3. What's locked never changes, directly or through a mirror, whatever the item type, and a locked field is never removed. Only `restore` isn't bound by locks and links.
4. An edit reaches each of its mirrors once, and nothing else. It never straddles a field's edge, by having part of the field and something outside it.
5. A call that's refused changes nothing.
6. What a call returns tells me exactly what it did. Its replacements turn my copy of the old items into the new ones. An edit lists just the fields that it removed, and its cursor is just past what I typed, in the place where I typed it. A repeat's new field is linked to the one that I repeated, and holds exactly its items.
7. A field that remains keeps its handle, its lock and its links to the others that remain, apart from the lock or the links that I asked to remove.
8. Unlocking, unlinking and unmarking change no items. A move loses and adds no item, field, link or lock. A repeat only adds, so every field stays, and so does every item, in order.
9. However I undo and redo with `restore`, a handle names its own field or is refused. A copy that I edit on its own counts as an unrelated sequence.
10. Removing a field takes about as long as emptying and unmarking it.
11. A sequence's memory follows the items and fields that it holds now, whatever it held earlier.

## Other rules
- An edit always returns a replacement for each place that it reaches, even if the items there end up the same.
- An edit of some items is made where `mark` would put a field with that span and place, and removes the fields that it would enclose, along with their counterparts. An insertion removes none.
- `remove` is an edit of the place around the field. It and each counterpart give one replacement, even if empty.
- An edit is refused as `locked` if its place is locked, directly or through a mirror, or if a field that would go is. If several locks are in the way, the refusal names any one of them.
- A field that's moved lands where `mark` would put an empty one before the move, and each counterpart moves the same way. It may be locked, but the places that it leaves and lands in may not, even if it lands where it was.
- A move can't take a field into or out of one that has mirrors, and that's `straddles_edge`. Inside a linked field, every inner field has mirrors too, so a field there can only change its place among the items and fields beside it.
- A move into one of the field's own mirrors is `straddles_edge` too. Only landing in the field itself is `contains_itself`.
- A repeat lands where `mark` would put an empty field, and in each mirror of that place. Each place gives one replacement, even if the field is empty, and the cursor is at the end of the field whose handle I get.
- A field can't be repeated inside itself, or inside a mirror of it or of one of its inner fields, even if it's empty. That's refused as `contains_itself`, as a link is.
- A locked field can be repeated, and no new field has a lock of its own. A repeat is refused as `locked` if the place where it lands is locked, directly or through a mirror, even for an empty field.
- For an edit, a move or a repeat, the first refusal that applies wins: `unknown_field`, `out_of_range`, `contains_itself`, `straddles_edge`, `locked`.
- A copy that's edited on its own counts as an unrelated sequence. If both gain fields, those may get equal handles, and after a `restore` of that copy such a handle names the copy's field.
- An insertion at a field's edge goes into the most deeply nested field that touches the position, and the earliest if several tie. Places that are locked, directly or through a mirror, are passed over, so typing beside a locked field is allowed. A caller can name another place.
- A link's target takes the source's contents, even if they're `==`. A target that has inner fields has to be `==` to the source already, or the link is refused as `straddles_edge`.
- A link is refused as `locked` only if no other refusal applies.
- Filling an empty field types into the deepest one inside it. If that has a mirror in the same field, the items go directly in the field, at its start: `[[][]]` becomes `[X[][]]`.
- A new field with exactly the items of another goes inside it. A new empty field goes outside the fields that it touches, and after any empty ones, unless it's given a place.
- Where a link, a mark or a repeat has to copy inner fields into a mirror, the copies are linked to the original and have no lock of their own.
- Two fields that both have fields inside them can be linked only if they already match, in contents and in where those fields are. Each inner field is then linked to its counterpart.
- A field that's unlinked or unmarked takes along its counterparts in the mirrors of the fields that enclose it. The fields inside it keep their links.
- A locked field can't be unmarked, and nor can its counterparts. It can be unlinked, and marked in.
