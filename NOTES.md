# Notes

## Open questions about the spec
None.

## Rules that must always hold
1. Linked fields always hold equal contents, and have the same fields inside them.
2. No field ever contains a copy of itself.
3. What's locked never changes, directly or through a mirror, whatever the item type, and a locked field is never removed. Only `restore` isn't bound by locks and links.
4. An edit reaches each of its mirrors once, and nothing else. It never straddles a field's edge, by having part of the field and something outside it.
5. A call that's refused changes nothing.
6. What a call returns tells me exactly what it did. Its replacements turn my copy of the old items into the new ones. An edit lists just the fields that it removed, and its cursor is just past what I typed, in the place where I typed it. A repeat's new field is linked to the one that I repeated, and holds exactly its items.
7. A field that remains keeps its handle, its lock and its links to the others that remain, apart from the lock or the links that I asked to remove.
8. Unlocking, unlinking and unmarking change no items. A move loses and adds no item, field, link or lock. A repeat only adds, so every field stays, and so does every item, in order.
9. However I undo and redo with `restore`, a handle names its own field or is refused. A copy that I edit on its own counts as an unrelated sequence.
10. Removing a field takes about as long as emptying and unmarking it.
11. A sequence's memory follows the items and fields that it holds now, whatever it held earlier.

## Other rules
README.md explains the terms.

### Refusals
- For an edit, a move or a repeat, the first refusal that applies wins: `unknown_field`, `out_of_range`, `contains_itself`, `straddles_edge`, `locked`. A link is refused as `locked` only if no other refusal applies.
- A span that's outside the place given for it is `out_of_range`.
- An edit, a move or a repeat is refused as `locked` if it's made in a place that's locked, directly or through a mirror, even if the items there would stay the same. So is an edit that would remove a locked field. A locked mirror that a call doesn't reach is no obstacle.
- If several locks are in the way, the refusal names any one of them.

### Marking
- A new field with exactly the items of another goes inside it. A new empty field goes outside the fields that it touches, and after any empty ones, unless it's given a place.
- Where a mark, a link or a repeat has to copy fields into a mirror, the copies are linked to the original and have no lock of their own.
- A field that's unlinked or unmarked takes along its counterparts, and an unlinked one stays linked to those.
- A locked field can't be unmarked, and nor can its counterparts. It can be unlinked, and marked in.

### Edits
- An edit returns a replacement for each place that it reaches, even if the items there end up the same. So `remove`, which is an edit of the place around the field, gives one for an empty field and for each counterpart.
- An edit of some items is made where `mark` would put a field with that span and place. It removes the fields that one would enclose, along with their counterparts, so a field with exactly the span is typed into, and empty fields at either end stay. An insertion removes none.
- The other mirrors of a removed field keep their items. `removed` lists fields in the order that `fields` had them.
- Filling an empty field types into the deepest one inside it. If that has a mirror in the same field, the items go directly in the field, at its start: `[[][]]` becomes `[X[][]]`.

### Moves and repeats
- A moved or repeated field lands where `mark` would put an empty one before the call, and the same happens in each mirror of that place. The cursor is at the end of the field that was moved, or the one whose handle is returned.
- Each field that moves gives two replacements, one that deletes and one that inserts. Of two with one start, the longer span comes first. Each place that gets a repeat gives one, even if the field is empty.
- A locked field can be moved or repeated. A move is made in both the place that it leaves and the one where it lands, even if it lands where it was.
- A move can't take a field into or out of one that has mirrors, even its own mirror, and that's `straddles_edge`. Inside a linked field, every inner field has mirrors too, so a field there can only change its place among the items and fields beside it. Only landing in the field itself is `contains_itself`.
- A field can't be repeated inside itself, or inside a mirror of it or of one of its inner fields, even if it's empty. That's `contains_itself`.

### Links
- Linking fields that are already linked does nothing. Any other link is refused as `locked` if one of its replacements would reach a locked field.
- A target with no inner fields gets one replacement, and so does each of its mirrors.
- A target with inner fields keeps them. If the source has some too, they have to be in the same places, or the link is refused as `inner_fields_differ`, and each is linked to the one in its place. Each stretch of the target takes the source's items at the same offsets, with one replacement for it and one for each place that mirrors it.
- If a link makes several stretches of the source mirror each other, the leftmost one's items win, and the others are replaced too.
- There's no replacement for a stretch that already mirrors the one whose items it would take, or for an empty one that stays empty. So a mark and a link can put an empty mirror in a locked place, where a repeat is refused.
