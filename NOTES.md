# Notes

## Open questions about the spec
- **Is a copy that has been edited on its own an unrelated sequence?** We say yes, for the fields that it gained. If you add fields to both a sequence and its copy, they may get equal handles, and after a `restore` of that copy such a handle names the copy's field. Sequences are plain values, so telling the two apart would need an id from the caller. A copy that's only kept and restored is always safe.

## Rules that must always hold
1. Linked fields always hold equal contents.
2. What's locked never changes, directly or through a mirror, whatever the item type. Only `restore` isn't bound by locks and links.
3. No edit straddles a field's edge.
4. A call that's refused changes nothing.
5. The replacements that an edit or a link gives me turn my copy of the old items into exactly the new ones.
6. After an edit, my cursor is just past what I typed, in the place where I typed it.
7. No field ever contains a copy of itself.
8. An edit reaches each of its mirrors once, and nothing else.
9. Unlocking, unlinking or unmarking a field changes no items, and no lock but the one that I asked to remove.
10. However I undo and redo with `restore`, a handle names its own field or is refused.

## Other rules
- An edit always returns a replacement for each place that it reaches, even if the items there end up the same.
- An edit that covers a whole field, and more, straddles its edge and is refused. No edit ever removes a field.
- An insertion at a field's edge goes into the most deeply nested field that touches the position, and the earliest if several tie. Places that are locked, directly or through a mirror, are passed over, so typing beside a locked field is allowed. A caller can name another place.
- A link's target takes the source's contents, even if they're `==`. A target that has inner fields has to be `==` to the source already, or the link is refused as `straddles_edge`.
- A link is refused as `locked` only if no other refusal applies.
- Filling an empty field types into the deepest one inside it. If that has a mirror in the same field, the items go directly in the field, at its start: `[[][]]` becomes `[X[][]]`.
- A new field with exactly the items of another goes inside it. A new empty field goes outside the fields that it touches, and after any empty ones, unless it's given a place.
- Linked fields have the same fields inside them. Where a link or a mark has to make copies for that, they're linked to the original and have no lock of their own.
- Two fields that both have fields inside them can be linked only if they already match, in contents and in where those fields are. Each inner field is then linked to its counterpart.
- A field that's unlinked or unmarked takes along its counterparts in the mirrors of the fields that enclose it. The fields inside it keep their links.
- A locked field can't be unmarked, and nor can its counterparts. It can be unlinked, and marked in.
