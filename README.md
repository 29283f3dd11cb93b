# mirrors
An editable sequence with nested fields, for code snippets, contract templates and repeated musical phrases. Mark spans as fields, link the ones that have to stay identical, and lock the ones that mustn't change. Each edit is carried to every mirror, and returns the replacements for your own buffer and the new cursor.

Add the package to a project with `stet add PATH_TO_THIS_FOLDER you/mirrors`.

```stet
import you/mirrors { Sequence }

fn main() {
  var code = Sequence.new("for i in xs: print(?)".char_list())
  declared = code.mark(4, 5)
  used = code.mark(19, 20)
  _ = code.link(declared, used)  // for i in xs: print(i)
  code.lock(code.mark(0, 3))

  before = copy code
  change = code.insert(20, "tem".char_list())
  Console.print(Text.from_chars(code.items()))  // for item in xs: print(item)
  Console.print("{change.replacements.map(it => it.start)} {change.cursor}")  // [20, 5] 26

  _ = code.delete(0, 1) catch refusal {
    Console.print("{refusal}")  // the change would reach a locked field
  }

  code.restore(before)  // Undoes the insertion.
  Console.print(Text.from_chars(code.items()))  // for i in xs: print(i)
}
```

demo/main.stet is a longer example, with nested fields. The items can be of any type that can be copied and compared. Positions count items from 0, and a span doesn't include its end.

| Call | What it does |
|-|-|
| `mark(start, end)` | Makes a field, which may be empty, and returns its handle. |
| `unmark(field)` | Removes a field, and keeps its items. |
| `link(source, target)` | Joins two fields' groups. The target takes the source's contents and inner fields. Returns the replacements. |
| `unlink(field)` | Takes a field out of its group. |
| `lock(field)`, `unlock(field)` | Protects a field's contents, or stops protecting them. |
| `replace(start, end, items)`, `insert(at, items)`, `delete(start, end)`, `fill(field, items)` | Edits the sequence, even over whole fields. Returns a change: the replacements, the cursor, and the fields that it `removed`. |
| `remove(field)` | Deletes a field with its items and inner fields. Returns a change. |
| `move(field, to)` | Moves a field, with its handle, contents, inner fields, links and locks. Returns a change. |
| `repeat(field, at)` | Puts in a new mirror of a field. Returns its handle and a change, as in `(added, change) = code.repeat(used, 0)`. |
| `restore(copy)` | Goes back to a copy, or forward again. Takes exactly its items, fields, handles, links and locks. |
| `items()`, `size()`, `fields()`, `span(field)`, `contents(field)`, `mirrors(field)` | Reads it. |

- **Replacements** are listed last first. Their positions are those of the old sequence, so just apply them in order.
- **A refused call** fails with a `Refusal`, and changes nothing: `out_of_range`, `unknown_field`, `straddles_edge`, `locked(field)`, `contains_itself` or `inner_fields_differ`. For an edit, a move or a repeat, the first that applies wins, of `unknown_field`, `out_of_range`, `contains_itself`, `straddles_edge` and `locked`.
- **Handles** can be compared with `==`, and be the keys of a `Map` or a `Set`. So you can tell which of your fields `fields()`, `mirrors()` or a `locked` refusal names.
- **An edit can cover whole fields,** but not part of a field and something outside it. It removes the fields that a new one with its span would enclose. So a field with exactly that span is typed into, and empty fields at either end stay.
  - Their counterparts go too, which are their copies in the mirrors of the fields that enclose the edit. Their other mirrors keep their contents, and stay linked to each other.
  - It's refused if its place is locked, or if a field that would go is. A locked mirror that it doesn't reach is no obstacle.
  - `removed` lists them in the order that `fields()` had them. Each is then `unknown_field`, until you restore a copy that has it.
  - `remove` is such an edit, of the place around the field. The field and each counterpart give one replacement, even if they're empty.
- **A moved field** lands where `mark` would put an empty one at `to`, which is a position before the move. The field and each counterpart give two replacements, one that deletes and one that inserts. Of two with one start, the longer span comes first. The cursor is at the field's new end.
  - **It can't enter or leave a field that has mirrors,** and that's refused as `straddles_edge`. It can move within such a field, and each counterpart then moves the same way. But the other fields in there have mirrors too, so it can't enter or leave those.
  - A locked field can move, but no field can leave or land in a place that's locked. Landing inside itself is `contains_itself`.
- **A repeat** lands where `mark` would put an empty field at `at`, which is a position before the call. The new field has the contents of the one that you repeat and a linked copy of each field inside it, and is linked to that one and its mirrors.
  - Inside a field that has mirrors, each of those gets one too. Each place gives one replacement, which inserts the contents, even if they're empty. The cursor is at the end of the field that's returned, and `removed` is empty.
  - A locked field can be repeated, and no new field has a lock of its own. But it can't land in a place that's locked, directly or through a mirror, even if it's empty.
  - Landing in the field itself, or in a mirror of it or of a field inside it, is `contains_itself`.
- **Typing at an edge** goes into the deepest field that's there, and beside a locked one. To choose, give `insert`, `replace`, `mark`, `move` or `repeat` a place as its last argument: `:inside(field)`, `:before(field)` or `:after(field)`.
- **A link overwrites its target, even if the contents are `==`,** since equal items may still differ. If any replacement would reach a locked field, the link is refused. So make the locked field the source, or link before you lock.
  - A target with no inner fields gets one replacement, and so does each of its mirrors.
  - A target with inner fields has to be `==` to the source, and keeps those fields. Each stretch from one edge to the next takes the source's items at the same offsets, with one replacement for it and one for each place that mirrors it.
  - If the link makes several stretches of the source mirror each other, the leftmost one's items win and the others are replaced too, so a lock on those refuses it. Otherwise the source stays as it is.
  - There's no replacement for a stretch that already mirrors the one whose items it would take, or for an empty one that stays empty. Linking fields that are already linked does nothing.
- **For undo and redo,** keep a copy of the sequence, and `restore` it. That's never refused, whatever you've locked or linked since, and you can use the copy again. A handle whose field isn't in the copy is refused as `unknown_field`, until you restore a copy that has it. No new field gets an earlier handle.
- **Some handles aren't checked,** and may name a different field: one from an unrelated sequence, and one from a step that you undid by plain assignment. A copy that you edit on its own counts as unrelated, for the fields that either side gains after you copy it.

## Speed and memory
A *stretch* is the items from one field edge to the next, and each is stored as one list. A call looks at every field a few times, even `size` or `span`. It also takes time for the items that it puts in, deletes or returns, and for the stretches that it's made in or beside. It takes none for any other items.

These rough times are for a million items in a built program. A word is a `Text` such as "word123".

| Call | Characters | Words |
|-|-|-|
| **With 10,000 fields spread through them** | | |
| A keystroke, a mark, an unmark, a link, or removing a small field | 0.1 to 0.2 ms | 0.1 to 0.2 ms |
| Moving or repeating a small field | 0.3 to 0.4 ms | 0.3 to 0.4 ms |
| Deleting everything at once | 1 ms | 10 ms |
| Moving or repeating everything at once | 3 ms | 50 to 100 ms |
| Copying the sequence, as restoring a copy that you keep does too | 1 ms | 15 ms |
| **With no field nearby** | | |
| A keystroke, a mark, an unmark, a removal, a repeat or a short move, near the start | 0.1 ms | 0.9 ms |
| A mark, an unmark, a removal or a repeat, further in | up to 0.3 ms | up to 2 ms |

Removing a field takes about as long as emptying and unmarking it, and a repeat about as long as a mark and a link. These limits remain:
- **A long unmarked stretch slows the calls in it or just before it.** Typing shifts the rest of the stretch along. A call that adds or removes an edge near its start does so once too. Further in, it moves the rest to another list, which takes twice as long. A long move pays at both ends. So 10,000 marks, left to right through a million words, take 5 s, and right to left 1 s. Fields, even empty ones, break up a stretch.
- **Now and then a call moves a whole stretch,** when its list is full or has become half empty. Typing and deleting a few items in turn doesn't keep doing that.
- **Marking many fields is quadratic,** as is any other call that's made once for each field. 10,000 marks take at least 1 s, and 40,000 take 16 s.
- **Linking two fields that both have inner fields is quadratic in those,** even if they're linked already. That's about 0.1 s for 5,000 in each, and 0.2 s for 10,000. It also compares all the items of both.
- **Mirrors share their items, but each replacement has its own copy.** So an edit takes time for its new items once for each mirror. Unlinking or unmarking a field that has other mirrors copies the items that are directly in it.
- **An edit looks at each field once for each lock around it.** That's about 15 ms with 5,000 locked fields that are all nested.

A sequence's memory follows the items and fields that it holds now, whatever it held earlier. A character takes 4 bytes, a word about 40, and a field about 300. A stretch's list may have room for up to about four times its items, and the tables of fields likewise. Filling each of 1,000 fields with 100,000 words and then with one peaks at 15 MB. Each copy that you keep for undo has all of its own items.

## What's proved
These hold for any sequence that the package's calls can build. A field's *counterparts* are its copies in the mirrors of the fields that enclose it.
- Linked fields hold equal contents, which are the items in their spans. Only `unlink`, `unmark` and `restore` can break a link between fields that remain.
- Fields nest, and never overlap in part. Each mirror has a linked copy of each inner field, and no field encloses one that it's linked to.
- A refused call changes nothing.
- A locked field keeps its lock and its contents until that field is unlocked or a copy is restored. `lock` and `unlock` work on any field that exists, and change nothing but that one lock.
- For `replace`, `insert`, `delete`, `fill` and `remove`:
  - The replacements, applied in order, turn the old items into the new ones.
  - Exactly the fields in `removed` are gone, and none of them was locked. No field is added, and the rest keep their handles, their locks and their links to each other.
  - There's one replacement for the edit, one for each place that mirrors it, and no others. Each removes as many items as the edit and puts in the same ones.
  - No replacement straddles a field's edge. Each field that goes was wholly inside a replaced span, and no field that stays had an edge in the middle of one.
  - Apart from `remove`, an edit whose span is empty, or lies within one stretch, removes no field.
  - The cursor is just past the new items of the edit itself. With `fill`, or a place that's `:inside(field)`, those are in that field.
- `fill` leaves a field with exactly the items that you gave.
- `remove` removes exactly the field, its counterparts and the fields inside those. It's refused only if the field is unknown, a field that would go is locked, or the place around it is locked.
- For `move`:
  - No item, field, link or lock is lost or added, and the replacements turn the old items into the new ones.
  - The field and those inside it keep their contents. It starts at `to` if it went left, and ends there if it went right. The cursor is at its end.
- For `repeat`:
  - The new field is linked to the one that you repeated. The old one keeps its items, the new one has exactly the same, and the cursor is at the new one's end.
  - The replacements turn the old items into the new ones, and each only inserts the field's contents. So every item stays, in order.
  - There's one replacement at `at`, where the returned field goes, one for each place that mirrors it, and no others.
  - Every field keeps its handle, its lock and its links, and no two that were there become linked. No new field has a lock of its own, and `removed` is empty.
  - If the field exists and you give no place, a position outside the sequence is `out_of_range`, and any other can only be refused as `locked` or `contains_itself`.
  - It's `contains_itself` only if `at` is in or at an edge of the field, a mirror of it, or a mirror of a field inside it.
- For `link`, whatever the items' `==` ignores:
  - It links the two fields, and does nothing if they're linked already.
  - Its replacements turn the old items into exactly the new ones. None of them reaches a locked field.
  - The source keeps its items, except in a stretch that the link makes mirror one further left in the source.
  - If the target has no inner fields, all of the source stays. There's one replacement for the target and one for each of its mirrors, and each puts in the source's contents. There are none if both fields are empty.
  - If the target has inner fields, each replacement puts in as many items as it removes, and none is empty or straddles an edge.
- `restore` takes exactly the copy's items, fields, handles, links and locks.
- A new field never gets a handle that the sequence, or a copy that you restored, has used. Once a field is gone, every call refuses its handle as `unknown_field`, also within a place. But a handle can still name the wrong field if it's from another sequence, or you undo by assignment, or restore a copy that you've edited on its own.
- `mark` makes a field with the span that you gave. It changes no items, and no other field's span or lock.
- `unlink` works on any field that exists. It separates the field and its counterparts from the rest of their group, and changes nothing else.
- `unmark` removes exactly the field and its counterparts, and is refused only if the field is unknown or one of them is locked. The items stay, and so do the other fields' spans, contents, locks and links.
- A `locked` refusal names a field that's locked. Either the call could remove that field, or the change is in or at an edge of a place that its lock protects. For a link to a target with inner fields, it's only proved that the locked field has or mirrors some items of the source or the target.
- `fields` and `mirrors` list the right fields and leave none out, and `fields` gives their spans and locks.

The proofs stop at these places:
- They're for particular item types. The rules about calls are proved for `Char`, and for items that hold a float and have their own `==`. Those about equal mirrors and nesting are proved for `Int`.
- They're about calls that return or are refused, so they don't rule out a panic.
- They don't say that a call is accepted whenever it should be, for a move, a repeat, a mark, a link or any edit but `remove`.

## What's only tested
Random steps, which use every call, are compared with a plain model that shares no code with the package. Their items can be `==` and still differ. With the example tests, that covers:
- that an edit, a move, a repeat, a mark or a link is refused only when it should be, and for the right reason, and that no call panics
- which side of an edge gets an insertion, an empty field, a moved one or a repeat, and which lock is named there
- that a call keeps to the place that you give it, and is refused if the position is outside that place. Only an edit's `:inside` is proved, and not that of a mark, a move or a repeat
- whether an edit removes a field that has exactly its span or is empty at one end, and the order of `removed`
- that a move leaves the other items in order, and which replacements it gives, in what order
- that a locked place refuses an edit, a move or a repeat even if its items would stay the same, as with an empty field
- which stretches get a replacement when a link's target has inner fields, that those come last first, and that a `locked` refusal there names a field that one would reach
- that an edit, a move or a repeat shifts the other fields' edges along with their items
- that `mark` and `link` add no fields, links or locks beyond those that they should, and that `repeat` adds no other fields
- the order of `fields` and `mirrors`, that neither repeats a field, and each field's depth

Speed and memory are only tested too. tests/speed.tests counts the steps of random calls beside a long stretch, and tests/memory.tests counts the bytes that are held after each of many. test/long_text.stet times marks, unmarks, removals, repeats and moves in a million words, each against the calls that it should match, and measures the peak memory of refilling fields.

test/large.stet checks that each edit, move, repeat, mark, link and restore is quick among some 200,000 fields, most of them mirrors. It also deletes, moves and repeats 10,000 fields among a million items.

test/importer.sh adds the package to a new project. There it compares handles and refusals, uses handles as keys, runs the example above, and proves a program whose items hold floats.

## What's checked at run time
Indexes and arithmetic are, and so is that there's somewhere to put an insertion, an empty field, a moved one or a repeat. None of the rules above depends on a check of a call's own answer.
