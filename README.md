# mirrors
This Stet package keeps the repeated parts of a sequence identical while someone edits it. It's for code snippets, contract templates and musical phrases, where a change to a name or a passage has to appear wherever that's used.

A sequence holds *items*, which can be of any type that can be copied and compared. Positions count items from 0. A *span* such as 2..5 includes its start but not its end. You *mark* a span as a *field*, and get a *handle* that names it. A field's two ends are its *edges*. It can be empty, and can have *inner* fields inside it.

When you *link* two fields, the *target* takes the items of the *source*. From then on they're each other's *mirrors*, and always hold equal items. You can also *repeat* a field, which puts in a new mirror of it, or *move* it. If you *lock* a field, its items can't change, even through a mirror. To undo, you *restore* a copy of the sequence.

An *edit* replaces the items in a span, there and in every mirror. It returns the new cursor position, and the *replacements* that bring your own buffer up to date. Each is a span of the old sequence with its new items. They're listed last first, so you can apply them in order. A call that would break a rule is *refused*: it fails, and changes nothing.

## Try it
Make a project, and add this package to it.

```sh
stet new snippets tool empty
cd snippets
stet add PATH_TO_THIS_FOLDER you/mirrors
```

Put this in src/main.stet, and run `stet run`. The comments beside the prints show what they print.

```stet
import you/mirrors { Sequence }

fn main() {
  var code = Sequence.new("for i in xs: print(?)".char_list())
  declared = code.mark(4, 5)
  used = code.mark(19, 20)
  _ = code.link(declared, used)  // for i in xs: print(i)
  code.lock(code.mark(0, 3))

  before = copy code
  change = code.insert(20, "tem".char_list())
  Console.print(Text.from_chars(code.items()))  // for item in xs: print(item)
  Console.print("{change.replacements.map(it => it.start)} {change.cursor}")  // [20, 5] 26

  _ = code.delete(0, 1) catch refusal {
    Console.print("{refusal}")  // the change would reach a locked field
  }

  code.restore(before)  // Undoes the insertion.
  Console.print(Text.from_chars(code.items()))  // for i in xs: print(i)
}
```

demo/main.stet is a longer example, with nested fields.

## What's proved
A field's *counterparts* are its copies in the mirrors of the fields around it. A *claim* is a rule that's written in the code, and that Stet proves. The claims say that these things hold of any sequence that the package's calls can build.

- Linked fields hold equal items, and have the same fields inside them. Fields never overlap in part, and none contains its own mirror.
- A locked field keeps its lock and its items until you unlock it or restore a copy. No link between fields that remain is lost, unless you unlink, unmark or restore.
- A refused call changes nothing, and a refusal for a lock names a field that's locked.
- The replacements of an edit, a move, a repeat or a link turn the old items into exactly the new ones.
- An edit gives one replacement for itself, one for each span that mirrors it, and no others. None has part of a field and something outside it. The cursor is just past the edit's own items.
- An edit removes exactly the fields that it reports, and the rest keep their handles, locks and links. Filling a field leaves it with exactly the items that you gave. Removing one takes just that field, its counterparts and the fields inside those.
- A move loses and adds no item, field, link or lock. The field keeps its items. It starts at the position that you gave if it went left, and ends there if it went right.
- A repeat only inserts, and every field keeps its handle, lock and links. The new field is linked to the old one, holds exactly its items, and has no lock of its own.
- A link that succeeds links the two fields. Its source keeps its items, except where the link makes one part of the source mirror an earlier part.
- `mark` makes a field with the span that you gave. `unmark` removes just a field and its counterparts, and `unlink` separates just those from their other mirrors. `lock` and `unlock` change just one lock. None of these five changes an item.
- `restore` takes exactly the copy's items, fields, handles, links and locks. A sequence never gives a new field a handle that it has used, and refuses the handle of a field that's gone.
- `fields` and `mirrors` list the right fields, and leave none out.

The rules about calls are proved for items that are a `Char`, and for records that hold a float and have their own `==`. Those in the first point are proved for `Int`. A program that imports the package takes them as given for its own items. The proofs don't rule out a panic, so indexes and arithmetic are checked at run time. The exact claims are at the top of each call, and in laws.stet.

## What's only tested
Tests try examples, and compare random calls with a plain model that shares no code with the package. These rules rest on those tests.

- No call panics. A mark, a link, a move, a repeat or an edit other than `remove` is refused only when it should be, and for the right reason.
- Items and fields go to the right side of an edge, or to the side that you choose. An edit removes the right fields at the ends of its span.
- The other fields' edges follow their items, and a move leaves the other items in order.
- A move gives the right replacements, and so does a link whose target has fields inside it.
- A mark, a link or a repeat adds no fields or links beyond those that it should.
- Lists come in the right order with no duplicates, and `fields` says rightly how deeply each is nested.

Speed and memory are only tested too. The scripts in test/ measure them on a million items and some 200,000 fields, and run the example above in a new project. `stet prove --thorough` and `stet test --thorough --scripts` check all of this. slow/importer_proofs.sh proves the claims again from a project that imports the package.

## The calls
| Call | What it does |
|-|-|
| `mark(start, end)` | Makes a field, and returns its handle. |
| `unmark(field)` | Removes a field, and keeps its items. |
| `link(source, target)` | Links two fields and their mirrors, and returns the replacements. The target takes the source's items and inner fields. |
| `unlink(field)` | Separates a field from its mirrors. |
| `lock(field)`, `unlock(field)` | Protects a field's items, or stops protecting them. |
| `replace(start, end, items)`, `insert(at, items)`, `delete(start, end)`, `fill(field, items)` | Makes an edit, which may cover whole fields. Returns a `Change`, with the `replacements`, the `cursor` and the fields that it `removed`. |
| `remove(field)` | Makes an edit that deletes a field and all that's in it. Returns a `Change`. |
| `move(field, to)` | Moves a field and all that's in it, with their handles, links and locks. Returns a `Change`. |
| `repeat(field, at)` | Puts in a new mirror of a field. Returns its handle and a `Change`. |
| `restore(saved)` | Goes back or forward to a copy that you kept, for undo and redo. It's never refused, and you can use the copy again. |
| `items()`, `size()`, `fields()`, `span(field)`, `contents(field)`, `mirrors(field)` | Reads the sequence. |

A `Refusal` is `out_of_range`, `unknown_field`, `straddles_edge`, `locked(field)`, `contains_itself` or `inner_fields_differ`. A link overwrites its target even if the items are equal, so make a locked field the source, or link before you lock.

Typing at a field's edge goes into the most deeply nested field there, and the earliest if several tie. It passes over fields that a lock protects. To choose for yourself, give `insert`, `replace`, `mark`, `move` or `repeat` a *place* as its last argument: `:inside(field)`, `:before(field)` or `:after(field)`. NOTES.md has the finer rules of each call.

## Four surprises
Brackets show fields here.

**Typing just after a repeat changes every mirror.** In `[Jo] [Jo]`, with the two linked, repeating one at the end gives `[Jo] [Jo][Jo]`. Inserting a comma at the cursor then gives `[Jo,] [Jo,][Jo,]`. To get `[Jo] [Jo][Jo],` instead, insert it `:after` the new field.

**Unlinking a field leaves its inner fields linked.** Repeat `[a[b]c]`, unlink the new field, and change its "a" to get `[a[b]c] [Z[b]c]`. Filling the right `[b]` with "X" still gives `[a[X]c] [Z[X]c]`. To stop that, unlink the inner field too. Linking the outer fields again is refused as `straddles_edge`, since a target with inner fields has to equal its source already. Change the "Z" back first, and the link succeeds.

**Filling a field may remove an inner one, or type into it.** In `[[Jo] pays] [Jo]`, with the names linked, filling the clause with "Void" gives `[Void] [Jo]`, and removes the name that was inside. But if " pays" was deleted first, the name is all of the clause, and the same fill gives `[[Void]] [Void]`. To leave the other name alone either way, `remove` the inner name before you fill the clause.

**Typing where you deleted can go into another field.** In `[Mr][Jo] [Jo]`, with the names linked, deleting the first "Jo" gives `[Mr][] []`. Inserting "Al" at the cursor then gives `[MrAl][] []`. To get `[Mr][Al] [Al]`, insert it `:inside` the emptied name.

## Limits on handles
Handles can be compared with `==`, and be the keys of a `Map` or a `Set`. A handle whose field is gone is refused as `unknown_field`, until you restore a copy that has the field.

Nothing ties a handle to its sequence, so the wrong one can name a different field with no warning. That can happen if it's from another sequence, or from a step that you undid by assignment and not by `restore`. It can also happen if you edit a copy on its own, since the fields that the two then gain may get equal handles.

## Limits on speed and memory
A *stretch* is the items from one field edge to the next, and each is stored as one list. Every call looks at every field a few times, even `size` or `span`. It also takes time for the items that it puts in, deletes or returns, and for the stretches that it's made in or beside, but for no other items.

These rough times are for a million items in a built program. A word is a `Text` such as "word123".

| Call | Characters | Words |
|-|-|-|
| **With 10,000 fields spread through them** | | |
| A keystroke, a mark, an unmark, a link, or removing a small field | 0.1 to 0.2 ms | 0.1 to 0.2 ms |
| Moving or repeating a small field | 0.3 to 0.4 ms | 0.3 to 0.4 ms |
| Deleting everything at once | 1 ms | 10 ms |
| Moving or repeating everything at once | 3 ms | 50 to 100 ms |
| Copying the sequence, as restoring a copy that you keep does too | 1 ms | 15 ms |
| **With no field nearby** | | |
| A keystroke, a mark, an unmark, a removal, a repeat or a short move, near the start | 0.1 ms | 0.9 ms |
| A mark, an unmark, a removal or a repeat, further in | up to 0.3 ms | up to 2 ms |

Removing a field takes about as long as emptying and unmarking it, and a repeat about as long as a mark and a link. Some things are slower.

- A long stretch slows the calls in it or just before it. Typing shifts the rest of the stretch once, and so does adding or removing an edge near its start. Further in, that takes twice as long, and a long move pays at both ends. So 10,000 marks through a million words take 5 s from left to right, and 1 s from right to left. Fields, even empty ones, break up a stretch.
- Now and then a call moves a whole stretch, when its list is full or has become half empty. Typing and deleting a few items in turn doesn't keep doing that.
- Making a call for each field is quadratic. 10,000 marks take at least 1 s, and 40,000 take 16 s.
- Linking two fields that both have inner fields is quadratic in those, even if they're linked already. It takes about 0.1 s for 5,000 in each and 0.2 s for 10,000, and compares all the items of both.
- Mirrors share their items, but an edit copies its new items into each mirror's replacement. Unlinking or unmarking a field that has other mirrors copies the items that are directly in it.
- An edit looks at each field once for each lock around it. That takes about 15 ms with 5,000 locked fields that are all nested.

A sequence's memory follows the items and fields that it holds now, whatever it held earlier. A character takes 4 bytes, a word about 40, and a field about 300. Its lists and tables may have room for up to about four times what they hold. Filling each of 1,000 fields with 100,000 words and then with one peaks at 15 MB. Each copy that you keep for undo has all of its own items.
