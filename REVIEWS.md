# Reviews

## 2027-01-08, at c95fc23
I found no wrong answer, lost data or panic. There are two bugs, both about speed.

### Bugs
The times are from a program made by `stet build`. Both start from a million words and 10,000 fields, with no links or locks:

```stet
var words: Sequence<Text> = Sequence.new(List.filled_by(1_000_000, i => "word{i % 1000}"))
for i in 0..10_000 { _ = words.mark(i * 100, i * 100 + 5) }
fields = words.fields().map(it => it.field)
```

**1. Removing a small field takes time for the whole sequence, so removing many takes minutes.**
- Input: `for field in fields { _ = words.remove(field) }`.
- Right answer: a few seconds. README.md says that most calls look "only at the items that they change or move", and this isn't among its exceptions. `fill(field, [])` and then `unmark(field)` for each field leaves the same items in 2.3 s.
- What it did: took **309 s**. With a million characters in place of the words, it took 8.3 s.
- A `delete` that covers a field does the same. With just 101 fields, deleting three words that cover one took 0.14 ms among 10,000 words, 1.6 ms among 100,000 and 17 ms among a million. A `fill` and an `unmark` took under 0.004 ms at each size.
- Deleting all the words at once took 85 ms, where README.md says under 5 ms. That does hold for characters.

**2. `mark` and `unmark` take time for the unmarked items beside the field.** This one is milder.
- Input: the marks above, or `unmark` for each field, in either order.
- Right answer: a second or two for all 10,000. Neither call changes an item, and README.md gives about 0.1 ms for a mark at this size.
- What it did:

| 10,000 calls, evenly spread | A million characters | A million words | Ten million characters |
|-|-|-|-|
| `mark`, left to right | 3.4 s | 13 s | 37 s |
| `mark`, right to left | 5.2 s | 27 s | 74 s |
| `unmark`, left to right | 1.1 s | 1.3 s | 1.4 s |
| `unmark`, right to left | 5.2 s | 38 s | 88 s |

### For the owner to decide
Each of these follows README.md or NOTES.md, and earlier tickets settled the first two. I saw each happen, and each could hurt a user.
- **An unchecked handle can delete the wrong text without warning.** Copy "name price" as a draft. Mark "name" in the original and "price" in the draft, and `restore` the draft. Removing the handle for "name" then leaves "name ". A handle from another sequence, or from a step undone by assignment, likewise fills the wrong field.
- **Typing at the cursor after a repeat changes every mirror.** In `[Jo] [Jo]`, linked, repeat the field at 5 and insert "," at the cursor. That gives `[Jo,] [Jo,][Jo,]`. To carry on with the sentence, a caller has to pass `:after(added)`.
- **Unlinking a repeated clause doesn't free its inner fields.** In `[a[b]c] `, repeat the outer field at 4, unlink the new one, and delete its "b". The original loses its "b" too. NOTES.md gives the rule, but README.md's table only says "Takes a field out of its group".
- **A mark and a link can put an empty mirror in a locked place, where `repeat` is refused.** In `[] [ab] [ab]`, with the two `[ab]` linked and one locked, marking 2..2 and linking the first field to it gives `[] [a[]b] [a[]b]`. Filling the first field is then refused as `locked`.
- **A field with a NaN and an inner field can be repeated, but not linked again once it's unlinked.** That's refused as `straddles_edge`, since its contents aren't `==` to their own copy.
- **Linking two fields that both have inner fields is quadratic.** It took 0.14 s with 5,000 in each, and 11 s with 40,000.

### What I tried
- The project's random steps against its model, with new seeds for two minutes: 76,406 runs.
- Some 875,000 random calls from an importing program, with up to 800 fields. The items were texts, bytes, lists, optionals, records with floats, and Bools that were all the same. Replacements always rebuilt my buffer and came last first, locked contents stayed, and refusals changed nothing. Each repeat matched a mark and a link, and `remove` undid it. That program also passed `stet release`.
- The smallest and largest Int as positions, with each kind of place. Empty mirrors at one position in an empty sequence. Inserting a sequence's own items into it, and restoring it from itself.
- NOTES.md's open question: repeating a field inside itself, its mirror or a mirror of its inner field is `contains_itself`, as it says.
- Times for marks, keystrokes, moves, removals and links, changing one of size, item type and order at a time.

## 2027-01-08, second review, at 5d8d93d
The code is the same as above, and I looked where that review didn't. I found no wrong answer, lost data or panic either. There are three more bugs about speed, all milder than its first, and its two are still open.

### Bugs
The times are from a program made by `stet build`. The first two start from a million words and no fields, and resemble bug 2 above, but in other calls:

```stet
var words: Sequence<Text> = Sequence.new(List.filled_by(1_000_000, i => "word{i % 1000}"))
```

**1. Moving a field past one item takes time for all the unmarked items after it.**
- Input: `field = words.mark(10, 15)`, and then `words.move(field, 16)` and `words.move(field, 10)` in turn, 5,000 times each.
- Right answer: milliseconds. Each move changes the positions of just six words, and README.md says that most calls look "only at the items that they change or move". This isn't among its exceptions. After `words.mark(20, 20)`, the same moves take 4 ms in all.
- What it did: took **59 s**. It took 2.5 s with 100,000 words, and 4.4 s with a million characters.

**2. In a long unmarked text, a repeat takes more than twice as long as a mark and a link.**
- Input: `name = words.mark(0, 5)`, and then `for i in 0..10_000 { _ = words.repeat(name, 50 + i * 105) }`.
- Right answer: about the time of `words.link(name, words.mark(at, at))` at the same positions, as TICKET.md and README.md both say. That took 28 and 30 s in two runs, and just inserting the same words took 9 s.
- What it did: took **69 to 82 s** in three runs. All three ways leave the same items.

**3. Linking a clause again is quadratic, even though its inner fields are all still linked.**
- Input: mark a million characters as `clause`, with n evenly spread fields of five inside it. Repeat it at the end as `twin`, call `unlink(twin)`, and time `link(clause, twin)`.
- Right answer: well under a second. README.md allows a look at every field "for each inner link that it makes", which is the case listed for the owner above. This call makes none. Removing the twin and repeating the clause again took 80 ms with n = 100,000.
- What it did: took 0.18 s with n = 10,000, 3.2 s with 40,000 and **24 s** with 100,000.

### For the owner to decide
Nothing in README.md or NOTES.md rules these out, and earlier tickets settled the rules behind the first two. I saw each happen.
- **Filling a clause can overwrite a name everywhere.** In `[[Jo] pays] [Jo]`, with the names linked, filling the clause with "Reserved" gives `[Reserved] [Jo]`. But if " pays" is deleted first, the same fill gives `[[Reserved]] [Reserved]`, and the name is gone.
- **Deleting and then typing at the returned cursor can land in another field.** In `[Mr][Jo] [Jo]`, with the names linked, deleting 2..4 and typing "Al" gives `[MrAl][] []`. In `[Jo] [Jo]`, deleting the space and typing it again gives `[Jo ][Jo ]`. A change has no place that a caller could pass on with its cursor.
- **Memory for deleted items isn't given back.** Mark each of 1,000 words as a field. Fill each in turn with 100,000 words, and then with one again. The sequence never holds more than 101,000 words, but the program peaked at 2.3 GB, against 14 MB when one field took all the fills. `insert` and `delete` at 1,000 places between fields did likewise.
- **A sequence can't be saved, and rebuilding a large one is slow.** An importer can't encode one as JSON, or print a handle or a change. Rebuilding from `items`, `fields` and `mirrors` works, but marks are quadratic. Among a million characters, 10,000 took 3 s, 40,000 took 48 s and 100,000 took 313 s.
- **A refused link can give a misleading reason.** In `[a[b]c] [X[b]c]`, linking the outer fields says "the span straddles a field's edge", when the trouble is that their contents differ.

### What I tried
- Every state that the calls reach within three items of two letters, four fields, and six of both together: 182,441 states. I rebuilt each by `mark`, `link` and `lock` from what it reports, linking inner fields first and outer ones first, and always got the same state.
- From each of those and its rebuilt twin, each `replace`, `fill`, `remove`, `move`, `repeat`, `mark`, `unmark`, `link`, `unlink`, `lock` and `unlock`, with every field, span and place, and at most one new item. In 100 million pairs of calls, none panicked, replacements came last first without overlapping, and the twins agreed.
- The same 150,000 random calls from an importing program, with Ints and with eleven other item types: recursive variants, maps, sets, `Frozen`, `Box`, tuples, arrays, ranged Ints, decimals, handles and an empty record. All gave the same answers, both natively and as JavaScript. In JavaScript I also inserted, filled, moved and repeated 900,000 words at once.
- README.md's example in an importer that says `must only panic explicitly`. It passed `stet release` and `stet prove deps`.
- Times for the calls that read, one group of 10,000 mirrors, 10,000 locks, and typing at either end of an unmarked text. Peak memory over 1,000 large pastes, fills, moves and repeats.

One check may do less than it says. test/importer.sh ends with `stet prove`, to prove the package's claims again for the importer's items. But `stet add` says that those "are only proved here if a `must` line needs one", and that program has none.
