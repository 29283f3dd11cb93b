# Reviews

## 2027-01-08, at c95fc23
I found no wrong answer, lost data or panic. There are two bugs, both about speed.

### Bugs
The times are from a program made by `stet build`. Both start from a million words and 10,000 fields, with no links or locks:

```stet
var words: Sequence<Text> = Sequence.new(List.filled_by(1_000_000, i => "word{i % 1000}"))
for i in 0..10_000 { _ = words.mark(i * 100, i * 100 + 5) }
fields = words.fields().map(it => it.field)
```

**1. Removing a small field takes time for the whole sequence, so removing many takes minutes.**
- Input: `for field in fields { _ = words.remove(field) }`.
- Right answer: a few seconds. README.md says that most calls look "only at the items that they change or move", and this isn't among its exceptions. `fill(field, [])` and then `unmark(field)` for each field leaves the same items in 2.3 s.
- What it did: took **309 s**. With a million characters in place of the words, it took 8.3 s.
- A `delete` that covers a field does the same. With just 101 fields, deleting three words that cover one took 0.14 ms among 10,000 words, 1.6 ms among 100,000 and 17 ms among a million. A `fill` and an `unmark` took under 0.004 ms at each size.
- Deleting all the words at once took 85 ms, where README.md says under 5 ms. That does hold for characters.

**2. `mark` and `unmark` take time for the unmarked items beside the field.** This one is milder.
- Input: the marks above, or `unmark` for each field, in either order.
- Right answer: a second or two for all 10,000. Neither call changes an item, and README.md gives about 0.1 ms for a mark at this size.
- What it did:

| 10,000 calls, evenly spread | A million characters | A million words | Ten million characters |
|-|-|-|-|
| `mark`, left to right | 3.4 s | 13 s | 37 s |
| `mark`, right to left | 5.2 s | 27 s | 74 s |
| `unmark`, left to right | 1.1 s | 1.3 s | 1.4 s |
| `unmark`, right to left | 5.2 s | 38 s | 88 s |

### For the owner to decide
Each of these follows README.md or NOTES.md, and earlier tickets settled the first two. I saw each happen, and each could hurt a user.
- **An unchecked handle can delete the wrong text without warning.** Copy "name price" as a draft. Mark "name" in the original and "price" in the draft, and `restore` the draft. Removing the handle for "name" then leaves "name ". A handle from another sequence, or from a step undone by assignment, likewise fills the wrong field.
- **Typing at the cursor after a repeat changes every mirror.** In `[Jo] [Jo]`, linked, repeat the field at 5 and insert "," at the cursor. That gives `[Jo,] [Jo,][Jo,]`. To carry on with the sentence, a caller has to pass `:after(added)`.
- **Unlinking a repeated clause doesn't free its inner fields.** In `[a[b]c] `, repeat the outer field at 4, unlink the new one, and delete its "b". The original loses its "b" too. NOTES.md gives the rule, but README.md's table only says "Takes a field out of its group".
- **A mark and a link can put an empty mirror in a locked place, where `repeat` is refused.** In `[] [ab] [ab]`, with the two `[ab]` linked and one locked, marking 2..2 and linking the first field to it gives `[] [a[]b] [a[]b]`. Filling the first field is then refused as `locked`.
- **A field with a NaN and an inner field can be repeated, but not linked again once it's unlinked.** That's refused as `straddles_edge`, since its contents aren't `==` to their own copy.
- **Linking two fields that both have inner fields is quadratic.** It took 0.14 s with 5,000 in each, and 11 s with 40,000.

### What I tried
- The project's random steps against its model, with new seeds for two minutes: 76,406 runs.
- Some 875,000 random calls from an importing program, with up to 800 fields. The items were texts, bytes, lists, optionals, records with floats, and Bools that were all the same. Replacements always rebuilt my buffer and came last first, locked contents stayed, and refusals changed nothing. Each repeat matched a mark and a link, and `remove` undid it. That program also passed `stet release`.
- The smallest and largest Int as positions, with each kind of place. Empty mirrors at one position in an empty sequence. Inserting a sequence's own items into it, and restoring it from itself.
- NOTES.md's open question: repeating a field inside itself, its mirror or a mirror of its inner field is `contains_itself`, as it says.
- Times for marks, keystrokes, moves, removals and links, changing one of size, item type and order at a time.
