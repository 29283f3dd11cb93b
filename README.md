# mirrors
An editable sequence with nested fields, for code snippets, contract templates and repeated musical phrases. Mark spans as fields, link the ones that have to stay identical, and lock the ones that mustn't change. Each edit is carried to every mirror, and returns the replacements for your own buffer and the new cursor.

Add the package to a project with `stet add PATH_TO_THIS_FOLDER you/mirrors`.

```stet
import you/mirrors { Sequence }

fn main() {
  var code = Sequence.new("for i in xs: print(?)".char_list())
  declared = code.mark(4, 5)
  used = code.mark(19, 20)
  _ = code.link(declared, used)  // for i in xs: print(i)
  code.lock(code.mark(0, 3))

  change = code.insert(20, "tem".char_list())
  Console.print(Text.from_chars(code.items()))  // for item in xs: print(item)
  Console.print("{change.replacements.map(it => it.start)} {change.cursor}")  // [20, 5] 26

  _ = code.delete(0, 1) catch refusal {
    Console.print("{refusal}")  // the change would reach a locked field
  }
}
```

demo/main.stet is a longer example, with nested fields. The items can be of any type that can be copied and compared. Positions count items from 0, and a span doesn't include its end.

| Call | What it does |
|-|-|
| `mark(start, end)` | Makes a field, which may be empty, and returns its handle. |
| `unmark(field)` | Removes a field, and keeps its items. |
| `link(source, target)` | Joins two fields' groups. The target takes the source's contents and inner fields. Returns the replacements. |
| `unlink(field)` | Takes a field out of its group. |
| `lock(field)`, `unlock(field)` | Protects a field's contents, or stops protecting them. |
| `replace(start, end, items)`, `insert(at, items)`, `delete(start, end)`, `fill(field, items)` | Edits the sequence. Returns the replacements and the cursor. |
| `items()`, `size()`, `fields()`, `span(field)`, `contents(field)`, `mirrors(field)` | Reads it. |

- **Replacements** are listed last first. Their positions are those of the old sequence, so just apply them in order.
- **A refused call** fails with a `Refusal`, and changes nothing: `out_of_range`, `unknown_field`, `straddles_edge`, `locked(field)`, `contains_itself` or `inner_fields_differ`.
- **Handles** can be compared with `==`, and be the keys of a `Map` or a `Set`. So you can tell which of your fields `fields()`, `mirrors()` or a `locked` refusal names.
- **An edit can't cross an edge,** even to cover a whole field. Unmark the field first.
- **Typing at an edge** goes into the deepest field that's there, and beside a locked one. To choose, give `insert`, `replace` or `mark` a place as its last argument: `:inside(field)`, `:before(field)` or `:after(field)`.
- **For undo,** keep a copy of the sequence. It's a plain value, and the handles that you have when you copy it work with the copy.

Most calls look at every field once or twice, but only at the items that they change or move. With a million items and 10,000 fields, a keystroke, a mark or a link takes about 0.1 ms.

## What's proved
The proofs are checked for sequences of `Int`, and most of them for `Char` too.
- Linked fields hold equal contents, which are the items in their spans. Only `unlink` and `unmark` can break a link.
- A refused call changes nothing.
- A locked field keeps its lock and its contents until it's unlocked. For `unmark`, that's only tested.
- The replacements from `replace` or `link`, applied in order, turn the old items into the new ones.
- Each replacement from `replace` removes as many items as the edit, and puts in the same ones. One is the edit itself, and none straddles a field's edge. The cursor is just past the new items of that one.
- `mark` makes a field with the span that you gave, and `link` links the two fields and leaves the source's contents alone. `mark` and `unlink` change no items.
- No field encloses one that it's linked to.

## What's only tested
Random steps are compared with a plain model that shares no code with the package. With the example tests, that covers:
- that a call is refused only when it should be, and for the right reason
- that an edit reaches nothing but its mirrors, and which field gets an insertion at an edge
- that fields nest properly, and that each mirror has a copy of each inner field
- what `unlink` and `unmark` separate, and that `unmark` changes no items
- `fields`, that `mirrors` leaves none out, and that `insert`, `delete` and `fill` pass the right span to `replace`

Indexes are checked at run time.
