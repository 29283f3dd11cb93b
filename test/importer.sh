#!/bin/sh
# Adds the package to a new project, and uses it from there. The other tests are inside the package,
# where they can compare a record that has private fields, whether or not an importer can.
set -eu

package=$PWD
project=$(mktemp -d)
trap 'rm -rf "$project"' EXIT

stet new "$project/importer" tool empty > /dev/null
cd "$project/importer"
stet add "$package" you/mirrors

cat > src/main.tests <<'STET'
import you/mirrors { Field, Place, Refusal, Sequence }

test "an importer can compare handles, and use them as keys" {
  var sequence = Sequence.new("abc".char_list())
  (a, b, c) = (sequence.mark(0, 1), sequence.mark(1, 2), sequence.mark(2, 3))
  _ = sequence.link(a, b)
  expect a != b and sequence.fields()[0].field == a
  expect sequence.mirrors(a).has(b) and not sequence.mirrors(a).has(c)
  expect Place.inside(a) != Place.inside(b)
  expect sequence.fields()[0] != sequence.fields()[1]

  names: Map<Field, Text> = Map.of_pairs([(a, "a"), (b, "b"), (c, "c")])
  expect sequence.fields().map(info => names[info.field]) == ["a", "b", "c"]

  fields: Set<Field> = Set.of([a, b, a])
  expect fields.size == 2 and fields.has(b) and not fields.has(c)
}

test "an importer can compare refusals, and tell which field is locked" {
  var sequence = Sequence.new("abcd".char_list())
  (a, b) = (sequence.mark(0, 2), sequence.mark(2, 4))
  _ = sequence.link(a, b)
  sequence.lock(b)
  expect sequence.delete(0, 3) fails refusal and refusal == :straddles_edge
  expect sequence.delete(0, 1) fails refusal
    and refusal == Refusal.locked(b)
    and refusal != Refusal.locked(a)
}
STET
stet test src/main.tests

# The README's example has to print what its comments say.
sed -n '/^```stet$/,/^```$/p' "$package/README.md" | grep -v '^```' > src/main.stet
sed -n 's|.*Console\.print(.*  // ||p' src/main.stet > expected.txt
test -s expected.txt
stet run > printed.txt
diff expected.txt printed.txt

# An importer can prove its own claims from the package's, for its own items. That takes the
# package's claims as given. slow/importer_proofs.sh proves those from an importer.
cat > src/main.stet <<'STET'
import you/mirrors { Field, Sequence }

data Note { pitch: Int, beats: F64 }

fn echo(edit tune: Sequence<Note>, phrase: Field, reply: Field) {
  claim if succeeds { tune.are_linked(phrase, reply) }
  claim tune.keeps_locked_fields(old tune)

  _ = tune.link(phrase, reply)
}

fn main() {
  var tune = Sequence.new([Note { pitch: 60, beats: 0.5 }])
  (phrase, reply) = (tune.mark(0, 1), tune.mark(1, 1))
  echo(edit tune, phrase, reply)
  Console.print("{tune.items()}")
}
STET
stet prove
