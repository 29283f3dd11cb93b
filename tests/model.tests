// A slow, plain version of the package, which shares none of its code. It keeps every item and
// every edge in one list, and carries an edit to each mirror by searching for it.

pub type Token = item(Int) | open(Int) | close(Int)
pub type Where = anywhere | inside(Int) | before(Int) | after(Int)

// `locked` lists every locked field that's in the way.
pub type Refused =
  | out_of_range
  | straddles_edge
  | locked(List<Int>)
  | contains_itself
  | inner_fields_differ

// A field is a number, which indexes `groups`. A gap is an index that's between two tokens.
pub data Model { tokens: List<Token>, groups: List<Int> = [], locked: Set<Int> = Set() }

// What a call replaced, last first, where it left the cursor, and which fields it removed.
pub data Edited { replacements: List<Replaced>, cursor: Int, removed: List<Int> }

pub data Replaced { start: Int, end: Int, items: List<Int> }

// An item is a number, and two that have the same pitch count as equal.
pub fn pitch_of(item: Int) -> Int { item % 2 }

fn items_in(tokens: [Token]) -> List<Int> {
  tokens.filter_map(token => if token is :item(item) { item } else { none })
}

fn fields_in(tokens: [Token]) -> List<Int> {
  tokens.filter_map(token => if token is :open(field) { field } else { none })
}

pub fn Model.items(self) -> List<Int> { items_in(@tokens) }
pub fn Model.fields(self) -> List<Int> { fields_in(@tokens) }
pub fn Model.position(self, gap: Int) -> Int { @tokens[..gap].count(token => token is :item(_)) }

pub fn Model.first_gap(self, field: Int) -> Int {
  (@tokens.find(:open(field)) else panic("the field exists")) + 1
}

pub fn Model.last_gap(self, field: Int) -> Int {
  @tokens.find(:close(field)) else panic("the field exists")
}

fn Model.inside(self, field: Int) -> List<Token> {
  copy @tokens[@first_gap(field)..@last_gap(field)]
}

pub fn Model.group(self, field: Int) -> List<Int> {
  @fields().filter(other => @groups[other] == @groups[field])
}

pub fn Model.enclosing(self, gap: Int) -> List<Int> {
  var fields = List<Int>()
  for token in @tokens[..gap] {
    if token is :open(field) { fields.push(field) }
    if token is :close(_) { fields.pop() }
  }

  fields
}

// Lists a gap and all those that an edit there is carried to, last first.
fn Model.reach(self, gap: Int) -> List<Int> {
  var gaps: List<Int> = [gap], done = 0
  while done < gaps.size {
    at = gaps[done]
    for field in @enclosing(at) {
      for mirror in @group(field) {
        gaps.push_unique(at - @first_gap(field) + @first_gap(mirror))
      }
    }

    done += 1
  }

  gaps.sorted().reversed()
}

// Lists the locked fields that an edit at a gap would reach.
fn Model.locks_on(self, gap: Int) -> List<Int> {
  @reach(gap).flat_map(at => @enclosing(at)).filter(field => @locked.has(field))
}

fn Model.is_protected(self, gap: Int) -> Bool { not @locks_on(gap).is_empty() }

// Lists the gaps that are at a position and in a place.
fn Model.gaps_at(self, position: Int, place: Where) -> List<Int> {
  var gaps = List<Int>()
  for gap in 0..=@tokens.size {
    if @position(gap) == position and @is_in(gap, place) { gaps.push(gap) }
  }

  gaps
}

fn Model.is_in(self, gap: Int, place: Where) -> Bool {
  match place {
    :anywhere => true
    :inside(field) => @enclosing(gap).has(field)
    :before(field) => @has_only_items(gap, @first_gap(field) - 1)
    :after(field) => @has_only_items(@last_gap(field) + 1, gap)
  }
}

fn Model.has_only_items(self, from: Int, to: Int) -> Bool {
  @tokens.slice(from, to) is some(tokens) and tokens.all(token => token is :item(_))
}

// Lists the pairs of gaps that a span could be between.
fn Model.readings(self, start: Int, end: Int, place: Where) -> List<(Int, Int)> fails Refused {
  ends = @gaps_at(end, place)
  pairs = @gaps_at(start, place).flat_map(from => ends.map(to => (from, to)))
  if start > end or pairs.is_empty() { fail :out_of_range }
  pairs.filter(((from, to)) => from <= to)
}

// Returns the gaps at which a new field would open and close.
fn Model.gaps_to_mark(self, start: Int, end: Int, place: Where) -> (Int, Int) fails Refused {
  @readings(start, end, place)
      .filter(((from, to)) => @enclosing(from) == @enclosing(to))
      .min_by(((from, to)) => (to - from, @enclosing(from).size, -from))
    else fail Refused.straddles_edge
}

pub fn Model.replace(edit self, start: Int, end: Int, items: [Int], place: Where) -> Edited {
  if start != end {
    (from, to) = @gaps_to_mark(start, end, place)
    return @replace_tokens(from, to, items)
  }

  gap = @gaps_at(start, place).min_by(it => (@is_protected(it), -@enclosing(it).size, it))
    else fail Refused.out_of_range
  @replace_tokens(gap, gap, items)
}

pub fn Model.remove(edit self, field: Int) -> Edited {
  @replace_tokens(@first_gap(field) - 1, @last_gap(field) + 1, [])
}

// Puts items in the place of all that's between two gaps, there and in each mirror.
fn Model.replace_tokens(edit self, from: Int, to: Int, items: [Int]) -> Edited {
  gaps = @reach(from)
  removed = gaps.reversed().flat_map(gap => fields_in(@tokens[gap..gap + to - from]))
  locks = @locks_on(from) + removed.filter(field => @locked.has(field))
  if not locks.is_empty() { fail Refused.locked(locks) }

  replacements =
    gaps.map(gap => Replaced { start: @position(gap), end: @position(gap + to - from), items })

  for gap in gaps {
    @tokens.replace_range(gap, gap + to - from, items.map(it => Token.item(it)))
  }

  growth = items.size - (to - from)
  cursor = @position(from + items.size + growth * gaps.count(gap => gap < from))
  Edited { replacements, cursor, removed }
}

pub fn Model.move(edit self, field: Int, to: Int, place: Where) -> Edited {
  (from, (landing, _)) = (@first_gap(field) - 1, @gaps_to_mark(to, to, place))
  (left, entered) = (@enclosing(from), @enclosing(landing))
  if entered.has(field) { fail Refused.contains_itself }
  crossed = (left + entered).filter(it => left.has(it) != entered.has(it))
  if crossed.any(it => @group(it).size > 1) { fail Refused.straddles_edge }
  locks = @locks_on(from) + @locks_on(landing)
  if not locks.is_empty() { fail Refused.locked(locks) }

  size = @last_gap(field) + 1 - from
  var replacements = List<Replaced>(), moved = copy @tokens
  for gap in @reach(from) {
    (tokens, target) = (@tokens[gap..gap + size], gap + landing - from)
    at = @position(target)
    replacements.push(Replaced { start: at, end: at, items: items_in(tokens) })
    replacements.push(Replaced { start: @position(gap), end: @position(gap + size), items: [] })
    moved.remove_range(gap, gap + size)
    rest = moved.split_off(if target > gap { target - size } else { target })
    moved = moved + tokens + rest
  }

  @tokens = moved
  Edited {
    replacements: replacements.sorted_by(it => (-it.start, -it.end)),
    cursor: @position(@last_gap(field)),
    removed: [],
  }
}

// Returns the new field, and what the call did.
pub fn Model.repeat(edit self, field: Int, at: Int, place: Where) -> (Int, Edited) {
  (landing, _) = @gaps_to_mark(at, at, place)
  gaps = @reach(landing)
  if gaps.any(gap => @enclosing(gap).has(field)) { fail Refused.contains_itself }
  locks = @locks_on(landing)
  if not locks.is_empty() { fail Refused.locked(locks) }

  tokens = @inside(field)
  replacements = gaps.map(gap => Replaced {
    start: @position(gap),
    end: @position(gap),
    items: items_in(tokens),
  })

  added = @mark(at, at, place)
  for mirror in @group(added) { @paste(tokens, mirror) }
  @merge(field, added)
  (added, Edited { replacements, cursor: @position(@last_gap(added)), removed: [] })
}

// Returns the place in which to type a field's new contents, so that it gets them just once.
pub fn Model.place_to_fill(self, field: Int) -> Where {
  first_inner = fields_in(@inside(field)).first() else return :inside(field)
  if not items_in(@inside(field)).is_empty() { return :inside(field) }

  var trial = copy self
  at = @position(@first_gap(field))
  _ = trial.replace(at, at, [0], :inside(field)) catch _ { return :inside(field) }
  if items_in(trial.inside(field)).size > 1 { :before(first_inner) } else { :inside(field) }
}

pub fn Model.mark(edit self, start: Int, end: Int, place: Where) -> Int {
  (from, to) = @gaps_to_mark(start, end, place)
  group = @unused_group()
  gaps = @reach(from)
  marked = @groups.size + gaps.count(gap => gap > from)
  for gap in gaps {
    @tokens.insert(gap + to - from, :close(@groups.size))
    @tokens.insert(gap, :open(@groups.size))
    @groups.push(group)
  }

  marked
}

// The numbers of the fields that are gone stay taken.
pub fn Model.restore(edit self, saved: Model) {
  self = Model { ..saved, groups: saved.groups + @groups[saved.groups.size..] }
}

fn Model.unused_group(self) -> Int { (@groups.max() else 0) + 1 }

fn Model.contains_copy(self, outer: Int, inner: Int) -> Bool {
  @group(outer).any(mirror => @group(inner).any(it => fields_in(@inside(mirror)).has(it)))
}

// Returns the replacements, last first.
pub fn Model.link(edit self, source: Int, target: Int) -> List<Replaced> {
  if @groups[source] == @groups[target] { return [] }
  if @contains_copy(source, target) or @contains_copy(target, source) {
    fail Refused.contains_itself
  }

  (from, to) = (@inside(source), @inside(target))
  if fields_in(to).is_empty() { return @overwrite(source, target) }
  if items_in(from).map(pitch_of) != items_in(to).map(pitch_of) { fail Refused.straddles_edge }

  // This has the right fields and links, but not yet the right items.
  var linked = copy self
  if fields_in(from).is_empty() {
    for mirror in @group(source) { linked.paste(to, mirror) }
  } else if from.map(outline) == to.map(outline) {
    for i, inner in fields_in(from) { linked.merge(inner, fields_in(to)[i]) }
  } else {
    fail Refused.inner_fields_differ
  }

  linked.merge(source, target)
  replacements = @replacements_for(linked, source)
  locks = replacements
    .flat_map(it => @enclosing(@gap_before(it.start)))
    .filter(field => @locked.has(field))
  if not locks.is_empty() { fail Refused.locked(locks) }

  var items = @items()
  for it in replacements { items.replace_range(it.start, it.end, it.items) }
  for position, item in items { linked.tokens[linked.gap_before(position)] = :item(item) }
  self = linked
  replacements
}

fn Model.overwrite(edit self, source: Int, target: Int) -> List<Replaced> {
  (from, size) = (@inside(source), @inside(target).size)
  replacements = @reach(@first_gap(target))
    .map(gap => Replaced {
      start: @position(gap),
      end: @position(gap) + size,
      items: items_in(from),
    })
    .filter(it => size > 0 or not it.items.is_empty())
  locks = @locks_on(@first_gap(target))
  if not replacements.is_empty() and not locks.is_empty() { fail Refused.locked(locks) }
  for mirror in @group(target) { @paste(from, mirror) }
  @merge(source, target)
  replacements
}

// From left to right, each stretch of the source that hasn't lost to another gives its items to the
// places that will mirror it, and don't yet.
fn Model.replacements_for(self, linked: Model, source: Int) -> List<Replaced> {
  var replacements = List<Replaced>(), settled = Set<Int>()
  for (start, end) in linked.stretches(source) {
    if start == end or settled.has(start) { continue }
    for at in linked.mirrors_of_item(start) {
      settled.add(at)
      if @mirrors_of_item(start).has(at) { continue }
      replacements.push(Replaced { start: at, end: at + end - start, items: @items()[start..end] })
    }
  }

  replacements.sorted_by(it => -it.start)
}

// Lists the spans between each edge in a field and the next.
fn Model.stretches(self, field: Int) -> List<(Int, Int)> {
  var edges = List<Int>()
  for gap in @first_gap(field) - 1..=@last_gap(field) {
    if @tokens[gap] is not :item(_) { edges.push(@position(gap)) }
  }

  List.filled_by(edges.size - 1, i => (edges[i], edges[i + 1]))
}

fn Model.gap_before(self, position: Int) -> Int {
  var seen = 0
  for gap, token in @tokens {
    if token is not :item(_) { continue }
    if seen == position { return gap }
    seen += 1
  }

  panic("the item exists")
}

// Lists the positions of an item and of all those that mirror it.
fn Model.mirrors_of_item(self, position: Int) -> List<Int> {
  @reach(@gap_before(position)).map(gap => @position(gap))
}

// Keeps just what has to match in two fields that both have fields inside them.
fn outline(token: Token) -> Token {
  match token {
    :item(item) => :item(pitch_of(item))
    :open(_) => :open(0)
    :close(_) => :close(0)
  }
}

// Fills a field with some tokens, in which each field becomes a new mirror of itself.
fn Model.paste(edit self, tokens: [Token], field: Int) {
  var copies = Map<Int, Int>()
  for original in fields_in(tokens) {
    copies[original] = @groups.size
    @groups.push(@groups[original])
  }

  pasted: List<Token> = tokens.map(token => match token {
    :item(_) => token
    :open(original) => :open(copies[original])
    :close(original) => :close(copies[original])
  })

  @tokens.replace_range(@first_gap(field), @last_gap(field), pasted)
}

fn Model.merge(edit self, a: Int, b: Int) {
  for field in @group(b) { @groups[field] = @groups[a] }
}

fn Model.counterparts(self, field: Int) -> List<Int> {
  gaps = @reach(@first_gap(field) - 1)
  @fields().filter(other => gaps.has(@first_gap(other) - 1))
}

pub fn Model.unlink(edit self, field: Int) {
  group = @unused_group()
  for each in @counterparts(field) { @groups[each] = group }
}

pub fn Model.unmark(edit self, field: Int) {
  removed = @counterparts(field)
  locks = removed.filter(each => @locked.has(each))
  if not locks.is_empty() { fail Refused.locked(locks) }
  for each in removed {
    @tokens.retain(token => token != :open(each) and token != :close(each))
  }
}
