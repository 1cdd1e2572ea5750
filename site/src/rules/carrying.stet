// Rebuilds an invoice in the shape of a new layout, as placement.stet defines it.
import ./amounts
import ./documents { Element, Place, repeats_apart }
import ./layouts { Field, Id, Layout }
import ./occurrences { Occurrence, are_in_order }
import ./placement { Task }

part proofs/sources
part proofs/carrying

// The positions in the sent invoice's occurrences that one new element came from.
pub type Origins = List<Size>

// `origins` has an entry for each element, at every depth, in the order that they're written.
// If there are `conflicts`, the elements only serve to check the rest of the invoice. They have one
// repeat's contribution to each disputed field, and those of the other repeats are `rivals`.
pub type Carried {
  pub readonly elements: List<Element> = [],
  pub readonly origins: List<Origins> = [],
  pub readonly conflicts: List<Conflict> = [],
  pub readonly rivals: List<Rival> = [],
}
  claim @origins.size == @elements.sum(element => size_of(element))

// `at` is where the elements that it would replace begin, counted as `origins` is.
pub data Rival { at: Int, carried: Carried }

fn shifted(take rivals: List<Rival>, count: Size) -> List<Rival> {
  for edit rival in rivals { rival.at += count }
  rivals
}

spec fn size_of(element: Element) -> Int { 1 + element.children.sum(child => size_of(child)) }

fn Carried.has_anything_sent(self) -> Bool { @origins.any(listed => not listed.is_empty()) }

// The positions of all that was sent for these elements, and for their rivals.
fn Carried.positions(self) -> List<Size> {
  @origins.flat_map(it => it) + @rivals.flat_map(it => it.carried.positions())
}

// What one repeat of a group, such as the second item, has for a field.
pub data Contribution { owner: Place, sent: List<Occurrence> }

pub fn Contribution.contents(self) -> List<(Id?, Text)> { @sent.map(it => (it.field, it.text)) }

pub fn Contribution.has(self, id: Id) -> Bool { @sent.any(it => it.field == id) }

// The new layout has room for one of the field, and these can't be made into one. If they'd look
// the same in it, `flag` is one that only some of them sent.
pub data Conflict { field: Id, contributions: List<Contribution>, flag: Id? = none }

pub fn Conflict.are_alike(self) -> Bool {
  @contributions.all(it => it.contents() == @contributions[0].contents())
}

// The positions in the sent invoice that the element being built belongs to, such as one item.
type Context = [Size]

type Carrier {
  old_layout: read Layout,
  new_layout: read Layout,
  sent: [Occurrence],
  positions: Map<Id?, List<Size>>,
}
  claim is_index(@sent, @positions) and are_in_order(@sent)

spec fn Carrier.task(self) -> Task {
  Task { old_layout: @old_layout, new_layout: @new_layout, sent: @sent }
}

pub fn carry(old_layout: Layout, new_layout: Layout, sent: [Occurrence]) -> Carried {
  proved require are_in_order(sent)
  claim result.settles(Task { old_layout, new_layout, sent }, new_layout.root(), [])

  carrier = Carrier { old_layout, new_layout, sent, positions: index(sent) }
  carrier.carry_field(new_layout.root(), [])
}

fn index(sent: [Occurrence]) -> Map<Id?, List<Size>> {
  claim is_index(sent, result)

  var positions = Map<Id?, List<Size>>()
  for position, occurrence in sent {
    invariant every id: Id? {
      (positions.get(id) else []) == range_list(0, position).filter(at => sent[at].field == id)
    }

    positions.get_or_insert(occurrence.field, []).push(position)
  }

  positions
}

// A field that has left a repeating group is built once for each repeat, and those have to agree.
fn Carrier.carry_field(self, field: Field, context: Context) -> Carried {
  claim result.settles(@task(), field, context)

  owners = @owners(field, context)
  if owners.size <= 1 { return @carry_each(field, context) }

  built = owners.map(owner => @carry_each(field, context + [owner]))
  are_apart = @pools_repeats(field, context, owners) or have_own_rivals(built)
  common = if are_apart { none } else { merge(built) }
  if common is some(merged) and @agree_on_flags(field, context, owners) {
    proof owners_agree(@task(), field, context, built, merged)
    return merged
  }

  contributions = @contributions(owners, built)
  flag = if common is none { none } else { @uneven_flag(field, contributions) }
  conflict = Conflict { field: field.id, contributions, flag }
  shown = built.find_where(it => it.has_anything_sent()) else 0
  others = built[shown + 1..].filter(it => it.has_anything_sent())
  disputed = Carried {
    ..built[shown],
    conflicts: built.flat_map(it => it.conflicts) + [conflict],
    rivals: built[shown].rivals + others.map(carried => Rival { at: 0, carried }),
  }

  proof owners_conflict(@task(), field, context, built, shown, disputed)
  disputed
}

// Contributions with disputes of their own are never the same. Their elements could be, but only
// because of which repeat comes first in each.
fn have_own_rivals(built: [Carried]) -> Bool {
  built.any(it => not it.conflicts.is_empty()) and built.any(it => it.rivals != built[0].rivals)
}

fn Carrier.contributions(self, owners: [Size], built: [Carried]) -> List<Contribution> {
  List.filled_by(owners.size, index => Contribution {
    owner: @sent[owners[index]].place,
    sent: built[index].positions().map(position => @sent[position]),
  })
}

fn Carrier.uneven_flag(self, field: Field, contributions: [Contribution]) -> Id? {
  @new_layout.branch(field.id).map(it => it.id).first_where(id => {
    @old_layout.is_flag(id) and 0 < contributions.count(it => it.has(id)) < contributions.size
  })
}

// The elements can't show this, since a flag is also made for whatever has moved into it.
fn Carrier.agree_on_flags(self, field: Field, context: Context, owners: [Size]) -> Bool {
  proved require owners == @task().owners(field, context)
  claim result == @task().agree_on_flags(field, context)

  for owner in owners {
    if not @have_same_flags(field, context + [owners[0]], context + [owner]) { return false }
  }

  true
}

fn Carrier.have_same_flags(self, field: Field, one: Context, other: Context) -> Bool {
  claim result == @task().have_same_flags(field, one, other)

  if not field.holds_fields() { return true }
  (ours, theirs) = (@sources(field.id, one), @sources(field.id, other))
  if @old_layout.is_flag(field.id) and ours.is_empty() != theirs.is_empty() { return false }
  lines = if field.repeats { max(ours.size, 1) } else { 1 }
  members = @new_layout.children(field.id)
  for line in 0..lines {
    invariant every done in 0..line {
      every member in members {
        @task().have_same_flags(
          member,
          placement.narrowed(one, ours, done),
          placement.narrowed(other, theirs, done),
        )
      }
    }

    (in_one, in_other) = (narrowed(one, ours, line), narrowed(other, theirs, line))
    for member in members {
      if not @have_same_flags(member, in_one, in_other) { return false }
    }
  }

  true
}

fn narrowed(context: Context, sources: [Size], index: Size) -> List<Size> {
  claim result == placement.narrowed(context, sources, index)

  at = sources.get(index) else return context
  context + [at]
}

// Whether several owners each bring their own of an amount, or of something that repeats, such as
// payments. To merge those would make one out of two. What repeated inside the field all along is
// just a part of it, unless it's an amount.
fn Carrier.pools_repeats(self, field: Field, context: Context, owners: [Size]) -> Bool {
  proved require owners == @task().owners(field, context)
  claim result == @task().pools_repeats(field, context)

  held = Set.of(@old_layout.branch(field.id).map(it => it.id))
  inside = @new_layout.branch(field.id)
  for at, inner in inside {
    invariant every done in inside[..at] { not @task().is_pooled(done, field, context) }

    was = @old_layout.get(inner.id) else continue
    prove held.has(inner.id) == @old_layout.is_within(inner.id, field.id)
    is_own_part = inner.id != field.id and held.has(inner.id)
    has_lost_its_group =
      repeating_around(@old_layout, inner.id) is some(group) and not @new_layout.has(group)
    is_counted = was.repeats or inner.repeats or has_lost_its_group
    is_amount = amounts.is_amount(@old_layout, @new_layout, inner.id)
    if (is_amount or (is_counted and not is_own_part)) and @is_split(inner.id, context, owners) {
      return true
    }
  }

  false
}

fn Carrier.is_split(self, id: Id, context: Context, owners: [Size]) -> Bool {
  claim result == @task().is_split(id, context, owners)

  total = @sources(id, context).size
  for owner in owners {
    if 0 < @sources(id, context + [owner]).size < total { return true }
  }

  false
}

// Makes one out of what was built for each repeat, but only if those are all the same. To have
// nothing counts too: an item with no address doesn't get another item's.
fn merge(built: [Carried]) -> Carried? {
  require not built.is_empty()
  claim (result is none) == any own in built { own.elements != built[0].elements }
  claim if result is some(merged) {
    every own in built { own.elements == merged.elements }
  }

  claim if result is some(merged) { merged.gathers(built) }

  first = built[0]
  if built.any(own => own.elements != first.elements) { return none }
  origins = List.filled_by(first.origins.size, index => origins_of_all(built, index))
  merged = Carried {
    elements: first.elements,
    origins,
    conflicts: built.flat_map(it => it.conflicts),
    rivals: first.rivals,
  }

  proof merged_origins_are_gathered(built, merged)
  merged
}

fn origins_of_all(built: [Carried], index: Size) -> Origins {
  proved require every own in built { index < own.origins.size }
  claim every at: Size {
    result.has(at) == any own in built { own.origins[index].has(at) }
  }

  Set.of(built.flat_map(own => own.origins[index])).keys()
}

// The repeats that the field was in, in the old layout, and that have to agree on it.
fn Carrier.owners(self, field: Field, context: Context) -> List<Size> {
  claim result == @task().owners(field, context)

  if field.repeats { [] } else { @owners_around(field.id, field.id, context) }
}

fn Carrier.owners_around(self, id: Id, inner: Id, context: Context) -> List<Size> {
  claim result == @task().owners_around(id, inner, context)

  group = repeating_around(@old_layout, inner) else return []
  farther = @owners_around(id, group, context)
  if @is_uneven(id, context, farther) { farther } else { @sources(group, context) }
}

fn Carrier.is_uneven(self, id: Id, context: Context, owners: [Size]) -> Bool {
  claim result == @task().is_uneven(id, context, owners)

  if owners.size <= 1 or @sources(id, context).is_empty() { return false }
  for owner in owners {
    if @sources(id, context + [owner]).is_empty() { return true }
  }

  false
}

fn repeating_around(layout: Layout, id: Id) -> Id? {
  claim result == placement.repeating_group(layout, id)

  group = try layout.get(try layout.get(id)?.parent)
  if group.repeats { group.id } else { repeating_around(layout, group.id) }
}

// The occurrences of a field that go with the context. They're in the invoice's order, so those in
// any one repeat are next to each other.
fn Carrier.sources(self, id: Id, context: Context) -> List<Size> {
  claim result == @task().sources(id, context)

  proof sources_at_first(@task(), @positions, id, context)
  all = @positions.get(id) else return []
  var run: [Size] = all
  for at, bound in context {
    invariant run == @task().sources(id, context[..at])

    place = @sent[bound].place
    proof sources_are_partitioned(@task(), id, context[..at], place)
    start = run.partition_point(it => repeats_apart(@sent[it].place, place) < 0)
    end = run.partition_point(it => repeats_apart(@sent[it].place, place) <= 0)
    proof sources_narrow(@task(), id, context[..at], bound, start, end)
    run = run[start..end]
  }

  run
}

// Builds an element for each one that was sent, even where the new layout allows only one. Two
// payments of the same amount are still two payments, and checking the result reports them.
fn Carrier.carry_each(self, field: Field, context: Context) -> Carried {
  claim result.settles_as_sent(@task(), field, context)

  sources = @sources(field.id, context)
  if sources.is_empty() and field.holds_fields() { return @make_group(field, context) }
  parts = sources.map(at => @carry_element(field, context, at))
  spec each = parts
  carried = joined(parts)
  proof one_for_each_source(@task(), field, context, each, carried)
  carried
}

fn Carrier.carry_element(self, field: Field, context: Context, at: Size) -> Carried {
  claim result.settles_element(@task(), field, context, at)

  wrap(field, @sent[at].text, [at], @carry_members(field, context + [at]))
}

// A group that wasn't sent is made if it's required, or if something has moved into it. To make a
// flag only because it's required would say something that the customer didn't.
fn Carrier.make_group(self, field: Field, context: Context) -> Carried {
  proved require @task().sources(field.id, context).is_empty() and field.holds_fields()
  claim result.settles_as_sent(@task(), field, context)

  inside = @carry_members(field, context)
  spec members = inside
  is_flag = @old_layout.is_flag(field.id) or @new_layout.is_flag(field.id)
  is_made = (@new_layout.demands(field) and not is_flag) or inside.has_anything_sent()
  carried = if is_made { wrap(field, "", [], inside) } else { Carried {} }
  proof made_if_called_for(@task(), field, context, members, carried)
  carried
}

fn Carrier.carry_members(self, group: Field, context: Context) -> Carried {
  claim result.settles_members(@task(), group, context)

  members = if group.holds_fields() { @new_layout.children(group.id) } else { [] }
  parts = members.map(member => @carry_field(member, context))
  spec each = parts
  carried = joined(parts)
  proof one_for_each_member(@task(), group, context, each, carried)
  carried
}

fn wrap(field: Field, text: Str, origins: Origins, take inside: Carried) -> Carried {
  claim result.wraps(field, text, origins, old inside)

  Carried { elements, origins: inner, conflicts, rivals } = take inside
  element = Element { name: field.name, text, children: elements }
  Carried { elements: [element], origins: [origins] + inner, conflicts, rivals: shifted(rivals, 1) }
}

fn joined(take parts: List<Carried>) -> Carried {
  claim result.elements == (old parts).flat_map(it => it.elements) and result.gathers(old parts)

  var elements = List<Element>(), origins = List<Origins>(), conflicts = List<Conflict>()
  var rivals = List<Rival>()
  for part in take parts {
    Carried { elements: more, origins: from, conflicts: found, rivals: others } = take part
    rivals.append(shifted(others, origins.size))
    elements.append(more)
    origins.append(from)
    conflicts.append(found)
  }

  Carried { elements, origins, conflicts, rivals }
}

// Whether this is the one right answer for a field, or else has a conflict and there's none.
pub spec fn Carried.settles(self, task: Task, field: Field, context: [Int]) -> Bool {
  opaque

  (task.is_right(field, context, @elements) or not @conflicts.is_empty())
    and (every other: Candidate {
      if task.is_right(field, context, other.elements) { @is_exactly(other.elements) }
    })
    and every at: Size { @accounts_for(at, task.takes(field, context, at)) }
}

pub spec fn Carried.is_exactly(self, elements: [Element]) -> Bool {
  @conflicts.is_empty() and @elements == elements
}

// Whether the origins are right about one sent element. After a conflict they may leave some out.
pub spec fn Carried.accounts_for(self, at: Int, is_taken: Bool) -> Bool {
  if @covers(at) {
    is_taken
  } else {
    not is_taken or (not @conflicts.is_empty() and @has_anything_sent())
  }
}

// Any list of elements at all, however long.
pub spec data Candidate { elements: List<Element> }

pub spec fn Carried.covers(self, at: Int) -> Bool {
  any listed in @origins { listed.has(at) }
}

// What `settles` comes to for a whole invoice.
pub proof fn settles_the_invoice(task: Task, root: Field, carried: Carried) {
  require carried.settles(task, root, [])
  claim if carried.conflicts.is_empty() {
    task.is_right(root, [], carried.elements)
      and (every element in carried.elements { element.name == root.name })
      and every at: Size { carried.covers(at) == task.takes(root, [], at) }
  }

  claim every other: Element {
    if task.is_right(root, [], [other]) { carried.is_exactly([other]) }
  }
}
