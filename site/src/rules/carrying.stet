// Rebuilds an invoice in the shape of a new layout. This only proposes a result, which
// conversion.stet then checks.
import ./documents { Element, Place, repeats_apart }
import ./layouts { Field, Id, Layout }
import ./occurrences { Occurrence, are_in_order }
import ./placement { Task }

part proofs/carrying

// The positions in the sent invoice's occurrences that one new element came from.
pub type Origins = List<Size>

// `origins` has an entry for each element, at every depth, in the order that they're written.
pub data Carried { elements: List<Element> = [], origins: List<Origins> = [] }

// What one repeat of a group, such as the second item, has for a field.
pub data Version { owner: Place, sent: List<Occurrence> }

pub fn Version.contents(self) -> List<(Id?, Text)> { @sent.map(it => (it.field, it.text)) }

// The new layout has room for one version of the field, and these can't be made into one.
pub data Conflict { field: Id, versions: List<Version> }

// The positions in the sent invoice that the element being built belongs to, such as one item.
type Context = [Size]

type Carrier {
  old_layout: read Layout,
  new_layout: read Layout,
  sent: [Occurrence],
  positions: Map<Id?, List<Size>>,
  conflicts: List<Conflict> = [],
}
  claim is_index(@sent, @positions) and are_in_order(@sent)

spec fn Carrier.task(self) -> Task {
  Task { old_layout: @old_layout, new_layout: @new_layout, sent: @sent }
}

pub fn carry(
  old_layout: Layout,
  new_layout: Layout,
  sent: [Occurrence],
) -> (Carried, List<Conflict>) {
  proved require are_in_order(sent)

  var carrier = Carrier { old_layout, new_layout, sent, positions: index(sent) }
  carried = carrier.carry_field(new_layout.root(), [])
  (carried, carrier.conflicts)
}

fn index(sent: [Occurrence]) -> Map<Id?, List<Size>> {
  claim is_index(sent, result)

  var positions = Map<Id?, List<Size>>()
  for position, occurrence in sent {
    invariant every id: Id? {
      (positions.get(id) else []) == range_list(0, position).filter(at => sent[at].field == id)
    }

    positions.get_or_insert(occurrence.field, []).push(position)
  }

  positions
}

// A field that has left a repeating group is built once for each repeat, and those have to agree.
fn Carrier.carry_field(edit self, field: Field, context: Context) -> Carried {
  owners = @owners(field, context)
  if owners.size <= 1 { return @carry_each(field, context) }

  var built = List<Carried>()
  for owner in owners { built.push(@carry_each(field, context + [owner])) }
  if not @pools_repeats(field, context, owners) and merge(built) is some(merged) { return merged }

  var versions = List<Version>()
  for index, owner in owners {
    sent = built[index].origins.flat_map(origins => origins.map(position => @sent[position]))
    versions.push(Version { owner: @sent[owner].place, sent })
  }

  @conflicts.push(Conflict { field: field.id, versions })

  // This lets the rest of the invoice be checked. With a conflict, no result is ever given out.
  built.first_where(it => not it.elements.is_empty()) else built[0]
}

// Whether several owners each bring their own of something that repeats, such as payments. To merge
// those would make one out of two. What repeated inside the field all along is just a part of it.
fn Carrier.pools_repeats(self, field: Field, context: Context, owners: [Size]) -> Bool {
  proved require owners == @task().owners(field, context)
  claim result == @task().pools_repeats(field, context)

  held = Set.of(@old_layout.branch(field.id).map(it => it.id))
  inside = @new_layout.branch(field.id)
  for at, inner in inside {
    invariant every done in inside[..at] { not @task().is_pooled(done, field, context) }

    was = @old_layout.get(inner.id) else continue
    prove held.has(inner.id) == @old_layout.is_within(inner.id, field.id)
    is_own_part = inner.id != field.id and held.has(inner.id)
    if (was.repeats or inner.repeats) and not is_own_part and @is_split(inner.id, context, owners) {
      return true
    }
  }

  false
}

fn Carrier.is_split(self, id: Id, context: Context, owners: [Size]) -> Bool {
  claim result == @task().is_split(id, context, owners)

  total = @sources(id, context).size
  for at, owner in owners {
    invariant not @task().is_split(id, context, owners[..at])

    if 0 < @sources(id, context + [owner]).size < total { return true }
  }

  false
}

// Makes one version out of several, but only if they're all the same. To have nothing is a version
// too: an item with no address doesn't get another item's.
fn merge(versions: [Carried]) -> Carried? {
  require not versions.is_empty()
  claim (result is none) == any version in versions { version.elements != versions[0].elements }
  claim if result is some(merged) {
    every version in versions { version.elements == merged.elements }
  }

  first = versions[0]
  if versions.any(version => version.elements != first.elements) { return none }
  origins = List.filled_by(first.origins.size, at => {
    Set.of(versions.flat_map(version => version.origins[at])).keys()
  })

  Carried { elements: first.elements, origins }
}

// The repeats of the nearest group that repeated around the field in the old layout.
fn Carrier.owners(self, field: Field, context: Context) -> List<Size> {
  claim result == @task().owners(field, context)

  if field.repeats { return [] }
  @sources(repeating_around(@old_layout, field.id) else return [], context)
}

fn repeating_around(layout: Layout, id: Id) -> Id? {
  claim result == placement.repeating_group(layout, id)

  group = try layout.get(try layout.get(id)?.parent)
  if group.repeats { group.id } else { repeating_around(layout, group.id) }
}

// The occurrences of a field that go with the context. They're in the invoice's order, so those in
// any one repeat are next to each other.
fn Carrier.sources(self, id: Id, context: Context) -> List<Size> {
  claim result == @task().sources(id, context)

  proof sources_at_first(@task(), @positions, id, context)
  all = @positions.get(id) else return []
  var run: [Size] = all
  for at, bound in context {
    invariant run == @task().sources(id, context[..at])

    place = @sent[bound].place
    proof sources_are_partitioned(@task(), id, context[..at], place)
    start = run.partition_point(it => repeats_apart(@sent[it].place, place) < 0)
    end = run.partition_point(it => repeats_apart(@sent[it].place, place) <= 0)
    proof sources_narrow(@task(), id, context[..at], bound, start, end)
    prove context[..at] + [bound] == context[..at + 1]
    run = run[start..end]
  }

  run
}

// Builds an element for each one that was sent, even where the new layout allows only one. Two
// payments of the same amount are still two payments, and checking the result reports them.
fn Carrier.carry_each(edit self, field: Field, context: Context) -> Carried {
  var carried = Carried {}
  sources = @sources(field.id, context)
  for position in sources {
    inside = @carry_members(field, context + [position])
    carried.add(wrap(field, @sent[position].text, [position], inside))
  }

  // A group that wasn't sent is made if it's required, or if something has moved into it.
  if sources.is_empty() and field.holds_fields() {
    inside = @carry_members(field, context)
    if @new_layout.demands(field) or inside.origins.any(origins => not origins.is_empty()) {
      carried.add(wrap(field, "", [], inside))
    }
  }

  carried
}

fn Carrier.carry_members(edit self, group: Field, context: Context) -> Carried {
  var carried = Carried {}
  if not group.holds_fields() { return carried }
  for member in @new_layout.children(group.id) { carried.add(@carry_field(member, context)) }
  carried
}

fn wrap(field: Field, text: Str, origins: Origins, take inside: Carried) -> Carried {
  element = Element { name: field.name, text, children: take inside.elements }
  Carried { elements: [element], origins: [origins] + inside.origins }
}

fn Carried.add(edit self, take more: Carried) {
  @elements.append(take more.elements)
  @origins.append(take more.origins)
}
