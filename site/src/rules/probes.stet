// Small invoices, valid under the old layout, that are built to run into a change.
import ./amounts
import ./changes { Change }
import ./decisions { fits }
import ./documents { Element }
import ./layouts { Field, Id, Layout }
import ./made_up
import ./plans { Plan }

// What an invoice should have beyond the least that its layout asks for. The fields in `twice` are
// repeated, with other values unless `is_alike`. If `is_uneven`, those second repeats have only
// what's required, and the fields in `instead`. The `extras` are sent wherever their group is.
data Wish {
  present: List<Id> = [],
  twice: List<Id> = [],
  is_alike: Bool = false,
  is_uneven: Bool = false,
  instead: List<Id> = [],
  value: (Id, Text)? = none,
  extras: List<Id> = [],
}

pub fn for_changes(
  old_layout: Layout,
  new_layout: Layout,
  plan: Plan,
  all: [Change],
) -> List<Element> {
  now_required = all.filter(it => it.edits.has(:now_required)).map(it => it.id())
  var wishes = Set<Wish>()
  for change in all {
    // An example is clearest if it runs into no change but its own.
    extras = now_required.filter(id => id != change.id())
    for wish in wishes_for(old_layout, new_layout, plan, change) {
      _ = wishes.add(Wish { ..wish, extras: copy extras })
      _ = wishes.add(wish)
    }
  }

  pools = pools_for(old_layout, new_layout, plan)

  // Of two probes that are as good, the first is shown, and equal amounts make the clearer example.
  Set.of(wishes.keys().sorted_by(it => not it.is_alike).map(wish => build(old_layout, pools, wish)))
    .keys()
}

fn wishes_for(old_layout: Layout, new_layout: Layout, plan: Plan, change: Change) -> List<Wish> {
  id = change.id()
  var wishes: List<Wish> = [Wish {}, Wish { present: [id] }]
  if change.edits == [:renamed] { return wishes }

  if change.edits.has(:moved) {
    for amount in amounts_in(old_layout, new_layout, plan, id) {
      wishes.append(miscounting(old_layout, new_layout, amount))
    }

    for amount in ids(new_layout.branch(id)).filter(it => plan.adds_up(it)) {
      wishes.append(choosing_apart(old_layout, amount))
    }
  }

  hosts = hosts_of(old_layout, new_layout, id)
  inside = old_layout.branch(id).filter(it => it.id != id)
  unsettled = undecided(old_layout, plan, inside)
  samples = samples_of(old_layout, new_layout, inside)
    + samples_of(old_layout, new_layout, unsettled)
    + still_held(old_layout, new_layout, id, unsettled)
  for subject in [id] + samples + hosts { wishes.append(with_repeats(old_layout, [subject])) }
  for subject in [id] + samples {
    wishes.append(stranding(old_layout, new_layout, id, subject))
  }

  // The field beside each of its new neighbors, and those neighbors without it.
  for host in hosts {
    for subject in [id] + alternatives_to(old_layout, id) {
      wishes.append(with_repeats(old_layout, [subject, host]))
    }
  }

  members = ids(new_layout.children(id)).filter(it => old_layout.has(it))
  if change.edits.has(:regrouped) {
    for member in members {
      wishes.push(Wish { present: [member] })
      wishes.push(Wish { present: [members[0], member] })
    }
  }

  if change.mapping.was?.field.shape is some(:value(old_format))
      and change.mapping.now?.field.shape is some(:value(new_format)) {
    listed = plan.table(id).map(it => it.from)
    for found in [
      old_format.value_outside(new_format),
      old_format.value_outside(new_format, except: listed),
    ] {
      if found is some(value) { wishes.push(Wish { present: [id], value: (id, value) }) }
    }
  }

  wishes
}

fn ids(fields: [Field]) -> List<Id> { fields.map(field => field.id) }

// Amounts that were side by side and still are fare alike, so one of them stands for the rest,
// unless only some are added up.
fn amounts_in(old_layout: Layout, new_layout: Layout, plan: Plan, id: Id) -> List<Id> {
  var by_parents = Map<(Id?, Id?, Bool), Id>()
  for now in new_layout.branch(id) {
    if old_layout.get(now.id) is some(was) and amounts.is_amount(old_layout, new_layout, now.id) {
      _ = by_parents.get_or_insert((was.parent, now.parent, plan.adds_up(now.id)), now.id)
    }
  }

  by_parents.values()
}

// Two equal repeats of a group that an amount has left could merge it. Two of a group that it has
// joined could copy it.
fn miscounting(old_layout: Layout, new_layout: Layout, amount: Id) -> List<Wish> {
  (before, after) = (ids(old_layout.lineage(amount)), ids(new_layout.lineage(amount)))
  after.flat_map(host => {
    ids(old_layout.lineage(host).filter(it => it.repeats))
      .filter(group => not (before.has(group) and after.has(group)))
      .map(group => Wish { present: [amount, host], twice: [group], is_alike: before.has(group) })
  })
}

// Amounts that are added up needn't agree, but two repeats can still choose different options.
fn choosing_apart(old_layout: Layout, amount: Id) -> List<Wish> {
  alternatives_to(old_layout, amount).flat_map(other => {
    ids(old_layout.lineage(amount).filter(it => it.repeats))
      .map(group => Wish { present: [amount], twice: [group], is_uneven: true, instead: [other] })
  })
}

// A field that has joined a group has no place if only another repeat sent that group. `subject` is
// the field, or something in it.
fn stranding(old_layout: Layout, new_layout: Layout, id: Id, subject: Id) -> List<Wish> {
  before = ids(old_layout.lineage(id))
  ids(new_layout.lineage(id)).filter(host => not before.has(host)).flat_map(host => {
    ids(old_layout.lineage(host).filter(it => it.repeats and before.has(it.id)))
      .map(group => Wish { present: [subject], twice: [group], is_uneven: true, instead: [host] })
  })
}

// A few of the fields in a group stand for them all: a value, which could be left with no place, a
// value that has been removed, and the first that can make two repeats differ, before and after.
fn samples_of(old_layout: Layout, new_layout: Layout, inside: [Field]) -> List<Id> {
  values = ids(inside.filter(it => not it.holds_fields() or old_layout.is_flag(it.id)))
  varying = ids(inside.filter(it => varies(old_layout, it)))
  removed = values.filter(it => not new_layout.has(it))
  staying = varying.filter(it => new_layout.has(it))
  Set.of(first_few(values) + first_few(removed) + first_few(varying) + first_few(staying)).keys()
}

// What has moved out of a group can't stand for what it still holds. Of those fields, the values
// and flags that one repeat may send and another not are the surest to make two differ.
fn still_held(old_layout: Layout, new_layout: Layout, group: Id, inside: [Field]) -> List<Id> {
  in_group = Set.of(ids(new_layout.branch(group)))
  held = inside.filter(it => in_group.has(it.id))
  around = ids(old_layout.lineage(group))
  uncertain = held.filter(field => {
    (not field.holds_fields() or old_layout.is_flag(field.id))
      and old_layout.lineage(field.id).any(it => not around.has(it.id) and varies(old_layout, it))
  })

  samples_of(old_layout, new_layout, held) + first_few(ids(uncertain))
}

fn varies(layout: Layout, field: Field) -> Bool { field.repeats or not layout.demands(field) }

// A field that's let go or added up can't stand for the others, nor can a group of such fields.
fn undecided(layout: Layout, plan: Plan, fields: [Field]) -> List<Field> {
  fields.filter(field => layout.branch(field.id).any(it => {
    (not it.holds_fields() or layout.is_flag(it.id))
      and not plan.lets_go(it.id)
      and not plan.adds_up(it.id)
  }))
}

fn first_few(all: [Id]) -> List<Id> { all[..min(all.size, 3)] }

// The fields whose presence calls for this one in the new layout, or competes with it there.
fn hosts_of(old_layout: Layout, new_layout: Layout, id: Id) -> List<Id> {
  groups = new_layout.lineage(id).filter(it => it.id != id)
  moved_in = groups.filter(it => it.id != layouts.root_id).flat_map(group => {
    new_layout.children(group.id).filter(it => old_layout.get(it.id)?.parent != it.parent)
  })

  // To choose one of these is how an invoice leaves out a group that the field has moved into, or
  // an option that has taken the field's place.
  passed_over = (groups + successors_of(old_layout, new_layout, id)).flat_map(it => {
    alternatives_to(old_layout, it.id)
  })

  hosts = ids(groups + moved_in) + alternatives_to(new_layout, id) + passed_over
  Set.of(hosts.filter(it => it != id and old_layout.has(it))).keys()
}

// The options that have joined the either-or group that the field was in, and all that they hold.
fn successors_of(old_layout: Layout, new_layout: Layout, id: Id) -> List<Field> {
  was = old_layout.get(id) else return []
  if not old_layout.is_option(was) { return [] }
  new_layout.children(was.parent)
    .filter(it => old_layout.get(it.id)?.parent != it.parent)
    .flat_map(option => new_layout.branch(option.id))
}

// The options that can be chosen in place of the field, or of a group around it.
fn alternatives_to(layout: Layout, id: Id) -> List<Id> {
  layout.lineage(id).filter(it => layout.is_option(it)).flat_map(option => {
    ids(layout.children(option.parent)).filter(it => it != option.id)
  })
}

// Asks for these fields, and then for two of each thing that repeats around them.
fn with_repeats(layout: Layout, present: List<Id>) -> List<Wish> {
  var wishes: List<Wish> = [Wish { present }]
  for id in present {
    repeating = ids(layout.lineage(id).filter(it => it.repeats))
    for at, group in repeating {
      wishes.push(Wish { present, twice: [group] })
      wishes.push(Wish { present, twice: [group], is_uneven: true })
      if at > 0 {
        wishes.push(Wish { present, twice: [repeating[0], group], is_uneven: true })
      }
    }
  }

  wishes
}

// The values that each translated field takes in turn.
type Pools = Map<Id, List<Text>>

// No two in a pool become the same, or repeats that should differ might agree. Those that convert
// come first.
fn pools_for(old_layout: Layout, new_layout: Layout, plan: Plan) -> Pools {
  var pools: Pools = Map()
  for field in old_layout.fields {
    listed = plan.table(field.id).map(it => it.from)
    :value(format) = field.shape else continue
    if listed.is_empty() { continue }

    // That's enough to get past every old value and new one that's listed.
    turns = field.examples.size + 2 * listed.size + 2
    var by_result = Map<Text, Text>()
    for value in List.filled_by(turns, turn => made_up.value(field, format, turn)) + listed {
      _ = by_result.get_or_insert(plan.translated(field.id, value), value)
    }

    pools[field.id] = by_result.values()
      .sorted_by(it => not fits(new_layout, field.id, plan.translated(field.id, it)))
  }

  pools
}

fn build(layout: Layout, pools: Pools, wish: Wish) -> Element {
  with_groups = Wish {
    ..wish,
    present: wish.present.flat_map(id => ids(layout.lineage(id))),
    instead: wish.instead.flat_map(id => ids(layout.lineage(id))),
  }

  element(layout, pools, layout.root(), with_groups, 0)
}

fn element(layout: Layout, pools: Pools, field: Field, wish: Wish, turn: Size) -> Element {
  if field.shape is :value(format) {
    if wish.value is some((id, text)) and id == field.id {
      return Element { name: field.name, text }
    }

    if pools.get(field.id) is some(pool) {
      return Element { name: field.name, text: pool[turn % pool.size] }
    }

    return Element { name: field.name, text: made_up.value(field, format, turn) }
  }

  var children = List<Element>()
  for member in members_to_send(layout, field, wish) {
    children.push(element(layout, pools, member, wish, turn))
    if wish.twice.has(member.id) {
      children.push(
        element(
          layout,
          pools,
          member,
          if wish.is_uneven {
            Wish { present: copy wish.instead, extras: copy wish.extras }
          } else {
            wish
          },
          if wish.is_alike { turn } else { turn + 1 },
        )
      )
    }
  }

  Element { name: field.name, children }
}

fn members_to_send(layout: Layout, group: Field, wish: Wish) -> List<Field> {
  members = layout.children(group.id)
  if group.shape is :group {
    return members.filter(it => it.is_required or wish.present.has(it.id) or wish.extras.has(it.id))
  }

  if members.is_empty() { return [] }
  [members[members.find_where(it => wish.present.has(it.id)) else 0]]
}

// Returns a part of a probe with 0 for each of these numbers.
pub fn with_zeros(layout: Layout, field: Field, probe: Element, numbers: [Id]) -> Element {
  if numbers.has(field.id) { return Element { name: field.name, text: "0" } }
  children = probe.children.map(child => {
    member = layout.child_named(field.id, child.name) else panic("a probe is valid")
    with_zeros(layout, member, child, numbers)
  })

  Element { name: probe.name, text: probe.text, children }
}
