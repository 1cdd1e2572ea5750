// Small invoices, valid under the old layout, that are built to run into a change.
import ./amounts
import ./changes { Change }
import ./documents { Element }
import ./layouts { Field, Id, Layout }
import ./made_up

// What an invoice should have beyond the least that its layout asks for. The fields in `twice` are
// repeated, with other values unless `is_alike`. If `is_uneven`, those second repeats have only
// what's required. The `extras` are sent wherever their group is.
data Wish {
  present: List<Id> = [],
  twice: List<Id> = [],
  is_alike: Bool = false,
  is_uneven: Bool = false,
  value: (Id, Text)? = none,
  extras: List<Id> = [],
}

pub fn for_changes(old_layout: Layout, new_layout: Layout, all: [Change]) -> List<Element> {
  now_required = all.filter(it => it.edits.has(:now_required)).map(it => it.id())
  var wishes = Set<Wish>()
  for change in all {
    // An example is clearest if it runs into no change but its own.
    extras = now_required.filter(id => id != change.id())
    for wish in wishes_for(old_layout, new_layout, change) {
      _ = wishes.add(Wish { ..wish, extras: copy extras })
      _ = wishes.add(wish)
    }
  }

  // Of two probes that are as good, the first is shown, and equal amounts make the clearer example.
  Set.of(wishes.keys().sorted_by(it => not it.is_alike).map(wish => build(old_layout, wish))).keys()
}

fn wishes_for(old_layout: Layout, new_layout: Layout, change: Change) -> List<Wish> {
  id = change.id()
  var wishes: List<Wish> = [Wish {}, Wish { present: [id] }]
  if change.edits == [:renamed] { return wishes }

  if change.edits.has(:moved) {
    for amount in amounts_in(old_layout, new_layout, id) {
      wishes.append(miscounting(old_layout, new_layout, amount))
    }
  }

  hosts = hosts_of(old_layout, new_layout, id)
  for subject in [id] + samples_of(old_layout, new_layout, id) + hosts {
    wishes.append(with_repeats(old_layout, [subject]))
  }

  // The field beside each of its new neighbors, and those neighbors without it.
  for host in hosts {
    for subject in [id] + rivals_of(old_layout, id) {
      wishes.append(with_repeats(old_layout, [subject, host]))
    }
  }

  members = ids(new_layout.children(id)).filter(it => old_layout.has(it))
  if change.edits.has(:regrouped) {
    for member in members {
      wishes.push(Wish { present: [member] })
      wishes.push(Wish { present: [members[0], member] })
    }
  }

  if change.mapping.was?.field.shape is some(:value(old_format))
      and change.mapping.now?.field.shape is some(:value(new_format))
      and old_format.value_outside(new_format) is some(value) {
    wishes.push(Wish { present: [id], value: (id, value) })
  }

  wishes
}

fn ids(fields: [Field]) -> List<Id> { fields.map(field => field.id) }

// Amounts that were side by side and still are fare alike, so one of them stands for the rest.
fn amounts_in(old_layout: Layout, new_layout: Layout, id: Id) -> List<Id> {
  var by_parents = Map<(Id?, Id?), Id>()
  for now in new_layout.branch(id) {
    if old_layout.get(now.id) is some(was) and amounts.is_amount(old_layout, new_layout, now.id) {
      _ = by_parents.get_or_insert((was.parent, now.parent), now.id)
    }
  }

  by_parents.values()
}

// Two equal repeats of a group that an amount has left could merge it. Two of a group that it has
// joined could copy it.
fn miscounting(old_layout: Layout, new_layout: Layout, amount: Id) -> List<Wish> {
  (before, after) = (ids(old_layout.lineage(amount)), ids(new_layout.lineage(amount)))
  after.flat_map(host => {
    ids(old_layout.lineage(host).filter(it => it.repeats))
      .filter(group => not (before.has(group) and after.has(group)))
      .map(group => Wish { present: [amount, host], twice: [group], is_alike: before.has(group) })
  })
}

// A few of the fields in a group stand for them all: a value, which could be left with no place, a
// value that has been removed, and the first that can make two repeats differ, before and after.
fn samples_of(old_layout: Layout, new_layout: Layout, id: Id) -> List<Id> {
  inside = old_layout.branch(id).filter(it => it.id != id)
  values = ids(inside.filter(it => not it.holds_fields() or old_layout.is_flag(it.id)))
  varying = ids(inside.filter(it => it.repeats or not old_layout.demands(it)))
  removed = values.filter(it => not new_layout.has(it))
  staying = varying.filter(it => new_layout.has(it))
  Set.of(first_few(values) + first_few(removed) + first_few(varying) + first_few(staying)).keys()
}

fn first_few(all: [Id]) -> List<Id> { all[..min(all.size, 3)] }

// The fields whose presence calls for this one in the new layout, or competes with it there.
fn hosts_of(old_layout: Layout, new_layout: Layout, id: Id) -> List<Id> {
  groups = new_layout.lineage(id).filter(it => it.id != id)
  moved_in = groups.filter(it => it.id != layouts.root_id).flat_map(group => {
    new_layout.children(group.id).filter(it => old_layout.get(it.id)?.parent != it.parent)
  })

  // To choose one of these is how an invoice leaves out a group that the field has moved into, or
  // an option that has taken the field's place.
  passed_over = (groups + successors_of(old_layout, new_layout, id)).flat_map(it => {
    rivals_of(old_layout, it.id)
  })

  hosts = ids(groups + moved_in) + rivals_of(new_layout, id) + passed_over
  Set.of(hosts.filter(it => it != id and old_layout.has(it))).keys()
}

// The options that have joined the either-or group that the field was in, and all that they hold.
fn successors_of(old_layout: Layout, new_layout: Layout, id: Id) -> List<Field> {
  was = old_layout.get(id) else return []
  if not old_layout.is_option(was) { return [] }
  new_layout.children(was.parent)
    .filter(it => old_layout.get(it.id)?.parent != it.parent)
    .flat_map(option => new_layout.branch(option.id))
}

// The options that can be chosen in place of the field, or of a group around it.
fn rivals_of(layout: Layout, id: Id) -> List<Id> {
  layout.lineage(id).filter(it => layout.is_option(it)).flat_map(option => {
    ids(layout.children(option.parent)).filter(it => it != option.id)
  })
}

// Asks for these fields, and then for two of each thing that repeats around them.
fn with_repeats(layout: Layout, present: List<Id>) -> List<Wish> {
  var wishes: List<Wish> = [Wish { present }]
  for id in present {
    repeating = ids(layout.lineage(id).filter(it => it.repeats))
    for at, group in repeating {
      wishes.push(Wish { present, twice: [group] })
      wishes.push(Wish { present, twice: [group], is_uneven: true })
      if at > 0 {
        wishes.push(Wish { present, twice: [repeating[0], group], is_uneven: true })
      }
    }
  }

  wishes
}

fn build(layout: Layout, wish: Wish) -> Element {
  with_groups = Wish { ..wish, present: wish.present.flat_map(id => ids(layout.lineage(id))) }
  element(layout, layout.root(), with_groups, 0)
}

fn element(layout: Layout, field: Field, wish: Wish, turn: Size) -> Element {
  if field.shape is :value(format) {
    if wish.value is some((id, text)) and id == field.id {
      return Element { name: field.name, text }
    }

    return Element { name: field.name, text: made_up.value(field, format, turn) }
  }

  var children = List<Element>()
  for member in members_to_send(layout, field, wish) {
    children.push(element(layout, member, wish, turn))
    if wish.twice.has(member.id) {
      children.push(
        element(
          layout,
          member,
          if wish.is_uneven { Wish { extras: copy wish.extras } } else { wish },
          if wish.is_alike { turn } else { turn + 1 },
        )
      )
    }
  }

  Element { name: field.name, children }
}

fn members_to_send(layout: Layout, group: Field, wish: Wish) -> List<Field> {
  members = layout.children(group.id)
  if group.shape is :group {
    return members.filter(it => it.is_required or wish.present.has(it.id) or wish.extras.has(it.id))
  }

  if members.is_empty() { return [] }
  [members[members.find_where(it => wish.present.has(it.id)) else 0]]
}

// Returns a part of a probe with 0 for each of these numbers.
pub fn with_zeros(layout: Layout, field: Field, probe: Element, numbers: [Id]) -> Element {
  if numbers.has(field.id) { return Element { name: field.name, text: "0" } }
  children = probe.children.map(child => {
    member = layout.child_named(field.id, child.name) else panic("a probe is valid")
    with_zeros(layout, member, child, numbers)
  })

  Element { name: probe.name, text: probe.text, children }
}
