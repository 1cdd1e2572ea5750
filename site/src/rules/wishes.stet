// Builds the smallest invoice that a layout allows, with whatever more is wished for.
import ./decisions { fits }
import ./documents { Element }
import ./layouts { Field, Id, Layout, ids }
import ./made_up
import ./plans { Plan }

// What an invoice should have beyond the least that its layout asks for. The fields in `twice` are
// repeated, with other values unless `is_alike`. If `is_uneven`, those second repeats have only
// what's required, and the fields in `instead`. The `extras` are sent wherever their group is.
pub data Wish {
  present: List<Id> = [],
  twice: List<Id> = [],
  is_alike: Bool = false,
  is_uneven: Bool = false,
  instead: List<Id> = [],
  value: (Id, Text)? = none,
  extras: List<Id> = [],
}

// The values that each translated field takes in turn.
pub type Pools = Map<Id, List<Text>>

// No two in a pool become the same, or repeats that should differ might agree. Those that convert
// come first.
pub fn pools_for(old_layout: Layout, new_layout: Layout, plan: Plan) -> Pools {
  var pools: Pools = Map()
  for field in old_layout.fields {
    listed = plan.table(field.id).map(it => it.from)
    :value(format) = field.shape else continue
    if listed.is_empty() { continue }

    // That's enough to get past every old value and new one that's listed.
    turns = field.examples.size + 2 * listed.size + 2
    var by_result = Map<Text, Text>()
    for value in List.filled_by(turns, turn => made_up.value(field, format, turn)) + listed {
      _ = by_result.get_or_insert(plan.translated(field.id, value), value)
    }

    pools[field.id] = by_result.values()
      .sorted_by(it => not fits(new_layout, field.id, plan.translated(field.id, it)))
  }

  pools
}

pub fn build(layout: Layout, pools: Pools, wish: Wish) -> Element {
  with_groups = Wish {
    ..wish,
    present: wish.present.flat_map(id => ids(layout.lineage(id))),
    instead: wish.instead.flat_map(id => ids(layout.lineage(id))),
  }

  element(layout, pools, layout.root(), with_groups, 0)
}

fn element(layout: Layout, pools: Pools, field: Field, wish: Wish, turn: Size) -> Element {
  if field.shape is :value(format) {
    if wish.value is some((id, text)) and id == field.id {
      return Element { name: field.name, text }
    }

    if pools.get(field.id) is some(pool) {
      return Element { name: field.name, text: pool[turn % pool.size] }
    }

    return Element { name: field.name, text: made_up.value(field, format, turn) }
  }

  var children = List<Element>()
  for member in members_to_send(layout, field, wish) {
    children.push(element(layout, pools, member, wish, turn))
    if wish.twice.has(member.id) {
      children.push(
        element(
          layout,
          pools,
          member,
          if wish.is_uneven {
            Wish { present: copy wish.instead, extras: copy wish.extras }
          } else {
            wish
          },
          if wish.is_alike { turn } else { turn + 1 },
        )
      )
    }
  }

  Element { name: field.name, children }
}

fn members_to_send(layout: Layout, group: Field, wish: Wish) -> List<Field> {
  members = layout.children(group.id)
  if group.shape is :group {
    return members.filter(it => it.is_required or wish.present.has(it.id) or wish.extras.has(it.id))
  }

  if members.is_empty() { return [] }
  [members[members.find_where(it => wish.present.has(it.id)) else 0]]
}

// Returns a part of a probe with 0 for each of these numbers.
pub fn with_zeros(layout: Layout, field: Field, probe: Element, numbers: [Id]) -> Element {
  if numbers.has(field.id) { return Element { name: field.name, text: "0" } }
  children = probe.children.map(child => {
    member = layout.child_named(field.id, child.name) else panic("a probe is valid")
    with_zeros(layout, member, child, numbers)
  })

  Element { name: probe.name, text: probe.text, children }
}
