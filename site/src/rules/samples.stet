// Picks the few fields of a changed group that stand for all of them among the probes, since to try
// each field of a wide group would take too long.
import ./layouts { Field, Id, Layout, ids }
import ./plans { Plan }

// A field that can play a role may still show no trouble, so each role gets spares. With only one
// for each, verdicts.tests finds a break that's missed. No number rules that out, and each sample
// costs several probes, so three is a trade against time. Another would change some examples.
const per_role = 3

// Each role has a sample among each of these, if any field there can play it:
// - all that the group held;
// - of those, the ones that no decision settles, since one that's let go or added up can't stand
//   for the others;
// - of those, the ones that the group still holds, since what has moved out can't stand for them.
//   Only among these does an uncertain value matter.
//
// So however many fields are settled or gone, they can't take the place of all those that aren't.
pub fn of_group(old_layout: Layout, new_layout: Layout, plan: Plan, group: Id) -> List<Id> {
  inside = old_layout.branch(group).filter(it => it.id != group)
  unsettled = inside.filter(it => is_unsettled(old_layout, plan, it))
  in_group = Set.of(ids(new_layout.branch(group)))
  held = unsettled.filter(it => in_group.has(it.id))

  sampler = Sampler { old_layout, new_layout, around: ids(old_layout.lineage(group)) }
  roles = [Role.value, :removed_value, :varying, :staying_and_varying]
  all = sampler.pick(inside, roles)
    + sampler.pick(unsettled, roles)
    + sampler.pick(held, roles)
    + sampler.pick(held, [:uncertain_value])
  Set.of(all).keys()
}

// What a sample is for. A "value" here may also be a flag.
type Role = value | removed_value | varying | staying_and_varying | uncertain_value

// `around` has the group, and the groups that it was in.
type Sampler { old_layout: read Layout, new_layout: read Layout, around: List<Id> }

fn Sampler.can_play(self, field: Field, role: Role) -> Bool {
  match role {
    // It could be left with no place, and it will be if it has been removed.
    :value => is_value_or_flag(@old_layout, field)
    :removed_value => is_value_or_flag(@old_layout, field) and not @new_layout.has(field.id)
    // It can make two repeats differ as they're sent, and if it stays, once they're converted.
    :varying => varies(@old_layout, field)
    :staying_and_varying => varies(@old_layout, field) and @new_layout.has(field.id)
    // One repeat may send it and another not, which is the surest way to make them differ.
    :uncertain_value => is_value_or_flag(@old_layout, field)
      and @old_layout.lineage(field.id)
        .any(it => not @around.has(it.id) and varies(@old_layout, it))
  }
}

// The first few fields that can play each of these roles.
fn Sampler.pick(self, fields: [Field], roles: [Role]) -> List<Id> {
  roles.flat_map(role => {
    able = fields.filter_map(it => if @can_play(it, role) { some(it.id) } else { none })
    able[..min(able.size, per_role)]
  })
}

fn is_value_or_flag(layout: Layout, field: Field) -> Bool {
  not field.holds_fields() or layout.is_flag(field.id)
}

fn varies(layout: Layout, field: Field) -> Bool { field.repeats or not layout.demands(field) }

// Whether the field is, or holds, a value or a flag that's neither let go nor added up.
fn is_unsettled(layout: Layout, plan: Plan, field: Field) -> Bool {
  layout.branch(field.id).any(it => {
    is_value_or_flag(layout, it) and not plan.lets_go(it.id) and not plan.adds_up(it.id)
  })
}
