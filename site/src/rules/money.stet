// The last check of a conversion: whatever was decided, the money is the same.
import big { Nat }
import ./amounts { are_kept_once }
import ./layouts { Id, Layout }
import ./occurrences { Occurrence }
import ./plans { Plan }
import ./sums

// Whether each amount that's added up has the same total, and each other one is there just as often
// as it was sent, apart from a zero that's filled in.
pub spec fn is_the_same(
  old_layout: Layout,
  new_layout: Layout,
  plan: Plan,
  sent: [Occurrence],
  kept: [Occurrence],
) -> Bool {
  (every id in plan.summed { total(kept, id) == total(sent, id) })
    and are_kept_once(
      old_layout,
      new_layout,
      sent.filter(it => is_counted(old_layout, new_layout, plan, it)),
      kept.filter(it => is_counted(old_layout, new_layout, plan, it)),
    )
}

pub fn is_counted(old_layout: Layout, new_layout: Layout, plan: Plan, value: Occurrence) -> Bool {
  value.field is some(id)
    and amounts.is_amount(old_layout, new_layout, id)
    and not plan.adds_up(id)
    and not (plan.fill_for(id) == value.text and amounts.is_zero(value.text))
}

pub fn total(all: [Occurrence], id: Id) -> Nat {
  sums.total(all.filter(it => it.field == id).map(it => it.text))
}

pub fn balances(
  old_layout: Layout,
  new_layout: Layout,
  plan: Plan,
  sent: [Occurrence],
  kept: [Occurrence],
) -> Bool {
  claim result == is_the_same(old_layout, new_layout, plan, sent, kept)

  for id in plan.summed {
    if total(kept, id) != total(sent, id) { return false }
  }

  before = sent.filter(it => is_counted(old_layout, new_layout, plan, it))
  after = kept.filter(it => is_counted(old_layout, new_layout, plan, it))
  amounts.miscounted(old_layout, new_layout, before, after).is_empty()
}
