// The last check of a conversion: whatever was decided, the money is the same.
import ./amounts { are_kept_once }
import ./layouts { Layout }
import ./occurrences { Occurrence }
import ./plans { Plan }

// Whether each amount is there just as often as it was sent, apart from a zero that's filled in.
pub spec fn is_the_same(
  old_layout: Layout,
  new_layout: Layout,
  plan: Plan,
  sent: [Occurrence],
  kept: [Occurrence],
) -> Bool {
  are_kept_once(
    old_layout,
    new_layout,
    sent.filter(it => is_counted(plan, it)),
    kept.filter(it => is_counted(plan, it)),
  )
}

pub fn is_counted(plan: Plan, value: Occurrence) -> Bool {
  not (plan.fill_for(value.field) == value.text and amounts.is_zero(value.text))
}

pub fn balances(
  old_layout: Layout,
  new_layout: Layout,
  plan: Plan,
  sent: [Occurrence],
  kept: [Occurrence],
) -> Bool {
  claim result == is_the_same(old_layout, new_layout, plan, sent, kept)

  before = sent.filter(it => is_counted(plan, it))
  after = kept.filter(it => is_counted(plan, it))
  amounts.miscounted(old_layout, new_layout, before, after).is_empty()
}
