// Applies decisions to what was sent, before it's carried to the new layout. Each element keeps its
// position in the list, and one that has nothing left to carry is emptied.
import ./adding { Adding }
import ./carrying { Origins }
import ./documents { is_earlier, is_within, repeats_apart }
import ./layouts { Id, Layout }
import ./occurrences { Occurrence, are_in_order }
import ./plans { Plan }

pub fn prepared(
  old_layout: Layout,
  new_layout: Layout,
  plan: Plan,
  sent: [Occurrence],
) -> List<Occurrence> {
  proved require are_in_order(sent)
  claim are_in_order(result)
  claim if plan.is_empty() { result == sent }

  if plan.is_empty() { return sent }
  var ready = List.filled_by(sent.size, at => decided(old_layout, plan, sent, at))
  for amount in plan.summed {
    Adding(old_layout, new_layout, plan, amount, sent).apply(edit ready)
  }

  if not is_in_order(ready) {
    panic("sums are in the order of the repeats that they're for")
  }

  ready
}

// Given positions in the prepared list, returns those of all that they stand for.
pub fn as_sent(ready: [Occurrence], origins: Origins) -> Origins {
  var all = List<Size>()
  for at in origins {
    if ready[at].basis is :added_up(addends) { all.extend(addends) } else { all.push(at) }
  }

  all
}

fn decided(old_layout: Layout, plan: Plan, sent: [Occurrence], at: Size) -> Occurrence {
  it = sent[at]
  if plan.lets_go(it.field) { return Occurrence { ..it, text: "", is_bare_flag: false } }
  if is_left_bare(old_layout, plan, sent, at) { return Occurrence { ..it, is_bare_flag: true } }
  text = plan.translated(it.field, it.text)
  if text == it.text { it } else { Occurrence { ..it, text, basis: :translated(it.text) } }
}

// Whether this is a flag, and all that spoke for it has been let go. It then needs a place itself.
fn is_left_bare(old_layout: Layout, plan: Plan, sent: [Occurrence], at: Size) -> Bool {
  if not is_flag(old_layout, sent[at]) { return false }
  later = sent[at + 1..]
  inside = later[..later.find_where(it => not is_within(it.place, sent[at].place)) else later.size]
  inside.any(it => plan.lets_go(it.field))
    and inside.all(it => plan.lets_go(it.field) or not (it.is_value() or is_flag(old_layout, it)))
}

fn is_flag(layout: Layout, element: Occurrence) -> Bool {
  element.field is some(id) and layout.is_flag(id)
}

// Carrying relies on this.
fn is_in_order(all: [Occurrence]) -> Bool {
  claim if result { are_in_order(all) }

  var latest = Map<Id, Size>()
  for at, it in all {
    invariant every done in 0..at {
      if all[done].field is some(field) {
        latest.get(field) is some(last)
          and (last == done or is_earlier(all[done].place, all[last].place))
      }
    }

    id = it.field else continue
    if latest.get(id) is some(before) and repeats_apart(all[before].place, it.place) >= 0 {
      return false
    }

    latest[id] = at
  }

  true
}
