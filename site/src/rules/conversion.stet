// Converts an invoice from one layout to the next, or finds that a person has to decide first.
import ./amounts
import ./carrying
import ./documents { Element }
import ./filling
import ./landings { Lander }
import ./layouts { Id, Layout }
import ./ledgers { Ledger, invents_none, loses_none }
import ./money
import ./occurrences
import ./placement { Task }
import ./plans { Plan }
import ./preparing
import ./troubles { Stop, Trouble }
import ./validation { Problem, is_valid }

pub type Outcome =
  | not_valid(List<Problem>)
  | stopped(List<Trouble>)
  | converted(document: Element, ledger: Ledger)

// `made_groups` are those that the new layout called for, though they weren't sent.
pub data Conversion { outcome: Outcome, made_groups: Set<Id> = Set() }

pub fn Conversion.troubles(self) -> [Trouble] {
  :stopped(troubles) = @outcome else return []
  troubles
}

// Whether an invoice is valid under the new layout, and is what comes of placing all that was sent,
// as the plan leaves it, and then filling in.
pub spec fn is_conversion(
  old_layout: Layout,
  new_layout: Layout,
  plan: Plan,
  document: Element,
  converted: Element,
) -> Bool {
  ready = preparing.prepared(old_layout, new_layout, plan, occurrences.list(old_layout, document))
  is_valid(new_layout, converted) and any placed: Element {
    is_placement(Task { old_layout, new_layout, sent: ready }, placed)
      and converted == filling.filled(new_layout, plan, new_layout.root(), placed)
  }
}

// Whether an invoice has each value and bare flag where it belongs, and each amount just once.
pub spec fn is_placement(task: Task, placed: Element) -> Bool {
  root = task.new_layout.root()
  task.is_right(root, [], [placed])
    and amounts.are_kept_once(
      task.old_layout,
      task.new_layout,
      task.sent,
      occurrences.list(task.new_layout, placed),
    )
    and every at, sent in task.sent {
      task.takes(root, [], at) or (sent.text.is_empty() and not sent.is_bare_flag)
    }
}

pub fn convert(
  old_layout: Layout,
  new_layout: Layout,
  document: Element,
  plan: Plan = Plan(),
) -> Conversion {
  claim (result.outcome is :not_valid(_)) == not is_valid(old_layout, document)
  claim if result.outcome is :stopped(troubles) { not troubles.is_empty() }
  claim if result.outcome is :converted(converted, _) {
    is_conversion(old_layout, new_layout, plan, document, converted)
  }

  // It only stops if the invoice has no conversion.
  claim if result.outcome is :stopped(_) {
    every other: Element {
      not is_conversion(old_layout, new_layout, plan, document, other)
    }
  }

  // Whatever `is_conversion` may allow, no value is lost, altered or made up, except as decided.
  claim if result.outcome is :converted(converted, ledger) {
    is_valid(new_layout, converted)
      and ledger.sent == occurrences.list(old_layout, document)
      and ledger.kept == occurrences.list(new_layout, converted)
      and loses_none(plan, ledger.sent, ledger.kept)
      and invents_none(plan, ledger.sent, ledger.kept)
  }

  // The money is the same.
  claim if result.outcome is :converted(_, ledger) {
    money.is_the_same(old_layout, new_layout, plan, ledger.sent, ledger.kept)
  }

  problems = validation.problems(old_layout, document)
  if not problems.is_empty() { return Conversion { outcome: :not_valid(problems) } }

  sent = occurrences.list(old_layout, document)
  ready = preparing.prepared(old_layout, new_layout, plan, sent)
  carried = carrying.carry(old_layout, new_layout, ready)
  [placed] = carried.elements else panic("an invoice has one root")
  proof carrying.settles_the_invoice(
    Task { old_layout, new_layout, sent: ready },
    new_layout.root(),
    carried,
  )
  lander = Lander { layout: new_layout, plan, ready }
  var landing = lander.land(new_layout.root(), carried, [])

  // These four decide whether it converts. troubles.stet only gives the reasons.
  conflicts = carried.conflicts
  miscounted = amounts.miscounted(old_layout, new_layout, ready, landing.placed)
  left_out = ledgers.unaccounted(ready, carried.origins)
  if not conflicts.is_empty()
      or not miscounted.is_empty()
      or not left_out.is_empty()
      or not landing.problems.is_empty() {
    all = lander.with_rivals(landing, carried.rivals)
    stop = Stop {
      old_layout,
      new_layout,
      plan,
      sent,
      conflicts,
      miscounted,
      left_out,
      landings: all,
    }

    made_groups = Set.of(all.flat_map(it => it.made.values()))
    return Conversion { outcome: :stopped(stop.troubles()), made_groups }
  }

  converted = landing.filled.pop() else panic("an invoice has one root")
  kept = if converted == placed {
    copy landing.placed
  } else {
    occurrences.list(new_layout, converted)
  }

  if not money.balances(old_layout, new_layout, plan, sent, kept) { panic("a total has changed") }
  origins = filling.origins_after(landing.placed, landing.origins, kept)
  ledger = Ledger.of(plan, sent, kept, origins) else panic("a value was changed on its way")
  Conversion { outcome: :converted(converted, ledger), made_groups: Set.of(landing.made.values()) }
}
