// Converts an invoice from one layout to the next, or says what a person has to decide first.
import ./amounts
import ./carrying { Conflict, Origins, Version }
import ./documents { Element, Place }
import ./filling
import ./layouts { Id, Layout }
import ./ledgers { Ledger, invents_none, loses_none }
import ./money
import ./occurrences { Occurrence }
import ./placement { Task }
import ./plans { Plan }
import ./preparing
import ./validation { Problem, is_valid }

// An amount that wouldn't land exactly once, and where it was sent. `holder` is the field that has
// room for just one of them, or the group whose repeats would each get a copy.
pub data Miscount { field: Id, sent: List<Place>, holder: Id }

// An `unmet` problem is one that the rebuilt invoice would have under the new layout. `made` lists
// the groups around it that weren't sent, from just inside the nearest one that was. `sources` is
// what was sent for the field at fault.
pub type Trouble =
  | conflict(Conflict)
  | merged_amount(Miscount)
  | copied_amount(Miscount)
  | oversized_sum(field: Id, place: Place, sum: Text)
  | no_place(Occurrence)
  | unmet(problem: Problem, made: List<Id>, sources: List<Occurrence>)

pub type Outcome =
  | not_valid(List<Problem>)
  | stopped(List<Trouble>)
  | converted(document: Element, ledger: Ledger)

// `made_groups` are those that the new layout called for, though they weren't sent.
pub data Conversion { outcome: Outcome, made_groups: List<Id> = [] }

pub fn Conversion.troubles(self) -> [Trouble] {
  :stopped(troubles) = @outcome else return []
  troubles
}

// Whether an invoice is valid under the new layout, and is what comes of placing all that was sent,
// as the plan leaves it, and then filling in.
pub spec fn is_conversion(
  old_layout: Layout,
  new_layout: Layout,
  plan: Plan,
  document: Element,
  converted: Element,
) -> Bool {
  ready = preparing.prepared(old_layout, new_layout, plan, occurrences.list(old_layout, document))
  is_valid(new_layout, converted) and any placed: Element {
    is_placement(Task { old_layout, new_layout, sent: ready }, placed)
      and converted == filling.filled(new_layout, plan, placed)
  }
}

// Whether an invoice has each value and bare flag where it belongs, and each amount just once.
pub spec fn is_placement(task: Task, placed: Element) -> Bool {
  root = task.new_layout.root()
  task.is_right(root, [], [placed])
    and amounts.are_kept_once(
      task.old_layout,
      task.new_layout,
      task.sent,
      occurrences.list(task.new_layout, placed),
    )
    and every at, sent in task.sent {
      task.takes(root, [], at) or (sent.text.is_empty() and not sent.is_bare_flag)
    }
}

pub fn convert(
  old_layout: Layout,
  new_layout: Layout,
  document: Element,
  plan: Plan = Plan(),
) -> Conversion {
  claim (result.outcome is :not_valid(_)) == not is_valid(old_layout, document)
  claim if result.outcome is :stopped(troubles) { not troubles.is_empty() }
  claim if result.outcome is :converted(converted, _) {
    is_conversion(old_layout, new_layout, plan, document, converted)
  }

  // It only stops if the invoice has no conversion.
  claim if result.outcome is :stopped(_) {
    every other: Element {
      not is_conversion(old_layout, new_layout, plan, document, other)
    }
  }

  // Whatever `is_conversion` may allow, no value is lost, altered or made up, except as decided.
  claim if result.outcome is :converted(converted, ledger) {
    is_valid(new_layout, converted)
      and ledger.sent == occurrences.list(old_layout, document)
      and ledger.kept == occurrences.list(new_layout, converted)
      and loses_none(plan, ledger.sent, ledger.kept)
      and invents_none(plan, ledger.sent, ledger.kept)
  }

  // The money is the same.
  claim if result.outcome is :converted(_, ledger) {
    money.is_the_same(old_layout, new_layout, plan, ledger.sent, ledger.kept)
  }

  problems = validation.problems(old_layout, document)
  if not problems.is_empty() { return Conversion { outcome: :not_valid(problems) } }

  sent = occurrences.list(old_layout, document)
  ready = preparing.prepared(old_layout, new_layout, plan, sent)
  carried = carrying.carry(old_layout, new_layout, ready)
  conflicts = carried.conflicts
  [placed] = carried.elements else panic("an invoice has one root")
  proof carrying.settles_the_invoice(
    Task { old_layout, new_layout, sent: ready },
    new_layout.root(),
    carried,
  )
  landed = occurrences.list(new_layout, placed)
  origins = carried.origins.map(it => preparing.as_sent(ready, it))
  rebuilt = Rebuilt(sent, landed, origins)
  made_groups = rebuilt.made.values()

  converted = filling.filled(new_layout, plan, placed)
  unmet = validation.problems(new_layout, converted).map(problem => rebuilt.explain(problem, plan))
  miscounted = amounts.miscounted(old_layout, new_layout, ready, landed)
  troubles = conflicts.flat_map(
    it => troubles_of(without_shared_sums(it), old_layout, new_layout, plan)
  )
    + rebuilt.copies(miscounted, new_layout, plan)
    + left_out(sent, ready, carried.origins, conflicts)
    + unmet
  if not troubles.is_empty() {
    return Conversion { outcome: :stopped(troubles), made_groups }
  }

  if not miscounted.is_empty() {
    panic("an amount that's merged, copied or lost is a trouble")
  }

  kept = if converted == placed { copy landed } else { occurrences.list(new_layout, converted) }
  if not money.balances(old_layout, new_layout, plan, sent, kept) { panic("a total has changed") }
  ledger = Ledger.of(plan, sent, kept, filling.origins_after(landed, origins, kept))
    else panic("a value was changed on its way")
  Conversion { outcome: :converted(converted, ledger), made_groups }
}

// A sum across all the repeats is no one repeat's own, and no part of their conflict.
fn without_shared_sums(conflict: Conflict) -> Conflict {
  (first, last) = (conflict.versions[0], conflict.versions[conflict.versions.size - 1])
  depth = documents.shared_steps(first.owner, last.owner)
  versions = conflict.versions.map(version => Version {
    owner: version.owner,
    sent: version.sent.filter(it => {
      it.basis is not :added_up(_) or documents.shared_steps(it.place, version.owner) > depth
    }),
  })

  Conflict { field: conflict.field, versions, flag: conflict.flag }
}

// Amounts are reported even if the versions differ, since it wouldn't help to make them the same.
fn troubles_of(
  conflict: Conflict,
  old_layout: Layout,
  new_layout: Layout,
  plan: Plan,
) -> List<Trouble> {
  claim not result.is_empty()

  merged = new_layout.branch(conflict.field)
    .filter(it => amounts.is_amount(old_layout, new_layout, it.id) and not plan.adds_up(it.id))
    .filter_map(it => Trouble.merged_amount(try merging(conflict, it.id)))
  if conflict.are_alike() and not merged.is_empty() {
    merged
  } else {
    merged + [Trouble.conflict(conflict)]
  }
}

// Returns none if one version has all of the amount that any of them has.
fn merging(conflict: Conflict, amount: Id) -> Miscount? {
  each = conflict.versions.map(
    version => version.sent.filter(it => it.field == amount).map(it => it.place)
  )
  sent = Set.of(each.flat_map(it => it)).keys()
  if each.any(own => Set.of(own).size == sent.size) { return none }
  Miscount { field: amount, sent, holder: conflict.field }
}

// The values and flags that have no place, apart from those that a conflict already reports.
fn left_out(
  sent: [Occurrence],
  ready: [Occurrence],
  origins: [Origins],
  conflicts: [Conflict],
) -> List<Trouble> {
  claim if conflicts.is_empty() { result.is_empty() == ledgers.has_every_value(ready, origins) }

  disputed = Set.of(conflicts.flat_map(it => it.versions.flat_map(version => version.sent)))
  ledgers.unaccounted(ready, origins)
    .filter(it => not disputed.has(it))
    .flat_map(it => with_no_place(sent, it))
}

fn with_no_place(sent: [Occurrence], value: Occurrence) -> List<Trouble> {
  claim not result.is_empty()

  :added_up(addends) = value.basis else return [:no_place(value)]
  addends.map(at => :no_place(sent[at]))
}

// The invoice as the new layout would have it, indexed for explaining its problems.
type Rebuilt {
  sent: [Occurrence],
  kept: [Occurrence],
  origins: [Origins],
  made: Map<Place, Id> = Map(),
  sources: Map<(Id?, Place), List<Size>> = Map(),
}

fn Rebuilt.new(sent: [Occurrence], kept: [Occurrence], origins: [Origins]) -> Rebuilt {
  claim result.sent == sent and result.origins == origins

  var rebuilt = Rebuilt { sent, kept, origins }
  for at, element in kept {
    if origins[at].is_empty() and element.field is some(id) { rebuilt.made[element.place] = id }

    // A problem with a field is placed either at the element or at its parent.
    for depth in [element.place.size - 1, element.place.size] {
      rebuilt.sources.get_or_insert((element.field, copy element.place[..depth]), [])
        .extend(origins[at])
    }
  }

  rebuilt
}

// What was sent for these amounts, and would land in more than one place.
fn Rebuilt.copies(self, miscounted: Set<Id>, new_layout: Layout, plan: Plan) -> List<Trouble> {
  claim if miscounted.is_empty() { result.is_empty() }

  var landings = Map<(Id, Size), List<Place>>()
  for at, element in @kept {
    if element.field is some(id) and miscounted.has(id) {
      for position in @origins[at] {
        landings.get_or_insert((id, position), []).push(element.place)
      }
    }
  }

  var found = List<Trouble>()
  for (field, position), places in landings {
    [first, second, ..] = places else continue

    // The copies part ways at the outermost group in which they have different repeats.
    holder = new_layout.lineage(field).reversed()[documents.shared_steps(first, second)].id

    // A sum is only in two of a lifted group if those are in conflict, which is told by itself.
    if plan.adds_up(field) and not new_layout.field(holder).repeats { continue }
    found.push(:copied_amount(Miscount { field, sent: [@sent[position].place], holder }))
  }

  found
}

fn Rebuilt.explain(self, problem: Problem, plan: Plan) -> Trouble {
  var made = List<Id>()
  for depth in 1..=problem.place.size {
    if @made.get(problem.place[..depth]) is some(id) { made.push(id) } else { made.clear() }
  }

  positions =
    @sources.get((problem.field, copy problem.place)) else return :unmet(problem, made, [])
  if problem.fault is :bad_value(sum)
      and problem.field is some(id)
      and plan.adds_up(id)
      and positions.size > 1 {
    return :oversized_sum(id, problem.place, sum)
  }

  :unmet(problem, made, positions.map(position => @sent[position]))
}
