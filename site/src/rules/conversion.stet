// Converts an invoice from one layout to the next, or says what a person has to decide first.
import ./amounts
import ./carrying { Conflict, Contribution, Origins, Rival }
import ./documents { Element, Place }
import ./filling
import ./layouts { Id, Layout }
import ./ledgers { Ledger, invents_none, loses_none }
import ./money
import ./occurrences { Occurrence }
import ./placement { Task }
import ./plans { Plan }
import ./preparing
import ./validation { Problem, is_valid }

// An amount that wouldn't land exactly once, and where it was sent. `holder` is the field that has
// room for just one of them, or the group whose repeats would each get a copy.
pub data Miscount { field: Id, sent: List<Place>, holder: Id }

// An `unmet` problem is one that the rebuilt invoice would have under the new layout. `made` lists
// the groups around it that weren't sent, from just inside the nearest one that was. `sources` is
// what was sent for the field at fault.
pub type Trouble =
  | conflict(Conflict)
  | merged_amount(Miscount)
  | copied_amount(Miscount)
  | oversized_sum(field: Id, place: Place, sum: Text)
  | no_place(Occurrence)
  | unmet(problem: Problem, made: List<Id>, sources: List<Occurrence>)

pub type Outcome =
  | not_valid(List<Problem>)
  | stopped(List<Trouble>)
  | converted(document: Element, ledger: Ledger)

// `made_groups` are those that the new layout called for, though they weren't sent.
pub data Conversion { outcome: Outcome, made_groups: List<Id> = [] }

pub fn Conversion.troubles(self) -> [Trouble] {
  :stopped(troubles) = @outcome else return []
  troubles
}

// Whether an invoice is valid under the new layout, and is what comes of placing all that was sent,
// as the plan leaves it, and then filling in.
pub spec fn is_conversion(
  old_layout: Layout,
  new_layout: Layout,
  plan: Plan,
  document: Element,
  converted: Element,
) -> Bool {
  ready = preparing.prepared(old_layout, new_layout, plan, occurrences.list(old_layout, document))
  is_valid(new_layout, converted) and any placed: Element {
    is_placement(Task { old_layout, new_layout, sent: ready }, placed)
      and converted == filling.filled(new_layout, plan, placed)
  }
}

// Whether an invoice has each value and bare flag where it belongs, and each amount just once.
pub spec fn is_placement(task: Task, placed: Element) -> Bool {
  root = task.new_layout.root()
  task.is_right(root, [], [placed])
    and amounts.are_kept_once(
      task.old_layout,
      task.new_layout,
      task.sent,
      occurrences.list(task.new_layout, placed),
    )
    and every at, sent in task.sent {
      task.takes(root, [], at) or (sent.text.is_empty() and not sent.is_bare_flag)
    }
}

pub fn convert(
  old_layout: Layout,
  new_layout: Layout,
  document: Element,
  plan: Plan = Plan(),
) -> Conversion {
  claim (result.outcome is :not_valid(_)) == not is_valid(old_layout, document)
  claim if result.outcome is :stopped(troubles) { not troubles.is_empty() }
  claim if result.outcome is :converted(converted, _) {
    is_conversion(old_layout, new_layout, plan, document, converted)
  }

  // It only stops if the invoice has no conversion.
  claim if result.outcome is :stopped(_) {
    every other: Element {
      not is_conversion(old_layout, new_layout, plan, document, other)
    }
  }

  // Whatever `is_conversion` may allow, no value is lost, altered or made up, except as decided.
  claim if result.outcome is :converted(converted, ledger) {
    is_valid(new_layout, converted)
      and ledger.sent == occurrences.list(old_layout, document)
      and ledger.kept == occurrences.list(new_layout, converted)
      and loses_none(plan, ledger.sent, ledger.kept)
      and invents_none(plan, ledger.sent, ledger.kept)
  }

  // The money is the same.
  claim if result.outcome is :converted(_, ledger) {
    money.is_the_same(old_layout, new_layout, plan, ledger.sent, ledger.kept)
  }

  problems = validation.problems(old_layout, document)
  if not problems.is_empty() { return Conversion { outcome: :not_valid(problems) } }

  sent = occurrences.list(old_layout, document)
  ready = preparing.prepared(old_layout, new_layout, plan, sent)
  carried = carrying.carry(old_layout, new_layout, ready)
  conflicts = carried.conflicts
  [placed] = carried.elements else panic("an invoice has one root")
  proof carrying.settles_the_invoice(
    Task { old_layout, new_layout, sent: ready },
    new_layout.root(),
    carried,
  )
  landed = occurrences.list(new_layout, placed)
  origins = carried.origins.map(it => preparing.as_sent(ready, it))
  rebuilt = Rebuilt(sent, landed, origins)
  others = rebuilt.check_rivals(carried.rivals, new_layout, plan, ready)
  made_groups = rebuilt.made.values() + others.made_groups

  converted = filling.filled(new_layout, plan, placed)
  unmet = validation.problems(new_layout, converted).map(problem => rebuilt.explain(problem, plan))
  miscounted = amounts.miscounted(old_layout, new_layout, ready, landed)
  copied = if conflicts.is_empty() {
    copies(sent, landed, origins, miscounted, new_layout, plan)
  } else {
    // What a conflict leaves out could make up for a copy, so the counts say nothing.
    all = new_layout.fields
      .map(it => it.id)
      .filter(id => amounts.is_amount(old_layout, new_layout, id))
    copies(sent, landed + others.kept, origins + others.origins, Set.of(all), new_layout, plan)
  }

  troubles = conflicts.flat_map(
    it => troubles_of(without_shared_sums(it), old_layout, new_layout, plan)
  )
    + copied
    + left_out(sent, ready, carried.origins, conflicts)
    + unmet
  if not troubles.is_empty() {
    return Conversion {
      outcome: :stopped(troubles + not_yet_told(others.unmet, unmet)),
      made_groups,
    }
  }

  if not miscounted.is_empty() {
    panic("an amount that's merged, copied or lost is a trouble")
  }

  kept = if converted == placed { copy landed } else { occurrences.list(new_layout, converted) }
  if not money.balances(old_layout, new_layout, plan, sent, kept) { panic("a total has changed") }
  ledger = Ledger.of(plan, sent, kept, filling.origins_after(landed, origins, kept))
    else panic("a value was changed on its way")
  Conversion { outcome: :converted(converted, ledger), made_groups }
}

// A sum across all the repeats is no one repeat's own, and no part of their conflict.
fn without_shared_sums(conflict: Conflict) -> Conflict {
  (first, last) =
    (conflict.contributions[0], conflict.contributions[conflict.contributions.size - 1])
  depth = documents.shared_steps(first.owner, last.owner)
  contributions = conflict.contributions.map(contribution => Contribution {
    owner: contribution.owner,
    sent: contribution.sent.filter(it => {
      it.basis is not :added_up(_) or documents.shared_steps(it.place, contribution.owner) > depth
    }),
  })

  Conflict { field: conflict.field, contributions, flag: conflict.flag }
}

// Amounts are reported even if the repeats differ, since it wouldn't help to make them the same.
fn troubles_of(
  conflict: Conflict,
  old_layout: Layout,
  new_layout: Layout,
  plan: Plan,
) -> List<Trouble> {
  claim not result.is_empty()

  merged = new_layout.branch(conflict.field)
    .filter(it => amounts.is_amount(old_layout, new_layout, it.id) and not plan.adds_up(it.id))
    .filter_map(it => Trouble.merged_amount(try merging(conflict, it.id)))
  if conflict.are_alike() and not merged.is_empty() {
    merged
  } else {
    merged + [Trouble.conflict(conflict)]
  }
}

// Returns none if one repeat has all of the amount that any of them has.
fn merging(conflict: Conflict, amount: Id) -> Miscount? {
  each = conflict.contributions.map(
    contribution => contribution.sent.filter(it => it.field == amount).map(it => it.place)
  )
  sent = Set.of(each.flat_map(it => it)).keys()
  if each.any(own => Set.of(own).size == sent.size) { return none }
  Miscount { field: amount, sent, holder: conflict.field }
}

// The values and flags that have no place, apart from those that a conflict already reports.
fn left_out(
  sent: [Occurrence],
  ready: [Occurrence],
  origins: [Origins],
  conflicts: [Conflict],
) -> List<Trouble> {
  claim if conflicts.is_empty() { result.is_empty() == ledgers.has_every_value(ready, origins) }

  disputed =
    Set.of(conflicts.flat_map(it => it.contributions.flat_map(contribution => contribution.sent)))
  ledgers.unaccounted(ready, origins)
    .filter(it => not disputed.has(it))
    .flat_map(it => with_no_place(sent, it))
}

fn with_no_place(sent: [Occurrence], value: Occurrence) -> List<Trouble> {
  claim not result.is_empty()

  :added_up(addends) = value.basis else return [:no_place(value)]
  addends.map(at => :no_place(sent[at]))
}

// The invoice as the new layout would have it, indexed for explaining its problems.
type Rebuilt {
  sent: [Occurrence],
  kept: [Occurrence],
  origins: [Origins],
  made: Map<Place, Id> = Map(),
  sources: Map<(Id?, Place), List<Size>> = Map(),
}

fn Rebuilt.new(sent: [Occurrence], kept: [Occurrence], origins: [Origins]) -> Rebuilt {
  claim result.sent == sent and result.origins == origins

  var rebuilt = Rebuilt { sent, kept, origins }
  for at, element in kept {
    if origins[at].is_empty() and element.field is some(id) { rebuilt.made[element.place] = id }

    // A problem with a field is placed either at the element or at its parent.
    for depth in [element.place.size - 1, element.place.size] {
      rebuilt.sources.get_or_insert((element.field, copy element.place[..depth]), [])
        .extend(origins[at])
    }
  }

  rebuilt
}

// What the other contributions of the disputed fields come to.
data Others {
  kept: List<Occurrence> = [],
  origins: List<Origins> = [],
  made_groups: List<Id> = [],
  unmet: List<Trouble> = [],
}

fn Others.append(edit self, take more: Others) {
  Others { kept, origins, made_groups, unmet } = take more
  @kept.append(kept)
  @origins.append(origins)
  @made_groups.append(made_groups)
  @unmet.append(unmet)
}

// Checks each rival as if it had come first, and so were the version that's in the invoice.
fn Rebuilt.check_rivals(
  self,
  rivals: [Rival],
  layout: Layout,
  plan: Plan,
  ready: [Occurrence],
) -> Others {
  var others = Others {}
  for rival in rivals {
    (shown, version) = (@kept[rival.at], rival.carried)
    field = layout.field(shown.field else panic("only a known field is carried"))
    around = shown.place[..shown.place.size - 1]
    var kept = List<Occurrence>(), problems = List<Problem>()
    for at, place in Element { name: "", children: version.elements }.child_places(around) {
      kept.append(occurrences.list_at(layout, version.elements[at], place))
      filled = filling.filled_inside(layout, plan, field, version.elements[at])
      problems.append(validation.problems_in(layout, field, filled, place))
    }

    origins = version.origins.map(it => preparing.as_sent(ready, it))
    var rebuilt = Rebuilt(@sent, kept, origins)
    made_groups = rebuilt.made.values()
    for depth in 1..=around.size {
      if @made.get(around[..depth]) is some(id) { rebuilt.made[around[..depth]] = id }
    }

    unmet = problems.map(problem => rebuilt.explain(problem, plan))
    inner = rebuilt.check_rivals(version.rivals, layout, plan, ready)
    others.append(Others { kept, origins, made_groups, unmet })
    others.append(inner)
  }

  others
}

// A problem that many repeats have is told once.
fn not_yet_told(found: [Trouble], told: [Trouble]) -> List<Trouble> {
  if found.is_empty() { return [] }
  var seen = Set.of(told.map(it => without_sources(it))), fresh = List<Trouble>()
  for trouble in found {
    if seen.add(without_sources(trouble)) { fresh.push(trouble) }
  }

  fresh
}

fn without_sources(trouble: Trouble) -> Trouble {
  :unmet(problem, made, _) = trouble else return trouble
  :unmet(problem, made, [])
}

// What was sent for these amounts, and would land in more than one place.
fn copies(
  sent: [Occurrence],
  kept: [Occurrence],
  origins: [Origins],
  suspects: Set<Id>,
  new_layout: Layout,
  plan: Plan,
) -> List<Trouble> {
  claim if suspects.is_empty() { result.is_empty() }

  var landings = Map<(Id, Size), Set<Place>>()
  for at, element in kept {
    if element.field is some(id) and suspects.has(id) {
      for position in origins[at] {
        _ = landings.get_or_insert((id, position), Set()).add(element.place)
      }
    }
  }

  var found = List<Trouble>()
  for (field, position), places in landings {
    // Two copies part ways at the outermost group in which they have different repeats.
    all = places.keys()
    levels =
      Set.of(List.filled_by(all.size - 1, at => documents.shared_steps(all[at], all[at + 1])))
    for level in levels {
      holder = new_layout.lineage(field).reversed()[level]

      // A sum is only in two of a lifted group if those are in conflict, which is told by itself.
      if plan.adds_up(field) and not holder.repeats { continue }
      miscount = Miscount { field, sent: [sent[position].place], holder: holder.id }
      found.push(:copied_amount(miscount))
    }
  }

  found
}

fn Rebuilt.explain(self, problem: Problem, plan: Plan) -> Trouble {
  var made = List<Id>()
  for depth in 1..=problem.place.size {
    if @made.get(problem.place[..depth]) is some(id) { made.push(id) } else { made.clear() }
  }

  positions =
    @sources.get((problem.field, copy problem.place)) else return :unmet(problem, made, [])
  if problem.fault is :bad_value(sum)
      and problem.field is some(id)
      and plan.adds_up(id)
      and positions.size > 1 {
    return :oversized_sum(id, problem.place, sum)
  }

  :unmet(problem, made, positions.map(position => @sent[position]))
}
