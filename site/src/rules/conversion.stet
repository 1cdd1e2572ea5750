// Converts an invoice from one layout to the next, or says what a person has to decide first.
import ./amounts
import ./carrying { Conflict, Origins }
import ./documents { Element, Place }
import ./layouts { Id, Layout }
import ./ledgers { Ledger, are_among }
import ./occurrences { Occurrence }
import ./placement { Task }
import ./validation { Problem, is_valid }

// An `unmet` problem is one that the rebuilt invoice would have under the new layout. `made` lists
// the groups around it that weren't sent, from just inside the nearest one that was. `sources` is
// what was sent for the field at fault.
pub type Trouble =
  | conflict(Conflict)
  | no_place(Occurrence)
  | unmet(problem: Problem, made: List<Id>, sources: List<Occurrence>)

pub type Outcome =
  | not_valid(List<Problem>)
  | stopped(List<Trouble>)
  | converted(document: Element, ledger: Ledger)

// `made_groups` are those that the new layout called for, though they weren't sent.
pub data Conversion { outcome: Outcome, made_groups: List<Id> = [] }

// Whether an invoice is valid under the new layout, and has each value and bare flag that was sent
// where it belongs.
pub spec fn is_conversion(
  old_layout: Layout,
  new_layout: Layout,
  document: Element,
  converted: Element,
) -> Bool {
  task = Task { old_layout, new_layout, sent: occurrences.list(old_layout, document) }
  is_valid(new_layout, converted)
    and task.is_right(new_layout.root(), [], [converted])
    and every at, sent in task.sent {
      task.takes(new_layout.root(), [], at) or not sent.needs_a_place()
    }
}

pub fn convert(old_layout: Layout, new_layout: Layout, document: Element) -> Conversion {
  claim (result.outcome is :not_valid(_)) == not is_valid(old_layout, document)
  claim if result.outcome is :stopped(troubles) { not troubles.is_empty() }
  claim if result.outcome is :converted(converted, _) {
    is_conversion(old_layout, new_layout, document, converted)
  }

  // It only stops if the invoice has no conversion.
  claim if result.outcome is :stopped(_) {
    every other: Element { not is_conversion(old_layout, new_layout, document, other) }
  }

  // Whatever `is_conversion` may allow, no value is lost and none is made up.
  claim if result.outcome is :converted(converted, ledger) {
    is_valid(new_layout, converted)
      and ledger.sent == occurrences.list(old_layout, document)
      and ledger.kept == occurrences.list(new_layout, converted)
      and are_among(ledger.sent, ledger.kept)
      and are_among(ledger.kept, ledger.sent)
  }

  // The money is the same.
  claim if result.outcome is :converted(_, ledger) {
    amounts.are_kept_once(old_layout, new_layout, ledger.sent, ledger.kept)
  }

  problems = validation.problems(old_layout, document)
  if not problems.is_empty() { return Conversion { outcome: :not_valid(problems) } }

  sent = occurrences.list(old_layout, document)
  carried = carrying.carry(old_layout, new_layout, sent)
  conflicts = carried.conflicts
  [converted] = carried.elements else panic("an invoice has one root")
  proof carrying.settles_the_invoice(
    Task { old_layout, new_layout, sent },
    new_layout.root(),
    carried,
  )
  kept = occurrences.list(new_layout, converted)
  rebuilt = Rebuilt(sent, kept, carried.origins)
  made_groups = rebuilt.made.values()

  unmet = validation.problems(new_layout, converted).map(problem => rebuilt.explain(problem))
  troubles = conflicts.map(it => Trouble.conflict(it)) + rebuilt.left_out(conflicts) + unmet
  if not troubles.is_empty() {
    return Conversion { outcome: :stopped(troubles), made_groups }
  }

  ledger = Ledger.of(sent, kept, carried.origins) else panic("a value was changed on its way")
  Conversion { outcome: :converted(converted, ledger), made_groups }
}

// The invoice as the new layout would have it, indexed for explaining its problems.
type Rebuilt {
  sent: [Occurrence],
  origins: [Origins],
  made: Map<Place, Id> = Map(),
  sources: Map<(Id?, Place), List<Size>> = Map(),
}

fn Rebuilt.new(sent: [Occurrence], kept: [Occurrence], origins: [Origins]) -> Rebuilt {
  claim result.sent == sent and result.origins == origins

  var rebuilt = Rebuilt { sent, origins }
  for at, element in kept {
    if origins[at].is_empty() and element.field is some(id) { rebuilt.made[element.place] = id }

    // A problem with a field is placed either at the element or at its parent.
    for depth in [element.place.size - 1, element.place.size] {
      rebuilt.sources.get_or_insert((element.field, copy element.place[..depth]), [])
        .extend(origins[at])
    }
  }

  rebuilt
}

// The values and flags that have no place, apart from those that a conflict already reports.
fn Rebuilt.left_out(self, conflicts: [Conflict]) -> List<Trouble> {
  claim if conflicts.is_empty() {
    result.is_empty() == ledgers.has_every_value(@sent, @origins)
  }

  disputed = Set.of(conflicts.flat_map(it => it.versions.flat_map(version => version.sent)))
  ledgers.unaccounted(@sent, @origins).filter(it => not disputed.has(it)).map(it => :no_place(it))
}

fn Rebuilt.explain(self, problem: Problem) -> Trouble {
  var made = List<Id>()
  for depth in 1..=problem.place.size {
    if @made.get(problem.place[..depth]) is some(id) { made.push(id) } else { made.clear() }
  }

  positions =
    @sources.get((problem.field, copy problem.place)) else return :unmet(problem, made, [])
  :unmet(problem, made, positions.map(position => @sent[position]))
}
