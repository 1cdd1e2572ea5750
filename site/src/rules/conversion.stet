// Converts an invoice from one layout to the next, or says what a person has to decide first.
import ./carrying { Conflict, Origins }
import ./documents { Element, Step }
import ./layouts { Id, Layout }
import ./ledgers { Ledger }
import ./occurrences { Occurrence }
import ./validation { Problem, is_valid }

// An `unmet` problem is one that the rebuilt invoice would have under the new layout. `made` lists
// the groups around it that weren't sent, and `sources` what was sent for the field at fault.
pub type Trouble =
  | conflict(Conflict)
  | no_place(Occurrence)
  | unmet(problem: Problem, made: List<Id>, sources: List<Occurrence>)

pub type Outcome =
  | not_valid(List<Problem>)
  | stopped(List<Trouble>)
  | converted(document: Element, ledger: Ledger)

// `made_groups` are those that the new layout called for, though they weren't sent.
pub data Conversion { outcome: Outcome, made_groups: List<Id> = [] }

// Whether every value of the first list is in the second, as a value of the same field.
pub spec fn are_among(values: [Occurrence], others: [Occurrence]) -> Bool {
  every value in values {
    if value.is_value() {
      any other in others { other.field == value.field and other.text == value.text }
    }
  }
}

pub fn convert(old_layout: Layout, new_layout: Layout, document: Element) -> Conversion {
  claim (result.outcome is :not_valid(_)) == not is_valid(old_layout, document)
  claim if result.outcome is :stopped(troubles) { not troubles.is_empty() }
  claim if result.outcome is :converted(converted, ledger) {
    is_valid(new_layout, converted)
      and ledger.sent == occurrences.list(old_layout, document)
      and ledger.kept == occurrences.list(new_layout, converted)
      and are_among(ledger.sent, ledger.kept)
      and are_among(ledger.kept, ledger.sent)
  }

  problems = validation.problems(old_layout, document)
  if not problems.is_empty() { return Conversion { outcome: :not_valid(problems) } }

  sent = occurrences.list(old_layout, document)
  (carried, conflicts) = carrying.carry(old_layout, new_layout, sent)
  converted = carried.elements[0]
  rebuilt = Rebuilt {
    sent,
    kept: occurrences.list(new_layout, converted),
    origins: carried.origins,
  }

  made_groups = rebuilt.made_groups(_ => true)

  unmet = validation.problems(new_layout, converted).map(problem => rebuilt.explain(problem))
  troubles = conflicts.map(it => Trouble.conflict(it)) + rebuilt.left_out(conflicts) + unmet
  if not troubles.is_empty() {
    return Conversion { outcome: :stopped(troubles), made_groups }
  }

  ledger =
    Ledger.of(sent, rebuilt.kept, rebuilt.origins) else panic("a value was changed on its way")
  Conversion { outcome: :converted(converted, ledger), made_groups }
}

type Rebuilt { sent: List<Occurrence>, kept: List<Occurrence>, origins: List<Origins> }

// The values that have no place, apart from those that a conflict already reports.
fn Rebuilt.left_out(self, conflicts: [Conflict]) -> List<Trouble> {
  disputed = Set.of(conflicts.flat_map(it => it.versions.flat_map(version => version.sent)))
  ledgers.unaccounted(@sent, @origins).filter(it => not disputed.has(it)).map(it => :no_place(it))
}

fn Rebuilt.made_groups(self, is_wanted: fn([Step]) -> Bool) -> List<Id> {
  var groups = List<Id>()
  for at, element in @kept {
    if @origins[at].is_empty() and is_wanted(element.place) and element.field is some(id) {
      groups.push(id)
    }
  }

  groups
}

fn Rebuilt.explain(self, problem: Problem) -> Trouble {
  var sources = List<Occurrence>()
  for at, element in @kept {
    if element.field == problem.field and documents.is_within(element.place, problem.place) {
      sources.append(@origins[at].map(position => @sent[position]))
    }
  }

  :unmet(problem, @made_groups(place => documents.is_within(problem.place, place)), sources)
}
