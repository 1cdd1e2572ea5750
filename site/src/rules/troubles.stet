// Why an invoice doesn't convert. Nothing here decides whether it does: that's conversion.stet.
import ./amounts
import ./carrying { Conflict, Contribution }
import ./documents { Place }
import ./landings { Landing }
import ./layouts { Id, Layout }
import ./occurrences { Occurrence }
import ./plans { Plan }
import ./validation { Problem }

// An amount that wouldn't land exactly once, and where it was sent. `holder` is the field that has
// room for just one of them, or the group whose repeats would each get a copy.
pub data Miscount { field: Id, sent: List<Place>, holder: Id }

// An `unmet` problem is one that the converted invoice would have under the new layout. `made`
// lists the groups around it that weren't sent, from just inside the nearest one that was.
// `sources` is what was sent for the field at fault.
pub type Trouble =
  | conflict(Conflict)
  | merged_amount(Miscount)
  | copied_amount(Miscount)
  | oversized_sum(field: Id, place: Place, sum: Text)
  | no_place(Occurrence)
  | unmet(problem: Problem, made: List<Id>, sources: List<Occurrence>)

// An invoice that has been stopped, and what stopped it. The first of the `landings` is its own,
// and the others are those of its rivals.
pub data Stop {
  old_layout: read Layout,
  new_layout: read Layout,
  plan: read Plan,
  sent: [Occurrence],
  conflicts: [Conflict],
  miscounted: Set<Id>,
  left_out: [Occurrence],
  landings: [Landing],
}

pub fn Stop.troubles(self) -> List<Trouble> {
  proved require not @conflicts.is_empty()
    or not @miscounted.is_empty()
    or not @left_out.is_empty()
    or (@landings.first() is some(own) and not own.problems.is_empty())
  claim not result.is_empty()

  all = @conflicts.flat_map(it => @troubles_of(without_shared_sums(it)))
    + @copies(@suspects())
    + @with_no_place()
    + told_once(@landings.flat_map(it => @unmet_in(it)))
  if all.is_empty() and not @miscounted.is_empty() {
    panic("an amount that's merged, copied or lost is a trouble")
  }

  all
}

// A sum across all the repeats is no one repeat's own, and no part of their conflict.
fn without_shared_sums(conflict: Conflict) -> Conflict {
  (first, last) =
    (conflict.contributions[0], conflict.contributions[conflict.contributions.size - 1])
  depth = documents.shared_steps(first.owner, last.owner)
  contributions = conflict.contributions.map(contribution => Contribution {
    owner: contribution.owner,
    sent: contribution.sent.filter(it => {
      it.basis is not :added_up(_) or documents.shared_steps(it.place, contribution.owner) > depth
    }),
  })

  Conflict { field: conflict.field, contributions, flag: conflict.flag }
}

// Amounts are reported even if the repeats differ, since it wouldn't help to make them the same.
fn Stop.troubles_of(self, conflict: Conflict) -> List<Trouble> {
  claim not result.is_empty()

  merged = @new_layout.branch(conflict.field)
    .filter(it => amounts.is_amount(@old_layout, @new_layout, it.id) and not @plan.adds_up(it.id))
    .filter_map(it => Trouble.merged_amount(try merging(conflict, it.id)))
  if conflict.are_alike() and not merged.is_empty() {
    merged
  } else {
    merged + [Trouble.conflict(conflict)]
  }
}

// Returns none if one repeat has all of the amount that any of them has.
fn merging(conflict: Conflict, amount: Id) -> Miscount? {
  each = conflict.contributions.map(
    contribution => contribution.sent.filter(it => it.field == amount).map(it => it.place)
  )
  sent = Set.of(each.flat_map(it => it)).keys()
  if each.any(own => Set.of(own).size == sent.size) { return none }
  Miscount { field: amount, sent, holder: conflict.field }
}

// The amounts that may have been copied. What a conflict leaves out could make up for a copy, so
// the counts then say nothing.
fn Stop.suspects(self) -> Set<Id> {
  if @conflicts.is_empty() { return @miscounted }
  all = @new_layout.fields.map(it => it.id)
  Set.of(all.filter(id => amounts.is_amount(@old_layout, @new_layout, id)))
}

// What was sent for these amounts, and would land in more than one place.
fn Stop.copies(self, suspects: Set<Id>) -> List<Trouble> {
  claim if suspects.is_empty() { result.is_empty() }

  var by_origin = Map<(Id, Size), Set<Place>>()
  for landing in @landings {
    for at, element in landing.placed {
      if element.field is some(id) and suspects.has(id) {
        for position in landing.origins[at] {
          _ = by_origin.get_or_insert((id, position), Set()).add(element.place)
        }
      }
    }
  }

  var found = List<Trouble>()
  for (field, position), places in by_origin {
    // Two copies part ways at the outermost group in which they have different repeats.
    all = places.keys()
    levels =
      Set.of(List.filled_by(all.size - 1, at => documents.shared_steps(all[at], all[at + 1])))
    for level in levels {
      holder = @new_layout.lineage(field).reversed()[level]

      // A sum is only in two of a lifted group if those are in conflict, which is told by itself.
      if @plan.adds_up(field) and not holder.repeats { continue }
      miscount = Miscount { field, sent: [@sent[position].place], holder: holder.id }
      found.push(:copied_amount(miscount))
    }
  }

  found
}

// The values and flags that are left out, apart from those that a conflict already reports.
fn Stop.with_no_place(self) -> List<Trouble> {
  claim if @conflicts.is_empty() { result.is_empty() == @left_out.is_empty() }

  disputed = Set.of(@conflicts.flat_map(it => it.contributions.flat_map(own => own.sent)))
  @left_out.filter(it => not disputed.has(it)).flat_map(it => @no_place_for(it))
}

fn Stop.no_place_for(self, value: Occurrence) -> List<Trouble> {
  claim not result.is_empty()

  :added_up(addends) = value.basis else return [:no_place(value)]
  addends.map(at => :no_place(@sent[at]))
}

fn Stop.unmet_in(self, landing: Landing) -> List<Trouble> {
  claim result.size == landing.problems.size

  // A problem with a field is placed either at the element or at its parent.
  at_fault = Set.of(landing.problems.map(it => it.field))
  var sources = Map<(Id?, Place), List<Size>>()
  for at, element in landing.placed {
    if not at_fault.has(element.field) { continue }
    for depth in [element.place.size - 1, element.place.size] {
      sources.get_or_insert((element.field, copy element.place[..depth]), [])
        .extend(landing.origins[at])
    }
  }

  landing.problems.map(it => @unmet(landing, it, sources.get((it.field, copy it.place)) else []))
}

// `positions` are those of what was sent for the field at fault.
fn Stop.unmet(self, landing: Landing, problem: Problem, positions: [Size]) -> Trouble {
  if problem.fault is :bad_value(sum)
      and problem.field is some(id)
      and @plan.adds_up(id)
      and positions.size > 1 {
    return :oversized_sum(id, problem.place, sum)
  }

  var made = List<Id>()
  for depth in 1..=problem.place.size {
    if landing.made.get(problem.place[..depth]) is some(id) { made.push(id) } else { made.clear() }
  }

  :unmet(problem, made, positions.map(position => @sent[position]))
}

// A problem that many repeats have is told once, with the sources of the first of them.
fn told_once(take all: List<Trouble>) -> List<Trouble> {
  claim result.is_empty() == (old all).is_empty()

  var seen = Set<Trouble>(), fresh = List<Trouble>()
  for trouble in take all {
    gist: Trouble = if trouble is :unmet(problem, made, _) {
      :unmet(problem, made, [])
    } else {
      trouble
    }

    if seen.add(gist) { fresh.push(trouble) }
  }

  fresh
}
