// Sends each probe through both layouts, and keeps the best for each way that a change breaks: the
// one with the fewest troubles from other changes, and of those the smallest.
import ./blame { Blame }
import ./changes { Change }
import ./conversion { Conversion }
import ./decisions { Topic }
import ./documents { Element, Place }
import ./editing
import ./examples { Reasons, Way }
import ./grafts { Donor }
import ./layouts { Id, Layout }
import ./occurrences { Occurrence }
import ./offers { Adviser }
import ./plans { Plan }
import ./probes
import ./troubles { Trouble }
import ./validation { Problem }

// An invoice that a change seems to break. `places` are the parts of it that matter.
pub data Lead { change: Id, document: Element, reasons: Reasons, places: List<Place> }

// A misread invoice can pass the new layout and still not convert. That makes no breaking example,
// so `hidden_troubles` keeps one such trouble for each change that has any. The changes in
// `hidden_needs` would have one if it weren't for the decisions.
pub data Results { leads: List<Lead>, hidden_troubles: Map<Id, Trouble>, hidden_needs: Set<Id> }

pub fn run(old_layout: Layout, new_layout: Layout, plan: Plan, all: [Change]) -> Results {
  var search = Search { old_layout, new_layout, plan, all, blame: Blame(old_layout, new_layout) }
  for probe in probes.for_changes(old_layout, new_layout, plan, all).sorted_by(it => it.size()) {
    search.send(probe)
  }

  hidden = copy search.misread
  if hidden.any((key, _) => not search.has_stop(key.0)) {
    donors = grafts.donors(old_layout, new_layout)
    for (id, _), probe in hidden { search.expose(id, probe, donors) }
  }

  Results {
    leads: search.best_leads.values().sorted_by(lead => Int(Way.of(lead.reasons.trouble))),
    hidden_troubles: search.hidden_troubles,
    hidden_needs: search.hidden_needs,
  }
}

// `misread` has the smallest probe for each way in which a change stops one that passes.
type Search {
  old_layout: read Layout,
  new_layout: read Layout,
  plan: read Plan,
  all: [Change],
  blame: Blame,
  best_leads: Map<(Id, Way), Lead> = Map(),
  misread: Map<(Id, Way), Element> = Map(),
  hidden_troubles: Map<Id, Trouble> = Map(),
  hidden_needs: Set<Id> = Set(),
}

// A probe that's built to show how one change `stops` it is no example of anything else.
fn Search.send(edit self, probe: Element, stops: Id? = none) {
  (document, result) = with_sums_that_fit(@old_layout, @new_layout, @plan, probe)
  undecided = without_decisions(@old_layout, @new_layout, @plan, document)
  troubles_before = undecided?.troubles() else []
  rejections = validation.problems(@new_layout, document)
  sent = occurrences.list(@old_layout, document)
  if rejections.is_empty() {
    for trouble in result.troubles() {
      for id in @blame.for_trouble(trouble, sent) {
        _ = @hidden_troubles.get_or_insert(id, trouble)
        _ = @misread.get_or_insert((id, Way.of(trouble)), document)
      }
    }

    for id in troubles_before.flat_map(it => @blame.for_trouble(it, sent)) {
      _ = @hidden_needs.add(id)
    }

    return
  }

  trial = Trial {
    old_layout: @old_layout,
    new_layout: @new_layout,
    document,
    sent,
    rejections,
    made_groups: undecided?.made_groups else result.made_groups,
    troubles: result.troubles(),
    troubles_before,
  }

  for sign in trial.signs(@all, @blame) {
    if stops is some(id) and (sign.change != id or sign.reasons.trouble is none) { continue }
    key = (sign.change, Way.of(sign.reasons.trouble))
    if @best_leads.get(key) is some(best) and best.reasons.rank() <= sign.reasons.rank() {
      continue
    }

    @best_leads[key] = trial.lead(sign)
  }
}

fn Search.has_stop(self, id: Id) -> Bool {
  Way.all.any(way => way is not :as_sent and @best_leads.has((id, way)))
}

// Looks for a way to have a misread probe rejected while this change still stops it. The nearer the
// rejection is to the changed field, the clearer the example.
fn Search.expose(edit self, id: Id, probe: Element, donors: [Donor]) {
  layout = if @new_layout.has(id) { @new_layout } else { @old_layout }
  path = layout.lineage(id).reversed().map(field => field.name)
  for donor in donors.sorted_by(it => -it.names_shared_with(path)) {
    if @has_stop(id) { return }
    @send(donor.graft(@old_layout, probe), stops: id)
  }
}

// Tries an invoice of the analyst's, which passes the old layout and fails the new one. Returns
// none if this change has no part in that.
pub fn lead_from(
  old_layout: Layout,
  new_layout: Layout,
  plan: Plan,
  id: Id,
  document: Element,
) -> Lead? {
  result = conversion.convert(old_layout, new_layout, document, plan)
  undecided = without_decisions(old_layout, new_layout, plan, document)
  troubles_before = undecided?.troubles() else []
  rejections = validation.problems(new_layout, document)
  sent = occurrences.list(old_layout, document)
  trial = Trial {
    old_layout,
    new_layout,
    document,
    sent,
    rejections,
    made_groups: undecided?.made_groups else result.made_groups,
    troubles: result.troubles(),
    troubles_before,
  }

  var sign = try trial.best_sign(changes.between(old_layout, new_layout), id)
  own = trial.mended_by_reverting(id)
  if not own.has(sign.reasons.rejection) and own.first() is some(it) { sign.reasons.rejection = it }
  trial.lead(sign)
}

// It's none if there are no decisions to do without.
fn without_decisions(
  old_layout: Layout,
  new_layout: Layout,
  plan: Plan,
  document: Element,
) -> Conversion? {
  if plan.is_empty() { none } else { conversion.convert(old_layout, new_layout, document) }
}

// Any sum can outgrow its field, so that says nothing of a change. Such a probe is sent with zeros.
fn with_sums_that_fit(
  old_layout: Layout,
  new_layout: Layout,
  plan: Plan,
  probe: Element,
) -> (Element, Conversion) {
  result = conversion.convert(old_layout, new_layout, probe, plan)
  oversized =
    result.troubles().filter_map(it => if it is :oversized_sum(id, _, _) { some(id) } else { none })
  if oversized.is_empty() { return (probe, result) }
  smaller = probes.with_zeros(old_layout, old_layout.root(), probe, oversized)
  (smaller, conversion.convert(old_layout, new_layout, smaller, plan))
}

// One invoice that the new layout rejects. `troubles_before` are those that it had before any
// decision.
type Trial {
  old_layout: read Layout,
  new_layout: read Layout,
  document: read Element,
  sent: [Occurrence],
  rejections: [Problem],
  made_groups: Set<Id>,
  troubles: [Trouble],
  troubles_before: [Trouble],
}

// What a trial says against one change.
data Sign { change: Id, reasons: Reasons }

// The signs that need no trouble in converting.
fn Trial.signs_as_sent(self, all: [Change], blame: Blame) -> List<Sign> {
  var signs = all.filter_map(change => {
    Sign {
      change: change.id(),
      reasons: Reasons { rejection: try @rejection_of(change), trouble: none },
    }
  })

  for group in @made_groups {
    if @new_layout.field(group).parent is some(parent) and @made_groups.has(parent) { continue }

    if blame.for_demand(group) is some(id) { signs.push(@sign(all, id, none)) }
  }

  for rejection in @rejections {
    for id in blame.for_empty_either_or(@either_or_sent_empty(rejection) else continue) {
      signs.push(Sign { change: id, reasons: Reasons { rejection, trouble: none } })
    }
  }

  signs
}

fn Trial.signs(self, all: [Change], blame: Blame) -> List<Sign> {
  var signs = @signs_as_sent(all, blame)
  culprits_before = @troubles_before.map(trouble => @culprits(all, blame, trouble))
  for at, trouble in @troubles_before {
    for id in culprits_before[at] { signs.push(@settled_sign(all, id, trouble)) }
  }

  culprits = @troubles.map(trouble => @culprits(all, blame, trouble))
  for at, trouble in @troubles {
    for id in culprits[at] { signs.push(@sign(all, id, trouble)) }
  }

  for edit sign in signs {
    sign.reasons.other_troubles = culprits.count(ids => not ids.has(sign.change))
    sign.reasons.other_needs = culprits_before.count(ids => not ids.has(sign.change))
  }

  signs
}

// The most telling sign against one change. A real invoice may have thousands, so the rest aren't
// worked out.
fn Trial.best_sign(self, all: [Change], id: Id) -> Sign? {
  blame = Blame(@old_layout, @new_layout)
  if @most_telling(@troubles, blame, id) is some(it) { return @sign(all, id, it) }
  if @most_telling(@troubles_before, blame, id) is some(it) { return @settled_sign(all, id, it) }
  @signs_as_sent(all, blame).first_where(it => it.change == id)
}

// No probe has a sum that's too large, but a real invoice may. That's told of the changes that call
// for the sum.
fn Trial.most_telling(self, troubles: [Trouble], blame: Blame, id: Id) -> Trouble? {
  adviser = Adviser(@old_layout, @new_layout)
  own = troubles.filter(trouble => match trouble {
    :oversized_sum(field, _, _) => adviser.callers(Topic { field, remedy: :add_up }).has(id)
    else => blame.for_trouble(trouble, @sent).has(id)
  })

  own.min_by(it => Int(Way.of(it)))
}

// The rejections that this change alone causes. Others may only bear on it, as when the group that
// a field has left is renamed too.
fn Trial.mended_by_reverting(self, id: Id) -> List<Problem> {
  without = editing.revert(@new_layout, @old_layout, id) catch _ { return [] }
  remaining = Set.of(validation.problems(without, @document))
  @rejections.filter(it => not remaining.has(it))
}

// A trouble that can't be traced still has to be shown.
fn Trial.culprits(self, all: [Change], blame: Blame, trouble: Trouble) -> List<Id> {
  traced = blame.for_trouble(trouble, @sent)
  if traced.is_empty() { [all[0].id()] } else { traced }
}

// If the rejection is of an either-or group that was sent with nothing in it, returns that group.
fn Trial.either_or_sent_empty(self, rejection: Problem) -> Id? {
  if rejection.fault is not :no_option { return none }
  [only] = @sent.filter(it => documents.is_within(it.place, rejection.place)) else return none
  if only.field == rejection.field { only.field } else { none }
}

fn Trial.sign(self, all: [Change], id: Id, take trouble: Trouble?) -> Sign {
  rejection = @rejection_for(all, id, if trouble is some(it) { unmet_field(it) } else { none })
  Sign { change: id, reasons: Reasons { rejection, trouble } }
}

fn Trial.settled_sign(self, all: [Change], id: Id, trouble: Trouble) -> Sign {
  rejection = @rejection_for(all, id, unmet_field(trouble))
  Sign { change: id, reasons: Reasons { rejection, trouble: none, settled: Way.of(trouble) } }
}

fn unmet_field(trouble: Trouble) -> Id? {
  :unmet(problem, _, _) = trouble else return none
  problem.field
}

// Picks the rejection that has most to do with the change.
fn Trial.rejection_for(self, all: [Change], id: Id, unmet: Id?) -> Problem {
  change = all.first_where(it => it.id() == id) else panic("only a change is blamed")
  paths = [change.mapping.was, change.mapping.now].filter_map(side => side?.path)
  @rejection_of(change)
    else @rejections.first_where(it => unmet is not none and it.field == unmet)
    else @rejections.first_where(it => paths.any(path => @bears_on(it, path)))
    else @rejections[0]
}

// If the invoice has the field where it no longer belongs, returns the rejection that this causes.
fn Trial.rejection_of(self, change: Change) -> Problem? {
  was = try change.mapping.was
  if not change.edits.any(it => it is :renamed | :moved | :removed) { return none }
  if change.mapping.now?.path == was.path or not @sent.any(it => it.field == change.id()) {
    return none
  }

  @rejections.first_where(it => @bears_on(it, was.path))
    else @rejections.first_where(it => it.field == change.id() and it.fault is :missing)
}

// Whether a problem is at this path or inside it, or is an unknown element that hides it.
fn Trial.bears_on(self, problem: Problem, path: Str) -> Bool {
  at = if problem.field is some(id) {
    @new_layout.path(id)
  } else {
    problem.place.map(step => step.name).join("/")
  }

  "{at}/".starts_with("{path}/") or (problem.fault is :unknown and path.starts_with("{at}/"))
}

fn Trial.lead(self, sign: Sign) -> Lead {
  involved = match sign.reasons.trouble {
    some(:conflict(it)) => it.contributions.map(contribution => {
      contribution.sent.first_where(own => it.flag is none or own.field == it.flag)?.place
        else contribution.owner
    })
    some(:merged_amount(it) | :copied_amount(it)) => it.sent
    some(:oversized_sum(field, _, _)) => @sent.filter(it => it.field == field).map(it => it.place)
    some(:no_place(value)) => [value.place]
    some(:unmet(_, _, sources)) => sources.map(it => it.place)
    none => @sent.filter(it => it.field == sign.change).map(it => it.place)
  }

  places = if involved.is_empty() { [sign.reasons.rejection.place] } else { involved }
  Lead { change: sign.change, document: @document, reasons: sign.reasons, places }
}
