// Tries one invoice on a draft, and says what it shows against each change. The invoice is either a
// probe, or one that the analyst has chosen.
import ./changes { Change }
import ./conversion { Conversion }
import ./decisions { Topic }
import ./documents { Element, Place }
import ./examples { Reasons, Way }
import ./layouts { Id, Layout }
import ./occurrences { Occurrence }
import ./offers { Adviser }
import ./plans { Plan }
import ./troubles { Trouble }
import ./validation { Problem }
import ./wishes

// The draft that invoices are tried on.
pub type Bench {
  pub readonly old_layout: read Layout,
  pub readonly new_layout: read Layout,
  pub readonly plan: read Plan,
  pub readonly changes: [Change],
  adviser: Adviser,
}

pub fn Bench.new(old_layout: Layout, new_layout: Layout, plan: Plan, all: [Change]) -> Bench {
  Bench { old_layout, new_layout, plan, changes: all, adviser: Adviser(old_layout, new_layout) }
}

// An invoice that passes the old layout. `rejections` are the new layout's, of the invoice as it
// was sent. `undecided` is its conversion without the decisions, if there are any to do without.
pub type Trial {
  pub readonly bench: read Bench,
  pub readonly document: Element,
  pub readonly rejections: List<Problem>,
  sent: List<Occurrence>,
  decided: Conversion,
  undecided: Conversion?,
}

pub fn Bench.try_invoice(self, take document: Element) -> Trial {
  decided = @convert(document, @plan)
  @trial(document, decided)
}

// Any sum can outgrow its field, so that says nothing of a change. Such a probe is sent with zeros.
pub fn Bench.try_probe(self, take probe: Element) -> Trial {
  decided = @convert(probe, @plan)
  oversized = decided.troubles()
    .filter_map(it => if it is :oversized_sum(id, _, _) { some(id) } else { none })
  if oversized.is_empty() { return @trial(probe, decided) }
  @try_invoice(wishes.with_zeros(@old_layout, @old_layout.root(), probe, oversized))
}

fn Bench.convert(self, document: Element, plan: Plan) -> Conversion {
  conversion.convert(@old_layout, @new_layout, document, plan)
}

fn Bench.trial(self, take document: Element, take decided: Conversion) -> Trial {
  Trial {
    bench: self,
    rejections: validation.problems(@new_layout, document),
    sent: occurrences.list(@old_layout, document),
    undecided: if @plan.is_empty() { none } else { @convert(document, Plan()) },
    decided,
    document,
  }
}

// A `need` is a trouble that the invoice would have if it weren't for the decisions.
pub type Evidence = stop(Trouble) | need(Trouble) | rejection(Problem) | made_group

// Something that's wrong with the invoice, and the changes that are to blame for it.
pub data Sign { evidence: Evidence, culprits: List<Id> }

// It's none for a sign that the invoice only has to be converted.
pub fn Sign.trouble(self) -> read Trouble? {
  (:stop(trouble) | :need(trouble)) = @evidence else return none
  trouble
}

pub fn Trial.stops(self) -> List<Sign> {
  @decided.troubles().map(it => Sign { evidence: :stop(it), culprits: @culprits(it) })
}

pub fn Trial.needs(self) -> List<Sign> {
  if @undecided is not some(undecided) { return [] }
  undecided.troubles().map(it => Sign { evidence: :need(it), culprits: @culprits(it) })
}

// No probe has a sum that's too large, but a real invoice may. That's told of the changes that call
// for the sum.
fn Trial.culprits(self, trouble: Trouble) -> List<Id> {
  adviser = @bench.adviser
  if trouble is :oversized_sum(field, _, _) {
    return adviser.callers(Topic { field, remedy: :add_up })
  }

  adviser.blame.for_trouble(trouble, @sent)
}

// The signs that need no trouble in converting.
pub fn Trial.signs_as_sent(self) -> List<Sign> {
  var signs = @bench.changes.filter_map(change => {
    Sign { evidence: :rejection(try @rejection_of(change)), culprits: [change.id()] }
  })

  blame = @bench.adviser.blame
  made_groups = @undecided?.made_groups else @decided.made_groups
  for group in made_groups {
    if @bench.new_layout.field(group).parent is some(parent) and made_groups.has(parent) {
      continue
    }

    if blame.for_demand(group) is some(id) {
      signs.push(Sign { evidence: :made_group, culprits: [id] })
    }
  }

  for rejection in @rejections {
    culprits = blame.for_empty_either_or(@either_or_sent_empty(rejection) else continue)
    signs.push(Sign { evidence: :rejection(rejection), culprits })
  }

  signs
}

// If the rejection is of an either-or group that was sent with nothing in it, returns that group.
fn Trial.either_or_sent_empty(self, rejection: Problem) -> Id? {
  if rejection.fault is not :no_option { return none }
  [only] = @sent.filter(it => documents.is_within(it.place, rejection.place)) else return none
  if only.field == rejection.field { only.field } else { none }
}

// What a sign says against one of its culprits. The invoice has to have been rejected.
pub fn Trial.reasons(self, sign: Sign, id: Id) -> Reasons {
  match sign.evidence {
    :stop(it) => Reasons { rejection: @rejection_for(id, unmet_field(it)), trouble: it }
    :need(it) => Reasons {
      rejection: @rejection_for(id, unmet_field(it)),
      trouble: none,
      settled: Way.of(it),
    }
    :rejection(rejection) => Reasons { rejection, trouble: none }
    :made_group => Reasons { rejection: @rejection_for(id, none), trouble: none }
  }
}

fn unmet_field(trouble: Trouble) -> Id? {
  :unmet(problem, _, _) = trouble else return none
  problem.field
}

// Picks the rejection that has most to do with the change.
fn Trial.rejection_for(self, id: Id, unmet: Id?) -> Problem {
  change = @bench.changes.first_where(it => it.id() == id) else panic("only a change is blamed")
  paths = [change.mapping.was, change.mapping.now].filter_map(side => side?.path)
  @rejection_of(change)
    else @rejections.first_where(it => unmet is not none and it.field == unmet)
    else @rejections.first_where(it => paths.any(path => @bears_on(it, path)))
    else @rejections[0]
}

// If the invoice has the field where it no longer belongs, returns the rejection that this causes.
fn Trial.rejection_of(self, change: Change) -> Problem? {
  was = try change.mapping.was
  if not change.edits.any(it => it is :renamed | :moved | :removed) { return none }
  if change.mapping.now?.path == was.path or not @sent.any(it => it.field == change.id()) {
    return none
  }

  @rejections.first_where(it => @bears_on(it, was.path))
    else @rejections.first_where(it => it.field == change.id() and it.fault is :missing)
}

// Whether a problem is at this path or inside it, or is an unknown element that hides it.
fn Trial.bears_on(self, problem: Problem, path: Str) -> Bool {
  at = if problem.field is some(id) {
    @bench.new_layout.path(id)
  } else {
    problem.place.map(step => step.name).join("/")
  }

  "{at}/".starts_with("{path}/") or (problem.fault is :unknown and path.starts_with("{at}/"))
}

// The parts of the invoice to draw attention to, when it's shown as a change's example.
pub fn Trial.places(self, id: Id, reasons: Reasons) -> List<Place> {
  involved = match reasons.trouble {
    some(:conflict(it)) => it.contributions.map(contribution => {
      contribution.sent.first_where(own => it.flag is none or own.field == it.flag)?.place
        else contribution.owner
    })
    some(:merged_amount(it) | :copied_amount(it)) => it.sent
    some(:oversized_sum(field, _, _)) => @places_of(field)
    some(:no_place(value)) => [value.place]
    some(:unmet(_, _, sources)) => sources.map(it => it.place)
    none => @places_of(id)
  }

  if involved.is_empty() { [reasons.rejection.place] } else { involved }
}

fn Trial.places_of(self, field: Id) -> List<Place> {
  @sent.filter(it => it.field == field).map(it => it.place)
}
