// Holds each change of a generated draft to its own verdict, whatever the changes beside it do.
// Nothing here uses the search or its way of laying blame: a change is tried by making it alone.
import ./changes { Change }
import ./conversion
import ./decisions { Decision }
import ./documents { Element }
import ./examples { Way }
import ./layouts { Field, Id, Layout }
import ./occurrences
import ./plans { Plan }
import ./random_decisions { decided_draft }
import ./random_invoices
import ./random_layouts
import ./review { Verdict }
import ./validation

// Gives `base` with just one change taken from `other`, if that still makes a layout.
pub fn with_change(base: Layout, other: Layout, id: Id) -> Layout? {
  dropped = part_of(base, other, id).map(it => it.id)
  var fields = base.fields.filter(it => not dropped.has(it.id)) + part_of(other, base, id)

  // When a group stops being either-or, making its options optional is a part of that change.
  for edit field in fields {
    if field.parent == id and base.get(id)?.shape == :either and other.get(field.id) is some(now) {
      field.is_required = field.is_required and now.is_required
    }
  }

  Layout.from_fields(fields) catch _ { none }
}

// The field, and if only this layout has it, whatever comes and goes with it.
fn part_of(layout: Layout, other: Layout, id: Id) -> List<Field> {
  field = layout.get(id) else return []
  if other.has(id) { return [field] }
  inside = layout.children(id).filter(it => not other.has(it.id))
  [field] + inside.flat_map(it => part_of(layout, other, it.id))
}

// Enough of a trouble to know it again under another layout, where names may differ.
data Symptom { way: Way, lineage: List<Id>, repeats: List<Int> = [] }

fn symptoms(
  old_layout: Layout,
  new_layout: Layout,
  made: [Decision],
  invoice: Element,
) -> List<Symptom> {
  plan = Plan.of(old_layout, new_layout, made)
  :stopped(troubles) =
    conversion.convert(old_layout, new_layout, invoice, plan).outcome else return []
  troubles.filter(it => it is not :oversized_sum(_, _, _)).map(trouble => match trouble {
    :conflict(it) => Symptom { way: :differing, lineage: lineage(new_layout, it.field) }
    :merged_amount(it) | :copied_amount(it) => Symptom {
      way: Way.of(trouble),
      lineage: lineage(new_layout, it.field),
    }
    :oversized_sum(_, _, _) => panic("it doesn't worsen a verdict, so it's left out")
    :no_place(it) => Symptom { way: :no_place, lineage: lineage(old_layout, it.field) }
    :unmet(it, _, _) => Symptom {
      way: Way.of(trouble),
      lineage: lineage(new_layout, it.field),
      repeats: it.place.map(step => step.number),
    }
  })
}

fn lineage(layout: Layout, id: Id?) -> List<Id> {
  layout.lineage(id else return []).map(it => it.id)
}

// The layouts that one change gives when it's made alone, and when all but it are.
data Experiment {
  old_layout: Layout,
  new_layout: Layout,
  alone: Layout,
  without: Layout?,
  made: List<Decision>,
}

// Whether the change alone stops this conversion, with a trouble that the whole draft has too.
fn Experiment.stops(self, invoice: Element) -> Bool {
  in_draft = symptoms(@old_layout, @new_layout, @made, invoice)
  symptoms(@old_layout, @alone, @made, invoice).any(it => in_draft.has(it))
}

// Whether the change alone has this invoice rejected, for a reason that the whole draft has too.
// The other changes may hide that reason, so the invoice is also tried once it's converted for
// them.
fn Experiment.rejects(self, invoice: Element) -> Bool {
  own = validation.problems(@alone, invoice)
  if own.any(it => validation.problems(@new_layout, invoice).has(it)) { return true }
  without = @without else return false
  :converted(ready, _) = conversion.convert(@old_layout, without, invoice).outcome else return false
  if is_misread(without, @new_layout, ready) { return false }
  validation.problems(@new_layout, ready).any(problem => {
    own.any(it => it.fault == problem.fault and it.field == problem.field)
  })
}

// Where a name has gone to another field, two problems may look alike only by chance.
fn is_misread(from: Layout, to: Layout, invoice: Element) -> Bool {
  (meant, taken) = (occurrences.list(from, invoice), occurrences.list(to, invoice))
  any at in 0..meant.size {
    taken[at].field is not none and taken[at].field != meant[at].field
  }
}

// A field can always be sent, so customers notice when an edit of its own takes it from its path.
fn displaces(old_layout: Layout, new_layout: Layout, id: Id) -> Bool {
  was = old_layout.get(id) else return false
  now = new_layout.get(id) else return true
  (was.name, was.parent) != (now.name, now.parent) and old_layout.path(id) != new_layout.path(id)
}

fn only_allows_more(change: Change, old_layout: Layout, new_layout: Layout) -> Bool {
  if change.edits != [:added] {
    return change.edits.all(it => it is :now_optional | :now_repeats)
  }

  field = new_layout.field(change.id())
  not field.is_required
    and not new_layout.is_option(field)
    and new_layout.branch(field.id).all(it => not old_layout.has(it.id))
}

// Returns each change whose verdict is wrong, with what shows it.
fn wrong_verdicts(seed: Int) -> List<Text> {
  (old_layout, new_layout) = random_layouts.revision(seed, 2 + seed % 5)
  wrong_verdicts_between(old_layout, new_layout, seed)
}

fn wrong_verdicts_between(
  old_layout: Layout,
  new_layout: Layout,
  seed: Int,
  made: [Decision] = [],
) -> List<Text> {
  invoices = List.filled_by(12, turn => random_invoices.invoice(old_layout, seed * 12 + turn))
  read_rightly = invoices.filter(it => not is_misread(old_layout, new_layout, it))
  var wrong = List<Text>()
  for finding in review.findings(old_layout, new_layout, made) {
    (id, verdict) = (finding.change.id(), finding.verdict())
    called = "field {id} is called {verdict.name}, but"
    if verdict is not :safe and only_allows_more(finding.change, old_layout, new_layout) {
      wrong.push("{called} only allows more")
    }

    if verdict is :safe and displaces(old_layout, new_layout, id) {
      wrong.push("{called} has left its path")
    }

    if verdict is :stuck | :misread { continue }
    alone = with_change(old_layout, new_layout, id) else continue

    // Once a group around the field has moved too, the change alone is another change.
    if lineage(alone, id) != lineage(new_layout, id) { continue }
    without = with_change(new_layout, old_layout, id)
    experiment = Experiment { old_layout, new_layout, alone, without, made }
    if invoices.any(it => experiment.stops(it)) { wrong.push("{called} stops a conversion") }
    if verdict is :safe and read_rightly.any(it => experiment.rejects(it)) {
      wrong.push("{called} has an invoice rejected")
    }
  }

  wrong
}

test "each change has the verdict that it earns by itself" (seed: u32) {
  set_time_limit(120s)
  expect wrong_verdicts(seed) == []
}

// A wrong verdict tends to need a rare pair of changes, so these drafts are tried on every run.
test "each change of a thousand fixed drafts has the verdict that it earns" {
  set_time_limit(120s)
  for seed in 0..1000 { expect (seed, wrong_verdicts(seed)) == (seed, []) }
}

test "each change has the verdict that it earns, where every value is an amount" {
  set_time_limit(120s)
  for seed in 1000..1500 {
    (layout, draft) = random_layouts.revision(seed, 2 + seed % 5)
    expect (seed, wrong_verdicts_between(layout, random_layouts.with_switches(draft, true), seed))
      == (seed, [])
  }
}

// What decisions may not do to the verdicts of a draft.
fn wrongly_settled(seed: Int) -> List<Text> {
  draft = decided_draft(seed)
  var wrong = wrong_verdicts_between(draft.old_layout, draft.new_layout, seed, draft.decisions)
  after = Map.of(draft.findings(), it => (it.change.id(), it.verdict()))
  for before in review.findings(draft.old_layout, draft.new_layout) {
    id = before.change.id()
    if after[id] is :safe and before.verdict() is not :safe { wrong.push("{id} is now safe") }
  }

  stops = any turn in 0..12 {
    invoice = random_invoices.invoice(draft.old_layout, seed * 12 + turn)
    not symptoms(draft.old_layout, draft.new_layout, draft.decisions, invoice).is_empty()
  }

  if stops and after.all((_, it) => it is :converts | :safe) {
    wrong.push("an invoice still stops")
  }

  wrong
}

test "each change has the verdict that it earns under decisions, and none is made safe by them" {
  set_time_limit(120s)
  for seed in 0..1500 { expect (seed, wrongly_settled(seed)) == (seed, []) }
}

// Each of these drafts adds up an amount, and once had a wrong verdict.
expect wrongly_settled(each(8839, 12354, 12758, 16740, 62967)) == []

// Two groups with the same fields swap names, so that whatever is sent for either is misread.
test "a change has the verdict that it earns, inside a group whose name has gone to its twin" {
  set_time_limit(120s)
  for seed in 0..300 {
    (layout, draft) = random_layouts.revision(seed, 1)
    old_layout = twins(("a", layout), ("b", layout))
    new_layout = twins(("b", draft), ("a", layout))
    expect (seed, wrong_verdicts_between(old_layout, new_layout, seed)) == (seed, [])
  }
}

// Makes each of two layouts a group of one new layout, under the name that's given with it.
fn twins(first: (Text, Layout), second: (Text, Layout)) -> Layout {
  root = Field { id: layouts.root_id, parent: none, name: "i", shape: :group }
  Layout.from_fields([root] + as_group(first.0, first.1, 1000) + as_group(second.0, second.1, 2000))
}

fn as_group(name: Text, layout: Layout, first_id: Id) -> List<Field> {
  layout.fields.map(field => Field {
    ..field,
    id: first_id + field.id,
    parent: field.parent.map(id => first_id + id) else layouts.root_id,
    name: if field.parent is none { name } else { field.name },
  })
}

// Returns an invoice that fails and can't convert, if the draft has no change that says so.
pub fn unannounced_stop(
  old_layout: Layout,
  new_layout: Layout,
  seed: Int,
  made: [Decision] = [],
) -> Element? {
  if review.findings(old_layout, new_layout, made).any(it => it.verdict() is :stuck) { return none }
  List
    .filled_by(24, turn => random_invoices.invoice(old_layout, seed * 24 + turn))
    .first_where(it => {
      not validation.problems(new_layout, it).is_empty()
        and not symptoms(old_layout, new_layout, made, it).is_empty()
    })
}

type Family = emptying | loosening | swapping

test "if an invoice fails and can't convert, some change says so" {
  set_time_limit(120s)
  family = each(Family.emptying, :loosening, :swapping)

  // A field that loses its place in a gathered group is rare, and the last four seeds have one.
  for seed in List.filled_by(1500, it => it) + [3305, 8412, 9971, 16017] {
    (old_layout, new_layout) = match family {
      :emptying => random_layouts.emptying_revision(seed)
      :loosening => random_layouts.loosening_revision(seed)
      :swapping => random_layouts.swapping_revision(seed)
    }

    expect (seed, unannounced_stop(old_layout, new_layout, seed)) == (seed, none)
  }
}
