// All of an analyst's work: the published versions of a layout, the draft of the next, and some
// invoices to try them on.
import json { Json }
import ./conversion { is_conversion }
import ./decisions { Decision }
import ./documents { Element }
import ./editing
import ./layouts { Field, Id, Layout, root_id }
import ./plans { Plan }
import ./validation { is_valid }
import ./xml_reading { try_read }
import ./xml_writing

// An invoice is kept as it was typed, even if that isn't XML yet. `left_at` is the number of the
// version that it has stayed with, or none if it's for today's.
pub data Invoice { key id: Int, title: Text, xml: Text, left_at: Int? = none }

pub fn Invoice.label(self) -> Text {
  if @title.is_blank() { "Untitled" } else { @title }
}

// `versions` has the oldest first. `decisions` has those of each revision, by its number.
// `choices` has the id of the invoice that's chosen as the example of each change of the draft.
// `kept_examples` has the texts that were chosen for each published revision, by its number.
pub data Project {
  title: Text,
  versions: List<Layout>,
  draft: Layout,
  invoices: List<Invoice>,
  decisions: Map<Int, Decisions> = Map(),
  choices: Map<Id, Int> = Map(),
  kept_examples: Map<Int, Map<Id, Text>> = Map(),
}
  where invoices.all(invoice => if invoice.left_at is some(number) {
    1 <= number < versions.size
  } else {
    true
  }) and decisions.all((number, _) => 2 <= number <= versions.size + 1)

pub type Decisions = List<Decision> where Set.of(it.map(made => made.topic())).size == it.size

pub Project is Json

pub fn blank() -> Project {
  root = Field { id: root_id, parent: none, name: "invoice", shape: :group }
  draft = Layout.from_fields([root]) catch _ { panic("a root alone is a layout") }
  Project { title: "Untitled layout", versions: [], draft, invoices: [] }
}

// Reads a saved file. It may have been edited by hand, so its invoices are numbered afresh.
pub fn read(text: Str) -> Project? {
  var project = try json.try_decode<Project>(text)
  var choices = Map<Id, Int>()
  for change, id in project.choices {
    if project.invoices.find_where(it => it.id == id) is some(at) { choices[change] = at + 1 }
  }

  project.choices = choices
  for at, edit invoice in project.invoices { invoice.id = at + 1 }
  project
}

// The layout that customers use now.
pub fn Project.published(self) -> read Layout? { @versions.last() }

pub fn Project.draft_number(self) -> Int { @versions.size + 1 }

// What leads from one version to the next. `number` is the newer one's.
pub data Revision {
  number: Int,
  old_layout: Layout,
  new_layout: Layout,
  decisions: List<Decision> = [],
}

pub fn Revision.plan(self) -> Plan { Plan.of(@old_layout, @new_layout, @decisions) }

// The decisions of the revision that leads to a version.
pub fn Project.decisions_for(self, number: Int) -> [Decision] {
  made = @decisions.get(number) else return []
  made
}

pub fn Project.draft_decisions(self) -> [Decision] { @decisions_for(@draft_number()) }

// The revision that led to a version, or that would lead to the draft. The first version has none.
pub fn Project.revision(self, number: Int) -> Revision? {
  if 2 <= number <= @draft_number() { @revision_to(number) } else { none }
}

// Until a version is published, invoices are made up for the draft, so that's on both sides.
fn Project.revision_to(self, number: Int) -> Revision {
  // The claims about publishing and carrying forward rely on this.
  claim result.number == number and result.decisions == @decisions_for(number)
  claim if 2 <= number <= @draft_number() { result.old_layout == @versions[number - 2] }
  claim if 1 <= number <= @versions.size { result.new_layout == @versions[number - 1] }
  claim if number == @draft_number() { result.new_layout == @draft }

  Revision {
    number,
    old_layout: @versions.get(number - 2) else @draft,
    new_layout: @versions.get(number - 1) else @draft,
    decisions: @decisions_for(number),
  }
}

// An identity for a new field.
pub fn Project.fresh_id(self) -> Id {
  // A new field is never taken for one that customers have sent, even one that has been removed.
  claim every layout in @versions {
    every field in layout.fields { field.id != result }
  }

  claim every field in @draft.fields { field.id != result }

  highest = highest_id(@draft)
  max(highest, @versions.map(highest_id).max() else root_id) + 1
}

fn highest_id(layout: Layout) -> Id {
  claim every field in layout.fields { field.id <= result }

  layout.fields.map(field => field.id).max() else root_id
}

// The layout that invoices are made up for. Until a version is published, that's the draft.
pub fn Project.todays_layout(self) -> read Layout {
  if @versions.last() is some(published) { return published }
  @draft
}

// The number of the version that an invoice is for.
pub fn Project.number_of(self, invoice: Invoice) -> Int { invoice.left_at else @versions.size }

// The layout whose names an invoice is read by.
pub fn Project.layout_of(self, invoice: Invoice) -> read Layout {
  if invoice.left_at is some(number) { return @versions[number - 1] }
  @todays_layout()
}

// The revision that an invoice has to be converted by next.
pub fn Project.next_revision(self, invoice: Invoice) -> Revision {
  @revision_to(@number_of(invoice) + 1)
}

// Example values are no part of what customers send, so the published version gets them too.
pub fn Project.set_examples(edit self, id: Id, values: List<Text>) {
  claim differ_only_in_examples(old @draft, @draft) and @versions.size == old @versions.size
  claim every at, was in old @versions { differ_only_in_examples(was, @versions[at]) }

  @draft = with_examples(@draft, id, values)
  if edit @versions.last() is some(published) { published = with_examples(published, id, values) }
}

pub spec fn differ_only_in_examples(first: Layout, second: Layout) -> Bool {
  first.fields.size == second.fields.size and every at, field in first.fields {
    second.fields[at] == Field { ..field, examples: second.fields[at].examples }
  }
}

fn with_examples(take layout: Layout, id: Id, values: List<Text>) -> Layout {
  claim differ_only_in_examples(old layout, result)

  if not layout.has(id) { return layout }
  editing.update(layout, Field { ..layout.field(id), examples: values }) catch _ {
    panic("examples can't spoil a layout")
  }
}

// Returns the new invoice's id.
pub fn Project.add_invoice(edit self, title: Str, xml: Str) -> Int {
  id = (@invoices.map(invoice => invoice.id).max() else 0) + 1
  @invoices.push(Invoice { id, title, xml })
  id
}

// A later invoice may get the same id, so the choices of this one go with it.
pub fn Project.remove_invoice(edit self, id: Int) {
  claim every change: Id {
    @chosen_for(change)
      == if (old @choices).get(change) == id { none } else { (old self).chosen_for(change) }
  }

  claim every _, chosen in @choices { chosen != id }
  claim identical(self, Project { ..old self, invoices: @invoices, choices: @choices })

  @invoices.retain(invoice => invoice.id != id)
  @choices.retain((_, chosen) => chosen != id)
}

// Chooses an invoice as the example of one of the draft's changes, or none for the page's own.
pub fn Project.choose(edit self, change: Id, invoice: Int?) {
  // Verdicts, mappings and conversions go by the layouts and the decisions, which stay as they are.
  claim identical(self, Project { ..old self, choices: @choices })
  claim @choices.get(change) == invoice
  claim every number: Int {
    every other: Id {
      if number != @draft_number() or other != change {
        @example_for(number, other) == (old self).example_for(number, other)
      }
    }
  }

  if invoice is some(id) { @choices[change] = id } else { _ = @choices.swap_remove(change) }
}

// The invoice that's chosen for one of the draft's changes.
pub fn Project.chosen_for(self, change: Id) -> read Invoice? {
  // One that was left behind isn't read by today's names.
  claim if result is some(invoice) {
    @invoices.has(invoice) and @choices.get(change) == invoice.id and invoice.left_at is none
  } else {
    every it in @invoices { @choices.get(change) != it.id or it.left_at is not none }
  }

  id = try @choices.get(change)
  @invoices.first_where(it => it.id == id and it.left_at is none)
}

// The text that's chosen for a change, in the revision that leads to a version.
pub fn Project.example_for(self, number: Int, change: Id) -> Text? {
  claim if number == @draft_number() { result == @chosen_for(change)?.xml }

  if number == @draft_number() { return @chosen_for(change)?.xml }
  (try @kept_examples.get(number)).get(change)
}

fn Project.chosen_texts(self) -> Map<Id, Text> {
  claim every change: Id { result.get(change) == @chosen_for(change)?.xml }

  var texts = Map<Id, Text>()
  for change, _ in @choices {
    if @chosen_for(change) is some(invoice) { texts[change] = invoice.xml }
  }

  texts
}

// Makes the draft the current version. An invoice that passes today is rewritten for it, or else
// left behind. The others stay as they are.
pub fn Project.publish(edit self) {
  // The new version has the draft's very fields, so each keeps its identity in later notices.
  claim identical(self, Project {
    ..old self,
    versions: old @versions + [old @draft],
    invoices: @invoices,
    choices: @choices,
    kept_examples: @kept_examples,
  })

  // Each notice has the examples that it had, though the invoices are rewritten.
  claim every number in 2..=@versions.size {
    every change: Id {
      @example_for(number, change) == (old self).example_for(number, change)
    }
  }

  claim @choices.is_empty()
  claim @draft_decisions().is_empty()
  claim @invoices.size == old @invoices.size
  claim every at, was in old @invoices {
    if was.left_at is none and not (old @versions).is_empty() {
      is_carried_over((old self).revision_to(old @draft_number()), was, @invoices[at])
    } else {
      @invoices[at] == was
    }
  }

  // An invoice that was valid isn't read by other names until it has been converted to them.
  claim every at, was in old @invoices {
    (before, now) = ((old self).layout_of(was), @invoices[at])
    if passes(before, was.xml) {
      (@layout_of(now) == before and now.xml == was.xml)
        or reads_as_conversion(
          Revision {
            ..(old self).revision_to(old @draft_number()),
            old_layout: before,
            new_layout: @layout_of(now),
          },
          was.xml,
          now.xml,
        )
    }
  }

  if @revision(@draft_number()) is some(revision) {
    @kept_examples[revision.number] = @chosen_texts()
    @invoices = @invoices.map(it => carried_over(revision, it))
  }

  @versions.push(@draft)
  @choices.clear()
}

fn passes(layout: Layout, xml: Str) -> Bool {
  claim result == (try_read(xml) is some(document) and is_valid(layout, document))

  try_read(xml) is some(document) and validation.problems(layout, document).is_empty()
}

spec fn Revision.converts(self, document: Element, converted: Element) -> Bool {
  plan = Plan.of(@old_layout, @new_layout, @decisions)
  is_conversion(@old_layout, @new_layout, plan, document, converted)
}

pub spec fn reads_as_conversion(revision: Revision, was: Str, now: Str) -> Bool {
  opaque

  try_read(was) is some(document)
    and is_valid(revision.old_layout, document)
    and try_read(now) is some(converted)
    and revision.converts(document, converted)
}

pub spec fn has_no_conversion(revision: Revision, xml: Str) -> Bool {
  opaque

  document = try_read(xml) else return true
  not is_valid(revision.old_layout, document)
    or every other: Element { not revision.converts(document, other) }
}

// An invoice that passed the older version now reads as its conversion. Or else it has none, and is
// left at that version as it was typed.
pub spec fn is_carried_over(revision: Revision, was: Invoice, now: Invoice) -> Bool {
  if not passes(revision.old_layout, was.xml) { return now == was }
  if now.id != was.id or now.title != was.title { return false }
  if now.left_at is none { return reads_as_conversion(revision, was.xml, now.xml) }
  now.left_at == revision.number - 1 and now.xml == was.xml and has_no_conversion(revision, was.xml)
}

fn carried_over(revision: Revision, invoice: Invoice) -> Invoice {
  claim if invoice.left_at is none {
    is_carried_over(revision, invoice, result)
  } else {
    result == invoice
  }

  if invoice.left_at is not none or not passes(revision.old_layout, invoice.xml) { return invoice }
  xml = rewritten(revision, invoice.xml)
    else return Invoice { ..invoice, left_at: revision.number - 1 }
  Invoice { ..invoice, xml }
}

// Converts an invoice that was left behind, a version at a time, until it reaches today's or stops.
pub fn Project.carried_forward(self, invoice: Invoice) -> Invoice {
  require invoice.left_at is none or 1 <= @number_of(invoice) < @versions.size
  claim result.id == invoice.id and result.title == invoice.title
  claim @converts_through(@number_of(invoice), @number_of(result), invoice.xml, result.xml)
  claim if result.left_at is some(number) {
    1 <= number < @versions.size and has_no_conversion(@revision_to(number + 1), result.xml)
  }

  number = invoice.left_at else return invoice
  xml = rewritten(@next_revision(invoice), invoice.xml) else return invoice
  left_at = if number + 1 < @versions.size { some(number + 1) } else { none }
  @carried_forward(Invoice { ..invoice, xml, left_at })
}

// Whether one text becomes the other by a conversion for each revision between two versions.
pub spec fn Project.converts_through(self, from: Int, to: Int, was: Str, now: Str) -> Bool {
  decreases to - from

  if from >= to { return from == to and now == was }
  1 <= from < @versions.size and any next: Text {
    reads_as_conversion(@revision_to(from + 1), was, next)
      and @converts_through(from + 1, to, next, now)
  }
}

// An invoice that's right as it is keeps its text.
fn rewritten(revision: Revision, xml: Str) -> Text? {
  claim if result is some(written) {
    reads_as_conversion(revision, xml, written)
  } else {
    has_no_conversion(revision, xml)
  }

  document = try try_read(xml)
  outcome =
    conversion.convert(revision.old_layout, revision.new_layout, document, revision.plan()).outcome
  :converted(converted, _) = outcome else return none
  if converted == document { return xml }
  written = xml_writing.write(converted)
  if try_read(written) != converted { panic("an invoice reads back as it was written") }
  written
}
