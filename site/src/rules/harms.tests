// What a customer would be hurt by, looked for in generated conversions. These read the two
// invoices as trees, and use none of the places, origins or definitions that the conversion is
// built on.
import ./amounts
import ./conversion
import ./documents { Element }
import ./drafts { Draft }
import ./editing
import ./layouts { Field, Id, Layout }
import ./plans { Plan }
import ./random_decisions { decided_draft }
import ./random_invoices
import ./random_layouts

// An invoice, or a part of one, with the field that it is.
data Part { layout: read Layout, id: Id, element: read Element }

// Returns each element of this field, at any depth.
fn Part.all(self, wanted: Id) -> List<Element> {
  if @id == wanted { return [@element] }
  @element.children.flat_map(child => {
    member = @layout.child_named(@id, child.name) else panic("the invoice is valid")
    Part { layout: @layout, id: member.id, element: child }.all(wanted)
  })
}

// Returns the values that each repeat of a group has for these fields, if it has any.
fn Part.records(self, group: Id, fields: [Id]) -> List<Set<(Id, Text)>> {
  @all(group)
    .map(repeat => {
      part = Part { layout: @layout, id: group, element: repeat }
      Set.of(fields.flat_map(id => part.all(id).map(it => (id, it.text))))
    })
    .filter(record => not record.is_empty())
}

fn repeats_around(layout: Layout, id: Id) -> List<Id> {
  layout.lineage(id).filter(it => it.id != id and it.repeats).map(it => it.id)
}

fn is_inside(layout: Layout, id: Id, group: Id) -> Bool {
  layout.lineage(id).any(it => it.id == group)
}

// A price stays with its own item, and an item without an address doesn't get one.
fn mixes_repeats(sent: Part, kept: Part, group: Field, decided: [Id]) -> Bool {
  fields = sent.layout.branch(group.id)
    .filter(it => not it.holds_fields() and is_inside(kept.layout, it.id, group.id))
    .map(it => it.id)
    .filter(id => not decided.has(id))
  (before, after) = (sent.records(group.id, fields), kept.records(group.id, fields))
  if repeats_around(sent.layout, group.id) == repeats_around(kept.layout, group.id) {
    return before != after
  }

  after.any(record => not before.any(own => record.keys().all(value => own.has(value))))
}

// Where the whole invoice has room for one address, it's the one that every item had.
fn speaks_for_others(sent: Part, kept: Part, field: Field) -> Bool {
  if field.holds_fields() or not kept.layout.has(field.id) { return false }
  if kept.layout.lineage(field.id).any(it => it.repeats) { return false }
  values = kept.all(field.id).map(it => it.text)
  repeats_around(sent.layout, field.id).any(group => {
    sent.all(group).any(repeat => {
      own = Part { layout: sent.layout, id: group, element: repeat }.all(field.id)
      Set.of(own.map(it => it.text)).keys() != values
    })
  })
}

// Where it has room for one of a flag, or of a group around the flag, the items all sent that flag
// or none did. If the flag is in that group's lines, they sent it in the same lines.
fn merges_a_flag(sent: Part, kept: Part, flag: Field) -> Bool {
  if not is_a_fact(sent.layout, flag) { return false }
  holders = kept.layout.lineage(flag.id).map(it => it.id).filter(id => {
    is_inside(sent.layout, flag.id, id) and kept.layout.lineage(id).all(it => not it.repeats)
  })

  holders.any(holder => {
    line = repeats_around(kept.layout, flag.id).first_where(it => {
      is_inside(sent.layout, it, holder) and is_inside(sent.layout, flag.id, it)
    })

    sent.disagree(holder, line else holder, flag.id)
      or repeats_around(sent.layout, holder).any(item => sent.disagree(item, item, flag.id))
  })
}

// Whether the repeats of a group differ in which of their lines have a flag.
fn Part.disagree(self, group: Id, line: Id, flag: Id) -> Bool {
  patterns = @all(group).map(repeat => {
    Part { layout: @layout, id: group, element: repeat }.all(line)
      .map(it => Part { layout: @layout, id: line, element: it }.all(flag).is_empty())
  })

  Set.of(patterns).size > 1
}

// A chosen option, or a tag that can hold nothing, is a fact about the sale.
fn is_a_fact(layout: Layout, group: Field) -> Bool {
  group.holds_fields() and (layout.is_option(group) or layout.branch(group.id).size == 1)
}

// Two equal payments are two, and so are their sums if the payments' own tags have gone. Only the
// lines of an address that's merged as a whole may be fewer.
fn loses_a_repeat(sent: Part, kept: Part, field: Field) -> Bool {
  is_all_that_is_left =
    repeats_around(sent.layout, field.id).first() is some(group) and not kept.layout.has(group)
  if field.holds_fields() or not (field.repeats or is_all_that_is_left) { return false }
  holders = kept.layout.lineage(field.id).filter(it => {
    it.id != field.id and is_inside(sent.layout, field.id, it.id)
  })

  may_be_merged = holders.any(group => {
    repeats_around(sent.layout, group.id).any(it => not is_inside(kept.layout, group.id, it))
  })

  not may_be_merged and kept.all(field.id).size < sent.all(field.id).size
}

// Whether one invoice has a field, and the other has no trace of it or of anything in it.
fn Part.has_alone(self, id: Id, other: Part) -> Bool {
  not @all(id).is_empty() and @layout.branch(id).all(it => other.all(it.id).is_empty())
}

// A value or a fact may not vanish from the converted invoice, or turn up there with no source.
fn comes_or_goes(sent: Part, kept: Part, field: Field) -> Bool {
  (not field.holds_fields() or is_a_fact(sent.layout, field))
    and (sent.has_alone(field.id, kept) or kept.has_alone(field.id, sent))
}

// Nor may a fact turn up that only the new layout has, or that has only now become one.
fn makes_up_a_fact(sent: Part, kept: Part, group: Field) -> Bool {
  is_a_fact(kept.layout, group) and kept.has_alone(group.id, sent)
}

// No amount is there more often than it was sent, or less often.
fn changes_the_money(sent: Part, kept: Part, field: Field) -> Bool {
  amounts.is_amount(sent.layout, kept.layout, field.id)
    and sent.all(field.id).map(it => it.text).sorted()
      != kept.all(field.id).map(it => it.text).sorted()
}

fn harms(seed: Int) -> List<Text> {
  (old_layout, new_layout) = random_layouts.revision(seed, 1 + seed % 6)
  harms_between(old_layout, new_layout, seed)
}

// The fields that the plan has a decision for are left to `harms_of_decisions`.
fn harms_between(
  old_layout: Layout,
  new_layout: Layout,
  seed: Int,
  plan: Plan = Plan(),
) -> List<Text> {
  decided = old_layout.fields.map(it => it.id).filter(id => {
    plan.lets_go(id)
      or plan.adds_up(id)
      or plan.fill_for(id) is not none
      or not plan.table(id).is_empty()
  })

  var found = List<Text>()
  for turn in 0..8 {
    invoice = random_invoices.invoice(old_layout, seed * 8 + turn)
    :converted(converted, _) =
      conversion.convert(old_layout, new_layout, invoice, plan).outcome else continue
    sent = Part { layout: old_layout, id: layouts.root_id, element: invoice }
    kept = Part { layout: new_layout, id: layouts.root_id, element: converted }
    for field in old_layout.fields {
      if decided.has(field.id) { continue }
      if field.repeats and mixes_repeats(sent, kept, field, decided) {
        found.push("{field.id} is mixed up")
      }

      if speaks_for_others(sent, kept, field) { found.push("{field.id} speaks for others") }
      if merges_a_flag(sent, kept, field) { found.push("{field.id} is merged") }
      if loses_a_repeat(sent, kept, field) { found.push("{field.id} has lost a repeat") }
      if comes_or_goes(sent, kept, field) { found.push("{field.id} has come or gone") }
      if changes_the_money(sent, kept, field) { found.push("{field.id} no longer adds up") }
    }

    for field in new_layout.fields {
      if makes_up_a_fact(sent, kept, field) { found.push("{field.id} is made up") }
    }
  }

  found
}

test "no conversion mixes up repeats, or loses or makes up a value, a fact or money" (seed: u32) {
  expect harms(seed) == []
}

test "no conversion does harm in a thousand fixed drafts" {
  set_time_limit(120s)
  for seed in 0..1000 { expect (seed, harms(seed)) == (seed, []) }
}

// A random draft seldom lifts a field out of several repeating groups at once.
test "lifting any one value to the top of a layout does no harm" {
  set_time_limit(120s)
  for seed in 0..300 {
    (layout, _) = random_layouts.revision(seed, 0)
    for field in layout.fields.filter(it => not it.holds_fields()) {
      lifted = Field { ..field, name: "lifted", is_required: false, repeats: false }
      draft = editing.move(layout, lifted, layouts.root_id, none)
      expect (seed, harms_between(layout, draft, seed)) == (seed, [])
    }
  }
}

// With no values to differ in, repeats are told apart by their flags alone.
test "lifting any one group does no harm, when a field has moved into every flag" {
  set_time_limit(120s)
  for seed in 0..300 {
    groups = random_layouts.revision(seed, 0).0.fields.filter(it => it.holds_fields())
    bare = Layout.from_fields(groups)
    notes = groups.filter(it => is_a_fact(bare, it)).map(it => Field {
      id: 1000 + it.id,
      parent: it.id,
      name: "note{it.id}",
      shape: :value(:date),
    })

    layout = Layout.from_fields(groups + notes.map(it => Field { ..it, parent: layouts.root_id }))
    filled = Layout.from_fields(groups.map(it => Field { ..it, shape: :group }) + notes)
    for group in filled.fields.filter(it => it.holds_fields() and it.parent is not none) {
      lifted = Field { ..group, name: "lifted", repeats: false }
      draft = editing.move(filled, lifted, layouts.root_id, none)
      expect (seed, harms_between(layout, draft, seed)) == (seed, [])
    }
  }
}

test "putting a new group in the place of any one does no harm" {
  set_time_limit(120s)
  for seed in 0..100 {
    (layout, _) = random_layouts.revision(seed, 0)
    for group in layout.fields.filter(it => it.holds_fields() and it.parent is not none) {
      draft = random_layouts.with_group_replaced(layout, group.id)
      expect (seed, harms_between(layout, draft, seed)) == (seed, [])
    }
  }
}

// Generated numbers are small, and have at most two decimals.
fn Part.cents(self, id: Id) -> Int {
  @all(id).sum(
    it => ((it.text.to_float() else panic("it's a number")) * 100.0).round().to_int()
      else panic("it's small")
  )
}

// An amount's total is the same, in the whole invoice and in each repeat that it has stayed in.
fn changes_a_total(sent: Part, kept: Part, id: Id) -> Bool {
  if sent.cents(id) != kept.cents(id) { return true }
  repeats_around(sent.layout, id).any(group => {
    is_inside(kept.layout, id, group)
      and repeats_around(sent.layout, group) == repeats_around(kept.layout, group)
      and cents_in_each(sent, group, id) != cents_in_each(kept, group, id)
  })
}

fn cents_in_each(part: Part, group: Id, id: Id) -> List<Int> {
  part.all(group)
    .map(it => Part { layout: part.layout, id: group, element: it }.cents(id))
    .filter(it => it > 0)
}

// Whether a field has lost or gained a value in a way that no decision gives. This reads the
// decisions themselves, and not the plan that's made from them.
fn goes_beyond(deciding: Draft, sent: Part, kept: Part, id: Id) -> Bool {
  (before, after) = (sent.all(id).map(it => it.text), kept.all(id).map(it => it.text))
  if not kept.layout.has(id) {
    return not before.is_empty()
      and not deciding.decisions.any(
        it => it.instruction is :let_go
          and is_inside(sent.layout, id, it.field)
          and not kept.layout.has(it.field)
      )
  }

  is_amount = amounts.is_amount(sent.layout, kept.layout, id)
  (was, now) = (sent.layout.get(id)?.shape, kept.layout.field(id).shape)
  var expected = copy before, fill: Text? = none
  for decision in deciding.decisions.filter(it => it.field == id) {
    match decision.instruction {
      :fill(value) if not is_amount or value.to_float() == 0.0 => fill = value
      :translate(pairs) if not is_amount and was != now =>
        expected = before.map(value => pairs.first_where(it => it.from == value)?.to else value)
      :add_up
        if is_amount and was is some(:value(:number(_, _))) and now is :value(:number(_, _)) =>
          return changes_a_total(sent, kept, id)
      else => {}
    }
  }

  if is_amount
      and expected.filter(it => it != fill).sorted() != after.filter(it => it != fill).sorted() {
    return true
  }

  expected.any(it => not after.has(it)) or after.any(it => not expected.has(it) and it != fill)
}

fn harms_of_decisions(seed: Int) -> List<Text> {
  deciding = decided_draft(seed)
  (old_layout, new_layout, plan) = (deciding.old_layout, deciding.new_layout, deciding.plan())
  var found = harms_between(old_layout, new_layout, seed, plan)
  for turn in 0..8 {
    invoice = random_invoices.invoice(old_layout, seed * 8 + turn)
    :converted(converted, _) = conversion.convert(
      old_layout, new_layout, invoice, plan,
    ).outcome else {
      if conversion.convert(old_layout, new_layout, invoice).outcome is :converted(_, _) {
        found.push("a decision has stopped an invoice")
      }

      continue
    }

    sent = Part { layout: old_layout, id: layouts.root_id, element: invoice }
    kept = Part { layout: new_layout, id: layouts.root_id, element: converted }
    for field in (old_layout.fields + new_layout.fields).filter(it => not it.holds_fields()) {
      if goes_beyond(deciding, sent, kept, field.id) { found.push("{field.id} isn't as decided") }
    }
  }

  found
}

test "decisions do no harm, and nothing but what they say" {
  set_time_limit(120s)
  for seed in 0..2000 { expect (seed, harms_of_decisions(seed)) == (seed, []) }
}

test "a draft that renames and loosens every field converts every invoice" (seed: u32) {
  (layout, _) = random_layouts.revision(seed, 0)
  draft = Layout.from_fields(layout.fields.map(field => {
    is_root = field.parent is none
    Field { ..field, name: "{field.name}2", is_required: is_root, repeats: not is_root }
  }))

  invoice = random_invoices.invoice(layout, seed)
  expect conversion.convert(layout, draft, invoice).outcome is :converted(converted, _)
    and converted.size() == invoice.size()
}
