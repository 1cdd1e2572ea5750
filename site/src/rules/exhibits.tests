import ./changes
import ./conversion
import ./documents { Element }
import ./drafts { Draft, draft }
import ./random_decisions { decided_draft }
import ./random_invoices
import ./random_layouts
import ./sketches { document, fill, id_of }
import ./validation { Problem }
import ./verdicts { with_change }
import ./wording
import ./xml_writing

fn tried(drafted: Draft, change: Str, invoice: Str) -> Exhibit {
  of(drafted.revision(), id_of(change), xml_writing.write(document(invoice)))
}

// The lines for the new version and for converting.
fn told(drafted: Draft, change: Str, invoice: Str) -> List<Text> {
  :used(example) = tried(drafted, change, invoice) else return []
  [
    wording.problem(example.reasons.rejection, drafted.new_layout),
    wording.converting(example, drafted.new_layout),
  ]
}

fn three_changes() -> Draft {
  draft(`i { fax? item+ { ncm? } note? }`, `i { item+ { ncm } remark=note? }`)
}

test "one invoice with several problems tells each change of its own" {
  invoice = `i { fax:9 item { ncm:1 } item note:x }`
  expect told(three_changes(), "fax", invoice)
    == ["`i/fax` isn't in the layout.", "Stops. “9”, at `i/fax`, has no place to go."]
  expect told(three_changes(), "ncm", invoice) == [
    "`i/item[2]` has no `ncm`, which is required.",
    "Stops. Once converted, `i/item[2]` has no `ncm`, which is required.",
  ]
  expect told(three_changes(), "note", invoice) == [
    "`i/note` isn't in the layout.",
    "Works for this change, though another one stops this invoice.",
  ]
}

test "a problem that a decision settles is still the one that's told" {
  filled = Draft { ..three_changes(), decisions: [fill("ncm", "0")] }
  expect told(filled, "ncm", `i { note:x item }`)
    == ["`i/item` has no `ncm`, which is required.", "Works as decided: 1 value filled in."]
}

test "a field that leaves a renamed group isn't given that group's problem" {
  both = draft(`i { to { zip } }`, `i { ship=to { } zip }`)
  expect told(both, "zip", `i { to { zip:1 } }`)[0] == "`i` has no `zip`, which is required."
  expect told(both, "to", `i { to { zip:1 } }`)[0] == "`i/to` isn't in the layout."
}

test "a sum that's too large is told of the change that adds it up, and of no other" {
  adding = draft(`i { a? item+ { fee } }`, `i { b=a? fee item+ { } }`, [sketches.add_up("fee")])
  invoice = `i { a:1 item { fee:999.00 } item { fee:1.00 } }`
  expect told(adding, "fee", invoice)[1].starts_with("Stops. `i/fee` adds up to 1000.00")
  expect told(adding, "a", invoice)[1]
    == "Works for this change, though another one stops this invoice."
}

// The line for converting. If the two items trade places, only their numbers do in that line.
fn converting_both(drafted: Draft, change: Str, one: Str, other: Str) -> Text {
  (first, second) = ("item \{ {one} }", "item \{ {other} }")
  line = told(drafted, change, "i \{ {first} {second} }").last() else "Not used"
  traded = told(drafted, change, "i \{ {second} {first} }").last() else "Not used"
  expect traded == line.replace("item[2]", "item[1]")
  line
}

test "where lifted values conflict, a problem in any item counts" {
  zip_required = draft(`i { item+ { to { city zip? } } }`, `i { item+ { } to { city zip } }`)
  (whole, lacking) = (`to { city:A zip:1 }`, `to { city:B }`)
  expect converting_both(zip_required, "zip", whole, lacking)
    == "Stops. Once converted, `i/to` has no `zip`, which is required."
  expect converting_both(zip_required, "zip", whole, `to { city:B zip:2 }`) == "Not used"
  expect converting_both(
    Draft { ..zip_required, decisions: [fill("zip", "0")] },
    "zip",
    whole,
    lacking,
  ) == "Works for this change, though another one stops this invoice."
}

test "in a conflict, it counts if only one item would copy an amount, or would need a group" {
  copying = draft(`i { item+ { to { fee line+ { } } } }`, `i { item+ { } to { line+ { fee } } }`)
  expect converting_both(copying, "fee", `to { fee:5 line }`, `to { fee:5 line line }`)
    .starts_with("Stops. `i/to/line/fee` is an amount")
  making = draft(`i { item+ { to { a more? { b? } } } }`, `i { item+ { } to { a more { b? } } }`)
  expect converting_both(making, "more", `to { a:1 more }`, `to { a:2 }`)
    == "Works for this change, though another one stops this invoice."
}

test "an amount that's copied at two levels is told of both, whichever repeat is the fuller" {
  before = `i { fee item+ { tag? { } lot+ { } } }`
  twice_over = draft(before, `i { item+ { lot+ { tag? { fee } } } }`)
  items = each(`item { lot } item { lot lot }`, `item { lot lot } item { lot }`)
  expect told(twice_over, "tag", "i \{ fee:5 {items} }").last()
    == "Stops. `i/item/lot/tag/fee` is an amount, so the one sent at `i/fee` can't be copied to each `lot`."
}

test "a problem in a conflict that's inside another is told at its own place" {
  before = `i { item+ { box { line+ { lot+ { to { city zip? } } } } } }`
  nested = draft(before, `i { item+ { } box { line+ { lot+ { } to { city zip } } } }`)
  whole = `lot { to { city:A zip:1 } }`
  lacking = "box \{ line \{ {whole} } line \{ {whole} lot \{ to \{ city:B } } } }"
  expect converting_both(nested, "zip", "box \{ line \{ {whole} } }", lacking)
    == "Stops. Once converted, `i/box/line[2]/to` has no `zip`, which is required."
}

test "an invoice isn't used unless it passes, then fails, and this change has a part in that" {
  expect of(three_changes().revision(), id_of("note"), each("", "<i")) == :unused(:unreadable)
  expect tried(three_changes(), "note", `i { note:x }`) == :unused(:fails_already)
  expect tried(three_changes(), "note", `i { item { ncm:1 } }`) == :unused(:still_passes)
  expect tried(three_changes(), "note", `i { item }`) == :unused(:unrelated)
  expect tried(three_changes(), "fax", `i { item note:x }`) == :unused(:unrelated)
}

// Finds a change's own problems without the search, by making it alone and by leaving it out.
fn own_problems(drafted: Draft, id: Id, invoice: Element) -> List<Problem> {
  alone = with_change(drafted.old_layout, drafted.new_layout, id) else return []
  without = with_change(drafted.new_layout, drafted.old_layout, id) else return []
  validation.problems(drafted.new_layout, invoice).filter(it => {
    validation.problems(alone, invoice).has(it)
      and not validation.problems(without, invoice).has(it)
  })
}

fn check_invoice(drafted: Draft, id: Id, invoice: Element) {
  own = own_problems(drafted, id, invoice)
  :used(example) = of(drafted.revision(), id, xml_writing.write(invoice)) else {
    expect own == []
    return
  }

  rejection = example.reasons.rejection
  expect try_read(example.listing.text) == invoice
  expect validation.problems(drafted.new_layout, invoice).has(rejection)
  if not own.is_empty()
      and with_change(drafted.new_layout, drafted.old_layout, id) is some(without) {
    expect not validation.problems(without, invoice).has(rejection)
  }

  result = conversion.convert(drafted.old_layout, drafted.new_layout, invoice, drafted.plan())
  converted = if result.outcome is :converted(it, _) { some(it) } else { none }
  expect try_read(example.converted?.listing.text else "") == converted
  if example.reasons.trouble is some(it) { expect result.troubles().has(it) }
}

test "an invoice that a change rejects is its example, with its own problem and its conversion" {
  set_time_limit(120s)
  seed = each(0..600)
  decided = decided_draft(seed)
  drafted = if seed % 2 == 0 { decided } else { Draft { ..decided, decisions: [] } }
  for finding in drafted.findings().filter(it => not it.examples.is_empty()) {
    id = finding.change.id()
    for example in finding.examples {
      expect of(drafted.revision(), id, example.listing.text) is :used(_)
    }

    for turn in 0..4 {
      check_invoice(drafted, id, random_invoices.invoice(drafted.old_layout, seed * 4 + turn))
    }
  }
}

// The last of each field's repeats comes first. Groups that had the same lines still do.
fn rotated(element: Element) -> Element {
  children = Set.of(element.children.map(it => it.name)).keys().flat_map(name => {
    repeats = element.children.filter(it => it.name == name).map(it => rotated(it))
    repeats[repeats.size - 1..] + repeats[..repeats.size - 1]
  })

  Element { name: element.name, text: element.text, children }
}

fn reversed(element: Element) -> Element {
  children = element.children.reversed().map(it => reversed(it))
  Element { name: element.name, text: element.text, children }
}

// Whether the change stops the invoice. It's none if the invoice isn't used.
fn is_stopped_by(drafted: Draft, id: Id, invoice: Element) -> Bool? {
  :used(example) = of(drafted.revision(), id, xml_writing.write(invoice)) else return none
  example.reasons.trouble is not none
}

// Returns the changes that tell another story of an invoice once its items are in another order.
pub fn swayed_by_order(drafted: Draft, seed: Int) -> List<Id> {
  invoices = List.filled_by(3, turn => random_invoices.invoice(drafted.old_layout, seed * 3 + turn))
  changes.between(drafted.old_layout, drafted.new_layout).map(it => it.id()).filter(id => {
    invoices.any(invoice => {
      as_sent = is_stopped_by(drafted, id, invoice)
      as_sent != is_stopped_by(drafted, id, reversed(invoice))
        or as_sent != is_stopped_by(drafted, id, rotated(invoice))
    })
  })
}

test "whether an invoice is used, and its change stops it, don't depend on the order of its items" {
  set_time_limit(120s)
  for seed in 0..400 {
    (old_layout, new_layout) = random_layouts.lifting_revision(seed)
    expect (seed, swayed_by_order(Draft { old_layout, new_layout }, seed)) == (seed, [])
    expect (seed, swayed_by_order(decided_draft(seed), seed)) == (seed, [])
  }
}
