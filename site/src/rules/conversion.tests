import ./documents { is_within, place_text, repeats_apart }
import ./drafts { Draft, unpriced }
import ./examples { Way }
import ./made_up
import ./occurrences { Occurrence }
import ./random_invoices
import ./random_layouts
import ./sketches { sketch, with_format }

// The gist of each trouble, which owes nothing to how it's worded.
fn troubles(drafted: Draft, invoice: Str) -> List<Text> {
  :stopped(all) = drafted.outcome(invoice) else return []
  all.map(trouble => match trouble {
    :conflict(conflict) =>
      conflict.contributions.map(it => it.sent.map(v => v.text).join("")).join(" or ")
    :merged_amount(_) | :copied_amount(_) | :oversized_sum(_, _, _) => "an amount"
    :no_place(value) => "no place for {value.text}"
    :unmet(problem, _, _) => "unmet at {place_text(problem.place)}"
  })
}

const per_item = `i { item+ { sku to? { street } } }`
const lifted = `i { item+ { sku } to? { street } }`

test "an address that all the items share is lifted out of them" {
  same = `i { item { sku:1 to { street:A } } item { sku:2 to { street:A } } }`
  expect unpriced(per_item, lifted)
    .gives(same, `i { item { sku:1 } item { sku:2 } to { street:A } }`)
  expect unpriced(per_item, lifted).outcome(same) is :converted(_, ledger)
    and ledger.origins.last() == [4, 8]
}

test "addresses that differ stop the conversion, and so does an item that has none" {
  two = `i { item { sku:1 to { street:A } } item { sku:2 to { street:B } } }`
  expect troubles(unpriced(per_item, lifted), two) == ["A or B"]
  one = `i { item { sku:1 } item { sku:2 to { street:B } } }`
  expect troubles(unpriced(per_item, lifted), one) == [" or B"]
}

test "each item's address is checked, and a problem that several have is told once" {
  invoice = `i { item { to { street:A zip:1 } } item { to { street:B } } item { to { street:C } } }`
  expect troubles(
    unpriced(`i { item+ { to { street zip? } } }`, `i { item+ { } to { street zip } }`),
    invoice,
  ) == ["A1 or B or C", "unmet at i/to"]
}

test "an item that has none still counts when the addresses were in repeats inside the items" {
  (in_lots, single) = (`i { item+ { sku lot* { to } } }`, `i { item+ { sku lot* { } } to? }`)
  one = `i { item { sku:1 lot { to:A } } item { sku:2 } }`
  expect troubles(unpriced(in_lots, single), one) == ["A or "]
  both = `i { item { sku:1 lot { to:A } lot { to:A } } item { sku:2 lot { to:A } } }`
  expect unpriced(in_lots, single)
    .gives(both, `i { item { sku:1 lot lot } item { sku:2 lot } to:A }`)
}

test "a lifted field that repeats takes every value" {
  two = `i { item { sku:1 to { street:A } } item { sku:2 to { street:B } } }`
  expect unpriced(per_item, `i { item+ { sku } to* { street } }`)
    .gives(two, `i { item { sku:1 } item { sku:2 } to { street:A } to { street:B } }`)
}

test "a field that moves into a repeating group is copied to each repeat" {
  expect unpriced(lifted, per_item).gives(
    `i { item { sku:1 } item { sku:2 } to { street:A } }`,
    `i { item { sku:1 to { street:A } } item { sku:2 to { street:A } } }`,
  )
}

test "a value stays with its own repeat when it's renamed or wrapped" {
  invoice = `i { item { n:1 } item { n:2 } }`
  expect unpriced(`i { item+ { n } }`, `nf { all { line=item+ { box { m=n } } } }`)
    .gives(invoice, `nf { all { line { box { m:1 } } line { box { m:2 } } } }`)
}

test "fields that swap names keep their own values" {
  expect unpriced(`i { a b }`, `i { b=a a=b }`).gives(`i { a:1 b:2 }`, `i { b:1 a:2 }`)
}

test "two equal payments are never taken for one" {
  invoice = `i { pay { sum:5 } pay { sum:5 } }`
  expect troubles(unpriced(`i { pay+ { sum } }`, `i { pay { sum } }`), invoice) == ["unmet at i"]
}

test "two equal payments aren't taken for one when they leave their items and stop repeating" {
  (in_items, single) = (`i { item+ { pay* { sum } } }`, `i { item+ { } pay? { sum } }`)
  both = `i { item { pay { sum:5 } } item { pay { sum:5 } } }`
  expect troubles(unpriced(in_items, single), both) == ["5 or 5"]
  expect unpriced(in_items, single).outcome(both) is :stopped(all) and Way.of(all[0]) == :too_many
  expect troubles(unpriced(in_items, single), `i { item { pay { sum:5 } } item { } }`) == ["5 or "]
  expect unpriced(in_items, single)
    .gives(`i { item { pay { sum:5 } } }`, `i { item { } pay { sum:5 } }`)
}

test "two equal payments aren't taken for one when they move into a group that's lifted" {
  twice = `i { pay { sum:5 box { } } pay { sum:5 box { } } }`
  expect troubles(unpriced(`i { pay+ { sum box { } } }`, `i { box { pay+ { sum } } }`), twice)
    == ["5 or 5"]
  both = `i { item { pay:5 box { } } item { pay:5 box { } } }`
  expect troubles(unpriced(`i { item+ { pay* box { } } }`, `i { item+ { } box { pay* } }`), both)
    == ["5 or 5"]
}

test "two equal payments aren't taken for one when their group is removed or replaced" {
  twice = `i { pay { sum:5 } pay { sum:5 } }`
  for draft in [`i { sum }`, `i { part+ { sum } }`, `i { pay=other+ { sum } }`] {
    expect troubles(unpriced(`i { pay+ { sum } }`, draft), twice) == ["5 or 5"]
  }

  expect unpriced(`i { pay+ { sum } }`, `i { sum+ }`).gives(twice, `i { sum:5 sum:5 }`)
  expect unpriced(`i { pay+ { sum } }`, `i { sum }`).gives(`i { pay { sum:5 } }`, `i { sum:5 }`)
}

test "a lifted address may still have lines that repeat, and take in what all the items share" {
  invoice = `i { tag:x tag:y item { to { line:A line:A } } item { to { line:A line:A } } }`
  expect unpriced(`i { tag* item+ { to { line+ } } }`, `i { item+ { } to { line+ tag* } }`)
    .gives(invoice, `i { item { } item { } to { line:A line:A tag:x tag:y } }`)
}

test "a removed field's value is reported, even if a new field has its name" {
  expect troubles(unpriced(`i { fax? }`, `i { }`), `i { fax:9 }`) == ["no place for 9"]
  expect troubles(unpriced(`i { fax? }`, `i { fax=other? }`), `i { fax:9 }`) == ["no place for 9"]
  expect unpriced(`i { fax? }`, `i { }`).gives(`i { }`, `i { }`)
}

test "an item that falls out when groups trade places is reported, even if it has a twin" {
  invoice = `i { item { sku:1 lot { n:7 } } item { sku:1 } }`
  expect troubles(
    unpriced(`i { item+ { sku lot* { n } } }`, `i { lot* { n item { sku } } }`),
    invoice,
  ) == ["no place for 1"]
}

test "a required group is made, but never a value" {
  expect unpriced(`i { }`, `i { extra { note? } more? { inner { } } }`)
    .gives(`i { }`, `i { extra { } }`)
  expect troubles(unpriced(`i { }`, `i { tax { rate } }`), `i { }`) == ["unmet at i/tax"]
}

test "a tag that says something by being there is neither dropped nor made up" {
  (paying, cash) = (`i { pay | { cash { change? } card { brand? } } }`, `i { pay { cash } }`)
  expect unpriced(paying, `i { pay { card { brand? } } }`).outcome(cash) is :stopped(_)
  expect unpriced(paying, `i { pay { change? brand? } }`).outcome(cash) is :stopped(_)
  expect unpriced(paying, `i { pay { cash { change? } card { brand? } } }`).outcome(cash)
    is :stopped(_)
  expect unpriced(`i { gift? { } }`, `i { }`).outcome(`i { gift }`) is :stopped(_)
  expect unpriced(`i { gift? { } }`, `i { gift { } }`).outcome(`i { }`) is :stopped(_)
}

test "no flag is made up that's new, or that has only now lost its fields" {
  expect troubles(unpriced(`i { }`, `i { consent { } }`), `i { }`) == ["unmet at i"]
  expect troubles(unpriced(`i { }`, `i { terms { consent { } } }`), `i { }`) == ["unmet at i/terms"]
  (before, after) = (`i { consent? { note? } }`, `i { consent { } note? }`)
  expect troubles(unpriced(before, after), `i { }`) == ["unmet at i"]
  expect unpriced(before, after).gives(`i { consent }`, `i { consent }`)
}

const gifts = `i { message? item+ { gift? { } } }`
const one_gift = `i { item+ { } gift? { message? } }`

test "items that disagree about a lifted flag stop, even if a field has moved into it" {
  items = each(`item { gift } item`, `item item { gift }`)
  expect unpriced(gifts, one_gift).outcome("i \{ message:Oi {items} }") is :stopped([:conflict(_)])
}

test "items convert if they all have a lifted flag, or none does" {
  items = each(`item { gift } item { gift }`, `item item`)
  expect unpriced(gifts, one_gift)
    .gives("i \{ message:Oi {items} }", `i { item item gift { message:Oi } }`)
}

test "items have to agree about a flag inside a lifted group" {
  before = `i { message? item+ { wrapping { gift? { } } } }`
  after = `i { item+ { } wrapping { gift? { message? } } }`
  gift = `item { wrapping { gift } }`
  expect unpriced(before, after).outcome("i \{ message:Oi {gift} item \{ wrapping } }")
    is :stopped([:conflict(_)])
  expect unpriced(before, after)
    .gives("i \{ message:Oi {gift} {gift} }", `i { item item wrapping { gift { message:Oi } } }`)
}

test "the lines of a lifted group have to agree about a flag one by one" {
  before = `i { message item+ { box { line+ { gift? { } } } } }`
  after = `i { item+ { } box { line+ { gift? { message } } } }`
  (first, second) = (`item { box { line { gift } line } }`, `item { box { line line { gift } } }`)
  expect unpriced(before, after).outcome("i \{ message:Oi {first} {second} }")
    is :stopped([:conflict(_)])
  expect unpriced(before, after).outcome("i \{ message:Oi {first} {first} }") is :converted(_, _)
}

test "items agree about a flag that all their lots have, however many lots those are" {
  before = `i { message item+ { box { } lot* { gift? { } } } }`
  after = `i { item+ { lot* { } } box { gift? { message } } }`
  two = `item { box lot { gift } lot { gift } }`
  expect unpriced(before, after).outcome("i \{ message:Oi {two} item \{ box lot \{ gift } } }")
    is :converted(_, _)
  expect unpriced(before, after).outcome("i \{ message:Oi {two} item \{ box } }")
    is :stopped([:conflict(_)])
}

test "empty groups inside a flag don't speak for it" {
  paying = `i { n pay? | { cash { details? { note? } } pix } }`
  expect unpriced(paying, `i { n }`).outcome(`i { n:1 pay { cash { details } } }`)
      is :stopped([:no_place(flag)])
    and place_text(flag.place) == "i/pay/cash"
}

test "an option can be removed if what it holds speaks for it, and so can a mere wrapper" {
  expect unpriced(`i { pay | { cash { change? } } }`, `i { change? }`)
    .gives(`i { pay { cash { change:2 } } }`, `i { change:2 }`)
  expect unpriced(`i { contact? { email? } }`, `i { email? }`).gives(`i { contact }`, `i { }`)
}

test "a value that no longer fits isn't cut short" {
  shorter = with_format(sketch(`i { name }`), "name", :text(2))
  expect troubles(Draft { old_layout: sketch(`i { name }`), new_layout: shorter }, `i { name:Ana }`)
    == ["unmet at i/name"]
}

expect troubles(unpriced(`i { a b }`, `i | { a b }`), `i { a:1 b:2 }`) == ["unmet at i"]
expect unpriced(per_item, lifted).outcome(`i { }`) is :not_valid(_)

test "an invoice is left as it is by a layout that hasn't changed" (seed: u32) {
  (layout, _) = random_layouts.revision(seed, 0)
  invoice = made_up.invoice(layout, seed)
  expect convert(layout, layout, invoice).outcome is :converted(same, _) and same == invoice
}

// This doesn't use the ledger's origins, so it would notice if those were wrong too.
test "a field keeps its values in order, unless what repeats around it has changed" (seed: u32) {
  (old_layout, new_layout) = random_layouts.revision(seed, 3)
  invoice = made_up.invoice(old_layout, seed)
  :converted(_, ledger) = convert(old_layout, new_layout, invoice).outcome else return
  for field in old_layout.fields {
    if repeats_around(old_layout, field.id) == repeats_around(new_layout, field.id) {
      expect values_of(ledger.kept, field.id) == values_of(ledger.sent, field.id)
    }
  }
}

// The ledger's own check can't tell equal values apart, and the page shows where each one went.
test "the ledger traces each value to the repeat that it came from" (seed: u32) {
  (old_layout, new_layout) = random_layouts.revision(seed, 3)
  invoice = random_invoices.invoice(old_layout, seed)
  :converted(_, ledger) = convert(old_layout, new_layout, invoice).outcome else return
  origins = ledger.origins.map(listed => listed.map(at => ledger.sent[at].place))
  for outer, group in ledger.kept {
    for inner, element in ledger.kept {
      if origins[outer].is_empty() or not is_within(element.place, group.place) { continue }
      expect origins[inner].all(own => origins[outer].any(it => repeats_apart(own, it) == 0))
    }
  }
}

fn repeats_around(layout: Layout, id: Id) -> List<Id> {
  layout.lineage(id).filter(it => it.repeats).map(it => it.id)
}

fn values_of(all: [Occurrence], id: Id) -> List<Text> {
  all.filter(it => it.field == id and it.is_value()).map(it => it.text)
}

test "the last of 990 items, which is as many as the national invoice allows, still counts" {
  same = `item { sku:1 to { street:A } } `.repeat(989)
  expect unpriced(per_item, lifted).outcome("i \{ {same} }") is :converted(_, _)
  last = `item { sku:2 to { street:B } }`
  expect troubles(unpriced(per_item, lifted), "i \{ {same} {last} }") == ["A or ".repeat(989) + "B"]
}
