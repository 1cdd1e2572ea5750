import ./conversion
import ./documents { Element }
import ./drafts { Draft, draft }
import ./editing
import ./formats { Format }
import ./layouts { Field }
import ./random_invoices
import ./random_layouts
import ./reports
import ./sketches { id_of, sketch, with_format }
import ./xml_reading

const payments = `i { pay+ { sum how } }`
const two_payments = `i { pay { sum:50.00 how:pix } pay { sum:50.00 how:card } }`

test "two equal sums aren't lifted out of their payments as one" {
  expect draft(payments, `i { sum pay+ { how } }`).reasons(two_payments)
    == ["`i/sum` is an amount, so those sent at `i/pay[1]/sum` and `i/pay[2]/sum` can't be merged."]
}

test "a sum is lifted out of a single payment, or gathered in a field that repeats" {
  (one, lifted) = (`i { pay { sum:50.00 how:pix } }`, `i { sum:50.00 pay { how:pix } }`)
  expect draft(payments, `i { sum pay+ { how } }`).gives(one, lifted)
  gathered = `i { sum:50.00 sum:50.00 pay { how:pix } pay { how:card } }`
  expect draft(payments, `i { sum+ pay+ { how } }`).gives(two_payments, gathered)
}

// In one draft the freight stays a number, and in the other it becomes text.
fn freight_into_items() -> List<Draft> {
  moved = `i { item+ { sku freight } }`
  as_number = draft(`i { freight item+ { sku } }`, moved)
  [as_number, Draft { ..as_number, new_layout: sketch(moved) }]
}

test "freight goes to a single item, and isn't copied to two, even at 0.00 or as text" {
  value = each("30.00", "0.00")
  for moving in freight_into_items() {
    two = "i \{ freight:{value} item \{ sku:A } item \{ sku:B } }"
    expect moving.reasons(two) == [
      "`i/item/freight` is an amount, so the one sent at `i/freight` can't be copied to each `item`.",
    ]

    one = "i \{ freight:{value} item \{ sku:A } }"
    expect moving.gives(one, "i \{ item \{ sku:A freight:{value} } }")
  }
}

const shipped_apart = `i { item+ { sku ship { city fee } } }`
const shipped_together = `i { ship { city fee } item+ { sku } }`
const to_recife = `ship { city:Recife fee:10.00 }`

test "a fee isn't merged or copied along with its group" {
  expect draft(shipped_apart, shipped_together)
      .reasons("i \{ item \{ sku:A {to_recife} } item \{ sku:B {to_recife} } }")
    == [
      "`i/ship/fee` is an amount, so those sent at `i/item[1]/ship/fee` and `i/item[2]/ship/fee` can't be merged.",
    ]
  expect draft(shipped_together, shipped_apart)
      .reasons("i \{ {to_recife} item \{ sku:A } item \{ sku:B } }")
    == [
      "`i/item/ship/fee` is an amount, so the one sent at `i/ship/fee` can't be copied to each `item`.",
    ]
}

test "sums that differ are told as amounts too, and a long list of them is cut short" {
  lifting = draft(payments, `i { sum pay+ { how } }`)
  expect lifting.reasons(`i { pay { sum:1 how:pix } pay { sum:2 how:pix } }`) == [
    "`i/sum` is an amount, so those sent at `i/pay[1]/sum` and `i/pay[2]/sum` can't be merged.",
    "`i/sum` has room for one, but `pay[1]` has “1”; `pay[2]` has “2”.",
  ]
  many = lifting.reasons("i \{ {`pay { sum:1 how:pix } `.repeat(990)} }")
  expect many.size == 1 and many[0].ends_with("`i/pay[3]/sum` and 987 more can't be merged.")
}

test "two sums aren't shared between two items, though there would still be two" {
  moving = draft(`i { pay+ { sum } item+ { } }`, `i { pay+ { } item+ { sum } }`)
  found = moving.reasons(`i { pay { sum:5 } pay { sum:5 } item item }`)
  amount = "`i/item/sum` is an amount, so"
  expect Set.of(found).keys() == [
    "{amount} those sent at `i/pay[1]/sum` and `i/pay[2]/sum` can't be merged.",
    "{amount} the one sent at `i/pay[1]/sum` can't be copied to each `item`.",
    "{amount} the one sent at `i/pay[2]/sum` can't be copied to each `item`.",
  ]
}

test "the one freight may join an address that's merged" {
  expect draft(`i { freight item+ { ship { city } } }`, `i { ship { city freight } item+ { } }`)
    .gives(
      `i { freight:3 item { ship { city:A } } item { ship { city:A } } }`,
      `i { ship { city:A freight:3 } item item }`,
    )
}

fn first_example(drafted: Draft) -> Element {
  xml_reading.read(drafted.findings()[0].examples[0].listing.text)
}

test "a lifted sum can't convert, as two equal payments show" {
  lifted = `i { sum pay+ { how } }`
  expect draft(payments, lifted).judged() == ["sum: stuck merged_amount differing"]
  sent = first_example(draft(payments, lifted)).children
  expect sent.map(it => it.children[0].text) == ["1.00", "1.00"]
  expect draft(payments, `i { how sum pay+ { } }`)
    .judged()
    .has("sum: stuck merged_amount differing")
}

test "freight that moves into the items can't convert, as two items show" {
  for moving in freight_into_items() {
    expect moving.judged() == ["freight: stuck copied_amount"]
    expect first_example(moving).count_named("item") == 2
  }
}

test "an amount is found deep in a group that moves, and just the moves that matter are blamed" {
  ship = `ship? { a? b? c? d? more? | { e fee } }`
  expect draft("i \{ {ship} item+ \{ } }", "i \{ item+ \{ {ship} } }").judged()
    == ["ship: stuck copied_amount"]
  expect draft(`i { ship { fee box { } } item+ { } }`, `i { item+ { ship { box { fee } } } }`)
      .judged()
    == ["ship: stuck copied_amount", "fee: converts as_sent"]
  expect draft(`i { fee box { n? } item+ { } }`, `i { item+ { box { n? fee } } }`).judged()
    == ["box: stuck copied_amount", "fee: stuck copied_amount"]
  expect draft(`i { fee all { } item+ { } }`, `i { all { item+ { fee } } }`).judged()
    == ["fee: stuck copied_amount", "item: converts as_sent"]
}

fn switched(layout: Layout, identity: Str, is_on: Bool) -> Layout {
  editing.update(layout, Field { ..layout.field(id_of(identity)), amount_switch: is_on })
}

test "a field is an amount as its switch says, or else if either version gives it decimals" {
  without: List<Format> = [:text(9), :digits(2), :number(9, 0), :date, :code(["1.0"])]
  plain = with_format(sketch(`i { a }`), "a", without[each(0..without.size)])
  (decimal, id) = (with_format(plain, "a", :number(1, 1)), id_of("a"))
  expect is_amount(plain, decimal, id) and is_amount(decimal, plain, id)
  expect not is_amount(plain, plain, id) and not is_amount(decimal, decimal, layouts.root_id)
  expect is_amount(switched(plain, "a", false), switched(plain, "a", true), id)
  expect not is_amount(switched(decimal, "a", true), switched(decimal, "a", false), id)
}

test "with its switch off, a fee is merged along with its group" {
  lifting = draft(shipped_apart, shipped_together)
  expect Draft { ..lifting, new_layout: switched(lifting.new_layout, "fee", false) }.gives(
    "i \{ item \{ sku:A {to_recife} } item \{ sku:B {to_recife} } }",
    "i \{ {to_recife} item \{ sku:A } item \{ sku:B } }",
  )
}

// With every switch off, the ledger shows what would be merged or copied. Returns the turns at
// which the switches, once they're all on, stop any other invoice, or stop one for another reason.
fn wrong_stops(old_layout: Layout, new_layout: Layout, seed: Int) -> List<Int> {
  (off, on) = (
    random_layouts.with_switches(new_layout, false),
    random_layouts.with_switches(new_layout, true),
  )
  var wrong = List<Int>()
  for turn in 0..4 {
    invoice = random_invoices.invoice(old_layout, seed * 4 + turn)
    plain = conversion.convert(old_layout, off, invoice).outcome
    :converted(_, ledger) = plain else continue
    outcome = conversion.convert(old_layout, on, invoice).outcome
    is_right = if reports.journeys(ledger).any(it => it.fate is :merged | :copied) {
      outcome is :stopped(troubles)
        and troubles.all(it => it is :merged_amount(_) | :copied_amount(_))
    } else {
      outcome == plain
    }

    if not is_right { wrong.push(turn) }
  }

  wrong
}

test "amounts stop just the conversions that would merge or copy them" {
  set_time_limit(120s)
  for seed in 0..1000 {
    (old_layout, new_layout) = random_layouts.revision(seed, 1 + seed % 6)
    expect (seed, wrong_stops(old_layout, new_layout, seed)) == (seed, [])
  }
}
