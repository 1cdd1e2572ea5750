import ./drafts { Draft, a_fee_for_each_item, a_fee_for_each_payment, draft, one_fee, one_shipment }
import ./sketches { add_up, fill, with_format }

test "a sum is what whole numbers of cents come to" (cents: List<u32>, whole: u32) {
  numbers: List<Text> = cents.map(it => "{it / 100}.{(it % 100).zero_pad(2)}") + ["{whole}", "0.00"]
  expected = cents.sum(it => Int(it)) + Int(whole) * 100
  expect sum(numbers) == "{expected / 100}.{(expected % 100).zero_pad(2)}"
}

test "the longest numbers are added exactly" {
  expect sum(["{"9".repeat(5000)}.9999999999", "0.0000000001"]) == "1{"0".repeat(5000)}.0000000000"
  expect sum(["007", "01.0"]) == "8.0" and sum(["0", "0"]) == "0" and sum(["007"]) == "007"
}

// An invoice with an item for each fee, where "-" is an item that has none.
fn items(fees: Str) -> Text {
  all = fees.words()
    .list()
    .map(it => if it == "-" { "item \{ sku:A }" } else { "item \{ sku:A fee:{it} }" })
  "i \{ {all.join(" ")} }"
}

fn lifted_fee(lifting: Draft, fees: Str) -> Text? {
  :converted(converted, _) = lifting.outcome(items(fees)) else panic("it converts")
  converted.children.first_where(it => it.name == "fee")?.text
}

test "lifted fees are added up, and an item that has none adds nothing" {
  expect ["0.10 0.2 -", "50.00 50.00", "5 7", "- 4.5", "- -"].map(it => lifted_fee(one_fee(), it))
    == ["0.30", "100.00", "12", "4.5", none]
}

fn with_digits(count: Int) -> Draft {
  Draft {
    ..one_fee(),
    old_layout: with_format(one_fee().old_layout, "fee", :number(count, 2)),
    new_layout: with_format(one_fee().new_layout, "fee", :number(count, 2)),
  }
}

test "a sum is never rounded, and one that doesn't fit is given in full" {
  expect one_fee().reasons(items("999.99 0.01"))
    == ["`i/fee` adds up to 1000.00, and has to be a number of up to 3 digits and 2 decimals."]
  expect lifted_fee(with_digits(20), "99999999999999999.99 0.02") == "100000000000000000.01"
  expect with_digits(50).reasons(items("{"9".repeat(50)} 1"))[0].contains("1{"0".repeat(50)},")
}

test "a zero is filled in only if there's no sum" {
  required = draft(`i { item+ { sku fee? } }`, `i { fee item+ { sku } }`, [
    add_up("fee"), fill("fee", "0.00"),
  ])
  expect ["- -", "1 - 2"].map(it => lifted_fee(required, it)) == ["0.00", "3"]
}

test "in a lifted group, the other fields still have to agree" {
  first = `item { sku:A ship { city:Recife fee:10.00 } }`
  expect one_shipment().gives(
    "i \{ {first} item \{ sku:B ship \{ city:Recife fee:5.50 } } }",
    `i { ship { city:Recife fee:15.50 } item { sku:A } item { sku:B } }`,
  )
  expect one_shipment().reasons("i \{ {first} item \{ sku:B ship \{ city:Natal fee:5.50 } } }")
    == ["`i/ship` has room for one, but `item[1]` has “Recife”; `item[2]` has “Natal”."]
}

test "an item without the lifted group adds nothing, but gets no other item's value or option" {
  lifted = draft(`i { item+ { ship? { city? fee } } }`, `i { ship? { city? fee } item+ { } }`, [
    add_up("fee"),
  ])
  expect lifted.gives(`i { item item { ship { fee:1 } } }`, `i { ship { fee:1 } item item }`)
  expect lifted.reasons(`i { item item { ship { city:A fee:1 } } }`)
    == ["`i/ship` has room for one, but `item[1]` has none; `item[2]` has “A”."]

  by = `by? | { air { fee } road }`
  chosen = draft("i \{ item+ \{ {by} } }", "i \{ {by} item+ \{ } }", [add_up("fee")])
  flown = `item { by { air { fee:1 } } }`
  expect chosen.gives("i \{ {flown} {flown} }", `i { by { air { fee:2 } } item item }`)
  expect chosen.outcome("i \{ {flown} {flown} item }") is :stopped([:conflict(_)])
}

test "a group of sums is lifted out of lots, though one item has two and another has none" {
  expect draft(`i { item+ { lot* { tax { fee } } } }`, `i { tax? { fee } item+ { } }`, [
    add_up("fee"),
  ])
    .gives(
      `i { item { lot { tax { fee:1 } } lot { tax { fee:2 } } } item }`,
      `i { tax { fee:3 } item item }`,
    )
}

test "each repeat that stays has a sum of its own" {
  expect a_fee_for_each_item().gives(
    `i { item { sku:A fee:1.00 fee:2.00 } item { sku:B fee:4.00 } }`,
    `i { item { sku:A fee:3.00 } item { sku:B fee:4.00 } }`,
  )
  expect draft(`i { item+ { lot* { fee } } }`, `i { item+ { fee? } }`, [add_up("fee")]).gives(
    `i { item { lot { fee:1 } lot { fee:1 } } item item { lot { fee:5 } } }`,
    `i { item { fee:2 } item item { fee:5 } }`,
  )
}

test "a sum isn't copied" {
  both = `item { sku:A fee:1.00 } item { sku:B fee:2.00 }`
  expect a_fee_for_each_payment().gives(
    "i \{ {both} pay \{ how:x } }",
    `i { item { sku:A } item { sku:B } pay { how:x fee:3.00 } }`,
  )
  expect a_fee_for_each_payment().outcome("i \{ {both} pay \{ how:x } pay \{ how:y } }")
    is :stopped([:copied_amount(_), :copied_amount(_)])
}
