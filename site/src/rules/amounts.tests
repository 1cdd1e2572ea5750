import ./conversion
import ./layouts { Layout }
import ./sketches { document, sketch, with_format }
import ./wording

// A sketch in which the fields that are named for money are numbers with two decimals.
pub fn priced(text: Str) -> Layout {
  var layout = sketch(text)
  for identity in ["sum", "freight", "fee", "rate", "net", "gross"] {
    layout = with_format(layout, identity, :number(9, 2))
  }

  layout
}

fn reasons(old_layout: Layout, new_layout: Layout, invoice: Str) -> List<Text> {
  outcome = conversion.convert(old_layout, new_layout, document(invoice)).outcome
  :stopped(troubles) = outcome else return []
  troubles.map(it => wording.trouble(it, new_layout))
}

fn gives(old_layout: Layout, new_layout: Layout, invoice: Str, expected: Str) -> Bool {
  conversion.convert(old_layout, new_layout, document(invoice)).outcome is :converted(converted, _)
    and converted == document(expected)
}

const payments = `i { pay+ { sum how } }`
const two_payments = `i { pay { sum:50.00 how:pix } pay { sum:50.00 how:card } }`

test "two equal sums aren't lifted out of their payments as one" {
  expect reasons(priced(payments), priced(`i { sum pay+ { how } }`), two_payments)
    == ["`i/sum` is an amount, so those sent at `i/pay[1]/sum` and `i/pay[2]/sum` can't be merged."]
}

test "a sum is lifted out of a single payment, or gathered in a field that repeats" {
  (one, lifted) = (`i { pay { sum:50.00 how:pix } }`, `i { sum:50.00 pay { how:pix } }`)
  expect gives(priced(payments), priced(`i { sum pay+ { how } }`), one, lifted)
  gathered = `i { sum:50.00 sum:50.00 pay { how:pix } pay { how:card } }`
  expect gives(priced(payments), priced(`i { sum+ pay+ { how } }`), two_payments, gathered)
}

test "freight goes to a single item, and isn't copied to two, even at 0.00 or as text" {
  (value, draft) = (each("30.00", "0.00"), `i { item+ { sku freight } }`)
  old_layout = priced(`i { freight item+ { sku } }`)
  for new_layout in [priced(draft), sketch(draft)] {
    two = "i \{ freight:{value} item \{ sku:A } item \{ sku:B } }"
    expect reasons(old_layout, new_layout, two) == [
      "`i/item/freight` is an amount, so the one sent at `i/freight` can't be copied to each `item`.",
    ]

    one = "i \{ freight:{value} item \{ sku:A } }"
    expect gives(old_layout, new_layout, one, "i \{ item \{ sku:A freight:{value} } }")
  }
}

const shipped_apart = `i { item+ { sku ship { city fee } } }`
const shipped_together = `i { ship { city fee } item+ { sku } }`
const to_recife = `ship { city:Recife fee:10.00 }`

test "a fee isn't merged or copied along with its group" {
  (apart, together) = (priced(shipped_apart), priced(shipped_together))
  expect reasons(apart, together, "i \{ item \{ sku:A {to_recife} } item \{ sku:B {to_recife} } }")
    == [
      "`i/ship/fee` is an amount, so those sent at `i/item[1]/ship/fee` and `i/item[2]/ship/fee` can't be merged.",
    ]
  expect reasons(together, apart, "i \{ {to_recife} item \{ sku:A } item \{ sku:B } }") == [
    "`i/item/ship/fee` is an amount, so the one sent at `i/ship/fee` can't be copied to each `item`.",
  ]
}
