import ./made_up
import ./random_layouts
import ./sketches { document }
import ./validation
import ./wording

test "fields, their formats and how often they come are read from the invoice" {
  items = `item { price:1.5 note:hi } item { price:20.25 }`
  layout = layout_of(document("nf \{ on:2027-01-08 cep:01310100 {items} }"))
  expect layout.fields.map(it => "{layout.path(it.id)}: {wording.rule(layout, it)}") == [
    "nf: required; a group",
    "nf/on: required; a date such as 2027-01-31",
    "nf/cep: required; exactly 8 digits",
    "nf/item: required, repeats; a group",
    "nf/item/price: required; a number of up to 13 digits and 2 decimals",
    "nf/item/note: optional; text of up to 60 characters",
  ]
}

test "an invoice is valid under the layout that's read from it" (seed: u32) {
  invoice = made_up.invoice(random_layouts.revision(seed, 0).0, seed)
  expect validation.problems(layout_of(invoice), invoice) == []
}
