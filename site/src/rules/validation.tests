import ./documents { place_text }
import ./sketches { document, sketch }

const shop = `invoice { number note? item+ { price tag* } pay | { pix card* } }`

fn faults(invoice: Str) -> List<(Fault, Text)> {
  problems(sketch(shop), document(invoice)).map(it => (it.fault, place_text(it.place)))
}

test "optional, repeating and either-or fields may be sent in any order" {
  expect faults(`invoice { number:1 item { price:2 } pay { pix:x } }`) == []
  items = `item { price:2 tag:a tag:b } note:n item { price:3 }`
  expect faults("invoice \{ pay \{ card:a card:b } {items} number:1 }") == []
}

test "each fault is reported where it is" {
  expect faults(`bill { }`) == [(:unknown, "bill")]
  expect faults(`invoice { number:1 number:2 item { price:2 } item { size:3 } pay { } }`) == [
    (:too_many(2), "invoice"),
    (:missing, "invoice/item[2]"),
    (:unknown, "invoice/item[2]/size"),
    (:no_option, "invoice/pay"),
  ]
  expect faults(`invoice { number { a:1 } item:loose pay { pix:x card:y } }`) == [
    (:unknown, "invoice/number/a"),
    (:bad_value(""), "invoice/number"),
    (:missing, "invoice/item"),
    (:stray_text("loose"), "invoice/item"),
    (:several_options(["pix", "card"]), "invoice/pay"),
  ]
}

expect problems(sketch(`invoice { pay | { } }`), document(`invoice { pay { } }`)) == []
