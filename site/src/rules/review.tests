import ./conversion
import ./drafts { Draft, draft, unpriced }
import ./made_up
import ./random_invoices
import ./random_layouts
import ./sketches { add_up, fill, let_go, sketch, translate, with_codes, with_format }
import ./validation
import ./xml_reading

test "an address that's lifted out of items breaks where they differ" {
  lifting = unpriced(`i { n item+ { to? } }`, `i { n item+ { } to? }`)
  expect lifting.judged() == ["to: stuck differing uneven"]
  listing = copy lifting.findings()[0].examples[0].listing
  expect listing.text.lines().map(it => it.trim()).join("")
    == "<i><n>Sample A</n><item><to>Sample A</to></item><item><to>Sample B</to></item></i>"
  expect listing.marked.keys() == [4, 7]
}

test "edits that only allow more are safe" {
  expect unpriced(`i { a b p | { x } }`, `i { a? b+ c? g? { d } p | { x y } }`).judged()
    == ["a: safe", "b: safe", "c: safe", "g: safe", "y: safe"]
  expect unpriced(`i { p | { x y } }`, `i { p { x? y? } }`).judged() == ["p: safe"]
}

test "edits that only rearrange can be converted" {
  expect unpriced(`i { a b item+ { } }`, `i { z=a item+ { b } extra { note? } }`).judged()
    == ["z: converts as_sent", "b: converts as_sent", "extra: converts as_sent"]
}

test "edits that ask for more, or allow less, need a person" {
  expect unpriced(`i { a? b+ c? }`, `i { a b d }`).judged()
    == ["c: stuck no_place", "b: stuck too_many", "a: stuck missing", "d: stuck missing"]
  expect unpriced(`i { p { x? y? } }`, `i { p | { x y } }`).judged()
    == ["p: stuck several_options missing"]
  narrower = with_format(sketch(`i { a? }`), "a", :digits(3))
  expect Draft { old_layout: sketch(`i { a? }`), new_layout: narrower }.judged()
    == ["a: stuck bad_value"]
}

test "a move into a group that may be empty is found out" {
  expect unpriced(`i { note? item* { sku } }`, `i { item* { sku note? } }`).judged()
    == ["note: stuck missing"]
}

test "an edit is judged by itself, even when another breaks every invoice" {
  expect unpriced(`i { g { a b c? } }`, `i { h=g { a? z=b c } }`).judged()
    == ["c: stuck missing", "h: converts as_sent", "z: converts as_sent", "a: safe"]
}

test "an example keeps clear of other changes, where it can" {
  found = findings(sketch(`i { a? b? }`), sketch(`i { a z=b? }`))
  expect found[1].examples[0].listing.text.contains("<a>")
    and found[1].examples[0].reasons.other_troubles == 0
  expect findings(sketch(`i { b? }`), sketch(`i { a z=b? }`))[1].examples[0].reasons.other_troubles
    == 1
}

test "swapped names break nothing, so there's a warning and no example" {
  expect unpriced(`i { net gross }`, `i { gross=net net=gross }`).judged()
    == ["gross: misread", "net: misread"]
  expect unpriced(`i { fax? }`, `i { fax=other? }`).judged() == ["fax: misread", "fax: safe"]
}

test "a group whose name has gone to another isn't called safe" {
  expect unpriced(`i { p | { a { } } }`, `i { p | { a=other { } } }`).judged()
    == ["a: misread", "a: safe"]
}

test "a change that stops conversions isn't called safe because its invoices are misread" {
  swapped = `i { to=from { zip=z1? } from=to { zip=z2* } }`
  expect unpriced(`i { from { zip=z1* } to { zip=z2* } }`, swapped).judged()
    == ["zip: stuck too_many", "to: misread", "from: misread"]
  expect unpriced(`i { pay+ { sum } }`, `i { pay=other+ { sum } }`).judged().has("sum: misread")
}

test "each option is tried when a group stops being either-or" {
  expect unpriced(`i { p | { a { z b? c? d? e? } f? } }`, `i { p { a { z b? c? d? e? } f? } }`)
      .judged()
    == ["p: stuck missing"]
}

test "a group's first option isn't excused by a move of that group" {
  expect unpriced(`i { p | { } box? { } }`, `i { box? { p | { a } } }`).judged()
    == ["a: stuck missing", "p: converts as_sent"]
}

test "two changes that would each cause the same trouble are both blamed" {
  expect unpriced(`i { zip city to? { street } }`, `i { to? { street zip city } }`).judged()
    == ["zip: stuck missing", "city: stuck missing"]
  expect unpriced(`i { a b p | { x } }`, `i { p | { x a b } }`).judged()
    == ["a: stuck several_options", "b: stuck several_options"]
  expect unpriced(`i { p | { } }`, `i { p | { x y } }`).judged()
    == ["x: stuck missing", "y: stuck missing"]
  expect unpriced(`i { p { } }`, `i { p | { x } }`).judged()
    == ["p: stuck missing", "x: stuck missing"]
}

test "an either-or group that was sent empty isn't excused by a field that moves in" {
  expect unpriced(`i { n p { x? { } } }`, `i { p | { x { n } } }`).judged()
    == ["p: converts as_sent", "n: converts as_sent"]
}

test "a move into an option that has left its group is tried without that option" {
  expect unpriced(`i { n? p | { a { x } b } }`, `i { p | { b } a? { x n? } }`).judged()
    == ["a: stuck missing", "n: stuck missing"]
}

test "a removed option isn't excused by one that only sometimes takes its place" {
  before = `i { p | { a b { v } } q | { x y } }`
  expect unpriced(before, `i { v? p | { a x } q | { y } }`).judged()
    == ["x: stuck several_options", "b: stuck missing", "v: converts as_sent"]
  expect unpriced(before, `i { v? p | { a box { x } } q | { y } }`).judged().has("b: stuck missing")
}

test "a flag that's removed or now required needs a person" {
  expect unpriced(`i { gift? { } }`, `i { }`).judged() == ["gift: stuck no_place"]
  expect unpriced(`i { extras? { gift? { } } }`, `i { }`).judged() == ["extras: stuck no_place"]
  expect unpriced(`i { gift? { } }`, `i { gift { } }`).judged() == ["gift: stuck missing"]
}

test "a new required flag needs a person, and no decision is offered for it" {
  expect unpriced(`i { }`, `i { consent { } }`).judged() == ["consent: stuck missing"]
  expect findings(sketch(`i { }`), sketch(`i { consent { } }`))[0].offers == []
}

test "a lifted flag needs a person, even if every invoice has something to move into it" {
  lifting = unpriced(`i { note item+ { gift? { } } }`, `i { item+ { } gift? { note } }`)
  expect lifting.judged() == ["gift: stuck uneven", "note: converts as_sent"]
  expect lifting.findings()[0].examples[0].listing.marked.size == 2
  expect unpriced(
    `i { note item+ { box { gift? { } } } }`,
    `i { item+ { } box { gift? { note } } }`,
  ).judged() == ["box: stuck uneven", "note: converts as_sent"]
  expect unpriced(
    `i { note item+ { lot* { gift? { } } } }`,
    `i { item+ { lot* { } } gift? { note } }`,
  ).judged() == ["gift: stuck uneven", "note: converts as_sent"]
}

test "a lifted group's repeats can still differ when its first few fields are removed" {
  before = `i { item+ { to | { a | { b c d } e+ { } } } }`
  expect unpriced(before, `i { item+ { } to | { e+ { } } }`)
    .judged()
    .any(it => it.starts_with("to: stuck"))
}

test "a lifted group's repeats can still differ when all but any one of its fields have moved out" {
  count = each(3, 10)
  gone = List.filled_by(count, it => "f{it}?").join(" ")
  details = each("{gone} order_ref?", "order_ref? {gone}")
  lifting = unpriced(
    "i \{ item+ \{ product details \{ {details} } } }",
    "i \{ item+ \{ product {gone} } details \{ order_ref? } }",
  )

  found = lifting.findings()
  expect lifting.judged()[0].starts_with("details: stuck")
  expect found[0].examples.all(it => it.listing.text.contains("<order_ref>"))
  expect found[1..].map(it => it.verdict()) == List.filled(count, Verdict.converts)
}

test "a field that joins a gathered group has no place if only another item sent that group" {
  expect unpriced(`i { item+ { sku lot? box* { kg? } } }`, `i { item+ { sku } box* { kg? lot* } }`)
      .judged()
    == ["lot: stuck no_place", "box: converts as_sent"]
}

test "a limit on one of two fields that swap names breaks an invoice in which both are over it" {
  swapping = draft(`i { net gross }`, `i { gross=net net=gross }`)
  limited = Draft {
    ..swapping,
    new_layout: with_format(swapping.new_layout, "gross", :number(2, 2)),
  }

  found = limited.findings()
  expect limited.judged() == ["net: stuck bad_value", "gross: misread"]
  expect found[0].misreadings.size == 1
  expect found[0].examples[0].reasons.rejection.field == sketches.id_of("gross")
}

test "a break that decisions settle converts, and keeps an example" {
  expect drafts.new_fields().judged()
    == ["version", "ncm", "tax", "phone"].map(it => "{it}: converts as_sent")
  expect drafts.one_fee().judged() == ["fee: converts as_sent"]
  expect drafts.a_fee_for_each_item().judged() == ["fee: converts as_sent"]
  expect draft(`i { p | { a b } }`, `i { p { a b } }`, [fill("a", "1"), fill("b", "1")]).judged()
    == ["p: converts as_sent"]
}

test "a break that decisions settle in part has an example that still stops" {
  expect drafts.one_city().judged() == ["city: stuck differing uneven", "fee: converts as_sent"]
  expect drafts.no_fax().judged()
    == ["cheque: stuck missing", "email: converts as_sent", "contact: converts as_sent"]
  expect drafts.one_shipment().judged() == ["ship: stuck differing"]
  expect drafts.a_fee_for_each_payment().judged() == ["fee: stuck copied_amount"]
}

test "an example shows its own change's decision at work, and keeps clear of the others" {
  found = draft(`i { a? b? g? { c? } }`, `i { a z=b? }`, [fill("a", "1"), let_go("g")]).findings()
  expect found.map(it => it.examples[0].converted?.decided.map(count => count.0.name).join(" "))
    == ["filled", "", "let_go"]
}

test "the search looks past the values that are translated" {
  codes = drafts.new_codes()
  expect codes.judged() == ["how: stuck differing bad_value"]
  expect Draft {
    ..codes,
    decisions: [translate("how", "cash>01 visa>01 elo>01 cheque>03")],
  }.judged() == ["how: stuck differing"]

  expect Draft {
    ..codes,
    decisions: [translate("how", "cash>01 visa>01 elo>01 cheque>01")],
  }.judged() == ["how: converts as_sent"]
}

test "the search looks past the fields that are let go or added up" {
  expect draft(`i { g { a? b? c? d? } }`, `i { }`, ["a", "b", "c"].map(it => let_go(it))).judged()
    == ["g: stuck no_place"]
  expect draft(`i { item+ { g { fee? sum? } } }`, `i { g { fee? sum? } item+ { } }`, [
    add_up("fee"),
  ]).judged() == ["g: stuck merged_amount differing"]
}

test "options that are added up can't convert if two items choose differently" {
  both: List<decisions.Decision> = [add_up("fee"), add_up("sum")]
  expect draft(`i { item+ { g? | { fee sum } } }`, `i { g? | { fee sum } item+ { } }`, both)
      .judged()
    == ["g: stuck several_options"]
}

test "a translation of values that still fit changes meaning, unless the change breaks anyway" {
  shifted = drafts.shifted_codes()
  expect shifted.judged() == ["kind: misread"]
  expect Draft { ..shifted, decisions: [] }.judged() == ["kind: safe"]
  expect Draft { ..shifted, decisions: [translate("kind", "1>1")] }.judged() == ["kind: safe"]
  expect Draft { ..shifted, new_layout: with_codes(sketch(`i { kind }`), "kind", "2 3") }.judged()
    == ["kind: converts as_sent"]
}

test "a sum that outgrows its field doesn't worsen the verdict, but a single amount does" {
  adding = drafts.a_fee_for_each_item()
  large = Layout.from_fields(adding.old_layout.fields.map(it => layouts.Field {
    ..it,
    examples: ["999", "998"],
  }))

  expect Draft { ..adding, old_layout: large }.judged() == ["fee: converts as_sent"]
  expect Draft {
    ..adding,
    new_layout: with_format(adding.new_layout, "fee", :number(2, 2)),
  }.judged() == ["fee: stuck bad_value"]
}

test "a change whose invoices are all misread isn't made safe by a decision" {
  (before, after) = (`i { a { x? } b { x=y? } }`, `i { b=a { x } a=b { x=y? } }`)
  expect draft(before, after, [fill("x", "1")]).findings().all(it => it.verdict() is not :safe)
}

// Tries the review against invoices that its own search knows nothing of.
test "a draft is never called better than made-up invoices show it to be" (seed: u32) {
  set_time_limit(120s)
  (old_layout, new_layout) = random_layouts.revision(seed, 1 + seed % 5)
  found = findings(old_layout, new_layout)
  verdicts = found.map(it => it.verdict())
  for turn in 0..24 {
    make = Int(seed) + turn
    invoice = if turn < 12 {
      made_up.invoice(old_layout, make)
    } else {
      random_invoices.invoice(old_layout, make)
    }

    if not validation.problems(new_layout, invoice).is_empty() {
      expect verdicts.any(it => it is not :safe)
    }

    if conversion.convert(old_layout, new_layout, invoice).outcome is :stopped(_) {
      expect verdicts.any(it => it is :stuck | :misread)
    }
  }
}

test "what's said beneath an example is true of the text that's shown" (seed: u32) {
  (old_layout, new_layout) = random_layouts.revision(seed, 1 + seed % 5)
  for finding in findings(old_layout, new_layout) {
    for example in finding.examples {
      shown = xml_reading.read(example.listing.text)
      expect validation.problems(new_layout, shown).has(example.reasons.rejection)
      outcome = conversion.convert(old_layout, new_layout, shown).outcome
      if example.reasons.trouble is some(trouble) {
        expect outcome is :stopped(troubles) and troubles.has(trouble)
      } else {
        expect (outcome is :converted(_, _)) == (example.reasons.other_troubles == 0)
      }
    }
  }
}
