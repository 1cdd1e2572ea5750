import ./conversion
import ./drafts { Draft, draft }
import ./made_up
import ./random_invoices
import ./random_layouts
import ./sketches { add_up, fill, let_go, sketch, translate, with_codes, with_format }
import ./validation
import ./xml_reading

fn Finding.summary(self) -> Text {
  ways = @examples.map(it => " {it.way().name}").join("")
  "{@change.mapping.latest().field.name}: {@verdict().name}{ways}"
}

fn judged(old_sketch: Str, new_sketch: Str) -> List<Text> {
  findings(sketch(old_sketch), sketch(new_sketch)).map(it => it.summary())
}

test "an address that's lifted out of items breaks where they differ" {
  [finding] = findings(sketch(`i { n item+ { to? } }`), sketch(`i { n item+ { } to? }`)) else {
    panic("there's one change")
  }

  expect finding.summary() == "to: stuck differing uneven"
  expect finding.examples[0].listing.text.lines().map(it => it.trim()).join("")
    == "<i><n>Sample A</n><item><to>Sample A</to></item><item><to>Sample B</to></item></i>"
  expect finding.examples[0].listing.marked.keys() == [4, 7]
}

test "edits that only allow more are safe" {
  expect judged(`i { a b p | { x } }`, `i { a? b+ c? g? { d } p | { x y } }`)
    == ["a: safe", "b: safe", "c: safe", "g: safe", "y: safe"]
  expect judged(`i { p | { x y } }`, `i { p { x? y? } }`) == ["p: safe"]
}

test "edits that only rearrange can be converted" {
  expect judged(`i { a b item+ { } }`, `i { z=a item+ { b } extra { note? } }`)
    == ["z: converts as_sent", "b: converts as_sent", "extra: converts as_sent"]
}

test "edits that ask for more, or allow less, need a person" {
  expect judged(`i { a? b+ c? }`, `i { a b d }`)
    == ["c: stuck no_place", "b: stuck too_many", "a: stuck missing", "d: stuck missing"]
  expect judged(`i { p { x? y? } }`, `i { p | { x y } }`) == ["p: stuck several_options missing"]
  narrower = with_format(sketch(`i { a? }`), "a", :digits(3))
  expect findings(sketch(`i { a? }`), narrower).map(it => it.summary()) == ["a: stuck bad_value"]
}

test "a move into a group that may be empty is found out" {
  expect judged(`i { note? item* { sku } }`, `i { item* { sku note? } }`) == ["note: stuck missing"]
}

test "an edit is judged by itself, even when another breaks every invoice" {
  expect judged(`i { g { a b c? } }`, `i { h=g { a? z=b c } }`)
    == ["c: stuck missing", "h: converts as_sent", "z: converts as_sent", "a: safe"]
}

test "an example keeps clear of other changes, where it can" {
  found = findings(sketch(`i { a? b? }`), sketch(`i { a z=b? }`))
  expect found[1].examples[0].listing.text.contains("<a>")
    and found[1].examples[0].reasons.other_troubles == 0
  expect findings(sketch(`i { b? }`), sketch(`i { a z=b? }`))[1].examples[0].reasons.other_troubles
    == 1
}

test "swapped names break nothing, so there's a warning and no example" {
  expect judged(`i { net gross }`, `i { gross=net net=gross }`)
    == ["gross: misread", "net: misread"]
  expect judged(`i { fax? }`, `i { fax=other? }`) == ["fax: misread", "fax: safe"]
}

test "a group whose name has gone to another isn't called safe" {
  expect judged(`i { p | { a { } } }`, `i { p | { a=other { } } }`) == ["a: misread", "a: safe"]
}

test "a change that stops conversions isn't called safe because its invoices are misread" {
  swapped = `i { to=from { zip=z1? } from=to { zip=z2* } }`
  expect judged(`i { from { zip=z1* } to { zip=z2* } }`, swapped)
    == ["zip: stuck too_many", "to: misread", "from: misread"]
  expect judged(`i { pay+ { sum } }`, `i { pay=other+ { sum } }`).has("sum: misread")
}

test "each option is tried when a group stops being either-or" {
  expect judged(`i { p | { a { z b? c? d? e? } f? } }`, `i { p { a { z b? c? d? e? } f? } }`)
    == ["p: stuck missing"]
}

test "a group's first option isn't excused by a move of that group" {
  expect judged(`i { p | { } box? { } }`, `i { box? { p | { a } } }`)
    == ["a: stuck missing", "p: converts as_sent"]
}

test "two changes that would each cause the same trouble are both blamed" {
  expect judged(`i { zip city to? { street } }`, `i { to? { street zip city } }`)
    == ["zip: stuck missing", "city: stuck missing"]
  expect judged(`i { a b p | { x } }`, `i { p | { x a b } }`)
    == ["a: stuck several_options", "b: stuck several_options"]
  expect judged(`i { p | { } }`, `i { p | { x y } }`) == ["x: stuck missing", "y: stuck missing"]
  expect judged(`i { p { } }`, `i { p | { x } }`) == ["p: stuck missing", "x: stuck missing"]
}

test "an either-or group that was sent empty isn't excused by a field that moves in" {
  expect judged(`i { n p { x? { } } }`, `i { p | { x { n } } }`)
    == ["p: converts as_sent", "n: converts as_sent"]
}

test "a move into an option that has left its group is tried without that option" {
  expect judged(`i { n? p | { a { x } b } }`, `i { p | { b } a? { x n? } }`)
    == ["a: stuck missing", "n: stuck missing"]
}

test "a removed option isn't excused by one that only sometimes takes its place" {
  before = `i { p | { a b { v } } q | { x y } }`
  expect judged(before, `i { v? p | { a x } q | { y } }`)
    == ["x: stuck several_options", "b: stuck missing", "v: converts as_sent"]
  expect judged(before, `i { v? p | { a box { x } } q | { y } }`).has("b: stuck missing")
}

test "a flag that's removed or now required needs a person" {
  expect judged(`i { gift? { } }`, `i { }`) == ["gift: stuck no_place"]
  expect judged(`i { extras? { gift? { } } }`, `i { }`) == ["extras: stuck no_place"]
  expect judged(`i { gift? { } }`, `i { gift { } }`) == ["gift: stuck missing"]
}

test "so does a new one that's required, and no decision is offered for it" {
  expect judged(`i { }`, `i { consent { } }`) == ["consent: stuck missing"]
  expect findings(sketch(`i { }`), sketch(`i { consent { } }`))[0].offers == []
}

test "a lifted flag needs a person, even if every invoice has something to move into it" {
  found =
    findings(sketch(`i { note item+ { gift? { } } }`), sketch(`i { item+ { } gift? { note } }`))
  expect found.map(it => it.summary()) == ["gift: stuck uneven", "note: converts as_sent"]
  expect found[0].examples[0].listing.marked.size == 2
  expect judged(`i { note item+ { box { gift? { } } } }`, `i { item+ { } box { gift? { note } } }`)
    == ["box: stuck uneven", "note: converts as_sent"]
  expect judged(
    `i { note item+ { lot* { gift? { } } } }`,
    `i { item+ { lot* { } } gift? { note } }`,
  ) == ["gift: stuck uneven", "note: converts as_sent"]
}

test "a lifted group's repeats can still differ when its first few fields are removed" {
  before = `i { item+ { to | { a | { b c d } e+ { } } } }`
  expect judged(before, `i { item+ { } to | { e+ { } } }`).any(it => it.starts_with("to: stuck"))
}

test "and when any number of them have moved out, wherever the one that stays is listed" {
  count = each(3, 10)
  gone = List.filled_by(count, it => "f{it}?").join(" ")
  details = each("{gone} order_ref?", "order_ref? {gone}")
  found = findings(
    sketch("i \{ item+ \{ product details \{ {details} } } }"),
    sketch("i \{ item+ \{ product {gone} } details \{ order_ref? } }"),
  )

  expect found[0].summary().starts_with("details: stuck")
  expect found[0].examples.all(it => it.listing.text.contains("<order_ref>"))
  expect found[1..].map(it => it.verdict()) == List.filled(count, Verdict.converts)
}

test "a field that joins a gathered group has no place if only another item sent that group" {
  expect judged(`i { item+ { sku lot? box* { kg? } } }`, `i { item+ { sku } box* { kg? lot* } }`)
    == ["lot: stuck no_place", "box: converts as_sent"]
}

test "a limit on one of two fields that swap names breaks an invoice in which both are over it" {
  old_layout = sketches.priced(`i { net gross }`)
  new_layout = with_format(sketches.priced(`i { gross=net net=gross }`), "gross", :number(2, 2))
  found = findings(old_layout, new_layout)
  expect found.map(it => it.summary()) == ["net: stuck bad_value", "gross: misread"]
  expect found[0].misreadings.size == 1
  expect found[0].examples[0].reasons.rejection.field == sketches.id_of("gross")
}

fn decided(judging: Draft) -> List<Text> { judging.findings().map(it => it.summary()) }

test "a break that decisions settle converts, and keeps an example" {
  expect decided(drafts.new_fields())
    == ["version", "ncm", "tax", "phone"].map(it => "{it}: converts as_sent")
  expect decided(drafts.one_fee()) == ["fee: converts as_sent"]
  expect decided(drafts.a_fee_for_each_item()) == ["fee: converts as_sent"]
  expect decided(draft(`i { p | { a b } }`, `i { p { a b } }`, [fill("a", "1"), fill("b", "1")]))
    == ["p: converts as_sent"]
}

test "one that they settle in part has an example that still stops" {
  expect decided(drafts.one_city()) == ["city: stuck differing uneven", "fee: converts as_sent"]
  expect decided(drafts.no_fax())
    == ["cheque: stuck missing", "email: converts as_sent", "contact: converts as_sent"]
  expect decided(drafts.one_shipment()) == ["ship: stuck differing"]
  expect decided(drafts.a_fee_for_each_payment()) == ["fee: stuck copied_amount"]
}

test "an example shows its own change's decision at work, and keeps clear of the others" {
  found = draft(`i { a? b? g? { c? } }`, `i { a z=b? }`, [fill("a", "1"), let_go("g")]).findings()
  expect found.map(it => it.examples[0].converted?.decided.map(count => count.0.name).join(" "))
    == ["filled", "", "let_go"]
}

test "the search looks past the values that are translated" {
  codes = drafts.new_codes()
  expect decided(codes) == ["how: stuck differing bad_value"]
  expect decided(Draft {
    ..codes,
    decisions: [translate("how", "cash>01 visa>01 elo>01 cheque>03")],
  }) == ["how: stuck differing"]

  expect decided(Draft {
    ..codes,
    decisions: [translate("how", "cash>01 visa>01 elo>01 cheque>01")],
  }) == ["how: converts as_sent"]
}

test "and past the fields that are let go or added up" {
  expect decided(draft(`i { g { a? b? c? d? } }`, `i { }`, ["a", "b", "c"].map(it => let_go(it))))
    == ["g: stuck no_place"]
  expect decided(draft(`i { item+ { g { fee? sum? } } }`, `i { g { fee? sum? } item+ { } }`, [
    add_up("fee"),
  ])) == ["g: stuck merged_amount differing"]
}

test "options that are added up can't convert if two items choose differently" {
  both: List<decisions.Decision> = [add_up("fee"), add_up("sum")]
  expect decided(
    draft(`i { item+ { g? | { fee sum } } }`, `i { g? | { fee sum } item+ { } }`, both)
  ) == ["g: stuck several_options"]
}

test "a translation of values that still fit changes meaning, unless the change breaks anyway" {
  shifted = drafts.shifted_codes()
  expect decided(shifted) == ["kind: misread"]
  expect decided(Draft { ..shifted, decisions: [] }) == ["kind: safe"]
  expect decided(Draft { ..shifted, decisions: [translate("kind", "1>1")] }) == ["kind: safe"]
  expect decided(Draft { ..shifted, new_layout: with_codes(`i { kind }`, "kind", "2 3") })
    == ["kind: converts as_sent"]
}

test "a sum that outgrows its field doesn't worsen the verdict, but a single amount does" {
  adding = drafts.a_fee_for_each_item()
  large = Layout.from_fields(adding.old_layout.fields.map(it => layouts.Field {
    ..it,
    examples: ["999", "998"],
  }))

  expect decided(Draft { ..adding, old_layout: large }) == ["fee: converts as_sent"]
  expect decided(Draft {
    ..adding,
    new_layout: with_format(adding.new_layout, "fee", :number(2, 2)),
  }) == ["fee: stuck bad_value"]
}

test "a change whose invoices are all misread isn't made safe by a decision" {
  (before, after) = (`i { a { x? } b { x=y? } }`, `i { b=a { x } a=b { x=y? } }`)
  expect draft(before, after, [fill("x", "1")]).findings().all(it => it.verdict() is not :safe)
}

// Tries the review against invoices that its own search knows nothing of.
test "a draft is never called better than made-up invoices show it to be" (seed: u32) {
  set_time_limit(120s)
  (old_layout, new_layout) = random_layouts.revision(seed, 1 + seed % 5)
  found = findings(old_layout, new_layout)
  verdicts = found.map(it => it.verdict())
  for turn in 0..24 {
    make = Int(seed) + turn
    invoice = if turn < 12 {
      made_up.invoice(old_layout, make)
    } else {
      random_invoices.invoice(old_layout, make)
    }

    if not validation.problems(new_layout, invoice).is_empty() {
      expect verdicts.any(it => it is not :safe)
    }

    if conversion.convert(old_layout, new_layout, invoice).outcome is :stopped(_) {
      expect verdicts.any(it => it is :stuck | :misread)
    }
  }
}

test "what's said beneath an example is true of the text that's shown" (seed: u32) {
  (old_layout, new_layout) = random_layouts.revision(seed, 1 + seed % 5)
  for finding in findings(old_layout, new_layout) {
    for example in finding.examples {
      shown = xml_reading.read(example.listing.text)
      expect validation.problems(new_layout, shown).has(example.reasons.rejection)
      outcome = conversion.convert(old_layout, new_layout, shown).outcome
      if example.reasons.trouble is some(trouble) {
        expect outcome is :stopped(troubles) and troubles.has(trouble)
      } else {
        expect (outcome is :converted(_, _)) == (example.reasons.other_troubles == 0)
      }
    }
  }
}
