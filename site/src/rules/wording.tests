import ./drafts { Draft, unpriced }
import ./editing
import ./random_invoices
import ./random_layouts
import ./sketches { document, sketch, with_format }
import ./conversion

fn said_of(old_sketch: Str, new_sketch: Str) -> List<Text> {
  (old_layout, new_layout) = (sketch(old_sketch), sketch(new_sketch))
  changes.between(old_layout, new_layout).map(it => change(it, old_layout, new_layout))
}

test "each edit is put in words" {
  expect said_of(`i { g { a?  b+ } x { y z } }`, `i { g | { } c=a+ b? n* { m } }`) == [
    "Was a group, and is now an either-or group.",
    "Renamed from `a`. Moved from `i/g` to `i`. Now required. May now repeat.",
    "Moved from `i/g` to `i`. Now optional. May no longer repeat.",
    "New: optional, repeats; a group. It has `m`.",
    "Removed. It had `y`, `z`.",
  ]
}

test "a group that's no longer either-or names just the options that stay and are required" {
  regrouped = "Was an either-or group, and is now a group."
  expect said_of(`i { n p | { a b c } }`, `i { c p { z=a b? n new } }`)[1]
    == "{regrouped} `z` is now required."
  expect said_of(`i { p | { a b } }`, `i { p { a? b? } }`) == [regrouped]
}

test "a list that's gathered out of repeats says what it gives up" {
  expect said_of(`i { item+ { tag* } }`, `i { item+ { } tag* }`)
    == ["Moved from `i/item` to `i`. It no longer says which `item` each one belongs to."]
}

test "each problem is put in words" {
  layout = with_format(sketch(`i { a b c p+ | { x y } }`), "c", :number(3, 2))
  invoice = document("i \{ a a c:1,5 d p:` p \{ x:1 y:2 } }")
  expect validation.problems(layout, invoice).map(it => problem(it, layout)) == [
    "`i` has 2 of `a`, and only one is allowed.",
    "`i` has no `b`, which is required.",
    "`i/a[1]` is empty, and has to be text of up to 20 characters.",
    "`i/a[2]` is empty, and has to be text of up to 20 characters.",
    "`i/c` is “1,5”, and has to be a number of up to 3 digits and 2 decimals.",
    "`i/d` isn't in the layout.",
    "`i/p[1]` needs one of `x`, `y`.",
    "`i/p[1]` is a group, so it can't hold the text “\u{02cb}”.",
    "`i/p[2]` has `x` and `y`, and only one is allowed.",
  ]
}

test "each trouble is put in words" {
  drafted = unpriced(`i { fax gift? { } item+ { to? } }`, `i { item+ { } to? n }`)
  expect drafted.reasons(`i { fax:9 gift item { to:A } item { } }`) == [
    "`i/to` has room for one, but `item[1]` has “A”; `item[2]` has none.",
    "“9”, at `i/fax`, has no place to go.",
    "`i/gift` says something by being there, and has no place to go.",
    "Once converted, `i` has no `n`, which is required.",
  ]
}

test "a swap of names is put in words" {
  (old_layout, new_layout) = (sketch(`i { a b }`), sketch(`i { b=a a=b }`))
  expect misreading(review.misreadings(old_layout, new_layout)[0], old_layout, new_layout)
    == "What's sent as `i/a` is now read as the field that was `i/b`, and no check can tell."
      + " It belongs at `i/b`."
}

test "a trouble that no example can show is put in words" {
  (old_layout, new_layout) = (sketch(`i { pay+ { sum } }`), sketch(`i { pay=other+ { sum } }`))
  found = review.findings(old_layout, new_layout).filter(it => it.change.edits == [:moved])
  expect found.flat_map(it => warnings(it, old_layout, new_layout)) == [
    "Some invoices pass only because they're misread, and this stops them being converted."
      + " `i/pay/sum` has room for one, but `pay[1]` has “Sample A”; `pay[2]` has “Sample B”.",
  ]
}

fn only_reason(drafted: Draft, invoice: Str) -> Text {
  [only] = drafted.reasons(invoice) else panic("there's one trouble")
  only
}

test "a long conflict names the repeats that differ" {
  lifting = unpriced(`i { item+ { to } }`, `i { item+ { } to }`)
  expect only_reason(lifting, "i \{ {`item { to:A } `.repeat(5)} item \{ to:B } }")
    == "`i/to` has room for one, but `item[1]` has “A”; `item[6]` has “B”; and so on, for 4 more."
}

test "a conflict over a flag says which repeats sent it" {
  old_layout = sketch(`i { message item+ { box { seal { } gift? { } } } }`)
  new_layout = sketch(`i { item+ { } box { seal { } gift? { message } } }`)
  (gift, other) = (`item { box { seal gift } } `, `item { box { seal } } `)
  expect only_reason(
    Draft { old_layout, new_layout },
    "i \{ message:Oi {other.repeat(4)} {gift} {other} }",
  )
    == "`i/box` has room for one, but `item[5]` has `gift`;"
      + " `item[1]` and `item[2]` and `item[3]` and 2 more have no `gift`."
}

fn lifted_addresses(first: Str, second: Str) -> Text {
  old_layout = with_format(sketch(`i { item+ { to } }`), "to", :text(5000))
  new_layout = with_format(sketch(`i { item+ { } to }`), "to", :text(5000))
  only_reason(Draft { old_layout, new_layout }, "i \{ item \{ to:{first} } item \{ to:{second} } }")
}

test "a conflict shows how long addresses differ, and which field each repeat has" {
  avenue = "Avenida_Presidente_Juscelino_Kubitschek"
  expect lifted_addresses("{avenue}_1327", "{avenue}_1909")
    == "`i/to` has room for one, but `item[1]` has `to` “{avenue}_1327”;"
      + " `item[2]` has `to` “{avenue}_1909”."

  old_layout = sketch(`i { item+ { pay | { pix card } } }`)
  new_layout = sketch(`i { item+ { } pay | { pix card } }`)
  expect only_reason(
    Draft { old_layout, new_layout },
    `i { item { pay { pix:5 } } item { pay { card:5 } } }`,
  )
    == "`i/pay` has room for one, but `item[1]` has `pay`, `pay/pix` “5”;"
      + " `item[2]` has `pay`, `pay/card` “5”."
}

test "long values that differ anywhere are told apart" (before: u8, after: u8) {
  (start, end) = ("ç".repeat(before), "z".repeat(after))
  (one, other) = ("{start}1{end}", "{start}2{end}")
  expect lifted_addresses(one, other) != lifted_addresses(other, one)
}

// If two repeats read the same, it makes no difference which repeat is said to have which.
test "any two repeats that differ are told apart, whichever group is lifted" {
  set_time_limit(120s)
  for seed in 0..200 {
    (layout, _) = random_layouts.revision(seed, 0)
    invoice = random_invoices.invoice(layout, seed)
    for field in layout.fields.filter(it => it.parent is not none) {
      lifted = Field { ..field, name: "lifted", repeats: false }
      draft = editing.move(layout, lifted, layouts.root_id, none)
      :stopped(troubles) = conversion.convert(layout, draft, invoice).outcome else continue
      for found in troubles {
        :conflict(it) = found else continue
        (one, other) = (it.contributions[0], it.contributions[1])
        if one.contents() == other.contents() { continue }
        swapped: List<Contribution> = [
          Contribution { ..one, sent: other.sent },
          Contribution { ..other, sent: one.sent },
        ]
        expect conflict(Conflict { ..it, contributions: [one, other] }, draft)
          != conflict(Conflict { ..it, contributions: swapped }, draft)
      }
    }
  }
}
