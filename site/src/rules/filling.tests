import ./drafts { Draft, draft, new_fields, one_city }
import ./sketches { fill, sketch, translate, with_codes }

test "a value is filled in each repeat and made group that lacks it, and no optional group is made" {
  expect new_fields().gives(
    `i { item { sku:A ncm:09012100 } item { sku:B } }`,
    `i { version:2 item { sku:A ncm:09012100 tax { cst:000 } }`
      + ` item { sku:B ncm:00000000 tax { cst:000 } } }`,
  )
  expect new_fields().gives(
    `i { item { sku:A ncm:1 } contact }`,
    `i { version:2 item { sku:A ncm:1 tax { cst:000 } } contact { phone:0 } }`,
  )
}

fn two_items(first: Str, second: Str) -> Text {
  "i \{ item \{ sku:A {first} } item \{ sku:B {second} } }"
}

test "filling in replaces no lifted value, and settles no conflict" {
  items = `item { sku:A } item { sku:B }`
  expect one_city().gives(two_items("", ""), "i \{ city:Recife fee:0.00 {items} }")
  expect one_city()
    .gives(two_items("city:Natal", "city:Natal"), "i \{ city:Natal fee:0.00 {items} }")
  expect one_city().reasons(two_items("city:Recife", ""))
    == ["`i/city` has room for one, but `item[1]` has “Recife”; `item[2]` has none."]
  expect one_city().reasons(two_items("city:Recife", "city:Natal"))
    == ["`i/city` has room for one, but `item[1]` has “Recife”; `item[2]` has “Natal”."]
}

test "filling in doesn't make two lifted groups alike" {
  lifted =
    draft(`i { item+ { sku to { zip? } } }`, `i { to { zip } item+ { sku } }`, [fill("zip", "0")])
  expect lifted.outcome(two_items(`to { zip:0 }`, "to")) is :stopped([:conflict(_)])
}

test "filling in picks no option, and makes no flag" {
  expect draft(`i { }`, `i { p | { x y { z } } }`, [fill("x", "1"), fill("z", "1")]).reasons("i")
    == ["Once converted, `i/p` needs one of `x`, `y`."]
  expect draft(`i { gift? { } }`, `i { gift { note } }`, [fill("note", "1")]).reasons("i")
    == ["Once converted, `i` has no `gift`, which is required."]
}

test "a filled value isn't translated" {
  both = Draft {
    old_layout: with_codes(sketch(`i { g+ { kind? } }`), "kind", "1 2"),
    new_layout: with_codes(sketch(`i { g+ { kind } }`), "kind", "1 2 3"),
    decisions: [fill("kind", "1"), translate("kind", "1>3")],
  }

  expect both.gives(`i { g g { kind:1 } }`, `i { g { kind:1 } g { kind:3 } }`)
}

test "a fill that would be refused isn't used, as when it's in a file that was edited by hand" {
  expect draft(`i { }`, `i { fee }`, [fill("fee", "5.00")]).outcome("i") is :stopped(_)
}
