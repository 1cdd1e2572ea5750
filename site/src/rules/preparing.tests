import ./drafts { Draft, draft, new_codes, no_fax, shifted_codes }
import ./sketches { let_go, sketch, translate, with_format }

test "lifted values are compared once they're translated" {
  expect new_codes().gives(
    `i { pay { sum:1 how:visa } pay { sum:2 how:elo } }`,
    `i { how:03 pay { sum:1 } pay { sum:2 } }`,
  )
  expect new_codes().reasons(`i { pay { sum:1 how:cash } pay { sum:2 how:visa } }`) == [
    "`i/how` has room for one, but `pay[1]` has “01” (sent as “cash”); `pay[2]` has “03” (sent as “visa”).",
  ]
  expect new_codes().reasons(`i { pay { sum:1 how:cheque } }`)
    == ["Once converted, `i/how` is “cheque”, and has to be one of 01, 03."]
}

test "a value is matched exactly and translated once, and only in its own field" {
  expect shifted_codes().gives(`i { kind:1 }`, `i { kind:2 }`)
  expect shifted_codes().gives(`i { kind:2 }`, `i { kind:3 }`)
  old_layout = sketch(`i { a+ b }`)
  new_layout = with_format(old_layout, "a", :text(9))
  expect Draft { old_layout, new_layout, decisions: [translate("a", "x>y y>x")] }.gives(
    `i { a:x a:y a:X a:xx b:x }`,
    `i { a:y a:x a:X a:xx b:x }`,
  )
}

test "a table that has a spoiled row isn't used at all" {
  spoiled = Draft { ..shifted_codes(), decisions: [translate("kind", "1>2 2>4")] }
  expect spoiled.gives(`i { kind:1 }`, `i { kind:1 }`)
}

test "a group is let go apart from what moved out, but an either-or group needs its option" {
  expect no_fax()
    .gives(`i { n:1 contact { fax:9 email:e } pay { pix:p } }`, `i { n:1 email:e pay { pix:p } }`)
  expect no_fax().reasons(`i { n:1 pay { cheque:7 } }`)
    == ["Once converted, `i/pay` needs one of `pix`."]
}

test "what's removed from a field that moved out needs a decision of its own" {
  (before, after) = (`i { box { fax to { city zip } } }`, `i { to { city } }`)
  invoice = `i { box { fax:9 to { city:A zip:1 } } }`
  expect draft(before, after, [let_go("box")]).reasons(invoice)
    == ["“1”, at `i/box/to/zip`, has no place to go."]
  expect draft(before, after, [let_go("fax"), let_go("zip")]).gives(invoice, `i { to { city:A } }`)
}

test "a flag goes with its group, but not just because all that it held is let go" {
  (before, invoice) = (`i { pay? | { cash { change? } pix } }`, `i { pay { cash { change:2 } } }`)
  expect draft(before, `i { }`, [let_go("pay")]).gives(each(invoice, `i { pay { cash } }`), `i`)
  expect draft(before, `i { }`, [let_go("change")]).reasons(invoice)
    == ["`i/pay/cash` says something by being there, and has no place to go."]
}

test "lifted groups needn't agree on what's let go" {
  expect draft(`i { item+ { to { city fax } } }`, `i { to { city } item+ { } }`, [let_go("fax")])
    .gives(
      `i { item { to { city:A fax:1 } } item { to { city:A fax:2 } } }`,
      `i { to { city:A } item item }`,
    )
}
