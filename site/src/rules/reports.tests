import ./sketches { document, sketch }

fn status(new_sketch: Str, xml: Str) -> Status {
  report(sketch(`i { a? b? }`), sketch(new_sketch), xml).status()
}

test "an invoice's status says the worst that happens to it" {
  expect status(`i { }`, "<i") == :unreadable
  expect status(`i { c }`, "<i><c>1</c></i>") == :not_valid
  expect status(`i { a }`, "<i/>") == :stopped
  expect status(`i { b=a? a=b? }`, "<i><a>1</a></i>") == :misread
  expect status(`i { c=a? b? }`, "<i><a>1</a></i>") == :converts
  expect status(`i { a? b? }`, "<i><b>1</b><a>1</a></i>") == :passes
}

test "every value has a journey" {
  (old_layout, new_layout) =
    (sketch(`i { k m c item+ { to } }`), sketch(`i { k n=m item+ { c } to }`))
  invoice = document(`i { k:1 m:2 c:3 item { to:4 } item { to:4 } }`)
  :converted(_, ledger) = conversion.convert(old_layout, new_layout, invoice).outcome else {
    panic("it converts")
  }

  expect journeys(ledger).map(it => "{it.value} {it.fate.name} {it.from} > {it.to.join(" ")}") == [
    "2 moved i/m > i/n",
    "3 copied i/c > i/item[1]/c i/item[2]/c",
    "4 merged i/item[1]/to > i/to",
    "4 merged i/item[2]/to > i/to",
    "1 kept i/k > i/k",
  ]
}
