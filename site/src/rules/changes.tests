import ./sketches { sketch, with_format }

fn told(old_layout: Layout, new_layout: Layout) -> List<Text> {
  between(old_layout, new_layout).map(change => {
    paths = "{change.mapping.was?.path else "-"} > {change.mapping.now?.path else "-"}"
    "{paths}: {change.edits.map(it => it.label).join(", ")}"
  })
}

test "a field that's moved and renamed is one change" {
  expect told(
    sketch(`i { item+ { to? { street } } }`),
    sketch(`i { item+ { } ship=to { street } }`),
  ) == ["i/item/to > i/ship: renamed, moved, now required"]
}

test "a name that's used again belongs to another field" {
  expect told(sketch(`i { fax }`), sketch(`i { fax=other }`))
    == ["- > i/fax: new", "i/fax > -: removed"]
}

test "a group that comes or goes is one change, but a field that outlives it has its own" {
  expect told(sketch(`i { a { b c } }`), sketch(`i { d { e c } }`))
    == ["- > i/d: new", "i/a/c > i/d/c: moved", "i/a > -: removed"]
}

test "the rules of a field are compared, and its order isn't" {
  draft = with_format(sketch(`i { c | { d } b? a+ }`), "a", :date)
  expect told(sketch(`i { a b+ c { d } }`), draft) == [
    "i/c > i/c: new kind of group",
    "i/b > i/b: now optional, no longer repeats",
    "i/a > i/a: now repeats, new format",
  ]
  expect told(sketch(`i { a b }`), sketch(`i { b a }`)) == []
}

test "options that become required are their group's change, unless they were marked optional" {
  expect told(sketch(`i { p | { a b? } }`), sketch(`i { p { a b } }`))
    == ["i/p > i/p: new kind of group", "i/p/b > i/p/b: now required"]
}
