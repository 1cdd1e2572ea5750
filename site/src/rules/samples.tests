import ./drafts { Draft, draft }
import ./sketches { id_of, let_go }

fn sampled(drafted: Draft) -> List<Id> {
  of_group(drafted.old_layout, drafted.new_layout, drafted.plan(), id_of("g"))
}

const many = "a? b? c? d? e? f?"

test "a few of a wide group's fields stand for it" {
  lifting = draft("i \{ item+ \{ g \{ {many} } } }", "i \{ item+ \{ } g \{ {many} } }")
  expect sampled(lifting) == ["a", "b", "c"].map(id_of)
}

test "fields that are let go don't crowd out one that isn't" {
  made = many.words().list().map(it => let_go(it[..1]))
  expect sampled(draft("i \{ g \{ {many} last? } }", "i \{ }", made)).has(id_of("last"))
}

test "fields that have moved out don't crowd out one that the group still holds" {
  emptying = draft("i \{ g \{ {many} last? } }", "i \{ {many} g \{ last? } }")
  expect sampled(emptying).has(id_of("last"))
}
