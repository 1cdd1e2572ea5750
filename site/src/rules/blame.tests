import ./sketches { document, id_of, sketch }
import ./conversion

fn blamed(old_sketch: Str, new_sketch: Str, invoice: Str) -> List<Id> {
  (old_layout, new_layout, sent) = (sketch(old_sketch), sketch(new_sketch), document(invoice))
  :stopped(troubles) = conversion.convert(old_layout, new_layout, sent).outcome else return []
  blame = Blame(old_layout, new_layout)
  troubles.flat_map(trouble => blame.for_trouble(trouble, occurrences.list(old_layout, sent)))
}

test "a field that moves into a group is blamed for what that group then lacks" {
  expect blamed(`i { zip to? { street } }`, `i { to? { road=street zip } }`, `i { zip:1 }`)
    == [id_of("zip")]
}

test "a group that's now required is blamed for its missing fields" {
  expect blamed(`i { to? { street+ } }`, `i { to { street } }`, `i { }`) == [id_of("to")]
}

test "a group that's no longer either-or is blamed for the option that wasn't sent" {
  expect blamed(`i { id | { cnpj cpf } }`, `i { id { cnpj cpf+ } }`, `i { id { cnpj:1 } }`)
    == [id_of("id")]
}

test "a removed option is blamed for its value, and for the empty group that it leaves" {
  expect blamed(
    `i { pay | { pix slip { code } } }`,
    `i { pay | { pix } }`,
    `i { pay { slip { code:1 } } }`,
  ) == [id_of("slip"), id_of("slip")]
}

test "a field that moves into an either-or group is blamed for the second option" {
  expect blamed(
    `i { cash pay | { pix } }`,
    `i { pay | { pix cash } }`,
    `i { cash:1 pay { pix:2 } }`,
  ) == [id_of("cash")]
}

expect blamed(`i { }`, `i { tax { rate } }`, `i { }`) == [id_of("tax")]
