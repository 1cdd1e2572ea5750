import ./conversion
import ./random_decisions { decided_draft }
import ./random_invoices
import ./sketches { add_up, id_of, priced, sketch, with_codes }

// Each offer, as "card: remedy field".
fn offered_between(old_layout: Layout, new_layout: Layout) -> List<Text> {
  names = Map.of(old_layout.fields + new_layout.fields, it => (it.id, it.name))
  var found = List<Text>()
  for id, all in Adviser(old_layout, new_layout).offers([]) {
    for it in all {
      found.push("{names[id]}: {it.topic.remedy.name} {names[it.topic.field]}")
    }
  }

  found
}

fn offered(old_sketch: Str, new_sketch: Str) -> List<Text> {
  offered_between(priced(old_sketch), priced(new_sketch))
}

test "a value that could be lacking can be filled in, on the card of the change that asks for it" {
  expect offered(`i { a? }`, `i { a b c? tax { cst more? { d } } }`)
    == ["a: fill a", "b: fill b", "tax: fill cst"]
  expect offered(`i { to? { street zip? } }`, `i { to { street zip? } }`) == ["to: fill street"]
  expect offered(`i { p | { a b } }`, `i { p { a b } }`) == ["p: fill a", "p: fill b"]
  expect offered(`i { item* { city } }`, `i { city item* { } }`) == ["city: fill city"]
  expect offered(`i { a b to? { street } }`, `i { to? { street a b } }`)
    == ["a: fill street", "b: fill street"]
}

test "nothing is offered where it could make no difference" {
  expect offered(`i { a g? { b } }`, `i { box { a } h=g? { c=b } p | { x y { z } } }`) == []
  expect offered(`i { pay+ { sum } }`, `i { pay { sum } }`) == []
  expect offered(`i { pay+ { sum } }`, `i { sum+ pay+ { } }`) == []
  expect offered(`i { fee item+ { } }`, `i { item+ { fee } }`) == []
  expect offered(`i { pay | { cheque } }`, `i { pay | { } }`) == []
}

test "a removed group can be let go, and so can each field that went with it" {
  expect offered(`i { contact? { fax email } }`, `i { email? }`)
    == ["contact: let_go contact", "contact: let_go fax"]
}

test "an amount can be added up on the card of the change that brings several together" {
  expect offered(`i { fee+ }`, `i { fee }`) == ["fee: add_up fee"]
  expect offered(`i { item+ { fee? } }`, `i { fee item+ { } }`)
    == ["fee: fill fee", "fee: add_up fee"]
  expect offered(`i { item+ { ship { fee } } }`, `i { ship { fee } item+ { } }`)
    == ["ship: add_up fee"]
}

expect offered_between(sketch(`i { a b }`), with_codes(sketch(`i { a b }`), "a", "1"))
  == ["a: translate a"]

test "a decision that's no longer called for is marked on the nearest card" {
  (old_layout, new_layout) =
    (priced(`i { item+ { ship { fee } } }`), priced(`i { item+ { box=ship { fee } } }`))
  expect Adviser(old_layout, new_layout)
      .offers([add_up("fee")])[id_of("ship")]
      .map(it => it.objection)
    == [:does_not_apply]
}

test "any value that a converted invoice lacks can be filled in" {
  set_time_limit(120s)
  for seed in 0..2000 {
    draft = decided_draft(seed)
    adviser = Adviser(draft.old_layout, draft.new_layout)
    for turn in 0..4 {
      invoice = random_invoices.invoice(draft.old_layout, seed * 4 + turn)
      for trouble in conversion.convert(draft.old_layout, draft.new_layout, invoice).troubles() {
        if trouble is :unmet(problem, _, _)
            and problem.fault is :missing
            and problem.field is some(field)
            and not draft.new_layout.field(field).holds_fields() {
          expect (seed, adviser.callers(Topic { field, remedy: :fill }).is_empty()) == (seed, false)
        }
      }
    }
  }
}
