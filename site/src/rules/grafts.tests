import ./random_invoices
import ./random_layouts
import ./sketches { document, sketch }

test "a graft gives the host just the part that's rejected" {
  old_layout = sketch(`i { a? b* c? }`)
  new_layout = sketch(`i { z=a? b? c }`)
  grafts = donors(old_layout, new_layout).map(it => it.graft(old_layout, document(`i { b:1 c:2 }`)))
  expect Set.of(grafts.map(it => it.children.map(child => child.name).join(" "))).keys().sorted()
    == ["a b c", "b", "b b b c"]
}

test "any invoice with any graft still passes the old layout" (seed: u32) {
  (old_layout, new_layout) = random_layouts.swapping_revision(seed)
  host = random_invoices.invoice(old_layout, seed)
  for donor in donors(old_layout, new_layout) {
    expect validation.problems(old_layout, donor.graft(old_layout, host)) == []
  }
}
