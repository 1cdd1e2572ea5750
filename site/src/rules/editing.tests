import ./changes
import ./layouts { root_id }
import ./random_layouts
import ./sketches { id_of, sketch }

const shop = `i { number item+ { sku to? { street } } note? }`

fn Layout.is_like(self, text: Str) -> Bool { @branch(root_id) == sketch(text).branch(root_id) }

fn moved(identity: Str, parent: Id, next: Id?) -> Layout {
  layout = sketch(shop)
  move(layout, layout.field(id_of(identity)), parent, next)
}

test "a group moves with all that it holds" {
  expect moved("to", root_id, id_of("item"))
    .is_like(`i { number to? { street } item+ { sku } note? }`)
  expect moved("number", id_of("to"), none)
    .is_like(`i { item+ { sku to? { street number } } note? }`)
}

test "a move that would spoil the tree is refused" {
  expect moved("item", id_of("to"), none) fails :inside_itself("item")
  expect moved("sku", id_of("note"), none) fails :outside_a_group("sku")
}

test "a name that's taken is refused, and a free one can be found" {
  layout = sketch(`i { a a2 b }`)
  expect update(layout, Field { ..layout.field(id_of("b")), name: "a" }) fails :name_taken("a")
  expect free_name(layout, root_id, "a") == "a3" and free_name(layout, root_id, "c") == "c"
}

expect remove(sketch(shop), id_of("item")).is_like(`i { number note? }`)
expect remove(sketch(shop), root_id) fails :no_root

fn reverted(draft: Str, identity: Str) -> Layout {
  revert(sketch(draft), sketch(shop), id_of(identity))
}

test "reverting a field leaves the other edits alone" {
  expect reverted(`i { item+ { sku to? { street } n=number* } }`, "number")
    .is_like(`i { number item+ { sku to? { street } } }`)
  expect reverted(`i { number note? }`, "item").is_like(shop)
  expect reverted(`i { number to? { } note? }`, "item")
    .is_like(`i { number to? { } item+ { sku } note? }`)
  expect reverted(`i { item+ { sku to? { street } } box { number new note? } }`, "box")
    .is_like(shop)
}

expect reverted(`i { number street }`, "street") fails :outside_a_group("street")

// The claims say what an edit does if it's allowed. These two say that it is.
test "any field but the root can be removed" (seed: u32) {
  (layout, _) = random_layouts.revision(seed, 0)
  for field in layout.fields {
    expect (remove(layout, field.id) succeeds) == (field.id != root_id)
  }
}

test "a draft's only change can be reverted, which gives back the published fields" (seed: u32) {
  (published, draft) = random_layouts.revision(seed, 1)
  for change in changes.between(published, draft) {
    expect revert(draft, published, change.id()).fields.sorted_by(it => it.id) == published.fields
  }
}
