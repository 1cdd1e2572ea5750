import ./sketches { id_of, sketch }

const shop = `invoice { number item+ { price delivery? { street } } pay | { pix card } }`

test "fields are found by their place in the tree" {
  layout = sketch(shop)
  expect layout.path(id_of("street")) == "invoice/item/delivery/street"
  expect layout.at_path("invoice/item/price")?.id == id_of("price")
  expect layout.at_path("invoice/price") is none
  expect layout.children(root_id).map(it => it.name) == ["number", "item", "pay"]
  expect layout.branch(id_of("item")).map(it => it.name) == ["item", "price", "delivery", "street"]
}

test "an option is never demanded by itself" {
  layout = sketch(shop)
  demanded = layout.fields.filter(field => layout.demands(field)).map(it => it.name)
  expect demanded == ["invoice", "number", "item", "price", "street", "pay"]
}

fn changed(identity: Str, change: fn(edit Field)) -> Layout {
  var fields = copy sketch(shop).fields
  for edit field in fields {
    if field.id == id_of(identity) { change(edit field) }
  }

  Layout.from_fields(fields)
}

test "only a tree with well-named fields is a layout" {
  expect Layout.from_fields([]) fails :no_root
  expect changed("price", it => it.id = id_of("number")) fails :repeated_id
  expect changed("price", it => it.name = each("", "1st", "a b", "a/b", "é")) fails :bad_name(_)
  expect changed("pix", it => it.name = "card") fails :name_taken("card")
  expect changed("pix", it => it.parent = id_of("number")) fails :outside_a_group("pix")
  expect changed("pix", it => it.parent = none) fails :outside_a_group("pix")
  expect changed("item", it => it.parent = id_of("delivery")) fails :inside_itself("item")
}

fn nested(levels: Int) -> List<Field> {
  List.filled_by(levels, id => {
    Field { id, parent: if id > 0 { id - 1 } else { none }, name: "a", shape: :group }
  })
}

test "nesting has a limit" {
  expect Layout.from_fields(nested(max_levels)).fields.size == max_levels
  expect Layout.from_fields(nested(max_levels + 1)) fails :too_deep
}
