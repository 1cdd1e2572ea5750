// Outlines a layout from one invoice, so that an analyst needn't add every field by hand.
import ./documents { Element }
import ./formats { Format, Length, Places }
import ./layouts { Field, Flaw, Layout, root_id }

// It's a first guess: one invoice can't show which fields are optional or either-or.
pub fn layout_of(document: Element) -> Layout fails Flaw {
  var fields = List<Field>()
  add_field(edit fields, Field { id: root_id, parent: none, name: document.name, shape: :group }, [
    document,
  ])
  Layout.from_fields(fields)
}

// `elements` are all those that the invoice has for this field.
fn add_field(edit fields: List<Field>, field: Field, elements: [Element]) {
  values = Set.of(elements.map(it => it.text).filter(text => not text.is_empty())).keys()
  if field.parent is not none and not values.is_empty() {
    return fields.push(Field {
      ..field,
      shape: :value(format_of(values)),
      examples: values[..min(values.size, 3)],
    })
  }

  fields.push(field)
  children = elements.flat_map(it => it.children)
  for name in Set.of(children.map(child => child.name)) {
    member = Field {
      id: fields.size,
      parent: field.id,
      name,
      shape: :group,
      is_required: elements.all(it => it.count_named(name) > 0),
      repeats: elements.any(it => it.count_named(name) > 1),
    }

    add_field(edit fields, member, children.filter(child => child.name == name))
  }
}

// Takes the first likely format that fits every value. Long runs of digits are usually identifiers.
fn format_of(values: [Text]) -> Format {
  var likely: List<Format> = [:date]
  if Length.of(values[0].size) is some(count) and count >= 8 { likely.push(:digits(count)) }
  places = values.map(value => value.cut('.').1?.size else 0).max() else 0
  if Places.of(places) is some(decimals) { likely.push(:number(13, decimals)) }
  likely.append([:text(60), :text(500)])
  likely.first_where(format => values.all(value => format.accepts(value))) else :text(5000)
}
