// Says which field of a layout each element of an invoice is.
import ./documents { Element, Place }
import ./layouts { Id, Layout }

// `field` is none for an element that the layout doesn't know.
pub data Occurrence { field: Id?, text: Text, place: Place }

pub fn Occurrence.is_value(self) -> Bool { not @text.is_empty() }

// The text of every element, in the order that they're written.
pub spec fn texts(element: Element) -> [Text] {
  [element.text] + element.children.flat_map(child => texts(child))
}

// Lists every element, in the order that they're written.
pub fn list(layout: Layout, document: Element) -> List<Occurrence> {
  claim result.map(it => it.text) == texts(document)

  list_from(layout, layout.child_named(none, document.name)?.id, document, document.root_place())
}

fn list_from(layout: Layout, field: Id?, element: Element, place: Place) -> List<Occurrence> {
  claim result.map(it => it.text) == texts(element)

  var found: List<Occurrence> = [Occurrence { field, text: element.text, place }]
  places = element.child_places(place)
  for index, child in element.children {
    member = if field is none { none } else { layout.child_named(field, child.name)?.id }
    found.append(list_from(layout, member, child, places[index]))
  }

  found
}
