// Says which field of a layout each element of an invoice is.
import ./documents { Element, Place, Step, is_earlier }
import ./layouts { Id, Layout }

part proofs/occurrences

// The positions of the amounts that make up a sum, among all that was sent.
pub type Addends = List<Size> where not it.is_empty()

// What a decision made a value from, as preparing.stet records it.
pub type Basis = as_sent | translated(from: Text) | added_up(Addends)

// `field` is none for an element that the layout doesn't know. A bare flag has nothing in it that
// would still show that it was sent.
pub data Occurrence {
  field: Id?,
  text: Text,
  place: Place,
  is_bare_flag: Bool,
  basis: Basis = :as_sent,
}

pub fn Occurrence.is_value(self) -> Bool { not @text.is_empty() }

pub fn Occurrence.needs_a_place(self) -> Bool { @is_value() or @is_bare_flag }

// The text of every element, in the order that they're written.
pub spec fn texts(element: Element) -> [Text] {
  [element.text] + element.children.flat_map(child => texts(child))
}

// The field that the names of a place lead to, from the root down.
pub spec fn field_at(layout: Layout, place: [Step]) -> Id? {
  step = try place.last()
  if place.size == 1 { return layout.child_named(none, step.name)?.id }
  layout.child_named(try field_at(layout, place[..place.size - 1]), step.name)?.id
}

// Whether the element at a place has this text. The place is followed from `level` down.
pub spec fn has_text_at(element: Element, place: [Step], level: Int, text: Str) -> Bool {
  require 0 <= level
  decreases place.size - level

  if level >= place.size { return element.text == text }
  any index, child in element.children {
    child.name == place[level].name
      and element.number_of(index) == place[level].number
      and has_text_at(child, place, level + 1, text)
  }
}

// Whether all that's in an element, at any depth, is groups that aren't flags.
pub spec fn says_nothing(layout: Layout, group: Id, element: Element) -> Bool {
  every child in element.children {
    layout.child_named(group, child.name) is some(member)
      and member.shape is not :value(_)
      and not layout.is_flag(member.id)
      and says_nothing(layout, member.id, child)
  }
}

// For every element, in the order that they're written, whether it's a flag with no value or flag
// in it.
pub spec fn bare_flags(layout: Layout, field: Id?, element: Element) -> [Bool] {
  own = field is some(id) and layout.is_flag(id) and says_nothing(layout, id, element)
  [own] + element.children.flat_map(child => {
    bare_flags(
      layout,
      if field is none { none } else { layout.child_named(field, child.name)?.id },
      child,
    )
  })
}

// Whether each field's occurrences are in the order of their repeats, so no two have one place.
pub spec fn are_in_order(all: [Occurrence]) -> Bool {
  every later in 0..all.size {
    every earlier in 0..later {
      if all[later].field is not none and all[earlier].field == all[later].field {
        is_earlier(all[earlier].place, all[later].place)
      }
    }
  }
}

// Lists every element, in the order that they're written.
pub fn list(layout: Layout, document: Element) -> List<Occurrence> {
  claim result.map(it => it.text) == texts(document)
  claim result.map(it => it.is_bare_flag)
    == bare_flags(layout, layout.child_named(none, document.name)?.id, document)
  claim every it in result {
    it.field == field_at(layout, it.place) and has_text_at(document, it.place, 1, it.text)
  }

  claim are_in_order(result)

  root = layout.child_named(none, document.name)?.id
  found = list_from(layout, root, document, document.root_place())
  proof fields_are_in_order(layout, found)
  found
}

// Lists one part of an invoice, which is at `place`.
pub fn list_at(layout: Layout, element: Element, place: Place) -> List<Occurrence> {
  require not place.is_empty()
  claim if place == element.root_place() { result == list(layout, element) }

  list_from(layout, find_field(layout, place), element, place)
}

fn find_field(layout: Layout, place: [Step]) -> Id? {
  claim result == field_at(layout, place)

  step = try place.last()
  if place.size == 1 { return layout.child_named(none, step.name)?.id }
  layout.child_named(try find_field(layout, place[..place.size - 1]), step.name)?.id
}

fn list_from(layout: Layout, field: Id?, element: Element, place: Place) -> List<Occurrence> {
  proved require not place.is_empty() and field == field_at(layout, place)
  claim result.map(it => it.text) == texts(element)
  claim result.map(it => it.is_bare_flag) == bare_flags(layout, field, element)
  claim every it in result { is_found_in(layout, element, place, it) }
  claim paths_are_in_order(result)

  is_bare_flag = field is some(id) and layout.is_flag(id) and is_bare(layout, id, element)
  var found: List<Occurrence> = [Occurrence { field, text: element.text, place, is_bare_flag }]
  places = element.child_places(place)
  for index, child in element.children {
    // All that's been found is in earlier children, which is why the list stays in order.
    invariant every it in found { is_before_child(element, index, place.size, it.place) }

    member = if field is none { none } else { layout.child_named(field, child.name)?.id }
    inside = list_from(layout, member, child, places[index])
    proof child_comes_next(layout, element, place, index, places[index], found, inside)
    found.append(inside)
  }

  found
}

// Whether a group holds no value and no flag, at any depth.
fn is_bare(layout: Layout, group: Id, element: Element) -> Bool {
  claim result == says_nothing(layout, group, element)

  for child in element.children {
    member = layout.child_named(group, child.name) else return false
    if not member.holds_fields() or layout.is_flag(member.id) { return false }
    if not is_bare(layout, member.id, child) { return false }
  }

  true
}
