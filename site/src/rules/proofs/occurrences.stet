part of occurrences

spec fn is_found_in(layout: Layout, element: Element, place: [Step], found: Occurrence) -> Bool {
  found.place.size >= place.size
    and (every level in 0..place.size { found.place[level] == place[level] })
    and found.field == field_at(layout, found.place)
    and has_text_at(element, found.place, place.size, found.text)
}

// Whether a place is the element's own, which has `level` steps, or is in a child before `index`.
spec fn is_before_child(element: Element, index: Int, level: Int, place: [Step]) -> Bool {
  require 0 <= level, 0 <= index <= element.children.size

  place.size <= level
    or place[level].number <= element.children[..index].count(it => it.name == place[level].name)
}

spec fn have_same_names(first: [Step], second: [Step]) -> Bool {
  first.size == second.size
    and every level in 0..first.size { first[level].name == second[level].name }
}

spec fn in_order(first: [Step], second: [Step]) -> Bool {
  opaque

  is_earlier(first, second) or not have_same_names(first, second)
}

spec fn paths_are_in_order(all: [Occurrence]) -> Bool {
  every later in 0..all.size {
    every earlier in 0..later { in_order(all[earlier].place, all[later].place) }
  }
}

proof fn child_comes_next(
  layout: Layout,
  element: Element,
  place: [Step],
  index: Int,
  child_place: [Step],
  found: [Occurrence],
  inside: [Occurrence],
) {
  require 0 <= index < element.children.size, documents.extends(child_place, place)
  require child_place[place.size].name == element.children[index].name
  require child_place[place.size].number == element.number_of(index)
  require every it in found {
    is_found_in(layout, element, place, it)
      and is_before_child(element, index, place.size, it.place)
  }

  require every it in inside {
    is_found_in(layout, element.children[index], child_place, it)
  }

  require paths_are_in_order(found), paths_are_in_order(inside)
  claim every it in inside { is_found_in(layout, element, place, it) }
  claim every it in found + inside { is_before_child(element, index + 1, place.size, it.place) }
  claim paths_are_in_order(found + inside)

  prove every earlier in found {
    every later in inside { in_order(earlier.place, later.place) }
  }
}

// A layout is a tree, so only one path leads to a field.
proof fn a_field_has_one_path(layout: Layout, first: [Step], second: [Step]) {
  require field_at(layout, first) is not none, field_at(layout, first) == field_at(layout, second)
  decreases first.size
  claim have_same_names(first, second)

  if first.size > 1 and second.size > 1 {
    a_field_has_one_path(layout, first[..first.size - 1], second[..second.size - 1])
  }
}

proof fn fields_are_in_order(layout: Layout, all: [Occurrence]) {
  require paths_are_in_order(all), every it in all { it.field == field_at(layout, it.place) }
  claim are_in_order(all)

  prove every first in all {
    every second in all {
      if first.field is not none and first.field == second.field {
        have_same_names(first.place, second.place)
      }
    }
  } by {
    if first.field is not none and first.field == second.field {
      a_field_has_one_path(layout, first.place, second.place)
    }
  }
}
