// Fills in the required values that an invoice still lacks once it has been carried over. That
// comes last, so it can't make a group or settle a conflict.
import ./carrying { Origins }
import ./documents { Element }
import ./layouts { Field, Layout }
import ./occurrences { Occurrence }
import ./plans { Plan }

pub fn filled(layout: Layout, plan: Plan, field: Field, element: Element) -> Element {
  claim if plan.is_empty() { result == element }
  claim result.name == element.name

  if plan.is_empty() { element } else { filled_inside(layout, plan, field, element) }
}

fn filled_inside(layout: Layout, plan: Plan, field: Field, element: Element) -> Element {
  claim result.name == element.name

  children =
    layout.children(field.id).flat_map(member => filled_member(layout, plan, member, element))
  Element { name: element.name, text: element.text, children }
}

fn filled_member(layout: Layout, plan: Plan, member: Field, group: Element) -> List<Element> {
  own = group.children.filter(it => it.name == member.name)
  if own.is_empty() and plan.fill_for(member.id) is some(text) {
    return [Element { name: member.name, text }]
  }

  own.map(it => filled_inside(layout, plan, member, it))
}

// Given the origins of the elements before filling, returns those of the elements after it.
pub fn origins_after(
  before: [Occurrence],
  origins: [Origins],
  after: [Occurrence],
) -> List<Origins> {
  var all = List<Origins>(), next = 0
  for element in after {
    if next < before.size and before[next].place == element.place {
      all.push(origins[next])
      next += 1
    } else {
      all.push([])
    }
  }

  all
}
