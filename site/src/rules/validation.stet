// Whether an invoice is valid under a layout, and if it isn't, why.
import ./documents { Element, Place, Step }
import ./layouts { Field, Id, Layout }

pub type Fault =
  | unknown
  | missing
  | too_many(Int)
  | bad_value(Text)
  | stray_text(Text)
  | no_option
  | several_options(List<Text>)

// `field` is none for an unknown element. The place of a field that's missing, or that's there too
// often, is its parent's.
pub data Problem { fault: Fault, field: Id?, place: Place }

// This is what "valid" means. It's never run: `problems` is proved to agree with it.
pub spec fn is_valid(layout: Layout, document: Element) -> Bool {
  layout.child_named(none, document.name) is some(root) and conforms(layout, root, document)
}

pub spec fn conforms(layout: Layout, field: Field, element: Element) -> Bool {
  if field.shape is :value(format) {
    return element.children.is_empty() and format.accepts(element.text)
  }

  element.text.is_empty()
    and has_right_counts(layout.fields.filter(it => it.parent == field.id), field, element)
    and every child in element.children {
      layout.child_named(field.id, child.name) is some(member) and conforms(layout, member, child)
    }
}

pub spec fn has_right_counts(members: [Field], group: Field, element: Element) -> Bool {
  no_extras = every member in members { member.repeats or element.count_named(member.name) <= 1 }
  no_extras
    and if group.shape is :either {
      members.is_empty() or members.count(member => element.count_named(member.name) > 0) == 1
    } else {
      every member in members {
        not member.is_required or element.count_named(member.name) > 0
      }
    }
}

pub fn problems(layout: Layout, document: Element) -> List<Problem> {
  claim result.is_empty() == is_valid(layout, document)

  place = document.root_place()
  root = layout.child_named(none, document.name) else return [unknown_at(place)]
  problems_in(layout, root, document, place)
}

fn unknown_at(place: Place) -> Problem { Problem { fault: :unknown, field: none, place } }

pub fn problems_in(layout: Layout, field: Field, element: Element, place: Place) -> List<Problem> {
  claim result.is_empty() == conforms(layout, field, element)

  if field.shape is :value(format) {
    var found = element.child_places(place).map(unknown_at)
    if not format.accepts(element.text) {
      found.push(Problem { fault: :bad_value(element.text), field: field.id, place })
    }

    return found
  }

  var found = count_problems(layout.children(field.id), field, element, place)
  if not element.text.is_empty() {
    found.push(Problem { fault: :stray_text(element.text), field: field.id, place })
  }

  spec is_sound = found.is_empty()
  places = element.child_places(place)
  for index, child in element.children {
    invariant found.is_empty()
      == (is_sound and every done in element.children[..index] {
        layout.child_named(field.id, done.name) is some(member) and conforms(layout, member, done)
      })

    if layout.child_named(field.id, child.name) is some(member) {
      found.append(problems_in(layout, member, child, places[index]))
    } else {
      found.push(unknown_at(places[index]))
    }
  }

  found
}

fn count_problems(members: [Field], group: Field, element: Element, place: Place) -> List<Problem> {
  claim result.is_empty() == has_right_counts(members, group, element)

  var found = List<Problem>()
  for member in members {
    count = element.count_named(member.name)
    if count > 1 and not member.repeats {
      found.push(Problem { fault: :too_many(count), field: member.id, place })
    } else if count == 0 and member.is_required and group.shape is not :either {
      found.push(Problem { fault: :missing, field: member.id, place })
    }
  }

  if group.shape is :either and option_fault(members, element) is some(fault) {
    found.push(Problem { fault, field: group.id, place })
  }

  found
}

// A group that has no options yet asks for none.
fn option_fault(options: [Field], element: Element) -> Fault? {
  sent = options.filter(option => element.count_named(option.name) > 0)
  if sent.size > 1 { return :several_options(sent.map(option => option.name)) }
  if sent.is_empty() and not options.is_empty() { :no_option } else { none }
}
