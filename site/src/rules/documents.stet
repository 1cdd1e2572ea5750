// An invoice as a customer sends it, which knows nothing of any layout.

pub data Element { name: Text, text: Text = "", children: List<Element> = [] }

// One step down from a parent. `number` counts the siblings of this name, from 1.
pub data Step { name: Text, number: Int, has_namesakes: Bool }

// Where an element is. The first step is the root.
pub type Place = List<Step>

pub fn Element.root_place(self) -> Place { [Step { name: @name, number: 1, has_namesakes: false }] }

// Returns the place of each child, given this element's own.
pub fn Element.child_places(self, place: [Step]) -> List<Place> {
  claim result.size == @children.size

  var totals = Map<Text, Int>(), seen = Map<Text, Int>()
  for child in @children { totals.get_or_insert(child.name, 0) += 1 }

  var places = List<Place>()
  for child in @children {
    seen.get_or_insert(child.name, 0) += 1
    step = Step {
      name: child.name,
      number: seen[child.name],
      has_namesakes: totals[child.name] > 1,
    }

    places.push(place + [step])
  }

  places
}

pub fn Element.count_named(self, name: Str) -> Int { @children.count(child => child.name == name) }

// The number of elements, with this one.
pub fn Element.size(self) -> Int { 1 + @children.sum(child => child.size()) }

// Writes a place as in "invoice/item[2]/price".
pub fn place_text(place: [Step]) -> Text {
  place
    .map(step => if step.has_namesakes { "{step.name}[{step.number}]" } else { copy step.name })
    .join("/")
}

// Whether a place is `outer`, or somewhere inside it.
pub fn is_within(place: [Step], outer: [Step]) -> Bool {
  place.size >= outer.size and place[..outer.size] == outer
}
