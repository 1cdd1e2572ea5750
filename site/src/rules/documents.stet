// An invoice as a customer sends it, which knows nothing of any layout.

pub data Element { name: Text, text: Text = "", children: List<Element> = [] }

// One step down from a parent. `number` counts the siblings of this name, from 1.
pub data Step { name: Text, number: Int, has_namesakes: Bool }

// Where an element is. The first step is the root.
pub type Place = List<Step>

pub fn Element.root_place(self) -> Place { [Step { name: @name, number: 1, has_namesakes: false }] }

// Returns the place of each child, given this element's own.
pub fn Element.child_places(self, place: [Step]) -> List<Place> {
  claim result.size == @children.size
  claim every index, child in @children {
    extends(result[index], place)
      and result[index][place.size].name == child.name
      and result[index][place.size].number == @number_of(index)
  }

  var totals = Map<Text, Int>(), seen = Map<Text, Int>()
  for child in @children { totals.get_or_insert(child.name, 0) += 1 }

  var places = List<Place>()
  for index, child in @children {
    invariant places.size == index
    invariant every name: Text {
      (seen.get(name) else 0) == @children[..index].count(it => it.name == name)
    }

    invariant every done in 0..index {
      extends(places[done], place)
        and places[done][place.size].name == @children[done].name
        and places[done][place.size].number == @number_of(done)
    }

    seen.get_or_insert(child.name, 0) += 1
    step = Step {
      name: child.name,
      number: seen[child.name],
      has_namesakes: totals[child.name] > 1,
    }

    places.push(place + [step])
  }

  places
}

// Whether a place is one step down from another.
pub spec fn extends(place: [Step], parent: [Step]) -> Bool {
  place.size == parent.size + 1 and place[..parent.size] == parent
}

// A child's number among those of its name.
pub spec fn Element.number_of(self, index: Int) -> Int {
  require 0 <= index < @children.size

  @children[..index].count(it => it.name == @children[index].name) + 1
}

pub fn Element.count_named(self, name: Str) -> Int { @children.count(child => child.name == name) }

// The number of elements, with this one.
pub fn Element.size(self) -> Int { 1 + @children.sum(child => child.size()) }

// Writes a place as in "invoice/item[2]/price".
pub fn place_text(place: [Step]) -> Text {
  place
    .map(step => if step.has_namesakes { "{step.name}[{step.number}]" } else { copy step.name })
    .join("/")
}

// Whether a place is `outer`, or somewhere inside it.
pub fn is_within(place: [Step], outer: [Step]) -> Bool {
  place.size >= outer.size and place[..outer.size] == outer
}

// How many steps two places have in common, from the root down.
pub fn shared_steps(first: [Step], second: [Step]) -> Size {
  most = min(first.size, second.size)
  for level in 0..most {
    if first[level] != second[level] { return level }
  }

  most
}

// Whether the two places are in different repeats of one group, and the first's is the earlier.
pub spec fn is_earlier(first: [Step], second: [Step]) -> Bool {
  any level in 0..min(first.size, second.size) {
    agree_above(first, second, level)
      and first[level].name == second[level].name
      and first[level].number < second[level].number
  }
}

pub spec fn agree_above(first: [Step], second: [Step], level: Int) -> Bool {
  require level <= first.size, level <= second.size

  every above in 0..level {
    first[above].name == second[above].name and first[above].number == second[above].number
  }
}

// If two places are in different repeats of one group, returns -1 if the first one's is the
// earlier, and 1 if it's the later. Otherwise they go together, and it's 0.
pub fn repeats_apart(first: [Step], second: [Step]) -> Int {
  claim (result < 0) == is_earlier(first, second) and (result > 0) == is_earlier(second, first)

  for level in 0..min(first.size, second.size) {
    if first[level].name != second[level].name { return 0 }
    if first[level].number != second[level].number {
      return if first[level].number < second[level].number { -1 } else { 1 }
    }
  }

  0
}
