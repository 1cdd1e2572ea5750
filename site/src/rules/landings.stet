// What carried elements come to under the new layout, once they're listed, filled in and checked.
// That's done to a whole invoice, and in the same way to each rival of a disputed field.
import ./carrying { Carried, Origins, Rival }
import ./documents { Element, Place, Step }
import ./filling
import ./layouts { Field, Id, Layout }
import ./occurrences { Occurrence }
import ./plans { Plan }
import ./preparing
import ./validation { Problem, is_valid }

// `placed` lists the elements before they're filled in, and `origins` says which of all that were
// sent each one stands for. `made` has the groups that weren't sent, among these and around them.
pub data Landing {
  placed: List<Occurrence>,
  origins: List<Origins>,
  made: Map<Place, Id>,
  filled: List<Element>,
  problems: List<Problem>,
}

// `ready` is what the elements were carried from.
pub data Lander { layout: read Layout, plan: read Plan, ready: [Occurrence] }

// Lands a field's elements inside the one that's at `around`. For the root, that's empty.
pub fn Lander.land(self, field: Field, carried: Carried, around: [Step]) -> Landing {
  claim if around.is_empty() and field == @layout.root() and carried.elements is [invoice] {
    @lands_whole(invoice, result.placed, result.filled, result.problems)
  }

  proof layouts.sits_in_its_group(@layout, @layout.root())
  var placed = List<Occurrence>(), filled = List<Element>(), problems = List<Problem>()
  has_namesakes = carried.elements.size > 1
  for at, element in carried.elements {
    invariant if at == 0 {
      placed.is_empty() and filled.is_empty() and problems.is_empty()
    } else if around.is_empty() and field == @layout.root() and not has_namesakes {
      @lands_whole(carried.elements[0], placed, filled, problems)
    } else {
      true
    }

    place = around + [Step { name: element.name, number: at + 1, has_namesakes }]
    complete = filling.filled(@layout, @plan, field, element)
    placed.append(occurrences.list_at(@layout, element, place))
    problems.append(validation.problems_in(@layout, field, complete, place))
    filled.push(complete)
  }

  origins = carried.origins.map(it => preparing.as_sent(@ready, it))
  Landing { made: made_in(placed, origins), placed, origins, filled, problems }
}

// To land a whole invoice is to list it, fill it in and validate it.
pub spec fn Lander.lands_whole(
  self,
  invoice: Element,
  placed: [Occurrence],
  filled: [Element],
  problems: [Problem],
) -> Bool {
  root = @layout.root()
  converted = filling.filled(@layout, @plan, root, invoice)
  placed == occurrences.list(@layout, invoice)
    and filled == [converted]
    and (invoice.name != root.name or problems.is_empty() == is_valid(@layout, converted))
}

fn made_in(placed: [Occurrence], origins: [Origins]) -> Map<Place, Id> {
  var made = Map<Place, Id>()
  for at, element in placed {
    if origins[at].is_empty() and element.field is some(id) { made[element.place] = id }
  }

  made
}

// Returns a landing, and then one for each rival in it at any depth, as if that had come first.
pub fn Lander.with_rivals(self, take landing: Landing, rivals: [Rival]) -> List<Landing> {
  claim result.first()?.problems == (old landing).problems

  var others = List<Landing>()
  for rival in rivals {
    shown = landing.placed[rival.at]
    field = @layout.field(shown.field else panic("only a known field is carried"))
    around = shown.place[..shown.place.size - 1]
    var other = @land(field, rival.carried, around)
    for depth in 1..=around.size {
      if landing.made.get(around[..depth]) is some(id) { other.made[around[..depth]] = id }
    }

    others.append(@with_rivals(other, rival.carried.rivals))
  }

  others.insert(0, landing)
  others
}
