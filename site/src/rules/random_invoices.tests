// Invoices as customers might send them. They owe nothing to made_up.stet, which the search for
// examples uses, so they have other values, right up to each limit, and siblings in any order.
import random { Rng }
import ./documents { Element }
import ./formats { Format }
import ./layouts { Field, Id, Layout }
import ./random_layouts { pick }
import ./validation

// `sameness` is how often a field has the value that it had before, so that repeats can agree.
type Customer {
  layout: read Layout,
  rng: Rng,
  fullness: F64,
  sameness: F64,
  latest: Map<Id, Element> = Map(),
  size: Int = 0,
}

pub fn invoice(layout: Layout, seed: Int) -> Element {
  var rng = random.new(seed)
  fullness = pick(edit rng, [0.15, 0.5, 0.85])
  sameness = pick(edit rng, [0.0, 0.0, 0.6, 1.0])
  var customer = Customer { layout, rng, fullness, sameness }
  customer.element(layout.root())
}

fn Customer.element(edit self, field: Field) -> Element {
  if @rng.chance(@sameness) and @latest.get(field.id) is some(same) {
    @size += same.size()
    return copy same
  }

  @size += 1
  element = match field.shape {
    :value(format) => Element { name: field.name, text: any_value(edit @rng, format) }
    else => Element { name: field.name, children: @children(field) }
  }

  @latest[field.id] = element
  element
}

fn Customer.children(edit self, group: Field) -> List<Element> {
  members = @layout.children(group.id)
  sent = if group.shape is :either {
    @rng.sample(members, min(members.size, 1))
  } else {
    members.filter(it => it.is_required or @wants_more())
  }

  var children = List<Element>()
  for member in sent {
    count = if member.repeats and @wants_more() { @rng.between(2, 3) } else { 1 }
    for _ in 0..count { children.push(@element(member)) }
  }

  @rng.shuffle(edit children)
  children
}

fn Customer.wants_more(edit self) -> Bool { @size < 60 and @rng.chance(@fullness) }

pub fn any_value(edit rng: Rng, format: Format) -> Text {
  match format {
    :text(most) => run_of(edit rng, ["x", "B", "7", "ç", "<", "&"], size_up_to(edit rng, most))
    :digits(count) => run_of(edit rng, digits, count)
    :number(whole_digits, places) => {
      whole = run_of(edit rng, digits, size_up_to(edit rng, whole_digits))
      if places == 0 or rng.chance(0.3) { return whole }
      "{whole}.{run_of(edit rng, digits, size_up_to(edit rng, places))}"
    }
    :date => pick(edit rng, ["2027-01-01", "2028-02-29", "1999-12-31", "9999-12-31"])
    :code(codes) => pick(edit rng, codes)
  }
}

const digits: List<Text> = ["0", "1", "2", "3", "4", "5", "6", "7", "8", "9"]

fn size_up_to(edit rng: Rng, most: Int) -> Int {
  if rng.chance(0.5) { most } else { rng.between(1, most) }
}

fn run_of(edit rng: Rng, letters: [Text], size: Int) -> Text {
  List.filled_by(size, _ => pick(edit rng, letters)).join("")
}

test "a customer's invoice is valid" (seed: u32) {
  (layout, _) = random_layouts.revision(seed, 0)
  expect validation.problems(layout, invoice(layout, seed)) == []
}
