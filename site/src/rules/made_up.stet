// Makes up invoices that are valid under a layout.
import random { Rng }
import ./documents { Element }
import ./formats { Format }
import ./layouts { Field, Layout }

// Past this many elements nothing optional is added, since repeats inside repeats multiply.
const roomy_size = 150

// The same seed gives the same invoice.
pub fn invoice(layout: Layout, seed: Int) -> Element {
  var maker = Maker { layout, rng: random.new(seed) }
  maker.element(layout.root())
}

// Takes the analyst's examples in turn, and then goes on with values of the format's own.
pub fn value(field: Field, format: Format, turn: Size) -> Text {
  examples = Set.of(field.examples.filter(example => format.accepts(example))).keys()
  if turn < examples.size { return copy examples[turn] }
  made_up = format.made_up(turn)
  if examples.has(made_up) { format.made_up(turn + 1) } else { made_up }
}

type Maker { layout: read Layout, rng: Rng, size: Int = 0 }

fn Maker.element(edit self, field: Field) -> Element {
  @size += 1
  var element = Element { name: field.name }
  if field.shape is :value(format) {
    element.text = value(field, format, @rng.below(max(field.examples.size, 2)))
    return element
  }

  members = @layout.children(field.id)
  chosen = if field.shape is :either { @rng.choice(members)?.id } else { none }
  for member in members {
    if chosen is not none and chosen != member.id { continue }
    if chosen is none and not member.is_required and not @wants_more() { continue }
    count = if member.repeats and @wants_more() { @rng.between(2, 3) } else { 1 }
    for _ in 0..count { element.children.push(@element(member)) }
  }

  element
}

fn Maker.wants_more(edit self) -> Bool { @size < roomy_size and @rng.chance(0.6) }
