// Small layouts and drafts for generated tests. They have few names, so that names often collide.
import random { Rng }
import ./editing
import ./formats { Format }
import ./layouts { Field, Id, Layout, Shape }
import ./sketches

const names: List<Text> = ["a", "b", "c", "d"]

const group_shapes: List<Shape> = [:group, :group, :group, :either, :either]

// Many of these share some of their values, or differ by just one limit.
pub const some_formats: List<Format> = [
  :text(1), :text(4), :text(10), :text(12), :text(13),
  :digits(1), :digits(2),
  :number(1, 0), :number(2, 0), :number(1, 1), :number(1, 2), :number(2, 2),
  :date, :date,
  :code(["A"]), :code(["A", "B"]), :code(["B", "B", "A"]), :code(["1", "2", "3"]),
  :code(["1.0", "2027-01-01"]),
]

// Among these are the very values that would be made up otherwise, and some that XML has to escape.
const some_examples: List<Text> = [
  "A", "B", "C", "1", "2", "3", "01", "02", "1.0", "2.0", "1.00", "2.00", "99.99",
  "2027-01-01", "2027-01-02", "Sample A", "Sample B", "<", "&lt;", " a ", "]]>", "ã", "a\tb", "",
]

// Returns a layout, and a draft that's up to `edit_count` edits away from it.
pub fn revision(seed: Int, edit_count: Int) -> (Layout, Layout) {
  var rng = random.new(seed)
  var layout = sketches.sketch(`i { }`)
  for id in 1..=rng.between(2, 24) {
    layout = editing.add(layout, any_field(edit rng, layout, id)) catch _ { continue }
  }

  var draft = copy layout
  for step in 0..edit_count {
    draft = edited(edit rng, draft, 100 + step) catch _ { continue }
  }

  (layout, draft)
}

const wide = sketches.id_of("wide")

// Its items have a group with many fields.
fn wide_layout(edit rng: Rng) -> Layout {
  var layout = sketches.sketch(`i { item+ { wide { } } }`)
  for id in 1..=rng.between(2, 14) {
    var field = any_field(edit rng, layout, id)
    if rng.chance(0.6) {
      field = Field { ..field, parent: wide, name: "f{id}", repeats: false }
    }

    layout = editing.add(layout, field) catch _ { continue }
  }

  layout
}

// The draft lifts a wide group out of the items, and then edits what it held, many times over.
pub fn lifting_revision(seed: Int) -> (Layout, Layout) {
  var rng = random.new(seed)
  layout = wide_layout(edit rng)
  inside = layout.branch(wide).map(it => it.id)
  lifted = Field { ..layout.field(wide), repeats: rng.chance(0.2) }
  var draft = editing.move(layout, lifted, layouts.root_id, none)
  for step in 0..rng.between(1, 12) {
    field = draft.get(pick(edit rng, inside)) else continue
    draft = with_edit(edit rng, draft, field, 100 + step) catch _ { continue }
  }

  (layout, draft)
}

// The draft lifts a wide group, and leaves most of what it held in the items.
pub fn emptying_revision(seed: Int) -> (Layout, Layout) {
  var rng = random.new(seed)
  layout = wide_layout(edit rng)
  lifted = Field { ..layout.field(wide), repeats: rng.chance(0.2) }
  var draft = editing.move(layout, lifted, layouts.root_id, none)
  for field in layout.branch(wide)[1..] {
    if not rng.chance(if field.parent == wide { 0.8 } else { 0.1 }) { continue }
    draft = editing.move(draft, field, sketches.id_of("item"), none) catch _ { continue }
  }

  (layout, draft)
}

// The draft only moves fields, and lets them be absent or repeat, so that few invoices stop.
pub fn loosening_revision(seed: Int) -> (Layout, Layout) {
  (layout, _) = revision(seed, 0)
  var rng = random.new(seed + 1), draft = copy layout
  for _ in 0..rng.between(2, 4) {
    was = pick(edit rng, draft.fields)
    field = Field { ..was, name: "f{was.id}", is_required: false, repeats: rng.chance(0.8) }
    draft = editing.move(draft, field, any_group(edit rng, draft), none) catch _ { continue }
  }

  (layout, draft)
}

// The draft swaps the names of a field and its twin, so that invoices pass by being misread, and
// then has a few edits.
pub fn swapping_revision(seed: Int) -> (Layout, Layout) {
  (single, _) = revision(seed, 0)
  var rng = random.new(seed + 1)
  first = pick(edit rng, single.fields[1..])
  twin = single.branch(first.id).map(it => {
    if it.id == first.id { return Field { ..it, id: 1000 + it.id, name: "twin" } }
    Field { ..it, id: 1000 + it.id, parent: it.parent.map(id => 1000 + id) }
  })

  layout = Layout.from_fields(single.fields + twin)
  var draft = Layout.from_fields(layout.fields.map(it => {
    if it.id == first.id { return Field { ..it, name: "twin" } }
    if it.id == twin[0].id { Field { ..it, name: first.name } } else { it }
  }))

  for step in 0..rng.between(1, 3) {
    field = draft.get(pick(edit rng, if step == 0 { twin } else { layout.fields }).id) else continue
    draft = with_edit(edit rng, draft, field, 100 + step) catch _ { continue }
  }

  (layout, draft)
}

// Removes a group, and moves its fields into a new one that's just like it.
pub fn with_group_replaced(layout: Layout, id: Id) -> Layout {
  Layout.from_fields(layout.fields.map(field => Field {
    ..field,
    id: if field.id == id { id + 1000 } else { field.id },
    parent: if field.parent == id { id + 1000 } else { field.parent },
  }))
}

pub fn with_switches(layout: Layout, is_on: Bool) -> Layout {
  Layout.from_fields(layout.fields.map(field => Field { ..field, amount_switch: is_on }))
}

pub fn pick<T: Copy>(edit rng: Rng, items: [T]) -> T {
  rng.choice(items) else panic("nothing to pick")
}

fn any_group(edit rng: Rng, layout: Layout) -> Id {
  pick(edit rng, layout.fields.filter(it => it.holds_fields())).id
}

fn any_shape(edit rng: Rng, holds_fields: Bool) -> Shape {
  if holds_fields { pick(edit rng, group_shapes) } else { :value(pick(edit rng, some_formats)) }
}

// Most fit the format. As in a file that was edited by hand, one may be there twice.
pub fn any_examples(edit rng: Rng, shape: Shape) -> List<Text> {
  :value(format) = shape else return []
  fitting = some_examples.filter(it => format.accepts(it))
  List.filled_by(rng.below(4), _ => {
    if rng.chance(0.8) { pick(edit rng, fitting) } else { pick(edit rng, some_examples) }
  })
}

fn any_field(edit rng: Rng, layout: Layout, id: Id) -> Field {
  holds_fields = rng.chance(0.55)
  shape = any_shape(edit rng, holds_fields)
  Field {
    id,
    parent: any_group(edit rng, layout),
    name: pick(edit rng, names),
    shape,
    is_required: rng.chance(0.5),
    repeats: rng.chance(0.35),
    examples: any_examples(edit rng, shape),
  }
}

fn edited(edit rng: Rng, layout: Layout, new_id: Id) -> Layout {
  with_edit(edit rng, layout, pick(edit rng, layout.fields), new_id)
}

fn with_edit(edit rng: Rng, layout: Layout, take field: Field, new_id: Id) -> Layout {
  match rng.below(10) {
    0 => return editing.add(layout, any_field(edit rng, layout, new_id))
    1 => return editing.remove(layout, field.id)
    2..=4 => return editing.move(layout, field, any_group(edit rng, layout), none)
    5 => field.name = pick(edit rng, names)
    6 => field.is_required = not field.is_required
    7 => field.repeats = not field.repeats
    else => field.shape = any_shape(edit rng, field.holds_fields())
  }

  editing.update(layout, field)
}
