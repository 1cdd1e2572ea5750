// Small layouts and drafts for generated tests. They have few names, so that names often collide.
import random { Rng }
import ./editing
import ./layouts { Field, Id, Layout, Shape }
import ./sketches

const names: List<Text> = ["a", "b", "c", "d"]

const shapes: List<Shape> = [
  :group, :group, :group, :either, :either,
  :value(:text(1)), :value(:text(12)), :value(:digits(1)), :value(:code(["A"])),
]

// Returns a layout, and a draft that's up to `edit_count` edits away from it.
pub fn revision(seed: Int, edit_count: Int) -> (Layout, Layout) {
  var rng = random.new(seed)
  var layout = sketches.sketch(`i { }`)
  for id in 1..=rng.between(2, 24) {
    layout = editing.add(layout, any_field(edit rng, layout, id)) catch _ { continue }
  }

  var draft = copy layout
  for step in 0..edit_count {
    draft = edited(edit rng, draft, 100 + step) catch _ { continue }
  }

  (layout, draft)
}

fn pick<T: Copy>(edit rng: Rng, items: [T]) -> T { rng.choice(items) else panic("nothing to pick") }

fn any_group(edit rng: Rng, layout: Layout) -> Id {
  pick(edit rng, layout.fields.filter(it => it.holds_fields())).id
}

fn any_field(edit rng: Rng, layout: Layout, id: Id) -> Field {
  Field {
    id,
    parent: any_group(edit rng, layout),
    name: pick(edit rng, names),
    shape: pick(edit rng, shapes),
    is_required: rng.chance(0.5),
    repeats: rng.chance(0.35),
  }
}

fn edited(edit rng: Rng, layout: Layout, new_id: Id) -> Layout {
  var field = pick(edit rng, layout.fields)
  match rng.below(9) {
    0 => return editing.add(layout, any_field(edit rng, layout, new_id))
    1 => return editing.remove(layout, field.id)
    2..=4 => return editing.move(layout, field, any_group(edit rng, layout), none)
    5 => field.name = pick(edit rng, names)
    6 => field.is_required = not field.is_required
    7 => field.repeats = not field.repeats
    else => {
      holds_fields = field.holds_fields()
      field.shape = pick(edit rng, shapes.filter(it => (it is not :value(_)) == holds_fields))
    }
  }

  editing.update(layout, field)
}
