// The edits that an analyst can make. Each gives a new layout, or fails and leaves the old one.
import ./layouts { Field, Flaw, Id, Layout }

// Whether `edited` is in the second layout, and every other field is as it was.
pub spec fn changes_only(first: Layout, second: Layout, edited: Field) -> Bool {
  second.fields.has(edited)
    and every field in first.fields { field.id == edited.id or second.fields.has(field) }
    and every field in second.fields {
      field == edited or (field.id != edited.id and first.fields.has(field))
    }
}

// Gives a field a new name or new rules. It's found by its identity, which it therefore keeps.
pub fn update(layout: Layout, edited: Field) -> Layout fails Flaw {
  claim if succeeds and layout.has(edited.id) { changes_only(layout, result, edited) }

  Layout.from_fields(layout.fields.map(field => if field.id == edited.id { edited } else { field }))
}

// Moves a field, with all that it holds, to just before `next`, or else to the end of `parent`.
pub fn move(layout: Layout, field: Field, parent: Id, next: Id?) -> Layout fails Flaw {
  claim if succeeds { changes_only(layout, result, Field { ..field, parent }) }

  if layout.lineage(parent).any(it => it.id == field.id) { fail Flaw.inside_itself(field.name) }
  Layout.from_fields(placed(layout.fields, Field { ..field, parent }, next))
}

fn placed(fields: [Field], field: Field, next: Id?) -> List<Field> {
  var others = fields.filter(it => it.id != field.id)
  others.insert(others.find_where(it => it.id == next) else others.size, field)
  others
}

// The groups that a field could go in, as the outline lists them.
pub fn destinations(layout: Layout, id: Id) -> List<Field> {
  inside = Set.of(layout.branch(id).map(field => field.id))
  layout.branch(layouts.root_id).filter(field => field.holds_fields() and not inside.has(field.id))
}

pub fn add(layout: Layout, field: Field) -> Layout fails Flaw {
  Layout.from_fields(layout.fields + [field])
}

// Returns `name`, with a number after it if the group already has a field of that name.
pub fn free_name(layout: Layout, parent: Id, name: Str) -> Text {
  var free: Text = name, number = 1
  while layout.child_named(parent, free) is not none {
    number += 1
    free = "{name}{number}"
  }

  free
}

// Removes a field, with all that it holds.
pub fn remove(layout: Layout, id: Id) -> Layout fails Flaw {
  gone = Set.of(layout.branch(id).map(field => field.id))
  Layout.from_fields(layout.fields.filter(field => not gone.has(field.id)))
}

// Takes back what the draft has done to one field. A field that was removed comes back as itself,
// with what it held. A new one goes, once any older fields inside it are back where they were.
pub fn revert(draft: Layout, published: Layout, id: Id) -> Layout fails Flaw {
  var fields = copy draft.fields
  if published.get(id) is some(original) {
    put_back(edit fields, published, original)
    for field in published.branch(id) {
      is_lost = not draft.has(id) and not fields.any(it => it.id == field.id)
      if is_lost and not is_cut_off(draft, published, field, id) {
        put_back(edit fields, published, field)
      }
    }

    return Layout.from_fields(fields)
  }

  for field in draft.branch(id) {
    if published.get(field.id) is some(original) and original.parent != field.parent {
      put_back(edit fields, published, Field { ..field, parent: original.parent })
    }
  }

  remove(Layout.from_fields(fields), id)
}

// Whether a group between the field and `top` is still in the draft. The field's removal was then
// an edit of its own.
fn is_cut_off(draft: Layout, published: Layout, field: Field, top: Id) -> Bool {
  for above in published.lineage(field.id) {
    if above.id == top { break }
    if draft.has(above.id) { return true }
  }

  false
}

fn put_back(edit fields: List<Field>, published: Layout, field: Field) {
  siblings = published.children(field.parent)
  at = siblings.find_where(it => it.id == field.id) else panic("the field was published there")
  next = siblings[at + 1..]
    .map(it => it.id)
    .first_where(id => { fields.any(it => it.id == id and it.parent == field.parent) })

  fields = placed(fields, field, next)
}
