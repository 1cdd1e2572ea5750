part of layouts

spec fn reaches_root(by_id: Map<Id, Field>, id: Id, levels: Int) -> Bool {
  decreases levels

  if levels <= 0 { return false }
  if id == root_id { return true }
  parent = by_id.get(id)?.parent else return false
  by_id.get(parent) is some(group)
    and group.holds_fields()
    and reaches_root(by_id, parent, levels - 1)
}

spec fn is_index(fields: [Field], by_id: Map<Id, Field>) -> Bool {
  (every field in fields { by_id.get(field.id) == field })
    and (every id, field in by_id { field.id == id and fields.has(field) })
    and by_id.get(root_id) is some(root)
    and root.parent is none
}

// Once the count has reached the root, a higher limit makes no difference.
proof fn depth_is_settled(fields: [Field], by_id: Map<Id, Field>, id: Id, levels: Int, most: Int) {
  require is_index(fields, by_id), reaches_root(by_id, id, levels), levels <= most
  decreases levels
  claim depth(fields, id, most) == depth(fields, id, levels)

  if id != root_id and by_id.get(id)?.parent is some(parent) {
    depth_is_settled(fields, by_id, parent, levels - 1, most - 1)
  }
}

proof fn rooted_fields_are_a_tree(fields: [Field], by_id: Map<Id, Field>) {
  require is_index(fields, by_id)
  require every field in fields { reaches_root(by_id, field.id, max_levels) }
  claim is_tree(fields)

  prove every field in fields { field.id == root_id or has_group(fields, field) } by {
    if field.id != root_id and field.parent is some(parent) {
      depth_is_settled(fields, by_id, parent, max_levels - 1, max_levels)
    }
  }
}

// To be within a field is to be that field, or to be within one of its members.
spec fn splits_at(layout: Layout, id: Id, top: Id) -> Bool {
  layout.is_within(id, top)
    == (layout.has(top)
      and (id == top or any member in layout.fields {
        member.parent == top and layout.is_within(id, member.id)
      }))
}

proof fn split_at_members(layout: Layout, id: Id, top: Id) {
  decreases layout.level(id)
  claim splits_at(layout, id, top)

  if layout.get(id) is some(field) {
    if field.parent is some(parent) { split_at_members(layout, parent, top) }
  }
}
