part of placement

proof fn uneven_repeats_are_asked(task: Task, id: Id, inner: Id, item: Field, context: [Int]) {
  require task.old_layout.fields.has(item), item.repeats
  require task.old_layout.is_within(inner, item.id), inner != item.id
  require task.is_uneven(id, context, task.sources(item.id, context))
  decreases task.old_layout.level(inner)
  claim task.is_uneven(id, context, task.owners_around(id, inner, context))

  nearest_group_is_within(task.old_layout, inner, item)
  if repeating_group(task.old_layout, inner) is some(group) and group != item.id {
    uneven_repeats_are_asked(task, id, group, item, context)
  }
}

proof fn nearest_group_is_within(layout: Layout, id: Id, item: Field) {
  require layout.fields.has(item), item.repeats, layout.is_within(id, item.id), id != item.id
  decreases layout.level(id)
  claim repeating_group(layout, id) is some(group) and layout.is_within(group, item.id)

  if layout.get(id) is some(field) and field.parent is some(parent) and parent != item.id {
    nearest_group_is_within(layout, parent, item)
  }
}

proof fn none_stays_none(task: Task, id: Id, context: [Int], owners: [Int]) {
  claim every owner in owners {
    task.sources(id, context + [owner]).is_empty() or not task.sources(id, context).is_empty()
  }
}
