// The field that's selected, and the edits to the draft.
import widgets/toasts
import ./rules/announcing
import ./rules/deciding
import ./rules/decisions { Decision, Topic }
import ./rules/editing
import ./rules/layouts { Field, Flaw, Id, Layout, Shape, root_id }
import ./rules/wording
import ./workspace

var selected_id: Id? = none

// It's none if the draft no longer has the field, as after an Undo.
pub live selected: Field? = if @selected_id is some(id) { workspace.draft.get(id) } else { none }

pub fn select(id: Id?) { @selected_id = id }

fn set_draft(draft: Layout) { workspace.commit(deciding.redraft(workspace.project, draft)) }

fn refuse(flaw: Flaw) { toasts.show(wording.flaw(flaw), kind: :warning) }

pub fn move_field(id: Id, parent: Id, next: Id?) {
  field = workspace.draft.get(id) else return
  set_draft(editing.move(workspace.draft, field, parent, next) catch flaw { return refuse(flaw) })
  @selected_id = id
}

pub fn revert_field(id: Id) {
  workspace.commit(deciding.revert(workspace.project, id) catch flaw { return refuse(flaw) })
}

// Returns what's wrong with the edit, if it's refused.
pub fn edit_field(id: Id, change: fn(edit Field)) -> Text? {
  var field = copy try workspace.draft.get(id)
  change(edit field)
  set_draft(editing.update(workspace.draft, field) catch flaw { return wording.flaw(flaw) })
  none
}

// A new field goes in the selected group, or beside the selected value.
pub live receiving_group: Field = match @selected {
  some(field) if field.holds_fields() => field
  some(field) => workspace.draft.field(field.parent else root_id)
  none => workspace.draft.root()
}

// Once there are customers to break, it starts out optional.
pub fn add_field(name: Str, shape: Shape) {
  parent = @receiving_group.id
  field = Field {
    id: workspace.project.fresh_id(),
    parent,
    name: editing.free_name(workspace.draft, parent, name),
    shape,
    is_required: workspace.published is none,
  }

  set_draft(editing.add(workspace.draft, field) catch flaw { return refuse(flaw) })
  @selected_id = field.id
}

pub fn remove_field(id: Id) {
  set_draft(editing.remove(workspace.draft, id) catch flaw { return refuse(flaw) })
  @selected_id = none
}

pub fn set_examples(id: Id, values: List<Text>) {
  var next = copy workspace.project
  next.set_examples(id, values)
  workspace.commit(next)
}

// Returns why the decision is refused, if it is.
pub fn decide(decision: Decision) -> Text? {
  next = deciding.decide(workspace.project, decision) catch why {
    return announcing.objection(decision.topic(), why, workspace.todays_layout, workspace.draft)
  }

  workspace.commit(next)
  none
}

pub fn withdraw(topic: Topic) {
  workspace.commit(deciding.withdraw(workspace.project, topic))
}

pub fn choose_example(change: Id, invoice: Int?) {
  var next = copy workspace.project
  next.choose(change, invoice)
  workspace.commit(next)
}
