// The project that's open, and every way to change it.
import storage
import extra/undo
import widgets/toasts
import ./rules/editing
import ./rules/layouts { Field, Flaw, Id, Layout, Shape, root_id }
import ./rules/projects { Project }
import ./rules/review { Finding }
import ./rules/sample
import ./rules/wording

var history = undo.History<Project>.new(max_steps: 200)

// Undo would erase what another tab has done, so its history starts over.
live saved =
  storage.slot("invoice-layout-project", sample.project(), on.outside_change: @history.clear())

pub live project = @saved.value
pub live draft = @project.draft
pub live published: Layout? = @project.published()

// The step from the published version to the draft.
pub live revision = @project.revision(@project.draft_number())

pub live findings: List<Finding> = if @revision is some(it) {
  review.findings(it.old_layout, it.new_layout)
} else {
  []
}

pub live can_undo = @history.can_undo()
pub live can_redo = @history.can_redo()

var selected_id: Id? = none

// It's none if the draft no longer has the field, as after an Undo.
pub live selected: Field? = if @selected_id is some(id) { @draft.get(id) } else { none }

pub fn select(id: Id?) { @selected_id = id }

// Makes one step that can be undone.
fn commit(next: Project) {
  if next == @project { return }
  @history.record(@project)
  @saved.set(next)
}

pub fn undo_step() {
  var next = copy @project
  if @history.undo(edit next) { @saved.set(next) }
}

pub fn redo_step() {
  var next = copy @project
  if @history.redo(edit next) { @saved.set(next) }
}

fn set_draft(draft: Layout) { commit(Project { ..@project, draft }) }

fn refuse(flaw: Flaw) { toasts.show(wording.flaw(flaw), kind: :warning) }

pub fn move_field(id: Id, parent: Id, next: Id?) {
  field = @draft.get(id) else return
  set_draft(editing.move(@draft, field, parent, next) catch flaw { return refuse(flaw) })
  @selected_id = id
}

pub fn revert_field(id: Id) {
  original = @published else return
  set_draft(editing.revert(@draft, original, id) catch flaw { return refuse(flaw) })
}

// Returns what's wrong with the edit, if it's refused.
pub fn edit_field(id: Id, change: fn(edit Field)) -> Text? {
  var field = copy try @draft.get(id)
  change(edit field)
  set_draft(editing.update(@draft, field) catch flaw { return wording.flaw(flaw) })
  none
}

// A new field goes in the selected group, or beside the selected value.
pub live receiving_group: Field = match @selected {
  some(field) if field.holds_fields() => field
  some(field) => @draft.field(field.parent else root_id)
  none => @draft.root()
}

// Once there are customers to break, it starts out optional.
pub fn add_field(name: Str, shape: Shape) {
  parent = @receiving_group.id
  field = Field {
    id: @project.fresh_id(),
    parent,
    name: editing.free_name(@draft, parent, name),
    shape,
    is_required: @published is none,
  }

  set_draft(editing.add(@draft, field) catch flaw { return refuse(flaw) })
  @selected_id = field.id
}

pub fn remove_field(id: Id) {
  set_draft(editing.remove(@draft, id) catch flaw { return refuse(flaw) })
  @selected_id = none
}
