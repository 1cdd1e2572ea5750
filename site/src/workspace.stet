// The project that's open, which is saved at each step, and its history.
import storage
import extra/undo
import ./rules/layouts { Layout }
import ./rules/plans { Plan }
import ./rules/projects { Project }
import ./rules/review { Finding }
import ./rules/sample

pub const storage_key = "invoice-layout-project"

var history = undo.History<Project>.new(max_steps: 200)

// Undo would erase what another tab has done, so its history starts over.
live saved = storage.slot(storage_key, sample.project(), on.outside_change: forget_history())

pub live is_unreadable = @saved.is_unreadable
pub live project = @saved.value
pub live draft = @project.draft
pub live todays_layout: Layout = @project.todays_layout()
pub live published: Layout? = @project.published()

// What leads from the published version to the draft.
pub live revision = @project.revision(@project.draft_number())

pub live plan: Plan = @revision?.plan() else Plan()

pub live findings: List<Finding> = if @revision is some(it) {
  review.findings(it.old_layout, it.new_layout, it.decisions)
} else {
  []
}

pub live can_undo = @history.can_undo()
pub live can_redo = @history.can_redo()

// The invoice that the latest step typed in, if that's what it did.
var last_typed_in: Int? = none

// Makes one step that can be undone. A run of typing in one invoice counts as one step.
pub fn commit(next: Project, typing_in: Int? = none) {
  if next == @project { return }
  if typing_in is none or typing_in != @last_typed_in { @history.record(@project) }
  @last_typed_in = typing_in
  @saved.set(next)
}

// Saves the open project in place of an unreadable text, of which no copy is kept.
pub fn save_afresh() {
  open = copy @project
  _ = Storage.set(:local, storage_key, none)
  @saved.set(open)
}

// What's typed after this is a step of its own.
pub fn start_new_run() { @last_typed_in = none }

fn forget_history() {
  @history.clear()
  @last_typed_in = none
}

pub fn undo_step() {
  @last_typed_in = none
  var next = copy @project
  if @history.undo(edit next) { @saved.set(next) }
}

pub fn redo_step() {
  @last_typed_in = none
  var next = copy @project
  if @history.redo(edit next) { @saved.set(next) }
}
