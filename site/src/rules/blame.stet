// Finds the edit that's behind a trouble. The field where it shows is often not the one that was
// edited: to move a field into a group can leave that group's own required fields missing.
import ./changes { Edit }
import ./conversion { Trouble }
import ./layouts { Field, Id, Layout }
import ./mappings
import ./occurrences { Occurrence }
import ./validation { Problem }

pub type Blame { old_layout: read Layout, new_layout: read Layout, edits: Map<Id, List<Edit>> }

pub fn Blame.new(old_layout: Layout, new_layout: Layout) -> Blame {
  edits = Map.of(mappings.between(old_layout, new_layout), mapping => {
    (mapping.id, changes.edits_of(old_layout, new_layout, mapping))
  })

  Blame { old_layout, new_layout, edits }
}

// Returns the id of the change at fault. `sent` is the invoice that had the trouble.
pub fn Blame.for_trouble(self, trouble: Trouble, sent: [Occurrence]) -> Id? {
  match trouble {
    :conflict(conflict) => @moved_near(conflict.field, sent)
    :no_place(value) => @edited(value.field, [:removed]) else @moved_near(try value.field, sent)
    :unmet(problem, made, _) => {
      id = try problem.field
      @for_problem(problem, id, made, sent) else @moved_near(id, sent)
    }
  }
}

fn Blame.for_problem(self, problem: Problem, id: Id, made: [Id], sent: [Occurrence]) -> Id? {
  match problem.fault {
    :bad_value(_) | :stray_text(_) | :unknown => @edited(id, [:new_format, :regrouped])
    :too_many(_) => @edited(id, [:now_single])
    :several_options(_) => @edited(id, [:regrouped, :added])
    :missing => {
      if made.is_empty() { return @for_demand(id) }
      @edited(id, [:added, :now_required, :moved]) else @for_made_group(made[0], sent)
    }
    :no_option => {
      if made.first() is some(outermost) { return @for_made_group(outermost, sent) }
      @edited(id, [:regrouped])
        else @first_edited(were_sent(@old_layout.children(id), sent), [:removed, :moved])
        else @first_edited(@new_layout.children(id), [:added, :moved])
    }
  }
}

// Returns the id of the change by which the new layout asks for a field that wasn't sent.
pub fn Blame.for_demand(self, id: Id) -> Id? {
  field = try @new_layout.get(id)
  if not @new_layout.demands(field) { return none }
  @edited(id, [:added, :now_required, :moved]) else @edited(field.parent, [:regrouped])
}

fn Blame.for_made_group(self, id: Id, sent: [Occurrence]) -> Id? {
  @for_demand(id) else @moved_near(id, sent)
}

// Looks for a move of the field itself, then of something that's now inside it, then of a group
// around it.
fn Blame.moved_near(self, id: Id, sent: [Occurrence]) -> Id? {
  @first_edited(were_sent(@new_layout.branch(id), sent) + @new_layout.lineage(id), [:moved])
}

fn were_sent(fields: [Field], sent: [Occurrence]) -> List<Field> {
  fields.filter(field => sent.any(it => it.field == field.id))
}

fn Blame.first_edited(self, fields: [Field], wanted: [Edit]) -> Id? {
  for field in fields {
    if @edited(field.id, wanted) is some(id) { return id }
  }

  none
}

// If the field has had one of these edits, returns the id of the change that tells of it.
fn Blame.edited(self, field: Id?, wanted: [Edit]) -> Id? {
  id = try field
  edits = try @edits.get(id)
  if not edits.any(it => wanted.has(it)) { return none }
  changes.told_under(@old_layout, @new_layout, id)
}
