// Finds the edit that's behind a trouble. The field where it shows is often not the one that was
// edited: to move a field into a group can leave that group's own required fields missing.
import ./changes { Edit }
import ./layouts { Field, Id, Layout }
import ./mappings
import ./occurrences { Occurrence }
import ./troubles { Miscount, Trouble }
import ./validation { Fault }

pub type Blame { old_layout: read Layout, new_layout: read Layout, edits: Map<Id, List<Edit>> }

pub fn Blame.new(old_layout: Layout, new_layout: Layout) -> Blame {
  edits = Map.of(mappings.between(old_layout, new_layout), mapping => {
    (mapping.id, changes.own_edits(old_layout, new_layout, mapping))
  })

  Blame { old_layout, new_layout, edits }
}

// Returns the ids of the changes at fault. `sent` is the invoice that had the trouble. Several can
// each bring about the same one, and if only the first were blamed, the rest would look harmless.
pub fn Blame.for_trouble(self, trouble: Trouble, sent: [Occurrence]) -> List<Id> {
  Set.of(@culprits(trouble, sent)).keys()
}

fn Blame.culprits(self, trouble: Trouble, sent: [Occurrence]) -> List<Id> {
  match trouble {
    :conflict(it) => listed(@edited(it.field, [:moved])) + listed(@moved_near(it.field, sent))
    :merged_amount(it) => listed(@edited(it.holder, [:moved])) + @for_amount(it)
    :copied_amount(it) => @for_amount(it)
    // Any sum can outgrow its field.
    :oversized_sum(_, _, _) => []
    :no_place(value) => {
      id = value.field else return []
      listed(@edited(id, [:removed]) else @moved_near(id, sent))
    }
    :unmet(problem, made, _) => {
      id = problem.field else return []
      culprits = @for_fault(problem.fault, id, made, sent)
      if culprits.is_empty() { listed(@moved_near(id, sent)) } else { culprits }
    }
  }
}

fn listed(found: Id?) -> List<Id> { [found else return []] }

// The moves that bring an amount into its holder: its own, and those of the groups between the two.
// A move from one part of such a group to another makes no difference.
fn Blame.for_amount(self, miscount: Miscount) -> List<Id> {
  lineage = @new_layout.lineage(miscount.field).map(it => it.id)
  top = lineage.find(miscount.holder) else panic("an amount is in its holder")
  var moves = List<Id>()
  for at, id in lineage[..top] {
    has_stayed = @old_layout.lineage(id).any(it => lineage[at + 1..top + 1].has(it.id))
    if not has_stayed { moves.append(listed(@edited(id, [:moved]))) }
  }

  moves
}

fn Blame.for_fault(self, fault: Fault, id: Id, made: [Id], sent: [Occurrence]) -> List<Id> {
  match fault {
    :bad_value(_) | :stray_text(_) | :unknown => listed(@edited(id, [:new_format, :regrouped]))
    :too_many(_) => listed(@edited(id, [:now_single]))
    :several_options(_) => {
      if @edited(id, [:regrouped, :added]) is some(culprit) { return [culprit] }
      @arrivals(id, sent).filter(it => @old_layout.field(it).parent != id)
    }
    :missing => {
      if made.is_empty() { return listed(@for_demand(id)) }
      [@edited(id, [:added, :now_required, :moved]) else return @for_made_groups(made, sent)]
    }
    :no_option => {
      if not made.is_empty() { return @for_made_groups(made, sent) + @first_options(id) }
      cause = @edited(id, [:regrouped])
        else @first_edited(were_sent(@old_layout.children(id), sent), [:removed, :moved])
        else @first_edited(@new_layout.children(id), [:added, :moved])
      listed(cause) + @first_options(id)
    }
  }
}

// Returns the ids of the changes by which an either-or group may no longer be sent empty.
pub fn Blame.for_empty_either_or(self, group: Id) -> List<Id> {
  listed(@edited(group, [:regrouped])) + @first_options(group)
}

// An either-or group with no options asks for none, so each option that it gets makes it ask.
fn Blame.first_options(self, group: Id) -> List<Id> {
  if not @old_layout.has(group) or not @old_layout.children(group).is_empty() { return [] }
  @new_layout.children(group).filter_map(option => @edited(option.id, [:added, :moved]))
}

// Returns the id of the change by which the new layout asks for a field that wasn't sent.
pub fn Blame.for_demand(self, id: Id) -> Id? {
  field = try @new_layout.get(id)
  if not @new_layout.demands(field) { return none }
  @edited(id, [:added, :now_required, :moved]) else @edited(field.parent, [:regrouped])
}

// The changes that call for the innermost of these groups, none of which was sent.
fn Blame.for_made_groups(self, made: [Id], sent: [Occurrence]) -> List<Id> {
  optional = made.last_where(id => not @new_layout.demands(@new_layout.field(id)))
  culprits = listed(@for_demand(made[0])) + @arrivals(optional else made[0], sent)
  if culprits.is_empty() { listed(@moved_near(made[0], sent)) } else { culprits }
}

// The moves that put something in a group, other than in a part of it that was sent anyway.
fn Blame.arrivals(self, group: Id, sent: [Occurrence]) -> List<Id> {
  @new_layout.children(group).flat_map(member => {
    was_sent = sent.any(it => it.field == member.id)
    if was_sent { listed(@edited(member.id, [:moved])) } else { @arrivals(member.id, sent) }
  })
}

// Looks for a move of the field itself, then of something that's now inside it, then of a group
// around it.
fn Blame.moved_near(self, id: Id, sent: [Occurrence]) -> Id? {
  @first_edited(were_sent(@new_layout.branch(id), sent) + @new_layout.lineage(id), [:moved])
}

fn were_sent(fields: [Field], sent: [Occurrence]) -> List<Field> {
  fields.filter(field => sent.any(it => it.field == field.id))
}

fn Blame.first_edited(self, fields: [Field], wanted: [Edit]) -> Id? {
  for field in fields {
    if @edited(field.id, wanted) is some(id) { return id }
  }

  none
}

// If the field has had one of these edits, returns the id of the change that tells of it.
pub fn Blame.edited(self, field: Id?, wanted: [Edit]) -> Id? {
  id = try field
  edits = try @edits.get(id)
  if not edits.any(it => wanted.has(it)) { return none }
  changes.told_under(@old_layout, @new_layout, id)
}
