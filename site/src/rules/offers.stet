// Which decisions each change of a draft calls for, and so which card has each.
import ./blame { Blame }
import ./changes
import ./decisions { Decision, Objection, Remedy, Topic }
import ./layouts { Field, Id, Layout, root_id }
import ./sums

// A decision that could be made, or one that has been. One that has an `objection` is spoiled.
pub data Offer { topic: Topic, decision: Decision? = none, objection: Objection? = none }

pub type Adviser { old_layout: read Layout, new_layout: read Layout, pub readonly blame: Blame }

pub fn Adviser.new(old_layout: Layout, new_layout: Layout) -> Adviser {
  Adviser { old_layout, new_layout, blame: Blame(old_layout, new_layout) }
}

// Why a decision would be refused, or has been spoiled.
pub fn Adviser.objection(self, decision: Decision) -> Objection? {
  claim if result is none { decision.objection(@old_layout, @new_layout) is none }

  if @callers(decision.topic()).is_empty() { return :does_not_apply }
  decision.objection(@old_layout, @new_layout)
}

// Returns what's on the card of each change that has anything.
pub fn Adviser.offers(self, made: [Decision]) -> Map<Id, List<Offer>> {
  by_topic = Map.of(made, it => (it.topic(), it))
  removed = @old_layout.branch(root_id).filter(it => not @new_layout.has(it.id))
  var by_change = Map<Id, List<Offer>>()
  for field in @new_layout.branch(root_id) + removed {
    for remedy in Remedy.all {
      topic = Topic { field: field.id, remedy }
      (offer, cards) = if by_topic.get(topic) is some(decision) {
        (Offer { topic, decision, objection: @objection(decision) }, @cards(topic))
      } else {
        (Offer { topic }, @callers(topic))
      }

      for id in cards { by_change.get_or_insert(id, []).push(offer) }
    }
  }

  by_change
}

// The changes whose cards show a decision. Once none calls for it, it's on its field's own card, or
// else on that of the nearest group around the field that has one.
pub fn Adviser.cards(self, topic: Topic) -> List<Id> {
  callers = @callers(topic)
  if not callers.is_empty() { return callers }
  around = @new_layout.lineage(topic.field) + @old_layout.lineage(topic.field)
  [around.filter_map(it => @blame.edited(it.id, changes.Edit.all)).first() else return []]
}

// The changes that call for a decision.
pub fn Adviser.callers(self, topic: Topic) -> List<Id> {
  if not topic.is_allowed(@old_layout, @new_layout) { return [] }
  own = changes.told_under(@old_layout, @new_layout, topic.field)
  found: List<Id> = match topic.remedy {
    :fill => @leaving_a_gap(topic.field)
    :translate => [own]
    :let_go => if @leaves_no_options(own) { [] } else { [own] }
    :add_up => @bringing_together(topic.field)
  }

  Set.of(found).keys()
}

// The changes by which a converted invoice could lack a required value.
fn Adviser.leaving_a_gap(self, id: Id) -> List<Id> {
  if not @old_layout.has(id) {
    if not @may_be_asked_for(@new_layout.field(id)) { return [] }
    return [changes.told_under(@old_layout, @new_layout, id)]
  }

  // The value was sent wherever this was.
  anchor = @old_layout.lineage(id).first_where(it => not @old_layout.demands(it))?.id else return []
  if not holds(@new_layout, anchor, id) { return @moves_out(anchor, id) }

  arrivals = @new_layout.branch(anchor).filter(it => not holds(@old_layout, anchor, it.id))
  causes = [anchor].filter_map(it => @blame.for_demand(it)) + @moves(arrivals)
  if causes.is_empty() { [] } else { causes + @moves([@new_layout.field(id)]) }
}

// Nothing in a new group is asked for if that group is never made.
fn Adviser.may_be_asked_for(self, field: Field) -> Bool {
  group = @new_layout.field(field.parent else return true)
  @old_layout.has(group.id)
    or (@new_layout.demands(group) and @may_be_asked_for(group))
    or @new_layout.branch(group.id).any(it => @old_layout.has(it.id))
}

// The changes by which several of an amount land in a place with room for one.
fn Adviser.bringing_together(self, id: Id) -> List<Id> {
  sums.span(@old_layout, @new_layout, id).filter(it => it.repeats).flat_map(it => {
    if it.id == id { List.filled(1, id) } else { @moves_out(it.id, id) }
  })
}

// An either-or group with no options asks for none, so only the option that was sent can stop it.
fn Adviser.leaves_no_options(self, removed: Id) -> Bool {
  group = @new_layout.get(@old_layout.field(removed).parent else return false) else return false
  group.shape is :either and @new_layout.children(group.id).is_empty()
}

// The moves that take a field out of a group: its own, and those of what's now around it.
fn Adviser.moves_out(self, group: Id, id: Id) -> List<Id> {
  @moves(@new_layout.lineage(id).filter(it => holds(@old_layout, group, it.id)))
}

fn Adviser.moves(self, fields: [Field]) -> List<Id> {
  fields.filter_map(it => @blame.edited(it.id, [:moved]))
}

fn holds(layout: Layout, group: Id, id: Id) -> Bool {
  id == group or (layout.get(id)?.parent is some(parent) and holds(layout, group, parent))
}
