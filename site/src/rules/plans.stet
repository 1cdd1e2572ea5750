// The decisions that a revision's conversions follow, which are those that aren't spoiled.
import ./decisions { Decision, Instruction, Remedy, Topic }
import ./layouts { Id, Layout }
import ./offers { Adviser }

// `gone` has each field that's let go, by a decision of its own or along with its group.
pub type Plan {
  by_topic: Map<Topic, Decision> = Map(),
  gone: Set<Id> = Set(),
  pub readonly summed: Set<Id> = Set(),
}

// A plan with no decisions.
pub fn Plan.new() -> Plan { Plan {} }

pub fn Plan.of(old_layout: Layout, new_layout: Layout, made: [Decision]) -> Plan {
  claim result.comes_from(old_layout, new_layout, made)
  claim if made.is_empty() { result.is_empty() }

  if made.is_empty() { return Plan {} }
  adviser = Adviser(old_layout, new_layout)
  var by_topic = Map<Topic, Decision>()
  for decision in made {
    if adviser.objection(decision) is none { by_topic[decision.topic()] = decision }
  }

  gone = old_layout.fields.filter(it => is_let_go(old_layout, new_layout, by_topic, it.id))
  summed = by_topic.keys().filter(it => it.remedy is :add_up).map(it => it.field)
  Plan { by_topic, gone: Set.of(gone.map(it => it.id)), summed: Set.of(summed) }
}

// Whether all that the plan does is said by one of these decisions, to which there's no objection.
pub spec fn Plan.comes_from(
  self,
  old_layout: Layout,
  new_layout: Layout,
  made: [Decision],
) -> Bool {
  (every topic, it in @by_topic {
    made.has(it) and it.topic() == topic and it.objection(old_layout, new_layout) is none
  })
    and (every id in @summed { @by_topic.has(Topic { field: id, remedy: :add_up }) })
    and every id in @gone { goes_with_a_decision(old_layout, new_layout, @by_topic, id) }
}

spec fn goes_with_a_decision(
  old_layout: Layout,
  new_layout: Layout,
  by_topic: Map<Topic, Decision>,
  id: Id,
) -> Bool {
  not new_layout.has(id) and any topic, _ in by_topic {
    topic.remedy is :let_go and old_layout.is_within(id, topic.field)
  }
}

// What's inside a field that has moved out doesn't go with the group that it has left.
fn is_let_go(
  old_layout: Layout,
  new_layout: Layout,
  by_topic: Map<Topic, Decision>,
  id: Id,
) -> Bool {
  claim if result { goes_with_a_decision(old_layout, new_layout, by_topic, id) }

  was = old_layout.get(id) else return false
  if new_layout.has(id) { return false }
  if by_topic.has(Topic { field: id, remedy: :let_go }) { return true }
  was.parent is some(group) and is_let_go(old_layout, new_layout, by_topic, group)
}

pub fn Plan.is_empty(self) -> Bool { @by_topic.is_empty() }

fn Plan.instruction(self, field: Id?, remedy: Remedy) -> read Instruction? {
  (try @by_topic.get(Topic { field: try field, remedy })).instruction
}

pub fn Plan.lets_go(self, field: Id?) -> Bool { field is some(id) and @gone.has(id) }

pub fn Plan.adds_up(self, field: Id?) -> Bool { field is some(id) and @summed.has(id) }

pub fn Plan.fill_for(self, field: Id?) -> Text? {
  some(:fill(value)) = @instruction(field, :fill) else return none
  copy value
}

pub fn Plan.table(self, field: Id?) -> [decisions.Pair] {
  some(:translate(pairs)) = @instruction(field, :translate) else return []
  pairs
}

// A value that isn't listed stays as it is.
pub fn Plan.translated(self, field: Id?, value: Str) -> Text {
  pair = @table(field).first_where(it => it.from == value) else return value
  copy pair.to
}
