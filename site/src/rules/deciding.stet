// The edits that bear on a project's decisions and chosen examples. They only ever change those of
// the draft.
import ./changes
import ./decisions { Decision, Objection, Topic }
import ./editing
import ./layouts { Flaw, Id, Layout }
import ./offers { Adviser }
import ./projects { Decisions, Project }

pub spec fn keeps_what_is_published(before: Project, after: Project) -> Bool {
  after.versions == before.versions
    and after.kept_examples == before.kept_examples
    and every number in 0..=before.versions.size {
      after.decisions.get(number) == before.decisions.get(number)
    }
}

// Makes a decision, in place of any earlier one on the same topic.
pub fn decide(project: Project, decision: Decision) -> Project fails Objection {
  claim if succeeds { keeps_what_is_published(project, result) }

  if Adviser(project.todays_layout(), project.draft).objection(decision) is some(it) { fail it }
  var by_topic = Map.of(project.draft_decisions(), it => (it.topic(), it))
  by_topic[decision.topic()] = decision
  with_draft(project, project.draft, by_topic.values())
}

pub fn withdraw(project: Project, topic: Topic) -> Project {
  claim keeps_what_is_published(project, result)

  with_draft(project, project.draft, project.draft_decisions().filter(it => it.topic() != topic))
}

// A decision that the edit spoils is kept, unless no card is left to show it on.
pub fn redraft(project: Project, draft: Layout) -> Project {
  claim keeps_what_is_published(project, result) and result.draft == draft

  if project.draft_decisions().is_empty() { return with_draft(project, draft, []) }
  adviser = Adviser(project.todays_layout(), draft)
  shown = project.draft_decisions().filter(it => not adviser.cards(it.topic()).is_empty())
  with_draft(project, draft, shown)
}

// Takes back a change and its decisions, apart from any that it shared with one that still needs
// it.
pub fn revert(project: Project, id: Id) -> Project fails Flaw {
  claim if succeeds { keeps_what_is_published(project, result) }

  published = project.published() else return project
  draft = editing.revert(project.draft, published, id)
  (before, after) = (Adviser(published, project.draft), Adviser(published, draft))
  kept = project.draft_decisions().filter(it => {
    cards = before.cards(it.topic())
    if cards.has(id) {
      after.callers(it.topic()).any(other => cards.has(other))
    } else {
      not after.cards(it.topic()).is_empty()
    }
  })

  with_draft(project, draft, kept)
}

// Every edit ends here. It sets all that belongs to the draft: its layout, its decisions, and the
// examples that are still chosen.
fn with_draft(project: Project, draft: Layout, made: List<Decision>) -> Project {
  claim keeps_what_is_published(project, result) and result.draft == draft

  Project {
    ..project,
    draft,
    decisions: decisions_with(project, made),
    choices: choices_left(project, draft),
  }
}

// The decisions of every revision, with these as the draft's.
fn decisions_with(project: Project, made: List<Decision>) -> Map<Int, Decisions> {
  var all = copy project.decisions
  if made.is_empty() {
    _ = all.swap_remove(project.draft_number())
  } else {
    all[project.draft_number()] = made
  }

  all
}

// A choice is forgotten along with its change, however that's taken back.
fn choices_left(project: Project, draft: Layout) -> Map<Id, Int> {
  var choices = copy project.choices
  if choices.is_empty() { return choices }
  all = changes.between(project.todays_layout(), draft)
  choices.retain((id, _) => all.any(it => it.id() == id))
  choices
}
