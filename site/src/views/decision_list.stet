// The decisions on a change's card: those that have been made, and those that could be.
import icons { Icon }
import ../drafting
import ../rules/announcing
import ../rules/decisions { Decision, Instruction }
import ../rules/offers { Offer }
import ../rules/projects { Revision }
import ../rules/review { Finding }
import ./decision_dialog { FillDialog, TranslateDialog }
import ./evidence { Words }

pub view DecisionList(finding: Finding, revision: Revision) {
  live group = finding.change.mapping.latest().path.cut_last('/').0

  if not finding.offers.is_empty() {
    <ul class="decisions" aria-label="Decisions">
      for offer in finding.offers key offer.topic {
        <Item offer={offer} group={@group} revision={revision}/>
      }
    </ul>
  }
}

// A button names its field from `group` down, which is the path of the one around the change.
view Item(offer: Offer, group: Str, revision: Revision) {
  var is_editing = false
  live path = announcing.path(offer.topic.field, revision.old_layout, revision.new_layout)
  live title = "{offer.topic.remedy.label} {@path}"

  // These have no value, so one that's on offer can't be refused.
  fn decide(instruction: Instruction) {
    _ = drafting.decide(Decision { field: offer.topic.field, instruction })
  }

  fn begin() {
    match offer.topic.remedy {
      :fill | :translate => @is_editing = true
      :let_go => decide(:let_go)
      :add_up => decide(:add_up)
    }
  }

  <li class.made={offer.decision is not none} class.spoiled={offer.objection is not none}>
    if offer.decision is some(made) {
      <p>
        if offer.objection is some(why) {
          <strong>"Not used: "</strong>
          <Words text={announcing.spoiled(made, why, revision.old_layout, revision.new_layout)}/>
        } else {
          <Words text={announcing.decision(made, revision.old_layout, revision.new_layout)}/>
        }
      </p>
      if made.instruction is :fill(_) | :translate(_) and offer.objection != :does_not_apply {
        <button class="ghost small" aria-label="Edit: {@title}" on.click={begin()}>"Edit"</button>
      }
      <button
        class="ghost small"
        aria-label="Withdraw: {@title}"
        on.click={drafting.withdraw(offer.topic)}
      >
        "Withdraw"
      </button>
    } else {
      <button
        class="small"
        aria-label={@title}
        title={announcing.hint(offer.topic.remedy)}
        on.click={begin()}
      >
        <Icon name={icons.gavel}/>
        "{offer.topic.remedy.label} {@path.strip_prefix("{group}/") else @path}"
      </button>
    }
    if @is_editing and offer.objection != :does_not_apply {
      if offer.topic.remedy is :fill {
        <FillDialog
          title={@title}
          offer={offer}
          revision={revision}
          on.close={@is_editing = false}
        />
      } else {
        <TranslateDialog
          title={@title}
          offer={offer}
          revision={revision}
          on.close={@is_editing = false}
        />
      }
    }
  </li>
}
