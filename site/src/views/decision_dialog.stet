// The forms for the decisions that have values. What's typed is taken exactly, spaces and all.
import icons { Icon }
import widgets/dialog
import ../drafting
import ../rules/announcing
import ../rules/decisions { Decision, Instruction, Pair }
import ../rules/offers { Offer }
import ../rules/projects { Revision }
import ../rules/wording

pub view FillDialog(title: Str, offer: Offer, revision: Revision, on.close) {
  var typed: Text = if offer.decision?.instruction is some(:fill(value)) { value } else { "" }

  <Form title={title} offer={offer} instruction={:fill(@typed)} on.close={on.close()}>
    <label>
      "Value to fill in"
      <input autofocus spellcheck="false" autocomplete="off" value={edit @typed}/>
    </label>
    <small class="muted">
      "It has to be {wording.contents(revision.new_layout.field(offer.topic.field))}."
    </small>
  </Form>
}

const blank_row = Pair { from: "", to: "" }

pub view TranslateDialog(title: Str, offer: Offer, revision: Revision, on.close) {
  var rows: List<Pair> = if offer.decision?.instruction is some(:translate(pairs)) {
    pairs
  } else {
    [blank_row]
  }

  fn add_row() {
    @rows.push(blank_row)
    Window.focus("old-value-{@rows.size}")
  }

  <Form
    title={title}
    offer={offer}
    instruction={:translate(@rows.filter(it => it != blank_row))}
    on.close={on.close()}
  >
    <div class="pairs">
      <small>
        <strong>"Old: "</strong>{wording.contents(revision.old_layout.field(offer.topic.field))}
      </small>
      <small>
        <strong>"New: "</strong>{wording.contents(revision.new_layout.field(offer.topic.field))}
      </small>
      <span></span>
      for at, _ in @rows key at {
        <input
          id="old-value-{at + 1}"
          aria-label="Old value {at + 1}"
          spellcheck="false"
          autocomplete="off"
          value={edit @rows[at].from}
        />
        <input
          aria-label="New value {at + 1}"
          spellcheck="false"
          autocomplete="off"
          value={edit @rows[at].to}
        />
        <button
          type="button"
          class="ghost icon"
          aria-label="Remove row {at + 1}"
          on.click={_ = @rows.remove(at)}
        >
          <Icon name={icons.x}/>
        </button>
      }
    </div>
    <button type="button" class="small more" on.click={add_row()}>
      <Icon name={icons.plus}/>"Add a row"
    </button>
  </Form>
}

view Form(title: Str, offer: Offer, instruction: Instruction, children: view(), on.close) {
  var complaint: Text? = none

  fn save() {
    @complaint = drafting.decide(Decision { field: offer.topic.field, instruction })
    if @complaint is none { on.close() }
  }

  <dialog.Dialog aria-label={title} on.close={on.close()}>
    <form on.submit={save()}>
      <h2>{title}</h2>
      <p class="muted">{announcing.hint(offer.topic.remedy)}</p>
      children()
      if @complaint is some(complaint) { <p class="alert danger" role="alert">{complaint}</p> }
      <footer>
        <button type="button" on.click={on.close()}>"Cancel"</button>
        <button class="primary">"Save decision"</button>
      </footer>
    </form>
  </dialog.Dialog>
}
