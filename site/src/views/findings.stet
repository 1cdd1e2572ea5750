// What the draft's changes would do to the invoices that customers send today.
import icons { Icon }
import ../drafting
import ../invoice_desk
import ../rules/examples
import ../rules/projects { Invoice, Revision }
import ../rules/review { Finding }
import ../rules/wording
import ../workspace
import ./decision_list { DecisionList }
import ./evidence { BreakingExample, Misreadings, VerdictBadge, Words }

// This is the width at which app.css puts three panes side by side.
const side_by_side_width = 1100

pub view FindingsPane() {
  <section class="findings" aria-label="What would break" tabindex="-1">
    if workspace.revision is some(revision) {
      <Summary/>
      for finding in workspace.findings key finding.change.id() {
        <Card finding={finding} revision={revision}/>
      }
    } else {
      <h2>"Nothing can break yet"</h2>
      <p class="muted">
        "Outline the layout that customers send today, and publish it as version 1. "
        "Each edit after that is checked here."
      </p>
    }
  </section>
}

view Summary() {
  <h2 role="status">{wording.headline(workspace.findings)}</h2>
  if workspace.findings.is_empty() {
    <p class="muted">
      "Move, rename or edit a field in the outline, to see what that would break."
    </p>
  } else {
    <ul class="tally">
      for it in review.tally(workspace.findings) key it.verdict {
        <li class={it.verdict.name}><strong>"{it.count}"</strong>" {it.verdict.label}"</li>
      }
    </ul>
  }
}

view Card(finding: Finding, revision: Revision) {
  live id = finding.change.id()
  live path = finding.change.mapping.latest().path
  live is_selected = drafting.selected?.id == @id

  task come_into_view {
    run while @is_selected

    // On a narrow screen the findings are under the form, which has to stay in view.
    if Window.size().0 < side_by_side_width { return }
    Window.scroll_into_view("finding-{@id}")
  }

  <article
    id="finding-{@id}"
    class="finding {finding.verdict().name}"
    class.selected={@is_selected}
  >
    <header>
      <h3>
        if finding.change.mapping.now is none {
          <del>{@path}</del>
        } else {
          <button class="link" title="Edit this field" on.click={drafting.select(@id)}>
            {@path}
          </button>
        }
      </h3>
      <VerdictBadge verdict={finding.verdict()}/>
      <button class="ghost small" aria-label="Revert {@path}" on.click={drafting.revert_field(@id)}>
        <Icon name={icons.rotate_ccw}/>"Revert"
      </button>
    </header>
    <p class="edits">
      <Words text={wording.change(finding.change, revision.old_layout, revision.new_layout)}/>
    </p>
    <Misreadings finding={finding} revision={revision}/>
    <DecisionList finding={finding} revision={revision}/>
    <Examples finding={finding} revision={revision}/>
  </article>
}

view Examples(finding: Finding, revision: Revision) {
  var chosen: examples.Way? = none
  live path = finding.change.mapping.latest().path
  live invoice: Invoice? = workspace.project.chosen_for(finding.change.id())
  live with_choice = finding.with_choice(revision, @invoice?.xml)
  live shown = @with_choice.shown()

  fn try_it(xml: Str) {
    if @invoice is some(own) and @with_choice.exhibit is some(:used(_)) {
      invoice_desk.show(own.id)
    } else {
      invoice_desk.try_example(@path, xml)
    }
  }

  example = @shown.get(@shown.find_where(it => it.way() == @chosen) else 0) else return

  <label class="source">
    "Example"
    <select
      aria-label="Example for {@path}"
      value={@invoice?.id}
      on.change={drafting.choose_example(finding.change.id(), value)}
    >
      <option value="">"The page's own examples"</option>
      for other in workspace.project.invoices.filter(it => it.left_at is none) {
        <option value="{other.id}">{other.label()}</option>
      }
    </select>
  </label>
  if @invoice is some(own) and @with_choice.exhibit is some(:unused(why)) {
    <p class="alert warning unused">
      <span>
        <strong>"Not used: "</strong>
        "“{own.label()}”. {wording.misfit(why, revision.number)} "
        "The page's own examples are shown instead."
      </span>
    </p>
  }
  if @shown.size > 1 {
    <div class="segmented ways" role="group" aria-label="Example to show">
      for other in @shown key other.way() {
        <button
          class="small"
          aria-pressed={other.way() == example.way()}
          on.click={@chosen = other.way()}
        >
          {other.way().label}
        </button>
      }
    </div>
  }
  <BreakingExample example={example} revision={revision}/>
  <footer>
    <p class="advice">{wording.advice(example.way())}</p>
    <button
      class="small"
      aria-label="Try the example for {@path}"
      on.click={try_it(example.listing.text)}
    >
      "Try this invoice"<Icon name={icons.arrow_right}/>
    </button>
  </footer>
}
