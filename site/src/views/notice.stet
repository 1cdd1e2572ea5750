// The change notice, as a sheet of paper that can be printed or taken away as Markdown.
import browser
import icons { Icon }
import extra/data_table
import widgets/toasts
import ../rules/announcing
import ../rules/notices { Row }
import ../rules/projects { Project, Revision }
import ../rules/review { Finding }
import ../rules/wording
import ../workspace
import ./evidence { BreakingExample, InvoiceListing, Misreadings, FieldPath, Words }

pub view NoticeScreen() {
  // A published version's number, or none for the draft.
  var chosen: Int? = none
  live draft_number = workspace.project.draft_number()
  live number = min(@chosen else @draft_number, @draft_number)

  if workspace.project.revision(@number) is some(revision) {
    <Notice revision={revision}>
      if @draft_number > 2 {
        <select aria-label="Notice for" value={@number} on.change={@chosen = value}>
          for it in reverse 2..=@draft_number {
            <option value="{it}">
              if it == @draft_number { "Draft {it}" } else { "Version {it}" }
            </option>
          }
        </select>
      }
    </Notice>
  } else {
    <p class="empty">"There's no notice yet. Publish version 1, and then draft a change to it."</p>
  }
}

view Notice(revision: Revision, children: view()) {
  var lists_all = false
  live judged = review.findings(revision.old_layout, revision.new_layout, revision.decisions)
  live findings = @judged.map(it => {
    it.with_choice(revision, workspace.project.example_for(revision.number, it.change.id()))
  })

  live has_decisions = not revision.plan().is_empty()
  live all_rows = notices.rows(revision.old_layout, revision.new_layout)
  live rows = if @lists_all { @all_rows } else { notices.changed_rows(@all_rows) }

  fn as_markdown() -> Text {
    notices.markdown(workspace.project.title, revision, @findings, @rows)
  }

  <div class="toolbar">
    children()
    <label><input type="checkbox" checked={edit @lists_all}/>"List unchanged fields too"</label>
    <div class="row end">
      <button class="ghost" on.click={copy_text(as_markdown())}>
        <Icon name={icons.clipboard}/>"Copy"
      </button>
      <button
        class="ghost"
        on.click={Files.download(File([as_markdown()], "change-notice-{revision.number}.md"))}
      >
        <Icon name={icons.download}/>"Download Markdown"
      </button>
      <button class="ghost" on.click={Window.print()}><Icon name={icons.printer}/>"Print"</button>
    </div>
  </div>
  <article class="paper">
    <header>
      <input
        aria-label="Layout name"
        title="Click to rename"
        value={workspace.project.title}
        on.change={retitle(value)}
      />
      <h2>{notices.heading(revision)}</h2>
      <p class="lead">"{wording.headline(@findings)}."</p>
    </header>
    if not @rows.is_empty() { <Mappings rows={@rows} number={revision.number}/> }
    for tally in review.tally(@findings) key tally.verdict {
      <section class={tally.verdict.name}>
        <h3>{tally.verdict.label}</h3>
        <p class="muted">{wording.meaning(tally.verdict, @has_decisions)}</p>
        for finding in @findings.filter(it => it.verdict() == tally.verdict)
            key finding.change.id() {
          <Entry finding={finding} revision={revision}/>
        }
      </section>
    }
  </article>
}

fn retitle(title: Str) {
  if not title.is_blank() {
    workspace.commit(Project { ..workspace.project, title: title.trim() })
  }
}

action copy_text(text: Text) {
  skip if running

  if await Clipboard.write(text) {
    toasts.show("The notice was copied as Markdown.", kind: :success)
  } else {
    toasts.show("This browser wouldn't copy it. Download it instead.", kind: :error)
  }
}

view Mappings(rows: List<Row>, number: Int) {
  live columns: List<data_table.Column> = [
    data_table.column("was", "Version {number - 1}", sortable: false, cell_class: "wrap"),
    data_table.column("now", "Version {number}", sortable: false, cell_class: "wrap"),
    data_table.column("change", "Change", sortable: false, cell_class: "wrap"),
    data_table.column("rule", "Rule now", sortable: false, cell_class: "wrap"),
  ]

  // One page holds every row, so that all of them are printed.
  live query = data_table.Query { page_size: max(rows.size, 1) }
  live table = data_table.table(rows, row => "{row.id}", @columns, @query)

  <section class="mappings">
    <h3>"Field mappings"</h3>
    <p class="muted">{notices.mapping_note}</p>
    <data_table.Table table={@table} label="Field mappings" cards={false}>
      view cell(row, field) {
        match field {
          "was" => <FieldPath path={row.was}/>
          "now" => <FieldPath path={row.now}/>
          "change" => "{row.change}"
          else => "{row.rule}"
        }
      }
    </data_table.Table>
  </section>
}

view Entry(finding: Finding, revision: Revision) {
  <div class="entry">
    <h4>{finding.change.mapping.latest().path}</h4>
    <p><Words text={wording.change(finding.change, revision.old_layout, revision.new_layout)}/></p>
    <Misreadings finding={finding} revision={revision}/>
    for made in finding.in_force() key made.topic() {
      <p class="decision">
        <strong>"Decision: "</strong>
        <Words text={announcing.decision(made, revision.old_layout, revision.new_layout)}/>
      </p>
    }
    for example in finding.shown() key example.way() {
      <BreakingExample example={example} revision={revision}/>
      if example.converted is some(converted) {
        <figure class="converted">
          <figcaption>"Once converted:"</figcaption>
          <InvoiceListing listing={converted.listing} title="Converted invoice"/>
        </figure>
      }
    }
  </div>
}
