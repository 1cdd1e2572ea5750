// What can be done to the project as a whole: publishing its draft, and files.
import browser
import icons { Icon }
import json
import uploads
import widgets/dialog
import widgets/menus
import widgets/toasts
import ../drafting
import ../rules/projects { Project }
import ../rules/sample
import ../rules/wording
import ../screens
import ../workspace
import ./from_invoice { FromInvoiceDialog }

pub view ProjectTools() {
  var asks_for_invoice = false
  live number = workspace.project.draft_number()
  live has_news = if workspace.published is none {
    workspace.draft.fields.size > 1
  } else {
    not workspace.findings.is_empty()
  }

  <uploads.FileButton
    class="ghost"
    accept=".json"
    multiple={false}
    on.files={for file in value { open_file(file) }}
  >
    "Open"
  </uploads.FileButton>
  <button class="ghost" on.click={save_file()}>"Save"</button>
  <menus.Menu class="ghost">
    view label() { "New"<Icon name={icons.chevron_down}/> }
    <menus.MenuItem on.click={await replace_with(projects.blank())}>"Empty layout"</menus.MenuItem>
    <menus.MenuItem on.click={@asks_for_invoice = true}>"From an invoice…"</menus.MenuItem>
    <menus.MenuItem on.click={await replace_with(sample.project())}>"The sample"</menus.MenuItem>
  </menus.Menu>
  <button
    class="primary"
    aria-label="Publish version {@number}"
    disabled={not @has_news}
    on.click={publish()}
  >
    <span>"Publish"<span class="wide-only">" version {@number}"</span></span>
  </button>
  if @asks_for_invoice {
    <FromInvoiceDialog
      on.close={@asks_for_invoice = false}
      on.outline={if await replace_with(value) { @asks_for_invoice = false }}
    />
  }
}

action publish() {
  skip if running

  before = copy workspace.project
  number = before.draft_number()
  var next = copy before
  next.publish()
  detail = if number == 1 {
    "Your edits from now on will be checked against it."
  } else {
    "{wording.headline(workspace.findings)}. The notice is kept, and your made-up invoices are converted where they can be."
      + " Those that are rewritten lose their comments. {left_behind(next, number - 1)}"
  }

  if not await dialog.confirm("Publish version {number}?", detail, accept: "Publish") { return }
  if workspace.project != before {
    return toasts.show("Not published, since another tab has changed the project.", kind: :warning)
  }

  workspace.commit(next)
  toasts.show("Version {number} is now the one to check against.", kind: :success)
}

fn left_behind(published: Project, number: Int) -> Text {
  count = published.invoices.count(it => it.left_at == number)
  "{count.with_noun("invoice", "invoices")} will be left behind at version {number}."
}

fn save_file() {
  Files.download(File([json.pretty(json.encode(workspace.project))], "invoice-layout.json"))
}

action open_file(file: File) {
  queue if running

  text = await Files.read_text(file) else ""
  project = projects.read(text)
    else return toasts.show("That isn't a project that this page saved.", kind: :error)

  await replace_with(project)
}

// Returns false if the person would rather keep what they have.
fn replace_with(project: Project) -> ignorable Bool {
  question = "Replace “{workspace.project.title}”?"
  detail = "Undo brings it back until you leave the page, or make an edit in another tab."
    + " To keep it for good, save it first."
  if not await dialog.confirm(question, detail, accept: "Replace") { return false }

  workspace.commit(project)
  drafting.select(none)
  screens.show(:draft)
  true
}
