// The invoice that's open, and the edits to the project's invoices.
import ./rules/made_up
import ./rules/projects { Invoice, Project }
import ./rules/xml_writing
import ./screens
import ./workspace

var open_id: Int? = none

pub live open: Invoice? = workspace.project.invoices.first_where(it => it.id == @open_id)
  else workspace.project.invoices.first()

pub fn select(id: Int) { @open_id = id }

pub fn add(title: Str, xml: Str) {
  var next = copy workspace.project
  @open_id = next.add_invoice(title, xml)
  workspace.commit(next)
}

pub fn make_one_up() {
  document = made_up.invoice(workspace.todays_layout, Random.below(1 << 32))
  add("Made-up invoice {workspace.project.invoices.size + 1}", xml_writing.write(document))
}

pub fn add_pasted(xml: Str) {
  add("Pasted invoice {workspace.project.invoices.size + 1}", xml)
}

pub fn show(id: Int) {
  @open_id = id
  screens.show(:invoices)
}

// Opens a breaking example, where it can be edited. The same text at an earlier version won't do.
pub fn try_example(path: Str, xml: Str) {
  if workspace.project.invoices.first_where(it => it.xml == xml and it.left_at is none)
      is some(invoice) {
    @open_id = invoice.id
  } else {
    add("Example for {path}", xml)
  }

  screens.show(:invoices)
}

pub fn type_in(id: Int, change: fn(edit Invoice)) {
  var next = copy workspace.project
  for edit invoice in next.invoices {
    if invoice.id == id { change(edit invoice) }
  }

  workspace.commit(next, typing_in: id)
}

pub fn carry_forward(id: Int) {
  project = workspace.project
  invoices = project.invoices.map(it => if it.id == id { project.carried_forward(it) } else { it })
  workspace.commit(Project { ..project, invoices })
}

pub fn remove(id: Int) {
  var next = copy workspace.project
  next.remove_invoice(id)
  workspace.commit(next)
}
