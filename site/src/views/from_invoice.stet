// Asks for an invoice, and offers a new project whose draft is outlined from it.
import extra/code_view
import widgets/dialog
import ../rules/inference
import ../rules/projects { Project }
import ../rules/validation
import ../rules/wording
import ../rules/xml_reading
import ./evidence { Words }

pub view FromInvoiceDialog(on.outline: Project, on.close) {
  var xml = ""
  var complaint: Text? = none

  fn complain(reason: Text) { @complaint = reason }

  fn outline() {
    document = xml_reading.read(@xml) catch error {
      return complain("Line {error.line}: {error.message}")
    }

    draft = inference.layout_of(document) catch flaw { return complain(wording.flaw(flaw)) }
    if validation.problems(draft, document).first() is some(problem) {
      return complain(wording.problem(problem, draft))
    }

    var project = Project { ..projects.blank(), draft }
    _ = project.add_invoice("The first invoice", @xml)
    on.outline(project)
  }

  <dialog.Dialog aria-label="Outline from an invoice" on.close={on.close()}>
    <form on.submit={outline()}>
      <h2>"Outline from an invoice"</h2>
      <p class="muted">
        "Paste an invoice, with two or more of whatever repeats. Its fields become a draft, "
        "in which you can mark what's optional or either-or. It stays in this browser."
      </p>
      <code_view.CodeField aria-label="Invoice to outline" autofocus value={edit @xml}/>
      if @complaint is some(complaint) {
        <p class="alert danger" role="alert"><span><Words text={complaint}/></span></p>
      }
      <footer>
        <button type="button" on.click={on.close()}>"Cancel"</button>
        <button class="primary">"Outline it"</button>
      </footer>
    </form>
  </dialog.Dialog>
}
