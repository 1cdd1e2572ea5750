// Adds an invoice that the analyst already has. It's kept as it's pasted, whatever is wrong with
// it.
import icons { Icon }
import extra/code_view
import widgets/dialog
import ../invoice_desk

pub view PasteInvoice() {
  var is_open = false

  <button on.click={@is_open = true}><Icon name={icons.clipboard_paste}/>"Paste an invoice"</button>
  if @is_open { <PasteDialog on.close={@is_open = false}/> }
}

view PasteDialog(on.close) {
  var xml = ""

  fn add() {
    invoice_desk.add_pasted(@xml)
    on.close()
  }

  <dialog.Dialog aria-label="Paste a new invoice" on.close={on.close()}>
    <form on.submit={add()}>
      <h2>"Paste a new invoice"</h2>
      <code_view.CodeField aria-label="Invoice to add" autofocus value={edit @xml}/>
      <footer>
        <button type="button" on.click={on.close()}>"Cancel"</button>
        <button class="primary" disabled={@xml.is_blank()}>"Add invoice"</button>
      </footer>
    </form>
  </dialog.Dialog>
}
