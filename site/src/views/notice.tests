import test_tabs { BrowserTab, css, open_tab }
import ../steps { downloaded, enter, fill_in, open_saved, paste_over, pick, save, verdicts }

with test_tabs

fn mapped(tab: BrowserTab) -> List<Text> {
  tab.texts(css(".mappings tbody td")).chunks(4).map(row => "{row[0]} > {row[1]}: {row[2]}")
}

// An invoice's status in the list. It then goes back to the draft.
fn status_of(tab: BrowserTab, title: Str) -> Text {
  tab.click("Invoices")
  at = tab.texts(css(".shelf .title")).find(title) else panic("there's such an invoice")
  status = copy tab.texts(css(".shelf .verdict"))[at]
  tab.click("Draft")
  status
}

test "the notice maps each changed field, and shows every example" {
  tab = open_tab("/")
  tab.click("Change notice")
  expect mapped(tab) == [
    "invoice/issuer/cnpj > invoice/issuer/cnpj: new format",
    "— > invoice/buyer/contact: new",
    "invoice/buyer/email > invoice/buyer/contact/email: moved",
    "invoice/item/ncm > invoice/item/ncm: now required",
    "invoice/item/delivery > invoice/delivery: moved",
    "invoice/item/delivery/street > invoice/delivery/street: follows its group",
    "invoice/item/delivery/city > invoice/delivery/city: follows its group",
    "invoice/notes > invoice/remarks: renamed",
  ]
  expect tab.texts(css(".mappings th")) == ["Version 1", "Version 2", "Change", "Rule now"]
  expect tab.texts(css(".mappings tbody td"))[3] == "required; text of up to 14 characters"
  expect tab.texts(css("section.stuck h4")) == ["invoice/delivery", "invoice/item/ncm"]
  expect tab.count(css("section.stuck .example")) == 3 and tab.count(css(".example")) == 5
}

test "a long table of mappings isn't cut off" {
  tab = open_tab("/")
  for _ in 0..3 {
    tab.click("Add")
    tab.click("Field")
  }

  tab.click("Change notice")
  tab.click("List unchanged fields too")
  expect mapped(tab).size == 27
}

test "a field that's renamed and moved has one row" {
  tab = open_tab("/")
  pick(tab, "price")
  enter(tab, "Name", "amount")
  tab.type("Inside", "invoice")
  tab.click("Change notice")
  expect mapped(tab).filter(row => row.contains("price") or row.contains("amount"))
    == ["invoice/item/price > invoice/amount: renamed, moved"]
}

test "renaming the root is one more change, which the other fields follow" {
  set_time_limit(120s)
  tab = open_tab("/")
  others = verdicts(tab).map(it => it.replace("invoice/", "nota/"))
  expect status_of(tab, "Counter sale") == "Passes"
  pick(tab, "invoice")
  enter(tab, "Name", "nota")
  expect verdicts(tab).sorted() == (others + ["nota: Breaks, converts"]).sorted()
    and others.size == 6
  expect status_of(tab, "Counter sale") == "Converts"
  tab.click("Change notice")
  expect mapped(tab)[..2]
    == ["invoice > nota: renamed", "invoice/number > nota/number: follows its group"]
}

// Returns the payment's rows and its entry in the notice, which the card and the Markdown agree
// with.
fn told_of_payment(tab: BrowserTab) -> List<Text> {
  card = tab.texts(css("#finding-18 .edits"))[0]
  tab.click("Change notice")
  rows = mapped(tab).filter(row => row.starts_with("invoice/payment/"))
  text = downloaded(tab, () => tab.click("Download Markdown")).text().replace("`", "")
  for row in rows {
    expect text.contains("| {row.replace(" > ", " | ").replace(": ", " | ")} |")
  }

  expect text.contains("### invoice/payment\n\n{card}\n")
  expect tab.texts(css(".entry")).any(it => it.starts_with("invoice/payment {card}"))
  tab.click("Draft")
  rows.map(row => row.replace("invoice/payment/", "")) + [card]
}

test "when an either-or group becomes a plain one, the notice says which options are required" {
  set_time_limit(120s)
  regrouped = "Was an either-or group, and is now a group."
  tab = open_tab("/")
  pick(tab, "payment")
  tab.type("Kind", "Group")
  expect verdicts(tab).size == 7 and verdicts(tab).has("invoice/payment: Breaks, can't convert")
  expect told_of_payment(tab) == [
    "pix > pix: now required",
    "card > card: now required",
    "boleto_due > boleto_due: now required",
    "{regrouped} pix, card and boleto_due are now required.",
  ]

  pick(tab, "boleto_due")
  tab.click("Required")
  pick(tab, "card")
  enter(tab, "Name", "cartao")
  expect told_of_payment(tab) == [
    "pix > pix: now required",
    "card > cartao: renamed, now required",
    "{regrouped} pix and cartao are now required.",
  ]
}

test "the notice is copied and downloaded under the layout's name" {
  tab = open_tab("/")
  tab.click("Change notice")
  enter(tab, "Layout name", "Fatura Já")
  file = downloaded(tab, () => tab.click("Download Markdown"))
  expect file.name == "change-notice-2.md" and file.text().starts_with("# Fatura Já\n")
  expect file.text().contains("| `invoice/notes` | `invoice/remarks` | renamed |")
  tab.click("Copy")
  expect tab.copied() == file.text()
}

test "a name of only spaces leaves the layout's name as it was" {
  tab = open_tab("/")
  tab.click("Change notice")
  enter(tab, "Layout name", "   ")
  expect tab.value("Layout name") == "Nota Clara" and tab.is_disabled("Undo")
}

test "a decision is saved, published and announced, and later carries an invoice forward" {
  set_time_limit(120s)
  tab = open_tab("/")
  fill_in(tab, "invoice/item/ncm", "00000000")
  expect status_of(tab, "No NCM code") == "Converts"
  pick(tab, "ncm")
  enter(tab, "Number of digits", "10")
  expect tab.count(css(".spoiled")) == 1 and status_of(tab, "No NCM code") == "Can't convert"
  tab.click("Change notice")
  expect tab.count(css(".decision")) == 0
  tab.click("Undo")

  save(tab)
  tab.click("Undo")
  open_saved(tab)
  tab.click("Publish version 2")
  expect tab.has_text(css("dialog"), "1 invoice will be left behind at version 1.")
  tab.click("Publish")

  tab.click("Change notice")
  expect tab.count(css(".decision")) == 0
  tab.type("Notice for", "Version 2")
  expect tab.texts(css(".decision"))
    == ["Decision: Wherever invoice/item would have no ncm, it's filled in with “00000000”."]
  expect tab.count(css(".converted")) == 3
  expect tab.has_text(css(".entry:has(.decision) .converted"), "<ncm>00000000</ncm>")
  markdown = downloaded(tab, () => tab.click("Download Markdown")).text()
  expect markdown.contains("filled in with “00000000”.")
    and markdown.contains("<ncm>00000000</ncm>")

  tab.click("Invoices")
  mended = tab.value("Invoice XML")
    .replace("Curitiba", "Recife")
    .replace("Av. Sete de Setembro, 77", "Rua da Aurora, 120")
    .replace("<ncm>09030090</ncm>", "")
  paste_over(tab, mended)
  tab.click("Carry forward")
  expect tab.texts(css(".check.safe dt"))[0] == "Version 2"
  expect tab.value("Invoice XML").lines().map(it => it.trim()).filter(it => it.contains("ncm"))
    == ["<ncm>09012100</ncm>", "<ncm>00000000</ncm>"]
}
