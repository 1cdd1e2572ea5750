import test_tabs { BrowserTab, css, open_tab }
import ../steps { enter, pick }

with test_tabs

fn mapped(tab: BrowserTab) -> List<Text> {
  tab.texts(css(".mappings tbody td")).chunks(4).map(row => "{row[0]} > {row[1]}: {row[2]}")
}

test "the notice maps each changed field, and shows every example" {
  tab = open_tab("/")
  tab.click("Change notice")
  expect mapped(tab) == [
    "invoice/issuer/cnpj > invoice/issuer/cnpj: new format",
    "— > invoice/buyer/contact: new",
    "invoice/buyer/email > invoice/buyer/contact/email: moved",
    "invoice/item/ncm > invoice/item/ncm: now required",
    "invoice/item/delivery > invoice/delivery: moved",
    "invoice/item/delivery/street > invoice/delivery/street: follows its group",
    "invoice/item/delivery/city > invoice/delivery/city: follows its group",
    "invoice/notes > invoice/remarks: renamed",
  ]
  expect tab.texts(css(".mappings th")) == ["Version 1", "Version 2", "Change", "Rule now"]
  expect tab.texts(css(".mappings tbody td"))[3] == "required; text of up to 14 characters"
  expect tab.texts(css("section.stuck h4")) == ["invoice/delivery", "invoice/item/ncm"]
  expect tab.count(css("section.stuck .example")) == 3 and tab.count(css(".example")) == 5
}

test "a long table of mappings isn't cut off" {
  tab = open_tab("/")
  for _ in 0..3 {
    tab.click("Add")
    tab.click("Field")
  }

  tab.click("Change notice")
  tab.click("List unchanged fields too")
  expect mapped(tab).size == 27
}

test "a field that's renamed and moved has one row" {
  tab = open_tab("/")
  pick(tab, "price")
  enter(tab, "Name", "amount")
  tab.type("Inside", "invoice")
  tab.click("Change notice")
  expect mapped(tab).filter(row => row.contains("price") or row.contains("amount"))
    == ["invoice/item/price > invoice/amount: renamed, moved"]
}

test "the notice is copied and downloaded under the layout's name" {
  tab = open_tab("/")
  tab.click("Change notice")
  enter(tab, "Layout name", "Fatura Já")
  tab.click("Download Markdown")
  [file] = tab.downloads() else panic("one file was downloaded")
  expect file.name == "change-notice-2.md" and file.text().starts_with("# Fatura Já\n")
  expect file.text().contains("| `invoice/notes` | `invoice/remarks` | renamed |")
  tab.click("Copy")
  expect tab.copied() == file.text()
}
