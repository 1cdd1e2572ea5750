import test_tabs { css, open_tab }
import ../steps { enter, pick }

with test_tabs

test "the findings count the changes, and put the worst first" {
  tab = open_tab("/")
  expect tab.texts(css(".findings h2")) == ["4 of 6 changes would break existing invoices"]
  expect tab.texts(css(".tally li")) == ["2 Breaks, can't convert", "2 Breaks, converts", "2 Safe"]
  expect tab.texts(css(".finding.stuck h3")) == ["invoice/delivery", "invoice/item/ncm"]
  expect tab.texts(css(".finding.converts h3"))
    == ["invoice/buyer/contact/email", "invoice/remarks"]
  expect tab.texts(css(".finding.safe .edits"))
    == ["Was exactly 14 digits, and is now text of up to 14 characters.", "New: optional; a group."]
  expect tab.count(css(".finding.safe .example")) == 0
}

test "the lifted address has an example for each way that it breaks" {
  tab = open_tab("/")
  recife = "item[1] has “Rua da Aurora, 120”, “Recife”"
  expect tab.texts(css("#finding-15 dd")) == [
    "Passes.",
    "Fails. invoice/item[1]/delivery isn't in the layout.",
    "Stops. invoice/delivery has room for one, but {recife}; item[2] has “Av. Sete de Setembro, 77”, “Curitiba”.",
  ]
  expect tab.texts(css("#finding-15 .marked")) == [
    "<delivery> <street>Rua da Aurora, 120</street> <city>Recife</city> </delivery>",
    "<delivery> <street>Av. Sete de Setembro, 77</street> <city>Curitiba</city> </delivery>",
  ]

  tab.click("Some have none")
  expect tab.texts(css("#finding-15 dd"))[2]
    == "Stops. invoice/delivery has room for one, but {recife}; item[2] has none."
  expect not tab.has_text(css("#finding-15"), "<city>Curitiba</city>")
}

test "each check of an example is labeled, and ticked only if it passed" {
  tab = open_tab("/")
  expect tab.texts(css("#finding-15 .check.safe dt")) == ["Version 1"]
  expect tab.texts(css("#finding-15 .check.stuck dt")) == ["Version 2", "Converting"]
  expect tab.texts(css("#finding-22 .check.safe dt")) == ["Version 1", "Converting"]
}

test "a change is reverted, and that can be undone and redone" {
  tab = open_tab("/")
  tab.click("Revert invoice/delivery")
  expect tab.texts(css(".finding.stuck h3")) == ["invoice/item/ncm"]
  tab.click("Undo")
  expect tab.count(css(".finding.stuck")) == 2 and tab.is_disabled("Undo")
  tab.click("Redo")
  tab.reload()
  expect tab.texts(css(".findings h2")) == ["3 of 5 changes would break existing invoices"]
}

test "a removed field can't be reverted while another has its name" {
  tab = open_tab("/")
  pick(tab, "issued_on")
  tab.click("Remove field")
  tab.click("Add")
  tab.click("Field")
  enter(tab, "Name", "issued_on")
  cards = tab.texts(css(".finding"))
  tab.click(css(".finding:has(del) button", text: "Revert"))
  expect tab.is_visible("That group already has a field named issued_on.")
  expect tab.texts(css(".finding")) == cards and cards.size == 8
}
