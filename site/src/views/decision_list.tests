import test_tabs { BrowserTab, css, open_tab }
import ../rules/drafts { Draft }
import ../steps { converting, enter, fill_in, open_project, open_sketches, pick, verdicts }

with test_tabs

fn open_undecided(draft: Draft) -> BrowserTab {
  open_project(Draft { ..draft, decisions: [] }.project())
}

fn made(tab: BrowserTab) -> List<Text> { tab.texts(css(".made > p")) }

fn complaints(tab: BrowserTab) -> List<Text> { tab.texts(css("dialog .alert")) }

test "each card offers its decisions, and converts once they're made" {
  tab = open_undecided(drafts.new_fields())
  expect tab.texts(css(".decisions button"))
    == ["Fill in version", "Fill in ncm", "Fill in tax/cst", "Fill in phone"]
  for path in ["i/version", "i/item/ncm", "i/item/tax/cst", "i/contact/phone"] {
    fill_in(tab, path, "0")
  }

  expect tab.texts(css(".tally li")) == ["4 Breaks, converts"] and tab.count(css(".example")) == 4
  expect made(tab)[2] == "Wherever i/item/tax would have no cst, it's filled in with “0”."
}

test "a decision is refused with its reason, then made, edited, withdrawn and undone" {
  tab = open_undecided(drafts.one_city())
  fill_in(tab, "i/fee", "5.00")
  expect complaints(tab) == ["An amount can only be filled with zero, and not with “5.00”."]
  expect made(tab) == []
  tab.type("Value to fill in", "0.00")
  tab.click("Save decision")
  tab.click("Edit: Fill in i/fee")
  expect tab.value("Value to fill in") == "0.00"
  tab.type("Value to fill in", "0")
  tab.press("enter")
  expect made(tab) == ["Wherever i would have no fee, it's filled in with “0”."]
  tab.click("Withdraw: Fill in i/fee")
  expect made(tab) == [] and tab.count(css(".finding.stuck")) == 2
  for _ in 0..2 { tab.click("Undo") }
  tab.reload()
  expect made(tab) == ["Wherever i would have no fee, it's filled in with “0.00”."]
}

fn type_row(tab: BrowserTab, number: Int, from: Str, to: Str) {
  tab.type("Old value {number}", from)
  tab.type("New value {number}", to)
}

test "a table is typed a row at a time, and its mistakes are named" {
  tab = open_undecided(drafts.new_codes())
  tab.click("Translate i/how")
  for at, (from, to) in [("cash", "01"), ("cheque", "99"), ("visa", "03"), ("elo", "03")] {
    type_row(tab, at + 1, from, to)
    tab.click("Add a row")
  }

  tab.click("Save decision")
  expect complaints(tab) == ["“99” doesn't fit the new format, which is one of 01, 03."]
  type_row(tab, 2, "cash", "03")
  tab.click("Save decision")
  expect complaints(tab) == ["The old value “cash” is listed twice."]
  tab.click("Remove row 2")
  tab.click("Save decision")
  expect made(tab) == [
    "i/pay/how is translated: “cash” becomes “01”, “visa” becomes “03”, “elo” becomes “03”. Any other value stays as it's sent.",
  ]
}

test "a translation of values that still pass has a warning" {
  tab = open_project(drafts.shifted_codes().project())
  expect verdicts(tab) == ["i/kind: Changes meaning"]
  expect tab.texts(css(".misreading")) == [
    "Some old values still pass, and are misread unless they're translated: “1” becomes “2”, “2” becomes “3”.",
  ]
  tab.click("Withdraw: Translate i/kind")
  expect verdicts(tab) == ["i/kind: Safe"]
}

test "a group is let go with one click, and its fields then need no decision" {
  tab = open_undecided(drafts.no_fax())
  expect tab.is_visible("Let go of i/contact/fax")
  tab.click("Let go of i/contact")
  expect made(tab) == [
    "i/contact is let go: what's sent there is left out of the converted invoice, apart from email.",
  ]
  expect verdicts(tab).has("i/contact: Breaks, converts")
    and not tab.is_visible("Let go of i/contact/fax")
}

test "a sum's card gives its limit, until it's no longer an amount" {
  tab = open_undecided(drafts.one_fee())
  tab.click("Add up i/fee")
  expect made(tab)[0].contains("The sum has to be a number of up to 3 digits and 2 decimals")
  expect verdicts(tab) == ["i/fee: Breaks, converts"]
  pick(tab, "fee")
  tab.click("Is an amount")
  expect made(tab)[0].starts_with("Not used: Add up i/fee. Only an amount")
  expect verdicts(tab) == ["i/fee: Breaks, can't convert"]
}

test "a spoiled decision is marked until it's mended, and goes when its change is reverted" {
  tab = open_tab("/")
  fill_in(tab, "invoice/item/ncm", "00000000")
  pick(tab, "ncm")
  enter(tab, "Number of digits", "10")
  expect made(tab) == [
    "Not used: Fill in invoice/item/ncm with “00000000”. “00000000” doesn't fit the new format, which is exactly 10 digits.",
  ]
  enter(tab, "Number of digits", "8")
  expect tab.count(css(".spoiled")) == 0 and verdicts(tab).has("invoice/item/ncm: Breaks, converts")
  tab.click("Revert invoice/item/ncm")
  tab.click("Required")
  expect made(tab) == [] and verdicts(tab).has("invoice/item/ncm: Breaks, can't convert")
}

test "a form that's open in one tab goes by what another has done meanwhile" {
  (first, second) = (open_tab("/"), open_tab("/"))
  first.click("Fill in invoice/item/ncm")
  first.type("Value to fill in", "00000000")
  pick(second, "ncm")
  enter(second, "Number of digits", "10")
  first.click("Save decision")
  expect complaints(first).size == 1 and made(second) == []
}

test "letting go of a group covers a field that had moved out, once that's removed too" {
  set_time_limit(120s)
  layout = `invoice { n contact? { email? phone? } }`
  xml = "<invoice><n>1</n><contact><email>e</email><phone>2</phone></contact></invoice>"
  tab = open_sketches(layout, layout, [xml])
  pick(tab, "email")
  tab.type("Inside", "invoice")
  pick(tab, "contact")
  tab.click("Remove group")
  tab.click("Let go of invoice/contact")
  let_go = "invoice/contact is let go: what's sent there is left out of the converted invoice"
  expect made(tab) == ["{let_go}, apart from email."]
  tab.click("Invoices")
  expect converting(tab) == "Works as decided: 1 value let go."

  tab.click("Draft")
  pick(tab, "email")
  tab.click("Remove field")
  expect verdicts(tab) == ["invoice/contact: Breaks, converts"] and made(tab) == ["{let_go}."]
  tab.click("Invoices")
  expect converting(tab) == "Works as decided: 2 values let go."
}
