import random
import test_tabs { BrowserTab, css, open_tab }
import ../rules/random_layouts
import ../steps { downloaded, enter, open_file, open_saved, pick, save, verdicts }

with test_tabs

fn add(tab: BrowserTab, kind: Str, name: Str) {
  tab.click("Add")
  tab.click(kind)
  enter(tab, "Name", name)
}

test "a layout is built from nothing, published and then changed" {
  set_time_limit(120s)
  tab = open_tab("/")
  tab.click("New")
  tab.click("Empty layout")
  tab.click("Replace")
  expect tab.is_visible("Nothing can break yet") and tab.is_disabled("Publish version 1")
  tab.click("Change notice")
  expect tab.has_text(css(".empty"), "There's no notice yet.")

  tab.click("Draft")
  add(tab, "Either-or group", "buyer")
  add(tab, "Field", "cpf")
  add(tab, "Field", "cnpj")
  tab.click("Publish version 1")
  tab.click("Publish")
  expect tab.is_visible("Nothing has changed for customers")
    and tab.is_disabled("Publish version 2")

  pick(tab, "buyer")
  tab.type("Kind", "Group")
  expect verdicts(tab) == ["invoice/buyer: Breaks, can't convert"]
}

test "a layout is outlined from a pasted invoice, once its mistakes are mended" {
  tab = open_tab("/")
  tab.click("New")
  tab.click("From an invoice…")
  tab.type("Invoice to outline", "<nf><a>1</a><a/></nf>")
  tab.click("Outline it")
  expect tab.has_text(css("dialog .alert"), "nf/a[2] is empty")

  tab.type("Invoice to outline", "<nf><a>1</a><a>2</a></nf>")
  tab.click("Outline it")
  tab.press("escape")
  expect tab.value("Invoice to outline") == "<nf><a>1</a><a>2</a></nf>"
  tab.click("Outline it")
  tab.click("Replace")
  expect tab.texts(css(".field-row .name")) == ["nf", "a"]
    and tab.texts(css(".trait")) == ["repeats"]
  tab.click("Invoices")
  expect tab.texts(css(".result dd")) == ["Passes."]
}

test "publishing keeps the notice, and converts the invoices that it can" {
  tab = open_tab("/")
  tab.click("Publish version 2")
  tab.click("Cancel")
  expect tab.count(css(".finding")) == 6
  tab.click("Publish version 2")
  tab.click("Publish")
  expect tab.count(css(".finding")) == 0

  tab.click("Invoices")
  expect tab.texts(css(".shelf .verdict"))
    == ["Left at version 1", "Passes", "Passes", "Left at version 1"]
  tab.click("Change notice")
  expect tab.texts(css(".lead")) == ["Nothing has changed for customers."]
  tab.type("Notice for", "Version 2")
  expect tab.texts(css(".paper h2")) == ["Change notice: version 1 to version 2"]
  expect tab.count(css(".example")) == 5
}

test "the Publish dialog says how many invoices it leaves behind, and what the rest lose" {
  tab = open_tab("/")
  tab.click("Publish version 2")
  expect tab.has_text(
    css("dialog"),
    "Those that are rewritten lose their comments. 2 invoices will be left behind at version 1.",
  )
  tab.click("Publish")
  pick(tab, "remarks")
  tab.click("Required")
  tab.click("Publish version 3")
  expect tab.has_text(css("dialog"), "comments. 1 invoice will be left behind at version 2.")
}

test "a saved file opens again, and another file is refused" {
  tab = open_tab("/")
  save(tab)
  tab.add_file("other.json", "application/json", "[]".bytes)
  tab.click("Revert invoice/remarks")

  open_file(tab, "other.json")
  expect tab.is_visible("That isn't a project that this page saved.")
  expect tab.count(css(".finding")) == 5
  open_saved(tab)
  expect tab.count(css(".finding")) == 6
  tab.press("control+z")
  expect tab.count(css(".finding")) == 5
}

test "two tabs share the project, and neither undoes or publishes the other's work unseen" {
  (first, second) = (open_tab("/"), open_tab("/"))
  first.click("Revert invoice/remarks")
  first.click("Publish version 2")
  second.click("Revert invoice/delivery")
  first.click("Publish")
  expect first.is_visible("Not published, since another tab has changed the project.")
  expect first.count(css(".finding")) == 4 and first.is_disabled("Undo")
}

test "the Replace dialog says that an edit in another tab ends Undo, as it does" {
  (first, second) = (open_tab("/"), open_tab("/"))
  first.click("New")
  first.click("Empty layout")
  expect first.has_text(css("dialog"), "until you leave the page, or make an edit in another tab.")
  first.click("Replace")
  expect not first.is_disabled("Undo")
  add(second, "Field", "number")
  expect first.is_disabled("Undo")
}

test "a damaged project is owned up to" {
  tab = open_tab("/")
  tab.store(:local, "invoice-layout-project", "\{")
  tab.reload()
  expect tab.is_visible("The project in this browser couldn't be read, so this is the sample.")
}

test "a damaged project can be downloaded, through edits and reloads, until it's dismissed" {
  tab = open_tab("/")
  tab.store(:local, "invoice-layout-project", `{"title":"Mine"`)
  tab.reload()
  tab.click("Revert invoice/remarks")
  tab.reload()
  warning = "The project in this browser couldn't be read, so this is the sample."
  expect tab.is_visible(warning)
  expect offered(tab) == [`{"title":"Mine"`]
  tab.click("Dismiss")
  tab.reload()
  expect not tab.is_visible(warning) and tab.count(css(".finding")) == 5
}

test "a damaged project can be dismissed with no edit first, and the open one is kept" {
  tab = open_tab("/")
  tab.click("Revert invoice/remarks")
  tab.store(:local, "invoice-layout-project", "\{")
  is_reloaded = each(false, true)
  if is_reloaded { tab.reload() }
  tab.click("Dismiss")
  tab.reload()
  expect tab.count(css(".unreadable")) == 0
  expect tab.count(css(".finding")) == if is_reloaded { 6 } else { 5 }
}

test "a damaged project can be downloaded when there's no room to set it aside" {
  tab = open_tab("/")
  tab.store(:local, "invoice-layout-project", "\{")
  tab.reload()
  tab.set_storage_full(true)
  tab.click("Revert invoice/remarks")
  expect offered(tab) == ["\{"]
}

type Event = damage | change | undo | replace | reload | dismiss

const damaged: List<Text> = ["", "[]", " \{\"title\":\"Já\"\r\n", "\u{feff}<b>\u{0}\t🧾"]

fn offered(tab: BrowserTab) -> List<Text> {
  List.filled_by(tab.count(css(".unreadable")), at => {
    downloaded(
      tab,
      () => tab.click(css(".unreadable:nth-of-type({at + 1}) button", text: "Download its text")),
    ).text()
  })
}

test "whatever two tabs do, both offer just the damaged texts that haven't been dismissed" {
  set_time_limit(5m)
  tabs = [open_tab("/"), open_tab("/")]
  var rng = random.new(1), owed = Set<Text>()
  for _ in 0..50 {
    tab = tabs[rng.below(2)]
    match random_layouts.pick(edit rng, Event.all[..] + [Event.damage]) {
      :damage => {
        // An edit comes first, since the page can't help it if one fault overwrites another's text.
        tab.click("Add")
        tab.click("Field")
        text = random_layouts.pick(edit rng, damaged)
        tab.store(:local, "invoice-layout-project", text)
        for it in tabs { it.reload() }
        _ = owed.add(text)
      }
      :change => add(tab, "Field", "f{rng.below(1000)}")
      :undo => tab.press_in("Save", "control+z")
      :replace => for label in ["New", "Empty layout", "Replace"] { tab.click(label) }
      :reload => tab.reload()
      :dismiss => if not owed.is_empty() {
        _ = owed.swap_remove(offered(tab)[0])
        tab.click(css(".unreadable:first-of-type button", text: "Dismiss"))
      }
    }

    for it in tabs { expect offered(it).sorted() == owed.keys().sorted() }
  }
}

test "edits still work when they can't be saved" {
  tab = open_tab("/")
  tab.set_storage_full(true)
  tab.click("Revert invoice/remarks")
  tab.click("Revert invoice/delivery")
  expect tab.count(css(".finding")) == 4
}
