// Steps that several page tests take.
import json
import test_tabs { BrowserTab, TestFile, becomes_true, css, open_tab }
import ./rules/projects { Project }
import ./rules/sketches { priced }

// Opens the page on a project whose version 1 and draft are sketched.
pub fn open_sketches(published: Str, draft: Str, invoices: List<Text> = []) -> BrowserTab {
  var project = Project {
    title: "T",
    versions: [priced(published)],
    draft: priced(draft),
    invoices: [],
  }

  for xml in invoices { _ = project.add_invoice("Mine", xml) }
  open_project(project)
}

pub fn open_project(project: Project) -> BrowserTab {
  tab = open_tab("/")
  tab.store(:local, "invoice-layout-project", json.encode(project))
  tab.reload()
  tab
}

// Selects a field in the outline, by a name that only it has.
pub fn pick(tab: BrowserTab, name: Str) { tab.click(css(".field-row .name", text: name)) }

pub fn enter(tab: BrowserTab, label: Str, text: Str) {
  tab.type(label, text)
  tab.press("tab")
}

pub fn fill_in(tab: BrowserTab, path: Str, value: Str) {
  tab.click("Fill in {path}")
  tab.type("Value to fill in", value)
  tab.click("Save decision")
}

pub fn open_invoice(tab: BrowserTab, title: Str) {
  tab.click("Invoices")
  tab.click(css(".shelf .title", text: title))
}

// What the result says of converting the invoice that's open.
pub fn converting(tab: BrowserTab) -> Text { copy tab.texts(css(".result dd"))[2] }

// Replaces the whole text of the invoice that's open.
pub fn paste_over(tab: BrowserTab, xml: Str) {
  tab.press_in("Invoice XML", "control+a")
  tab.paste("Invoice XML", xml)
}

// Replaces each `from` in the invoice that's open.
pub fn edit_xml(tab: BrowserTab, from: Str, to: Str) {
  paste_over(tab, tab.value("Invoice XML").replace(from, to))
}

// Returns the one file that `click` downloads, which Chromium delivers a moment later.
pub fn downloaded(tab: BrowserTab, click: fn()) -> TestFile {
  earlier = tab.downloads().size
  click()
  expect becomes_true(10s, () => tab.downloads().size > earlier)
  [file] = tab.downloads()[earlier..] else panic("one file was downloaded")
  file
}

// Saves the project, for `open_saved` to open.
pub fn save(tab: BrowserTab) {
  file = downloaded(tab, () => tab.click("Save"))
  tab.add_file("saved.json", "application/json", file.body)
}

pub fn open_file(tab: BrowserTab, name: Str) { tab.type(css("input[type=file]"), name) }

pub fn open_saved(tab: BrowserTab) {
  open_file(tab, "saved.json")
  tab.click("Replace")
}

// Each finding's path and verdict.
pub fn verdicts(tab: BrowserTab) -> List<Text> {
  labels = tab.texts(css(".finding .verdict"))
  paths = tab.texts(css(".finding h3"))
  List.filled_by(paths.size, at => "{paths[at]}: {labels[at]}")
}
