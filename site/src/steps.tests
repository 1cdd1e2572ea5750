// Steps that several page tests take.
import json
import test_tabs { BrowserTab, becomes_true, css, open_tab }
import ./rules/projects { Project }
import ./rules/sketches { priced }

// Opens the page on a project whose version 1 and draft are sketched.
pub fn open_sketches(published: Str, draft: Str, invoices: List<Text> = []) -> BrowserTab {
  var project = Project {
    title: "T",
    versions: [priced(published)],
    draft: priced(draft),
    invoices: [],
  }

  for xml in invoices { _ = project.add_invoice("Mine", xml) }
  open_project(project)
}

pub fn open_project(project: Project) -> BrowserTab {
  tab = open_tab("/")
  tab.store(:local, "invoice-layout-project", json.encode(project))
  tab.reload()
  tab
}

// Selects a field in the outline, by a name that only it has.
pub fn pick(tab: BrowserTab, name: Str) { tab.click(css(".field-row .name", text: name)) }

pub fn enter(tab: BrowserTab, label: Str, text: Str) {
  tab.type(label, text)
  tab.press("tab")
}

pub fn fill_in(tab: BrowserTab, path: Str, value: Str) {
  tab.click("Fill in {path}")
  tab.type("Value to fill in", value)
  tab.click("Save decision")
}

// Returns the text of the file that a step downloads, which Chromium delivers a moment later.
pub fn downloaded(tab: BrowserTab, step: fn()) -> Text {
  earlier = tab.downloads().size
  step()
  expect becomes_true(10s, () => tab.downloads().size > earlier)
  tab.downloads()[earlier].text()
}

// Each finding's path and verdict.
pub fn verdicts(tab: BrowserTab) -> List<Text> {
  labels = tab.texts(css(".finding .verdict"))
  paths = tab.texts(css(".finding h3"))
  List.filled_by(paths.size, at => "{paths[at]}: {labels[at]}")
}
