import ./made_up
import ./occurrences
import ./random_invoices
import ./random_layouts
import ./review
import ./sketches { id_of, sketch }

fn renaming() -> Project {
  versions: List<Layout> = [sketch(`i { a? zzz? }`)]
  var project = Project { title: "T", versions, draft: sketch(`i { b=a? }`), invoices: [] }
  for xml in ["<i><a>1</a></i>", "<i><zzz>2</zzz></i>", "<i> <!-- same --> </i>", "<i"] {
    _ = project.add_invoice("", xml)
  }

  project
}

expect renaming().fresh_id() == id_of("zzz") + 1

test "publishing rewrites only the invoices that need it and convert" {
  var project = renaming()
  project.publish()
  expect project.published() == project.draft and project.draft_number() == 3
  expect project.invoices.map(it => it.xml)
    == ["<i>\n  <b>1</b>\n</i>", "<i><zzz>2</zzz></i>", "<i> <!-- same --> </i>", "<i"]
  expect project.invoices.map(it => it.left_at) == [none, 1, none, none]
}

test "an invoice that didn't pass before publishing is read by the new version" {
  var project = renaming()
  _ = project.add_invoice("", "<i><b>1</b></i>")
  project.publish()
  expect project.layout_of(project.invoices[4]) == project.versions[1]
}

test "an invoice that's carried forward is left at the first version that it can't get past" {
  versions =
    [`i { a }`, `i { b=a }`, `i { c=a d? }`, `i { c=a d }`, `i { c=a }`].map(it => sketch(it))
  invoice = Invoice { id: 1, title: "Mine", xml: "<i><a>1</a></i>", left_at: 1 }
  project = Project { ..blank(), versions, invoices: [invoice] }
  expect project.carried_forward(invoice)
    == Invoice { ..invoice, xml: "<i>\n  <c>1</c>\n</i>", left_at: 3 }
}

test "a file can't leave an invoice at a version that has no later one" {
  var project = renaming()
  project.publish()
  saved = json.encode(project)
  expect read(saved) == project
  expect read(saved.replace(`"left_at":1`, "\"left_at\":{each(-1, 0, 2, 3)}")) is none
}

test "publishing a first version leaves the invoices alone" {
  var project = Project { ..renaming(), versions: [] }
  project.publish()
  expect project == Project { ..renaming(), versions: [renaming().draft] }
}

// The claim on `publish` leaves out the call that panics because an invoice doesn't read back.
test "each invoice that converts can be published, whatever its values hold" (seed: u32) {
  (published, draft) = random_layouts.revision(seed, 2)
  sent = [random_invoices.invoice(published, seed), made_up.invoice(published, seed)]
  var project = Project { title: "T", versions: [published], draft, invoices: [] }
  for document in sent { _ = project.add_invoice("", xml_writing.write(document)) }
  project.publish()
  for at, document in sent {
    outcome = conversion.convert(published, draft, document).outcome
    expected = if outcome is :converted(converted, _) { converted } else { document }
    expect xml_reading.read(project.invoices[at].xml) == expected
  }

  expect read(json.encode(project)) == project
}

// Each value of each invoice, with the field that the project takes it for.
fn meanings(project: Project) -> List<Set<(Id?, Text)>> {
  project.invoices.map(invoice => {
    all = occurrences.list(project.layout_of(invoice), xml_reading.read(invoice.xml))
    Set.of(all.filter(it => it.is_value()).map(it => (it.field, copy it.text)))
  })
}

test "an invoice means what it did, whatever is published after it" (seed: u32) {
  set_time_limit(120s)
  var project = Project { ..blank(), draft: random_layouts.revision(seed, 0).0 }
  for round in 1..=4 {
    document = random_invoices.invoice(project.todays_layout(), Int(seed) + round)
    _ = project.add_invoice("", xml_writing.write(document))
    meant = meanings(project)
    project.publish()
    expect meanings(project) == meant
    project.draft = random_layouts.revision(seed, 2 * round).1
  }
}

test "a project reads back, unless one of its layouts has been spoiled" {
  saved = json.encode(renaming())
  expect read(saved) == renaming()
  expect read(saved.replace(`"zzz"`, `"a"`)) is none
}

// The first invoice is chosen for the renamed field, and the second for the removed one.
fn with_choices() -> Project {
  var project = renaming()
  project.choose(id_of("a"), 1)
  project.choose(id_of("zzz"), 2)
  project
}

fn examples_in(project: Project, number: Int) -> List<Text> {
  ["a", "zzz"].map(it => project.example_for(number, id_of(it)) else "")
}

const chosen_xml: List<Text> = ["<i><a>1</a></i>", "<i><zzz>2</zzz></i>"]

test "a deleted invoice's choices are forgotten, and don't pass to the next one with its id" {
  var project = with_choices()
  project.choose(id_of("zzz"), 4)
  project.remove_invoice(4)
  expect project.add_invoice("", "<i/>") == 4
  expect examples_in(project, 2) == [chosen_xml[0], ""]
}

test "a choice stays with its invoice when a file is opened and they're numbered afresh" {
  var project = with_choices()
  project.remove_invoice(1)
  expect examples_in(read(json.encode(project)) else panic("it opens"), 2) == ["", chosen_xml[1]]

  // As if the invoice had been cut from the file by hand.
  cut = Project { ..project, choices: with_choices().choices }
  expect examples_in(read(json.encode(cut)) else panic("it opens"), 2) == ["", chosen_xml[1]]
}

test "publishing keeps each chosen invoice as it was sent, whatever becomes of it later" {
  var project = with_choices()
  project.publish()
  expect project.invoices[0].xml != chosen_xml[0] and examples_in(project, 3) == ["", ""]
  project.remove_invoice(2)
  project.choose(id_of("a"), 1)
  project.publish()
  expect examples_in(project, 2) == chosen_xml
  expect examples_in(project, 3) == ["<i>\n  <b>1</b>\n</i>", ""]
  expect read(json.encode(project))?.kept_examples == project.kept_examples
}

test "an invoice that's left behind is no example for a later revision" {
  var project = renaming()
  project.publish()
  project.choose(id_of("a"), 2)
  expect project.invoices[1].left_at == 1 and examples_in(project, 3) == ["", ""]
}

// The page wrote this before fields had switches. The draft moves `f`, a number, into each `t`.
const saved_earlier = `{"title":"T","versions":[[`
  + `{"id":0,"name":"i","shape":"group","is_required":true,"repeats":false,"examples":[]},`
  + `{"id":102,"parent":0,"name":"f","shape":{"value":{"number":[9,2]}},`
  + `"is_required":true,"repeats":false,"examples":[]},`
  + `{"id":116,"parent":0,"name":"t","shape":"group",`
  + `"is_required":true,"repeats":true,"examples":[]}]],"draft":[`
  + `{"id":0,"name":"i","shape":"group","is_required":true,"repeats":false,"examples":[]},`
  + `{"id":116,"parent":0,"name":"t","shape":"group",`
  + `"is_required":true,"repeats":true,"examples":[]},`
  + `{"id":102,"parent":116,"name":"f","shape":{"value":{"number":[9,2]}},`
  + `"is_required":true,"repeats":false,"examples":[]}],`
  + `"invoices":[{"id":1,"title":"Two","xml":"<i><f>3.00</f><t/><t/></i>"}]}`

test "a project that was saved earlier opens as it was, and its decimals are amounts" {
  project = read(saved_earlier) else panic("it opens")
  expect json.encode(project)
    == saved_earlier[..saved_earlier.size - 1] + `,"decisions":[],"choices":[],"kept_examples":[]}`
  expect review.findings(project.versions[0], project.draft).map(it => it.verdict()) == [:stuck]
}
