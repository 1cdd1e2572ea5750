import ./sketches { id_of, sketch }

fn renaming() -> Project {
  versions: List<Layout> = [sketch(`i { a? zzz? }`)]
  var project = Project { title: "T", versions, draft: sketch(`i { b=a? }`), invoices: [] }
  for xml in ["<i><a>1</a></i>", "<i><zzz>2</zzz></i>", "<i> <!-- same --> </i>", "<i"] {
    _ = project.add_invoice("", xml)
  }

  project
}

expect renaming().fresh_id() == id_of("zzz") + 1

test "publishing rewrites only the invoices that need it and convert" {
  var project = renaming()
  project.publish()
  expect project.published() == project.draft and project.draft_number() == 3
  expect project.invoices.map(it => it.xml)
    == ["<i>\n  <b>1</b>\n</i>", "<i><zzz>2</zzz></i>", "<i> <!-- same --> </i>", "<i"]
}

test "a project reads back, unless one of its layouts has been spoiled" {
  saved = json.encode(renaming())
  expect read(saved) == renaming()
  expect read(saved.replace(`"zzz"`, `"a"`)) is none
}
