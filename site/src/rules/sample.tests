import ./review

test "the sample's draft has a change of each everyday kind" {
  sample = project()
  found = review.findings(sample.versions[0], sample.draft)
  expect found.map(it => "{it.change.mapping.latest().field.name}: {it.verdict().name}") == [
    "delivery: stuck",
    "ncm: stuck",
    "email: converts",
    "remarks: converts",
    "cnpj: safe",
    "contact: safe",
  ]
}
