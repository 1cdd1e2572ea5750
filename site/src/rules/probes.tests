import ./random_layouts
import ./sketches { sketch }
import ./validation
import ./xml_writing

fn probes_of(old_layout: Layout, new_layout: Layout) -> List<Element> {
  for_changes(old_layout, new_layout, Plan(), changes.between(old_layout, new_layout))
}

test "every probe is valid under the old layout" (seed: u32) {
  (old_layout, new_layout) = random_layouts.revision(seed, 3)
  for probe in probes_of(old_layout, new_layout) {
    expect validation.problems(old_layout, probe) == []
  }
}

test "a lifted field is tried with repeats that differ, and with one that lacks it" {
  all = probes_of(sketch(`i { note? item+ { to? } }`), sketch(`i { note? item+ { } to? }`))
  expect all.map(it => xml_writing.write(it).lines().map(line => line.trim()).join("")) == [
    "<i><item/></i>",
    "<i><item><to>Sample A</to></item></i>",
    "<i><item><to>Sample A</to></item><item><to>Sample B</to></item></i>",
    "<i><item><to>Sample A</to></item><item/></i>",
  ]
}
