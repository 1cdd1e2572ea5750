import ./random_layouts
import ./validation

test "a made-up invoice is valid" (seed: u32) {
  (layout, _) = random_layouts.revision(seed, 0)
  expect validation.problems(layout, invoice(layout, seed)) == []
}

test "examples that fit are used first, and the next value differs from them" {
  field = Field { id: 1, parent: 0, name: "n", shape: :group, examples: ["x", "2"] }
  expect [0, 1].map(turn => value(field, :digits(1), turn)) == ["2", "3"]
}
