import random
import ./random_layouts
import ./validation

test "a made-up invoice is valid" (seed: u32) {
  (layout, _) = random_layouts.revision(seed, 0)
  expect validation.problems(layout, invoice(layout, seed)) == []
}

test "examples that fit are used first, and the next value differs from them" {
  field = Field { id: 1, parent: 0, name: "n", shape: :group, examples: ["x", "2"] }
  expect [0, 1].map(turn => value(field, :digits(1), turn)) == ["2", "3"]
}

test "an example or a code that a saved file has twice counts once" {
  field = Field { id: 1, parent: 0, name: "n", shape: :group, examples: ["1", "1"] }
  expect [0, 1].map(turn => value(field, :digits(1), turn)) == ["1", "2"]
  expect [0, 1].map(turn => value(field, :code(["B", "B", "A"]), turn)) == ["B", "A"]
}

// The search for examples relies on this to make two repeats differ.
test "a field's next value is another one, if its format has two" (seed: u32) {
  var rng = random.new(seed)
  for format in random_layouts.some_formats.filter(it => it != :code(["A"])) {
    examples = random_layouts.any_examples(edit rng, :value(format))
    field = Field { id: 1, parent: 0, name: "n", shape: :value(format), examples }
    (first, second) = (value(field, format, 0), value(field, format, 1))
    expect (format, examples, first) != (format, examples, second)
    expect format.accepts(first) and format.accepts(second)
  }
}
