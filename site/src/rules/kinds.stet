// The kinds of field that an analyst picks from, before setting their limits.
import ./layouts { Shape }

pub table Kind | label: Str         | is_group: Bool {
  text         | "Text"             | false
  digits       | "Digits"           | false
  number       | "Number"           | false
  date         | "Date"             | false
  code         | "Code from a list" | false
  group        | "Group"            | true
  either       | "Either-or group"  | true
}

pub fn Kind.of(shape: Shape) -> Kind {
  match shape {
    :value(:text(_)) => :text
    :value(:digits(_)) => :digits
    :value(:number(_, _)) => :number
    :value(:date) => :date
    :value(:code(_)) => :code
    :group => :group
    :either => :either
  }
}

pub fn Kind.usual_shape(self) -> Shape {
  claim Kind.of(result) == self

  match self {
    :text => :value(:text(60))
    :digits => :value(:digits(8))
    :number => :value(:number(9, 2))
    :date => :value(:date)
    :code => :value(:code(["A", "B"]))
    :group => :group
    :either => :either
  }
}

// Reads a list that was typed with one entry on each line, without blanks or repeats.
pub fn entries(typed: Str) -> List<Text> {
  lines: List<Text> = typed.lines().map(line => line.trim())
  Set.of(lines.filter(line => not line.is_empty())).keys()
}

expect entries(" UN \n\nKG\nUN\n") == ["UN", "KG"]
