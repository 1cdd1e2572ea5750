import random
import ./random_invoices

test "each format takes its own values, up to its limits" {
  expect Format.text(4).accepts("João") and not Format.text(4).accepts("Joãos")
  expect Format.digits(3).accepts("007")
  expect not Format.digits(3).accepts(each("07", "0007", "0a7", "-07"))
  expect Format.number(2, 2).accepts(each("0", "99", "9.5", "99.99"))
  expect not Format.number(2, 2).accepts(each("100", "1.234", "1.", ".5", "1,50", "1.2.3"))
  expect not Format.number(2, 0).accepts("1.0")
  expect Format.date.accepts("2028-02-29") and not Format.date.accepts("2027-02-29")
  expect Format.code(["UN", "KG"]).accepts("KG") and not Format.code(["UN", "KG"]).accepts("kg")
}

expect not Format.text(9).accepts(each("", "  ", "a\nb"))

test "a made-up value fits its format" (format: Format, turn: u16) {
  expect format.accepts(format.made_up(turn))
}

test "the value that no longer fits is only just too long" {
  expect Format.text(120).value_outside(:text(60))?.size == 61
  expect Format.number(9, 2).value_outside(:number(3, 2)) == "9999"
  expect Format.code(["UN", "KG", "CX"]).value_outside(:code(["KG", "UN"])) == "CX"
}

test "a list of all the round numbers still lacks some" {
  plain = Codes.of(List.filled_by(100, n => "{n}")) else panic("they're codes")
  expect Format.number(2, 0).value_outside(:code(plain)) == "00"
  round = Codes.of(List.filled_by(10, n => "{n}.0") + ["9", "9.9"]) else panic("they're codes")
  expect Format.number(1, 1).value_outside(:code(round)) == "0"
}

const some_formats: List<Format> = [
  :text(1),
  :text(2),
  :text(3),
  :text(4),
  :text(9),
  :text(10),
  :text(12),
  :digits(1),
  :digits(2),
  :digits(3),
  :number(1, 0),
  :number(2, 0),
  :number(1, 1),
  :number(1, 2),
  :number(2, 1),
  :date,
  :code(["1"]),
  :code(["A", "B"]),
  :code(["1", "22"]),
  :code(["2027-01-01"]),
  :code(["0", "1", "2", "3", "4", "5", "6", "7", "8", "9"]),
]

const some_values: List<Text> = [
  "0", "1", "7", "A", "B", "z", "00", "22", "zz", "1.5", "123", "zzz", "1.25", "12.5", "zzzz",
  "zzzzzzzzz", "zzzzzzzzzz", "2027-01-01", "1999-12-31", "zzzzzzzzzzzz",
]

test "a value is found exactly when one format has something that the other lacks" {
  for first in some_formats {
    for second in some_formats {
      has_more = some_values.any(value => first.accepts(value) and not second.accepts(value))
      expect (first, second, first.value_outside(second) is not none) == (first, second, has_more)
    }
  }
}

// A list of codes is the hardest to get past when it's made of the other format's own values.
test "no value gets past a change of format that's found to lose none" (seed: u32) {
  var rng = random.new(seed)
  for first in some_formats {
    values = List.filled_by(20, _ => random_invoices.any_value(edit rng, first))
    own = List.filled_by(rng.between(1, 120), turn => first.made_up(turn))
    codes = Codes.of(own + first.edge_values(:date).filter(it => first.accepts(it))) else {
      panic("a format's values are plain lines")
    }

    for second in some_formats + [:code(codes)] {
      if first.value_outside(second) is none {
        expect (first, values.filter(it => not second.accepts(it))) == (first, [])
      }
    }
  }
}

test "another value is found for as long as there's one that isn't listed" {
  set_time_limit(120s)
  for first in some_formats {
    for second in some_formats {
      var listed = List<Text>()
      while listed.size < 30 {
        listed.push(first.value_outside(second, except: listed) else break)
      }

      missed = some_values.filter(
        it => first.accepts(it) and not second.accepts(it) and not listed.has(it)
      )
      if listed.size < 30 { expect (first, second, missed) == (first, second, []) }
    }
  }
}
