// What a field's value may look like.
import time

// The longest field of Brazil's national invoice has 5,000 characters.
pub type Length = Int where 1 <= it <= 5000, "Enter a whole number from 1 to 5000."
pub type Places = Int where 0 <= it <= 10, "Enter a whole number from 0 to 10."

pub type Codes = List<Text>
  where not it.is_empty() and it.all(code => is_plain_line(code)),
    "must have a code, and no blank ones"

pub type Format =
  | text(most: Length)
  | digits(count: Length)
  | number(whole_digits: Length, places: Places)
  | date
  | code(Codes)

// No value is blank. A customer who has nothing to say leaves the field out.
pub fn is_plain_line(value: Str) -> Bool {
  not value.is_blank() and value.bytes.all(byte => byte >= ' ')
}

pub fn Format.accepts(self, value: Str) -> Bool {
  if not is_plain_line(value) { return false }

  match self {
    :text(most) => value.char_count() <= most
    :digits(count) => has_digits(value, count, count)
    :number(whole_digits, places) => is_number(value, whole_digits, places)
    :date => value.size == 10 and time.Date.parse(value) is not none
    :code(codes) => codes.any(code => code == value)
  }
}

fn has_digits(value: Str, least: Int, most: Int) -> Bool {
  least <= value.size <= most and value.bytes.all(byte => byte.is_digit())
}

fn is_number(value: Str, whole_digits: Int, places: Int) -> Bool {
  (whole, fraction) = value.cut('.')
  if fraction is some(digits) and not has_digits(digits, 1, places) { return false }
  has_digits(whole, 1, whole_digits)
}

// Makes up a value of this format. Neighboring turns give different values, if the format has more
// than one.
pub fn Format.made_up(self, turn: Size) -> Text {
  match self {
    :text(most) => if most < 12 { letter(turn) } else { "Sample {letter(turn)}" }
    :digits(count) => last_digits(turn + 1, count)
    :number(whole_digits, places) => {
      whole = (turn + 1) % 10.pow(min(whole_digits, 9))
      if places == 0 { "{whole}" } else { "{whole}.{"0".repeat(places)}" }
    }
    :date => "{2027 + turn / 28 % 7000}-01-{(turn % 28 + 1).zero_pad(2)}"
    :code(codes) => {
      distinct = Set.of(codes).keys()
      copy distinct[turn % distinct.size]
    }
  }
}

// After the alphabet come the Chinese characters, so that no list of codes runs them out.
fn letter(turn: Size) -> Text {
  point = if turn < 26 { 0x41 + turn } else { 0x4e00 + turn % 20_000 }
  "{Char.of(point) else panic("both ranges hold only characters")}"
}

fn last_digits(number: Int, count: Length) -> Text {
  padded = number.zero_pad(count)
  padded[padded.size - count..]
}

// Looks for a short value that this format accepts and `other` doesn't, other than those in
// `except`.
pub fn Format.value_outside(self, other: Format, except: [Text] = []) -> Text? {
  claim if result is some(value) {
    @accepts(value) and not other.accepts(value) and not except.has(value)
  }

  // One more value than there are codes is enough to find one that isn't listed.
  turns = except.size + if other is :code(codes) { codes.size + 1 } else { 1 }
  usual = if self is :code(_) {
    List<Text>()
  } else {
    List.filled_by(turns, turn => @made_up(turn))
  }

  edges = @edge_values(other)
  near = edges.filter(it => except.has(it)).flat_map(it => @values_like(it, turns))
  candidates = usual + edges + near + @spellings(turns)
  candidates.first_where(
    value => @accepts(value) and not other.accepts(value) and not except.has(value)
  )
}

// Values that are as long as an edge value, and differ from it only toward the end.
fn Format.values_like(self, edge: Str, count: Size) -> List<Text> {
  match self {
    :text(_) => List.filled_by(count, turn => edge[..edge.size - 1] + letter(turn))
    :number(_, _) => List.filled_by(count, turn => {
      padded = turn.zero_pad(edge.size)
      digits = padded[padded.size - edge.size..]
      point = edge.find('.') else return "{digits}"
      "{digits[1..point + 1]}.{digits[point + 1..]}"
    })
    :digits(_) | :date | :code(_) => []
  }
}

// Made-up numbers are round and have no leading zeros, so a list of codes could have them all. This
// returns `count` different numbers, or else every one that the format accepts.
fn Format.spellings(self, count: Int) -> List<Text> {
  :number(whole_digits, places) = self else return []
  var found = List<Text>()
  for before in 1..=whole_digits {
    for after in 0..=places {
      for number in 0..10.pow(before + after) {
        if found.size == count { return found }
        digits = number.zero_pad(before + after)
        found.push(if after == 0 { digits } else { "{digits[..before]}.{digits[before..]}" })
      }
    }
  }

  found
}

// Values that go just past one of `other`'s limits, or right up to one of this format's.
fn Format.edge_values(self, other: Format) -> List<Text> {
  too_long = match other {
    :text(most) | :digits(most) | :number(most, _) => most + 1
    :date | :code(_) => 1
  }

  match self {
    :text(_) => [filler(too_long)]
    :number(whole_digits, places) => {
      whole = "9".repeat(whole_digits)
      ["9", "9".repeat(too_long), whole, "{whole}.{"9".repeat(places)}"]
    }
    :code(codes) => copy codes
    :digits(_) | :date => []
  }
}

fn filler(size: Int) -> Text {
  "A long made-up text. ".repeat(size / 20 + 1)[..size - 1] + "x"
}

pub fn Format.describe(self) -> Text {
  match self {
    :text(most) => "text of up to {most.with_noun("character", "characters")}"
    :digits(count) => "exactly {count.with_noun("digit", "digits")}"
    :number(whole_digits, 0) =>
      "a whole number of up to {whole_digits.with_noun("digit", "digits")}"
    :number(whole_digits, places) => {
      whole = whole_digits.with_noun("digit", "digits")
      "a number of up to {whole} and {places.with_noun("decimal", "decimals")}"
    }
    :date => "a date such as 2027-01-31"
    :code(codes) => "one of {codes.join(", ")}"
  }
}
