// Reads the plain XML that invoices are written in. Whatever an Element has no room for, such as an
// attribute, is refused, so that no value is lost on the way in.
import scan { ParseError, Scanner }
import ./documents { Element }
import ./layouts { max_levels, name_rest }

pub fn read(text: Str) -> Element fails ParseError {
  var input = scan.new(text, scan.Comments { open: "<!--", close: "-->" })
  _ = input.eat("\u{feff}")
  if input.eat_token("<?") {
    _ = input.eat_until_text("?>")
    input.expect_token("?>")
  }

  if not input.eat_token("<") {
    fail input.error("An invoice begins with a tag, such as <invoice>.")
  }

  root = read_element(edit input, 1)
  if input.skip_to_token() is not none { fail input.error("There's more after </{root.name}>.") }
  root
}

pub fn try_read(text: Str) -> Element? {
  read(text) catch _ { none }
}

// The "<" has already been read.
fn read_element(edit input: Scanner, level: Int) -> Element fails ParseError {
  if level > max_levels {
    fail input.error("Tags can only be nested {max_levels} deep.")
  }

  start = input.offset()
  var element = Element { name: input.eat_while(name_rest) }
  if input.peek() is some(next)
      and not next.is_space()
      and next is not '>' | '/' | '<' | '!' | '?' {
    fail input.error("“{next}” can't be in a field's name. Use only A to Z, digits, _, - and dots.")
  }

  if element.name.is_empty() { fail input.error("A field's name has to follow the <.") }
  if input.eat_token("/>") { return element }
  if not input.eat_token(">") {
    fail input.error("Expected > after <{element.name}. Layouts have no attributes.")
  }

  while not input.eat("</") {
    if input.is_at_end() {
      fail input.error_at(start, "<{element.name}> is never closed.")
    }

    read_content(edit input, edit element, level)
  }

  if input.eat_while(name_rest) != element.name or not input.eat_token(">") {
    fail input.error("Expected </{element.name}>.")
  }

  if element.text.is_blank() { element.text.clear() }
  element
}

fn read_content(edit input: Scanner, edit element: Element, level: Int) fails ParseError {
  if input.eat("<!--") {
    _ = input.eat_until_text("-->")
    _ = input.eat("-->")
  } else if input.eat("<![CDATA[") {
    element.text.add(input.eat_until_text("]]>"))
    _ = input.eat("]]>")
  } else if input.eat("<") {
    element.children.push(read_element(edit input, level + 1))
  } else if input.eat("&") {
    element.text.push_char(read_escape(edit input))
  } else {
    element.text.add(input.eat_until_one_of(markup))
  }
}

const markup = ascii_set("<&")

fn read_escape(edit input: Scanner) -> Char fails ParseError {
  start = input.offset()
  name = input.eat_until(';')
  if input.eat(";") and escaped_char(name) is some(char) { return char }
  fail input.error_at(start, "Write & as &amp;.")
}

fn escaped_char(name: Str) -> Char? {
  match name {
    "amp" => '&'
    "lt" => '<'
    "gt" => '>'
    "quot" => '"'
    "apos" => '\''
    else => {
      number = try name.strip_prefix("#")
      hex = number.strip_prefix("x")
      Char.of(try (hex else number).parse_digits(if hex is none { 10 } else { 16 }))
    }
  }
}
