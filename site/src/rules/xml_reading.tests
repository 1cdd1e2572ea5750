import ./xml_writing

test "an invoice is read without its declaration, comments or indents" {
  text = `<?xml version="1.0"?> <!-- a --> <invoice> <name>A &amp; B<!-- b -->&#33;&#xE3;</name>`
    + "\n  <gift /><note><![CDATA[<3]]></note> </invoice >\n"
  children: List<Element> = [
    Element { name: "name", text: "A & B!ã" },
    Element { name: "gift" },
    Element { name: "note", text: "<3" },
  ]
  expect read(text) == Element { name: "invoice", children }
}

expect read("<a>stray<b/></a>").text == "stray"

fn complaint(text: Str) -> Text {
  _ = read(text) catch e { return "{e.line}: {e.message}" }
  "none"
}

test "a mistake is named, with its line" {
  expect complaint("") == "1: An invoice begins with a tag, such as <invoice>."
  expect complaint("<a>\n<b>1") == "2: <b> is never closed."
  expect complaint("<a>\n<b>1\n</a>") == "3: Expected </b>."
  expect complaint(`<a n="1"/>`) == "1: Expected > after <a. Layouts have no attributes."
  expect complaint("<a>Tom & Ana</a>") == "1: Write & as &amp;."
  expect complaint("<a/>\n<a/>") == "2: There's more after </a>."
  expect complaint("<a>".repeat(5000)) == "1: Tags can only be nested 30 deep."
}

test "a tag with an accent isn't said to have an attribute" {
  expect complaint("<nota><preço>1</preço></nota>")
    == "1: “ç” can't be in a field's name. Use only A to Z, digits, _, - and dots."
}

test "whatever can't be in a name is pointed out, wherever in the name it is" {
  sign = each("ã", "É", "º", "中", ":", "$", "+")
  name = each("{sign}b", "a{sign}b", "a{sign}")
  expect complaint("<{name}>1</{name}>").starts_with("1: “{sign}” can't be in a field's name.")
}

test "any text is read or refused" (text: Text) { _ = complaint(each("", "<a>", "<a>&#") + text) }

test "what's written reads back" (values: List<Text>) {
  children = values.filter(it => not it.is_blank()).map(text => Element { name: "value", text })
  document = Element { name: "invoice", children: [Element { name: "item", children }] }
  expect read(xml_writing.write(document)) == document
  expect read(xml_writing.write_around(document, []).text) == document
}
