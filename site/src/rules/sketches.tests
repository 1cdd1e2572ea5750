// Short ways to write layouts and invoices in tests.
import ./decisions { Decision, Pair }
import ./documents { Element }
import ./formats { Format }
import ./layouts { Field, Id, Layout, Shape }

// Reads a sketch such as "invoice { note? item* { price } pay | { pix card } }". After a name, "?"
// means optional, "+" repeating and "*" both, and "|" makes an either-or group. Values are text.
//
// A field's identity is its name, or what follows "=" in it. So "b=a" is the field a, renamed.
pub fn sketch(text: Str) -> Layout {
  var fields = List<Field>(), parents = List<Id>()
  for word in text.words() {
    last = fields.size - 1
    match word {
      "|" => fields[last].shape = :either
      "\{" => {
        if fields[last].shape is :value(_) { fields[last].shape = :group }
        parents.push(fields[last].id)
      }
      "}" => _ = parents.pop()
      else => fields.push(sketched_field(word, parents.last()))
    }
  }

  Layout.from_fields(fields) catch flaw { panic("the sketch isn't a layout") }
}

fn sketched_field(word: Str, parent: Id?) -> Field {
  mark = word[word.size - 1]
  (name, identity) = (if mark is '?' | '+' | '*' { word[..word.size - 1] } else { word }).cut('=')
  Field {
    id: if parent is none { layouts.root_id } else { id_of(identity else name) },
    parent,
    name,
    shape: :value(:text(20)),
    is_required: mark is not '?' | '*',
    repeats: mark is '+' | '*',
  }
}

pub fn id_of(identity: Str) -> Id {
  var id = 0
  for byte in identity.bytes { id = (id * 131 + byte) % 1_000_000_007 }
  id
}

pub fn with_format(layout: Layout, identity: Str, format: Format) -> Layout {
  fields = layout.fields.map(field => {
    if field.id == id_of(identity) { Field { ..field, shape: :value(format) } } else { field }
  })

  Layout.from_fields(fields) catch flaw { panic("only a value has a format") }
}

// A sketch in which the fields that are named for money are numbers with two decimals. They have
// only three whole digits, so that a sum soon outgrows them.
pub fn priced(text: Str) -> Layout {
  var layout = sketch(text)
  for identity in ["sum", "freight", "fee", "rate", "net", "gross"] {
    layout = with_format(layout, identity, :number(3, 2))
  }

  layout
}

// Reads an invoice such as "invoice { note:hello item { price:2 } }".
pub fn document(text: Str) -> Element {
  var open: List<Element> = [Element { name: "" }]
  for word in text.words() {
    last = open.size - 1
    match word {
      "\{" => open.push(open[last].children.pop() else panic("a name comes before a brace"))
      "}" => {
        closed = open.remove(last)
        open[last - 1].children.push(closed)
      }
      else => {
        (name, value) = word.cut(':')
        open[last].children.push(Element { name, text: value else "" })
      }
    }
  }

  copy open[0].children[0]
}

pub fn with_codes(layout: Layout, identity: Str, codes: Str) -> Layout {
  listed: List<Text> = codes.words().list().map(it => it)
  with_format(layout, identity, :code(listed))
}

pub fn fill(identity: Str, value: Str) -> Decision {
  Decision { field: id_of(identity), instruction: :fill(value) }
}

// Reads a table such as "cash>01 visa>03".
pub fn translate(identity: Str, pairs: Str) -> Decision {
  rows = pairs.words().list().map(word => {
    (from, to) = word.cut('>')
    Pair { from, to: to else panic("a row has two values") }
  })

  Decision { field: id_of(identity), instruction: :translate(rows) }
}

pub fn let_go(identity: Str) -> Decision {
  Decision { field: id_of(identity), instruction: :let_go }
}

pub fn add_up(identity: Str) -> Decision {
  Decision { field: id_of(identity), instruction: :add_up }
}
