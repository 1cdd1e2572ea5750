// The project that a first visit opens with. The provider and its customers are made up.
import ./editing
import ./formats { Format }
import ./layouts { Field, Flaw, Id, Layout, root_id }
import ./projects { Project }
import ./xml_reading
import ./xml_writing

pub const title = "Nota Clara"

pub fn project() -> Project {
  {
    published = first_version()
    var sample = Project { title, versions: [published], draft: draft(published), invoices: [] }

    for (name, xml) in invoices() {
      _ = sample.add_invoice(name, xml_writing.write(xml_reading.read(xml)))
    }

    sample
  } catch _ {
    panic("the sample is well formed")
  }
}

fn first_version() -> Layout fails Flaw {
  Layout.from_fields([
    Field { id: root_id, parent: none, name: "invoice", shape: :group },
    value(1, root_id, "number", :number(9, 0), ["1042", "1043"]),
    value(2, root_id, "issued_on", :date, ["2027-01-08", "2027-01-11"]),
    group(3, root_id, "issuer"),
    value(4, 3, "cnpj", :digits(14), ["11222333000181"]),
    group(5, root_id, "buyer"),
    value(6, 5, "name", :text(60), ["Ana Souza", "Padaria Aurora"]),
    Field { ..group(7, 5, "tax_id"), shape: :either },
    value(8, 7, "cpf", :digits(11), ["12345678909"]),
    value(9, 7, "cnpj", :digits(14), ["99888777000100"]),
    optional(value(10, 5, "email", :text(60), ["ana@example.com", "compras@example.com"])),
    Field { ..group(11, root_id, "item"), repeats: true },
    value(12, 11, "product", :text(120), ["Café torrado", "Erva-mate", "Goiabada"]),
    optional(value(13, 11, "ncm", :digits(8), ["09012100", "09030090"])),
    value(14, 11, "price", :number(9, 2), ["42.90", "18.50", "12.00"]),
    optional(group(15, 11, "delivery")),
    value(16, 15, "street", :text(60), ["Rua da Aurora, 120", "Av. Sete de Setembro, 77"]),
    value(17, 15, "city", :text(60), ["Recife", "Curitiba"]),
    Field { ..group(18, root_id, "payment"), shape: :either },
    value(19, 18, "pix", :text(77), ["pix@example.com"]),
    value(20, 18, "card", :code(["elo", "visa", "mastercard"]), []),
    value(21, 18, "boleto_due", :date, ["2027-02-08"]),
    optional(value(22, root_id, "notes", :text(500), ["Entregar pela manhã"])),
  ])
}

fn draft(published: Layout) -> Layout fails Flaw {
  var layout = editing.move(published, published.field(15), root_id, 18)
  layout = editing.update(layout, Field { ..layout.field(13), is_required: true })
  layout = editing.update(layout, Field { ..layout.field(22), name: "remarks" })
  layout = editing.update(layout, Field { ..layout.field(4), shape: :value(:text(14)) })
  with_contact = editing.add(layout, optional(group(23, 5, "contact")))
  editing.move(with_contact, layout.field(10), 23, none)
}

fn group(id: Id, parent: Id, name: Str) -> Field { Field { id, parent, name, shape: :group } }

fn value(id: Id, parent: Id, name: Str, format: Format, examples: List<Text>) -> Field {
  Field { id, parent, name, shape: :value(format), examples }
}

fn optional(field: Field) -> Field { Field { ..field, is_required: false } }

const coffee = "<product>Café torrado</product><ncm>09012100</ncm><price>42.90</price>"
const mate = "<product>Erva-mate</product><ncm>09030090</ncm><price>18.50</price>"
const guava = "<product>Goiabada</product><price>12.00</price>"
const recife = "<delivery><street>Rua da Aurora, 120</street><city>Recife</city></delivery>"

const curitiba =
  "<delivery><street>Av. Sete de Setembro, 77</street><city>Curitiba</city></delivery>"

fn invoices() -> List<(Text, Text)> {
  [
    ("Two addresses", invoice(1042, [coffee + recife, mate + curitiba])),
    (
      "One address, twice",
      invoice(1043, [coffee + recife, mate + recife], "<notes>Frágil</notes>"),
    ),
    ("Counter sale", invoice(1044, [coffee])),
    ("No NCM code", invoice(1045, [guava])),
  ]
}

fn invoice(number: Int, items: [Text], rest: Str = "") -> Text {
  """
    <invoice>
      <number>{number}</number><issued_on>2027-01-08</issued_on>
      <issuer><cnpj>11222333000181</cnpj></issuer>
      <buyer><name>Ana Souza</name><tax_id><cpf>12345678909</cpf></tax_id></buyer>
      {items.map(item => "<item>{item}</item>").join("")}
      <payment><pix>pix@example.com</pix></payment>{rest}
    </invoice>
    """
}
