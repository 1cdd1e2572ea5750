// Writes an invoice as XML.
import ./documents { Element, Place, Step }

// `marked` has the numbers of the lines that show the places that were asked for, counted from 1.
pub data Listing { text: Text, marked: Set<Int> }

// A run of lines that are all marked, or all not.
pub data Passage { key first_line: Int, text: Text, is_marked: Bool }

pub fn Listing.passages(self) -> List<Passage> {
  var passages = List<Passage>()
  for index, line in @text.lines() {
    is_marked = @marked.has(index + 1)
    if edit passages.last() is some(last) and last.is_marked == is_marked {
      last.text.add("\n{line}")
    } else {
      passages.push(Passage { first_line: index + 1, text: line, is_marked })
    }
  }

  passages
}

// Gives each element its own line.
pub fn write(document: Element) -> Text {
  var writer = Writer { focus: none }
  writer.add(document, document.root_place())
  writer.lines.join("\n")
}

// Writes the whole invoice, but keeps it short by putting each group that has nothing to do with
// these places on one line.
pub fn write_around(document: Element, places: List<Place>) -> Listing {
  var writer = Writer { focus: places }
  writer.add(document, document.root_place())
  Listing { text: writer.lines.join("\n"), marked: writer.marked }
}

type Writer { focus: List<Place>?, lines: List<Text> = [], marked: Set<Int> = Set() }

fn Writer.add(edit self, element: Element, place: [Step]) {
  indent = "  ".repeat(place.size - 1)
  first_line = @lines.size + 1
  if element.children.is_empty() or not element.text.is_empty() or not @unfolds(place) {
    @lines.push(indent + one_line(element))
  } else {
    @lines.push("{indent}<{element.name}>")
    for index, child_place in element.child_places(place) {
      @add(element.children[index], child_place)
    }

    @lines.push("{indent}</{element.name}>")
  }

  if @focus is some(focus) and focus.any(it => it == place) {
    for line in first_line..=@lines.size { _ = @marked.add(line) }
  }
}

fn Writer.unfolds(self, place: [Step]) -> Bool {
  focus = @focus else return true
  place.size == 1 or focus.any(it => documents.is_within(it, place))
}

fn one_line(element: Element) -> Text {
  text = element.text.replace("&", "&amp;").replace("<", "&lt;").replace(">", "&gt;")
  inside = text + element.children.map(one_line).join("")
  if inside.is_empty() { "<{element.name}/>" } else { "<{element.name}>{inside}</{element.name}>" }
}
