import ./documents { place_text }
import ./xml_reading

test "only the groups around the places of interest are unfolded" {
  document = xml_reading.read("<a><b><c>1</c></b><b><c>2</c><d>3</d></b></a>")
  second = document.child_places(document.root_place())[1]
  place = document.children[1].child_places(second)[1]
  expect place_text(place) == "a/b[2]/d"

  listing = write_around(document, [place])
  expect listing.text.lines()
    == ["<a>", "  <b><c>1</c></b>", "  <b>", "    <c>2</c>", "    <d>3</d>", "  </b>", "</a>"]
  expect listing.marked.keys() == [5]
  expect write_around(document, [second]).passages() == [
    Passage { first_line: 1, text: "<a>\n  <b><c>1</c></b>", is_marked: false },
    Passage { first_line: 3, text: "  <b>\n    <c>2</c>\n    <d>3</d>\n  </b>", is_marked: true },
    Passage { first_line: 7, text: "</a>", is_marked: false },
  ]
  expect write(document).lines().size == 9
}
