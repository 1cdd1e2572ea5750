import ./documents { place_text }
import ./xml_reading

test "only the groups around the places of interest are unfolded" {
  document = xml_reading.read("<a><b><c>1</c></b><b><c>2</c><d>3</d></b></a>")
  second = document.child_places(document.root_place())[1]
  place = document.children[1].child_places(second)[1]
  expect place_text(place) == "a/b[2]/d"

  listing = write_around(document, [place])
  expect listing.text.lines()
    == ["<a>", "  <b><c>1</c></b>", "  <b>", "    <c>2</c>", "    <d>3</d>", "  </b>", "</a>"]
  expect listing.marked == (5, 5)
  expect write_around(document, [place, second]).marked == (3, 6)
  expect write(document).lines().size == 9
}
