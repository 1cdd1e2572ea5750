import ./drafts { Draft }
import ./random_layouts
import ./sketches { sketch, with_format }

test "the notice maps each changed field, and has its example" {
  old_layout = sketch(`i { n to? { zip } fax? }`)
  new_layout = sketch(`i { n ship=to? { zip } }`)
  table = changed_rows(rows(old_layout, new_layout))
  found = review.findings(old_layout, new_layout)
  text = markdown("Acme", Revision { number: 3, old_layout, new_layout }, found, table)
  expect text == """
    # Acme

    Change notice: version 2 to version 3

    **2 of 2 changes would break existing invoices.**

    ## Field mappings

    Each row is one field, however it has been moved or renamed.

    | Version 2 | Version 3 | Change | Rule now |
    |---|---|---|---|
    | `i/to` | `i/ship` | renamed | optional; a group |
    | `i/to/zip` | `i/ship/zip` | follows its group | required; text of up to 20 characters |
    | `i/fax` | — | removed |  |

    ## Breaks, can't convert

    Some invoices fail, and a person has to decide what becomes of them.

    ### `i/fax`

    Removed.

    ```xml
    <i>
      <n>Sample A</n>
      <fax>Sample A</fax>
    </i>
    ```

    - Version 2: Passes.
    - Version 3: Fails. `i/fax` isn't in the layout.
    - Converting: Stops. “Sample A”, at `i/fax`, has no place to go.

    ## Breaks, converts

    Some invoices fail as they're sent, but can be rewritten with no value lost.

    ### `i/ship`

    Renamed from `to`.

    ```xml
    <i>
      <n>Sample A</n>
      <to>
        <zip>Sample A</zip>
      </to>
    </i>
    ```

    - Version 2: Passes.
    - Version 3: Fails. `i/to` isn't in the layout.
    - Converting: Works, and keeps every value.

    Once converted:

    ```xml
    <i>
      <n>Sample A</n>
      <ship>
        <zip>Sample A</zip>
      </ship>
    </i>
    ```

    """
}

fn notice_of(draft: Draft) -> Text { markdown("T", draft.revision(), draft.findings(), []) }

test "a notice that lets a value go says so, and never that all are kept" {
  text = notice_of(drafts.no_fax())
  expect text.contains("**Decision:** `i/contact` is let go") and text.contains("1 value let go.")
  expect not text.contains(each("every value", "no value lost"))
}

test "a notice gives the limit of a sum, and an example that's added up" {
  text = notice_of(drafts.one_fee())
  expect text.lines().has(
    "**Decision:** Where several of `i/item/fee` are sent for one `i/fee`, they're added up, with no rounding."
      + " The sum has to be a number of up to 3 digits and 2 decimals, or converting stops."
  )
  expect text.contains("2 values added up.\n\nOnce converted:\n\n```xml\n<i>\n  <fee>2.00</fee>")
}

test "a decision's value is given in full, and as plain text" {
  long = "*{"x".repeat(50)}*"
  new_layout = with_format(sketch(`i { a }`), "a", :text(60))
  filling = Draft { old_layout: sketch(`i { }`), new_layout, decisions: [sketches.fill("a", long)] }
  expect notice_of(filling).contains("filled in with “{long.replace("*", `\*`)}”.")
  expect not notice_of(Draft { ..filling, new_layout: sketch(`i { a }`) }).contains("xxx")
}

fn notice_with(draft: Draft, xml: Text) -> Text {
  revision = draft.revision()
  markdown("T", revision, draft.findings().map(it => it.with_choice(revision, xml)), [])
}

test "a chosen invoice is laid out like any other example, without its comments" {
  xml = "<i><!-- mine --><n>7</n>\n<buyer> <name>A &amp; B</name> </buyer><a>*é*</a></i>"
  renaming = drafts.draft(`i { n buyer { name } a? }`, `i { n buyer { name } b=a? }`)
  expect notice_with(renaming, xml).cut_text("Renamed from `a`.\n\n").1 == """
    ```xml
    <i>
      <n>7</n>
      <buyer><name>A &amp; B</name></buyer>
      <a>*é*</a>
    </i>
    ```

    - Version 1: Passes.
    - Version 2: Fails. `i/a` isn't in the layout.
    - Converting: Works, and keeps every value.

    Once converted:

    ```xml
    <i>
      <n>7</n>
      <buyer><name>A &amp; B</name></buyer>
      <b>*é*</b>
    </i>
    ```

    """
}

test "a chosen invoice that isn't a breaking example leaves the notice as it was" {
  renaming = drafts.draft(`i { a? }`, `i { b=a? }`)
  expect notice_with(renaming, each("<i", "<i/>", "<i><b>1</b></i>")) == notice_of(renaming)
}

test "a chosen invoice that converts doesn't soften the verdict" {
  lifting = drafts.draft(`i { item+ { city } }`, `i { city item+ { } }`)
  text = notice_with(lifting, "<i><item><city>Recife</city></item></i>")
  expect text.contains("## Breaks, can't convert")
    and text.contains("Works, and keeps every value.")
  expect not text.contains("Stops.")
}

// Spells each path from the root down, without the layout's own way of doing that.
fn paths_under(layout: Layout, parent: Id?, prefix: Str) -> List<(Id, Text)> {
  layout.fields.filter(it => it.parent == parent).flat_map(field => {
    path: Text = "{prefix}{field.name}"
    [(field.id, path)] + paths_under(layout, field.id, "{path}/")
  })
}

test "the written notice pairs the old and new paths of each field that has both" (seed: u32) {
  (old_layout, new_layout) = random_layouts.revision(seed, 1 + seed % 5)
  table = changed_rows(rows(old_layout, new_layout))
  lines = markdown("T", Revision { number: 2, old_layout, new_layout }, [], table).lines()
  new_paths = Map.of(paths_under(new_layout, none, ""), it => it)
  for (id, was) in paths_under(old_layout, none, "") {
    own = lines.filter(line => line.starts_with("| `{was}` | "))
    now: Text = if new_paths.get(id) is some(path) { "`{path}`" } else { "—" }
    expect own.all(line => line.starts_with("| `{was}` | {now} | "))
    expect own.size == 1 or (own.is_empty() and new_paths.get(id) == was)
  }
}

fn has_to_be_sent(layout: Layout, field: layouts.Field) -> Bool {
  field.is_required and not layout.fields.any(it => it.id == field.parent and it.shape is :either)
}

// Returns each field that customers have to start sending and aren't told to, or the reverse.
fn untold_demands(old_layout: Layout, new_layout: Layout) -> List<Text> {
  revision = Revision { number: 2, old_layout, new_layout }
  lines = markdown("T", revision, [], changed_rows(rows(old_layout, new_layout))).lines()
  cards = Map.of(changes.between(old_layout, new_layout), it => {
    (it.id(), wording.change(it, old_layout, new_layout))
  })

  var wrong = List<Text>()
  for was in old_layout.fields {
    now = new_layout.get(was.id) else continue
    is_new_demand = has_to_be_sent(new_layout, now) and not has_to_be_sent(old_layout, was)
    row = lines.first_where(it => it.starts_with("| `{old_layout.path(was.id)}` | ")) else ""
    if row.contains("now required") != is_new_demand { wrong.push("the row of {was.id}") }

    groups_card = cards.get(now.parent else continue) else ""
    is_told = (cards.get(now.id) else "").contains("Now required.")
      or (groups_card.cut_text("is now a group.").1 else "").contains("`{now.name}`")
    if is_told != is_new_demand { wrong.push("the card of {was.id}") }
  }

  wrong
}

test "a row and a card say that a field is now required, just where it is" {
  set_time_limit(120s)
  for seed in 0..1000 {
    (old_layout, new_layout) = random_layouts.revision(seed, 1 + seed % 8)
    expect (seed, untold_demands(old_layout, new_layout)) == (seed, [])
  }
}

// The notice for a draft that takes a code off its list, and puts another on.
fn notice_of_codes(title: Str, dropped: Text, added: Text) -> Text {
  old_layout = with_format(sketch(`i { size }`), "size", :code([dropped, "M"]))
  new_layout = with_format(sketch(`i { size }`), "size", :code(["M", added]))
  found = review.findings(old_layout, new_layout)
  markdown(
    title,
    Revision { number: 2, old_layout, new_layout },
    found,
    rows(old_layout, new_layout),
  )
}

test "a title or a code that looks like markup is written as plain text" {
  lines = notice_of_codes("Acme <beta>", "<none>", "*L*").lines()
  expect lines[0] == `# Acme \<beta\>`
  expect lines.has(`Was one of \<none\>, M, and is now one of M, \*L\*.`)
}

// What a reader sees of the prose. Markup that isn't escaped is taken to show as nothing.
fn prose(notice: Str) -> Text {
  var shown = "", is_in_block = false
  for line in notice.lines() {
    if line.starts_with("```") { is_in_block = not is_in_block }
    if is_in_block or line.starts_with("```") { continue }
    var is_escaped = false, is_code = false
    for char in line.chars {
      if char == '`' and not is_escaped {
        is_code = not is_code
      } else if is_code or is_escaped or not markup_signs.contains("{char}") {
        shown.push_char(char)
      }

      is_escaped = char == '\\' and not is_escaped and not is_code
    }
  }

  shown
}

const markup_signs = `\*_<>[]&~|#$`

test "whatever signs the analyst's words have, a reader sees them in every place" {
  sign = each(0..markup_signs.size)
  marked = markup_signs[sign..sign + 1]
  shown = prose(notice_of_codes("{marked}T{marked}", "{marked}S{marked}", "{marked}L{marked}"))
  plain = prose(notice_of_codes("!T!", "!S!", "!L!"))
  expect shown == plain.replace("!", marked)
}
