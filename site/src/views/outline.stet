// The tree of a layout's fields.
import icons { Icon }
import extra/tree_view
import extra/tree_view/movable
import extra/viewers/trees
import widgets/menus
import ../drafting
import ../rules/layouts { Field, Layout, Shape, root_id }
import ../rules/review { Finding }
import ../workspace

pub view OutlinePane() {
  var shows_published = false
  live number = workspace.project.draft_number()

  <section class="outline" aria-label="Outline">
    <header class="row">
      if workspace.published is none {
        <h2>"Draft of version 1"</h2>
      } else {
        <div class="segmented" role="group" aria-label="Version to show">
          <button aria-pressed={@shows_published} on.click={@shows_published = true}>
            "Version {@number - 1}"
          </button>
          <button aria-pressed={not @shows_published} on.click={@shows_published = false}>
            "Draft {@number}"
          </button>
        </div>
      }
      <AddMenu on.add={@shows_published = false}/>
    </header>
    if @shows_published and workspace.published is some(published) {
      <PublishedTree layout={published}/>
      <p class="hint">"This is what customers send today. To change it, go to the draft."</p>
    } else {
      <DraftTree/>
      <p class="hint">"Drag a field to move it, or press Alt, Shift and an arrow."</p>
    }
  </section>
}

view AddMenu(on.add) {
  fn add(name: Str, shape: Shape) {
    on.add()
    drafting.add_field(name, shape)
    Window.focus("field-name")
  }

  <menus.Menu class="end">
    view label() { <Icon name={icons.plus}/>"Add" }
    <p class="menu-note">"Inside {drafting.receiving_group.name}"</p>
    <menus.MenuItem on.click={add("field", :value(:text(60)))}>
      <Icon name={icons.case_sensitive}/>"Field"
    </menus.MenuItem>
    <menus.MenuItem on.click={add("group", :group)}>
      <Icon name={icons.folder}/>"Group"
    </menus.MenuItem>
    <menus.MenuItem on.click={add("choice", :either)}>
      <Icon name={icons.split}/>"Either-or group"
    </menus.MenuItem>
  </menus.Menu>
}

fn tree_of(layout: Layout) -> trees.Tree {
  trees.from_records(
    layout.fields,
    field => trees.Item {
      id: "{field.id}",
      label: field.name,
      is_branch: field.holds_fields(),
      starts_open: true,
    },
    field => field.parent.map(id => "{id}"),
  )
}

view DraftTree() {
  live content = tree_of(workspace.draft)
  live selected = drafting.selected.map(field => "{field.id}")
  live tree = tree_view.tree(
    @content,
    selected: @selected,
    selects_branches: true,
    on.select: drafting.select(value.to_int()),
  )

  <movable.Movable tree={@tree} label="Draft fields" class="tree" on.move={drop(value)}>
    view text(row) { <FieldRow layout={workspace.draft} id={row.id}/> }
  </movable.Movable>
}

// A field that's dropped outside the outermost group goes to the end of it.
fn drop(move: movable.Move) {
  id = move.id.to_int() else return
  drafting.move_field(id, move.parent?.to_int() else root_id, move.before?.to_int())
}

view PublishedTree(layout: Layout) {
  live content = tree_of(layout)
  live tree = tree_view.tree(@content)

  <tree_view.Rows tree={@tree} label="Published fields" class="tree">
    view row(it) {
      <tree_view.TreeRow tree={@tree} row={it}>
        <FieldRow layout={layout} id={it.id}/>
      </tree_view.TreeRow>
    }
  </tree_view.Rows>
}

view FieldRow(layout: Layout, id: Str) {
  field = layout.get(id.to_int() else return) else return

  <span class="field-row">
    <ShapeIcon field={field}/>
    <span class="name" class.group={field.holds_fields()}>{field.name}</span>
    if field.shape is :either { <span class="trait">"either-or"</span> }
    if not field.is_required and not layout.is_option(field) {
      <span class="trait">"optional"</span>
    }
    if field.repeats { <span class="trait">"repeats"</span> }
    if workspace.findings.first_where(it => it.change.id() == field.id) is some(finding) {
      <ChangeMark finding={finding}/>
    }
  </span>
}

view ChangeMark(finding: Finding) {
  edits = finding.change.edits.map(it => it.label).join(", ")

  <span class="mark {finding.verdict().name}" title="{finding.verdict().label}: {edits}">
    {edits}
    <span class="sr-only">". {finding.verdict().label}"</span>
  </span>
}

view ShapeIcon(field: Field) {
  match field.shape {
    :group => if field.repeats { <Icon name={icons.layers}/> } else { <Icon name={icons.folder}/> }
    :either => <Icon name={icons.split}/>
    :value(:text(_)) => <Icon name={icons.case_sensitive}/>
    :value(:digits(_)) => <Icon name={icons.hash}/>
    :value(:number(_, _)) => <Icon name={icons.sigma}/>
    :value(:date) => <Icon name={icons.calendar}/>
    :value(:code(_)) => <Icon name={icons.list}/>
  }
}
