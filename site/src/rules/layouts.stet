// A layout is a tree of fields, kept as a list in which each field names its parent.
import ./formats { Format }

part proofs/layouts

// A field's identity. It stays the same through every move and rename.
pub type Id = Int

pub const root_id: Id = 0

// Checking and converting call themselves once for each level.
pub const max_levels = 30

// A group holds any of its fields, and an either-or group holds exactly one of them.
pub type Shape = value(Format) | group | either

pub data Field {
  key id: Id,
  parent: Id?,
  name: Text,
  shape: Shape,
  is_required: Bool = true,
  repeats: Bool = false,
  // Made-up invoices use these values. They're no part of what a customer has to send.
  examples: List<Text> = [],
  // It's none until the analyst sets it. To ask whether a field is an amount, use amounts.stet.
  amount_switch: Bool? = none,
}

pub fn Field.holds_fields(self) -> Bool { @shape is not :value(_) }

pub fn ids(fields: [Field]) -> List<Id> { fields.map(field => field.id) }

pub type Flaw =
  | no_root
  | repeated_id
  | bad_name(Text)
  | name_taken(Text)
  | outside_a_group(Text)
  | inside_itself(Text)
  | too_deep

// Siblings are shown in the list's order, but an invoice may send them in any order.
pub type Layout {
  pub readonly fields: List<Field>,
  positions: Map<Id, Size>,
  members: Map<Id?, List<Field>>,
}
  claim are_distinct(@fields) and is_tree(@fields)
  // The two maps are only quicker ways into the list.
  claim every id, at in @positions { at < @fields.size and @fields[at].id == id }
  claim every parent, listed in @members { listed == @fields.filter(it => it.parent == parent) }
  claim every field in @fields { @positions.has(field.id) and @members.has(field.parent) }

// No two fields have the same identity, and no two siblings the same name.
pub spec fn are_distinct(fields: [Field]) -> Bool {
  every later in 0..fields.size {
    every earlier in 0..later {
      fields[earlier].id != fields[later].id
        and (fields[earlier].parent != fields[later].parent
          or fields[earlier].name != fields[later].name)
    }
  }
}

// There's a root, and every other field is one level down from a group, so none is inside itself.
pub spec fn is_tree(fields: [Field]) -> Bool {
  opaque

  (any root in fields { root.id == root_id and root.parent is none })
    and every field in fields { field.id == root_id or has_group(fields, field) }
}

spec fn has_group(fields: [Field], field: Field) -> Bool {
  any group in fields {
    field.parent == group.id
      and group.holds_fields()
      and depth(fields, field.id, max_levels) == depth(fields, group.id, max_levels) + 1
  }
}

// Counts the groups around a field, but no more than `most`.
spec fn depth(fields: [Field], id: Id, most: Int) -> Int {
  decreases most
  claim 0 <= result <= max(most, 0)

  if most <= 0 { return 0 }
  parent = fields.first_where(field => field.id == id)?.parent else return 0
  1 + depth(fields, parent, most - 1)
}

// The root is at level 0.
pub spec fn Layout.level(self, id: Id) -> Int {
  opaque

  claim 0 <= result <= max_levels

  depth(@fields, id, max_levels)
}

pub proof fn sits_in_its_group(layout: Layout, field: Field) {
  require layout.fields.has(field)
  claim (field.parent is none) == (field.id == root_id)
  claim if field.parent is some(parent) {
    layout.get(parent) is some(group)
      and group.holds_fields()
      and layout.level(field.id) == layout.level(parent) + 1
  }
}

// This is the only way to make a layout.
pub fn Layout.from_fields(take fields: List<Field>) -> Layout fails Flaw {
  claim if succeeds { result.fields == old fields }

  if find_flaw(fields) is some(flaw) { fail flaw }
  var positions = Map<Id, Size>(), members = Map<Id?, List<Field>>()
  for at, field in fields {
    positions[field.id] = at
    if not members.has(field.parent) {
      members[field.parent] = fields.filter(it => it.parent == field.parent)
    }
  }

  Layout { fields, positions, members }
}

// A layout that's read from a file or from storage is checked in the same way.
pub Layout is StandIn {
  fn stand_in(self) -> List<Field> { copy @fields }

  fn from_stand_in(take fields: List<Field>) -> Layout? {
    Layout.from_fields(fields) catch _ { none }
  }
}

fn find_flaw(fields: [Field]) -> Flaw? {
  claim if result is none { are_distinct(fields) and is_tree(fields) }

  by_id = Map.of(fields, field => (field.id, field))
  if by_id.size < fields.size { return :repeated_id }
  root = by_id.get(root_id) else return :no_root
  if root.parent is not none or not root.holds_fields() { return :no_root }
  if root.repeats or not root.is_required { return :no_root }

  var names = Set<(Id?, Text)>()
  for at, field in fields {
    invariant every done in fields[..at] { names.has((done.parent, done.name)) }
    invariant every done in fields[..at] { reaches_root(by_id, done.id, max_levels) }

    if not is_name(field.name) { return :bad_name(field.name) }
    if find_flaw_above(field, by_id) is some(flaw) { return flaw }
    if not names.add((field.parent, field.name)) { return :name_taken(field.name) }
  }

  proof rooted_fields_are_a_tree(fields, by_id)
  none
}

fn find_flaw_above(field: Field, by_id: Map<Id, Field>) -> Flaw? {
  proved require by_id.get(field.id) == field
  claim if result is none { reaches_root(by_id, field.id, max_levels) }

  var id = field.id, parent_id = field.parent
  for climbed in 0..max_levels {
    invariant by_id.get(id) is some(here) and here.parent == parent_id
    invariant reaches_root(by_id, field.id, max_levels)
      == reaches_root(by_id, id, max_levels - climbed)

    if id == root_id { return none }
    id = parent_id else return :outside_a_group(field.name)
    parent = by_id.get(id) else return :outside_a_group(field.name)
    if not parent.holds_fields() { return :outside_a_group(field.name) }
    if id == field.id { return :inside_itself(field.name) }
    parent_id = parent.parent
  }

  :too_deep
}

pub const name_start = ascii_set_where(c => c is 'a'..='z' | 'A'..='Z' | '_')
pub const name_rest = ascii_set_where(c => c is 'a'..='z' | 'A'..='Z' | '0'..='9' | '_' | '-' | '.')

// A field's name is its tag in an invoice.
fn is_name(name: Str) -> Bool {
  name.size > 0 and name_start.has(name[0]) and name.bytes.all(byte => name_rest.has(byte))
}

pub fn Layout.get(self, id: Id) -> read Field? {
  claim (result is none) == every field in @fields { field.id != id }
  claim if result is some(field) { field.id == id and @fields.has(field) }
  claim every field in @fields { field.id != id or result == field }

  @fields[try @positions.get(id)]
}

pub fn Layout.has(self, id: Id) -> Bool { @get(id) is not none }

// For an id that came from this layout.
pub fn Layout.field(self, id: Id) -> read Field { @get(id) else panic("no such field") }

pub fn Layout.root(self) -> read Field { @field(root_id) }

pub fn Layout.children(self, parent: Id?) -> [Field] {
  claim result == @fields.filter(field => field.parent == parent)

  listed = @members.get(parent) else return []
  listed
}

pub fn Layout.child_named(self, parent: Id?, name: Str) -> read Field? {
  claim (result is none) == every field in @fields { field.parent != parent or field.name != name }
  claim if result is some(field) {
    @fields.has(field) and field.parent == parent and field.name == name
  }

  @children(parent).first_where(field => field.name == name)
}

// Returns the field, then its parent, and so on up to the root. It's empty for an unknown id.
pub fn Layout.lineage(self, id: Id) -> List<Field> {
  claim result.first() == @get(id)

  field = @get(id) else return []
  parent = field.parent else return [field]
  [field] + @lineage(parent)
}

// Whether the field is `top`, or is inside it at any depth.
pub spec fn Layout.is_within(self, id: Id, top: Id) -> Bool {
  decreases @level(id)

  field = @get(id) else return false
  if id == top { return true }
  proof sits_in_its_group(self, field)
  field.parent is some(parent) and @is_within(parent, top)
}

// Returns the field and all that's inside it, as an outline would list them.
pub fn Layout.branch(self, id: Id) -> List<Field> {
  claim every field in result { @fields.has(field) and @is_within(field.id, id) }
  claim every field in @fields {
    if @is_within(field.id, id) { result.has(field) }
  }

  prove every it in @fields { splits_at(self, it.id, id) } by { split_at_members(self, it.id, id) }
  field = @get(id) else return []
  members = @children(id)
  inside = members.flat_map(child => @branch(child.id))
  prove every member in members {
    every it in @fields {
      if @is_within(it.id, member.id) { inside.has(it) }
    }
  }

  [field] + inside
}

// The names from the root down, as in "invoice/item/price".
pub fn Layout.path(self, id: Id) -> Text { @lineage(id).reversed().map(it => it.name).join("/") }

pub fn Layout.at_path(self, path: Str) -> read Field? {
  var id: Id? = none
  for name in path.split('/') { id = (try @child_named(id, name)).id }
  @get(try id)
}

// Whether the field is one of the options of an either-or group. The group then decides whether
// it's there, and `is_required` says nothing.
pub fn Layout.is_option(self, field: Field) -> Bool {
  field.parent is some(parent) and @field(parent).shape is :either
}

// Whether the field has to be there whenever its parent is.
pub fn Layout.demands(self, field: Field) -> Bool { field.is_required and not @is_option(field) }

// Whether a group says something just by being sent. It's an option, as in <cash/>, or it has no
// fields, as in <gift/>.
pub fn Layout.is_flag(self, id: Id) -> Bool {
  claim result == any it in @fields {
    is_chosen = any group in @fields { it.parent == group.id and group.shape is :either }
    is_empty = every other in @fields { other.parent != id }
    it.id == id and it.shape is not :value(_) and (is_chosen or is_empty)
  }

  field = @get(id) else return false
  field.holds_fields() and (@is_option(field) or @children(id).is_empty())
}
