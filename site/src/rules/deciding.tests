import json
import ./drafts { draft }
import ./layouts { Field }
import ./projects { Invoice }
import ./random_decisions
import ./sketches { fill, id_of, sketch, translate, with_codes }

fn decided_in(project: Project) -> List<Id> { project.draft_decisions().map(it => it.field) }

test "a decision is edited or withdrawn, and a field may have several" {
  both = drafts.Draft {
    old_layout: sketch(`i { a? }`),
    new_layout: with_codes(sketch(`i { a }`), "a", "1 2"),
    decisions: [fill("a", "1"), translate("a", "x>1")],
  }

  edited = decide(both.project(), fill("a", "2"))
  expect edited.draft_decisions() == [fill("a", "2"), translate("a", "x>1")]
  expect withdraw(edited, fill("a", "2").topic()).draft_decisions() == [translate("a", "x>1")]
  expect decide(edited, fill("a", "3")) fails Objection.new_misfit("3")
}

test "reverting a change withdraws its decisions, also for the fields in its group, and no others" {
  project = drafts.new_fields().project()
  expect decided_in(revert(project, id_of("tax"))) == ["version", "ncm", "phone"].map(id_of)
  expect decided_in(revert(project, id_of("ncm"))) == ["version", "cst", "phone"].map(id_of)
  expect decided_in(revert(drafts.no_fax().project(), id_of("contact"))) == [id_of("cheque")]
  expect decided_in(revert(drafts.one_shipment().project(), id_of("ship"))) == []
}

test "a decision that two changes share goes with the second of them" {
  shared = draft(`i { a b to? { street } }`, `i { to? { street a b } }`, [fill("street", "-")])
  once = revert(shared.project(), id_of("a"))
  expect decided_in(once) == [id_of("street")] and decided_in(revert(once, id_of("b"))) == []
}

test "a new field's decision goes with it, so that another field can't come to have it" {
  project = draft(`i { }`, `i { a }`, [fill("a", "1")]).project()
  expect decided_in(redraft(project, sketch(`i { a? }`))) == [id_of("a")]
  expect decided_in(redraft(project, sketch(`i { }`))) == []
}

test "a value is translated when it's published, and not by the revision after that" {
  var project = drafts.shifted_codes().project(["<i><kind>1</kind></i>"])
  project.publish()
  expect project.draft_decisions() == []
  note = Field {
    id: project.fresh_id(),
    parent: 0,
    name: "note",
    shape: :group,
    is_required: false,
  }

  project = redraft(project, editing.add(project.draft, note))
  project.publish()
  expect project.invoices[0].xml == "<i>\n  <kind>2</kind>\n</i>"
  expect project.decisions_for(2) == drafts.shifted_codes().decisions
}

test "an invoice is carried forward by each revision's own decisions" {
  var project = drafts.shifted_codes().project()
  for (codes, table) in [("2 3 4", "1>4 2>3"), ("2 3 4 5", "3>5")] {
    project.publish()
    project = redraft(project, with_codes(sketch(`i { kind }`), "kind", codes))
    project = decide(project, translate("kind", table))
  }

  left = Invoice { id: 1, title: "", xml: "<i><kind>1</kind></i>", left_at: 1 }
  expect project.carried_forward(left).xml == "<i>\n  <kind>3</kind>\n</i>"
}

test "decisions read back, but not for a revision that doesn't exist, or twice on one topic" {
  all = [drafts.new_fields(), drafts.new_codes(), drafts.no_fax(), drafts.one_fee()]
  project = all[each(0..4)].project()
  saved = json.encode(project)
  expect projects.read(saved) == project
  expect projects.read(saved.replace(`"decisions":[[2`, "\"decisions\":[[{each(1, 3)}")) is none
  (start, extra) = (`"decisions":[[2,[`, `{"field":7,"choice":"let_go"},`)
  expect projects.read(saved.replace(start, start + extra)) is not none
  expect projects.read(saved.replace(start, start + extra + extra)) is none
}

test "a choice is forgotten with its change, however that goes, and no other is" {
  var project = draft(`i { a b c }`, `i { x=a y=b to { c } }`).project(["<i/>"])
  for name in ["a", "b", "c"] { project.choose(id_of(name), 1) }
  expect revert(project, id_of("a")).choices.keys() == ["b", "c"].map(id_of)
  expect revert(project, id_of("to")).choices.keys() == ["a", "b"].map(id_of)
  expect redraft(project, sketch(`i { z=a b to { c } }`)).choices.keys() == ["a", "c"].map(id_of)
}

test "reverting any change forgets its choice" (seed: u32) {
  var project = random_decisions.decided_draft(seed).project(["<i/>"])
  all = changes.between(project.versions[0], project.draft).map(it => it.id())
  for id in all { project.choose(id, 1) }
  for id in all {
    reverted = revert(project, id) catch _ { continue }
    expect reverted.chosen_for(id) is none
  }
}

test "each kind of decision is saved in the form that earlier projects have" {
  made = [fill("a", "1"), translate("b", "x>y"), sketches.let_go("c"), sketches.add_up("d")]
  saved = json.encode(draft(`i { }`, `i { }`, made).project())
  expect saved.contains(
    `"decisions":[[2,[{"field":97,"choice":{"fill":"1"}},`
      + `{"field":98,"choice":{"translate":[{"from":"x","to":"y"}]}},`
      + `{"field":99,"choice":"let_go"},{"field":100,"choice":"add_up"}]]]`
  )
}
