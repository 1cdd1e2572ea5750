// Makes a change's example out of one of the analyst's own invoices.
import ./changes
import ./editing
import ./examples { Example, Reasons, Way, breaks }
import ./layouts { Id }
import ./projects { Revision }
import ./trials { Bench, Sign, Trial }
import ./validation { Problem }
import ./xml_reading { try_read }

// Why an invoice is no example of a change.
pub type Misfit = unreadable | fails_already | still_passes | unrelated

pub type Exhibit = used(Example) | unused(Misfit)

pub fn of(revision: Revision, change: Id, xml: Str) -> Exhibit {
  // What's shown is the whole of that very invoice, and it does break.
  claim if result is :used(example) {
    try_read(example.listing.text) == try_read(xml)
      and breaks(revision.old_layout, revision.new_layout, example.listing.text)
  }

  claim (result is :used(_) | :unused(:unrelated))
    == breaks(revision.old_layout, revision.new_layout, xml)

  (old_layout, new_layout, plan) = (revision.old_layout, revision.new_layout, revision.plan())
  document = try_read(xml) else return :unused(:unreadable)
  if not validation.problems(old_layout, document).is_empty() { return :unused(:fails_already) }
  if validation.problems(new_layout, document).is_empty() { return :unused(:still_passes) }
  all = changes.between(old_layout, new_layout)
  bench = Bench(old_layout, new_layout, plan, all)
  trial = bench.try_invoice(document)
  reasons = reasons_against(trial, change) else return :unused(:unrelated)
  example =
    Example.of(old_layout, new_layout, plan, document, reasons, trial.places(change, reasons))
  if example is some(it) and try_read(it.listing.text) == document { return :used(it) }
  panic("an invoice reads back as it was written")
}

// Returns none if the change has no part in the invoice's being rejected. A real invoice may have
// thousands of signs, so the less telling kinds are only worked out if they're needed.
fn reasons_against(trial: Trial, id: Id) -> Reasons? {
  sign = most_telling(trial.stops(), id)
    else most_telling(trial.needs(), id)
    else try most_telling(trial.signs_as_sent(), id)
  var reasons = trial.reasons(sign, id)
  own = mended_by_reverting(trial, id)
  if not own.has(reasons.rejection) and own.first() is some(it) { reasons.rejection = it }
  reasons
}

fn most_telling(take signs: List<Sign>, id: Id) -> Sign? {
  signs.retain(it => it.culprits.has(id))
  signs.min_by(it => Int(Way.of(it.trouble())))
}

// The rejections that this change alone causes. Others may only bear on it, as when the group that
// a field has left is renamed too.
fn mended_by_reverting(trial: Trial, id: Id) -> List<Problem> {
  without = editing.revert(trial.bench.new_layout, trial.bench.old_layout, id) catch _ { return [] }
  remaining = Set.of(validation.problems(without, trial.document))
  trial.rejections.filter(it => not remaining.has(it))
}
