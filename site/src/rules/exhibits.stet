// Makes a change's example out of one of the analyst's own invoices.
import ./examples { Example, breaks }
import ./layouts { Id }
import ./projects { Revision }
import ./search
import ./validation
import ./xml_reading { try_read }

// Why an invoice is no example of a change.
pub type Misfit = unreadable | fails_already | still_passes | unrelated

pub type Exhibit = used(Example) | unused(Misfit)

pub fn of(revision: Revision, change: Id, xml: Str) -> Exhibit {
  // What's shown is the whole of that very invoice, and it does break.
  claim if result is :used(example) {
    try_read(example.listing.text) == try_read(xml)
      and breaks(revision.old_layout, revision.new_layout, example.listing.text)
  }

  claim (result is :used(_) | :unused(:unrelated))
    == breaks(revision.old_layout, revision.new_layout, xml)

  (old_layout, new_layout, plan) = (revision.old_layout, revision.new_layout, revision.plan())
  document = try_read(xml) else return :unused(:unreadable)
  if not validation.problems(old_layout, document).is_empty() { return :unused(:fails_already) }
  if validation.problems(new_layout, document).is_empty() { return :unused(:still_passes) }
  lead =
    search.lead_from(old_layout, new_layout, plan, change, document) else return :unused(:unrelated)
  example = Example.of(old_layout, new_layout, plan, document, lead.reasons, lead.places)
  if example is some(it) and try_read(it.listing.text) == document { return :used(it) }
  panic("an invoice reads back as it was written")
}
