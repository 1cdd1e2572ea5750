// A breaking example: an invoice that passed under the old layout, and fails under the new one.
import ./conversion { Outcome }
import ./documents { Element, Place }
import ./layouts { Layout }
import ./plans { Plan }
import ./reports { Fate }
import ./troubles { Trouble }
import ./validation { Problem, is_valid }
import ./xml_reading { try_read }
import ./xml_writing { Listing }

// `rejection` is why the new layout refuses the invoice as it was sent. `trouble` is why it can't
// be converted, if this change stops that too. `other_troubles` counts those of other changes.
// `settled` is the way in which it would break, were it not for the decisions, and `other_needs`
// counts the troubles that other changes would then have.
pub data Reasons {
  rejection: Problem,
  trouble: Trouble?,
  other_troubles: Int = 0,
  settled: Way = :as_sent,
  other_needs: Int = 0,
}

// The lowest is the best example. It keeps clear of other changes, and shows a decision at work.
pub fn Reasons.rank(self) -> (Int, Int, Int) { (@other_troubles, Int(@settled), @other_needs) }

// `decided` counts the values that each kind of decision has touched.
pub data Converted { listing: Listing, decided: List<(Fate, Int)> }

// `converted` is none if this change stops the invoice, or another does.
pub type Example {
  pub readonly listing: Listing,
  pub readonly reasons: Reasons,
  pub readonly converted: Converted?,
}

// The ways in which one change can break an invoice. The most telling come first.
pub table Way     | label: Str {
  merged_amount   | "Amounts merged"
  copied_amount   | "Amount copied"
  differing       | "Values differ"
  uneven          | "Some have none"
  no_place        | "No place for a value"
  bad_value       | "Value doesn't fit"
  too_many        | "Too many"
  several_options | "Several options"
  missing         | "Something missing"
  as_sent         | "Needs converting"
}

pub fn Way.of(trouble: read Trouble?) -> Way {
  match trouble else return :as_sent {
    :conflict(it) => if it.flag is not none or it.contributions.any(own => own.sent.is_empty()) {
      :uneven
    } else if it.are_alike() {
      :too_many
    } else {
      :differing
    }
    :merged_amount(_) => :merged_amount
    :copied_amount(_) => :copied_amount
    :oversized_sum(_, _, _) => :bad_value
    :no_place(_) => :no_place
    :unmet(problem, _, _) => match problem.fault {
      :bad_value(_) | :stray_text(_) | :unknown => :bad_value
      :too_many(_) => :too_many
      :several_options(_) => :several_options
      :missing | :no_option => :missing
    }
  }
}

pub fn Example.way(self) -> Way { Way.of(@reasons.trouble) }

// This is about the very text that's shown, and not about the invoice that it was written from.
pub spec fn breaks(old_layout: Layout, new_layout: Layout, xml: Str) -> Bool {
  try_read(xml) is some(document)
    and is_valid(old_layout, document)
    and not is_valid(new_layout, document)
}

// Returns none unless the invoice really breaks. `places` are the parts to draw attention to.
pub fn Example.of(
  old_layout: Layout,
  new_layout: Layout,
  plan: Plan,
  document: Element,
  reasons: Reasons,
  places: List<Place>,
) -> Example? {
  claim if result is some(example) { breaks(old_layout, new_layout, example.listing.text) }

  listing = xml_writing.write_around(document, places)
  shown = try try_read(listing.text)
  if not validation.problems(old_layout, shown).is_empty() { return none }
  if validation.problems(new_layout, shown).is_empty() { return none }
  converted =
    converted_form(conversion.convert(old_layout, new_layout, shown, plan).outcome, places)
  Example { listing, reasons, converted }
}

// Draws attention to what has become of those same places, and to what's filled in.
fn converted_form(outcome: Outcome, places: [Place]) -> Converted? {
  :converted(document, ledger) = outcome else return none
  var focus = List<Place>()
  for at, kept in ledger.kept {
    origins = ledger.origins[at]
    is_filled = kept.is_value() and origins.is_empty()
    if is_filled or origins.any(it => places.has(ledger.sent[it].place)) { focus.push(kept.place) }
  }

  Converted {
    listing: xml_writing.write_around(document, focus),
    decided: reports.decided_counts(ledger),
  }
}
