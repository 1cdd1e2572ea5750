// Keeps the best probe for each way that a change breaks: the one with the fewest troubles from
// other changes, and of those the first that's tried.
import ./documents { Element, Place }
import ./examples { Reasons, Way }
import ./layouts { Id }
import ./trials { Sign, Trial }

// An invoice that a change seems to break. `places` are the parts of it that matter.
pub data Lead { change: Id, document: Element, reasons: Reasons, places: List<Place> }

// What a rejected probe says against one change.
pub data Charge { change: Id, reasons: Reasons }

pub fn charges(trial: Trial) -> List<Charge> {
  (needs, stops) = (with_culprits(trial, trial.needs()), with_culprits(trial, trial.stops()))
  var all = List<Charge>()
  for sign in trial.signs_as_sent() + needs + stops {
    for id in sign.culprits {
      var reasons = trial.reasons(sign, id)
      reasons.other_troubles = stops.count(it => not it.culprits.has(id))
      reasons.other_needs = needs.count(it => not it.culprits.has(id))
      all.push(Charge { change: id, reasons })
    }
  }

  all
}

// A trouble that can't be traced still has to be shown, so it's put down to the first change.
fn with_culprits(trial: Trial, take signs: List<Sign>) -> List<Sign> {
  for edit sign in signs {
    if sign.culprits.is_empty() { sign.culprits.push(trial.bench.changes[0].id()) }
  }

  signs
}

pub type Leads { best: Map<(Id, Way), Lead> = Map() }

pub fn Leads.new() -> Leads { Leads {} }

pub fn Leads.keep_best(edit self, trial: Trial, found: [Charge]) {
  for Charge { change, reasons } in found {
    key = (change, Way.of(reasons.trouble))
    if @best.get(key) is some(best) and best.reasons.rank() <= reasons.rank() { continue }
    places = trial.places(change, reasons)
    @best[key] = Lead { change, document: trial.document, reasons, places }
  }
}

// Whether the change has a lead that it stops from converting.
pub fn Leads.has_stop(self, id: Id) -> Bool {
  Way.all.any(way => way is not :as_sent and @best.has((id, way)))
}

// A change's leads, with the most telling first. Each invoice is shown once, and one that converts
// is left out if there's one that doesn't.
pub fn Leads.to_show(self, id: Id) -> List<Lead> {
  var shown = List<Lead>()
  for way in Way.all {
    lead = @best.get((id, way)) else continue
    if shown.any(it => it.document == lead.document) { continue }
    if shown.is_empty() or lead.reasons.trouble is not none { shown.push(lead) }
  }

  shown
}
