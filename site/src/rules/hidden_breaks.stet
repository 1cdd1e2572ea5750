// A probe can pass the new layout by being misread, and still not convert. That's no breaking
// example, so what it shows is noted here. It becomes one if it can be got rejected too.
import ./documents { Element }
import ./examples { Way }
import ./grafts { Donor }
import ./layouts { Id }
import ./leads { Leads }
import ./trials { Bench, Trial }
import ./troubles { Trouble }

// `troubles` has one for each change that stops such a probe, and the changes in `needs` would stop
// one if it weren't for the decisions. `probes` has the first for each way that a change stops one.
pub type HiddenBreaks {
  pub readonly troubles: Map<Id, Trouble> = Map(),
  pub readonly needs: Set<Id> = Set(),
  probes: Map<(Id, Way), Element> = Map(),
}

pub fn HiddenBreaks.new() -> HiddenBreaks { HiddenBreaks {} }

// For a probe that the new layout doesn't reject.
pub fn HiddenBreaks.note(edit self, trial: Trial) {
  for sign in trial.stops() {
    trouble = sign.trouble() else panic("a stop has a trouble")
    for id in sign.culprits {
      _ = @troubles.get_or_insert(id, trouble)
      _ = @probes.get_or_insert((id, Way.of(trouble)), trial.document)
    }
  }

  for id in trial.needs().flat_map(it => it.culprits) { _ = @needs.add(id) }
}

// Looks for a lead for each change that, so far, only stops probes which pass.
pub fn HiddenBreaks.expose(edit self, bench: Bench, edit found: Leads) {
  if @probes.all((key, _) => found.has_stop(key.0)) { return }
  donors = grafts.donors(bench.old_layout, bench.new_layout)
  for (id, _), probe in copy @probes {
    for donor in nearest_first(bench, donors, id) {
      if found.has_stop(id) { break }
      trial = bench.try_probe(donor.graft(bench.old_layout, probe))
      if trial.rejections.is_empty() {
        @note(trial)
        continue
      }

      // It's built to show how this change stops it, and is no example of anything else.
      own = leads.charges(trial).filter(it => it.change == id and it.reasons.trouble is not none)
      found.keep_best(trial, own)
    }
  }
}

// The nearer a rejection is to the changed field, the clearer the example.
fn nearest_first(bench: Bench, donors: [Donor], id: Id) -> List<Donor> {
  layout = if bench.new_layout.has(id) { bench.new_layout } else { bench.old_layout }
  path = layout.lineage(id).reversed().map(field => field.name)
  donors.sorted_by(it => -it.names_shared_with(path))
}
