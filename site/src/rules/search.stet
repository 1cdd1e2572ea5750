// Looks for the invoices that each change breaks, by trying every probe, from the smallest up.
import ./hidden_breaks { HiddenBreaks }
import ./leads { Leads }
import ./probes
import ./trials { Bench }

pub data Results { leads: Leads, hidden: HiddenBreaks }

pub fn run(bench: Bench) -> Results {
  var found = Leads(), hidden = HiddenBreaks()
  all = probes.for_changes(bench.old_layout, bench.new_layout, bench.plan, bench.changes)
  for probe in take all.sorted_by(it => it.size()) {
    trial = bench.try_probe(probe)
    if trial.rejections.is_empty() {
      hidden.note(trial)
    } else {
      found.keep_best(trial, leads.charges(trial))
    }
  }

  hidden.expose(bench, edit found)
  Results { leads: found, hidden }
}
