// Judges each change of a draft by what it would do to the invoices that customers already send.
import ./changes { Change }
import ./decisions { Decision, Pair, fits }
import ./examples { Example, breaks }
import ./exhibits { Exhibit }
import ./layouts { Id, Layout }
import ./leads { Lead }
import ./offers { Adviser, Offer }
import ./plans { Plan }
import ./projects { Revision }
import ./search
import ./trials { Bench }
import ./troubles { Trouble }
import ./xml_reading { try_read }

// The worst comes first.
pub table Verdict | label: Str {
  stuck           | "Breaks, can't convert"
  misread         | "Changes meaning"
  converts        | "Breaks, converts"
  safe            | "Safe"
}

// What's sent at `path` is now taken for another field. No check would notice.
pub data Misreading { path: Text, meant: Id, taken_for: Id }

// `hidden_trouble` is why the change stops an invoice that passes the new layout by being misread.
// It `has_hidden_need` if it would stop one but for the decisions. `shifts` are its translations of
// values that still fit, which would now be misread. `examples` are the page's own, which the
// verdict goes by, and `exhibit` is what came of an invoice that was chosen to take their place.
pub data Finding {
  change: Change,
  examples: List<Example>,
  misreadings: List<Misreading>,
  hidden_trouble: Trouble?,
  has_hidden_need: Bool,
  shifts: List<Pair>,
  offers: List<Offer>,
  exhibit: Exhibit? = none,
}

pub fn Finding.verdict(self) -> Verdict {
  if @examples.any(it => it.reasons.trouble is not none) { return :stuck }
  if not @misreadings.is_empty() or @hidden_trouble is not none { return :misread }
  if not @examples.is_empty() { return :converts }
  if @has_hidden_need or not @shifts.is_empty() { :misread } else { :safe }
}

// The decisions on the change's card, apart from those that are spoiled.
pub fn Finding.in_force(self) -> List<Decision> {
  @offers.filter(it => it.objection is none).filter_map(it => it.decision)
}

// `xml` is the invoice that's chosen for the change, if any is.
pub fn Finding.with_choice(self, revision: Revision, xml: Text?) -> Finding {
  claim identical(result, Finding { ..self, exhibit: result.exhibit })
  claim result.verdict() == @verdict()
  claim if xml is none or @examples.is_empty() { result.shown() == @examples }

  // No choice can leave a change with no example, or show an invoice that doesn't break.
  claim result.shown() == @examples
    or (result.shown().size == 1 and every example in result.shown() {
      breaks(revision.old_layout, revision.new_layout, example.listing.text)
        and xml is some(text)
        and try_read(example.listing.text) == try_read(text)
    })

  if xml is some(text) and not @examples.is_empty() {
    return Finding { ..self, exhibit: exhibits.of(revision, @change.id(), text) }
  }

  Finding { ..self, exhibit: none }
}

// The examples for the card and the notice.
pub fn Finding.shown(self) -> List<Example> {
  if @exhibit is some(:used(example)) { [example] } else { @examples }
}

pub fn findings(old_layout: Layout, new_layout: Layout, made: [Decision] = []) -> List<Finding> {
  claim every finding in result {
    every example in finding.examples { breaks(old_layout, new_layout, example.listing.text) }
  }

  claim every finding in result { finding.shown() == finding.examples }

  // No change goes unjudged.
  claim every change in changes.between(old_layout, new_layout) {
    any finding in result { finding.change == change }
  }

  all = changes.between(old_layout, new_layout)
  plan = Plan.of(old_layout, new_layout, made)
  results = search.run(Bench(old_layout, new_layout, plan, all))
  offered = Adviser(old_layout, new_layout).offers(made)
  misread = misreadings(old_layout, new_layout)

  var found = List<Finding>()
  for change in all {
    found.push(Finding {
      change,
      examples: confirm(old_layout, new_layout, plan, results.leads.to_show(change.id())),
      misreadings: misread.filter(it => is_behind(change, it, old_layout, new_layout)),
      hidden_trouble: results.hidden.troubles.get(change.id()),
      has_hidden_need: results.hidden.needs.has(change.id()),
      shifts: plan.table(change.id())
        .filter(it => it.from != it.to and fits(new_layout, change.id(), it.from)),
      offers: worth_showing(offered.get(change.id()) else [], plan),
    })
  }

  found.sorted_by(it => (Int(it.verdict()), Int(it.examples.first()?.way() else :as_sent)))
}

// A field that's let go with its group needs no decision of its own.
fn worth_showing(offered: [Offer], plan: Plan) -> List<Offer> {
  offered.filter(it => it.decision is not none or not plan.lets_go(it.topic.field))
}

// To pass over a lead that doesn't hold up could make a breaking change look safe.
fn confirm(old_layout: Layout, new_layout: Layout, plan: Plan, leads: [Lead]) -> List<Example> {
  claim every example in result { breaks(old_layout, new_layout, example.listing.text) }

  var confirmed = List<Example>()
  for lead in leads {
    example = Example.of(old_layout, new_layout, plan, lead.document, lead.reasons, lead.places)
    confirmed.push(example else panic("a lead passes the old layout and fails the new one"))
  }

  confirmed
}

pub fn misreadings(old_layout: Layout, new_layout: Layout) -> List<Misreading> {
  old_layout.fields.filter_map(field => {
    path = old_layout.path(field.id)
    other = try new_layout.at_path(path)
    if other.id == field.id or other.holds_fields() != field.holds_fields() { return none }
    Misreading { path, meant: field.id, taken_for: other.id }
  })
}

// Whether it's this change that took the field away from its path.
fn is_behind(
  change: Change,
  misreading: Misreading,
  old_layout: Layout,
  new_layout: Layout,
) -> Bool {
  displaced = old_layout.lineage(misreading.meant).first_where(was => {
    now = new_layout.get(was.id) else return true
    now.name != was.name or now.parent != was.parent
  }) else return false

  changes.told_under(old_layout, new_layout, displaced.id) == change.id()
}

pub data Tally { verdict: Verdict, count: Int }

// How many changes have each verdict, for those that any has.
pub fn tally(all: [Finding]) -> List<Tally> {
  Verdict.all
    .map(verdict => Tally { verdict, count: all.count(it => it.verdict() == verdict) })
    .filter(it => it.count > 0)
}
