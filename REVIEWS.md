# Reviews

Bugs 1, 3, 4, 6 and 8 have been mended since, and so has the gap in which a draft was all "Breaks,
converts" and still stopped an invoice. Bugs 2, 5, 7, 9 and 10 are open. The owner has kept four gaps
as they are, and README.md gives them under Limits.

## 2027-01-09, of commit 7349dd1

Tried in Chromium, on the built page: choosing examples, decisions, publishing, Undo, Save and Open
(twice, and a file cut short), full storage, odd XML, a list of 10,500 codes, and printing a notice
with a chosen invoice of up to 990 items, which prints whole. Tests that weren't committed held
verdicts and chosen examples to random invoices, on 6,000 drafts of the sample and 160,000 generated
ones. Nothing panicked. Every bug below was then seen on the page. Two tabs at once weren't tried.

### Bugs, worst first

**1. Items that disagree about a flag are silently merged, if a field moves into that flag.**

- *Input.* Version 1 has an optional `message`, and a repeating `item` with a `product` and an
  optional group `gift` that has no fields. In the draft, move `gift` to `invoice`, and then move
  `message` into `gift`. Convert:

      <invoice><message>Oi</message>
        <item><product>A</product><gift/></item><item><product>B</product></item></invoice>

- *Right answer.* It stops, since only A is a gift. SPEC.md rules out choosing between conflicting
  values, and README.md says that a repeat "that has none counts as different". It does stop before
  `message` is moved, and the card for `gift` still shows such a stop afterward.
- *What it did.* "It fails as sent, but converts", and "Keeps every value: 3 sent, none lost". The
  whole invoice has one `<gift>`, and "Where each value went" says nothing of it. Publishing
  rewrites invoices in which A, B, both or neither is a gift to the very same text.

**2. A harmless move is called "Breaks, can't convert", for a stop that a removed option causes.**

- *Input.* Version 1 has a repeating either-or group `payment`, with the texts `pix`, `card` and
  `cheque`, in that order. In the draft, add a group `instant` to `payment`, move `pix` into it, and
  remove `cheque`. Then let go of `cheque`, and choose this as the example for both changes:

      <invoice><payment><cheque>850123</cheque></payment>
        <payment><pix>ana@example.com</pix></payment></invoice>

- *Right answer.* `pix` is "Breaks, converts" throughout, since every pix payment converts. It's the
  cheque that stops this invoice, and the ticket says to give the problem "that this change causes".
  The page gives just those answers if version 1 lists `cheque` first, though order doesn't matter.
- *What it did.* As soon as `cheque` is removed, `pix` becomes "Breaks, can't convert". With the
  invoice chosen, its card says "Stops. Once converted, `invoice/payment[1]` needs one of `card`,
  `instant`", which is the cheque. The card for `cheque` says "Works for this change, though another
  one stops this invoice."

**3. The notice says "Works for this change" of a chosen invoice that this change stops.**

- *Input.* In the sample, rename `street` to `logradouro`, set its most characters to 20, and choose
  "Two addresses" as its example.
- *Right answer.* Converting stops, since "Av. Sete de Setembro, 77" has 24 characters. The ticket
  says that the three lines tell of my invoice, and give the problem that this change causes. The
  page says so if the two streets trade places.
- *What it did.* The card and the Markdown tell customers "Converting: Works for this change, though
  another one stops this invoice." Without the rename, the invoice is marked "Not used", as README.md
  warns. It doesn't warn of a false line in the notice.

**4. A new required flag is made up for every invoice.**

- *Input.* In the sample, add a group `consent` with no fields, and tick Required. Open "Counter sale".
- *Right answer.* It stops. README.md says that a group with no fields is a flag, which "says
  something by being there", and is "made only if something moves into it". It does stop if
  `consent` is published as optional first, and made required in the next draft.
- *What it did.* The change is "Breaks, converts", and the converted invoice has `<consent/>`. That
  isn't listed under "Where each value went", and publishing writes it into the stored invoices.

**5. Values that differ by a doubled space are shown as the same.**

- *Input.* In the sample's "One address, twice", type two spaces before the first "Aurora".
- *Right answer.* It stops, with a reason in which the difference can be seen.
- *What it did.* The Invoices screen and the card both show "`item[1]` has “Rua da Aurora, 120”,
  “Recife”; `item[2]` has “Rua da Aurora, 120”, “Recife”."

### Known gaps that could hurt, for the owner to decide

- **An invoice with a slip in it is read by the new names after publishing.** Swap the names `net`
  and `gross`, and publish while an invoice has the date 2027-02-30. The dialog says "0 invoices will
  be left behind". Mend the date, and "It passes as it is", with its two amounts reversed. Should it
  be left at its version, or at least be counted in the dialog?
- **A draft can be all "Breaks, converts" and still stop an invoice.** Version 1 has a required
  `message`, and a repeating `item` with an optional repeating `lot`, which has an optional empty
  group `gift`. Move `gift` to `invoice`, and `message` into it. Both moves get that verdict, but an
  invoice stops if one item has two lots with `<gift/>` and another has no lots.
- **Two changes that only stop invoices together can get different verdicts.** In the sample, make
  `issuer` either-or, which is "Safe", and move `name` into it. No invoice converts now. The move is
  "Breaks, converts", and `issuer` gets the blame.
- **A large chosen invoice slows every later edit.** With 990 items of 21 values (375 KB) chosen for
  seven changes, an unrelated edit froze the page for 26 s, the notice took 39 s, and a reload 15 s.
  With no choices, the page loaded in under a second.
- **Publishing stores that invoice once for each change, for good.** The project above grew to 3.2
  million characters, and deleting the invoice doesn't remove the copies. When storage is full, the
  page does warn that it couldn't save, beside its message that the version was published.

## 2027-01-09, second review, of commit e0e5224

Looked where the first review didn't. Tried in Chromium, on the built page, with no bug found: two
tabs (editing, typing, and publishing under the other's open dialog), a tab that's frozen or gone
back to, dragging, moves by keyboard, refused edits, clicking away from half-typed text, Ctrl+Z in a
dialog, odd dates, a notice at a phone's width, and printing in dark mode and with long names.
Tests that weren't committed tried 85,000 generated drafts with wider groups than the project's own
tests make, most with every fill, sum and letting go that was offered. Nothing panicked, and the
notice had every decision. In 36 of the first 25,000, a verdict changed when the old layout's fields
were listed in reverse. Most of those that were read look like bug 2 above, so they aren't listed
again. Every bug below was seen on the page. No other browser was tried.

### Bugs, worst first

**6. A lifted group is called "Breaks, converts" though its items can differ, once three of its
fields have moved out.**

- *Input.* Version 1 has a repeating `item` with a `product` and a required group `details`. That
  has the optional texts `color`, `size`, `batch` and `order_ref`, in that order. In the draft, move
  `details` to `invoice`, and then move `color`, `size` and `batch` to `item`. Convert:

      <invoice>
        <item><product>A</product><details><order_ref>P1</order_ref></details></item>
        <item><product>B</product><details><order_ref>P2</order_ref></details></item></invoice>

- *Right answer.* `details` is "Breaks, can't convert", since P1 and P2 differ. It's the very trouble
  that SPEC.md says the page spots. The page says so until `batch` moves, and also afterward if
  version 1 lists `order_ref` before `batch`, though order doesn't matter.
- *What it did.* All four changes are "Breaks, converts", and the notice tells customers that their
  invoices "can be rewritten with no value lost". Yet the Invoices screen stops this one, and
  publishing leaves it behind. If it's chosen as the example, the card says "Stops" under "Breaks,
  converts". README.md admits to rare wrong verdicts, but this takes only four ordinary moves.

**7. A replaced project is lost for good, while the page promises that Undo brings it back.**

- *Input.* Edit the sample, and don't save it. Choose New, Empty layout, and Replace. Add 100 fields,
  and name each one. Then press Undo until it's disabled.
- *Right answer.* The earlier project comes back. The dialog says "Undo brings it back until you
  leave the page, or make an edit in another tab", and neither happened. If there's another limit,
  the dialog has to give it.
- *What it did.* Undo stops after 200 steps, at the empty "Untitled layout". Nothing warned that the
  earlier project was about to go, and README.md gives no such limit.

**8. When an either-or group becomes a plain one, the notice doesn't say which fields are now
required.**

- *Input.* In the sample, set the Kind of `payment` to Group, and download the notice. Then untick
  Required on `boleto_due`, and download it again.
- *Right answer.* The two differ. The first draft makes every customer send `boleto_due`, which was
  only an option, and the second doesn't. Any other field that becomes required, such as `ncm`, has
  a row that says "now required".
- *What it did.* The two files are identical, and neither has the word `boleto_due`. They say "Was
  an either-or group, and is now a group", and the one example lacks `card`. A customer who follows
  the first notice, and adds `card`, still fails.

**9. The notice gives customers a code that the layout rejects, if the code has a backtick.**

- *Input.* In the sample, make `city` a code from a list, with ``Santa Bárbara d`Oeste`` and `Recife`.
  Copy the first code from the notice into "One address, twice", in place of each Recife.
- *Right answer.* The notice has the code as it was typed, so the invoice converts.
- *What it did.* The notice, on the page and in Markdown, has the look-alike U+02CB in place of the
  backtick. The invoice stops, since its city "is “Santa Bárbara dˋOeste”, and has to be one of
  Recife, Santa Bárbara dˋOeste."

**10. A value with a line break is refused for a reason that isn't true of it.**

- *Input.* In the sample's "One address, twice", give `notes` two lines: "Frágil." and "Não empilhar."
- *Right answer.* It isn't valid, and the reason says that a value has to be one line.
- *What it did.* "`invoice/notes` is “Frágil. Não empilhar.”, and has to be text of up to 500
  characters." The break can't be seen, and the text has 21 characters. New, From an invoice refuses
  that invoice in the same words, with 5,000.

### Known gaps that could hurt, for the owner to decide

- **A flag stops being protected once it has an optional field.** Items may send `<gift/>`. Add an
  optional `message` to `gift`, which is "Safe", and publish. If the next draft makes `gift` required,
  that's "Breaks, converts", and every item becomes a gift. If it removes `gift`, a bare `<gift/>` is
  dropped. Both conversions say "Keeps every value". README.md calls such a group "no fact".
- **Money that's negative, or has a decimal comma, is merged.** Outline a layout from an invoice
  whose two items each have `<freight>5,00</freight>` and `<discount>-2.00</discount>`. No number can
  be written that way, so both become texts, which aren't amounts. Publish, and lift them: the invoice
  has one of each, and "Keeps every value". Only ticking **Is an amount** by hand would guard them.
- **Letting go of a group grows to cover a field that it had left out.** Move `email` out of
  `contact`, remove `contact`, and let go of it, "apart from `email`". Now remove `email` too. Its
  card disappears, those words go from the decision, and the draft is still "Breaks, converts".
  Nobody decided to let go of emails. Should it ask?
- **Many moves into one group slow every later edit.** With about 340 other fields, and 60, 100 or
  150 of an item's fields moved into one new group, an unrelated rename froze the page for 2.6, 8.6
  and 25 s. A reload took as long, and so did the last one's notice. Fields are moved one at a time,
  so the waits add up. README.md's "about a second" is for a few moves.
