# Reviews

## 2027-01-09, of commit 7349dd1

Tried in Chromium, on the built page: choosing examples, decisions, publishing, Undo, Save and Open
(twice, and a file cut short), full storage, odd XML, a list of 10,500 codes, and printing a notice
with a chosen invoice of up to 990 items, which prints whole. Tests that weren't committed held
verdicts and chosen examples to random invoices, on 6,000 drafts of the sample and 160,000 generated
ones. Nothing panicked. Every bug below was then seen on the page. Two tabs at once weren't tried.

### Bugs, worst first

**1. Items that disagree about a flag are silently merged, if a field moves into that flag.**

- *Input.* Version 1 has an optional `message`, and a repeating `item` with a `product` and an
  optional group `gift` that has no fields. In the draft, move `gift` to `invoice`, and then move
  `message` into `gift`. Convert:

      <invoice><message>Oi</message>
        <item><product>A</product><gift/></item><item><product>B</product></item></invoice>

- *Right answer.* It stops, since only A is a gift. SPEC.md rules out choosing between conflicting
  values, and README.md says that a repeat "that has none counts as different". It does stop before
  `message` is moved, and the card for `gift` still shows such a stop afterward.
- *What it did.* "It fails as sent, but converts", and "Keeps every value: 3 sent, none lost". The
  whole invoice has one `<gift>`, and "Where each value went" says nothing of it. Publishing
  rewrites invoices in which A, B, both or neither is a gift to the very same text.

**2. A harmless move is called "Breaks, can't convert", for a stop that a removed option causes.**

- *Input.* Version 1 has a repeating either-or group `payment`, with the texts `pix`, `card` and
  `cheque`, in that order. In the draft, add a group `instant` to `payment`, move `pix` into it, and
  remove `cheque`. Then let go of `cheque`, and choose this as the example for both changes:

      <invoice><payment><cheque>850123</cheque></payment>
        <payment><pix>ana@example.com</pix></payment></invoice>

- *Right answer.* `pix` is "Breaks, converts" throughout, since every pix payment converts. It's the
  cheque that stops this invoice, and the ticket says to give the problem "that this change causes".
  The page gives just those answers if version 1 lists `cheque` first, though order doesn't matter.
- *What it did.* As soon as `cheque` is removed, `pix` becomes "Breaks, can't convert". With the
  invoice chosen, its card says "Stops. Once converted, `invoice/payment[1]` needs one of `card`,
  `instant`", which is the cheque. The card for `cheque` says "Works for this change, though another
  one stops this invoice."

**3. The notice says "Works for this change" of a chosen invoice that this change stops.**

- *Input.* In the sample, rename `street` to `logradouro`, set its most characters to 20, and choose
  "Two addresses" as its example.
- *Right answer.* Converting stops, since "Av. Sete de Setembro, 77" has 24 characters. The ticket
  says that the three lines tell of my invoice, and give the problem that this change causes. The
  page says so if the two streets trade places.
- *What it did.* The card and the Markdown tell customers "Converting: Works for this change, though
  another one stops this invoice." Without the rename, the invoice is marked "Not used", as README.md
  warns. It doesn't warn of a false line in the notice.

**4. A new required flag is made up for every invoice.**

- *Input.* In the sample, add a group `consent` with no fields, and tick Required. Open "Counter sale".
- *Right answer.* It stops. README.md says that a group with no fields is a flag, which "says
  something by being there", and is "made only if something moves into it". It does stop if
  `consent` is published as optional first, and made required in the next draft.
- *What it did.* The change is "Breaks, converts", and the converted invoice has `<consent/>`. That
  isn't listed under "Where each value went", and publishing writes it into the stored invoices.

**5. Values that differ by a doubled space are shown as the same.**

- *Input.* In the sample's "One address, twice", type two spaces before the first "Aurora".
- *Right answer.* It stops, with a reason in which the difference can be seen.
- *What it did.* The Invoices screen and the card both show "`item[1]` has “Rua da Aurora, 120”,
  “Recife”; `item[2]` has “Rua da Aurora, 120”, “Recife”."

### Known gaps that could hurt, for the owner to decide

- **An invoice with a slip in it is read by the new names after publishing.** Swap the names `net`
  and `gross`, and publish while an invoice has the date 2027-02-30. The dialog says "0 invoices will
  be left behind". Mend the date, and "It passes as it is", with its two amounts reversed. Should it
  be left at its version, or at least be counted in the dialog?
- **A draft can be all "Breaks, converts" and still stop an invoice.** Version 1 has a required
  `message`, and a repeating `item` with an optional repeating `lot`, which has an optional empty
  group `gift`. Move `gift` to `invoice`, and `message` into it. Both moves get that verdict, but an
  invoice stops if one item has two lots with `<gift/>` and another has no lots.
- **Two changes that only stop invoices together can get different verdicts.** In the sample, make
  `issuer` either-or, which is "Safe", and move `name` into it. No invoice converts now. The move is
  "Breaks, converts", and `issuer` gets the blame.
- **A large chosen invoice slows every later edit.** With 990 items of 21 values (375 KB) chosen for
  seven changes, an unrelated edit froze the page for 26 s, the notice took 39 s, and a reload 15 s.
  With no choices, the page loaded in under a second.
- **Publishing stores that invoice once for each change, for good.** The project above grew to 3.2
  million characters, and deleting the invoice doesn't remove the copies. When storage is full, the
  page does warn that it couldn't save, beside its message that the version was published.
