# Pallet Storage Invoice

This page makes the monthly invoices of a warehouse in a Dubai free zone. The billing clerk enters
the goods that each trader brings in and takes out. The page works out which pallets were occupied on
each day, and charges for them, for handling and for services. It's written in Stet and has no server,
so the books stay in the browser.

    stet run --watch      # serves the page at http://127.0.0.1:8080
    stet test             # runs the tests, some of which need Chromium
    stet test --scripts   # also times the typing in large books, with Python and Chromium
    stet prove            # proves the claims
    stet release          # writes the site to site/dist

## Your first invoice
The page opens on a sample warehouse. These steps replace that, and work on any day from 31 December
2026 on.

1. Press **Start your own books**. Enter `Dock Nine` as your warehouse and `Muscat Marine` as your
   first trader, and press **Start**.
2. Press **Arrival**. Set the date to 1 December 2026, and enter `Tea` as the goods, `400` cartons,
   `40` on a full pallet, and `A` as the lot. Leave the 7 free days, and press **Save arrival**.
3. Press **Withdrawal**. Set the date to 20 December 2026, choose Tea, and enter `120` cartons. Leave
   **Oldest first**, and press **Save withdrawal**.
4. Press **Issue invoice**. That closes December, and gives you invoice 2026-12-001.

| Line | Working | AED |
|-|-|-:|
| Tea | 70 pallet-days free, 200 × 2.50, and 7 × 4.00 | 528.00 |
| Handling in | 10 pallets × 18.00 | 180.00 |
| Handling out | 120 cartons × 0.60 | 72.00 |
| Subtotal | | 780.00 |
| VAT at 5% | | 39.00 |
| **Total** | | **819.00** |

The ten pallets are free for 7 days. Three are emptied on the 20th, and the other seven cost more on
the 31st, which is their 31st day. The invoice's foot gives the terms:

> After its free days, a pallet costs AED 2.50 a day, then 4.00 from day 31, then 6.50 from day 61,
> unless its lot has its own rates. The day of arrival is day 1, and a pallet is charged through the
> day that its last carton leaves. The monthly minimum is AED 750.00.

If you now set the minimum to 0 under **Tariff**, January's foot loses that last sentence, and
December's keeps it.

## The rest of the page
- Any invoice line opens into a strip of days, and **The floor** draws the pallets on the day you pick.
- Before you save an entry, its form says which lots it draws on and what it does to the month's
  total, or why it's refused.
- **Movements** lists every entry, to edit or remove. **Rename goods** there mends a name in them all.
- **Another month** prices leaving the month-end stock for up to six more, and says when each lot's
  rate next rises. It can be printed with both parties' names, but it bills nobody.
- A change to a closed month is a *correction*. A credit or debit note for the difference then waits
  under **Notes**. Invoices and notes can be printed, or downloaded day by day as CSV.
- The button beside the trader's name switches traders, and `?` lists the keys.
- **Books** downloads and restores backups. Take one now and then, since nothing else keeps your books.

## The rules that must always hold
1. A withdrawal comes from the oldest matching stock unless a lot is named, and can never exceed what
   is there.
2. A pallet is charged until its last carton leaves.
3. Free days never restart with a new month.
4. No pallet-day is billed twice, so a reopened invoice is replaced before any later month is issued.
5. When no note waits, a closed month's invoice and notes add up to exactly what its corrected entries
   cost by its tariff.
6. An issued invoice or note reprints the same, whatever is corrected or renamed later.
7. A renaming reaches all of that trader's lots and withdrawals of those goods, or changes nothing. It
   never gains or loses a carton.
8. A stray space or direction mark in a typed name never starts new goods.
9. Undo and Redo never take back what another tab has saved.

## The finer rules
### Stock and prices
- The day of arrival is day 1, and the day that a pallet is emptied is charged. Free days count toward
  a lot's age. A line shows them apart from its charged days, even those charged at 0.00.
- A pallet holds one lot, and an opened pallet is finished before another is opened.
- On one day, arrivals come first, and otherwise entries keep the order in which they were made.
- A new, changed or removed entry is refused if it leaves any withdrawal short, even a later one.
- Each arrival keeps its own free days. It follows the trader's rates unless it's given its own.
- Handling is per pallet in and per carton out. The minimum is a floor under storage, handling and
  services together. It isn't prorated, and doesn't apply to a month with no stock and no work.
- VAT, which may be 0, is added last and rounded half up. Nothing else is rounded.
- A new tariff reprices every open month. Its form gives both totals for each one that would change,
  up to today's, and says what happens to the month that's showing.
- A new entry is dated today, unless the clerk has picked a day or saved an entry today in the open
  month that's showing. It then starts from that date.
- Dates run from 2000 to 2099, counts to 100,000, and prices to AED 100,000.

### Names
- Goods match by name, ignoring case. Two names *look alike* if they also match with each run of
  spaces of any kind as one, even a zero-width one, and without the direction marks U+061C, U+200E,
  U+200F, U+202A to U+202E, and U+2066 to U+2069.
- A name that's typed for an arrival or a renaming, and that matches none of the trader's other lots
  but looks like some, is saved as the oldest such lot's. Saved entries keep their goods and draws when
  another field is edited, and a change of capitals alone never joins other goods.
- Every form refuses as blank a name, code or reason that has only spaces and those marks.
- A renaming trims the new name and changes nothing else. It's one step to undo, or none if the goods
  have that name already. In a closed month it's a correction that calls for no note, so Movements
  marks those entries "Corrected".
- Goods that are given the name of other goods join them, and the form says so. That's refused if a
  withdrawal would then come from other lots, or be left short.
- In a CSV, a name or code that a spreadsheet would take for a number, such as 00123, has a ' before it.

### Issuing and reopening
- Months are issued in order, from their last day on, and after any notes that wait. If one is issued
  on its last day, cartons that leave later that day are a correction.
- An issued invoice keeps its tariff, its entries, and both parties' names, addresses and tax numbers.
  A draft has today's.
- Only the latest invoice can be reopened, and it's then a draft again. If that changes its total, the
  question gives both. It's refused if it would open any month that has an issued note.
- Each reopening gives the month its next revision, such as 2027-01-001-R1. The invoice and its CSV's
  name carry that, and the invoice says which number it replaces.
- A reopened month with nothing to bill is issued for 0.00, and is then an invoice like any other.

### Corrections and notes
- Adding, editing or removing an entry in a closed month is a correction, and so is moving one into
  or out of it. Saving an entry as it was isn't one. A correction is refused only if the same change
  would be in an open month.
- Movements, the floor, drafts and Another month follow the corrected entries, and oldest-first
  withdrawals are drawn afresh.
- A closed month is always priced by the tariff that it was issued with. If it had no invoice, it takes
  the tariff of the next month that did, and is billed by notes.
- A draft note waits for each closed month whose total differs from its *net total*, which is its
  invoice plus its issued notes. The drafts are issued together, with a reason and today's date and
  names. They're numbered like 2027-01-001-N1, whatever the month's revision.
- A note compares the month with its last invoice or note. It has a row for each line whose amount
  differs, and its VAT is the difference between the two. A renamed lot keeps its row, under its new
  name if the month still has it. One that's removed and entered again has two rows.
- A note's CSV has each day whose quantity or amount differs, even if it's free or the changes cancel
  out. So a month's CSVs add up day by day.

### Undo, backups and other tabs
- Changes can be undone until the page is reloaded or another tab saves. If this tab's own save had
  failed, Undo and Redo stay on offer after that, but do nothing and say why.
- Undo, Redo, a restore and starting afresh replace the whole books, numbers included, and make no
  revision. They ask first if that would take back or change an issued invoice or note, unless the
  books are the untouched sample. They don't ask about a reopened month that's still a draft.
- A form is refused if another tab or an Undo has changed what it would write over since it was opened,
  or has renamed or removed its trader. For a renaming, that's any lot or withdrawal of the chosen
  goods. A question's yes lapses if the books change first.
- A backup is refused if it has a blank name or reason, two lots of one trader with the same code, an
  invoice that couldn't have been issued, or a note or saved total that doesn't match its entries.
- If the saved books can't be read, the sample is shown, and until the next change a backup has the
  unread text. For as long as the browser keeps such text, **Books** offers "Download the unreadable
  books", which gives it unchanged.

### Books from earlier versions
They open with their entries, draws and papers as they were. Invoices that were saved without names
take those that the books hold, and have no revision. A few things in them may need mending.
- A name that can't be seen still opens and restores, but has to be mended before its form can be saved.
- A reopened month may have closed without a new invoice, so a note can bill its days a second time.
  Reopen the months after it, unless an issued note prevents that, and issue it in its turn.
- Books with a repeated lot code, a skipped month or a blank name on an invoice open, but their backup
  comes with a warning and can't be restored. Change the code, or reopen the months and issue them in
  turn. Don't issue the debit note that waits for a skipped month, since that doesn't mend the backup.

## Known limits
**Numbers and tabs**
- A tab that can't save says so, but still issues invoices, so a number can go out twice.
- A number that Undo, Redo, a restore or starting afresh took back can go out again too, and they can't
  ask about an invoice that this tab never held. To put right what's been sent, correct or reopen it.
- Of two tabs' saves within a few milliseconds, one may be lost. The forms for tariffs, traders and the
  warehouse can also write over a save that their tab missed, as when it was frozen.

**Billing**
- A wrong tariff can't be put right once its month has a note.
- Another month prices stock that has since left.
- "You can take only" ignores later withdrawals, so it may offer more than the form will accept.
- Saving an oldest-first withdrawal untouched can change its capitals, even as a correction.
- A trader can be entered twice, and can't be removed.

**Text**
- Arabic lot codes can scramble the figures beside them, though no amount changes.
- "İncir" and "incir" are different goods.
- A spreadsheet may show a code such as MAR12 as a date.

**Storage and size**
- There's room for about 5 MB, or some 35,000 entries. Each entry that's corrected or renamed in a
  closed month takes the room of one more.
- With over 500 entries, a form's figures follow the typing, by a couple of seconds in the largest
  books. Save doesn't wait for them, and always acts on what's in the fields.
- In the largest books, with a correction in every month, a backup takes most of a minute or more to
  download or restore.
- Large unreadable books can stop all saving, and can't be discarded.
- Older books that are too large to copy within the 5 MB can lose a save if the browser is killed.
- Nothing can tell that a backup was edited within the rules, and an older build may refuse today's
  books or backups.
- Stet's pages are experimental, and this one has been tried only in Chromium.

## What's proved
A proof holds for every input, short of a number that overflows or memory that runs out. An *account*
is one trader's entries, tariff, invoices and notes. The files are in site/src/rules.

| What's proved | Where |
|-|-|
| Each arrival becomes one lot on its own date, and entries take effect in the order given above. | journal.stet, holding.stet |
| A withdrawal leaves on its date, from the lot that it names or else the oldest of its goods. It's refused exactly when those hold too little. The stock is what came in, less what was withdrawn. | stock.stet, journal.stet, lot.stet |
| Each day, a lot has just enough pallets for the cartons that hadn't left before it. Its free days never come back, and any later day has the rate for its age, which never falls. | lot.stet, storage.stet, tariff.stet |
| An invoice counts the pallets that were occupied on each of its days. Different months never count the same day, and an account has at most one issued invoice for a month. | storage.stet, invoice.stet, account.stet |
| Each pallet in, carton out and service is charged once, on its own day and at the agreed price. | work.stet, invoice.stet |
| A line's parts add up to the line, and the lines to the subtotal. The minimum and VAT follow the rules above. | line.stet, invoice.stet |
| A new tariff's list has just the open months whose totals would change, up to a given month. Another month uses just the entries up to this month's end, and finds each lot's next rise. | repricing.stet, preview.stet |
| Adding, editing or removing an entry changes just that entry, or nothing. It's refused exactly when it takes another lot's code, leaves a withdrawal short, edits an entry that has gone, or would be numbered past a billion. | account/entering.stet |
| An entry is saved as it was entered, except that look-alike goods take the oldest such lot's name. A withdrawal's form names only a lot that it listed for the chosen goods. | spelling.stet, ../forms/withdrawal_form.stet |
| A renaming keeps rule 7, and changes only the name and no month's total. It's refused exactly when the name is blank or a withdrawal's lots would change. That last is checked on every call, and is proved not to happen with a name that no other goods have. | account/entering.stet, renaming.stet |
| A month has an invoice exactly when it was issued, or is open with something to bill or to replace. Only the earliest open one can be issued, and exactly when it has reached its last day, is no later than 2099, and no note waits. | account/issuing.stet |
| A month can be reopened exactly when it's the latest and no issued note's month would open. That raises its revision, which nothing lowers, and it can't close again without a new invoice. | account/issuing.stet, account.stet |
| Until it's reopened, an issued invoice keeps its revision, its parties, the names on its lines, and every day, rate and amount. | account/versions.stet, account.stet |
| A closed month's invoice, its issued notes and any draft note add up to what its entries now cost. It has at most one draft note, which is never for 0.00. | account/notes.stet |
| Notes are issued exactly when some wait and the reason isn't blank. Each then keeps its amount, reason, date, parties and place, and the tariff and entries behind it. | account/notes.stet, account.stet |
| Each row of a note compares two differing amounts for the same line, and the rows add up to the subtotal's difference. | comparison.stet |
| In a new or restored account, no two lots share a code, each invoice was issued in its turn, and each saved total is true. Every change keeps it so. | account/audit.stet, account.stet, books.stet |
| Older books keep their entries, tariffs and issued months, and so their amounts. | account/older.stet |
| The check before the whole books are replaced finds a loss exactly when one of this tab's invoices wouldn't stand as it is. | books.stet |
| Every change to the books is saved by one function. | ../app.stet |

The limits on dates, counts and prices, and that rates rise, are checked in the forms and whenever books
are read. A restore also checks for blank names, and works out each note's amount again.

## What's only tested
- **The page** shows the proved invoice. It's only tested that a form sends what was typed to the right
  trader, and that the screen and the CSVs have the right figures, names and numbers. That includes
  the floor, Movements, a renaming's counts and refusals, and the months that the tariff form lists.
- **Saving, Undo and two tabs** are only tested, including rule 9 and the refusal of an outdated form.
  So is asking before anything issued is taken back, and finding the notes that would be lost.
- **Names** are compared by code that's only tested. It decides which match, look alike, are blank or
  were changed, and so rule 8 rests on it. It's also only tested when a renaming takes a look-alike.
- **A note's sheet** is only tested to compare the right two versions of its month, to print its own
  amount as the difference, and to give no line two rows.
- **Backups** are only tested to read back the same, and to be accepted if they're good or older. So is
  the offer of unreadable books. That a save outlasts a killed browser was tried by hand.

In site/src, rules/model.tests draws random histories, and compares every day, total, note and refusal
with a slow warehouse that moves one carton at a time. words/statement.tests does that for the CSVs.
The page's tests compare the screen with figures worked by hand, and views/sheet.tests follows the
example above. test/typing.py, at the project's top, times the keys in every form with 33,420 entries.

## The code
Only entries, tariffs, names, issued months, reopenings, notes and corrections are saved, along with the
totals of invoices that a correction has followed. Every invoice and note is worked out again from
those, by taking back the corrections that came after it.

| In site/src | What it has |
|-|-|
| rules/ | The billing is here, with no vars or views. The parts of account.stet are in account/, and the lemmas are in proofs/. holding.stet and slow_warehouse.tests are plain versions that check the rest, so keep them apart from it. |
| words/ | These turn the rules' answers into sentences and CSV. |
| desk.stet, desk/ | desk.stet has the trader, month and day on show. desk/ has the clock, the browser's storage, changes and Undo, the questions, and the open form. |
| views/ | These draw the page. paper.stet has the parts that invoices, notes and previews share. |
| forms/ | These change the books. trial.stet tries a change before it's saved, in a worker if the books are large. |
| clerk.tests | The page's tests share these steps. |

To add a form, give it a case in desk/open_form.stet, and list its *premises* there. Those are the parts
of the books that it relies on (rules/premise.stet), and its frame refuses it once one has changed. Save
with `changes.try_change`, which tests any premises that you pass against the newest saved books.

The page uses Stet's look, data table, dialogs, menus, tabs, toasts, tooltips, combobox, shortcuts,
uploads, undo and icons. An invoice's lines and a note's rows aren't an extra/data_table, since they're
printed whole and in a fixed order. A withdrawal's goods and lot, and the goods to rename, are plain
selects and not comboboxes, since only what's listed can be chosen. The new name is a plain field,
since suggesting other goods would invite joining them.
