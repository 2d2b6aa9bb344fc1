# Pallet Storage Invoice

A monthly storage invoice for a warehouse in a Dubai free zone, worked out from the goods that move
in and out. It's a web page with no server, written in Stet. Stet's pages are experimental, and this
one has been tried only in Chromium.

    stet run --watch      # serves it at http://127.0.0.1:8080
    stet test             # runs the tests, some of which need Chromium
    stet test --scripts   # also times the typing in large books, with Python and Chromium
    stet prove            # proves the claims
    stet release          # writes the site to site/dist

## Using it
It opens on a sample warehouse, with last month ready to issue. **Books** starts your own.

- Add an **arrival**, a **withdrawal** or a **service**. Before you save, the form says which lots
  it draws on and what it does to the month's total, or why it's refused.
- Open any invoice line for its **strip of days**, and pick a day for its working. **The floor**
  draws that day's pallets, and can play the month through.
- **Another month** prices leaving the month-end stock for up to six more, and says when each lot's
  rate next rises. It names the warehouse and the trader, so it can be printed, but it bills nobody.
- **Movements** lists every entry, to edit or remove, and **Rename goods** there mends a name in all
  of them at once. **Tariff** has a trader's rates, and the button beside their name switches
  traders. Changes can be undone until the page is reloaded, and `?` lists the keys.
- **Issue** an invoice to close its month. Print it, or download its days as CSV.
- A change to a closed month is saved **as a correction**. Its invoice stays as it was, and a credit or
  debit note for the difference waits under **Notes**, to issue, print or download as CSV.

The books are kept in this browser alone, so download a backup from **Books** now and then. There's
room for about 5 MB, or some 35,000 entries, and the page says so if it can't save. Correcting or
renaming an entry in a closed month takes the room of one more. For a trader with over 500 entries, a
form's figures follow the typing, by a couple of seconds in the largest books. Save doesn't wait for
them, and always acts on what's in the fields.

In the CSV, a name or code that a spreadsheet would take for a number, such as 00123, has a ' before
it. One such as MAR12 doesn't, and may be shown as a date.

## The rules
From the brief:
1. A withdrawal comes from the oldest matching stock unless a lot is named, and can never exceed
   what is there.
2. A pallet is charged until its last carton leaves.
3. Free days never restart with a new month.
4. No pallet-day is billed twice.

And once a month is closed:

5. When no note waits, its invoice and notes add up to exactly what its corrected entries cost by its
   tariff, so nothing is billed or credited twice.
6. An issued invoice or note reprints the same, whatever is corrected later.

And when goods are renamed:

7. A renaming reaches every one of that trader's lots and withdrawals of those goods, or changes
   nothing at all.
8. No carton is gained or lost by a renaming.

And at all times:

9. A reopened invoice is replaced before any later month is issued, so no day is billed twice.
10. Undo and Redo never take back what another tab has saved.
11. A stray space or direction mark in a typed name never starts new goods.

Where the brief is silent, the page decides as follows.
- The day of arrival is day 1, and the day that a pallet is emptied is charged. Free days count
  toward a lot's age, so "from day 31" means the same whatever the free period.
- A pallet holds one lot, and an opened pallet is finished before another is opened.
- Goods match by name, ignoring case. On one day, arrivals come first, and otherwise entries keep
  the order in which they were made.
- If goods that are typed or changed in an arrival match none of the trader's other lots, they're
  compared again with each run of spaces of any kind as one space, even a zero-width one, and without
  direction marks: U+061C, U+200E, U+200F, U+202A to U+202E, and U+2066 to U+2069. If they then match,
  they're saved as the oldest such lot's goods. Entries that are already saved or are restored keep
  their goods and their draws, even when another of their fields is edited.
- Every form refuses as blank a name, code or reason that has only spaces and those marks. One that an
  earlier version saved still opens and restores, but has to be mended before its form can be saved.
- A new, changed or removed entry is refused if it leaves any withdrawal short, even a later one.
- Each arrival keeps its own free days. It follows the trader's rates unless it's given its own.
- Handling is per pallet in and per carton out. The minimum is a floor under storage, handling and
  services together. It isn't prorated, and doesn't apply to a month with no stock and no work.
- A line shows its free days apart from its charged ones, even those charged at 0.00.
- VAT, which may be 0, is added last and rounded half up. Nothing else is rounded.
- A new tariff reprices every open month. Whichever month is showing, its form gives both totals for
  each open month, up to today's, whose total would change. It also says what happens to the one
  showing.
- Months are issued in order, from their last day on. If one is issued on that day, cartons that
  leave later the same day are a correction.
- Only the latest month can be reopened, and it then takes today's tariff and any corrections. If
  that changes its total, the question before reopening gives both totals. It's refused if it would
  open a month that has an issued note, even an earlier one that had no invoice.
- Each reopening gives that trader's month its next revision, 2027-01-001-R1 and then -R2, even if
  nothing else changes. The draft, the issued invoice and the CSV's file name carry it, and the
  invoice says which number it replaces. Older books have no revisions.
- A reopened month is issued again in its turn, before any later month, even with nothing to bill.
  It's then an invoice for 0.00, with no minimum, to print, reopen and correct like any other.
- An earlier version let such a month close without that invoice. Those books still open and restore,
  with their papers as they are, so nothing replaces the invoice that was sent. A note for that month
  says that it had no invoice, and can bill its days a second time. To mend that, reopen the months
  after it, unless an issued note prevents that, and it's then issued in its turn.
- An issued invoice keeps its tariff, its entries, and the names, addresses and tax numbers that both
  parties had at issue. A draft shows today's, so a slip is mended by reopening and issuing again.
  Invoices in older books and backups take the names that those books hold, and keep them.
- Undo, Redo, a restore and starting afresh ask first if they'd take back an issued invoice, or change
  its names or number, unless the books are the untouched sample. They do the same for an issued
  note. Undo of a reopening brings back the invoice as it was, with its number.
- Those four make no revision: the numbers go back with the books. So a number that one of them took
  back can be issued again, on a different invoice or note. They don't ask about a reopened month
  that's still a draft. To put right what has been sent, use a correction or Reopen.
- Another tab's save leaves this one nothing to undo or redo. If this tab's own save had failed, Undo
  and Redo stay on offer, but do nothing and say why.
- A backup is refused if it has a blank name, two lots of one trader with the same code, or an
  invoice that couldn't have been issued. So is one with a note that has no reason, or with a note
  or a saved total that doesn't match its entries.
- If the saved books can't be read, the sample is shown, and until the next change a backup has the
  unread text. For as long as the browser keeps such text, **Books** offers "Download the unreadable
  books", which gives it unchanged, in a file for each text.
- A form is refused if, since it was opened, another tab or an Undo has changed what it would write
  over, or has renamed or removed its trader. A question's yes lapses if the books change first.
- A new entry is dated today, unless the clerk has picked a day or saved an entry today in the open
  month that's showing. It then starts from that date.
- Dates run from 2000 to 2099, counts to 100,000, and prices to AED 100,000.

**Corrections and notes.**
- Adding, editing or removing an entry in a closed month, or moving one into or out of it, is a
  correction. It's refused only for what any change is. Saving an entry as it was isn't one.
- Movements, the floor, drafts and Another month follow the corrected entries, and oldest-first
  withdrawals are drawn afresh. An issued invoice stays as it was.
- A closed month is priced again by the tariff that it was issued with. If it had no invoice, it takes
  the tariff of the next month that did, on the floor and in Another month too.
- One draft note waits for each closed month whose total differs from its invoice plus its issued
  notes. The trader's next invoice waits for them. They're issued together, with a reason, today's
  date and today's names, as 2027-01-001-N1, -N2 and so on, whatever the month's revision.
- A month's net total is its invoice plus its issued notes, and leaves out a draft.
- A note compares the month with its last invoice or note. It has a row for each line whose amount
  differs, and its VAT is the difference between the two. A renamed lot keeps its row, and has its
  new name there and in the CSV if the month still has it. One that's removed and entered again has
  two rows.
- A note's CSV has each day of a line whose quantity or amount differs. That includes free days, and
  the days of a line whose changes cancel out, so that a month's CSVs add up day by day.

**Renaming goods.**
- The new name is trimmed, and mustn't be blank. Only the name changes, so withdrawals keep their
  lots and months keep their totals. It's one step to undo, or none if they all have that name already.
- Issued invoices and notes, and their CSVs, keep the old name, by rule 6. A closed month's entries
  take the new one as a correction that calls for no note, so Movements marks them "Corrected". Its
  invoice takes the new name if it's reopened.
- Goods that are given the name of the trader's other goods join them, and the form says so. That's
  refused if rule 1 would then take any withdrawal from other lots, or leave one short.
- As in an arrival, a new name that differs from other goods only in its spaces or direction marks is
  saved as theirs. A change of capitals alone never joins other goods.
- The form is refused if any lot or withdrawal of the chosen goods has been added, changed or removed
  since it was opened.

## What's proved, and what's only tested
These hold for every input, short of a number that overflows or memory that runs out. The files are
in site/src/rules/. An account is one trader's entries, tariff, invoices and notes.

| Proved of stock and prices | Where |
|-|-|
| Each arrival becomes a lot of its own on its own date, and there are no other lots. Entries take effect by date, with a day's arrivals first, and then in the order that they were made. | journal.stet, holding.stet |
| A withdrawal's cartons all leave on its date, from the lot that it names or else from the oldest lots of its goods. It's refused exactly when those lots hold too little. No carton leaves in any other way. | stock.stet, journal.stet |
| No lot gives more cartons than it came with, or gives any before it arrives. The cartons in stock are those that came in, less those withdrawn. | lot.stet, journal.stet |
| On each day from its arrival, a lot has just enough pallets for the cartons that hadn't left before that day. It costs nothing before it comes or after it's gone. | lot.stet, storage.stet |
| A lot's free days count from its arrival, and never come back. Any later day has the rate for the lot's age, from its own rates if it has them. Rates never fall with age. | storage.stet, tariff.stet |
| On each day of its month, an invoice counts as many pallets as were occupied. Invoices for different months never count the same day, and an account holds at most one issued invoice for a month. | storage.stet, invoice.stet, account.stet |
| Each pallet in, carton out and service is charged once, on its own day and at the agreed price. | work.stet, invoice.stet |
| A line's parts, such as "83 pallet-days × 4.00", count exactly the days at each rate, with free days apart. They add up to the line. | line.stet |
| The lines add up to the subtotal. That's the larger of the charges and the minimum, or 0 if nothing was kept or done. VAT is rounded to the nearest fils, with a half going up, and the total is the two together. | line.stet, invoice.stet |
| The list of months that a new tariff reprices has just the open ones whose totals would change, up to a given month, each with both totals. That the form asks up to today's, and shows them all, is only tested. | repricing.stet |
| Another month shows the next months' invoices, made from just the entries up to this month's end. A lot's next rise is the first day on which its rate changes. | preview.stet |

| Proved of entering and renaming | Where |
|-|-|
| Adding, editing or removing an entry changes just that entry, or nothing if it's refused. It's refused exactly when it takes another lot's code, leaves a withdrawal short, edits an entry that has gone, or would be numbered past a billion. | account.stet |
| An entry is saved as it was entered, with one exception. If an arrival's new or changed goods match no other lot but look like some, they're saved as the oldest such lot's goods. | spelling.stet, account.stet |
| A withdrawal's form names a lot only if it's among those listed for the chosen goods. | ../forms/withdrawal_form.stet |
| A renaming gives the new name to every lot and oldest-first withdrawal of those goods, and changes nothing else in any entry. If it's refused, nothing changes. The name is what was typed, trimmed, or else that of other goods that it looks like. | account.stet, renaming.stet, spelling.stet |
| A renaming gains or loses no carton, and changes no month's total. | account.stet, renaming.stet |
| A renaming is refused exactly when the name is blank, or a withdrawal wouldn't keep the same cartons from the same lots. That's checked on every call, and a name that no other goods have is proved to keep them. | account.stet, renaming.stet |

| Proved of invoices and notes | Where |
|-|-|
| A month can be issued exactly when it's the earliest open one that has anything to bill or was reopened, has reached its last day, is no later than 2099, and no note waits. | account.stet |
| A month can be reopened exactly when it's the latest one issued, and every month that has an issued note would stay closed. That raises its revision by one, and no other month's. Nothing lowers a revision, so none is issued twice. | account.stet |
| No change closes a reopened month without an invoice to replace the one that was taken back. | account.stet |
| Until it's reopened, an issued invoice keeps its revision, both parties' names and addresses, the names on its lines, and every day, rate and amount. No correction, renaming or new tariff changes them. A draft has today's names, entries and tariff. | account.stet, corrections.stet, invoice.stet |
| A closed month's invoice, its issued notes and any draft note add up to what its entries now cost. A month has at most one draft note, which is never for 0.00, and an open month has none. | notes.stet |
| Notes are issued exactly when some wait and the reason isn't blank. Each draft becomes one note, with its amount, the reason, and that day's date and names. | notes.stet |
| An issued note keeps its amount, reason, date, parties and place among the notes. The tariff and the entries that it was worked out from are kept too. That a reprint's rows come from those entries is only tested. | account.stet, notes.stet |
| Each of a note's rows compares two amounts that differ, for the same lot or charge, and the rows add up to the subtotal's difference. | comparison.stet |

| Proved of saved books | Where |
|-|-|
| In a new or restored account, no two lots share a code, no invoice is early, none is empty unless its month was reopened, no month was closed with something unbilled, and each saved total matches its invoice. Every change keeps it that way. | account.stet, books.stet |
| Books from an earlier version keep their entries, tariffs and issued months, and so their amounts. Their invoices take the names that those books hold, and have no revision. | account/older.stet |
| The check before Undo, Redo, a restore or a fresh start finds a loss exactly when an invoice that this tab holds wouldn't stay issued, with the same names, revision, tariff and entries. | books.stet |

**Where the proofs stop.**
- **Undo, Redo, a restore and starting afresh** replace the whole books. So they can take back an
  issued invoice or note, whose number can then go out again. That they ask first is only tested, and
  so is finding the notes that would be lost. They can't ask about an invoice that this tab never held.
- **Saving and two tabs** are only tested, apart from a claim in app.stet that every change to the
  books is saved by one function. undoing.tests draws changes, Undo and Redo in two tabs whose saves
  may fail. A browser has no lock on its storage, so of two saves within a few milliseconds, one may
  be lost.
- **The page.** The invoice that it shows is the proved one, from `Account.reckoning_as_issued`. It's only tested
  that a form sends what was typed to the right trader, and that the page and the CSVs show the right
  figures. That includes the floor's daily totals and the stock in Movements.
- **Names.** It's only tested that goods and lot codes match whatever their capitals, which names look
  alike apart from their spaces and direction marks, which are blank, and whether an edit changed a
  name.
- **Renaming.** The form's counts are only tested. So are which withdrawal a refusal names, when a
  look-alike name is replaced, and that saving the same name adds no step to undo.
- **A note's sheet.** It's only tested that it compares the right two versions of its month, that the
  difference it prints is its amount, and that no line has two rows.
- **Letterheads.** How an invoice's or a note's number is written is only tested. So is giving the
  right warehouse's name to an invoice, when it's issued or older books are opened.
- **Backups.** It's only tested that saved books read back the same, that older ones still open, that
  a good backup is accepted, and that unreadable books are offered. Nothing can tell that a backup's
  prices or entries were edited within the rules. A build from before corrections can't read today's
  books or backups, and one from before invoices for 0.00 can't restore a backup that has one.
- **Books that are already in the browser** aren't checked as a backup is, so that they still open if
  an earlier version restored a repeated lot code or a skipped month. Their backup then comes with a
  warning, and can't be restored. To mend them, give the lot another code, or reopen the months and
  issue them in turn. Don't issue the debit note that waits for a skipped month, since that doesn't
  mend the backup. Reopening also mends an invoice that took a blank name from such books.

**Checked as the page runs.** The limits on dates, counts and prices, and that a ladder rises, are
checked in the forms and whenever books are read. A restore also checks for blank names, and works
out each note's amount again.

**Only tested.** rules/model.tests draws tariffs, entries, amendments, corrections, renamings, issues,
notes, reopenings and reloads, and compares each day of each line, the totals, notes, names, revisions
and refusals with a slow warehouse that moves one carton at a time. words/statement.tests does that
for each cell of the CSV. The page tests compare the figures on screen with ones worked by hand, and
cover saving, undo and two tabs at once. views/issuing.tests reprints an invoice after each kind of
later change, and draws reissues to see that no number goes out twice. views/notes.tests has the
owner's eight cases for notes, views/replacing.tests their three for invoices of 0.00, and
forms/rename_form.tests their seven for renaming goods. That and desk.tests try the forms against
another tab's changes, and desk.tests each way to take back an invoice or a note. test/typing.py times
the keys in every form of the built page, with 33,420 entries, and forms/trial.tests saves ahead of
the figures. That a save outlasts a killed browser was tried by hand. Books from an earlier version
get that too, unless they're too large to copy within the 5 MB.

## The code
In site/src, rules/ has the billing, with no vars or views, and words/ turns it into sentences.
desk.stet has the state, views/ draws it, and forms/ changes it. In large books, forms/trial.stet
tries a form's change in a worker. Only entries, tariffs, names, issued months, reopenings, notes and
what each correction wrote over are saved. Every invoice's and note's lines are worked out again from
those, by taking back the corrections that came after it. A correction also saves the totals of the
invoices before it, so that finding what's owed stays quick.
rules/holding.stet is the plain version of the stock that the claims compare with, and rules/proofs/
has the lemmas.

The page uses Stet's look, data table, dialogs, menus, tabs, toasts, tooltips, combobox, shortcuts,
uploads, undo and icons. The invoice's lines aren't an extra/data_table, because each is a button
that opens a strip, in a fixed order on a printed document. Nor are a note's rows, which are a
plain table that's printed whole, with nothing to sort or filter. A withdrawal's goods and lot are plain
selects and not comboboxes, since they offer only what's in stock that day. The renaming form has a
plain select too, since only the trader's own goods can be chosen, and a plain field for the new name,
since suggesting the names of other goods would invite joining them.
