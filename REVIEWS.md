# Reviews

## 9 January 2027, of 1ff4f56
I read the rules, forms and views, and drove the built page in Chromium. I tried renamings with Undo,
Redo, a reload, a backup and issued papers; corrections, notes and reopenings; double clicks; odd
numbers and names; a 360-pixel screen; full storage with two tabs; and books of up to 33,390 entries.
On two such books, all 60 months' totals agreed with a model of my own. I found no wrong sum.

Below, today is 9 January 2027. Except where a backup is restored, the books are fresh, on the
standard tariff, and a lot has 400 cartons, 40 to a pallet, and 7 free days.

### Bugs, worst first
**1. After a save has failed, Undo erases what another tab has saved, even an issued invoice.**
- Input: restore a 2.8 MB backup with 22,925 entries, all of "Ceylon tae", from January 2022 to
  December 2026, with every month but December issued. Rename the goods to "Ceylon tea". That goes
  past the 5 MB, and the page says that it couldn't save. Open a second tab, which has the saved books.
  There, add a service of 100 × 1.25 on 20 December, and issue December as 2026-12-001, for
  AED 12,056.63. Go back to the first tab, and press Undo.
- Right answer: the service and the invoice stay. At the least the page asks, since README.md says
  that Undo asks before it takes back an issued invoice.
- What it did: it asked nothing, and the warning went away. In both tabs, and after a reload, December
  is a draft for AED 11,925.38 and the service is gone. The second tab has nothing to undo. December
  can be issued again under the same number, so its pallet-days are billed twice.
- With small books: enter lot A on 1 December, fill the browser's storage, and enter lot B, which
  isn't saved. Make room again. In a second tab, enter lot C on 3 December and issue December, for
  AED 1,601.25. Undo in the first tab leaves only lot A, and a draft for AED 834.75.

**2. With large books and a correction a month, a backup takes two minutes to download or restore.**
- Input: one trader with 33,390 entries over 60 months (4.1 MB), which README.md says there's room
  for. Each month has 140 lots of 60 cartons, among 20 goods, and they leave oldest first, 20 cartons
  at a time. After each of the 59 invoices, one withdrawal's reference was corrected. Restore that
  backup, and then choose **Download a backup**.
- Right answer: seconds. The same books without those 59 corrections take 8 s to restore and 9 s to
  download, and either set of books opens in 7 s.
- What it did: the page froze for 118 s on the restore and 114 s on the download, with no word of
  why. With 50 lots a month and 32,750 entries, each took about 35 s.

**3. Saving a withdrawal untouched can change it, as a correction.** No amount changes.
- Input: enter lot B of "Tea" on 10 December, and withdraw 40, oldest first, on 20 December. Then
  enter lot A of "TEA" on 1 December, and issue December. Edit the withdrawal, touch nothing, and save.
- Right answer: nothing changes. README.md says that saving an entry as it was isn't a correction.
- What it did: the row went from "Tea", "Invoiced" to "TEA", "Corrected", and the backup has a
  correction for it.

### For the owner to decide
I saw each of these. They look deliberate, or README.md names the gap, but each could hurt.
1. **A reopened month that ends up empty leaves its old invoice standing.** Issue December with one
   lot, for AED 834.75, reopen it, and move the lot to 1 January. December says "Replaces
   No. 2026-12-001" and "Nothing to bill". It can't be issued and no credit note waits, so the trader
   is sent nothing that cancels the 834.75.
2. **Two different invoices can bear one number, with no question asked.** Take a backup, issue
   December, reopen it, and restore the backup. Add a service and issue again: 2026-12-001 has now
   gone out for both AED 834.75 and AED 939.75. Restoring an older backup in another browser does the
   same.
3. **An invisible mark makes other goods.** Pasted Arabic can carry a right-to-left mark, U+200F. Enter
   lot A of "تمر مجهول" on 1 December, and lot B on 10 December with that mark before the name. The
   withdrawal form lists two goods that look the same, and oldest first on the second takes B and
   leaves A. Renaming then refuses to join them. A name of just a zero-width space is accepted too,
   and gives an invoice line with no name to be seen.
4. **A new tariff reprices an earlier open month without saying so.** With one lot from 1 December
   and December not yet issued, turn to January and raise the first rate to 3.50. The form says that
   January's total stays as it is. December goes from AED 834.75 to AED 1,076.25.
5. **Renaming departs from its ticket in two ways.** Issued invoices and their CSVs keep the old name.
   And the name of other goods is refused if joining them would change a withdrawal's lots, where the
   ticket says that any name will do. The form explains both.
6. **Large unreadable books stop all saving.** With 3 MB of unreadable text in the browser, even empty
   new books can't be saved. The page says so and keeps the text, but has no way to discard it.
7. **A backup that was edited by hand can change an issued invoice.** With its first rate changed from
   2.50 to 3.50, it restored in a new browser, and 2026-12-001 read AED 1,381.80 and not 1,184.40.
8. **A lot called MAR12 is unmarked in the CSV,** so a spreadsheet may show it as a date.

## 9 January 2027, a second look, of fea4b43
The code is the same as above, and I didn't try those findings again. I drove the released page in
Chromium, where the first review hadn't: printing (in dark mode, and over four pages), shortcuts, the
search in Movements, numbers typed in seven locales, Arabic on screen, midnight in Dubai, a tab that
was frozen or came back by Back, a killed browser, 36 traders, and typing into large books.

I also took about 2,600 random steps in two tabs, among them corrections, renamings, tariffs, issues,
notes, reopenings and Undo. In 511 checks, a month's invoice and notes, and the sum of their CSVs,
agreed with a model of my own. All 280 issued papers reprinted the same, and nothing panicked.

Below, the date, the books and the lots are as in the first review.

### Bugs, worst first
**1. A debit note can bill a month again, and say that the month had no invoice.** This is where the
first review's question 1 leads.
- Input: enter lot A on 1 November, and issue November as 2026-11-001, for AED 792.75. Reopen it, move
  the lot to 1 December, and issue December. The first date then proves right, so move the lot back to
  1 November as a correction, and issue the notes.
- Right answer: November's days are billed once, by rule 4. No paper ever replaced or cancelled
  2026-11-001, so either November needs no note, or its note has to cancel that invoice.
- What it did: it issued debit note 2026-11-001-N1 for the whole AED 792.75, headed "November 2026 had
  no invoice". The trader now holds AED 1,585.50 of bills for November, whose net total reads 792.75.
  November's own sheet says both "Replaces No. 2026-11-001" and that it had no invoice.

**2. In large books, each key typed into a form freezes the page for one to three seconds.**
- Input: restore one trader with 33,460 entries (4.1 MB), which README.md says there's room for. They
  cover 60 months, all but December issued, and each has 140 lots of 60 cartons, among 20 goods, that
  leave oldest first, 20 at a time. Add a service of 1 × 100.00 on 20 November, and type its name last,
  "Relabeling in Arabic". Or add a withdrawal on 5 January, with the reference "Container to Dar es
  Salaam".
- Right answer: the letters appear as they're typed. Neither text changes a lot or an amount, and the
  whole books open in 3 s.
- What it did: the service's name took 42 s a key at a time, and 30 s when typed without waiting. The
  reference took 26 to 30 s, and "Ceylon tea" in Rename goods took 12 s. With 270 lots a month that
  each leave whole (32,130 entries), the service's name took 61 s. With 9,500 entries the reference
  took 3 s.

**3. Arabic lot codes scramble the figures beside them.** No amount changes.
- Input: enter lot "أ-1" on 1 December and lot "ب-2" on 3 December, both of Tea. Withdraw 450, oldest
  first, on 20 December. Look at Movements, and at that day of the invoice's Handling out.
- Right answer: each count stays beside its own lot, 400 from the first and 50 from the second.
- What it did: from left to right, both places read "400 from 50", a comma, the first code, "from" and
  the second code. An arrival's row reads "10", the code, and then "pallets", so the second lot's
  seems to say "2-ب pallets". The text is right when it's copied, so this shows only in a picture.

**4. A refusal says that more cartons can be taken than can.** Nothing is overdrawn.
- Input: enter lot A on 1 December. Withdraw 200 on 20 December and 150 on 25 December. Then try to
  withdraw 500 on 10 December.
- Right answer: 50 can be taken, which is the most that the form accepts.
- What it did: it said "On 10 Dec 2026 you can take only 400 cartons from Tea". It then refused 400 as
  leaving a withdrawal short by 200, and refused 200 as leaving another short by 150.

### For the owner to decide
I saw each of these too.
1. **A tab that can't save still issues invoices.** With the storage full, Issue says "Issued the
   invoice", under the warning that it couldn't save. Nothing asks before a reload, after which the
   month is a draft again. If another tab saves meanwhile, the first neither hears of it nor saves a
   new entry, even once there's room. So the two tabs issued 2026-12-001 for both AED 1,601.25 and
   1,627.50, and neither used Undo or a restore.
2. **A wrong tariff can't be put right once its month has a note.** Reopen is refused, a correction
   keeps the issued tariff, and a service can't have a negative price. So there's no plain way to
   credit a mistyped handling charge, minimum or VAT rate.
3. **Another month prices goods that have already left.** Enter lot A on 1 December, and withdraw all
   of it on 2 January. The page opens on December, quotes AED 1,354.50 for January, and says to ship
   those 400 cartons before 30 January. It states its premise, but not that they've gone.
4. **A Turkish capital İ makes other goods.** "İncir" and "incir" are listed apart, though goods are
   said to match ignoring case. Oldest first on the second passes over the older lot, and renaming then
   refuses to join them.
5. **A trader can be entered twice, and can't be removed.** A second "Al Noor General Trading" is
   accepted without a word, and the menu shows the two alike. Each has its own minimum.
