# Pallet Storage Invoice

A monthly storage invoice for a warehouse in a Dubai free zone, worked out from the goods that move
in and out. It's a web page with no server, written in Stet. Stet's pages are experimental, and this
one has been tried only in Chromium.

    stet run --watch    # serves it at http://127.0.0.1:8080
    stet test           # runs the tests, some of which need Chromium
    stet prove          # proves the claims
    stet release        # writes the site to site/dist

## Using it
It opens on a sample warehouse, with last month ready to issue. **Books** starts your own.

- Add an **arrival**, a **withdrawal** or a **service**. Before you save, the form says which lots
  it draws on and what it does to the month's total, or why it's refused.
- Open any invoice line for its **strip of days**, and pick a day for its working. **The floor**
  draws that day's pallets, and can play the month through.
- **Another month** prices leaving the month-end stock for up to six more, and says when each lot's
  rate next rises.
- **Movements** lists every entry, to edit or remove. **Tariff** has a trader's rates, and the
  button beside their name switches traders. Changes can be undone until the page is reloaded, and
  `?` lists the keys.
- **Issue** an invoice to close its month. Print it, or download its days as CSV.

The books are kept in this browser alone, so download a backup from **Books** now and then.

## The rules
From the brief:
1. A withdrawal comes from the oldest matching stock unless a lot is named, and can never exceed
   what is there.
2. A pallet is charged until its last carton leaves.
3. Free days never restart with a new month.
4. No pallet-day is billed twice.

Where the brief is silent, the page decides as follows.
- The day of arrival is day 1, and the day that a pallet is emptied is charged. Free days count
  toward a lot's age, so "from day 31" means the same whatever the free period.
- A pallet holds one lot, and an opened pallet is finished before another is opened.
- Goods match by name, ignoring case. On one day, arrivals come first, and otherwise entries keep
  the order in which they were made.
- A new, changed or removed entry is refused if it leaves any withdrawal short, even a later one.
- Each arrival keeps its own free days. It follows the trader's rates unless it's given its own.
- Handling is per pallet in and per carton out. The minimum is a floor under storage, handling and
  services together. It isn't prorated, and doesn't apply to a month with no stock and no work.
- VAT, which may be 0, is added last and rounded half up. Nothing else is rounded.
- Months are issued in order, from their last day on. An issued month keeps its tariff and its
  entries, but prints today's names and addresses. Only the latest can be reopened, and it then
  takes today's tariff.
- Dates run from 2000 to 2099, counts to 100,000, and prices to AED 100,000.

## What's proved, and what's only tested
The claims are in site/src/rules/. They hold for every input, short of a number that overflows.

| Proved | Where |
|-|-|
| A withdrawal is refused exactly when the matching lots hold too little, and then takes nothing. Otherwise it takes just what was asked, only from matching lots, and none from a lot while an older match has a carton left. Which lots match is only tested. | stock.stet |
| No lot gives more cartons than it came with, or gives any before it arrives. The cartons in stock are those that came in, less those withdrawn. | lot.stet, journal.stet |
| On each day from its arrival, a lot has just enough pallets for the cartons that hadn't left before that day. It costs nothing before it comes or after it's gone. | lot.stet, storage.stet |
| A day is free exactly when it's within the lot's free days, counted from its arrival, and they never come back. Any other day has the rate of the last step that the lot's age has reached, and a ladder's rates never fall with age. | storage.stet, tariff.stet |
| On each day of its month, an invoice counts as many pallets as were occupied. Invoices for two different months never count pallets on the same day, and an account never holds two issued invoices for one month. | storage.stet, invoice.stet, account.stet |
| A line's parts, such as "83 pallet-days × 4.00", are worth the same as its days. The subtotal is the larger of the charges and the minimum, or 0 if there are no lines. | line.stet, invoice.stet |
| An entry that's refused changes nothing, and a closed month neither gains nor loses one. | account.stet |

Everything else is only tested. That includes the order in which entries are played, handling,
services, VAT, the preview, that an issued invoice's amounts stay the same, saving, and all that the
page draws. rules/model.tests compares invoices, previews and refusals with a slow warehouse that
moves one carton at a time. The page tests compare the figures on screen with ones worked by hand.

## The code
In site/src, rules/ has the billing, with no vars or views, and words/ turns it into sentences.
desk.stet has the state, views/ draws it, and forms/ changes it. Only entries, tariffs, names and
issued months are saved, and every invoice is worked out again from those.

The page uses Stet's look, data table, dialogs, menus, tabs, toasts, tooltips, combobox, shortcuts,
uploads, undo and icons. The invoice's lines aren't an extra/data_table, because each is a button
that opens a strip, in a fixed order on a printed document. A withdrawal's goods and lot are plain
selects and not comboboxes, since they offer only what's in stock that day.
