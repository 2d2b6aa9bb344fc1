import json
import ./fixtures { account_with, date, dock_nine, month, serve }
import ./tariff { standard_tariff }

// The sample on 5 March 2027, as the first version of the page saved it. Never write it again.
const first_backup: [u8] = embed "golden/first_backup.json"

test "books that the first version saved are read as they were, and gain only their names" {
  books = read_backup(first_backup.utf8_lossy())
  names = `,"parties":{"from":{"name":"Gate Seven Logistics FZE",`
    + `"address":"Warehouse 14, South Zone\nJebel Ali Free Zone, Dubai"},`
    + `"to":{"name":"Al Noor General Trading","address":"Al Ras, Deira, Dubai"}}`
  written = json.encode(books)
  as_it_was =
    written.replace(`"stet_version":3,`, "").replace(`,"reopened":[]`, "").replace(names, "")
  expect without_corrections(as_it_was).bytes == first_backup.trim()
  expect read_backup(written) == books
  expect books.accounts.map(account => account.closed_through()) == [month("2027-01"), none]
  expect books.accounts.map(account => account.invoice_as_issued(month("2027-02")).total())
    == [3613.79, 787.50]
}

fn without_corrections(written: Str) -> Text {
  written.replace(`,"as_of":0`, "").replace(`,"corrections":[],"notes":[],"totals":[]`, "")
}

// The sample on 1 March 2027, as the last version without corrections saved it.
const second_backup: [u8] = embed "golden/second_backup.json"

test "books from before corrections are read as they were, and take about as much room" {
  books = read_backup(second_backup.utf8_lossy())
  written = json.encode(books)
  expect without_corrections(written).replace(`"stet_version":3`, `"stet_version":2`).bytes
    == second_backup.trim()
  expect ["2026-12", "2027-01", "2027-02"].map(
    it => books.accounts[0].invoice_as_issued(month(it)).total()
  ) == [787.50, 2135.70, 3613.79]
}

fn restored_with(was: Str, now: Str) -> Books {
  expect first_backup.contains(was)
  read_backup(first_backup.replace(was, now).utf8_lossy())
}

test "a backup can't have two lots with one code, or two entries with one id" {
  expect restored_with("L-105", "L-106") succeeds
  expect restored_with("L-105", each("L-101", "l-101", " L-101")) fails :repeated_code(_, _)
  expect restored_with(`"id":13`, `"id":1`) fails :unreadable

  // Each trader has their own codes.
  expect restored_with("Z-1", "L-101") succeeds
}

test "a backup can't leave blank what a form asks for" {
  name = each(
    "Gate Seven Logistics FZE",
    "Zanzibar Spice Company",
    "Z-1",
    "Medjool dates",
    "Shrink-wrapping",
  )
  expect restored_with(name, each("", " \u{a0}")) fails :blank_name
  expect restored_with(each("Stone Town, Zanzibar", "Courier to Kochi"), "") succeeds
}

test "a backup can't leave a name blank on an issued invoice" {
  saved = json.encode(read_backup(first_backup.utf8_lossy()))
  party =
    each(`"from":{"name":"Gate Seven Logistics FZE"`, `"to":{"name":"Al Noor General Trading"`)
  expect read_backup(saved.replace(party, party.cut_last(':').0 + `:" "`)) fails :blank_name
}

// The first trader's stock came on 14 December, and December and January have been issued.
fn restored_with_issued(months: [(Str, Str)]) -> Books {
  restored_with(listed([("2026-12", "2027-01-01"), ("2027-01", "2027-02-01")]), listed(months))
}

fn listed(months: [(Str, Str)]) -> Text {
  tariff = json.encode(standard_tariff)
  months.map(((it, on)) => "\{\"month\":\"{it}\",\"on\":\"{on}\",\"tariff\":{tariff}\}").join(",")
}

const december: (Str, Str) = ("2026-12", "2026-12-31")
const january: (Str, Str) = ("2027-01", "2027-01-31")

test "a backup can't have closed a month without billing it" {
  expect restored_with_issued([december]) succeeds
  expect restored_with_issued([january]) fails :out_of_turn(_, _)
  expect restored_with_issued([december, ("2027-02", "2027-03-01")]) fails :out_of_turn(_, _)

  // April has no entries, but its stock has to be billed before May's.
  through_march = [december, january, ("2027-02", "2027-03-01"), ("2027-03", "2027-04-01")]
  expect restored_with_issued(through_march[..] + [("2027-04", "2027-06-01")]) succeeds
  expect restored_with_issued(through_march[..] + [("2027-05", "2027-06-01")]) fails :out_of_turn(
    _, _,
  )
}

test "a backup can't have issued a month twice, out of order, early, or with nothing to bill" {
  expect restored_with_issued([december, december]) fails :unreadable
  expect restored_with_issued([january, december]) fails :unreadable
  expect restored_with_issued([("2026-12", "2026-12-30")]) fails :out_of_turn(_, _)
  expect restored_with_issued([("2026-11", "2026-12-01"), december]) fails :out_of_turn(_, _)
}

test "an empty invoice has to replace another, and can't skip a month that has something to bill" {
  var account = account_with([serve(1, "2026-03-05", 1, 10), serve(2, "2026-06-05", 1, 10)])
  for it in ["2026-03", "2026-06"] {
    expect account.issue(month(it), date("2026-09-01"), dock_nine)
  }

  for it in ["2026-06", "2026-03"] { expect account.reopen(month(it)) }

  account.remove(1)
  expect account.issue(month("2026-03"), date("2026-09-01"), dock_nine)
  saved = json.encode(Books { warehouse: dock_nine, accounts: [account] })
  expect read_backup(saved) succeeds
  expect read_backup(saved.replace(`,"2026-03"]`, "]")) fails :out_of_turn(_, _)
  expect read_backup(saved.replace("2026-06-05", "2026-02-05")) fails :out_of_turn(_, _)
}

test "books that have used the last id refuse a new entry, which they couldn't read back" {
  var books = restored_with(`"id":13`, `"id":999999999`)
  service = serve(0, "2027-03-04", 1, 5)
  books.accounts[0].add(service.date, service.movement)
  expect books.accounts[0].add(service.date, service.movement) fails :out_of_ids
  expect read_backup(json.encode(books)) == books
}

test "other books lose just the invoices that they'd drop or change" {
  books = read_backup(first_backup.utf8_lossy())
  sent = ["2026-12", "2027-01"].map(it => LostInvoice {
    trader: "Al Noor General Trading",
    month: month(it),
  })

  expect books.invoices_lost_in(restored_with_issued([])) == sent
  expect books.invoices_lost_in(restored_with(`"cartons":330`, `"cartons":331`)) == sent[1..]

  // Older books give their invoices the names that they hold.
  expect books.invoices_lost_in(restored_with(each("Al Noor", "Deira", "Gate", "South"), "X"))
    == sent.map(it => LostInvoice { ..it, is_relabeled: true })

  // Neither a later entry nor a later name changes what was sent.
  expect books.invoices_lost_in(restored_with(`"cartons":132`, `"cartons":32`)).is_empty()
  var renamed = copy books
  (renamed.warehouse.name, renamed.accounts[0].name) = ("Dock Nine", "Al Nur")
  expect books.invoices_lost_in(renamed).is_empty()
}

// January's withdrawal of 130 cartons has been removed, and a note has been issued for that.
fn noted_with(was: Str, now: Str) -> Books {
  var books = read_backup(second_backup.utf8_lossy())
  books.accounts[0].remove(2)
  expect books.accounts[0].issue_notes("Not theirs", date("2027-03-01"), dock_nine)
  saved = json.encode(books)
  expect saved.contains(was)
  read_backup(saved.replace(was, now))
}

test "a backup's notes can't be blank, be for an open month, or disagree with its entries" {
  expect noted_with("Not theirs", "Late") succeeds
  expect noted_with("Not theirs", " ") fails :blank_reason
  expect noted_with("Dock Nine", " ") fails :blank_name
  expect noted_with(`"2027-01","amount"`, `"2027-02","amount"`) fails :unreadable
  expect noted_with(`"as_of":1`, `"as_of":2`) fails :unreadable
  expect noted_with(`"as_of":1`, `"as_of":0`) fails :misstated(_, _)
  expect noted_with(`"amount":`, `"amount":1`) fails :misstated(_, _)
  expect noted_with("2135.70", "2135.70,1.00") fails :unreadable
  expect noted_with("787.50", "787.51") fails :misstated(_, _)
  expect noted_with(`130,"reference"`, `30,"reference"`) fails :misstated(_, _)
  expect noted_with(`130,"reference"`, `999,"reference"`) fails :out_of_turn(_, _)
}
