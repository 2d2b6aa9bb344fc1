import json
import ./fixtures { month, serve }

// The sample on 5 March 2027, as the first version of the page saved it. Never write it again.
const first_backup: [u8] = embed "golden/first_backup.json"

test "books that the first version saved are read as they were, and written back the same" {
  books = json.decode<Books>(first_backup)
  expect json.encode(books).bytes == first_backup.trim()
  expect books.accounts.map(account => account.closed_through()) == [month("2027-01"), none]
  expect books.accounts.map(account => account.invoice(month("2027-02")).total())
    == [3613.79, 787.50]
}

fn restored_with(was: Str, now: Str) -> Books? {
  expect first_backup.contains(was)
  json.try_decode<Books>(first_backup.replace(was, now).utf8_lossy())
}

test "a backup can't have two lots with one code, or two entries with one id" {
  expect restored_with("L-105", "L-106") is not none
  expect restored_with("L-105", each("L-101", "l-101", " L-101")) is none
  expect restored_with(`"id":13`, `"id":1`) is none

  // Each trader has their own codes.
  expect restored_with("Z-1", "L-101") is not none
}

test "books that have used the last id refuse a new entry, which they couldn't read back" {
  var books = restored_with(`"id":13`, `"id":999999999`) else panic("that id is allowed")
  service = serve(0, "2027-03-04", 1, 5)
  books.accounts[0].add(service.date, service.movement)
  expect books.accounts[0].add(service.date, service.movement) fails :out_of_ids
  expect json.try_decode<Books>(json.encode(books)) == books
}
