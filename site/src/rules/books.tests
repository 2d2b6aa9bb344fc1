import json
import ./fixtures { month }

// The sample on 5 March 2027, as the first version of the page saved it. Never write it again.
const first_backup: [u8] = embed "golden/first_backup.json"

test "books that the first version saved are read as they were, and written back the same" {
  books = json.decode<Books>(first_backup)
  expect json.encode(books).bytes == first_backup.trim()
  expect books.accounts.map(account => account.closed_through()) == [month("2027-01"), none]
  expect books.accounts.map(account => account.invoice(month("2027-02")).total())
    == [3613.79, 787.50]
}
