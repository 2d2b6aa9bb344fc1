// Everything that's saved: the warehouse, and an account for each trader.
import json { Json }
import ./account { Account }

pub data Warehouse { name: Text, address: Text }

// Accounts are never removed from the middle, so an account's position is also its number.
pub data Books { warehouse: Warehouse, accounts: List<Account> } where accounts.size >= 1
Books is Json
