// A stray space or direction mark mustn't make new goods. It's mended as an arrival is entered, and
// not as lots are matched, since that would change the draws of entries that are already saved.
import unicode
import ./entries { Arrival, Entry, key_of }
import ./lot { Lot }
import ./stock { Stock }

// An entry as it's saved, when `stock` is what the trader had before it was added or amended.
pub fn as_saved(entry: Entry, stock: Stock) -> Entry {
  // Only an arrival's goods can differ from what was entered, and only if they're new or changed.
  claim if entry.movement is :arrival(typed) and not keeps_goods(stock, entry.id, typed.goods) {
    result.movement is :arrival(saved)
      and identical(result, Entry {
        ..entry,
        movement: :arrival(Arrival { ..typed, goods: saved.goods }),
      })
      and saved.goods == goods_for(typed.goods, stock.lots.filter(lot => lot.id != entry.id))
  } else {
    identical(result, entry)
  }

  :arrival(typed) = entry.movement else return entry
  if keeps_goods(stock, entry.id, typed.goods) { return entry }
  goods = goods_for(typed.goods, stock.lots.filter(lot => lot.id != entry.id))
  Entry { ..entry, movement: :arrival(Arrival { ..typed, goods }) }
}

// The name that's saved when the goods with that key are renamed.
pub fn new_name(key: Str, typed: Str, stock: Stock) -> Text {
  // It's what was typed, unless that reads like other goods of the trader's.
  claim result == unicode.trim(typed) or any lot in stock.lots {
    lot.goods_key != key
      and result == lot.arrival.goods
      and look_of(lot.goods_key) == look_of(unicode.name_key(unicode.trim(typed)))
  }

  name = unicode.trim(typed)

  // A blank name is left to be refused. Older books can have look-alikes, which a change of
  // capitals mustn't join.
  if is_blank(name) or unicode.name_key(name) == key { return name }
  goods_for(name, stock.lots.filter(lot => lot.goods_key != key))
}

// The form trims a name, which isn't a change by the clerk.
fn keeps_goods(stock: Stock, id: Int, goods: Str) -> Bool {
  stock.lot(id) is some(lot) and unicode.trim(lot.arrival.goods) == unicode.trim(goods)
}

// `others` are the trader's other lots, with the oldest first.
fn goods_for(typed: Str, others: [Lot]) -> Text {
  spec key = unicode.name_key(typed)

  // A name that matches as it's typed is kept, and so is one that reads like no other.
  claim if others.any(lot => lot.goods_key == key) { result == typed }
  claim if not others.any(lot => look_of(lot.goods_key) == look_of(key)) { result == typed }

  // Any other joins the oldest lot that it reads like.
  claim every at, lot in others {
    if look_of(lot.goods_key) == look_of(key) and result != typed {
      any older in others[..at + 1] { older.arrival.goods == result }
    }
  }

  // It never starts new goods that read like some that the trader has, or joins any that don't.
  claim if others.any(lot => look_of(lot.goods_key) == look_of(key)) {
    others.any(lot => key_of(lot.arrival.goods) == key_of(result))
  }

  claim key_of(result) is some(saved) and look_of(saved) == look_of(key)

  typed_key = unicode.name_key(typed)
  if others.any(lot => lot.goods_key == typed_key) { return typed }
  look = look_of(typed_key)
  others.first_where(lot => look_of(lot.goods_key) == look)?.arrival.goods else typed
}

// Whether it has nothing but spaces and direction marks.
pub fn is_blank(typed: Str) -> Bool { look_of(typed).is_empty() }

// Direction marks go, and each run of spaces of any kind becomes one.
fn look_of(key: Str) -> Text {
  // The key is made again, since a mark may have kept a letter from its accent.
  unmarked = unicode.name_key(unicode.split_where(key, is_direction_mark).join(""))

  // `words` doesn't count the space that has no width.
  unicode.words(unmarked.replace("\u{200b}", " ")).join(" ")
}

fn is_direction_mark(char: Char) -> Bool {
  char is '\u{61c}' | '\u{200e}' | '\u{200f}' | '\u{202a}'..='\u{202e}' | '\u{2066}'..='\u{2069}'
}
