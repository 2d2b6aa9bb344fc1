import ./fixtures { arrive, direction_marks, spaces }
import ./journal { Journal }

// Older books can have look-alikes side by side. Lot 2 was entered later, but is the oldest.
fn saved_as(id: Int, typed: Str) -> Text {
  journal = Journal.of([
    arrive(1, "2026-03-05", "Green\u{a0}Tea", 10),
    arrive(2, "2026-03-01", "Green  tea", 10),
    arrive(3, "2026-03-09", " green   tea", 10),
    arrive(4, "2026-03-09", "Rice", 10),
  ])
  saved = as_saved(arrive(id, "2026-04-01", typed, 10), journal.stock)
  :arrival(arrival) = saved.movement else panic("it's an arrival")
  arrival.goods
}

test saved_as {
  // A new lot joins the oldest look-alike, unless it matches as it is or reads differently.
  5, "green tea"      => "Green  tea"
  5, "GREEN\u{a0}TEA" => "GREEN\u{a0}TEA"
  5, "Greentea"       => "Greentea"
  5, "Black  tea"     => "Black  tea"

  // A lot whose name is changed is compared with the others, and not with itself.
  4, "green tea"      => "Green  tea"
  2, "Green tea"      => "Green\u{a0}Tea"
  2, "green  tea"     => "Green\u{a0}Tea"

  // One whose name is left alone keeps it.
  1, "Green\u{a0}Tea" => "Green\u{a0}Tea"
  3, "green   tea"    => "green   tea"
}

test "a run of spaces of any kind counts as one" {
  space = each("\t", "\u{2007}", "\u{2009}", "\u{200b}", "\u{202f}", "\u{3000}", "\u{feff}")
  expect saved_as(5, "green{space}{each("", " ", "\u{a0} ")}tea") == "Green  tea"
}

// A mark may fall anywhere, even between a letter and its accent, or among the spaces.
fn with_marks(name: Str, marks: [(u8, u8)]) -> Text {
  var pieces = name.chars.list().map(it => "{it}")
  for (at, mark) in marks {
    pieces.insert(at % (pieces.size + 1), direction_marks[mark % direction_marks.size])
  }

  pieces.join("")
}

test "no marks or spaces start new goods, in an arrival or a renaming" (
  saved_marks: List<(u8, u8)>,
  typed_marks: List<(u8, u8)>,
  space: u8,
) {
  saved = with_marks("Café أبيض", saved_marks)
  gap = spaces[space % spaces.size]
  typed = with_marks("{gap}CAFE\u{301}{gap} ا\u{654}بيض{gap}", typed_marks)
  stock =
    Journal.of([arrive(1, "2026-03-01", saved, 10), arrive(2, "2026-03-02", "Rice", 10)]).stock

  :arrival(entered) = as_saved(arrive(3, "2026-04-01", typed, 10), stock).movement else {
    panic("it's an arrival")
  }

  expect (entered.goods, new_name("rice", typed, stock)) == (saved, saved)
}

test "a mark isn't a space, and a joiner isn't a mark" {
  typed = each("Green\u{200f}tea", "Ri\u{200c}ce", "Ri\u{200d}ce")
  expect saved_as(5, typed) == typed and saved_as(5, "Ri\u{200f}ce") == "Rice"
}
