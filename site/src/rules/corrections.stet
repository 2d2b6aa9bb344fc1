// What corrections have written over. The entries behind an issued invoice are found again by
// taking back the corrections that came after it, so it needs no copy of them.
import json { Json }
import time { YearMonth }
import ./entries { Entry }
import ./journal { Journal, have_own_ids, max_id }

// `was` is none if the entry was added.
pub data Correction { id: Int, was: Entry? } where id <= max_id and (was?.id else id) == id

Correction is Json

// Whether an entry was there before the `later` corrections, which have left `entries`.
pub spec fn stood_before(later: [Correction], entries: [Entry], entry: Entry) -> Bool {
  if later.first_where(it => it.id == entry.id) is some(first) {
    first.was == entry
  } else {
    entries.has(entry)
  }
}

// Up to the end of a month, `past` has just the entries that stood before the `later` corrections.
pub spec fn is_past(past: Journal, later: [Correction], now: Journal, through: YearMonth) -> Bool {
  opaque
  every entry: Entry {
    if entry.date.year_month() <= through {
      past.entries.has(entry) == stood_before(later, now.entries, entry)
    }
  }
}

// Changes to open months aren't recorded, so `through` has to have been closed all along.
pub fn entries_before(later: [Correction], entries: [Entry], through: YearMonth) -> List<Entry> {
  claim every entry: Entry {
    result.has(entry)
      == (entry.date.year_month() <= through and stood_before(later, entries, entry))
  }

  claim if have_own_ids(entries) { have_own_ids(result) }

  var corrected = Set<Int>(), originals = List<Entry>()
  for at, correction in later {
    invariant every id: Int { corrected.has(id) == later[..at].any(it => it.id == id) }
    invariant have_own_ids(originals)
    invariant every entry: Entry {
      originals.has(entry) == (corrected.has(entry.id) and stood_before(later, entries, entry))
    }

    if corrected.add(correction.id) and correction.was is some(was) { originals.push(was) }
  }

  kept = entries.filter(entry => not corrected.has(entry.id) and entry.date.year_month() <= through)
  restored = originals.filter(entry => entry.date.year_month() <= through)
  kept + restored
}
