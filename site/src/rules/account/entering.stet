// Adding, editing and removing entries, and renaming goods.
part of account

pub type Refusal = short(Shortage) | lot_code_taken(Text) | entry_gone | out_of_ids

// A corrected entry's id isn't used again, or a new entry would be taken for one that was billed.
pub fn Account.next_id(self) -> Int {
  claim every entry in @journal.entries { entry.id < result }
  claim every correction in @corrections { correction.id < result }

  next = @journal.next_id()
  if @corrections.map(it => it.id).max() is some(id) { max(next, id + 1) } else { next }
}

pub fn Account.add(edit self, date: Date, movement: Movement) {
  require is_bookable(date)
  spec entry = as_saved(Entry { id: (old self).next_id(), date, movement }, old @journal.stock)
  spec proposed = old @journal.entries + [entry]
  claim succeeds == (may_enter(old self, entry) and not overdraws(proposed))
  claim if succeeds {
    is_permutation(@journal.entries, proposed)
  } else {
    identical(self, old self)
  }

  id = @next_id()
  proof filter_all(@journal.entries, it => it.id != id)
  @rewrite(id, as_saved(Entry { id, date, movement }, @journal.stock))
}

pub fn Account.amend(edit self, entry: Entry) {
  spec amended = as_saved(entry, old @journal.stock)
  spec proposed = others(old self, amended.id) + [amended]
  claim succeeds
    == ((old @journal.entries).any(it => it.id == amended.id)
      and may_enter(old self, amended)
      and not overdraws(proposed))
  claim if succeeds {
    is_permutation(@journal.entries, proposed)
  } else {
    identical(self, old self)
  }

  if @journal.entry(entry.id) is none { fail Refusal.entry_gone }
  @rewrite(entry.id, as_saved(entry, @journal.stock))
}

pub fn Account.remove(edit self, id: Int) {
  spec proposed = others(old self, id)
  claim succeeds == not overdraws(proposed)
  claim if succeeds {
    is_permutation(@journal.entries, proposed)
  } else {
    identical(self, old self)
  }

  @rewrite(id, none)
}

spec fn others(account: Account, id: Int) -> List<Entry> {
  account.journal.entries.filter(entry => entry.id != id)
}

spec fn may_enter(account: Account, entry: Entry) -> Bool {
  entry.id <= max_id and not any other in others(account, entry.id) { share_a_code(other, entry) }
}

// Every change to a single entry comes through here.
fn Account.rewrite(edit self, id: Int, replacement: Entry?) {
  proved require if replacement is some(entry) { entry.id == id }
  spec proposed = others(old self, id) + if replacement is some(entry) { [entry] } else { [] }
  spec is_allowed = if replacement is some(entry) { may_enter(old self, entry) } else { true }
  claim succeeds == (is_allowed and not overdraws(proposed))
  claim if succeeds {
    is_permutation(@journal.entries, proposed)
  } else {
    identical(self, old self)
  }

  claim identical(self, Account {
    ..old self,
    journal: @journal,
    corrections: @corrections,
    totals: @totals,
  })

  // Only a change to a closed month takes any more room.
  claim if @corrections != old @corrections {
    any entry in old @journal.entries + @journal.entries {
      entry.id == id and @is_closed(entry.date.year_month())
    }
  }

  var entries = @journal.entries.filter(entry => entry.id != id)
  if replacement is some(entry) {
    if id > max_id { fail Refusal.out_of_ids }
    require_new_code(entries, entry)
    entries.push(entry)
  }

  prove identical(entries, proposed)
  journal = Journal.of(entries) catch shortage { fail Refusal.short(shortage) }
  was: Entry? = @journal.entry(id)
  prove every entry: Entry {
    journal.entries.has(entry)
      == if entry.id == id { replacement == entry } else { @journal.entries.has(entry) }
  }

  prove every entry: Entry {
    if entry.id == id { @journal.entries.has(entry) == (was == entry) }
  }

  is_corrected = was != replacement and @is_correction(was?.date, replacement?.date)
  @replace_journal(journal, if is_corrected { [Correction { id, was }] } else { [] })
}

// In a closed month it's a correction, so that what has been issued keeps the old name.
pub fn Account.rename_goods(edit self, key: Str, typed: Str) {
  spec saved = new_name(key, typed, old @journal.stock)
  claim succeeds == (not is_blank(saved) and keeps_draws(old @journal.entries, key, saved))
  claim if is_blank(unicode.trim(typed)) { fails }

  // It reaches every entry of those goods and no other, or else it changes nothing.
  claim if succeeds {
    identical(@journal.entries, (old @journal.entries).map(it => after_renaming(it, key, saved)))
  } else {
    identical(self, old self)
  }

  claim identical(self, Account {
    ..old self,
    journal: @journal,
    corrections: @corrections,
    totals: @totals,
  })

  // No carton is gained or lost, or leaves another lot or on another day.
  claim @journal.stock.left() == old @journal.stock.left()
  claim are_same_lots(
    (old @journal.stock.lots).map(holding_of),
    @journal.stock.lots.map(holding_of),
  )

  name = new_name(key, typed, @journal.stock)
  journal = with_goods_renamed(@journal, key, name)
  corrections = @journal.entries
    .filter(entry => @is_closed(entry.date.year_month()) and renamed(entry, key, name) != entry)
    .map(entry => Correction { id: entry.id, was: entry })

  proof a_renaming_can_be_taken_back(self, journal, corrections, key, name)
  @replace_journal(journal, corrections)
}

// Every change to the entries ends here. `corrections` have what it writes over in closed months.
fn Account.replace_journal(edit self, take journal: Journal, take corrections: List<Correction>) {
  proved require if have_own_codes(@journal.entries) { have_own_codes(journal.entries) }

  // Taking them back gives the closed months' old entries, so every past is as it was.
  proved require every entry: Entry {
    if @is_closed(entry.date.year_month()) {
      stood_before(corrections, journal.entries, entry) == @journal.entries.has(entry)
    }
  }

  claim identical(self, Account {
    ..old self,
    journal: old journal,
    corrections: old @corrections + old corrections,
    totals: @totals,
  })

  spec before = self
  if not corrections.is_empty() {
    @totals = @invoice_totals()
    @corrections.append(corrections)
  }

  @journal = journal
  prove every as_of in 0..=before.corrections.size {
    every entry: Entry {
      if before.is_closed(entry.date.year_month()) {
        stood_before(@corrections[as_of..], @journal.entries, entry)
          == stood_before(before.corrections[as_of..], before.journal.entries, entry)
      }
    }
  }

  proof the_past_is_kept(before, self)
}

fn Account.invoice_totals(self) -> List<Aed> {
  claim result.size == @issued.size
  claim if @has_true_totals() { are_true(result, @journal, @issued, @corrections) }

  var totals = copy @totals
  for at in @totals.size..@issued.size {
    invariant totals.size == at

    // Each new total is true, since it's priced from the entries as its invoice had them.
    invariant if @has_true_totals() { are_true(totals, @journal, @issued, @corrections) }

    issued = @issued[at]
    past = @journal_as_issued(issued.month)
    total = invoice_for(past, issued.tariff, issued.month).total()
    totals.push(total)
  }

  totals
}

// An entry that's added has no date to come `from`, and one that's removed has none to go `to`.
pub fn Account.is_correction(self, from: Date?, to: Date?) -> Bool {
  (from is some(left) and @is_closed(left.year_month()))
    or (to is some(entered) and @is_closed(entered.year_month()))
}

fn require_new_code(entries: [Entry], added: Entry) {
  claim fails == any entry in entries { share_a_code(entry, added) }

  :arrival(arrival) = added.movement else return
  key = unicode.name_key(arrival.lot)
  for entry in entries {
    if entry.movement is :arrival(other) and unicode.name_key(other.lot) == key {
      fail Refusal.lot_code_taken(other.lot)
    }
  }
}
