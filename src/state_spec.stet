// What's true of the saved entries after every change. None of this runs.
part of state

pub spec fn State.is_valid(self) -> Bool { are_sound(@entries) }

// `book` has just the entries that are saved for this boat, in order.
pub spec fn State.has_logbook(self, boat_id: Str, book: Logbook) -> Bool {
  is_saved_in(@entries, boat_id, book)
}

// The boat has one more entry than it had `before`, which says this, and no other entry has
// changed.
pub spec fn State.has_added(self, before: State, boat_id: Str, act: Act) -> Bool {
  number = count_for(before.entries, boat_id) + 1
  count_for(@entries, boat_id) == number
    and @entries.differs_only_at(before.entries, (boat_id, number))
    and entry_at(@entries, boat_id, number) is some(entry)
    and entry.number == number
    and entry.act == act
}

// The boat's latest entry has this author and time.
pub spec fn State.is_signed(self, boat_id: Str, author_id: Str, at: Moment) -> Bool {
  entry_at(@entries, boat_id, count_for(@entries, boat_id)) is some(written)
    and written.author_id == author_id
    and written.written_at == at
}

// A boat has only one logbook.
pub proof fn logbooks_agree(db: State, boat_id: Str, a: Logbook, b: Logbook) {
  about db.has_logbook(boat_id, a), db.has_logbook(boat_id, b)

  require db.has_logbook(boat_id, a) and db.has_logbook(boat_id, b)

  claim a == b
}

pub proof fn new_state_is_valid() { claim State {}.is_valid() }

type Entries = store.Table<(Text, Int), Private<Entry>>

spec fn entry_at(entries: Entries, boat_id: Str, number: Int) -> Entry? {
  (try entries.row((boat_id, number))).read(private_rows.read_as(boat_id))
}

spec fn count_for(entries: Entries, boat_id: Str) -> Int { entries.count_in(:under(boat_id)) }

spec fn is_saved_in(entries: Entries, boat_id: Str, book: Logbook) -> Bool {
  book.entries.size == count_for(entries, boat_id)
    and (every i, entry in book.entries { entry_at(entries, boat_id, i + 1) == entry })
}

spec fn have_no_breaks(entries: Entries, boat_id: Str) -> Bool {
  every number: Int {
    if 1 <= number <= count_for(entries, boat_id) {
      entry_at(entries, boat_id, number)?.number == number
    } else {
      entries.row((boat_id, number)) is none
    }
  }
}

spec fn are_sound(entries: Entries) -> Bool {
  every boat_id: Text {
    have_no_breaks(entries, boat_id)
      and (every book: Logbook {
        if is_saved_in(entries, boat_id, book) { is_sound(book) }
      })
  }
}

// The logbook that's saved after an entry is the one from before, with that entry at its end.
pub proof fn logbook_grows(
  before: State,
  after: State,
  boat_id: Str,
  act: Act,
  book: Logbook,
  longer: Logbook,
) {
  require after.has_added(before, boat_id, act)
  require before.has_logbook(boat_id, book) and after.has_logbook(boat_id, longer)

  claim adds(longer, book, act)
}

proof fn entry_keeps_state_valid(before: State, after: State, boat_id: Str, act: Act) {
  require before.is_valid() and after.has_added(before, boat_id, act)
  require every book: Logbook {
    if before.has_logbook(boat_id, book) { may_add(book, act) }
  }

  claim after.is_valid()

  prove every other: Text {
    if other != boat_id {
      count_for(after.entries, other) == count_for(before.entries, other)
    }
  }

  prove every id: Text { have_no_breaks(after.entries, id) }
  prove every longer: Logbook {
    if after.has_logbook(boat_id, longer) { is_sound(longer) }
  } by {
    book = Logbook { entries: longer.entries[..longer.entries.size - 1] }
    prove before.has_logbook(boat_id, book)
    logbook_spec.entry_keeps_book_sound(book, longer, act)
  }

  prove every other: Text {
    every book: Logbook {
      if other != boat_id and after.has_logbook(other, book) { before.has_logbook(other, book) }
    }
  }
}
