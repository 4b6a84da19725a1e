// What the server saves, and the rules that it follows. Rows are held in memory, and each change is
// synced to a log on disk before the reply is sent.
part state_spec

import unicode
import server/backend { Staff }
import server/members
import server/private_rows { Private, Reader }
import server/saved_state
import server/store
import ../share/reasons { is_visible }
import ../share/roles { Role }
import ./hiding_spec { hides_nothing, needs_a_clerk }
import ./logbook { Act, Entry, Logbook }
import ./logbook_spec { adds, is_sound, may_add }

// A form shows the message that follows each `where`.
pub type UserName = Text
  where not it.is_blank() and it.char_count() <= 100, "Enter a name of up to 100 characters."

pub type Name = Text
  where not it.is_blank() and it.char_count() <= 60, "Enter a name of up to 60 characters."

// The district letters and number that are painted on the bow.
pub type Mark = Text
  where not it.is_blank() and it.char_count() <= 12, "Enter the mark on the bow, such as GK 12."

pub data Boat {
  name: Name,
  mark: Mark,
  home_port: Name,
  skipper_ids: List<Text>,
  is_retired: Bool = false,
}

pub data BoatIndexes { mark: store.Index<Text> }

pub BoatIndexes is store.Indexes<Text, Boat> {
  fn add_keys(edit self, _id: Text, boat: Boat) {
    // A mark often passes to the boat that replaces a retired one. A rule keeps marks apart, and
    // not `add_unique`, which would stop the server from starting if two saved ones had one key.
    if not boat.is_retired { @mark.add(mark_key(boat.mark)) }
  }
}

// "GK 12", "GK12" and "gk-12" are the same mark.
pub fn mark_key(mark: Str) -> Text {
  unicode.name_key(unicode.split_where(mark, is_separator).join(""))
}

fn is_separator(c: Char) -> Bool {
  c.is_space() or unicode.category(c) is :dash_punctuation or unicode.is_default_ignorable(c)
}

pub type State {
  // By user id. Show these to others, and not email addresses.
  pub names: store.Table<Text, UserName> = store.Table(),

  // These two are private, so that no query can list, count or search them. Use access.stet.
  boats: store.Table<Text, Boat, store.InMemory, BoatIndexes> = store.Table(),  // by id

  // By boat and number. Each entry's owner is its boat.
  entries: store.Table<(Text, Int), Private<Entry>> = store.Table(),
}

pub State is store.Tables

pub spec fn State.boat_row(self, id: Str) -> Boat? { @boats.row(id) }
pub spec fn State.boat_rows(self) -> List<(Text, Boat)> { @boats.entries() }

// Claims in main.stet let only access.stet call these three.
pub fn State.any_boat(self, id: Str) -> Boat? { @boats.get(id) }

pub fn State.all_boats(self) -> List<(Text, Boat)> { @boats.all().to_list() }

pub fn State.has_skipper(self, boat_id: Str, user_id: Str) -> Bool {
  @boats.get(boat_id) is some(boat) and boat.skipper_ids.has(user_id)
}

// The boats in service that have this mark, with their ids. Only a clerk may know that.
pub fn State.boats_marked(self, _: Staff, mark: Str) -> List<(Text, Boat)> {
  @boats.all_with_key(it => it.mark, mark_key(mark)).to_list()
}

pub fn State.add_boat(edit self, id: Str, take boat: Boat) { @boats.insert(id, boat) }
pub fn State.put_boat(edit self, id: Str, take boat: Boat) { @boats.put(id, boat) }

// The logbook of the boat that `reader` is for.
pub fn State.logbook(self, reader: Reader) -> Logbook {
  claim if @is_valid() { @has_logbook(reader.owner, result) and is_sound(result) }

  var entries = List<Entry>()
  for row in @entries.all().under(reader.owner) {
    invariant every key: (Text, Int) {
      if _rest.rows_left().has(key) { key.0 == reader.owner }
    }

    invariant if @is_valid() and entries.size < count_for(@entries, reader.owner) {
      _rest.rows_left().has((reader.owner, entries.size + 1))
    }

    invariant if @is_valid() {
      entries.size <= count_for(@entries, reader.owner)
        and (every i, entry in entries { entry_at(@entries, reader.owner, i + 1) == entry })
        and (every number: Int {
          _rest.rows_left().has((reader.owner, number))
            == (entries.size < number <= count_for(@entries, reader.owner))
        })
    }

    prove if @is_valid() { row.key() == (reader.owner, entries.size + 1) }
    entries.push(row.value().read(reader) else panic("an entry is kept under its own boat"))
  }

  Logbook { entries }
}

pub fn State.write_entry(edit self, tx: saved_state.Tx, boat_id: Str, take act: Act) {
  // This is the only way to add an entry, so every mutation has to show that its entry fits.
  proved require if @is_valid() {
    every book: Logbook {
      if @has_logbook(boat_id, book) { may_add(book, act) }
    }
  }

  // And that a skipper's isn't one that they must leave to a clerk.
  proved require if @is_valid() and tx.role < Role.clerk.rank {
    every book: Logbook {
      if @has_logbook(boat_id, book) { not needs_a_clerk(book, act, tx.now) }
    }
  }

  claim @has_added(old self, boat_id, old act)
  claim if (old self).is_valid() { @is_valid() }
  claim @is_signed(boat_id, tx.user_id, tx.now)

  spec is_by_skipper = (old self).is_valid() and tx.role < Role.clerk.rank
  claim every book: Logbook {
    every longer: Logbook {
      if is_by_skipper and (old self).has_logbook(boat_id, book) and @has_logbook(boat_id, longer) {
        hides_nothing(book, longer, old act, tx.now)
      }
    }
  }

  number = @entries.count_under(boat_id) + 1
  entry = Entry { number, author_id: tx.user_id, written_at: tx.now, act }
  @entries.insert((boat_id, number), Private(boat_id, entry))
  prove if (old self).is_valid() { @is_valid() } by {
    entry_keeps_state_valid(old self, self, boat_id, old act)
  }

  prove every book: Logbook {
    every longer: Logbook {
      if is_by_skipper and (old self).has_logbook(boat_id, book) and @has_logbook(boat_id, longer) {
        hides_nothing(book, longer, old act, tx.now)
      }
    }
  } by {
    logbook_grows(old self, self, boat_id, old act, book, longer)
    hiding_spec.allowed_entry_hides_nothing(book, longer, old act, tx.now)
  }
}

pub const database = saved_state.Database<State>.new()

// Users sign in with an email address that they've shown is theirs. Their session is in a cookie.
pub const store_options: saved_state.Options = saved_state.Options {
  members: members.Options {
    token_transport: :cookie,
    names: :confirmed_emails,
    // So that a head clerk who leaves can be removed by another.
    top_role: Role.head_clerk.rank,
  },
}

pub State is saved_state.Stored {
  keeps_members = true
  keeps_jobs = true
  staff_role = Role.clerk.rank  // The lowest rank for an export that takes `Staff`.

  // This runs after every change, whichever mutation, job or sign-up made it. If a rule is broken,
  // nothing is saved. Each `proved require` also has `stet prove` show that no mutation breaks it.
  fn rules(before: State, after: State, edit tx: saved_state.Tx) {
    State { names, boats, entries } = after
    is_clerk = tx.role >= Role.clerk.rank

    only_own_name = names.all_changes(before.names, (member_id, _, _) => member_id == tx.user_id)
    tx.guard_rule("only a clerk can set someone else's name", only_own_name or is_clerk)

    same_boats = boats.all_changes(before.boats, (_, _, _) => false)
    kept_fleet = tx.keeps_rule("only a clerk can register or change a boat", is_clerk or same_boats)
    proved require kept_fleet

    all_kept = boats.all_changes(before.boats, (_, _, boat) => boat is not none)
    kept_boats = tx.keeps_rule("a boat is never deleted", all_kept)
    proved require kept_boats

    own_marks = boats.all_changes(before.boats, (_, _, saved) => {
      boat = saved else return true
      boat.is_retired or boats.count_by(it => it.mark, mark_key(boat.mark)) == 1
    })

    tx.guard_rule("no two boats in service have the same mark", own_marks)

    only_added = entries.all_old_rows(before.entries, _ => false)
    kept_history = tx.keeps_rule("nothing in a logbook is changed or removed", only_added)
    proved require kept_history

    own_boats = entries.all_new_values(
      before.entries,
      stored => stored.owner,
      boat_id => {
        boats.get(boat_id) is some(boat) and (is_clerk or boat.skipper_ids.has(tx.user_id))
      },
    )

    kept_own_boats =
      tx.keeps_rule("only a clerk or its skipper writes in a boat's logbook", own_boats)
    proved require kept_own_boats

    may_write = entries.all_changes(before.entries, (key, _, saved) => {
      stored = saved else return true
      entry = stored.read(private_rows.read_as(key.0)) else return false
      entry.number == key.1 and may_be_written(entry, tx)
    })

    kept_entries = tx.keeps_rule("an entry says only what its author may say", may_write)
    proved require kept_entries

    only_own_reports = entries.all_changes(before.entries, (key, _, saved) => {
      reader = private_rows.read_as(key.0)
      number = match saved?.read(reader)?.act {
        some(:withdrawal(retraction)) => retraction.number
        some(:correction(correction)) => correction.number
        else => return true
      }

      is_clerk or entries.get((key.0, number))?.read(reader)?.author_id == tx.user_id
    })

    tx.guard_rule("a skipper withdraws or corrects only their own report", only_own_reports)

    fits = entries.all_changes(before.entries, (key, _, _) => {
      fits_logbook(after.logbook(private_rows.read_as(key.0)), key.1)
    })

    tx.guard_rule("an entry fits the rest of its logbook", fits)
    if not tx.skips_proof {
      proved require if before.is_valid() { after.is_valid() and only_own_reports }
    }
  }
}

// An entry has its real author and time, nobody reports what hasn't happened yet, and only a clerk
// deals in excuses and requests. An excuse says why, as does whatever alters an earlier entry.
fn may_be_written(entry: Entry, tx: saved_state.Tx) -> Bool {
  if entry.author_id != tx.user_id or entry.written_at != tx.now { return false }
  match entry.act {
    :report(report) => report.happened_at <= tx.now + 5m
    :withdrawal(retraction) => is_visible(retraction.reason)
    :correction(correction) => correction.to <= tx.now + 5m and is_visible(correction.reason)
    :excuse(excuse) => tx.role >= Role.clerk.rank and is_visible(excuse.reason)
    :revocation(retraction) | :cancellation(retraction) =>
      tx.role >= Role.clerk.rank and is_visible(retraction.reason)
    :request(request) =>
      tx.role >= Role.clerk.rank and request.due > tx.now and not request.gaps.is_empty()
  }
}

// Entries are numbered without a break, no two reports that stand have the same minute, and an
// entry that refers to another names one of the right kind. A correction names a report that stood,
// and the time that it had.
fn fits_logbook(book: Logbook, number: Int) -> Bool {
  entry = book.entry(number) else return false
  match entry.act {
    :report(report) => book.in_same_minute(report.happened_at).size <= 1
    :withdrawal(retraction) => book.entry(retraction.number)?.act is some(:report(_))
    :excuse(excuse) => book.entry(excuse.beside)?.act is some(:report(_))
    :revocation(retraction) => book.entry(retraction.number)?.act is some(:excuse(_))
    :request(_) => true
    :cancellation(retraction) => book.entry(retraction.number)?.act is some(:request(_))
    :correction(correction) => {
      earlier = Logbook { entries: book.entries[..number - 1] }
      earlier.check_ins().any(it => it.number == correction.number and it.at == correction.from)
        and earlier.in_same_minute(correction.to).is_empty()
    }
  }
}
