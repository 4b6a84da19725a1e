// What the server saves, and the rules that it follows. Rows are held in memory, and each change is
// synced to a log on disk before the reply is sent.
import unicode
import server/members
import server/saved_state
import server/store
import ../share/roles { Role }

// A form shows the message that follows each `where`.
pub type UserName = Text
  where not it.is_blank() and it.char_count() <= 100, "Enter a name of up to 100 characters."

pub type Name = Text
  where not it.is_blank() and it.char_count() <= 60, "Enter a name of up to 60 characters."

// The district letters and number that are painted on the bow.
pub type Mark = Text
  where not it.is_blank() and it.char_count() <= 12, "Enter the mark on the bow, such as GK 12."

pub data Boat { name: Name, mark: Mark, home_port: Name, skipper_ids: List<Text> }

pub data BoatIndexes { mark: store.Index<Text> }

pub BoatIndexes is store.Indexes<Text, Boat> {
  fn add_keys(edit self, _id: Text, boat: Boat) { @mark.add_unique(mark_key(boat.mark)) }
}

// "GK 12", "GK12" and "gk-12" are the same mark.
pub fn mark_key(mark: Str) -> Text { unicode.name_key(mark).replace(" ", "").replace("-", "") }

pub type State {
  // By user id. Show these to others, and not email addresses.
  pub names: store.Table<Text, UserName> = store.Table(),
  pub boats: store.Table<Text, Boat, store.InMemory, BoatIndexes> = store.Table(),  // by id
}

pub State is store.Tables

pub const database = saved_state.Database<State>.new()

// Users sign in with an email address that they've shown is theirs. Their session is in a cookie.
pub const store_options: saved_state.Options = saved_state.Options {
  members: members.Options {
    token_transport: :cookie,
    names: :confirmed_emails,
    // So that a head clerk who leaves can be removed by another.
    top_role: Role.head_clerk.rank,
  },
}

pub State is saved_state.Stored {
  keeps_members = true
  keeps_jobs = true
  staff_role = Role.clerk.rank  // The lowest rank for an export that takes `Staff`.

  // This runs after every change, whichever mutation, job or sign-up made it. If a rule is broken,
  // nothing is saved. Each `proved require` also has `stet prove` show that no mutation breaks it.
  fn rules(before: State, after: State, edit tx: saved_state.Tx) {
    State { names, boats } = after
    is_clerk = tx.role >= Role.clerk.rank

    only_own_name = names.all_changes(before.names, (member_id, _, _) => member_id == tx.user_id)
    tx.guard_rule("only a clerk can set someone else's name", only_own_name or is_clerk)

    same_boats = boats.all_changes(before.boats, (_, _, _) => false)
    kept_fleet = tx.keeps_rule("only a clerk can register or change a boat", is_clerk or same_boats)
    proved require kept_fleet
  }
}
