// Proves that asking for a boat or its logbook tells a skipper nothing about anyone else's, not
// even that it exists. Nothing calls this code.
import calls { CallError }
import server/backend { User }
import ./access { is_open_to }
import ./state { Boat, State }

type Outcome<T> = replied(T) | refused(CallError)

fn boat_outcome(db: State, user: User, id: Str) -> Outcome<Boat> {
  :replied(access.boat(db, user, id) catch refusal { return :refused(refusal) })
}

// Whose logbook the user may open.
fn reader_outcome(db: State, user: User, id: Str) -> Outcome<Text> {
  reader = access.reader(db, user, id) catch refusal { return :refused(refusal) }
  :replied(reader.owner)
}

// Registering or changing someone else's boat makes no difference to the answer for any id.
// `fails nothing` makes sure that refusals are compared too.
pub fn other_boat_changes_no_answer(
  edit db: State,
  user: User,
  asked_id: Str,
  id: Str,
  other: Boat,
) -> ProofOnly<Bool> fails nothing {
  claim result

  spec is_hidden = not is_open_to(user, db.boat_row(id)) and not is_open_to(user, other)
  before = (boat_outcome(db, user, asked_id), reader_outcome(db, user, asked_id))
  db.put_boat(id, other)
  after = (boat_outcome(db, user, asked_id), reader_outcome(db, user, asked_id))
  proof_only(if is_hidden { identical(before, after) })
}
