// The board, which has every boat that a person may see.
import server/backend { User }
import ./access
import ./state { State }

pub data BoardRow { key id: Text, name: Text, mark: Text }

export query rows(user: User, db: State) -> List<BoardRow> {
  access.boats(db, user).map(((id, boat)) => BoardRow { id, name: boat.name, mark: boat.mark })
}
