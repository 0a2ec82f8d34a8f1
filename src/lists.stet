// The quota lists. Each divides one species' allowed catch for one fishing year.
import server/backend { User }
import ../share/terms { Terms }
import ./access
import ./state { State }

pub data Summary { key id: Text, terms: Terms }

export query all(user: User, db: State) -> List<Summary> {
  access.lists(db, user).map(((id, list)) => Summary { id, terms: list.terms })
}
