// The quota lists. Each divides one species' allowed catch for one fishing year.
import calls { Edit, Seen }
import server/backend { Staff, Tx, User }
import ../share/allocation { Allocation }
import ../share/spelling
import ../share/terms { Terms }
import ./access
import ./figures
import ./state { QuotaList, State }

pub data Summary { key id: Text, terms: Terms }

export query all(user: User, db: State) -> List<Summary> {
  access.lists(db, user).map(((id, list)) => Summary { id, terms: list.terms })
}

// All that's on a list's own screen.
pub data Sheet { id: Text, terms: Terms, figures: Allocation, version: Version }

// A list as an officer saw it. A mutation that takes one refuses if the list has changed since.
pub data Version { id: Text, digest: Text }

pub fn version(id: Str, terms: Terms, shown: Allocation) -> Version {
  Version { id, digest: figures.digest(terms, shown) }
}

export query one(user: User, db: State, id: Text) -> Sheet {
  list = access.list(db, user, id)
  shown = figures.drafted(db, id, list.terms)
  Sheet { id, terms: list.terms, figures: shown, version: version(id, list.terms, shown) }
}

export mutation create(_: Staff, edit db: State, edit tx: Tx, terms: Terms) -> Text {
  id = tx.new_id()
  check_title_is_free(db, id, terms)
  db.lists.insert(id, QuotaList { terms })
  id
}

export mutation change_terms(
  officer: Staff,
  edit db: State,
  id: Text,
  change: Edit<Terms>,
) -> Terms {
  list = access.draft(db, officer, id)
  terms = change.over(list.terms)
  check_title_is_free(db, id, terms)
  db.lists.put(id, QuotaList { ..list, terms })
  terms
}

export mutation discard(officer: Staff, edit db: State, seen: Seen<Version>) {
  id = seen.value.id
  list = access.draft(db, officer, id)
  seen.check_unchanged(version(id, list.terms, figures.drafted(db, id, list.terms)))
  for key in db.vessels.all().under(id).keys() { db.vessels.remove(key) }
  db.lists.remove(id)
}

fn check_title_is_free(db: State, id: Str, terms: Terms) {
  (other_id, other) = db.lists.find(it => it.title, spelling.name_key(terms.title())) else return
  if other_id != id {
    fail calls.invalid("There's already a list for {other.terms.title()}.", field: "species")
  }
}
