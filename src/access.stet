// Who may see and do what. Queries and mutations get their rows from these functions, and don't
// test the user themselves. An export that takes `Staff` is only for the office.
import calls
import server/backend { Staff, User }
import ./roles { Role }
import ./state { QuotaList, State }

pub fn is_office(user: User) -> Bool { user.role >= Role.officer.rank() }

// The lists that `user` may read, with their ids, newest first.
pub fn lists(db: State, user: User) -> List<(Text, QuotaList)> {
  if is_office(user) { db.lists.all().reversed().to_list() } else { [] }
}

// Someone who may not read a list isn't told that it exists.
pub fn list(db: State, user: User, id: Str) -> QuotaList {
  if db.lists.get(id) is some(found) and is_office(user) { return found }
  fail calls.not_found(no_such_list)
}

// A list whose terms and vessels may still be changed.
pub fn draft(db: State, _officer: Staff, id: Str) -> QuotaList {
  db.lists.get(id) else fail calls.not_found(no_such_list)
}

const no_such_list = "There's no such list. It may have been discarded."
