// Who may see and do what. Queries and mutations get their rows from these functions, and don't
// test the user themselves. An export that takes `Staff` is only for the office.
import calls
import server/backend { Staff, User }
import ./roles { Role }
import ./state { QuotaList, State }

pub fn is_office(user: User) -> Bool { user.role >= Role.officer.rank() }

fn may_read(user: User, list: QuotaList) -> Bool { list.stage is not :draft or is_office(user) }

// The lists that `user` may read, with their ids, newest first.
pub fn lists(db: State, user: User) -> List<(Text, QuotaList)> {
  db.lists.all().reversed().to_list().filter(((_, list)) => may_read(user, list))
}

// Someone who may not read a list isn't told that it exists.
pub fn list(db: State, user: User, id: Str) -> QuotaList {
  if db.lists.get(id) is some(found) and may_read(user, found) { return found }
  fail calls.not_found(no_such_list)
}

// A list whose terms and vessels may still be changed.
pub fn draft(db: State, _officer: Staff, id: Str) -> QuotaList {
  found = db.lists.get(id) else fail calls.not_found(no_such_list)
  if found.stage is not :draft {
    fail calls.invalid("This list has been published, so it can't be changed.")
  }

  found
}

// A list that's between its provisional and its final figures, and its deadline.
pub fn provisional(db: State, _officer: Staff, id: Str) -> (QuotaList, Moment) {
  found = db.lists.get(id) else fail calls.not_found(no_such_list)
  (found, deadline_of(found))
}

fn deadline_of(list: QuotaList) -> Moment {
  match list.stage {
    :draft => fail calls.invalid("This list hasn't been published yet.")
    :provisional(deadline) => deadline
  }
}

const no_such_list = "There's no such list. It may have been discarded."
