// Who may see and do what. Queries and mutations get their rows from these functions, and don't
// test the user themselves. An export that takes `Staff` is only for the office.
import server/backend { User }
import ./roles { Role }
import ./state { QuotaList, State }

pub fn is_office(user: User) -> Bool { user.role >= Role.officer.rank() }

// The lists that `user` may read, with their ids, newest first.
pub fn lists(db: State, user: User) -> List<(Text, QuotaList)> {
  if is_office(user) { db.lists.all().reversed().to_list() } else { [] }
}
