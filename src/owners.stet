// The office's register of owners, which all the lists share.
import calls
import server/backend { Staff, Tx }
import ../share/fleet { Name }
import ../share/spelling
import ./state { Owner, State }

export query names(_: Staff, db: State) -> List<Text> {
  db.owners.all_by(it => it.name).map(row => row.value().name)
}

pub fn find(db: State, name: Str) -> Text? {
  db.owners.find(it => it.name, spelling.name_key(name))?.0
}

// Returns the id of the owner who has this name, and adds them if there's none.
pub fn find_or_add(edit db: State, edit tx: Tx, name: Name) -> Text {
  if find(db, name) is some(known) { return known }
  id = tx.new_id()
  db.owners.insert(id, Owner { name: tidy_name(name, field: "owner") })
  id
}

pub fn tidy_name(typed: Name, field: Str = "name") -> Name {
  Name.of(spelling.tidy(typed)) else fail calls.invalid("Enter a name.", field: field)
}
