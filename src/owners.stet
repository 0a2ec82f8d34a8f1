// The office's register of owners, which all the lists share.
import calls { Edit }
import server/backend { Staff, Tx }
import ../share/fleet { Name }
import ../share/spelling
import ./account
import ./state { database, Owner, State }

pub data Contact { key user_id: Text, name: Text, email: Text, is_invited: Bool, is_disabled: Bool }

pub data OwnerRecord {
  key id: Text,
  name: Name,
  is_on_a_list: Bool,
  representatives: List<Contact>,
}

export query all(_: Staff) -> List<OwnerRecord> {
  db = database.state()
  db.owners.all().to_list().map(((id, owner)) => OwnerRecord {
    id,
    name: owner.name,
    is_on_a_list: db.vessels.count_by(it => it.owner, id) > 0,
    representatives: contacts(db, id),
  })
}

pub fn contacts(db: State, id: Str) -> List<Contact> {
  db.representatives.all_with_key(it => it.owner, id).keys().filter_map(key => contact(db, key.0))
}

fn contact(db: State, user_id: Str) -> Contact? {
  member = try database.members().get(user_id)
  Contact {
    user_id,
    name: account.name_of(db, user_id),
    email: member.name,
    is_invited: member.invited,
    is_disabled: member.disabled,
  }
}

export query names(_: Staff, db: State) -> List<Text> {
  db.owners.all_by(it => it.name).map(row => row.value().name)
}

// A list that has been published keeps the name that it was published with.
export mutation rename(_: Staff, edit db: State, id: Text, typed: Edit<Name>) -> Name {
  name = tidy_name(typed.over(get(db, id).name))
  if find(db, name) is some(other) and other != id {
    fail calls.invalid("Another owner already has that name.")
  }

  db.owners.put(id, Owner { name })
  name
}

// For an owner who was entered by mistake.
export mutation remove(_: Staff, edit db: State, id: Text) {
  owner = get(db, id)
  if db.vessels.count_by(it => it.owner, id) > 0 {
    fail calls.invalid("{owner.name} has a vessel on a list, so they can't be removed.")
  }

  db.owners.remove(id)
  for key in db.representatives.all_with_key(it => it.owner, id).keys() {
    db.representatives.remove(key)
  }
}

pub fn get(db: State, id: Str) -> Owner {
  db.owners.get(id) else fail calls.not_found("That owner is no longer in the register.")
}

fn find(db: State, name: Str) -> Text? { db.owners.find(it => it.name, spelling.name_key(name))?.0 }

// Returns the id of the owner who has this name, and adds them if there's none.
pub fn find_or_add(edit db: State, edit tx: Tx, name: Name) -> Text {
  if find(db, name) is some(known) { return known }
  id = tx.new_id()
  db.owners.insert(id, Owner { name: tidy_name(name, field: "owner") })
  id
}

pub fn tidy_name(typed: Name, field: Str = "name") -> Name {
  Name.of(spelling.tidy(typed)) else fail calls.invalid("Enter a name.", field: field)
}
