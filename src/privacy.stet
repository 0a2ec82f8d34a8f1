// Proves that an objection makes no difference to what anyone is sent, unless they're in the office
// or act for its owner. That holds at every stage of a list. Nothing calls this code.
//
// Each proof makes a call, swaps the objection for any other or for none, and makes the call again.
// Add any new export that members may call, if it's given the State.
import calls { Edit, Seen }
import server/backend { Now, Tx, User }
import server/private_rows { Private }
import ../share/fleet { VesselNumber }
import ./access
import ./account
import ./lists
import ./objections
import ./roles { Role }
import ./state { State, VesselKey }

// All that's saved of an objection. Each part is none if there's no such row.
pub data Secret {
  key: VesselKey,
  objection: state.Objection?,
  grounds: Private<state.Statement>?,
  reply: Private<state.Statement>?,
}

fn replace_secret(edit db: State, secret: Secret) {
  key = secret.key
  if secret.objection is some(row) {
    db.objections.put(key, row)
  } else {
    db.objections.remove(key)
  }

  if secret.grounds is some(row) { db.grounds.put(key, row) } else { db.grounds.remove(key) }
  if secret.reply is some(row) { db.replies.put(key, row) } else { db.replies.remove(key) }
}

// This calls nothing in access.stet, or a mistake there would change the rule along with the code.
fn is_outsider(db: State, user: User, key: VesselKey) -> Bool {
  user.role < Role.officer.rank()
    and not (db.vessels.get(key) is some(vessel)
      and db.representatives.has((user.id, vessel.owner_id)))
}

type Outcome<T, E> = replied(T) | refused(E)

fn outcome<T, E>(query: fn() -> T fails E) -> Outcome<T, E> {
  :replied(query() catch refusal { return :refused(refusal) })
}

pub fn list_screen_keeps_secret(
  edit db: State,
  user: User,
  now: Now,
  list_id: Text,
  secret: Secret,
) -> ProofOnly<Bool> fails nothing {
  claim result

  if not is_outsider(db, user, secret.key) { return proof_only(true) }
  sheet = outcome(() => lists.one(user, db, list_id))
  is_open = outcome(() => lists.takes_objections(user, db, now, list_id))
  replace_secret(edit db, secret)
  later_sheet = outcome(() => lists.one(user, db, list_id))
  later_is_open = outcome(() => lists.takes_objections(user, db, now, list_id))
  proof_only(identical(sheet, later_sheet) and identical(is_open, later_is_open))
}

pub fn objections_keep_secret(
  edit db: State,
  user: User,
  list_id: Text,
  secret: Secret,
) -> ProofOnly<Bool> fails nothing {
  claim result

  if not is_outsider(db, user, secret.key) { return proof_only(true) }
  before = outcome(() => objections.all(user, db, list_id))
  replace_secret(edit db, secret)
  after = outcome(() => objections.all(user, db, list_id))
  proof knows_of_the_same(old db, db, user, list_id, secret.key)
  proof_only(identical(before, after))
}

pub fn home_screen_keeps_secret(edit db: State, user: User, secret: Secret) -> ProofOnly<Bool>
    fails nothing {
  claim result

  if not is_outsider(db, user, secret.key) { return proof_only(true) }
  before =
    outcome(() => (lists.all(user, db), lists.own_owners(user, db), account.my_name(user, db)))
  replace_secret(edit db, secret)
  after =
    outcome(() => (lists.all(user, db), lists.own_owners(user, db), account.my_name(user, db)))
  prove every id: Text {
    identical(access.objections(old db, user, id), access.objections(db, user, id))
  } by {
    knows_of_the_same(old db, db, user, id, secret.key)
  }

  proof_only(identical(before, after))
}

pub type Write =
  | lodge(list_id: Text, number: VesselNumber, plea: objections.Plea)
  | amend(list_id: Text, number: VesselNumber, typed: Edit<objections.Plea>)
  | withdraw(seen: Seen<objections.Objection>)

fn reply_to(write: Write, user: User, edit db: State, edit tx: Tx) -> objections.Plea? {
  match write {
    :lodge(list_id, number, plea) => objections.lodge(user, edit db, edit tx, list_id, number, plea)
    :amend(list_id, number, typed) =>
      return objections.amend(user, edit db, edit tx, list_id, number, typed)
    :withdraw(seen) => objections.withdraw(user, edit db, seen)
  }

  none
}

// A refusal such as "There's already an objection" would give it away.
pub fn writes_keep_secret(
  edit one: State,
  edit other: State,
  edit tx: Tx,
  user: User,
  write: Write,
  secret: Secret,
) -> ProofOnly<Bool> fails nothing {
  proved require identical(one, other)
  claim result

  if not is_outsider(one, user, secret.key) { return proof_only(true) }
  replace_secret(edit other, secret)
  without = outcome(() => reply_to(write, user, edit one, edit tx))
  with_it = outcome(() => reply_to(write, user, edit other, edit tx))
  proof_only(identical(without, with_it))
}

proof fn knows_of_the_same(one: State, other: State, user: User, list_id: Str, key: VesselKey) {
  require identical(one.vessels, other.vessels),
    identical(one.representatives, other.representatives)
  require other.objections.differs_only_at(one.objections, key), not access.may_know(one, user, key)
  claim identical(access.objections(one, user, list_id), access.objections(other, user, list_id))

  these = access.objections(one, user, list_id)
  those = access.objections(other, user, list_id)

  same_members_sorted(these, those, (a, b) => a.0.1 < b.0.1)
}
