// Objections: reading them, and what an owner does with theirs.
import calls { Edit, Seen }
import server/backend { Tx, User }
import server/private_rows { Private }
import ../share/fleet { Share, Vessel, VesselNumber }
import ./access
import ./account
import ./figures
import ./state { State, VesselKey }

pub type Statement = state.Statement

// What an owner asks for, and why.
pub data Plea { share: Share, grounds: Statement }

// An objection as someone saw it. A mutation that takes one refuses if any of it has changed since.
pub data Objection { list_id: Text, vessel: Vessel, plea: Plea, lodged_by: Text, lodged_at: Moment }

// An officer gets all of a list's objections, and anyone else gets those of their own owners.
export query all(user: User, db: State, list_id: Text) -> List<Objection> {
  access.objections(db, user, list_id).map(((key, saved)) => shown(db, user, key, saved))
}

pub fn shown(db: State, user: User, key: VesselKey, saved: state.Objection) -> Objection {
  vessel = db.vessels.get(key) else panic("a published list keeps its vessels")
  stored = db.grounds.get(key) else panic("an objection is saved with its grounds")
  grounds = access.statement(db, user, stored) else fail calls.not_found()
  Objection {
    list_id: key.0,
    vessel: figures.vessel(db, key.1, vessel),
    plea: Plea { share: saved.share, grounds },
    lodged_by: account.name_of(db, saved.authors.first() else ""),
    lodged_at: saved.lodged_at,
  }
}

export mutation lodge(
  user: User,
  edit db: State,
  edit tx: Tx,
  list_id: Text,
  number: VesselNumber,
  plea: Plea,
) {
  vessel = access.own_vessel(db, user, list_id, number)
  check_in_time(db, user, tx, list_id)
  key: VesselKey = (list_id, number)
  if db.objections.has(key) {
    fail calls.invalid("There's already an objection about {vessel.name}.")
  }

  check_differs(plea, vessel)
  db.objections.insert(key, state.Objection {
    share: plea.share,
    authors: [user.id],
    lodged_at: tx.now,
  })

  db.grounds.put(key, Private(vessel.owner_id, plea.grounds))
}

export mutation amend(
  user: User,
  edit db: State,
  edit tx: Tx,
  list_id: Text,
  number: VesselNumber,
  typed: Edit<Plea>,
) -> Plea {
  vessel = access.own_vessel(db, user, list_id, number)
  check_in_time(db, user, tx, list_id)
  key: VesselKey = (list_id, number)
  var saved = find(db, key)
  plea = typed.over(shown(db, user, key, saved).plea)
  check_differs(plea, vessel)
  saved.share = plea.share
  if not saved.authors.has(user.id) { saved.authors.push(user.id) }
  db.objections.put(key, saved)
  db.grounds.put(key, Private(vessel.owner_id, plea.grounds))
  plea
}

// This is allowed after the deadline too, since it can only leave the provisional share standing.
export mutation withdraw(user: User, edit db: State, seen: Seen<Objection>) {
  key: VesselKey = (seen.value.list_id, seen.value.vessel.number)
  _ = access.own_vessel(db, user, key.0, key.1)
  seen.check_unchanged(shown(db, user, key, find(db, key)))
  db.objections.remove(key)
  db.grounds.remove(key)
}

pub fn find(db: State, key: VesselKey) -> state.Objection {
  db.objections.get(key) else fail calls.not_found("That objection has been withdrawn.")
}

fn check_in_time(db: State, user: User, tx: Tx, list_id: Str) {
  if not access.list(db, user, list_id).stage.takes_objections(tx.now) {
    fail calls.invalid("The deadline for objections has passed.")
  }
}

fn check_differs(plea: Plea, vessel: state.Vessel) {
  if plea.share == vessel.share {
    fail calls.invalid("That's the share that is already recorded.", field: "share")
  }
}
