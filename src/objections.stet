// Corrections, which are objections that ask for a corrected share: reading them, and what an owner
// does with theirs. This file's name is part of its calls' addresses, which are older than
// transfers. Those are in transfers.stet.
import calls { Edit, Seen }
import server/backend { Tx, User }
import server/private_rows { Private }
import ../share/fleet { Share, Vessel, VesselNumber }
import ./access
import ./account
import ./figures
import ./state { State, VesselKey }

pub type Statement = state.Statement
pub type Verdict = state.Verdict

// What an owner asks for, and why.
pub data Plea { share: Share, grounds: Statement }

// `by` is the officer's name.
pub data Ruling { verdict: Verdict, reply: Text, by: Text, at: Moment }

// A correction as someone saw it. A mutation that takes one refuses if any of it has changed since.
pub data CorrectionObjection {
  list_id: Text,
  vessel: Vessel,
  plea: Plea,
  lodged_by: Text,
  lodged_at: Moment,
  ruling: Ruling?,
  reopened_at: Moment?,
  is_live: Bool,  // false once its list is final or withdrawn
  may_decide: Bool,
}

// An officer gets all of a list's corrections, and anyone else gets those of their own owners.
export query all(user: User, db: State, list_id: Text) -> List<CorrectionObjection> {
  _ = access.list(db, user, list_id)
  access.corrections(db, user, list_id).map(((key, saved)) => shown(db, user, key, saved))
}

pub fn shown(db: State, user: User, key: VesselKey, saved: state.Objection) -> CorrectionObjection {
  vessel = db.vessels.get(key) else panic("a published list keeps its vessels")
  grounds = read_text(db, user, db.grounds.get(key))
  ruling = if saved.decision is some(decision) {
    reply = read_text(db, user, db.replies.get(key))
    some(Ruling {
      verdict: decision.verdict,
      reply,
      by: account.name_of(db, decision.by),
      at: decision.at,
    })
  } else {
    none
  }

  CorrectionObjection {
    list_id: key.0,
    vessel: figures.published_vessel(db, key, vessel),
    plea: Plea { share: saved.share, grounds },
    lodged_by: account.name_of(db, saved.authors.first() else ""),
    lodged_at: saved.lodged_at,
    ruling,
    reopened_at: saved.reopened_at,
    is_live: db.lists.get(key.0)?.stage is some(:provisional(_)),
    may_decide: access.may_decide_correction(db, user, vessel, saved),
  }
}

fn read_text(db: State, user: User, row: Private<Statement>?) -> Statement {
  stored = row else panic("an objection and a decision are each saved with their text")
  access.statement(db, user, stored)
    else panic("whoever may know of an objection may read its text")
}

export mutation lodge(
  user: User,
  edit db: State,
  edit tx: Tx,
  list_id: Text,
  number: VesselNumber,
  plea: Plea,
) {
  vessel = access.vessel_to_object_for(db, user, list_id, number)
  check_in_time(db, user, tx, list_id)
  key: VesselKey = (list_id, number)
  if db.objections.has(key) {
    fail calls.invalid("There's already an objection about {vessel.name}.")
  }

  check_differs(plea, vessel)
  db.objections.insert(key, state.Objection {
    share: plea.share,
    authors: [user.id],
    lodged_at: tx.now,
  })

  db.grounds.put(key, Private(vessel.owner_id, plea.grounds))
}

export mutation amend(
  user: User,
  edit db: State,
  edit tx: Tx,
  list_id: Text,
  number: VesselNumber,
  typed: Edit<Plea>,
) -> Plea {
  vessel = access.vessel_to_object_for(db, user, list_id, number)
  check_in_time(db, user, tx, list_id)
  key: VesselKey = (list_id, number)
  var saved = undecided(db, key)
  plea = typed.over(shown(db, user, key, saved).plea)
  check_differs(plea, vessel)
  saved.share = plea.share
  if not saved.authors.has(user.id) { saved.authors.push(user.id) }
  db.objections.put(key, saved)
  db.grounds.put(key, Private(vessel.owner_id, plea.grounds))
  plea
}

// This is allowed after the deadline too, since it can only leave the provisional share standing.
export mutation withdraw(user: User, edit db: State, seen: Seen<CorrectionObjection>) {
  key: VesselKey = (seen.value.list_id, seen.value.vessel.number)
  _ = access.vessel_to_object_for(db, user, key.0, key.1)
  seen.check_unchanged(shown(db, user, key, undecided(db, key)))
  db.objections.remove(key)
  db.grounds.remove(key)
}

fn undecided(db: State, key: VesselKey) -> state.Objection {
  saved = db.objections.get(key) else fail calls.not_found(access.withdrawn_objection)
  if saved.decision is not none { fail calls.invalid(already_decided) }
  saved
}

fn check_differs(plea: Plea, vessel: state.Vessel) {
  if plea.share == vessel.share {
    fail calls.invalid("That's the share that is already recorded.", field: "share")
  }
}

// ## For transfers too

pub const already_decided = "The office has decided this objection, so it can't be changed."

pub fn check_in_time(db: State, user: User, tx: Tx, list_id: Str) {
  if not access.list(db, user, list_id).stage.takes_objections(tx.now) {
    fail calls.invalid("The deadline for objections has passed.")
  }
}
