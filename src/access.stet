// Who may see and do what. Queries and mutations get their rows from these functions, and don't
// test the user themselves. An export that takes `Staff` is only for the office.
import calls
import server/backend { Staff, Tx, User }
import server/private_rows { Private }
import ../share/fleet { VesselNumber }
import ../share/spelling
import ./account
import ./audit
import ./roles { Role }
import ./state { Objection, QuotaList, State, Statement, Transfer, TransferKey, VesselKey }

pub fn is_office(user: User) -> Bool { user.role >= Role.officer.rank() }

fn represents(db: State, user: User, owner_id: Str) -> Bool {
  db.representatives.has((user.id, owner_id))
}

fn acts_for(db: State, user: User, key: VesselKey) -> Bool {
  db.vessels.get(key) is some(vessel) and represents(db, user, vessel.owner_id)
}

// The ids of the owners whom `user` acts for.
pub fn own_owner_ids(db: State, user: User) -> List<Text> {
  db.representatives.all().under(user.id).keys().map(key => key.1)
}

// ## Roles

fn has_role_in_office(tx: Tx, user_id: Str) -> Bool {
  tx.members.get(user_id) is some(member) and member.role >= Role.officer.rank()
}

pub fn check_may_represent(tx: Tx, user_id: Str) {
  if has_role_in_office(tx, user_id) {
    fail calls.invalid("Someone in the office can't act for an owner.", field: "email")
  }
}

// Someone whom an earlier release gave both roles keeps their owners, but gains no other.
pub fn check_may_move_to_another_owner(db: State, tx: Tx, user_id: Str) {
  if has_role_in_office(tx, user_id) {
    fail calls.invalid(
      "{account.name_of(db, user_id)} is in the office, so they can't come to act for another owner. First take them off the duplicate, or make them a member."
    )
  }
}

pub fn check_may_have_role(db: State, user_id: Str, role: Role) {
  owners = owners_in_conflict(db, user_id, role)
  if owners.is_empty() { return }
  (name, quoted) = (account.name_of(db, user_id), spelling.quote_all(owners))
  fail calls.invalid(
    "{name} can't be in the office while they act for an owner. First take them off {quoted}."
  )
}

// The names of the owners whom this person acts for, and couldn't if they had this role.
pub fn owners_in_conflict(db: State, user_id: Str, role: Role) -> List<Text> {
  if role.rank() < Role.officer.rank() { return [] }
  db.representatives.all().under(user_id).keys().map(key => {
    Text(db.owners.get(key.1)?.name else panic("an owner's representatives are removed with it"))
  })
}

// Otherwise an officer could step down from an owner, and then decide its objections.
pub fn check_may_take_off(tx: Tx, user_id: Str) {
  if user_id == tx.user_id {
    fail calls.forbidden("Another officer has to take you off this owner.")
  }
}

// ## Lists

fn may_read(user: User, list: QuotaList) -> Bool { list.stage is not :draft or is_office(user) }

// The lists that `user` may read, with their ids, newest first.
pub fn lists(db: State, user: User) -> List<(Text, QuotaList)> {
  db.lists.all().reversed().to_list().filter(((_, list)) => may_read(user, list))
}

// Someone who may not read a list isn't told that it exists.
pub fn list(db: State, user: User, id: Str) -> QuotaList {
  if db.lists.get(id) is some(found) and may_read(user, found) { return found }
  fail calls.not_found(no_such_list)
}

// A list whose terms and vessels may still be changed.
pub fn draft(db: State, _officer: Staff, id: Str) -> QuotaList {
  found = db.lists.get(id) else fail calls.not_found(no_such_list)
  if found.stage is not :draft {
    fail calls.invalid("This list has been published, so it can't be changed.")
  }

  found
}

// A list that's between its provisional and its final figures, and its deadline.
pub fn provisional(db: State, _officer: Staff, id: Str) -> (QuotaList, Moment) {
  found = db.lists.get(id) else fail calls.not_found(no_such_list)
  (found, deadline_of(found))
}

fn deadline_of(list: QuotaList) -> Moment {
  match list.stage {
    :draft => fail calls.invalid("This list hasn't been published yet.")
    :provisional(deadline) => deadline
    :withdrawn(_) => fail calls.invalid("The office has withdrawn this list.")
    :final => fail calls.invalid("The final list has been published, so nothing on it can change.")
  }
}

const no_such_list = "There's no such list. It may have been discarded."

// ## Objections of either kind

// Whether `user` may know of the objections that this vessel has a part in.
pub spec fn may_know(db: State, user: User, key: VesselKey) -> Bool {
  user.role >= Role.officer.rank()
    or (db.vessels.row(key) is some(vessel)
      and db.representatives.row((user.id, vessel.owner_id)) is not none)
}

// Returns none unless `user` is in the office, or acts for the owner whose text this is.
pub fn statement(db: State, user: User, stored: Private<Statement>) -> read Statement? {
  from stored

  claim (result is not none)
    == (user.role >= Role.officer.rank() or db.representatives.has((user.id, stored.owner)))

  if not (is_office(user) or represents(db, user, stored.owner)) { return none }
  stored.read(private_rows.read_as(stored.owner))
}

// Returns none unless `user` acts for this vessel's owner, and fails unless its list is still
// provisional. This reads no objection, so a refusal doesn't tell whether there is one.
fn own_vessel(db: State, user: User, list_id: Str, number: Int) -> state.Vessel? {
  _ = deadline_of(list(db, user, list_id))
  vessel = try db.vessels.get((list_id, number))
  if represents(db, user, vessel.owner_id) { vessel } else { none }
}

pub fn vessel_to_object_for(db: State, user: User, list_id: Str, number: Int) -> state.Vessel {
  own_vessel(db, user, list_id, number) else fail calls.forbidden(
    "Only someone who acts for a vessel's owner can object about its share."
  )
}

pub fn vessel_to_answer_for(db: State, user: User, list_id: Str, number: Int) -> state.Vessel {
  own_vessel(db, user, list_id, number)
    else fail calls.forbidden("Only someone who acts for the seller can answer a transfer.")
}

pub const withdrawn_objection = "That objection has been withdrawn."

// ## Corrections

// The corrections on a list that `user` may know of. The office has all of them.
pub fn corrections(db: State, user: User, list_id: Str) -> List<(VesselKey, Objection)> {
  claim every (key, it) in result {
    key.0 == list_id and may_know(db, user, key) and identical(db.objections.row(key), some(it))
  }

  claim every number: Int {
    if db.objections.row((list_id, number)) is not none and may_know(db, user, (list_id, number)) {
      any (key, _) in result { key.1 == number }
    }
  }

  claim every j in 0..result.size {
    every i in 0..j { result[i].0.1 < result[j].0.1 }
  }

  all = db.objections.all().under(list_id).to_list()
  prove every (key, _) in all { key.0 == list_id }
  prove every j in 0..all.size {
    every i in 0..j { all[i].0.1 < all[j].0.1 }
  }

  all.filter(((key, _)) => is_office(user) or acts_for(db, user, key))
}

// An officer may have been a representative, and one whom an earlier release promoted may still be.
fn has_part_in_correction(
  db: State,
  user_id: Str,
  vessel: state.Vessel,
  correction: Objection,
) -> Bool {
  correction.authors.has(user_id) or db.representatives.has((user_id, vessel.owner_id))
}

pub fn may_decide_correction(
  db: State,
  user: User,
  vessel: state.Vessel,
  correction: Objection,
) -> Bool {
  is_office(user) and not has_part_in_correction(db, user.id, vessel, correction)
}

// A correction that this officer may decide, on a list that's still provisional, and its vessel.
pub fn correction_to_decide(
  db: State,
  officer: Staff,
  tx: Tx,
  key: VesselKey,
) -> (Objection, state.Vessel) {
  _ = provisional(db, officer, key.0)
  correction = db.objections.get(key) else fail calls.not_found(withdrawn_objection)
  vessel = db.vessels.get(key) else panic("a published list keeps its vessels")
  if has_part_in_correction(db, tx.user_id, vessel, correction) {
    fail calls.forbidden("You have acted for this owner, so another officer has to decide.")
  }

  (correction, vessel)
}

// ## Transfers

// The transfers on a list that `user` may know of. The office has all of them.
pub fn transfers(db: State, user: User, list_id: Str) -> List<(TransferKey, Transfer)> {
  claim every (key, it) in result {
    key.0 == list_id
      and may_know_transfer(db, user, key)
      and identical(db.transfers.row(key), some(it))
  }

  claim every buyer: VesselNumber {
    every seller: VesselNumber {
      if db.transfers.row((list_id, buyer, seller)) is not none
          and may_know_transfer(db, user, (list_id, buyer, seller)) {
        any (key, _) in result { key == (list_id, buyer, seller) }
      }
    }
  }

  claim every j in 0..result.size {
    every i in 0..j { audit.is_before(result[i].0, result[j].0) }
  }

  all = db.transfers.all().under(list_id).to_list()
  prove every (key, _) in all { key.0 == list_id }
  prove every j in 0..all.size {
    every i in 0..j { audit.is_before(all[i].0, all[j].0) }
  }

  all.filter(((key, _)) => is_office(user) or is_party(db, user, key))
}

pub spec fn may_know_transfer(db: State, user: User, key: TransferKey) -> Bool {
  (list_id, buyer, seller) = key
  may_know(db, user, (list_id, buyer)) or may_know(db, user, (list_id, seller))
}

// Whether `user` acts for the buyer or the seller.
pub fn is_party(db: State, user: User, key: TransferKey) -> Bool {
  (list_id, buyer, seller) = key
  acts_for(db, user, (list_id, buyer)) or acts_for(db, user, (list_id, seller))
}

// The buyer and the seller of a transfer that has been lodged.
pub fn vessels_of(db: State, key: TransferKey) -> (state.Vessel, state.Vessel) {
  (list_id, buyer, seller) = key
  (
    db.vessels.get((list_id, buyer)) else panic("a published list keeps its vessels"),
    db.vessels.get((list_id, seller)) else panic("a published list keeps its vessels"),
  )
}

fn has_part_in_transfer(db: State, user_id: Str, key: TransferKey, transfer: Transfer) -> Bool {
  (buyer, seller) = vessels_of(db, key)
  transfer.authors.has(user_id)
    or (transfer.answer is some(answer) and answer.authors.has(user_id))
    or db.representatives.has((user_id, buyer.owner_id))
    or db.representatives.has((user_id, seller.owner_id))
}

pub fn may_decide_transfer(db: State, user: User, key: TransferKey, transfer: Transfer) -> Bool {
  is_office(user) and not has_part_in_transfer(db, user.id, key, transfer)
}

// A transfer that this officer may decide, on a list that's still provisional.
pub fn transfer_to_decide(db: State, officer: Staff, tx: Tx, key: TransferKey) -> Transfer {
  _ = provisional(db, officer, key.0)
  transfer = db.transfers.get(key) else fail calls.not_found(withdrawn_objection)
  if has_part_in_transfer(db, tx.user_id, key, transfer) {
    fail calls.forbidden(
      "You have acted for the buyer or the seller, so another officer has to decide."
    )
  }

  transfer
}
