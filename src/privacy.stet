// Proves that an objection makes no difference to what anyone is sent, unless they're in the office
// or act for its owner, or for a transfer's seller. Nor do one side's texts make any to the other.
// That holds at every stage of a list. Nothing calls this code.
//
// Each proof makes a call, swaps the secret for any other or for none, and makes the call again.
// Add any new export that members may call, if it's given the State.
import calls { Edit, Seen }
import server/backend { Now, Tx, User }
import server/private_rows { Private }
import server/store
import ../share/fleet { Transfer, VesselNumber }
import ./access
import ./account
import ./audit
import ./lists
import ./objections
import ./roles { Role }
import ./state { State, Statement, TransferKey, VesselKey }
import ./transfers { Ends, Stance, TransferObjection }

// What one owner wrote, and what the office wrote to them.
pub data Texts { own: Private<Statement>?, reply: Private<Statement>? }

// All that's saved of a correction, a transfer or one side of it. A part is none if it has no row.
pub type Secret =
  | correction(key: VesselKey, row: state.Objection?, texts: Texts)
  | transfer(key: TransferKey, row: state.Transfer?, buyers: Texts, sellers: Texts)
  | buyers_texts(key: TransferKey, texts: Texts)
  | sellers_texts(key: TransferKey, texts: Texts)

fn replace_secret(edit db: State, secret: Secret) {
  match secret {
    :correction(key, row, texts) => {
      set(edit db.objections, key, row)
      set(edit db.grounds, key, texts.own)
      set(edit db.replies, key, texts.reply)
    }
    :transfer(key, row, buyers, sellers) => {
      set(edit db.transfers, key, row)
      replace_buyers(edit db, key, buyers)
      replace_sellers(edit db, key, sellers)
    }
    :buyers_texts(key, texts) => replace_buyers(edit db, key, texts)
    :sellers_texts(key, texts) => replace_sellers(edit db, key, texts)
  }
}

fn replace_buyers(edit db: State, key: TransferKey, texts: Texts) {
  set(edit db.transfer_grounds, key, texts.own)
  set(edit db.buyer_replies, key, texts.reply)
}

fn replace_sellers(edit db: State, key: TransferKey, texts: Texts) {
  set(edit db.answers, key, texts.own)
  set(edit db.seller_replies, key, texts.reply)
}

fn set<K: store.SavedKey, V: Copy + Owned>(edit table: store.Table<K, V>, key: K, row: V?) {
  if row is some(it) { table.put(key, it) } else { table.remove(key) }
}

// This calls nothing in access.stet, or a mistake there would change the rule along with the code.
fn is_outsider(db: State, user: User, secret: Secret) -> Bool {
  user.role < Role.officer.rank() and match secret {
    :correction(key, _, _) => not acts_for(db, user, key)
    :transfer((list_id, buyer, seller), _, _, _) =>
      not (acts_for(db, user, (list_id, buyer)) or acts_for(db, user, (list_id, seller)))
    :buyers_texts(key, texts) => {
      (list_id, buyer, _) = key
      saved = Texts { own: db.transfer_grounds.get(key), reply: db.buyer_replies.get(key) }
      is_other_side(db, user, (list_id, buyer), saved, texts)
    }
    :sellers_texts(key, texts) => {
      (list_id, _, seller) = key
      saved = Texts { own: db.answers.get(key), reply: db.seller_replies.get(key) }
      is_other_side(db, user, (list_id, seller), saved, texts)
    }
  }
}

fn acts_for(db: State, user: User, key: VesselKey) -> Bool {
  db.vessels.get(key) is some(vessel) and db.representatives.has((user.id, vessel.owner_id))
}

// `State.invariants` has it that a side's texts are saved as its vessel's owner's.
fn is_other_side(db: State, user: User, side: VesselKey, saved: Texts, swapped: Texts) -> Bool {
  owner_id = db.vessels.get(side)?.owner_id else return false
  not acts_for(db, user, side) and saved.belong_to(owner_id) and swapped.belong_to(owner_id)
}

fn Texts.belong_to(self, owner_id: Str) -> Bool {
  (@own is none or @own?.owner == owner_id) and (@reply is none or @reply?.owner == owner_id)
}

type Outcome<T, E> = replied(T) | refused(E)

fn outcome<T, E>(query: fn() -> T fails E) -> Outcome<T, E> {
  :replied(query() catch refusal { return :refused(refusal) })
}

pub fn list_screen_keeps_secret(
  edit db: State,
  user: User,
  now: Now,
  list_id: Text,
  secret: Secret,
) -> ProofOnly<Bool> fails nothing {
  claim result

  if not is_outsider(db, user, secret) { return proof_only(true) }
  sheet = outcome(() => lists.one(user, db, list_id))
  is_open = outcome(() => lists.takes_objections(user, db, now, list_id))
  replace_secret(edit db, secret)
  later_sheet = outcome(() => lists.one(user, db, list_id))
  later_is_open = outcome(() => lists.takes_objections(user, db, now, list_id))
  proof_only(identical(sheet, later_sheet) and identical(is_open, later_is_open))
}

pub fn corrections_keep_secret(
  edit db: State,
  user: User,
  list_id: Text,
  secret: Secret,
) -> ProofOnly<Bool> fails nothing {
  claim result

  if not is_outsider(db, user, secret) { return proof_only(true) }
  before = outcome(() => objections.all(user, db, list_id))
  replace_secret(edit db, secret)
  after = outcome(() => objections.all(user, db, list_id))
  proof knows_of_the_same_corrections(old db, db, user, list_id)
  proof_only(identical(before, after))
}

pub fn transfers_keep_secret(
  edit db: State,
  user: User,
  list_id: Text,
  reviewed: Ends?,
  secret: Secret,
) -> ProofOnly<Bool> fails nothing {
  claim result

  if not is_outsider(db, user, secret) { return proof_only(true) }
  before = outcome(() => transfers.all(user, db, list_id, reviewed))
  replace_secret(edit db, secret)
  after = outcome(() => transfers.all(user, db, list_id, reviewed))
  proof knows_of_the_same_transfers(old db, db, user, list_id)
  proof_only(identical(before, after))
}

pub fn home_screen_keeps_secret(edit db: State, user: User, secret: Secret) -> ProofOnly<Bool>
    fails nothing {
  claim result

  if not is_outsider(db, user, secret) { return proof_only(true) }
  before =
    outcome(() => (lists.all(user, db), lists.own_owners(user, db), account.my_name(user, db)))
  replace_secret(edit db, secret)
  after =
    outcome(() => (lists.all(user, db), lists.own_owners(user, db), account.my_name(user, db)))
  prove every id: Text {
    identical(access.corrections(old db, user, id), access.corrections(db, user, id))
  } by {
    knows_of_the_same_corrections(old db, db, user, id)
  }

  prove every id: Text {
    identical(access.transfers(old db, user, id), access.transfers(db, user, id))
  } by {
    knows_of_the_same_transfers(old db, db, user, id)
  }

  proof_only(identical(before, after))
}

pub type CorrectionWrite =
  | lodge(list_id: Text, number: VesselNumber, plea: objections.Plea)
  | amend(list_id: Text, number: VesselNumber, typed: Edit<objections.Plea>)
  | withdraw(seen: Seen<objections.CorrectionObjection>)

fn reply_to_correction(
  write: CorrectionWrite,
  user: User,
  edit db: State,
  edit tx: Tx,
) -> objections.Plea? {
  match write {
    :lodge(list_id, number, plea) => objections.lodge(user, edit db, edit tx, list_id, number, plea)
    :amend(list_id, number, typed) =>
      return objections.amend(user, edit db, edit tx, list_id, number, typed)
    :withdraw(seen) => objections.withdraw(user, edit db, seen)
  }

  none
}

// A refusal such as "There's already an objection" would give it away.
pub fn correction_writes_keep_secret(
  edit one: State,
  edit other: State,
  edit tx: Tx,
  user: User,
  write: CorrectionWrite,
  secret: Secret,
) -> ProofOnly<Bool> fails nothing {
  proved require identical(one, other)
  claim result

  if not is_outsider(one, user, secret) { return proof_only(true) }
  replace_secret(edit other, secret)
  without = outcome(() => reply_to_correction(write, user, edit one, edit tx))
  with_it = outcome(() => reply_to_correction(write, user, edit other, edit tx))
  proof_only(identical(without, with_it))
}

pub type TransferWrite =
  | lodge(list_id: Text, transfer: Transfer, grounds: Statement)
  | amend(list_id: Text, buyer: VesselNumber, seller: VesselNumber, typed: Edit<Statement>)
  | withdraw(seen: Seen<TransferObjection>)
  | answer(seen: Seen<TransferObjection>, stance: Stance, reasons: Statement)

fn reply_to_transfer(write: TransferWrite, user: User, edit db: State, edit tx: Tx) -> Statement? {
  match write {
    :lodge(list_id, transfer, grounds) =>
      transfers.lodge(user, edit db, edit tx, list_id, transfer, grounds)
    :amend(list_id, buyer, seller, typed) =>
      return transfers.amend(user, edit db, edit tx, list_id, buyer, seller, typed)
    :withdraw(seen) => transfers.withdraw(user, edit db, edit tx, seen)
    :answer(seen, stance, reasons) =>
      transfers.answer(user, edit db, edit tx, seen, stance, reasons)
  }

  none
}

pub fn transfer_writes_keep_secret(
  edit one: State,
  edit other: State,
  edit tx: Tx,
  user: User,
  write: TransferWrite,
  secret: Secret,
) -> ProofOnly<Bool> fails nothing {
  proved require identical(one, other)
  claim result

  if not is_outsider(one, user, secret) { return proof_only(true) }
  replace_secret(edit other, secret)
  without = outcome(() => reply_to_transfer(write, user, edit one, edit tx))
  with_it = outcome(() => reply_to_transfer(write, user, edit other, edit tx))
  proof_only(identical(without, with_it))
}

proof fn knows_of_the_same_corrections(one: State, other: State, user: User, list_id: Str) {
  require identical(one.vessels, other.vessels),
    identical(one.representatives, other.representatives)
  require every key: VesselKey {
    not access.may_know(one, user, key)
      or identical(one.objections.row(key), other.objections.row(key))
  }

  claim identical(access.corrections(one, user, list_id), access.corrections(other, user, list_id))

  these = access.corrections(one, user, list_id)
  those = access.corrections(other, user, list_id)

  same_members_sorted(these, those, (a, b) => a.0.1 < b.0.1)
}

proof fn knows_of_the_same_transfers(one: State, other: State, user: User, list_id: Str) {
  require identical(one.vessels, other.vessels),
    identical(one.representatives, other.representatives)
  require every key: TransferKey {
    not access.may_know_transfer(one, user, key)
      or identical(one.transfers.row(key), other.transfers.row(key))
  }

  claim identical(access.transfers(one, user, list_id), access.transfers(other, user, list_id))

  these = access.transfers(one, user, list_id)
  those = access.transfers(other, user, list_id)

  same_members_sorted(these, those, (a, b) => audit.is_before(a.0, b.0))
}
