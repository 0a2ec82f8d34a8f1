// Transfers, which are objections that move share from one vessel to another: reading them, and
// what the buyer and the seller do with one.
import calls { Edit, Seen }
import server/backend { Tx, User }
import server/private_rows { Private }
import ../share/fleet { Amount, Transfer, Vessel, VesselNumber }
import ./access
import ./account
import ./figures
import ./notices
import ./objections { Statement, Verdict }
import ./state { Answer, State, TransferKey }

pub type Stance = state.Stance

const time_to_answer = 7 * 24h

// One side's text. `by` is the name of whoever sent it.
pub data Writing { text: Statement, by: Text, at: Moment }

// `by` is the officer's name. Between one owner's vessels there are only the reasons to the buyer.
pub data TransferRuling {
  verdict: Verdict,
  to_buyer: Statement?,
  to_seller: Statement?,
  by: Text,
  at: Moment,
}

// A transfer as someone saw it. What's only for one side is none for the other. A mutation that
// takes one refuses if any of it has changed since.
pub data TransferObjection {
  list_id: Text,
  buyer: Vessel,
  seller: Vessel,
  amount: Amount,
  grounds: Writing?,
  stance: Stance?,
  answer: Writing?,
  wait_ends: Moment?,  // none between one owner's vessels
  ruling: TransferRuling?,
  reopened_at: Moment?,
  is_live: Bool,  // false once its list is final or withdrawn
  may_decide: Bool,
}

pub fn key_of(seen: TransferObjection) -> TransferKey {
  (seen.list_id, seen.buyer.number, seen.seller.number)
}

pub data Ends { buyer: Int, seller: Int }

pub fn ends_of(key: TransferKey) -> Ends {
  (_, buyer, seller) = key
  Ends { buyer, seller }
}

// A member gets the transfers in which their owners buy or sell. An officer gets them all, with the
// texts only of the one that's `reviewed`, since one owner could write more than a reply can hold.
export query all(user: User, db: State, list_id: Text, reviewed: Ends?) -> List<TransferObjection> {
  _ = access.list(db, user, list_id)
  access.transfers(db, user, list_id).map(((key, saved)) => {
    whole = shown(db, user, key, saved)
    is_reviewed = reviewed == ends_of(key)
    if is_reviewed or access.is_party(db, user, key) { whole } else { without_texts(whole) }
  })
}

fn without_texts(transfer: TransferObjection) -> TransferObjection {
  ruling = transfer.ruling.map(it => TransferRuling { ..it, to_buyer: none, to_seller: none })
  TransferObjection { ..transfer, grounds: none, answer: none, ruling }
}

pub fn shown(db: State, user: User, key: TransferKey, saved: state.Transfer) -> TransferObjection {
  (list_id, buyer_number, seller_number) = key
  (buyer, seller) = access.vessels_of(db, key)
  lodged_by = saved.authors.first() else ""
  TransferObjection {
    list_id,
    buyer: figures.published_vessel(db, (list_id, buyer_number), buyer),
    seller: figures.published_vessel(db, (list_id, seller_number), seller),
    amount: saved.amount,
    grounds: writing(db, user, db.transfer_grounds.get(key), lodged_by, saved.lodged_at),
    stance: saved.answer?.stance,
    answer: if saved.answer is some(it) {
      writing(db, user, db.answers.get(key), it.by, it.at)
    } else {
      none
    },
    wait_ends: wait_ends(saved, buyer, seller),
    ruling: saved.decision.map(it => TransferRuling {
      verdict: it.verdict,
      to_buyer: readable(db, user, db.buyer_replies.get(key)),
      to_seller: readable(db, user, db.seller_replies.get(key)),
      by: account.name_of(db, it.by),
      at: it.at,
    }),
    reopened_at: saved.reopened_at,
    is_live: db.lists.get(list_id)?.stage is some(:provisional(_)),
    may_decide: access.may_decide_transfer(db, user, key, saved),
  }
}

// When a transfer can be upheld without its seller's answer. An owner doesn't wait for themselves.
pub fn wait_ends(saved: state.Transfer, buyer: state.Vessel, seller: state.Vessel) -> Moment? {
  if buyer.owner_id == seller.owner_id { return none }
  (saved.reopened_at else saved.lodged_at) + time_to_answer
}

// Someone who may not read a text isn't told who wrote it either.
fn writing(db: State, user: User, row: Private<Statement>?, by: Str, at: Moment) -> Writing? {
  Writing { text: try readable(db, user, row), by: account.name_of(db, by), at }
}

fn readable(db: State, user: User, row: Private<Statement>?) -> Statement? {
  stored = try row
  access.statement(db, user, stored)
}

// ## The buyer

export mutation lodge(
  user: User,
  edit db: State,
  edit tx: Tx,
  list_id: Text,
  transfer: Transfer,
  grounds: Statement,
) {
  buyer = access.vessel_to_object_for(db, user, list_id, transfer.buyer)
  objections.check_in_time(db, user, tx, list_id)
  seller = db.vessels.get((list_id, transfer.seller))
    else fail calls.invalid("There's no vessel {transfer.seller} on this list.")
  if transfer.seller == transfer.buyer { fail calls.invalid("Choose two different vessels.") }
  key: TransferKey = (list_id, transfer.buyer, transfer.seller)
  if db.transfers.has(key) {
    fail calls.invalid("There's already a transfer {route(buyer, seller)}.")
  }

  if fleet.refusal_of_amount(transfer.amount, buyer.share, seller.share) is some(problem) {
    fail calls.invalid(problem, field: "amount")
  }

  saved = state.Transfer { amount: transfer.amount, authors: [user.id], lodged_at: tx.now }
  db.transfers.insert(key, saved)
  db.transfer_grounds.put(key, Private(buyer.owner_id, grounds))
  news = "An objection asks for share to be moved {route(buyer, seller)}."
    + invitation_to_answer(saved, buyer, seller)
  notices.to_owners(db, edit tx, list_id, [seller.owner_id], "a transfer has been lodged", news)
}

// The seller is heard about the vessels and the amount, so only the text can change.
export mutation amend(
  user: User,
  edit db: State,
  edit tx: Tx,
  list_id: Text,
  buyer: VesselNumber,
  seller: VesselNumber,
  typed: Edit<Statement>,
) -> Statement {
  vessel = access.vessel_to_object_for(db, user, list_id, buyer)
  objections.check_in_time(db, user, tx, list_id)
  key: TransferKey = (list_id, buyer, seller)
  var saved = undecided(db, key)
  earlier = readable(db, user, db.transfer_grounds.get(key))
    else panic("a transfer is saved with its buyer's text")
  grounds = typed.over(earlier)
  if not saved.authors.has(user.id) { saved.authors.push(user.id) }
  db.transfers.put(key, saved)
  db.transfer_grounds.put(key, Private(vessel.owner_id, grounds))
  grounds
}

// As with any objection, this is allowed after the deadline too.
export mutation withdraw(user: User, edit db: State, edit tx: Tx, seen: Seen<TransferObjection>) {
  (key, list_id) = (key_of(seen.value), seen.value.list_id)
  _ = access.vessel_to_object_for(db, user, list_id, seen.value.buyer.number)
  seen.check_unchanged(shown(db, user, key, undecided(db, key)))
  db.transfers.remove(key)
  db.transfer_grounds.remove(key)
  db.answers.remove(key)
  (buyer, seller) = access.vessels_of(db, key)
  news = "The transfer {route(buyer, seller)} has been withdrawn."
  notices.to_owners(db, edit tx, list_id, [seller.owner_id], "a transfer has been withdrawn", news)
}

// ## The seller

// This is allowed after the deadline, since a transfer may be lodged at its last minute.
export mutation answer(
  user: User,
  edit db: State,
  edit tx: Tx,
  seen: Seen<TransferObjection>,
  stance: Stance,
  reasons: Statement,
) {
  key = key_of(seen.value)
  seller = access.vessel_to_answer_for(db, user, seen.value.list_id, seen.value.seller.number)
  saved = undecided(db, key)
  current = shown(db, user, key, saved)
  if current.wait_ends is none {
    fail calls.invalid("A transfer between one owner's vessels needs no answer.")
  }

  seen.check_unchanged(current)
  var authors: List<Text> = saved.answer?.authors else []
  if not authors.has(user.id) { authors.push(user.id) }
  given = Answer { stance, authors, by: user.id, at: tx.now }
  db.transfers.put(key, state.Transfer { ..saved, answer: given })
  db.answers.put(key, Private(seller.owner_id, reasons))
}

// ## What the steps share

fn undecided(db: State, key: TransferKey) -> state.Transfer {
  saved = db.transfers.get(key) else fail calls.not_found(access.withdrawn_objection)
  if saved.decision is not none { fail calls.invalid(objections.already_decided) }
  saved
}

pub fn route(buyer: state.Vessel, seller: state.Vessel) -> Text {
  "from {seller.name} to {buyer.name}"
}

// A sentence for the end of a mail, if the seller has yet to be heard.
pub fn invitation_to_answer(
  saved: state.Transfer,
  buyer: state.Vessel,
  seller: state.Vessel,
) -> Text {
  if saved.answer is not none { return "" }
  time = notices.in_icelandic_time(wait_ends(saved, buyer, seller) else return "")
  " The seller may agree or dispute it. The office needn't wait for that after {time}."
}
