// How a transfer's rows may change. `State.rules` makes these tests after every change.
import server/saved_state { Tx }
import ../share/stage { Stage }
import ./roles { Role }
import ./state { State, Transfer, TransferKey, Vessel }

// These read a key for themselves, so that a slip in access.stet can't change the rules as well.
fn stage_of(db: State, key: TransferKey) -> Stage? { db.lists.get(key.0)?.stage }
fn buyer_of(db: State, key: TransferKey) -> Vessel? { db.vessels.get((key.0, key.1)) }
fn seller_of(db: State, key: TransferKey) -> Vessel? { db.vessels.get((key.0, key.2)) }

fn acts_for(db: State, tx: Tx, side: Vessel?) -> Bool {
  side is some(vessel) and db.representatives.has((tx.user_id, vessel.owner_id))
}

// ## The buyer

pub fn has_rightful_pleas(before: State, after: State, tx: Tx) -> Bool {
  by_buyer = after.transfers.all_changes(before.transfers, (key, earlier, later) => {
    earlier?.authors == later?.authors or may_plead(before, tx, key, is_withdrawal: later is none)
  })

  by_buyer and after.transfer_grounds.all_changes(before.transfer_grounds, (key, _, text) => {
    may_plead(before, tx, key, is_withdrawal: text is none)
  })
}

// Whether this change may lodge, reword or withdraw a transfer.
fn may_plead(before: State, tx: Tx, key: TransferKey, is_withdrawal: Bool) -> Bool {
  acts_for(before, tx, buyer_of(before, key))
    and stage_of(before, key) is some(:provisional(deadline))
    and (is_withdrawal or tx.now < deadline)
    and before.transfers.get(key)?.decision is none
}

// A seller's answer and their seven days would mean nothing if either of these could be changed.
pub fn keeps_amount_and_date(before: State, after: State, tx: Tx) -> Bool {
  after.transfers.all_changes(before.transfers, (key, earlier, later) => match (earlier, later) {
    (none, some(lodged)) => lodged.lodged_at == tx.now and fits_records(before, key, lodged)
    (some(was), some(now)) => now.amount == was.amount and now.lodged_at == was.lodged_at
    (_, none) => true
  })
}

fn fits_records(db: State, key: TransferKey, transfer: Transfer) -> Bool {
  (_, buyer_number, seller_number) = key
  buyer_number != seller_number
    and buyer_of(db, key) is some(buyer)
    and seller_of(db, key) is some(seller)
    and transfer.amount <= seller.share
    and buyer.share + transfer.amount <= 1_000_000
}

// ## The seller

// An answer ends the seller's seven days, so nobody else may give one. It goes when the transfer
// does.
pub fn has_rightful_answers(before: State, after: State, tx: Tx) -> Bool {
  by_seller = after.transfers.all_changes(before.transfers, (key, earlier, later) => {
    later is none or earlier?.answer == later?.answer or may_answer(before, tx, key)
  })

  by_seller and after.answers.all_changes(before.answers, (key, _, text) => {
    if text is none { not after.transfers.has(key) } else { may_answer(before, tx, key) }
  })
}

fn may_answer(before: State, tx: Tx, key: TransferKey) -> Bool {
  acts_for(before, tx, seller_of(before, key))
    and not is_within_one_owner(before, key)
    and stage_of(before, key) is some(:provisional(_))
    and before.transfers.get(key) is some(transfer)
    and transfer.decision is none
}

pub fn hears_sellers(before: State, after: State, now: Moment) -> Bool {
  after.transfers.all_changes(before.transfers, (key, earlier, later) => {
    later?.decision?.verdict != :upheld
      or earlier?.decision == later?.decision
      or is_within_one_owner(before, key)
      or (earlier is some(waiting) and has_been_heard(waiting, now))
  })
}

// A seller can't answer while a transfer stands rejected, so that time doesn't count.
fn has_been_heard(transfer: Transfer, now: Moment) -> Bool {
  transfer.decision is none
    and (transfer.answer is not none
      or now >= (transfer.reopened_at else transfer.lodged_at) + 168h)
}

fn is_within_one_owner(db: State, key: TransferKey) -> Bool {
  buyer_of(db, key) is some(buyer) and seller_of(db, key)?.owner_id == buyer.owner_id
}

// ## Decisions

pub fn has_impartial_decisions(before: State, after: State, tx: Tx) -> Bool {
  after.buyer_replies.all_changes(before.buyer_replies, (key, _, _) => may_decide(before, tx, key))
    and after.seller_replies.all_changes(
      before.seller_replies,
      (key, _, _) => may_decide(before, tx, key),
    )
    and after.transfers.all_changes(before.transfers, (key, earlier, later) => {
      earlier?.decision == later?.decision or may_decide(before, tx, key)
    })
}

// Whether this change may decide a transfer, or take its decision back.
fn may_decide(before: State, tx: Tx, key: TransferKey) -> Bool {
  tx.role >= Role.officer.rank()
    and stage_of(before, key) is some(:provisional(_))
    and before.transfers.get(key) is some(transfer)
    and not transfer.authors.has(tx.user_id)
    and not (transfer.answer is some(answer) and answer.authors.has(tx.user_id))
    and not acts_for(before, tx, buyer_of(before, key))
    and not acts_for(before, tx, seller_of(before, key))
}

// The seller's seven days start again at `reopened_at`, so that's set by a reopening and nothing
// else.
pub fn signs_decisions(before: State, after: State, tx: Tx) -> Bool {
  after.transfers.all_changes(before.transfers, (_, earlier, later) => {
    transfer = later else return true
    is_reopened = earlier?.decision is not none and transfer.decision is none
    is_signed = transfer.decision is not some(decision)
      or earlier?.decision == decision
      or (decision.by == tx.user_id and decision.at == tx.now)
    is_signed
      and transfer.reopened_at == if is_reopened { some(tx.now) } else { earlier?.reopened_at }
  })
}

// ## Texts

pub fn records_authors(before: State, after: State, tx: Tx) -> Bool {
  are_kept = after.transfers.all_changes(before.transfers, (_, earlier, later) => {
    earlier is not some(was) or later is not some(now) or keeps_authors(was, now)
  })

  has_buyers = after.transfer_grounds.all_changes(before.transfer_grounds, (key, _, text) => {
    text is none or (after.transfers.get(key) is some(it) and it.authors.has(tx.user_id))
  })

  has_sellers = after.answers.all_changes(before.answers, (key, _, text) => {
    text is none or (after.transfers.get(key)?.answer is some(it) and it.authors.has(tx.user_id))
  })

  are_kept and has_buyers and has_sellers
}

fn keeps_authors(earlier: Transfer, later: Transfer) -> Bool {
  earlier.authors.all(id => later.authors.has(id))
    and (earlier.answer is not some(was)
      or (later.answer is some(now) and was.authors.all(id => now.authors.has(id))))
}

pub fn deletes_ended_texts(before: State, after: State) -> Bool {
  after.transfers.all_changes(before.transfers, (key, earlier, later) => {
    has_pleas = after.transfer_grounds.has(key) or after.answers.has(key)
    has_replies = after.buyer_replies.has(key) or after.seller_replies.has(key)
    (later is not none or not has_pleas)
      and (earlier?.decision is none or later?.decision is not none or not has_replies)
  })
}
