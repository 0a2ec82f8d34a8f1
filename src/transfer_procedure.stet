// How a transfer's rows may change. `State.rules` makes these tests after every change.
import server/saved_state { Tx }
import ./state { State, Transfer, TransferKey }

fn acts_for(db: State, tx: Tx, list_id: Str, number: Int) -> Bool {
  db.vessels.get((list_id, number)) is some(vessel)
    and db.representatives.has((tx.user_id, vessel.owner_id))
}

// ## The buyer

pub fn has_rightful_pleas(before: State, after: State, tx: Tx) -> Bool {
  by_buyer = after.transfers.all_changes(before.transfers, (key, earlier, later) => {
    earlier?.authors == later?.authors or may_plead(before, tx, key, is_withdrawal: later is none)
  })

  by_buyer and after.transfer_grounds.all_changes(before.transfer_grounds, (key, _, text) => {
    may_plead(before, tx, key, is_withdrawal: text is none)
  })
}

// Whether this change may lodge, reword or withdraw a transfer.
fn may_plead(before: State, tx: Tx, key: TransferKey, is_withdrawal: Bool) -> Bool {
  acts_for(before, tx, key.0, key.1)
    and before.lists.get(key.0)?.stage is some(:provisional(deadline))
    and (is_withdrawal or tx.now < deadline)
}

// A seller's answer and their seven days would mean nothing if either of these could be changed.
pub fn keeps_amount_and_date(before: State, after: State, tx: Tx) -> Bool {
  after.transfers.all_changes(before.transfers, (key, earlier, later) => match (earlier, later) {
    (none, some(lodged)) => lodged.lodged_at == tx.now and fits_records(before, key, lodged)
    (some(was), some(now)) => now.amount == was.amount and now.lodged_at == was.lodged_at
    (_, none) => true
  })
}

fn fits_records(db: State, key: TransferKey, transfer: Transfer) -> Bool {
  key.1 != key.2
    and db.vessels.get((key.0, key.1)) is some(buyer)
    and db.vessels.get((key.0, key.2)) is some(seller)
    and transfer.amount <= seller.share
    and buyer.share + transfer.amount <= 1_000_000
}

// ## The seller

// An answer ends the seller's seven days, so nobody else may give one. It goes when the transfer does.
pub fn has_rightful_answers(before: State, after: State, tx: Tx) -> Bool {
  by_seller = after.transfers.all_changes(before.transfers, (key, earlier, later) => {
    later is none or earlier?.answer == later?.answer or may_answer(before, tx, key)
  })

  by_seller and after.answers.all_changes(before.answers, (key, _, text) => {
    if text is none { not after.transfers.has(key) } else { may_answer(before, tx, key) }
  })
}

fn may_answer(before: State, tx: Tx, key: TransferKey) -> Bool {
  acts_for(before, tx, key.0, key.2)
    and not is_within_one_owner(before, key)
    and before.lists.get(key.0)?.stage is some(:provisional(_))
    and before.transfers.has(key)
}

fn is_within_one_owner(db: State, key: TransferKey) -> Bool {
  db.vessels.get((key.0, key.1)) is some(buyer)
    and db.vessels.get((key.0, key.2))?.owner_id == buyer.owner_id
}

// ## Texts

pub fn records_authors(before: State, after: State, tx: Tx) -> Bool {
  are_kept = after.transfers.all_changes(before.transfers, (_, earlier, later) => {
    earlier is not some(was) or later is not some(now) or keeps_authors(was, now)
  })

  has_buyers = after.transfer_grounds.all_changes(before.transfer_grounds, (key, _, text) => {
    text is none or (after.transfers.get(key) is some(it) and it.authors.has(tx.user_id))
  })

  has_sellers = after.answers.all_changes(before.answers, (key, _, text) => {
    text is none or (after.transfers.get(key)?.answer is some(it) and it.authors.has(tx.user_id))
  })

  are_kept and has_buyers and has_sellers
}

fn keeps_authors(earlier: Transfer, later: Transfer) -> Bool {
  earlier.authors.all(id => later.authors.has(id))
    and (earlier.answer is not some(was)
      or (later.answer is some(now) and was.authors.all(id => now.authors.has(id))))
}

pub fn deletes_ended_texts(before: State, after: State) -> Bool {
  after.transfers.all_changes(before.transfers, (key, _, later) => {
    later is not none or not (after.transfer_grounds.has(key) or after.answers.has(key))
  })
}
