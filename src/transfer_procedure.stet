// How a transfer's rows may change. `State.rules` makes these tests after every change.
import server/saved_state { Tx }
import ./state { State, Transfer, TransferKey }

fn acts_for(db: State, tx: Tx, list_id: Str, number: Int) -> Bool {
  db.vessels.get((list_id, number)) is some(vessel)
    and db.representatives.has((tx.user_id, vessel.owner_id))
}

// ## The buyer

pub fn has_rightful_pleas(before: State, after: State, tx: Tx) -> Bool {
  by_buyer = after.transfers.all_changes(before.transfers, (key, earlier, later) => {
    earlier?.authors == later?.authors or may_plead(before, tx, key, is_withdrawal: later is none)
  })

  by_buyer and after.transfer_grounds.all_changes(before.transfer_grounds, (key, _, text) => {
    may_plead(before, tx, key, is_withdrawal: text is none)
  })
}

// Whether this change may lodge, reword or withdraw a transfer.
fn may_plead(before: State, tx: Tx, key: TransferKey, is_withdrawal: Bool) -> Bool {
  acts_for(before, tx, key.0, key.1)
    and before.lists.get(key.0)?.stage is some(:provisional(deadline))
    and (is_withdrawal or tx.now < deadline)
}

// A seller's answer and their seven days would mean nothing if either of these could be changed.
pub fn keeps_amount_and_date(before: State, after: State, tx: Tx) -> Bool {
  after.transfers.all_changes(before.transfers, (key, earlier, later) => match (earlier, later) {
    (none, some(lodged)) => lodged.lodged_at == tx.now and fits_records(before, key, lodged)
    (some(was), some(now)) => now.amount == was.amount and now.lodged_at == was.lodged_at
    (_, none) => true
  })
}

fn fits_records(db: State, key: TransferKey, transfer: Transfer) -> Bool {
  key.1 != key.2
    and db.vessels.get((key.0, key.1)) is some(buyer)
    and db.vessels.get((key.0, key.2)) is some(seller)
    and transfer.amount <= seller.share
    and buyer.share + transfer.amount <= 1_000_000
}

// ## Texts

pub fn records_authors(before: State, after: State, tx: Tx) -> Bool {
  are_kept = after.transfers.all_changes(before.transfers, (_, earlier, later) => {
    earlier is not some(was) or later is not some(now) or was.authors.all(id => now.authors.has(id))
  })

  are_kept and after.transfer_grounds.all_changes(before.transfer_grounds, (key, _, text) => {
    text is none or (after.transfers.get(key) is some(it) and it.authors.has(tx.user_id))
  })
}

pub fn deletes_ended_texts(before: State, after: State) -> Bool {
  after.transfers.all_changes(before.transfers, (key, _, later) => {
    later is not none or not after.transfer_grounds.has(key)
  })
}
