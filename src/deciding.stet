// The office's decisions. None of them changes a figure until the final list is published.
import calls { Seen }
import server/backend { Now, Staff, Tx, User }
import server/private_rows { Private }
import ./access
import ./audit
import ./notices
import ./objections { CorrectionObjection, Statement, Verdict }
import ./state { Decision, State, TransferKey, VesselKey }
import ./transfers { Ends, TransferObjection }

// ## Corrections

export mutation decide(
  officer: Staff,
  edit db: State,
  edit tx: Tx,
  seen: Seen<CorrectionObjection>,
  verdict: Verdict,
  reply: Statement,
) {
  // This is all that a decision does to the final list, so what came before it can't matter.
  claim if succeeds {
    every key: VesselKey {
      audit.upheld_share(db, key)
        == if key != (seen.value.list_id, seen.value.vessel.number) {
          audit.upheld_share(old db, key)
        } else if verdict is :upheld {
          some(seen.value.plea.share)
        } else {
          none
        }
    }
  }

  claim identical(db.provisionals, old db.provisionals)
    and identical(db.transfers, old db.transfers)

  key: VesselKey = (seen.value.list_id, seen.value.vessel.number)
  (saved, vessel) = access.correction_to_decide(db, officer, tx, key)
  if saved.decision is not none {
    fail calls.invalid("This objection has already been decided.")
  }

  seen.check_unchanged(objections.shown(db, User.of_staff(officer), key, saved))
  decision = Decision { verdict, by: tx.user_id, at: tx.now }
  db.objections.put(key, state.Objection { ..saved, decision })
  db.replies.put(key, Private(vessel.owner_id, reply))
  news = "The office has decided your objection about {vessel.name}."
  notices.to_owners(db, edit tx, key.0, [vessel.owner_id], "your objection has been decided", news)
}

// Takes a decision back, as when it was a slip. The owner is shown that this was done.
export mutation reopen(
  officer: Staff,
  edit db: State,
  edit tx: Tx,
  seen: Seen<CorrectionObjection>,
) {
  key: VesselKey = (seen.value.list_id, seen.value.vessel.number)
  (saved, vessel) = access.correction_to_decide(db, officer, tx, key)
  if saved.decision is none {
    fail calls.invalid("This objection is already waiting for a decision.")
  }

  seen.check_unchanged(objections.shown(db, User.of_staff(officer), key, saved))
  db.objections.put(key, state.Objection { ..saved, decision: none, reopened_at: tx.now })
  db.replies.remove(key)
  news = "The office has taken back its decision about {vessel.name}, and will decide again."
  notices.to_owners(db, edit tx, key.0, [vessel.owner_id], "your objection has been reopened", news)
}

// ## Transfers

// The undecided transfers whose seller's time is up. As with `lists.takes_objections`, this is
// apart from the transfers themselves, since a page has it run every few seconds.
export query ended_waits(officer: Staff, db: State, now: Now, list_id: Text) -> List<Ends> {
  ended = access.transfers(db, User.of_staff(officer), list_id).filter(((key, saved)) => {
    (buyer, seller) = access.vessels_of(db, key)
    saved.decision is none and transfers.wait_ends(saved, buyer, seller) is some(end) and now >= end
  })

  ended.map(((key, _)) => transfers.ends_of(key))
}

// This looks at no other objection. Whether those that are upheld fit together is only asked of the
// final list, or else the order of deciding would matter.
export mutation decide_transfer(
  officer: Staff,
  edit db: State,
  edit tx: Tx,
  seen: Seen<TransferObjection>,
  verdict: Verdict,
  to_buyer: Statement,
  to_seller: Statement?,
) {
  claim if succeeds {
    every key: TransferKey {
      audit.upheld_amount(db, key)
        == if key != (seen.value.list_id, seen.value.buyer.number, seen.value.seller.number) {
          audit.upheld_amount(old db, key)
        } else if verdict is :upheld {
          some(seen.value.amount)
        } else {
          none
        }
    }
  }

  claim identical(db.provisionals, old db.provisionals)
    and identical(db.objections, old db.objections)

  key = transfers.key_of(seen.value)
  saved = access.transfer_to_decide(db, officer, tx, key)
  if saved.decision is not none {
    fail calls.invalid("This objection has already been decided.")
  }

  seen.check_unchanged(transfers.shown(db, User.of_staff(officer), key, saved))
  (buyer, seller) = access.vessels_of(db, key)
  if (to_seller is none) != (buyer.owner_id == seller.owner_id) {
    fail calls.invalid("Give each owner one set of reasons.")
  }

  if verdict is :upheld
      and saved.answer is none
      and transfers.wait_ends(saved, buyer, seller) is some(end)
      and tx.now < end {
    time = notices.in_icelandic_time(end)
    fail calls.invalid("The seller hasn't answered, so this can't be upheld until {time}.")
  }

  decision = Decision { verdict, by: tx.user_id, at: tx.now }
  db.transfers.put(key, state.Transfer { ..saved, decision })
  db.buyer_replies.put(key, Private(buyer.owner_id, to_buyer))
  if to_seller is some(reply) { db.seller_replies.put(key, Private(seller.owner_id, reply)) }
  news = "The office has decided the transfer {transfers.route(buyer, seller)}."
  both = [buyer.owner_id, seller.owner_id]
  notices.to_owners(db, edit tx, key.0, both, "a transfer has been decided", news)
}

// The seller's answer is kept. If there's none, their seven days start again.
export mutation reopen_transfer(
  officer: Staff,
  edit db: State,
  edit tx: Tx,
  seen: Seen<TransferObjection>,
) {
  key = transfers.key_of(seen.value)
  saved = access.transfer_to_decide(db, officer, tx, key)
  if saved.decision is none {
    fail calls.invalid("This objection is already waiting for a decision.")
  }

  seen.check_unchanged(transfers.shown(db, User.of_staff(officer), key, saved))
  reopened = state.Transfer { ..saved, decision: none, reopened_at: tx.now }
  db.transfers.put(key, reopened)
  db.buyer_replies.remove(key)
  db.seller_replies.remove(key)
  (buyer, seller) = access.vessels_of(db, key)
  news = "The office will decide the transfer {transfers.route(buyer, seller)} again."
    + transfers.invitation_to_answer(reopened, buyer, seller)
  both = [buyer.owner_id, seller.owner_id]
  notices.to_owners(db, edit tx, key.0, both, "a transfer has been reopened", news)
}
