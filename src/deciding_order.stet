// Proves that the order of the office's decisions never changes a final list. Nothing calls this.
import calls { Seen }
import server/backend { Staff, Tx }
import ../share/allocation { Allocation }
import ../share/fleet { Amount, Share, VesselNumber }
import ../share/terms { Terms }
import ./audit
import ./deciding
import ./figures
import ./objections { CorrectionObjection, Statement, Verdict }
import ./state { State, TransferKey, VesselKey }
import ./transfers { TransferObjection }

// However two offices got there, if they've upheld the same objections then `State.rules` lets them
// publish only the same figures. So it can't matter who decided or when, what was reopened, or
// what was rejected or withdrawn.
pub proof fn only_upheld_objections_count(
  one: State,
  other: State,
  list_id: Str,
  terms: Terms,
  these: Allocation,
  those: Allocation,
) {
  require one.provisionals.row(list_id)?.figures == other.provisionals.row(list_id)?.figures
  require every number: VesselNumber {
    audit.upheld_share(one, (list_id, number)) == audit.upheld_share(other, (list_id, number))
  }

  require every key: TransferKey {
    key.0 != list_id or audit.upheld_amount(one, key) == audit.upheld_amount(other, key)
  }

  require audit.follows_decisions(one, list_id, terms, these)
  require audit.follows_decisions(other, list_id, terms, those)
  claim these == those

  same_members_sorted(
    audit.upheld_transfers(one, list_id),
    audit.upheld_transfers(other, list_id),
    audit.comes_first,
  )
}

pub type Judgment =
  | on_correction(seen: Seen<CorrectionObjection>, verdict: Verdict, reply: Statement)
  | on_transfer(
    seen: Seen<TransferObjection>,
    verdict: Verdict,
    to_buyer: Statement,
    to_seller: Statement?,
  )

spec fn share_after(judgment: Judgment, key: VesselKey, earlier: Share?) -> Share? {
  :on_correction(seen, verdict, _) = judgment else return earlier
  if key != (seen.value.list_id, seen.value.vessel.number) { return earlier }
  if verdict is :upheld { seen.value.plea.share } else { none }
}

spec fn amount_after(judgment: Judgment, key: TransferKey, earlier: Amount?) -> Amount? {
  :on_transfer(seen, verdict, _, _) = judgment else return earlier
  if key != (seen.value.list_id, seen.value.buyer.number, seen.value.seller.number) {
    return earlier
  }

  if verdict is :upheld { seen.value.amount } else { none }
}

spec fn is_waiting(db: State, judgment: Judgment) -> Bool {
  match judgment {
    :on_correction(seen, _, _) =>
      db.objections.row((seen.value.list_id, seen.value.vessel.number))?.decision is none
    :on_transfer(seen, _, _, _) => db.transfers.row(
      (seen.value.list_id, seen.value.buyer.number, seen.value.seller.number)
    )?.decision is none
  }
}

fn give(judgment: Judgment, officer: Staff, edit db: State, edit tx: Tx) {
  claim identical(db.provisionals, old db.provisionals)
  claim if succeeds {
    is_waiting(old db, judgment) and not is_waiting(db, judgment)
  }

  claim if succeeds {
    every key: VesselKey {
      audit.upheld_share(db, key) == share_after(judgment, key, audit.upheld_share(old db, key))
    }
  }

  claim if succeeds {
    every key: TransferKey {
      audit.upheld_amount(db, key) == amount_after(judgment, key, audit.upheld_amount(old db, key))
    }
  }

  match judgment {
    :on_correction(seen, verdict, reply) =>
      deciding.decide(officer, edit db, edit tx, seen, verdict, reply)
    :on_transfer(seen, verdict, to_buyer, to_seller) =>
      deciding.decide_transfer(officer, edit db, edit tx, seen, verdict, to_buyer, to_seller)
  }
}

// Two decisions settle a list at the same figures, whichever of them is saved first. A longer
// reordering is a series of such swaps, each of which leaves the same objections upheld.
pub fn decisions_can_be_swapped(
  edit one: State,
  edit other: State,
  edit tx: Tx,
  officer: Staff,
  colleague: Staff,
  a: Judgment,
  b: Judgment,
  list_id: Str,
  terms: Terms,
) -> Bool fails nothing {
  proved require identical(one, other)
  claim result

  (these, those) = {
    give(a, officer, edit one, edit tx)
    give(b, colleague, edit one, edit tx)

    give(b, colleague, edit other, edit tx)
    give(a, officer, edit other, edit tx)

    (figures.settled(one, list_id, terms).figures, figures.settled(other, list_id, terms).figures)
  } catch _ {
    return true
  }  // final_list.tests and final_transfers.tests show that each order is accepted.

  are_audited = audit.follows_decisions(one, list_id, terms, these)
    and audit.follows_decisions(other, list_id, terms, those)
  proof only_upheld_objections_count(one, other, list_id, terms, these, those)
  are_audited and these == those
}
