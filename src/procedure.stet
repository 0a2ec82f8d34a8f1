// The longer tests that `State.rules` and `State.invariants` make.
import server/saved_state { Tx }
import ../share/stage { Stage }
import ./roles { Role }
import ./state { Objection, Publication, State, VesselKey }

// A list that doesn't exist has no stage.
pub fn may_follow(earlier: Stage?, later: Stage?, now: Moment) -> Bool {
  match (earlier, later) {
    (none, some(:draft)) | (some(:draft), none | some(:provisional(_))) => true
    (some(:provisional(promised)), some(:provisional(deadline))) => deadline >= promised
    (some(:provisional(deadline)), some(:final)) => now >= deadline
    (some(:provisional(_)), some(:withdrawn(_))) => true
    else => earlier == later
  }
}

// Whether the two differ only in what the office has done with them.
pub fn asks_the_same(earlier: Objection?, later: Objection?) -> Bool {
  earlier?.share == later?.share
    and earlier?.authors == later?.authors
    and earlier?.lodged_at == later?.lodged_at
}

// Whether this change may lodge, reword or withdraw the objection about a vessel.
pub fn may_plead(before: State, tx: Tx, key: VesselKey, is_withdrawal: Bool) -> Bool {
  before.vessels.get(key) is some(vessel)
    and before.representatives.has((tx.user_id, vessel.owner_id))
    and before.lists.get(key.0)?.stage is some(:provisional(deadline))
    and (is_withdrawal or tx.now < deadline)
    and before.objections.get(key)?.decision is none
}

// Whether this change may decide the objection about a vessel, or take its decision back.
pub fn may_decide(before: State, tx: Tx, key: VesselKey) -> Bool {
  tx.role >= Role.officer.rank()
    and before.lists.get(key.0)?.stage is some(:provisional(_))
    and before.objections.get(key) is some(objection)
    and not objection.authors.has(tx.user_id)
    and before.vessels.get(key) is some(vessel)
    and not before.representatives.has((tx.user_id, vessel.owner_id))
}

// This reads each vessel's share from the tables, apart from the code that gathers the corrections.
pub fn follows_decisions(db: State, list_id: Str) -> Bool {
  vessels = db.finals.get(list_id)?.figures.vessels() else return false
  db.objections.all().under(list_id).values().all(objection => objection.decision is not none)
    and vessels.size == db.vessels.count_under(list_id)
    and vessels.all(vessel => {
      key: VesselKey = (list_id, vessel.number)
      objection = db.objections.get(key)
      is_upheld = objection?.decision?.verdict == :upheld
      vessel.share == if is_upheld { objection?.share } else { db.vessels.get(key)?.share }
    })
}

// This adds the figures up for itself, and takes nothing from the code that worked them out.
pub fn is_sound(publication: Publication?) -> Bool {
  Publication { terms, figures, .. } = publication else return true
  totals = figures.holdings.map(holding => holding.quotas.sum(quota => quota.kg))
  figures.unassigned >= 0
    and totals.sum() + figures.unassigned == terms.allowed_catch
    and totals.all(total => total * 10_000 <= terms.allowed_catch * terms.cap.units)
}
