// The office's decisions. None of them changes a figure until the final list is published.
import calls { Seen }
import server/backend { Staff, Tx, User }
import server/private_rows { Private }
import ./access
import ./audit
import ./notices
import ./objections { Objection, Statement, Verdict }
import ./state { Decision, State, VesselKey }

export mutation decide(
  officer: Staff,
  edit db: State,
  edit tx: Tx,
  seen: Seen<Objection>,
  verdict: Verdict,
  reply: Statement,
) {
  // This is all that a decision does to the final list, so what came before it can't matter.
  claim if succeeds {
    every key: VesselKey {
      audit.upheld_share(db, key)
        == if key != (seen.value.list_id, seen.value.vessel.number) {
          audit.upheld_share(old db, key)
        } else if verdict is :upheld {
          some(seen.value.plea.share)
        } else {
          none
        }
    }
  }

  claim identical(db.provisionals, old db.provisionals)

  key: VesselKey = (seen.value.list_id, seen.value.vessel.number)
  (saved, vessel) = access.objection_to_decide(db, officer, tx, key)
  if saved.decision is not none {
    fail calls.invalid("This objection has already been decided.")
  }

  seen.check_unchanged(objections.shown(db, User.of_staff(officer), key, saved))
  decision = Decision { verdict, by: tx.user_id, at: tx.now }
  db.objections.put(key, state.Objection { ..saved, decision })
  db.replies.put(key, Private(vessel.owner_id, reply))
  news = "The office has decided your objection about {vessel.name}."
  notices.to_owners(db, edit tx, key.0, [vessel.owner_id], "your objection has been decided", news)
}

// Takes a decision back, as when it was a slip. The owner is shown that this was done.
export mutation reopen(officer: Staff, edit db: State, edit tx: Tx, seen: Seen<Objection>) {
  key: VesselKey = (seen.value.list_id, seen.value.vessel.number)
  (saved, vessel) = access.objection_to_decide(db, officer, tx, key)
  if saved.decision is none {
    fail calls.invalid("This objection is already waiting for a decision.")
  }

  seen.check_unchanged(objections.shown(db, User.of_staff(officer), key, saved))
  db.objections.put(key, state.Objection { ..saved, decision: none, reopened_at: tx.now })
  db.replies.remove(key)
  news = "The office has taken back its decision about {vessel.name}, and will decide again."
  notices.to_owners(db, edit tx, key.0, [vessel.owner_id], "your objection has been reopened", news)
}
