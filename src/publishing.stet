// The steps by which the office takes a list through its procedure.
import calls { Seen }
import server/backend { Staff, Tx }
import ../share/stage { max_days_to_object }
import ./access
import ./figures
import ./lists { Version }
import ./state { Publication, QuotaList, State }

export mutation provisional(
  officer: Staff,
  edit db: State,
  edit tx: Tx,
  seen: Seen<Version>,
  deadline: Moment,
) {
  id = seen.value.id
  list = access.draft(db, officer, id)
  drafted = figures.drafted(db, id, list.terms)
  seen.check_unchanged(lists.version(id, list.terms, drafted))
  if drafted.unassigned == list.terms.allowed_catch {
    fail calls.invalid("This list gives no vessel any quota, so there's nothing to publish.")
  }

  check_deadline(deadline, tx.now)
  db.provisionals.insert(id, Publication {
    terms: list.terms,
    figures: drafted,
    at: tx.now,
    by: officer.id,
  })

  db.lists.put(id, QuotaList { ..list, stage: :provisional(deadline) })
}

// This also reopens a list whose deadline has passed.
export mutation extend_deadline(
  officer: Staff,
  edit db: State,
  edit tx: Tx,
  id: Text,
  deadline: Moment,
) {
  (list, promised) = access.provisional(db, officer, id)
  if deadline < promised {
    fail calls.invalid(
      "Owners were promised more time than that. Choose a later deadline.",
      field: "deadline",
    )
  }

  check_deadline(deadline, tx.now)
  db.lists.put(id, QuotaList { ..list, stage: :provisional(deadline) })
}

fn check_deadline(deadline: Moment, now: Moment) {
  if deadline <= now {
    fail calls.invalid("That time has already passed.", field: "deadline")
  }

  if deadline > now + 24h * max_days_to_object {
    fail calls.invalid(
      "Choose a time within the next {max_days_to_object} days.",
      field: "deadline",
    )
  }
}
