// The steps by which the office takes a list through its procedure.
import calls { Seen }
import server/backend { Staff, Tx }
import ../share/fleet { Correction, Transfer }
import ../share/spelling
import ../share/stage { max_days_to_object }
import ./access
import ./audit
import ./figures
import ./lists { Version }
import ./notices
import ./objections { Statement }
import ./state { Publication, QuotaList, State }

export mutation provisional(
  officer: Staff,
  edit db: State,
  edit tx: Tx,
  seen: Seen<Version>,
  deadline: Moment,
) {
  id = seen.value.id
  list = access.draft(db, officer, id)
  drafted = figures.drafted(db, id, list.terms)
  seen.check_unchanged(lists.version(id, list.terms, drafted))
  if drafted.unassigned == list.terms.allowed_catch {
    fail calls.invalid("This list gives no vessel any quota, so there's nothing to publish.")
  }

  if figures.look_alikes(drafted).first() is some(names) {
    fail calls.invalid("{spelling.quote_all(names)} look alike. {spelling.look_alike_advice}")
  }

  check_deadline(deadline, tx.now)
  db.provisionals.insert(id, Publication {
    terms: list.terms,
    figures: drafted,
    at: tx.now,
    by: officer.id,
  })

  db.lists.put(id, QuotaList { ..list, stage: :provisional(deadline) })
  proof audit.publishing_keeps_records(old db, db, id)
  notices.to_everyone(db, edit tx, id, "the provisional list is out", time_to_object(deadline))
}

// This also reopens a list whose deadline has passed.
export mutation extend_deadline(
  officer: Staff,
  edit db: State,
  edit tx: Tx,
  id: Text,
  deadline: Moment,
) {
  (list, promised) = access.provisional(db, officer, id)
  if deadline <= promised {
    fail calls.invalid(
      "Owners have already been promised that long. Choose a later deadline.",
      field: "deadline",
    )
  }

  check_deadline(deadline, tx.now)
  db.lists.put(id, QuotaList { ..list, stage: :provisional(deadline) })
  notices.to_everyone(db, edit tx, id, "there is more time to object", time_to_object(deadline))
}

// The list stays readable, and its species and year become free for a new one.
export mutation withdraw(officer: Staff, edit db: State, edit tx: Tx, id: Text, reason: Statement) {
  (list, _) = access.provisional(db, officer, id)
  db.lists.put(id, QuotaList { ..list, stage: :withdrawn(reason) })
  notices.to_everyone(db, edit tx, id, "the list has been withdrawn", reason)
}

// The upheld objections that an officer previewed. `upheld` has only the corrections, in the order
// of their vessels' numbers. The transfers go by their buyers', and then by their sellers'.
pub data Closing { list_id: Text, upheld: List<Correction>, transfers: List<Transfer> = [] }

export mutation final(officer: Staff, edit db: State, edit tx: Tx, seen: Seen<Closing>) {
  // What's published is what the officer's page worked out from the objections that it showed.
  claim if succeeds {
    db.finals.row(seen.value.list_id) is some(published)
      and db.provisionals.row(seen.value.list_id) is some(earlier)
      and published.transfers == seen.value.transfers
      and published.figures == earlier.figures.upholding(
        published.terms,
        seen.value.upheld,
        transfers: seen.value.transfers,
      )
  }

  id = seen.value.list_id
  (list, deadline) = access.provisional(db, officer, id)
  if tx.now < deadline {
    fail calls.invalid("Owners may still object, so the final list has to wait for the deadline.")
  }

  settled = figures.settled(db, id, list.terms)
  seen.check_unchanged(Closing {
    list_id: id,
    upheld: settled.corrections,
    transfers: settled.transfers,
  })

  db.finals.insert(id, Publication {
    terms: list.terms,
    figures: settled.figures,
    at: tx.now,
    by: officer.id,
    transfers: settled.transfers,
  })

  db.lists.put(id, QuotaList { ..list, stage: :final })
  notices.to_everyone(db, edit tx, id, "the final list is out", "See how your figures moved.")
}

fn check_deadline(deadline: Moment, now: Moment) {
  if deadline <= now {
    fail calls.invalid("That time has already passed.", field: "deadline")
  }

  if deadline > now + 24h * max_days_to_object {
    fail calls.invalid(
      "Choose a time within the next {max_days_to_object} days.",
      field: "deadline",
    )
  }
}

fn time_to_object(deadline: Moment) -> Text {
  "Check your vessels' shares. You may object until {notices.in_icelandic_time(deadline)}."
}
